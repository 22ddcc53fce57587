import ./samples { usual }

// Words that mustn't be taken for each other, though some look alike, or share bytes with a
// no-break space, or are spacing of another kind.
table Word       | lower: Str        | upper: Str {
  six            | "6"               | "6"
  months         | "months"          | "MONths"
  joined         | "6months"         | "6Months"
  grave          | "\u{e0}"          | "\u{e0}"
  capital_grave  | "\u{c0}"          | "\u{c0}"
  combined_grave | "a\u{300}"        | "A\u{300}"
  form_feed      | "6\u{c}months"    | "6\u{c}Months"
  em_space       | "6\u{2003}months" | "6\u{2003}Months"
}

table Gap         | spelling: Str {
  space           | " "
  tab             | "\t"
  carriage_return | "\r"
  line_feed       | "\n"
  no_break_space  | "\u{a0}"
}

// One way to type up to three words.
data Typing { is_upper: [Bool; 3], gaps: [(Gap, Gap?, Gap?); 4], has_outer_gap: [Bool; 2] }

fn Typing.of(self, words: [Word]) -> Text {
  gaps = @gaps.map(((a, b, c)) => "{a.spelling}{b?.spelling else ""}{c?.spelling else ""}")
  var text: Text = if @has_outer_gap[0] { gaps[3] } else { "" }
  for at, word in words {
    text.add(if @is_upper[at] { word.upper } else { word.lower })
    if at < words.size - 1 or @has_outer_gap[1] { text.add(gaps[at]) }
  }

  text
}

type WordCount = Int where 1 <= it <= 3

test "a group is a slip for another exactly when it's the same words, typed another way" (
  words: [Word; 3],
  count: WordCount,
  typings: [Typing; 2],
) {
  entered = words[..count]
  group = typings[0].of(entered)
  var state = State {}
  state.infants.put(("s", "B1"), Infant { group })

  lead = Lead { study_id: "s", protocol: usual }
  others = Word.all.map(word => [word] + words[1..count])
  for other in others + List.filled_by(3, at => copy words[..at + 1]) {
    typed = typings[1].of(other)
    expect state.similar_group(lead, "B2", typed)
      == if other == entered and typed != group { some(group) } else { none }
  }
}
