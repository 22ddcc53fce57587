// Finds when a group's name is another's with a slip in its case or its spacing, which would split
// that group's totals in two.
part of state

// It has the spelling that the study already uses, which an `error.Error`'s message can't hold.
pub data SimilarGroup { existing: Text }

// Another infant's group that this looks like a slip for. A study that an earlier build saved may
// have several spellings of one group, and each of those is still accepted.
fn State.similar_group(self, lead: Lead, code: Str, group: Str) -> Text? {
  wanted = as_compared(group)
  var similar: Text? = none
  for row in @infants_of(lead) {
    if row.key().1 == code { continue }
    other = row.value().group
    if other == group { return none }
    if similar is none and as_compared(other) == wanted { similar = other }
  }

  similar
}

const spacing = ascii_set(" \t\r\n")

// A group's words in ASCII lower case, with one space between each. U+00A0 is a no-break space.
fn as_compared(group: Str) -> Text {
  spaced = group.replace("\u{a0}", " ").lower_ascii()
  spaced.split_in(spacing).filter(word => not word.is_empty()).join(" ")
}
