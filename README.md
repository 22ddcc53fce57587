# Infant Looking Times

This is an HTTP service for a lab that learns what babies notice by timing how long they look at things. An infant is shown one picture again and again until they lose interest, which is called *habituation*, and is then shown a new picture. Longer looking at the new one suggests that they can tell the two apart.

The service turns observers' key presses into looking times, measures how well the observers agree, and finds when each infant habituated. It reports each infant's preference for the new picture, and exports those for a statistics package.

- A **trial** is one timed showing of pictures to one infant. Habituation trials show the repeated picture, and the test trials come after them.
- A **coding** is one observer's record of a trial. It's made of key presses, each of which says that the infant is now looking left, right or away, or can't be seen. A coding is a *draft* until its observer finishes it, and after that it never changes.
- The **lead** is the researcher who creates a study. They set its rules, which are called its *protocol*, choose its observers, enter its infants and trials, and read its results. The lead can't code.
- An **observer** watches trials and codes them. They aren't told what a trial shows or which group an infant is in, and they can't see another's coding of a trial until they've finished their own. A trial counts only once two codings of it agree.

## Running it
Build the server, and start it:

    stet build
    tmp/main

It listens on `HOST` and `PORT` (127.0.0.1:8080), and keeps its data in the folder `DATA` (data/). Set `HOSTS` to its names when you deploy it.

**A lab should set `JOIN_CODE`,** and give it only to its own people. Without it, anyone who can reach the server can sign up and fill its memory for good. Choose a long one, such as several random words, since wrong guesses aren't slowed down. Changing it doesn't affect existing accounts.

## An example
This takes one infant through habituation and a test trial to the export. Start a server with no data and no join code, and run this in bash or sh. It needs curl 7.82 or later.

```sh
api() { curl -s -X "$2" "127.0.0.1:8080$3" -H "Authorization: Bearer $1" ${4:+--json} ${4:+"$4"}; }
field() { sed "s/.*\"$1\":\"\([^\"]*\)\".*/\1/"; }
sign_up() { curl -s 127.0.0.1:8080/join --json "{\"name\": \"$1\", \"password\": \"a long password\"}" | field token; }
lea=$(sign_up lea) ann=$(sign_up ann) bo=$(sign_up bo)

# Lea creates a study, and adds two observers and an infant.
study=/studies/$(api $lea POST /studies '{"name": "Faces", "protocol": {
  "max_glance_ms": 200, "min_agreement_percent": 90, "min_look_agreement_percent": 70,
  "habituation": {"baseline_trials": 3, "window_trials": 3, "share_percent": 50},
  "exclusion": {"max_uncodable_percent": 25, "min_test_looking_ms": 1000, "max_codings": 3}}}' | field id)
api $lea PUT $study/observers/ann
api $lea PUT $study/observers/bo
infant=$study/infants/B01
api $lea PUT $infant '{"group": "6 months"}'

# An observer codes a trial by posting their key presses, and then finishing.
code_trial() {
  api $1 POST $infant/trials/$2/coding/events "{\"events\": [$3]}"
  api $1 POST $infant/trials/$2/coding/finish > /dev/null
}
press() { echo "{\"at_ms\": $1, \"gaze\": \"$2\"}"; }

# In each of six habituation trials, the infant looks away sooner.
trial=1
for ms in 9000 8000 7000 4000 3000 2000; do
  api $lea PUT $infant/trials/$trial '{"duration_ms": 10000, "shows": "repeated"}'
  code_trial $ann $trial "$(press 0 left), $(press $ms away)"
  code_trial $bo $trial "$(press 100 left), $(press $ms away)"
  trial=$((trial + 1))
done

# The test trial has the new picture on the left. Only Ann sees a brief glance away.
api $lea PUT $infant/trials/7 '{"duration_ms": 10000, "shows": "new_left"}'
code_trial $ann 7 "$(press 0 left), $(press 3000 away), $(press 3150 left), $(press 7000 right)"
code_trial $bo 7 "$(press 100 left), $(press 7200 right)"

# Lea reads the observers' agreement, the infant's habituation and the export.
api $lea GET $study/agreement | grep -o '"overall":{[^}]*}'
api $lea GET $infant | grep -o '"habituation":{[^}]*}'
api $lea GET $study/export
```

It prints these answers:

```text
"overall":{"compared_ms":70000,"agreed_ms":69100,"percent":98.71,"look_percent":97.9,"kappa":0.975605978471308}
"habituation":{"status":"habituated","trial":6,"baseline_ms":24000,"window_ms":9000}
infant,group,status,reasons,habituation_trial,new_ms,new_trials,familiar_ms,familiar_trials,novelty_percent
B01,6 months,included,,6,7000,1,3000,1,70.00
```

The observers agreed on 98.71 percent of the milliseconds. The infant habituated at trial 6, since they looked for 9,000 ms in trials 4 to 6, which is less than half of the 24,000 ms in trials 1 to 3. In the test trial they looked at the new picture for 7,000 ms and at the familiar one for 3,000, so their preference is 70 percent. Those times are Ann's, since she finished first and Bo's coding agreed with hers. Her glance away was under 200 ms, so it counts as part of the look.

**Check each trial's duration before its coding begins.** An observer's last key press lasts to the end of the trial, so any extra time is counted as that gaze. Suppose that an infant looks at the familiar picture for 7,000 ms, and then at the new one for 3,000. Entering 100,000 for 10,000 turns their preference of 30 into 93. Once a coding of the trial is finished, that can never be corrected.

**Keep `min_look_agreement_percent` if you copy this protocol.** Without it, two observers who saw a brief look at opposite sides still agree, because both saw the infant look away for the rest of the trial.

## Upgrading
Back the data up before you upgrade. Builds from before infants had criteria can't open it afterward, and any earlier build would misnumber an infant's trials once one has been taken back. The first start on data from before look agreement works out its stored scores again from the key presses, before it listens. That added 4 s for 200,000 trials, and is safe to interrupt. Fetch any kappa again, since older builds counted time that both observers found uncodable.

## A study's protocol
Every setting is required, apart from `min_look_agreement_percent` and those in `infant_exclusion`, and none can be changed later.

| Setting | Meaning |
|-|-|
| `max_glance_ms` | A glance away this long or shorter, between two looks at the same side, is part of the look |
| `min_agreement_percent` | Two codings agree only if they give the same gaze to at least this share of the trial's milliseconds |
| `min_look_agreement_percent` | They also need at least this much look agreement, unless neither saw a look. It's 0 if it's left out, which lets brief looks at opposite sides agree |
| `habituation` | An infant has habituated when mean looking over `window_trials` in a row is below `share_percent` of the mean over the first `baseline_trials`. In a new study those two add up to at most 100, the most trials that an infant can have. **A `share_percent` of 0 is accepted, but then no infant can habituate** |
| `exclusion.max_uncodable_percent` | Excludes a trial with more uncodable time than this. 100 turns it off |
| `exclusion.min_test_looking_ms` | Excludes a test trial with less looking than this. 0 turns it off |
| `exclusion.max_codings` | Excludes a trial when no two of its first this many codings agree (2 to 10) |
| `infant_exclusion.must_habituate` | Excludes an infant who hasn't habituated. It's false if it's left out |
| `infant_exclusion.min_test_trials` | Excludes an infant with fewer included test trials than this (0 to 100). It's 0 if it's left out. **With `must_habituate`, keep the sum of this, `baseline_trials` and `window_trials` to 100 or less.** A larger sum is accepted, but then no infant can be included |
| `infant_exclusion.max_side_percent` | Excludes an infant if more than this share of their looking, over all their included trials, went to one side (50 to 100). It's 100 if it's left out |

## Routes
`POST /join` and `POST /login` take a `name` (not an email address) and a `password`, and return a bearer `token`. `POST /logout` ends the token. If the server was started with a `JOIN_CODE` that isn't empty, `/join` also needs a `join_code` equal to it. Any other sign-up gets 403 `bad_join_code`, whatever its name and password.

Whoever creates a study is its lead. Below, STUDY is `/studies/ID`, and TRIAL is `STUDY/infants/CODE/trials/NUMBER`.

| Route | Who | What it does |
|-|-|-|
| `POST /studies`, `GET /studies` | anyone signed in | Creates a study, or lists yours |
| `GET STUDY`, `GET STUDY/trials` | lead, observers | The protocol, and the trials to code |
| `GET STUDY/observers`, `PUT` or `DELETE STUDY/observers/NAME` | lead | Lists, adds or removes observers. Removing one discards their drafts in the study |
| `GET STUDY/infants`, `PUT STUDY/infants/CODE` | lead | Lists infants, or enters one with its `group`. One that differs from another infant's only by case or spacing gets 409 `similar_group` |
| `PUT TRIAL` | lead | Enters a trial. It `shows` `repeated` for habituation, or for a test `new_left`, `new_right` (with the familiar picture opposite), `new_both` or `familiar_both` |
| `DELETE TRIAL` | lead | Takes back a trial that was entered by mistake. The infant's later trials each move down by one |
| `DELETE STUDY/infants/CODE` | lead | Takes back an infant who was entered by mistake, and their trials. The code can then be entered again |
| `POST TRIAL/coding/events` | observers | Adds events to your draft. A `gaze` is `left`, `right`, `away` or `uncodable`, and `at_ms` counts from the trial's start |
| `GET` or `DELETE TRIAL/coding` | observers | Shows your looks and times, or discards your draft. Nobody else can see a draft |
| `POST TRIAL/coding/finish` | observers | Makes your coding final. Post its last events first, since this takes none |
| `GET TRIAL/codings` | lead, observers who have finished it | The finished codings, and each pair's score |
| `GET STUDY/needs-coding` | lead | The trials that need another coding |
| `GET STUDY/results` | lead | Each trial's times, agreement and reasons for exclusion. `?status=` is `too_few_codings`, `disputed`, `included` or `excluded` |
| `GET STUDY/infants/CODE` | lead | An infant's outcome, habituation, totals and trials |
| `GET STUDY/agreement` | lead | Agreement overall, and for each pair of observers |
| `GET STUDY/totals` | lead | Looking at new and familiar pictures, how many infants have habituated or are waiting for a coding, and their `preference`, overall and for each group |
| `GET STUDY/export` | lead | Every infant's outcome as CSV, in one reply |

`finish`, adding an observer and every `DELETE` take no body. Send none, or `{}`. Any other gets 400, and changes nothing.

A long list has `items` and `next`. Pass `?from=NEXT` for the next page, and `?limit=` for up to 1,000 items. Send an `idempotency-key` header to make a write safe to retry. NOTES.md has the finer rules and the quotas.

## Slips, and how to mend them
Another `PUT` corrects a trial, or an infant's group, and a `DELETE` takes the entry back. But while a trial has a draft or a finished coding, neither it nor its infant can be corrected or taken back, and the infant's earlier trials can't be taken back. Each of those gets 409 `coding_begun`. **Send an `idempotency-key` with a trial's `DELETE`,** since a retry without one takes the next trial too. Then have the observers fetch the list of trials again. One who has only fetched the list has no draft to hold its numbers in place, so those may now name other trials.

**To settle a stray trial that can no longer be taken back,** have two observers each post `uncodable` at 0 to it, and finish. It's then excluded by `max_uncodable_percent`, and habituation skips it. It still counts in the study's `percent` of agreement, but not in look agreement or kappa. If only drafts are in the way, their observers can discard them instead, or the lead can remove those observers.

Don't code a stray that way if `max_uncodable_percent` is 100. Unless it's a test trial that fails `min_test_looking_ms`, it would be included with no looking, which can pass for habituation. The only other way for it to be excluded is to have `max_codings` codings of which no two agree.

In comparing groups, ASCII case and spaces at either end are ignored. A tab, a carriage return, a line feed and a no-break space (U+00A0) count as spaces, and a run of spaces as one. Other look-alikes, such as accents written in two ways, are still different groups, and each gets its own totals. The message of a `similar_group` has the spelling that the study already uses. A spelling that another infant has exactly is never refused, and nor is a `PUT` that changes nothing, so groups that an earlier build let split stay apart.

## Reading the reports
A score has `percent` (agreement over the whole trial), `look_percent` (look agreement, or null if neither saw a look) and Cohen's `kappa`, which leaves out time that both found uncodable. Look agreement is the milliseconds that both codings give to the same side, as a share of those that either gives to left or right.

An infant's `status` is `unsettled` while any of their trials needs coding. Otherwise it's `included`, or `excluded` with `reasons` that name each criterion failed.

Their `novelty_percent` is N as a share of N + F, rounded down to two places. N is their looking at new pictures, divided by the number of included test trials that show one, and F is the same for the familiar picture. It's null if they're unsettled, if either picture has no such trial, or if neither got a look.

A `preference` has `included_infants`, `excluded_infants` and `unsettled_infants`. Its `n`, `mean` and `sd` are of the included infants who have a `novelty_percent`, each counted once. `sd` divides by n − 1, and is null if n is below 2. `test_totals` pools milliseconds, and counts excluded infants too.

The export is `text/csv` in UTF-8, with lines that end in CRLF. It has this header, and then a row for each infant, in the order of their list. `reasons` are joined by semicolons, and `new_trials` and `familiar_trials` are the divisors of N and F. It's meant for a statistics package, so it has each group just as the lead spelled it, even one that begins with = and that a spreadsheet would run as a formula.

    infant,group,status,reasons,habituation_trial,new_ms,new_trials,familiar_ms,familiar_trials,novelty_percent

## What's proved
A proved rule holds for every input, while a tested one has only been tried on some. The proofs have three limits:
- They trust the library's sign-in, storage and JSON. They say nothing about how long a reply takes, or about a request that hits an internal error.
- They're about the code that the routes call. It's only tested that each route hands that code the right caller, study, infant, trial and key presses, and that the reports gather the right groups and pairs.
- Many rely on the stored times and scores matching the key presses. That's proved if this build started with no data, and is assumed for data from an earlier build.

Within those limits, these are proved:
- **Blindness.** A trial's finished codings go only to the lead and to observers who have finished it. Nothing in the coding routes or in a listed trial depends on someone else's draft, or on codings that the caller may not see yet, apart from how many there are. For the three coding routes that write, the proof is of a copy of their steps.
- **Times.** The looks and times in `GET TRIAL/coding` and `GET TRIAL/codings` are what the key presses give, once brief glances away are counted as looking. Left, right, away and uncodable time add up exactly to the trial.
- **Stored data.** No route can change a protocol or a finished coding. None can change, remove or renumber a trial whose coding has begun, or change or remove its infant. Only the lead enters infants and trials, and only an observer codes, as themselves. These rules are also checked at each write.
- **Trial numbers.** An infant's trials are numbered from 1 with no gaps, with habituation trials first, and each is listed under the number that reaches it.
- **Removing and taking back.** Removing an observer discards their drafts in that study, and no other coding. The lead can take back any entry that no coding is in the way of, and nothing else goes with it but an infant's own trials. That isn't an exclusion, so it needs no reason and leaves no record. An observer who then starts coding under an old number may reach another trial, with no warning.
- **Verdicts.** A trial is included only if two codings agree and the accepted one meets the criteria. A trial or an infant is excluded only by the study's criteria, with a true reason for each one failed. An infant is unsettled exactly while one of their trials needs coding.
- **Habituation.** It's found at the first window below the set share, among included trials, and never past a trial that needs coding.
- **Totals and preferences.** Totals count each included test trial's looking once, for the picture on that side. An infant's preference comes from those trials alone, and a group's counts each included infant who has one just once.
- **Upgrades.** Each trial that's marked as old gets its times and scores worked out again, assuming that the earlier build saved its codings correctly. It's only tested that old trials get that mark, and are done before the server listens.

## What's only tested
- The reports are compared with a slow, separate model, on generated studies. That covers the scores of agreement, `mean` and `sd`, the counts of habituated and waiting infants, which trials a filter lists, the JSON and CSV that's sent, and that the export, the infants' reports and the totals agree.
- Blindness on the other routes is tested by varying others' codings and comparing the replies. That test sends no query strings, and no body but key presses. The lead can tell that a draft exists, from 409 `coding_begun`, but not what's in it.
- Observers see neither a group nor what a trial shows. It's proved only that the list of trials leaves out the second.
- Valid requests are accepted, studies are kept apart, a list's pages add up to the whole, and no write in a study ignores key presses.
- Similar groups, too long a baseline and window, and wrong join codes are refused. It's proved only that no account is made unless the test of the join code has passed.
- Acknowledged writes survive crashes and races, and a retry under one `idempotency-key` does nothing twice.
- Data from four earlier builds, in test/saved_v1 to test/saved_v4, keeps its verdicts, habituation and totals.
- The example above prints what's shown.
- The quotas are enforced, but **they allow far more than fits in memory.** slow/full_study.stet fills a study with 200,000 trials, each with two codings and a draft of 20 key presses. That took about 110 MB, and each report under 0.3 s. Removing the observer who had the drafts took up to 2.5 s and 210 MB more, and other writes wait for it.
