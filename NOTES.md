# Notes

## Rules that must always hold
The top of src/main.stet says what enforces each.

1. Nobody outside a study can see it or change it.
2. An observer never sees another's coding of a trial before finishing their own.
3. A finished coding never changes, so nobody can bring theirs into line afterward.
4. Left, right, away and uncodable milliseconds add up exactly to the trial.
5. A trial is never included on a coding unless another meets both of the study's minimums with it.
6. A trial or an infant is excluded only by the criteria that the study began with, and with a true reason for each one failed. An infant is never excluded while one of their trials needs coding.
7. An infant is called habituated at the first trial where looking has fallen below the set share, and never on the strength of a trial that's excluded or still unsettled.
8. Group totals count each included test trial once, for the picture that was on that side, and count nothing else.
9. A group's preference counts each included infant who has one exactly once, however long they looked, and nobody else.
10. The export, the infants' reports and the totals never disagree.
11. An infant's trials are numbered from 1 with no gaps, and habituation trials come before test trials.
12. A coding, finished or not, stays with the trial that it was made of. While a trial has a draft or a finished coding, its number doesn't change.
13. Taking back a trial or an infant removes only what the request names, and never anyone's key presses.
14. Removing an observer loses no finished coding, and nobody else's draft.
15. A write in a study that succeeds never ignores key presses that were sent with it. A request that's refused changes nothing.
16. A saved study keeps every verdict, habituation trial and looking total through an upgrade, and gets the same scores as if it had been coded today.

## Other rules
Coding
- Time before an observer's first event is uncodable, and uncodable time is never bridged.
- Events may be posted in any order. Of two at the same millisecond, the one posted later wins. An event after the trial's end is refused, along with the rest of its request.
- A coding needs at least one event to be finished, so a stray request can't finish an empty one. For a trial that can't be seen, post `uncodable` at 0.
- Observers see how many codings of a trial are finished, but no verdict, so the lead tells them when one needs another.
- Any observer may code any trial, even a settled one.
- If a removed observer repeats an earlier write under its `idempotency-key`, in any study, they get 409 `already_done`.
- A draft of an observer whom an earlier build removed locks its trial, and keeps earlier ones from being taken back, until the lead adds that observer and removes them again.

Agreement and verdicts
- Agreement is measured after bridging, and `percent` is over all four gazes. It and `look_percent` pool milliseconds over trials and pairs, and are rounded down to two places.
- Kappa counts the milliseconds that only one observer found uncodable. It's null if it has no time to count, or if both used the same single gaze in all of that time.
- For the overall kappa, chance agreement is worked out for each pair, and averaged by the time that's counted of that pair's. So with one pair it's Cohen's, and it's null when every pair's is.
- The first coding to agree with an earlier one settles the trial. Of the earlier ones that it agrees with, the accepted one is the closest by agreed milliseconds, or the first of those in a tie. The criteria are applied to that coding alone. Times aren't averaged, and later codings change nothing.
- A trial's `agreement`, and the study's, use its first two codings, whether or not they agreed or the trial was excluded.

Habituation and totals
- Looking is left plus right, in milliseconds, and isn't scaled by the trial's length or its uncodable time. So shorter trials can pass for habituation.
- The window slides a trial at a time, and never overlaps the baseline. Both skip excluded trials. If there's no looking in the baseline, the infant never habituates.
- `test_totals` count the included test trials of every infant, even one who is unsettled or never habituated. `waiting_infants` counts those whose habituation is `waiting_for_coding`.

Infants' outcomes and the export
- An outcome is true of the trials entered so far. So an infant with no trials yet fails `must_habituate` and any `min_test_trials` above 0, and a new trial makes even an excluded infant `unsettled`.
- An infant with no looking passes `max_side_percent`. Excluding an infant changes no trial's verdict and no agreement score.
- An unsettled infant's row in the export has their habituation trial, if they've habituated, and the times and counts of the test trials that are included so far.

Entering and taking back
- An infant's code has 1 to 64 ASCII letters, digits, hyphens and underscores. Codes are compared exactly, and can't be changed. A study's or a group's name has up to 200 bytes.
- In entering an infant, `over_quota` and `coding_begun` come before `similar_group`.
- If both a trial's own coding and a later trial's keep it from being taken back, the message names the later trial's.
- Nothing records that an entry was taken back.

Requests
- A body that's over its route's limit gets 413, even where the route takes none. The limit is 1 MiB for the three writes under `TRIAL/coding`, and 64 KiB elsewhere. A write's query string is ignored.
- A body of `{}` may have JSON's spacing, and any content type. A bad body gets its 400 before the study, or the caller's place in it, is looked at.
- An `idempotency-key` is remembered for a day. After that, repeating a trial's `DELETE` takes back the trial that has its number by then.
- The quotas are 1,000 studies for a lead, 100 observers and 2,000 infants in a study, 10 finished codings of a trial and 5,000 events in a coding. Past one, a write gets 409 `over_quota`. A trial lasts up to an hour.

Accounts
- A lead may add any other account by its name. Nothing stops one person from holding two accounts.
- Accounts, studies and finished codings can't be deleted, so a family can't withdraw an infant's data.
- A password can't be reset or changed, and a study can't get a new lead.
- A new account's name can't have an @ after its first character, since nothing here could confirm whose email address it is.
