# Notes

## Open questions
- **Should a trial that's wholly uncodable always be excluded?** A stray trial before a coded one can't be taken back, and is settled by coding it as `uncodable`. But with `max_uncodable_percent` at 100, a `repeated` one is then included with no looking, which can pass for habituation. Rule 4 forbids excluding it on any other ground, so README.md warns of it.
- **Should other protocols that no infant can meet be refused too?** With `must_habituate`, a baseline, a window and `min_test_trials` that add up to more than 100 exclude everyone. With a `share_percent` of 0, nobody habituates. Both are accepted, since the ticket limits only the baseline and the window.

## Rules that must always hold
1. I never see another observer's coding of a trial before I've finished my own.
2. A finished coding never changes, so nobody can bring theirs into line afterward.
3. Left, right, away and uncodable milliseconds add up exactly to the trial.
4. A trial is excluded only by the criteria that the study began with, and every exclusion gives its reason.
5. An infant is called habituated at the first trial where looking has fallen below the set share, and never on the strength of a trial that's excluded or still unsettled.
6. Group totals count each included test trial once, for the picture that was on that side, and count nothing else.
7. Nobody outside a study can see it or change it.
8. A trial is never included on a coding unless another meets both of the study's minimums with it.
9. A saved study keeps every verdict, habituation trial and looking total through an upgrade, and gets the same scores as if it had been coded today.
10. Removing an observer loses no finished coding, and nobody else's draft.
11. An infant is excluded only by the criteria that the study began with, never while one of their trials needs coding, and with a true reason for each one failed.
12. A group's preference counts each included infant who has one exactly once, however long they looked, and nobody else.
13. The export, the infants' reports and the totals never disagree.
14. Taking back a trial or an infant removes only what the request names, and never anyone's key presses. A request that's refused changes nothing.
15. An infant's trials are numbered from 1 with no gaps, and habituation trials come before test trials.
16. A coding, finished or not, stays with the trial that it was made of. While a trial has a draft or a finished coding, its number doesn't change.
17. A write in a study that succeeds never ignores key presses that were sent with it, and one that's refused changes nothing.

## Other rules
Coding
- Time before an observer's first event is uncodable, and uncodable time is never bridged. Nor is a glance away that ends at the other side.
- The lead can't code, since they see every finished coding. Nothing stops one person from holding two accounts.
- Events may be posted in any order. Of two at the same millisecond, the one posted later wins. An event after the trial's end is refused, along with the rest of its request.
- A coding needs at least one event to be finished, so a stray request can't finish an empty one. For a trial that can't be seen, post `uncodable` at 0.
- Only its observer sees a draft. Observers see how many codings of a trial are finished, but no verdict, so the lead tells them when one needs another.
- Any observer may code any trial, even a settled one.
- Removing an observer discards their drafts in that study. Their finished codings stay, as do their drafts in other studies. If they then repeat an earlier write under its `idempotency-key`, in any study, they get 409 `already_done`.
- The drafts of observers whom an earlier build removed are kept. Such a draft locks its trial, and keeps earlier ones from being taken back, until the lead adds that observer and removes them again.

Agreement and verdicts
- Agreement is measured after bridging. `percent` is over all four gazes. `look_percent` is the milliseconds that both codings give to the same side, as a share of those that either gives to left or right, and is null if neither saw a look. Both pool milliseconds over trials and pairs, and are rounded down to two places.
- Two codings agree only if they meet both `min_agreement_percent` and `min_look_agreement_percent`. Exactly at a limit meets it, and having no look in either meets the second.
- Kappa leaves out the milliseconds that both found uncodable, but not those that only one did. It's null if nothing is left, or if both used the same single gaze in what is.
- For the overall kappa, chance agreement is worked out for each pair, and averaged by the time that's left of that pair's. So with one pair it's Cohen's, and it's null when every pair's is.
- The first coding to agree with an earlier one settles the trial. Of the earlier ones that it agrees with, the accepted one is the closest by agreed milliseconds, or the first of those in a tie. Times aren't averaged, and later codings change nothing.
- The criteria are applied to that accepted coding alone. A trial exactly at a limit is kept. Only a test trial can be excluded for too little looking, since that's what habituation measures.
- A trial's `agreement`, and the study's, use its first two codings, whether or not they agreed or the trial was excluded.

Habituation and totals
- Looking is left plus right, in milliseconds, and isn't scaled by the trial's length or its uncodable time. So shorter trials can pass for habituation.
- The window slides a trial at a time, and never overlaps the baseline. Both skip excluded trials. If there's no looking in the baseline, the infant never habituates.
- `test_totals` cover test trials only, including those of infants who never habituated, or are excluded or unsettled. `waiting_infants` counts those whose habituation is `waiting_for_coding`.

Infants' outcomes and the export
- An outcome is true of the trials entered so far. So an infant with no trials yet fails `must_habituate` and any `min_test_trials` above 0, and a new trial makes even an excluded infant `unsettled`.
- An infant exactly at a limit passes it, and one with no looking passes `max_side_percent`. Excluding an infant changes no trial's verdict and no agreement score.
- An unsettled infant's row in the export has their habituation trial, if they've habituated, and the times and counts of the test trials that are included so far.
- The export has a group just as the lead spelled it, even one that a spreadsheet would run as a formula.

Setting up
- A trial or an infant's group can be corrected by another PUT while it has no draft and no finished coding. After that it can't, even if it was entered wrongly.
- A trial can be taken back while neither it nor any later trial of its infant has a draft or a finished coding, whatever has been coded of earlier ones. If both are in the way, the message names the later trial's. An infant can be while none of their trials has either. A draft stops blocking that when its observer discards it or is removed. An infant's code can't be changed.
- Nothing records that an entry was taken back.
- A body that's over its route's limit gets 413, even where the route takes none. The limit is 1 MiB for the three writes under `TRIAL/coding`, and 64 KiB elsewhere. A write's query string is ignored.
- A body of `{}` may have JSON's spacing, and any content type. A bad body gets its 400 before the study, or the caller's place in it, is looked at.
- An `idempotency-key` is remembered for a day. After that, repeating a trial's `DELETE` takes back the trial that has its number by then.
- A group that differs from another infant's in the study only by ASCII case or spacing, as README.md says, gets 409 `similar_group`, with the existing spelling in the message. That never refuses a spelling that another infant has exactly, or a PUT that changes nothing. `over_quota` and `coding_begun` come first. Otherwise groups and infants' codes are compared exactly, so groups that were already split stay so.
- If the server starts with a non-empty `JOIN_CODE`, signing up needs a `join_code` equal to it. Any other sign-up gets 403 `bad_join_code`, whatever its name and password, and saves nothing. Wrong codes aren't slowed down. Without the setting, anyone may sign up.
- A lead may add any account by its name. Accounts, studies and finished codings can't be deleted, so a family can't withdraw an infant's data.
- A password can't be reset or changed, and a study can't get a new lead.
- A new account's name can't be an email address, or have an @ after its first character. Nothing here could confirm whose address it is.
- An infant's code has 1 to 64 ASCII letters, digits, hyphens and underscores. A study's or a group's name has up to 200 bytes.
- The quotas are 1,000 studies for a lead, 100 observers and 2,000 infants in a study, 10 finished codings of a trial and 5,000 events in a coding. Past one, a write gets 409 `over_quota`. An infant has up to 100 trials, each up to an hour.
