# Notes

## Open questions
SPEC.md is a brief, so these were decided without the lab. Each could change a published number.

- **Whose times count when two observers agree?** Those of the one who finished first, as with a lab's primary coder. They aren't averaged.
- **How is the overall kappa pooled when there are more than two observers?** Chance agreement is worked out for each pair, and averaged by the time that each pair coded. So it lies between the pairs' kappas, and with one pair it's Cohen's.
- **Is a glance away bridged when the infant comes back to the other side?** No. It's bridged only between two looks at the same side.
- **Can a habituation trial be excluded for too little looking?** No, only a test trial can. Little looking is what habituation measures, so dropping those trials would hide it.
- **Do infants who never habituated count in the group totals?** Yes. Leaving them out would exclude trials by something other than the preset criteria. The totals say how many habituated.
- **Can a trial that was entered wrongly be corrected after it's been coded?** No. Changing what it shows could move it in or out of the totals once its result is known.
- **Does an infant's family need a way to withdraw their data?** There's none, since it would be an exclusion outside the criteria. The service holds only a code and a group for each infant.
- **May the lead also code?** No, since the lead sees every finished coding. Nothing can stop one person from holding two accounts.
- **Should habituation allow for a trial's length, or its uncodable time?** It doesn't. An infant who never looks away is called habituated if the trials shrink from 20 s to 9 s, at a share of 50%.
- **Is percent agreement enough to settle a trial?** It is. Two observers who saw one second of looking in ten, on opposite sides, agree 90%, and the first one's side counts.
- **Should time that both found uncodable count as agreement?** It does. One unseen trial beside one with a kappa of 0.2 gives the study 0.68.
- **Should the totals count the infants whose habituation is waiting for a coding?** They don't, so those look like infants who never habituated.
- **Are "6 months", "6 Months" and "6 months " one group?** No. Groups and infants' codes are compared exactly, and a mistyped group can't be mended once coding has begun.

These are about running the service.

- **Who may sign up?** Anyone who can reach it. A stranger could fill its memory with codings, which can't be deleted, and then everyone's writes are refused. They could also add anyone to a study, with no way to leave.
- **Should a removed observer's draft still lock its trial?** It does, and locks the infant's group too. The lead can't see whose it is, or discard it.
- **What if a password is lost or stolen?** It can't be reset or changed, and a study can't get a new lead.

## Rules that must always hold
1. I never see another observer's coding of a trial before I've finished my own.
2. A finished coding never changes, so nobody can bring theirs into line afterward.
3. Left, right, away and uncodable milliseconds add up exactly to the trial.
4. A trial is excluded only by the criteria that the study began with, and every exclusion gives its reason.
5. An infant is called habituated at the first trial where looking has fallen below the set share, and never on the strength of a trial that's excluded or still unsettled.
6. Group totals count each included test trial once, for the picture that was on that side, and count nothing else.
7. Nobody outside a study can see it or change it.

## Other rules
Coding
- Time before an observer's first event is uncodable, and uncodable time is never bridged.
- Events may be posted in any order. Of two at the same millisecond, the one posted later wins. An event after the trial's end is refused, along with the rest of its request.
- A coding needs at least one event to be finished, so a stray request can't finish an empty one. For a trial that can't be seen, post `uncodable` at 0.
- Only its observer sees a draft. Observers see how many codings of a trial are finished, but no verdict, so the lead tells them when one needs another.
- Any observer may code any trial, even a settled one. Removing an observer keeps their codings and drafts. If they then repeat an earlier write under its `idempotency-key`, in any study, they get 409 `already_done`.

Agreement and verdicts
- Agreement is measured after bridging, over all four gazes. A percent is rounded down to two places, and kappa is null when both observers used the same single gaze. The overall kappa is null when every pair's is.
- The first coding to agree with an earlier one settles the trial, in favor of the earlier one that it's closest to, or the first of those in a tie. Later codings change nothing.
- The criteria are applied to that accepted coding alone. A trial exactly at a limit is kept.
- A trial's `agreement`, and the study's, use its first two codings, whether or not they agreed or the trial was excluded.

Habituation and totals
- Looking is left plus right, in milliseconds, and isn't scaled by the trial's length.
- The window slides a trial at a time, and never overlaps the baseline. Both skip excluded trials. If there's no looking in the baseline, the infant never habituates.
- Totals cover test trials only.

Setting up
- An infant's trials are numbered from 1 with no gaps, and habituation trials come before test trials.
- A trial or an infant's group can be corrected by another PUT while it has no draft and no finished coding.
- Anyone may sign up, and a lead may add any account by its name. Accounts, studies, infants and trials can't be deleted.
- A new account's name can't be an email address, or have an @ after its first character. Nothing here could confirm whose address it is.
- An infant's code has 1 to 64 ASCII letters, digits, hyphens and underscores. A study's or a group's name has up to 200 bytes.
- The quotas are 1,000 studies for a lead, 100 observers and 2,000 infants in a study, 10 finished codings of a trial and 5,000 events in a coding. Past one, a write gets 409 `over_quota`. An infant has up to 100 trials, each up to an hour.
