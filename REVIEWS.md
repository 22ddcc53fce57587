# Reviews

## 2027-01-08, at d7f00c5
**No bug found.** All of this was tried on the built server.

- About 300,000 generated writes and refusals in 678 studies, mixing take-backs, corrections, drafts, removed observers and kills. The lists, verdicts, habituation, preferences, pairs' scores and export all matched a separate model, written for this review.
- A trial's `DELETE` under one `idempotency-key`: eight at once, and after a kill, a new login and a compaction. Each key took one trial. Also taking back an infant as their coding begins, and 3,000 take-backs for one infant.
- Outsiders, odd paths, names and groups, misspelled settings, and one study's cursor in another.
- Data written by the real builds of 15cfa90 and ecebba6, then opened and taken back from. Data files cut short, missing or behind a link, and a second server on one folder. It either had everything or refused to start.
- 2,000 infants with 100 trials each, and 10 codings of each trial but one infant's. The slowest report took 0.4 s, and a restart 4 s. Ten codings of 5,000 events were fine too.

Not tried: a full disk, and a retry after its key's day has passed.

### For the owner to decide
None of these breaks SPEC.md or the ticket, and most are named in NOTES.md. The worst is first.

1. **A take-back can send an observer's key presses to another trial, for good.** Trial 2 is `new_left` and trial 3 is `new_right`, both 10,000 ms. Two observers have posted `left` at 0 to trial 2, and the lead deletes trial 1. Each goes on with "trial 2", posts `right` at 2,000 and `away` at 9,000, and finishes. Every request succeeds. The `new_right` trial is then `included` at 100 percent agreement, and 7,000 ms spent on the familiar picture count as `new_ms`. It can't be changed or taken back. Should a take-back be refused while a later trial has a draft? That wouldn't help an observer who has only fetched the list.
2. **The lead can drop a real trial after seeing the others' results, with no reason and no record.** With a baseline and a window of 1 and a share of 50, `repeated` trials 1 and 3 have 8,000 and 2,000 ms of looking, and trial 2 isn't coded. Deleting trial 2 turns the infant from `unsettled` to `included`, and habituated. A draft only delays that, since removing its observer discards it. SPEC.md allows exclusions only by preset criteria. Should take-backs be recorded?
3. **A trial that's taken back by mistake can't be put back before a coded one.** After that deletion, entering trial 2 again as it was gets 204 but adds nothing, since the trial that moved down has the same duration and picture. With another duration it gets 409 `coding_begun`, and at the end of the list, after a test trial, 409 `out_of_order`. One retry without a key is enough to get here.
4. **A slip that's noticed after one finished coding stays in the paper.** B1O, in "9 Months", gets 409 `coding_begun` both for `DELETE` and for a new group.
5. **A shorter trial can pass for habituation.** An infant who looks for all of a 10,000 ms trial, and then for all of a 4,000 ms one, is `habituated` at a share of 50.
6. **An infant with no trials is `included`** under the default criteria, as one is whose trials were all taken back. That raises `included_infants`, though not `n`.
7. **A lead with a second account can copy an observer's coding.** The trial was `included` at 100 percent agreement.
8. **Join codes can be guessed quickly.** One connection tried 5,000 in half a second.
9. **The export has a group such as `=1+1` as it is,** which a spreadsheet would run. Only the lead can enter one.
