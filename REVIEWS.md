# Reviews

## 2027-01-08, at d7f00c5
**No bug found.** All of this was tried on the built server.

- About 300,000 generated writes and refusals in 678 studies, mixing take-backs, corrections, drafts, removed observers and kills. The lists, verdicts, habituation, preferences, pairs' scores and export all matched a separate model, written for this review.
- A trial's `DELETE` under one `idempotency-key`: eight at once, and after a kill, a new login and a compaction. Each key took one trial. Also taking back an infant as their coding begins, and 3,000 take-backs for one infant.
- Outsiders, odd paths, names and groups, misspelled settings, and one study's cursor in another.
- Data written by the real builds of 15cfa90 and ecebba6, then opened and taken back from. Data files cut short, missing or behind a link, and a second server on one folder. It either had everything or refused to start.
- 2,000 infants with 100 trials each, and 10 codings of each trial but one infant's. The slowest report took 0.4 s, and a restart 4 s. Ten codings of 5,000 events were fine too.

Not tried: a full disk, and a retry after its key's day has passed.

### For the owner to decide
None of these breaks SPEC.md or the ticket, and most are named in NOTES.md. The worst is first.

1. **A take-back can send an observer's key presses to another trial, for good.** Trial 2 is `new_left` and trial 3 is `new_right`, both 10,000 ms. Two observers have posted `left` at 0 to trial 2, and the lead deletes trial 1. Each goes on with "trial 2", posts `right` at 2,000 and `away` at 9,000, and finishes. Every request succeeds. The `new_right` trial is then `included` at 100 percent agreement, and 7,000 ms spent on the familiar picture count as `new_ms`. It can't be changed or taken back. Should a take-back be refused while a later trial has a draft? That wouldn't help an observer who has only fetched the list.
2. **The lead can drop a real trial after seeing the others' results, with no reason and no record.** With a baseline and a window of 1 and a share of 50, `repeated` trials 1 and 3 have 8,000 and 2,000 ms of looking, and trial 2 isn't coded. Deleting trial 2 turns the infant from `unsettled` to `included`, and habituated. A draft only delays that, since removing its observer discards it. SPEC.md allows exclusions only by preset criteria. Should take-backs be recorded?
3. **A trial that's taken back by mistake can't be put back before a coded one.** After that deletion, entering trial 2 again as it was gets 204 but adds nothing, since the trial that moved down has the same duration and picture. With another duration it gets 409 `coding_begun`, and at the end of the list, after a test trial, 409 `out_of_order`. One retry without a key is enough to get here.
4. **A slip that's noticed after one finished coding stays in the paper.** B1O, in "9 Months", gets 409 `coding_begun` both for `DELETE` and for a new group.
5. **A shorter trial can pass for habituation.** An infant who looks for all of a 10,000 ms trial, and then for all of a 4,000 ms one, is `habituated` at a share of 50.
6. **An infant with no trials is `included`** under the default criteria, as one is whose trials were all taken back. That raises `included_infants`, though not `n`.
7. **A lead with a second account can copy an observer's coding.** The trial was `included` at 100 percent agreement.
8. **Join codes can be guessed quickly.** One connection tried 5,000 in half a second.
9. **The export has a group such as `=1+1` as it is,** which a spreadsheet would run. Only the lead can enter one.

## 2027-01-09, at f5c54b8
**No bug found.** This looked where the review above didn't. It used the built server, except where it says simulated.

- Running out of room, by a limit on file size, by `STET_MEMORY=128M`, and on a simulated disk that was full or failed to sync. Writes got 507 or 503, reads went on, and a restart had just the acknowledged writes. A refused finish didn't reveal the other's coding, and a retried take-back took one trial.
- Simulated time: a `DELETE` retried after 23 and 25 hours, a clock that's set back, and a draft that's finished after 400 days.
- 400 generated studies with 3,262 trials, down to 1 ms long. Overall and pooled agreement and kappa matched a separate model. Each group's `n`, `mean` and `sd` matched the export, and the filtered lists matched the whole one, a page at a time.
- 44 odd account names, odd join codes and idempotency keys, another caller's key, and JSON with fractions, huge numbers or repeated fields.
- Removing an observer with 200,000 drafts, of up to 200 events and with 64-byte infant codes, and with 10,000 drafts of 5,000 events. Also doing so as 24 callers wrote and fetched reports. It took under 2 s, and nothing else was lost.
- Upgrading the data of the real build of 7c303aa, with 600 hour-long trials that each had ten codings of 5,000 events, killed three times as it started. Verdicts and times were kept, and scores matched a fresh coding. Also opening a copy of a running server's folder, and going back to older builds.

Not tried: a real disk that's full, and running behind a proxy.

### For the owner to decide
The nine above are still open. These don't break SPEC.md or a ticket either. The worst is first, and trials are 10,000 ms unless stated.

10. **Key presses that are sent with `finish` are dropped with no warning, and the coding is final.** Two observers post `left` at 0 to a `new_left` trial, and then send `{"events": [{"at_ms": 3000, "gaze": "right"}]}` as the body of `POST TRIAL/coding/finish`. Both get 200. The trial is `included` at 100 percent agreement, with 10,000 ms on the new picture, where they saw 3,000. README.md gives that route no body, but other routes refuse a field that they don't know. Should this one too? No document names this gap.
11. **A mistyped duration is counted as looking, and can't be mended once it's coded.** A `new_left` trial is entered as 100,000 ms. Both observers code `right` at 0 and `left` at 7,000, and the last press lasts to the end. It's `included`, with a `novelty_percent` of 93 in place of 30, and the correction gets 409 `coding_begun`.
12. **Going back one release can change an infant's habituation.** README.md warns of the misnumbering, but the build of ecebba6 opens the data with no complaint. After a take-back of trial 1, it listed a habituated infant's trials as 2 and 3, and accepted a new trial 1. Back on today's build, that trial comes first and the infant is `waiting_for_coding`. It can be taken back only until its coding begins. Should older builds be made to refuse such data?
13. **Uncodable time can pass for lost interest.** With a baseline and a window of 1 and a share of 50, an infant looks for all of trial 1. In trial 2 they look for 4,900 ms, and 2,500 ms are uncodable. They're `habituated`, though they looked for 65 percent of the time that could be seen.
14. **README.md's example protocol lets opposite sides agree,** since it leaves out `min_look_agreement_percent`. One observer's 1,000 ms left and the other's 1,000 ms right were `included`, with a `novelty_percent` of 100. A lab that copies the example can't change it later.
15. **A lead's lost or leaked password can't be replaced, and a family's coded data can't be withdrawn.** There's no route for either, or for a new lead. Sessions last 30 days, so a lead who forgets their password then loses the results and the export.
16. **Any account can put anyone in its studies, and they can't leave.** One account put 999 studies in an observer's list. By adding and removing a lead, it also made that lead's retries in their own studies get 409 `already_done`, though nothing was done twice. `JOIN_CODE` doesn't stop a former observer, who keeps their account. With 128 MB, 650 codings of 5,000 events filled the memory, and they can't be deleted.
17. **A retry after a day takes back a second trial,** even under the same `idempotency-key`. At 23 hours it took nothing, and at 25 it took the next trial and got 204.
18. **A take-back between two pages of a list repeats a number.** An observer's two pages had trials 1, 2, 2, 3 and 4, where the two numbered 2 were different trials. This is another way into gap 1.
19. **Look-alike groups and codes still split.** "6 months" was accepted beside the same with a no-break space, two spaces or a trailing tab, and "Bébé" beside itself with combining accents. Each got its own totals. B01 and b01 are two infants.
