# Notes

## Open questions
SPEC.md is a brief, so these were decided without the lab. Each could change a published number.

- **Whose times count when two observers agree?** Those of the one who finished first, as with a lab's primary coder. They aren't averaged.
- **Is a glance away bridged when the infant comes back to the other side?** No. It's bridged only between two looks at the same side.
- **Can a habituation trial be excluded for too little looking?** No, only a test trial can. Little looking is what habituation measures, so dropping those trials would hide it.
- **Do infants who never habituated count in the group totals?** Yes. Leaving them out would exclude trials by something other than the preset criteria. The totals say how many habituated.
- **May the lead also code?** No, since the lead sees every finished coding. Nothing can stop one person from holding two accounts.

## Rules that must always hold
1. I never see another observer's coding of a trial before I've finished my own.
2. A finished coding never changes, so nobody can bring theirs into line afterward.
3. Left, right, away and uncodable milliseconds add up exactly to the trial.
4. A trial is excluded only by the criteria that the study began with, and every exclusion gives its reason.
5. An infant is called habituated at the first trial where looking has fallen below the set share, and never on the strength of a trial that's excluded or still unsettled.
6. Group totals count each included test trial once, for the picture that was on that side, and count nothing else.
7. Nobody outside a study can see it or change it.
