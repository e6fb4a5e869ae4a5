# Notes

## Open questions
- **What do the transcriptions look like?** SPEC.md gives no format. Each census is taken to be a CSV file with a row for each person, and a person is named by page and line.
- **Is a partly legible field, such as `Sm?th`, illegible?** It's taken to be, so that a guess never counts.
- **What if two decisions contradict each other?** They can't both stand, so the run is refused, and the volunteers have to settle it.
- **How close is a close rival?** It's taken to be one that's less than 6 points behind, which is odds of about 8 to 1.

## Rules that must always hold
1. Nobody is linked to two people in the other census.
2. A volunteer's decisions always stand.
3. The fast comparison gives every pair exactly the score that the plain version does.
4. An illegible field counts neither for a link nor against it.
5. A pair with a close rival isn't proposed. It goes to review.
6. Housemates only ever strengthen a link, so a birth, a marriage or a departure costs the others nothing.
7. A rare name never counts for less than a common one.
