# Notes

## Open questions
- **What do the transcriptions look like?** SPEC.md gives no format. Each census is taken to be a CSV file with a row for each person, and a person is named by page and line.
- **Does comparing everyone with everyone allow stopping early?** It's taken to. Vector code compares every name in one census with every name in the other, and a pair's remaining fields are skipped only when they couldn't bring it up to the shortlist. The results are those of scoring every pair in full.
- **Is a partly legible field, such as `Sm?th`, illegible?** It's taken to be, so that a guess never counts. So is any field with square brackets, even `[Smith]` or `Smith [sic]`, since a guess there can't be told from a remark. So is one with a ditto or a `not known` among its words, such as `Kent Do` or `Kent N.K.`, and that takes in the forename `John N. K.`
- **What if two decisions contradict each other?** They can't both stand, so the run is refused, and the volunteers have to settle it.
- **How close is a close rival?** It's taken to be one that's less than 6 points behind, which is odds of about 8 to 1.
- **How can an illegible relation count neither way?** A relation earns no points, but it shows that a woman may have married. If that turns on an illegible relation, she gets the benefit of the doubt: a surname that she has kept counts for her, and a new one doesn't count against her.
- **Should rivals be sought in every two households?** Rule 5 only covers the households that are compared, as described below. In the invented county of 242,000, about 6 of 167,000 proposed links have a close rival elsewhere, and about 19 more links are missed. Comparing any two households with a pair that scores 10 would miss none, but takes five times the time and the memory.
- **Should a run that can't save one file leave the others alone?** It doesn't, so a full disk can leave a new review.csv beside an old links.csv. The exit code is then 3.
- **Who else may have married?** A wife who has remarried is charged for her new surname.
- **Should a surname or a birthplace be compared word by word?** It's compared whole, so `Ash` and `Somerset Ash` are quite different.
- **May a housemate ever cost a pair some support?** Despite rule 6, that can happen in two ways. A 41st member, even a baby, makes a household an institution. And housemates are paired off best first, so a newcomer can displace a match that lent a little more.

## Rules that must always hold
1. Nobody is linked to two people in the other census.
2. A volunteer's decisions always stand.
3. The fast comparison gives every pair exactly the score that the plain version does.
4. An illegible field counts neither for a link nor against it.
5. A pair with a close rival isn't proposed. It goes to review.
6. Housemates only ever strengthen a link. One who was born, married or left is never held against it.
7. A rare name never counts for less than a common one.
8. A decision that shows its entry is never applied to a different entry.
9. No run drops a confirmed link from links.csv unless a decision overrules it.

## Other rules
- Names are compared without case, accents, spaces, punctuation or initials, and by their first 62 letters. The letters c, k, q and x count as one, and so do i and y, and s and z.
- Common short and pet forenames, such as Wm and Polly, are read as the full name.
- With initials left out and short forms in full, one forename may be a single name and the other several. If the first of those has the single name's letter pairs, they score ¾ of the commoner one's weight, unless they already score more. Spaces, hyphens, full stops and commas part names, so `Mary-Ann` is two and `Maryann` is one. Any other two forenames are compared whole, as `John William` is with `William` or `John Henry`.
- A name's rarity is counted over both censuses, among the people for whom that field is legible. Whole names with the same letter pairs, such as Smith and Smyth, or Mary Ann and Maryann, are counted together. Where two names differ, the commoner sets the weight.
- An age is from 0 to 130 years, or a number of months, weeks or days, such as `4m`.
- A woman who isn't a wife in the earlier census, and is one in the later, may have married. Her surname then scores 0, whether or not it has changed. The same goes for someone whose earlier sex is illegible.
- In either census, a daughter or sister "in law" has her surname scored as if her relation were illegible. Her word starts with `dau`, `dtr` or `sis`, after any `step`, and is joined to `in law` or `inlaw` by spaces or hyphens. A granddaughter in law isn't one, and nor is `Sister in law's daughter`. She isn't a wife for the note in splits.csv.
- A wife may be anybody's, as in `Son's Wife` or `Wife of Lodger`. The relatives of a lodger, boarder, visitor or servant aren't in the head's family.
- Someone under 9 in the later census was born since, and is only linked by a volunteer. Even then, the link lends nothing to their housemates.
- A pair is only proposed if its forename, birth year and sex add up to more than 0. Below -6, it gets nothing from housemates either.
- Two households are compared in full if a pair of their members is confirmed, or is by itself within 14 points of a link. A pair in them is a candidate if it's within 6 points of a link, once housemates are counted. No other pair is proposed, is reviewed or counts as a rival.
- Housemates are relatives if, in either census, they're both in the head's family or share a surname.
- A household of more than 40 is an institution. There, only people with one surname who are listed together are housemates. Someone whose surname is illegible has none, and doesn't part the family around them.
- A household's label may be a code such as `ED3_12`, `[12]` or `12*`. It's illegible if it has no letter or digit, has `?`, `__` or `...` in it, or says something like `unreadable`. With no digit, so is a ditto or anything in square brackets.
- Someone whose household is illegible has no housemates, and doesn't make a split.
- A household has split if its linked members, servants and lodgers included, are in more than one later household.
- splits.csv only notes that a woman married if she has become a wife, and her two surnames are legible and quite different.
- A decision about someone who isn't in the census is a mistake, and stops the run.
- Entries are compared exactly, apart from spaces around the cell and a `'` that was added for a spreadsheet. A file's changed entries are reported before its other mistakes, and take in those whose page and line are no longer in the census. Neither entry's column may be there twice.
- A confirmed link is contradicted by a `different` for its pair, or by a `none` or another `same` for either of its people, even if the other is no longer in the census. The rows of the old results are matched to decisions by page and line alone.
- Each file of results is replaced whole, but a run that's interrupted, or can't save one of them, can leave some old and some new. No input is overwritten, and nor is a links.csv or review.csv that can't be understood.
- In the results, a cell that a spreadsheet would run as a formula, or a page or household that it would turn into a date, starts with a `'`.
