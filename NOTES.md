# Notes

## Rules that must always hold
1. Nobody is linked to two people in the other census, and no marriage counts for two links unless volunteers confirmed both.
2. A volunteer's decisions always stand, and one that shows its entry is never applied to a different entry.
3. No run drops a confirmed link that its old links.csv or any of its files of decisions shows, unless a decision overrules it. Those rows are matched to decisions by page and line alone.
4. An illegible field counts neither for a link nor against it.
5. A pair with a close rival isn't proposed. It goes to review. A close rival shares one of its people or counts the same marriage, and is less than 6 points behind. Rivals are only sought in households that are compared.
6. Housemates and marriages only ever strengthen a link. A housemate who was born, married or left is never held against it, with two exceptions. A 41st member, even a baby, makes a household an institution. And housemates are paired off best first, so a newcomer can displace a match that lent a little more.
7. A rare name never counts for less than a common one.
8. The fast comparison gives every pair exactly the score that the plain version does.
9. Every link that's made without `--allow` is made with it, with the same score.
10. Every field counts the same with pasted spaces, hyphens and quotes as with plain ones. The spaces are Unicode's white space, which takes in tabs and line breaks, but no zero-width character. The curly quotes are U+2018 to U+201F.

## Other rules
These are the ones that neither SPEC.md nor README.md gives.

### Names and ages
- Names are compared without case, accents, spaces, punctuation or initials, and by their first 62 letters. In any name, the letters c, k, q and x count as one, and so do i and y, and s and z.
- Only a short or pet form may change its ending. A full name doesn't, so `Marie` isn't read as Mary.
- Middle names are looked for with initials left out and short forms in full. If one forename is a single name, and the other is several whose first has the same letter pairs, they score ¾ of the commoner one's weight, unless they already score more. Spaces, hyphens, full stops and commas part names, so `Mary-Ann` is two and `Maryann` is one.
- Any other two names are compared whole. That goes for `John William` beside `William` or `John Henry`, and for every surname and birthplace, so `Ash` and `Somerset Ash` are quite different.
- A name's rarity is counted over both censuses, among the people for whom that field is legible. Whole names with the same letter pairs, such as Smith and Smyth, or Mary Ann and Maryann, are counted together. Where two names differ, the commoner sets the weight.
- An age is from 0 to 130 years, or a number of months, weeks or days, such as `4m`.
- Someone under 9 in the later census was born since, and is only linked by a volunteer. Such a child is nobody's housemate, even then.

### Relations and brides
- A relation earns no points.
- A woman who isn't a wife in the earlier census, and is one in the later, may have married. Her surname then scores 0, whether or not it has changed. The same goes for someone whose earlier sex is illegible. A wife who remarries is charged for her new surname, unless a marriage in the register makes up for it.
- If whether a woman married turns on an illegible relation, a surname that she has kept counts for her, and a new one doesn't count against her. A daughter or sister "in law", in either census, is scored in the same way.
- Such an in-law's word starts with `dau`, `dtr` or `sis`, after any `step`, and is joined to `in law` or `inlaw` by spaces or hyphens. A granddaughter in law isn't one, and nor is `Sister in law's daughter`.
- A wife may be anybody's, as in `Son's Wife` or `Wife of Lodger`. The relatives of a lodger, boarder, visitor or servant aren't in the head's family.
- If a comma, a `(` or an `&` comes between the word `Wife` and the next, or the next is `and` or `husband`, the rest is a note that doesn't change whether she's a wife. Otherwise the last word for a relative says who she is. So `Wife (Husband at sea)` is a wife, and `Wife Sister` and `Mother of Wife (widow)` aren't. Such a note still counts towards who's an in-law or in the head's family, and can make the relation illegible.

### Households and splits
- A household's label is illegible if it has no letter or digit, has `?`, `__` or `...` in it, or says something like `unreadable`. With no digit, so is a ditto or anything in square brackets. A code such as `12*` is legible.
- Someone whose household is illegible has no housemates, and doesn't make a split.
- A household of more than 40 is an institution. There, only people with one surname who are listed together are housemates. Someone whose surname is illegible has none, and doesn't part the family around them.
- Housemates are relatives if, in either census, they're both in the head's family or share a surname.
- A household has split if its linked members, servants and lodgers included, are in more than one later household.
- If a woman's link counts no marriage, splits.csv only notes that she married if she has become a wife, and her two surnames are legible and quite different. An in-law isn't a wife for that note, unless she's also called one, as in `Son's Wife (Daughter in law)`.

### The marriage register
- The register's names add nothing to the counts of rarity, and one whose letter pairs neither census has weighs 28.
- Two names agree if they're the same, or drifted by the ¾ or ½ step, which takes in added middle names. An illegible name agrees with nothing.
- A marriage fits a pair if neither entry is male, the bride's forename agrees with both forenames, her surname with the earlier surname, and the groom's with the later. Relations don't matter.
- Its points start as the lesser of those two surname scores, minus what the pair's surname scores without it. It counts only if that's above 0, and the pair's forename, birth year and sex add up to -6 or more. That goes for a confirmed pair too.
- If it counts, and both names of one of her later housemates agree with the groom's, it adds half of that forename's score, rounded down, for the best such housemate. She isn't her own housemate. The groom adds nothing if the marriage gains nothing for the surnames, as when a Smith married a Smith and either of her relations is illegible.
- A pair counts only its best marriage, and the first in the file on a tie. Its points are no part of `pair_score`, or of what housemates lend.

### Links and the review
- A pair is borne out if its forename, birth year and sex add up to more than 0. Below -6, it gets nothing from housemates, unless it's confirmed.
- A pair in two households that are compared is a candidate if it's within 6 points of what a link needs, after any `--allow`, once housemates are counted. No other pair is proposed, is reviewed or counts as a rival.
- A candidate is only reviewed if it's within 6 points of what a link needs without `--allow`. One below that is still a rival, but it's in no file, joins no cases together, and only changes the doubt about a pair that would be linked but for it.
- A candidate whose marriage is taken keeps its score, so it's still a rival to the other pairs of its people. It's reviewed unless a link or a decision settles it, and `its marriage is taken` comes before any other doubt. Pairs in the review that count the same marriage share a case, even if it's taken.

### Decisions
- A decision about someone who isn't in the census is a mistake, and stops the run. So do two decisions that contradict each other, and a file with two `status`, `earlier_entry` or `later_entry` columns.
- Entries are compared exactly, apart from spaces around the cell and a `'` that was added for a spreadsheet. A file's changed entries are reported before its other mistakes, and take in those whose page and line are no longer in the census.
- A confirmed link is contradicted by a `different` for its pair, or by a `none` or another `same` for either of its people, even if the other is no longer in the census.
- Only the first confirmed row that no decision repeats or contradicts is reported, and one in a file of decisions comes before one in the old links.csv.
- The decisions in old results are matched to those that are given by page and line alone.

### Saving the results
- Each file of results is replaced whole, but a run that's interrupted, or can't save one of them, can leave some old and some new.
- No input is overwritten, and nor is a links.csv or review.csv that can't be understood.
- A cell that a spreadsheet would run as a formula, or a page or household that it would turn into a date, starts with a `'`.
