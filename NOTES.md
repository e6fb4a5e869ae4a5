# Notes

## Open questions
- **Should `Wife (husband missing)` be a wife?** A note after `Wife` doesn't change whether she's one, but a remark such as `missing` or `unknown` makes any field illegible. Rule 4 comes first, so that relation is illegible, and she may still be taken for a bride.

## Rules that must always hold
1. Nobody is linked to two people in the other census.
2. A volunteer's decisions always stand.
3. The fast comparison gives every pair exactly the score that the plain version does, with a register or without.
4. An illegible field counts neither for a link nor against it.
5. A pair with a close rival isn't proposed. It goes to review. Rivals share a person or count the same marriage, and are only sought in households that are compared.
6. Housemates only ever strengthen a link. One who was born, married or left is never held against it. There are two exceptions. A 41st member, even a baby, makes a household an institution. And housemates are paired off best first, so a newcomer can displace a match that lent a little more.
7. A rare name never counts for less than a common one.
8. A decision that shows its entry is never applied to a different entry.
9. No run drops a confirmed link that its old links.csv or any of its files of decisions shows, unless a decision overrules it. Those rows are matched to decisions by page and line alone. So after a page is renumbered, a decision about the newcomer on a line counts as repeating or overruling the link that was confirmed there.
10. No marriage counts for two links, unless volunteers confirmed both.
11. A marriage never lowers a pair's score.
12. Every link that's made without `--allow` is made with it, with the same score.
13. `--allow 0` gives the same results as leaving the option out.
14. A field scores the same with any kind of space, the hyphens U+2010, U+2011 and U+2013, and curly quotes as with plain ones.

## Other rules
- Everyone is compared with everyone, but a pair's remaining fields are skipped once they couldn't bring it up to the shortlist. The results are those of scoring every pair in full.
- A partly legible field, such as `Sm?th`, is illegible, so that a guess never counts. So are `[Smith]` and `Smith [sic]`, since a guess there can't be told from a remark, and so is the forename `John N. K.`
- The spaces that are read as plain ones are Unicode's white space, which takes in tabs and line breaks, but no zero-width character. The curly quotes are U+2018 to U+201F. They and the hyphens are read plainly in a sex and an age too, and in deciding whether a label is illegible.
- Names are compared without case, accents, spaces, punctuation or initials, and by their first 62 letters. The letters c, k, q and x count as one, and so do i and y, and s and z.
- A surname or a birthplace is compared whole, so `Ash` and `Somerset Ash` are quite different.
- Only a short or pet form may change its ending. A full name doesn't, so `Marie` isn't read as Mary.
- With initials left out and short forms in full, one forename may be a single name and the other several. If the first of those has the single name's letter pairs, they score ¾ of the commoner one's weight, unless they already score more. Spaces, hyphens, full stops and commas part names, so `Mary-Ann` is two and `Maryann` is one. Any other two forenames are compared whole, as `John William` is with `William` or `John Henry`.
- A name's rarity is counted over both censuses, among the people for whom that field is legible. Whole names with the same letter pairs, such as Smith and Smyth, or Mary Ann and Maryann, are counted together. Where two names differ, the commoner sets the weight.
- An age is from 0 to 130 years, or a number of months, weeks or days, such as `4m`.
- A woman who isn't a wife in the earlier census, and is one in the later, may have married. Her surname then scores 0, whether or not it has changed. The same goes for someone whose earlier sex is illegible. A wife who remarries is charged for her new surname, unless a marriage in the register makes up for it.
- A relation earns no points. If whether a woman married turns on an illegible one, a surname that she has kept counts for her, and a new one doesn't count against her.
- In either census, a daughter or sister "in law" has her surname scored as if her relation were illegible. Her word starts with `dau`, `dtr` or `sis`, after any `step`, and is joined to `in law` or `inlaw` by spaces or hyphens. A granddaughter in law isn't one, and nor is `Sister in law's daughter`. She isn't a wife for the note in splits.csv, unless she's also called one, as in `Son's Wife (Daughter in law)`.
- A wife may be anybody's, as in `Son's Wife` or `Wife of Lodger`. The relatives of a lodger, boarder, visitor or servant aren't in the head's family.
- If a comma, a `(` or an `&` comes between the word `Wife` and the next, or the next is `and` or `husband`, the rest is a note that doesn't change whether she's a wife. Otherwise the last word for a relative says who she is. So `Wife (Husband at sea)` is a wife, and `Wife Sister` and `Mother of Wife (widow)` aren't.
- Such a note still counts towards who's an in-law or in the head's family. It can also make the relation illegible.
- Someone under 9 in the later census was born since, and is only linked by a volunteer. Even then, the link lends nothing to their housemates.
- A pair is only proposed if its forename, birth year and sex add up to more than 0. Below -6, it gets nothing from housemates either.
- A close rival is one that's less than 6 points behind.
- The usual score is what a link needs without `--allow`. Two households are compared in full if a pair of their members is confirmed, or is within 14 points of the usual score by its own score and its marriage.
- A pair in them is a candidate if it's within 6 points of what a link needs, after any `--allow`, once housemates are counted. No other pair is proposed, is reviewed or counts as a rival.
- A candidate is only reviewed if it's within 6 points of the usual score. One below that is still a rival, but it's in no file, joins no cases together, and only changes the doubt about a pair that would be linked but for it.
- Housemates are relatives if, in either census, they're both in the head's family or share a surname.
- A household of more than 40 is an institution. There, only people with one surname who are listed together are housemates. Someone whose surname is illegible has none, and doesn't part the family around them.
- A household's label may be a code such as `ED3_12`, `[12]` or `12*`. It's illegible if it has no letter or digit, has `?`, `__` or `...` in it, or says something like `unreadable`. With no digit, so is a ditto or anything in square brackets.
- Someone whose household is illegible has no housemates, and doesn't make a split.
- A household has split if its linked members, servants and lodgers included, are in more than one later household.
- The register is read like a census, and a page and line name one marriage. Its names add nothing to the counts of rarity, and one whose letter pairs neither census has weighs 28.
- Two names agree if they're the same, or drifted by the ¾ or ½ step, which takes in added middle names. An illegible name agrees with nothing.
- A marriage fits a pair if neither entry is male, the bride's forename agrees with both forenames, her surname with the earlier surname, and the groom's with the later. Relations don't matter.
- Its points start as the lesser of those two surname scores, minus what the pair's surname scores without it. It counts only if that's above 0, and the pair's forename, birth year and sex add up to -6 or more. That goes for a confirmed pair too.
- If it counts, and both names of one of her later housemates agree with the groom's, it adds half of that forename's score, rounded down, for the best such housemate. She isn't her own housemate, and a child born since is nobody's. The groom adds nothing if the marriage gains nothing for the surnames, as when a Smith married a Smith and either of her relations is illegible.
- A pair counts only its best marriage, and the first in the file on a tie. Its points change neither `pair_score` nor what housemates lend.
- Once a link counts a marriage, no other pair that counts it is proposed. Such a candidate keeps its score, so it's still a rival to the other pairs of its people. It's reviewed unless a link or a decision settles it, and `its marriage is taken` comes before any other doubt.
- Pairs in the review that count the same marriage share a case, even if it's taken.
- splits.csv notes that a woman married if her link counts a marriage. Otherwise it only does if she has become a wife, and her two surnames are legible and quite different.
- A decision about someone who isn't in the census is a mistake, and stops the run. So do two decisions that contradict each other.
- Entries are compared exactly, apart from spaces around the cell and a `'` that was added for a spreadsheet. A file's changed entries are reported before its other mistakes, and take in those whose page and line are no longer in the census. Neither entry's column may be there twice.
- A confirmed link is contradicted by a `different` for its pair, or by a `none` or another `same` for either of its people, even if the other is no longer in the census. The decisions in old results are matched to those that are given by page and line alone.
- Only the first confirmed row that no decision repeats or contradicts is reported, and one in a file of decisions comes before one in the old links.csv. A file of decisions may not have two `status` columns.
- Each file of results is replaced whole, but a run that's interrupted, or can't save one of them, can leave some old and some new, such as a new review.csv beside an old links.csv. No input is overwritten, and nor is a links.csv or review.csv that can't be understood.
- In the results, a cell that a spreadsheet would run as a formula, or a page or household that it would turn into a date, starts with a `'`.
