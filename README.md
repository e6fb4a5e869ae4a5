# Households across two censuses

This command is for volunteers who have transcribed two censuses of one county, taken ten years apart, and want to know who is who. Names, spellings and ages drift between censuses, so it compares everyone in one with everyone in the other, and strengthens the pairs whose housemates also match. It proposes the links that are clear, lists the households that split, and leaves the doubtful pairs for a volunteer to decide.

## Linking two censuses
Build the program, and give it the earlier census, the later one and a folder for the results:

    stet build -o tmp/households
    tmp/households sample/1851.csv sample/1861.csv --out tmp/results

It prints this summary:

    people: 20 earlier, 20 later, of whom 2 were born since
    links: 16 proposed, with a score of at least 14, and 0 confirmed
    households that split: 1
    cases for review: 1

It also writes three files, like those in sample/results. Every row has both people's pages and lines.

| File | What it has |
|-|-|
| links.csv | Each link, with the pair's own score and what its housemates added |
| splits.csv | Each household that split, with who went where |
| review.csv | The doubtful pairs and why they're doubtful. Rivals share a case, and the likeliest cases come first |

The exit code is 2 for a mistake in the input, which is reported with its line, and 3 if the results can't be saved.

## The censuses
Each census is a UTF-8 CSV file with these columns, in any order. Other columns are ignored.

    page,line,household,forename,surname,relation,sex,age,birthplace
    3,1,11,John,Smith,Head,M,41,Ashcombe
    3,6,11,George,Smith,Son,M,4m,Ashcombe

A page and a line number name one person. A household's rows go together, and each has its label, which no other household in that census may use.

Text may be pasted in. Every kind of space is read as a plain one, the hyphens U+2010, U+2011 and U+2013 as `-`, and curly quotes as straight ones. The results still show each entry as it was typed, and pages, labels and the entries beside decisions are matched that way.

Any field but the page and line is illegible if it has no letter or digit, or has any of these, in capitals or not:

| What | All of them |
|-|-|
| A gap or a bracket, as in `Sm?th` or `[Smith]` | `?`, `_`, `*`, `[`, `]`, `..`, `--`, `…`, `—`, `�` |
| A remark, as a word | `illegible`, `illeg`, `unreadable`, `indecipherable`, `undecipherable`, `unclear`, `unknown`, `obscured`, `missing`, `faded`, `smudged`, `blot`, `blotted`, `torn`, `damage`, `damaged` |
| A placeholder, as a word or two | `not known`, `not stated`, `not given`, `nk`, `n k` (as in `N.K.`), `unk`, `unkn` |
| A ditto, as a word | `ditto`, `do`, `"`, `''`, `〃` |
| The whole field | `n/a` |

No other word does it, so `blank` is taken for a name, though `[blank]` isn't. A name that's only initials or digits leaves nothing to compare, and scores 0 too. Write dittos out, since even one, as in `Kent Do`, makes its field illegible. A label may be a code such as `ED3_12` or `[12]`, so fewer marks make it illegible, as NOTES.md says.

## Decisions
To settle a pair, write in the `decision` column of review.csv or links.csv, rename the file, and pass it back with `--decisions`. You can also keep a file of your own. The one in this example confirms the Thomas Brown who was a lodger, which empties the review:

    tmp/households sample/1851.csv sample/1861.csv --out tmp/decided --decisions sample/decisions.csv

A decision is `same`, `different` or `none`. `none` says that someone isn't in the other census, so leave that side's page and line blank. Repeat `--decisions` for each file, and give them all on every run. A decision also counts as evidence about the housemates. The command refuses to overwrite results whose `decision` column holds a decision that it wasn't given.

It also refuses to replace a links.csv that has a `confirmed` row, unless the decisions that it's given repeat that `same` or contradict it. Pass the missing file, or delete links.csv to withdraw the decision. A `confirmed` row in any file of decisions, such as a renamed links.csv, stops the run in the same way, and there you withdraw the decision by deleting that row.

The columns `earlier_entry` and `later_entry` are optional, and keep a decision with its people. If one isn't blank, it has to be the entry that the results would now show for that page and line. Otherwise the run stops, writes nothing, and reports every such row in that file. Correct the page and line of anyone who has moved, or clear the cell to accept the change. The entries in a row with no decision aren't checked, and nor is the side that a `none` leaves out.

## Marriages
A bride's new surname hides her. To follow her through the marriage register, give it with `--marriages`:

    tmp/households sample/1851.csv sample/1861.csv --out tmp/married --marriages sample/marriages.csv

The register is read like a census, and a page and a line name one marriage.

    page,line,groom_forename,groom_surname,bride_forename,bride_surname
    12,1,Silas,Thackray,Keziah,Smith

That raises Keziah Smith's link to Keziah Thackray from 20 points to 26. She gets 2 for the lesser of her two surnames, and 4 since Silas is her housemate. NOTES.md has the rules for when a marriage fits a pair, and what it adds.

links.csv and review.csv then end with `from_marriage,marriage_page,marriage_line`, which are `6,12,1` for her, and 0 and two blanks where no marriage counts. `score` includes those points. Files with or without those columns can be passed back as decisions. splits.csv notes `married` for any link that counts a marriage, and the summary gains a line:

    marriages: 2 read, 1 counted in links

Pairs that count the same marriage are rivals. Once a link counts it, no other such pair is proposed, and the review's doubt is `its marriage is taken`. A volunteer may still confirm one.

## Accepting near misses
Where volunteers are scarce, `--allow N` shortens the review. A pair then needs N fewer points to be proposed, where N is a whole number from 0 to 6. Any other value gives exit code 2, and nothing is written.

    tmp/households sample/1851.csv sample/1861.csv --out tmp/allowed --allow 2

**These links are wrong more often.** In a trial county, 94% of the pairs that were one point short were right, and only 73% of those six short. Nothing but their score marks them out. They're `proposed` like any other, and count in splits.csv and the summary, which gives the lowered score.

Such a link still has to be borne out by forename, birth year and sex, and be 6 points ahead of every rival. Every link that's made without the option is made with it, and no score changes. Nor does the score that a pair needs to be reviewed, or that gets two households compared. So a pair may stay in the review, with the doubt `another pair is close or better`, for a rival that scores too little to be shown there.

## Scores
Two points double the odds that two entries are one person. An illegible field scores 0.

| Field | The same | Drifted | Different |
|-|-|-|-|
| Forename | 2 to 28, by rarity | ¾, ½, ¼ or none of that, by the letter pairs in common | -14 |
| Surname | 2 to 28, by rarity | likewise | -12 |
| Birthplace | 2 to 28, by rarity | likewise | -8 |
| Birth year | 8 | 7, 4, 1, -1 and so on | down to -32 |
| Sex | 2 | | -12 |

A forename with middle names added, such as `John William` for `John`, is the closest drift, and scores ¾.

Each matching housemate adds half of their points for forename, birth year and sex, or a quarter if they aren't a relative, up to 40 in all. The score that a link needs grows with the county, from 14 among a handful of people to 40 among 270,000. A link also has to be 6 points ahead of every rival. NOTES.md has the finer rules.

### Short and pet forenames
These are read as the full name:

| Full name | Forms |
|-|-|
| Ann | Anne, Annie, Nancy |
| Benjamin | Ben, Benj, Benjn |
| Catherine | Cath, Kate, Katherine, Kitty |
| Charles | Chas, Charlie |
| Daniel | Dan, Danl |
| Edward | Edw, Edwd, Ned |
| Elizabeth | Eliz, Elizth, Bessie, Bessy, Betsy, Betty, Lizzie |
| Frances | Fanny |
| Frederick | Fred, Fredk |
| George | Geo |
| Henry | Hy, Harry |
| James | Jas, Jim |
| John | Jno, Jack |
| Joseph | Jos, Joe |
| Margaret | Margt, Maggie, Peggy |
| Martha | Patty |
| Mary | Molly, Polly |
| Richard | Richd, Dick |
| Robert | Robt, Bob |
| Samuel | Sam, Saml |
| Sarah | Sally |
| Thomas | Thos, Tom |
| William | Wm, Willm, Will, Bill |

A form is still read so if letters that count as one are swapped, as in `Lissie`. Those are c, k, q and x; i and y; and s and z. It may also have any of the endings `y`, `ie` and `ey` in place of another, as in `Sallie`, or both changes, as in `Betzey`. Any other spelling, such as `Poly` or `Betsyann`, is taken as written.

## Speed and accuracy
The tests invent a county, with deaths, marriages, misspellings and wrong ages. With 251,000 and 287,000 people, which is 72 billion pairs, a run takes about 0.4 seconds and 80 MB on four cores with AVX-512, with or without 20,000 decisions. Every spelling is compared with every other, and a pair of people is only passed over once its score is sure to fall short.

In a county of 242,000 and 277,000 with fewer spellings, it found 86% of the people who were in both censuses, 99.7% of its links were right, and another 6% of those people were in the review.

With a register of 19,000 marriages, the brides who were linked in that county rose from 9% to 75%, and another 12% were in the review. 99.8% of all the links were right. With 20,000 to 22,000 marriages, a county takes about twice as long as without, and 95 MB. It's slower where many women have the same names. These counties all have about 250,000 people:

| County | With its register |
|-|-|
| 2,000 surnames | 0.7 seconds, 95 MB |
| 300 surnames | 1.3 seconds, 105 MB |
| 20 surnames | 8 seconds, 190 MB |
| Welsh, where a fifth of the families are called Jones | 2 seconds, 125 MB |
| Welsh, with middle names and misspellings | 5 seconds, 150 MB |
| Welsh, with 60 birthplaces in place of 1,300 | 5 seconds, 220 MB |
| Welsh, with no legible birthplace | 30 seconds, 570 MB |

A busy machine can take twice as long.

With that register, `--allow 6` moved 4,409 pairs from the review to links.csv, of which 90% were right, and cut the cases from 7,435 to 3,026. It takes about a tenth longer, and 13 MB more.

## Limits
**Reading the censuses**
- Censuses that are given in the wrong order aren't noticed, so the run succeeds with very few links.
- A ditto that's typed as a bare `"` opens a quoted cell, so two of them can join their rows into one, and lose those people's links with no warning.
- Spaced dots and dashes aren't a gap, so `Sm. . .` and `Sm - - h` count as different names from `Smith`, which can leave the true pair in no file.
- Birthplaces are compared whole, so a county's name makes `Gloucestershire Ash` look like `Gloucestershire Wick`, which can give wrong links, a far longer review and a slow run.
- A birthplace loses its initials, so `N. Molton` and `S. Molton` score as the same place.
- `Elis` is read as `Eliz`, and so as Elizabeth.

**Brides and the register**
- `Wife (husband missing)` is illegible, because of the word `missing`, so she may be taken for a bride.
- A man whose relation is illegible in the later census may be taken for a bride too, so if John Smith's earlier sex is illegible, he can be linked to such a John Brown.
- If `--marriages` is given twice, only the last register is read, with no warning.
- The register should hold only marriages between the two censuses, since dates aren't read.
- A woman isn't followed through two marriages.
- A child can count a marriage, so a girl who has her mother's names and takes her stepfather's surname may be noted as `married`, while her mother is left in the review.
- A pair whose marriage is taken doesn't fall back on its next best. If two Mary Smiths each married a John Brown, both may count the first of those marriages, and then at most one is proposed.

**The review and decisions**
- With a register, women who share a common name can chain into one case of thousands of rows.
- People who are all alike are all each other's rivals, so 1,500 copies of one entry make a review of 2 million rows.
- A column that a volunteer adds to the results, such as `notes`, is lost when they're replaced, since only a decision keeps a file from being overwritten.
- A forgotten `different` or `none` leaves no trace in links.csv, so it isn't noticed.
- A confirmed link is only known by its pages and lines. After a page is renumbered, a decision about the newcomer on a line counts as repeating or overruling the link that was confirmed there.

**Accuracy and speed**
- Real transcriptions may do worse than the invented ones above, since the points weren't fitted to any.
- A register is slow where many women have the same names and their birthplaces don't tell them apart, as the table above shows.

## What's proved, and what's tested
Stet's prover checks the linking itself, for every input. In short, it proves that:
- Nobody is linked to two people, and every decision that a run is given stands.
- The fast code gives exactly the scores of a plain version, which is short enough to read.
- An illegible name, birthplace, age or sex scores 0.
- Among the households that are compared, a pair with a close rival isn't proposed, and a pair that comes near a link goes to review unless it's settled.

The work before and after the linking is only tested. That includes reading the files, most ways of marking a field illegible, finding the splits, writing the results and keeping a volunteer's work from being overwritten. No proof says that a link is true to life. The invented counties above are the only measure of that.

To check it all, run `stet prove --thorough` and then `stet test --thorough --scripts`.

### Exactly what's proved
These are proved of the code that the program runs, for every run that finishes. They start from the censuses, the register and the decisions as they were read, and end at the rows that are handed over to be written.

**Links and decisions**
- Nobody is in two rows of links.csv, and every decision that the run was given stands in those rows, whatever the scores are.
- No marriage counts for two rows of links.csv, unless volunteers confirmed both.
- A decision is refused as a contradiction just when it contradicts an earlier one, and only a `same` confirms a link.
- A link that an earlier run confirmed counts as forgotten just when no decision repeats or contradicts it, if both its pages and lines are still in the censuses. Finding those links in the old links.csv and the files of decisions, and stopping the run, are only tested.
- Each row of splits.csv is a link.

**Scores**
- The fast code gives every pair exactly the score of the plain version, src/score.stet. Apart from children born since, its search finds every pair whose own score is high enough to get their households compared, and none whose score isn't.
- What housemates add to a proposed link is exactly what the plain rules in src/households.stet say, which is from 0 to 40.
- Each link, proposed or confirmed, counts exactly the marriage and the points that the plain rules in src/marriages.stet say, and those points are never negative. That giving a register leaves the rest of a pair's score as it was is only tested.
- An illegible forename, surname, birthplace, age or sex adds 0 to a pair's score, whatever the other census says. A name is illegible if it's blank, or has `?`, `_`, `*` or a square bracket in it. The other ways of marking one are only tested, and so is that an ordinary name is legible.
- Making an age or a sex illegible changes no other field's points in a pair's own score. The exception is a man in the earlier census. With his sex illegible, he's scored as a possible bride beside any later wife or in-law, or anyone whose relation is illegible.
- In a pair's own score, someone whose relation is illegible counts as a wife or as not one, whichever scores more. In the later census, that goes even for a man.
- In a pair's own score, a daughter or sister in law counts as if her relation were illegible.
- A rarer name never has less weight, and more weight never lowers a name's points.

**Rivals and review**

Two households are compared if a pair of their members is confirmed, or comes within 14 points of what a link needs without `--allow`, before housemates are counted. These rules only cover pairs in such households, and leave out children born since.
- A link is only proposed if it scores enough, and its forename, birth year and sex bear it out.
- Nor is it proposed while it has a close rival that no other link or decision has settled. That's a pair that shares one of its people or its marriage, and isn't at least 6 points behind. This holds with `--allow` too, even if the rival scores too little to be reviewed.
- A rival that comes close without the help of housemates is never missed, since its households are always compared.
- A pair that's within 6 points of what a link needs without `--allow` is in the review, unless a link or a decision has settled it.
- A pair that scores enough and is borne out is linked, unless a volunteer says otherwise, or it shares a person or its marriage with another pair, in any households, that's within 6 points of what a link needs.
- Asking for fewer points loses no link, so long as no score changes, and any further pairs that come into question are undecided and too weak to be reviewed. That `--allow` meets those conditions is only tested.

A few facts that the proofs use are checked as the program runs, and a bug that broke one would stop it. They are that indexes and numbers are in range, that every link is a candidate, that each of the register's surnames was looked up, that only the first name in a list is the illegible one, that a name has at most 63 letter pairs, and that at most 40 people are each other's housemates.

### What's only tested
These parts have tests, but no proof:
- Reading the files, which includes pasted spaces, hyphens and quotes, recognising an illegible age, sex, relation or household, and who is a wife or an in-law.
- Checking the entries beside a decision.
- Writing out short and pet forenames, turning a name into its letter pairs, finding the first of several forenames, and counting the people who have a name.
- Reading and weighing the names in the register, and which two names agree. The fast code is proved to agree with the plain version on that.
- The score that a link needs, who was born since, and who counts as a housemate or as one of the head's family. The proofs take these as the code gives them.
- Reading `--allow`, and that it adds nothing to the review.
- Which households split, how the review is put into cases, the doubt that's given for each pair, the note that a woman married, and the summary.
- Writing the rows out, and never overwriting a volunteer's work.

## A map of the code
A run starts in src/main.stet, and passes through these stages in src/. linkage.stet runs the four from the scan to the choice, and states the main claims.

| Stage | Files |
|-|-|
| Reading | sheet reads CSV for census, register and decision_file, with help from words, pasted, legibility and role. forgotten notices a confirmed link whose decision is missing. |
| Profiles | spelling turns a name into letter pairs, rarity weighs it, and name_table stores it. bride_rule says who may have married, profile describes each person, and county holds it all. |
| The scan | scan finds the pairs that look alike, with likeness comparing their names. |
| Marriages | brides follows women through the register, with help from namesakes. |
| Housemates | circles says who lives together. housemates compares the households that a lead brings together, and returns the candidates. |
| The choice | choice makes the links, going by rivals and decisions. review and splits then gather what's doubtful and who moved. |
| Writing | report lays the rows out, pen writes them, and saving replaces the files. |

candidate, lead, links and grouping hold types that several stages use, and counting helps to prove the sorts. A folder such as scan/ has more parts of the file that it's named after.

The fast code is checked against plain versions, which are kept apart from it so that one slip can't change both:

| The fast code | Its plain version | How they're compared |
|-|-|-|
| quick_score.stet, likeness.stet and scan.stet | score.stet | By proof, and in scan.tests |
| housemates.stet | households.stet | By proof, and with a second plain version in housemates.tests |
| brides.stet and namesakes.stet | marriages.stet | By proof, and with second plain versions in housemates.tests and namesakes.tests |
| sheet.stet, census.stet, rarity.stet and choice.stet | The `plain_` functions in each one's .tests file | By tests |
| pen.stet | The csv library, in report.tests | By tests |

A file's tests are beside it, and those in src/end_to_end/ run the whole command on a simulated machine. The scripts in test/ and slow/ run the built program, whose path is in `PROGRAM`, and write in the current folder. `stet test --scripts` runs those in test/, which try the samples, an invented town, and a register where many women have one name. Those in slow/ are run by hand. slow/county.stet is the test at full size, slow/load.stet times the first county above, and slow/welsh.stet gives the Welsh one ten seconds.
