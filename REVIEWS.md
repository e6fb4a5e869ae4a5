# Reviews

## 2027-01-07, of e70f9c4
Three bugs were found, and none is in `--allow`.

What was tried, and held:
- 2,000 random counties of up to a few hundred people, with registers, decisions, institutions and each allowance, against a separate model of the rules. All three files and the summary matched, and `--allow` lost no link. The model read pet names and illegible relations as the program does, so it doesn't show bugs 1 and 3.
- 3,000 small censuses with quotes, formulas, line breaks and odd spaces in their cells, whose results were filled in and passed back. None was refused.
- 4,500 damaged censuses, registers and files of decisions, with no panic.
- Pipes, links, results given as inputs, empty and doubled files, six runs at once into one folder, and odd values of `--allow`.
- Counties of 250,000 with no ages, no relations, no households, one household, a quarter of the fields illegible, or very many surnames. Each took about 3 seconds or less, with a register or without.

Below, the rows of a.csv and b.csv go under `page,line,household,forename,surname,relation,sex,age,birthplace`, and the command is `households a.csv b.csv -o o`.

### Bug 1: two spellings of a pet name count as different names, so a link is lost or goes to someone else
    a.csv  1,1,1,Betsy,Thackray,Daur,F,10,Ash
    b.csv  1,1,1,Betsey,Thackray,Daur,F,20,Ash
           1,2,2,Elizabeth,Thackray,Servant,F,21,Ash

**Right:** Betsy is linked to Betsey, or both pairs go to review. Her spelling has drifted by one letter and all else agrees, which is the case that SPEC.md is about. By README.md's table, a drifted forename keeps part of its weight.

**Seen:** Betsy is proposed as the servant, with 15, and the review is empty. Betsey is in no file, since `Betsy` and `Betsey` score -14, as `Betsy` and `Ruth` would. Without the servant, there's no link and no review.

`Sally` and `Sallie`, `Fanny` and `Fannie`, `Polly` and `Pollie`, `Nancy` and `Nancey`, `Lizzie` and `Lizzy`, and `Harry` and `Harrie` also score -14, while `Dolly` and `Dollie` are linked. So do `Betsy` and `Betzy`, and `Lizzie` and `Lissie`, though NOTES.md says that s and z count as one.

### Bug 2: with a register, a county where a few surnames are very common takes minutes
The script below writes a county like a Welsh one. It has 250,000 and 271,000 people, 20,834 marriages and 5,008 surnames, and a fifth of its families are called Jones. Run it with `--marriages m.csv`.

**Right:** a few seconds. Without the register it takes 0.7 seconds. README.md says that a register of this size doubles the time, or makes it "over four times" as long with only 300 surnames.

**Seen:** 175 seconds on four cores, and 890 MB. With the surnames' shares at `[14, 9, 7, 6, 5, 4, 3, 3]`, it's 58 seconds and 570 MB. Each round of decisions means another run.

```python
import random
r = random.Random(1)
def pool(names, shares, rest):
    rare = [''.join(r.choices('abdefghilmnoprstuw', k=7)) for _ in range(rest)]
    common = [n for n, s in zip(names.split(), shares) for _ in range(s)]
    return lambda: r.choice(common if r.randrange(100) < len(common) else rare)
sur = pool('Jones Williams Davies Thomas Evans Roberts Hughes Lewis', [20, 10, 8, 7, 6, 6, 4, 3], 5000)
man = pool('John William Thomas David', [22, 16, 12, 10], 40)
woman = pool('Mary Elizabeth Ann Margaret', [25, 15, 14, 11], 30)
place = pool('', [], 1300)
a, b, m = [], [], []
for h in range(62500):
    s, p, age, bride = sur(), place(), r.randint(35, 60), woman()
    family = [(man(), 'Head,M', age), (woman(), 'Wife,F', age - 2),
              (man(), 'Son,M', r.randint(0, 20)), (bride, 'Daur,F', r.randint(10, 20))]
    a += [f'{h},{n},{s},{rel},{y},{p}' for n, rel, y in family]
    b += [f'{h},{n},{s},{rel},{y + 10},{p}' for n, rel, y in family[:3 if h % 3 == 0 else 4]]
    if h % 3 == 0:
        g, y = f'{man()},{sur()}', family[3][2] + 10
        m += [f'{g},{bride},{s}']
        b += [f'{h}a,{g},Head,M,{y},{place()}', f'{h}a,{bride},{g.split(",")[1]},Wife,F,{y},{p}']
people = 'household,forename,surname,relation,sex,age,birthplace'
couples = 'groom_forename,groom_surname,bride_forename,bride_surname'
for name, head, rows in ('a', people, a), ('b', people, b), ('m', couples, m):
    open(f'{name}.csv', 'w').write(f'page,line,{head}\n' + ''.join(f'{i},1,{x}\n' for i, x in enumerate(rows)))
```

### Bug 3: a man in the later census is taken for a possible bride, so two illegible fields make a link
    a.csv  1,1,1,John,Smith,Son,?,15,Ash
           1,2,2,Ann,Lee,Head,F,70,Wick
           1,3,3,Ruth,Lee,Head,F,80,Wick
           1,4,4,Jane,Hall,Head,F,80,Wick
           1,5,5,Eve,Hall,Head,F,80,Wick
    b.csv  1,1,1,John,Brown,?,M,25,Ash

**Right:** a score of 2, with no link and no review, as when John Brown's relation is `Head`. NOTES.md only forgives a new surname "if whether a woman married turns on" the illegible relation, and John Brown is plainly male. An illegible field mustn't count for a link (rule 4).

**Seen:** John Smith is proposed as John Brown, with 14. With his earlier sex given as `M`, he scores 4 and isn't linked.

### For the owner to decide
Each of these was seen. They follow README.md and NOTES.md, or could be meant, but could hurt a user.

1. **Should a county's name in a birthplace be left out?** Birthplaces are compared whole, so John Smith of `Gloucestershire Ash` is proposed as John Smith of `Gloucestershire Wick`, with 15. With `Ash` and `Wick` he's in no file. With `, Gloucestershire, England` after every birthplace, a county of 250,000 linked 13,688 marriages in place of 18,504. Its review.csv grew from 3 MB to 203 MB, and the run from 2 seconds to 25, or to 28 seconds and 1.8 GB with `--allow 6`.
2. **Should a line break in a name be refused?** README.md lists `"` as a ditto. If it's typed bare in two rows, as in `1,2,1,Mary,",Wife,F,38,Ash` and then `1,3,1,Wm,",Son,M,16,Ash`, CSV makes them one row. Both people's links are lost, with exit code 0.
3. **Should a second `--marriages` be refused?** `--decisions` is repeated for each file, but of two registers only the last is read, with no warning.
4. **Should a volunteer's own column be kept?** A review.csv with an added `notes` column, and no decision yet, is replaced, and the notes are lost.
5. **Should a forgotten `different` be noticed?** If its file is left out of a run, the rejected pair is proposed again, with no warning.
6. **Should a confirmed link be known by its entries?** Confirm Tom Brown on line 1, renumber the page so that Ann Lee is there, and give only a `none` for her. Tom's link leaves links.csv with no warning, as rule 9 allows.
7. **Should two brides with the same names share out their marriages?** Two Mary Smiths, of different ages and birthplaces, each become a Mary Brown. Both are linked without a register. With one that has both marriages, each to a John Brown, neither is.
8. **Should the review show a rival that scores too little?** That's the open question in NOTES.md. With `--allow 6`, John Smith, 30, beside two John Smiths of 43 and 45, gets one row, whose doubt is `another pair is close or better`.
9. **Should more wordings of a relation be known?** `Lodger Wife` and `Wife (Lodger)` count as the head's family, while `Dtr` and `Neice` don't. If the surnames differ, that doubles or halves what she lends a housemate.

## 2027-01-07, of 39e0435
This looked where the review above didn't, and found three more bugs. The code hasn't changed since that review, so its bugs and questions are still open.

What was tried, and held:
- Censuses of 60,000, which are read in several pieces, and their register, in 20 layouts with shuffled columns, quotes, CR LF, blank rows and long notes of many lines. The results were the same each time. In 60 more with two mistakes each, the first was reported at its line.
- A decision or a confirmed row at 144 places around the cuts by which a long links.csv is checked. None was overwritten.
- 210,000 decisions, in one file, in 2,106 files, and against a renumbered census. Each run took under 2 seconds.
- 120 runs that were sent a signal, and one with too little room for links.csv. Each file was wholly old or wholly new, though a run that's stopped may leave temporary files. Odd names for folders and files did no harm.
- Counties of 250,000 with dittos for surnames, initials for forenames, no sexes, no birthplaces, addresses for birthplaces, many middle names, or a household for each page. Each took under 8 seconds, with a register or without. With no register, Welsh-style counties took a second or less, and 2.5 million people took 8 seconds. With one, those 2.5 million were stopped after 150 seconds.
- About 100 pairs of odd spellings, and 18 wordings of a relation, which showed bugs 2 and 3. Accents, and letters such as `ß` and `Ł`, were read rightly.

The rows and the command are as above.

### Bug 1: renaming links.csv, as the program tells you to, lets a confirmed link be dropped without a word
    a.csv  1,1,1,Tom,Brown,Son,M,20,Ash
           1,2,2,Ann,Lee,Head,F,50,Wick
    b.csv  1,1,1,Tom,Brown,Head,M,33,Holt
           1,2,2,Ann,Lee,Head,F,60,Wick
           1,3,3,Tom,Brown,Lodger,M,30,Ash
    d.csv  decision,earlier_page,earlier_line,later_page,later_line
           same,1,1,1,1

1. Run with `-d d.csv`. Tom is `confirmed` as the man of Holt.
2. Write `same` beside Ann in o/links.csv, and run with no `-d`. The program stops, and says only "rename it, and pass it with --decisions". README.md gives that way too.
3. Do so: `mv o/links.csv e.csv`, and run with `-d e.csv`.

**Right:** Tom's link stays, or the run stops and asks for the missing file, as it does if links.csv is copied to e.csv. By rule 9, no run drops a confirmed link unless a decision overrules it. README.md does say to give every file on every run, but that slip is what the rule is for. Nobody deleted links.csv to withdraw a decision, and e.csv, which the run reads, shows the link as `confirmed`.

**Seen:** exit code 0, with no warning. Tom is proposed as the lodger, and the review is empty. The summary still says `1 confirmed`, which is now Ann.

### Bug 2: a wife isn't a wife if her husband is mentioned after the word
    a.csv  1,1,1,Keziah,Thackray,Wife (Husband at sea),F,24,Ash
           1,2,2,Ann,Lee,Head,F,70,Wick
           1,3,3,Ruth,Lee,Head,F,80,Wick
           1,4,4,Jane,Hall,Head,F,80,Wick
    b.csv  1,1,1,Keziah,Brown,Wife,F,34,Ash

**Right:** no link and no review, as when her relation is `Wife`. NOTES.md only forgives the new surname of "a woman who isn't a wife in the earlier census", and her entry says that she is one.

**Seen:** she's proposed as Keziah Brown, with 14. It goes wrong the other way too. As a `Daur` in a.csv, she's linked to a later `Wife`, but is in no file if that's `Wife (Husband at sea)`. `Wife, husband absent` and `Wife & Mother` do the same.

### Bug 3: a non-breaking space or a curly quote hides a word, so an illegible field counts
Text that's pasted from a web page or a word processor has these. Here, `~` stands for U+00A0.

    a.csv  1,1,1,Not~Known,Not~Known,Lodger,M,30,?
    b.csv  1,1,1,Not~Known,Not~Known,Lodger,M,40,?

**Right:** a score of 10, and a row in the review, as with ordinary spaces. README.md lists `not known` as illegible, and an illegible field counts neither way (rule 4). The same space is trimmed from around a cell, and parts the names in `John~William`.

**Seen:** the two nameless men are proposed as one, with 14. So they are with `“Unknown”`, though `"Unknown"` is illegible.

It loses links too. A birthplace of `Kent~Do` or `Not~Known` scores -8 against `Ash`, in place of 0. In bug 2's files, with Keziah as a `Daur`, she's linked to a later `Son's Wife` or `Daughter in law`. She's in no file if those have non-breaking spaces or hyphens.

### More on the earlier review's bug 1
`Betsy Ann` and `Betsyann` also score -14, and `Sally Ann` and `Sallyann` score 0, though NOTES.md says that names are compared without spaces.

### For the owner to decide
Each of these was seen, and follows README.md and NOTES.md or could be meant. The numbers go on from those above.

10. **Should strangers in a household of up to 40 vouch for each other?** To a county of 250,000, add 50 barracks to each census, of men with random names and birthplaces who are all of about one generation. Nobody in them is in both censuses. With 40 men in each, 104 are proposed as each other. With 41, which makes an institution, 5 are. Schools and ships are alike.
11. **Should a child be able to count a marriage?** A widow, Mary Smith, 30, marries John Brown, and is 43 in the later census. Her daughter Mary, 1 and then 11, takes his surname. The child's link counts the marriage, and splits.csv notes that she `married`. The mother's pair is left in the review with `its marriage is taken`.
12. **Should the censuses in the wrong order be noticed?** Swapped, a county that gives 202,255 links gives 6,463, with exit code 0 and no warning.
13. **Should a birthplace keep its initials?** `N. Molton` and `S. Molton` score as the very same place, and so do `E. Ham` and `W. Ham`.
14. **Should spaced dots and dashes be a gap?** `Sm...` is illegible, but `Sm. . .` and `Sm - - h` score -12 against `Smith`, which can leave the true pair in no file.
15. **Should a file that isn't UTF-8 be reported with a line?** One Windows-1252 `é` in 60,000 rows gives only `it isn't UTF-8 text`.
