# Keeping Every Potato Growing

`papa` is a command for the secretary of an Andean farmers' association. It follows native potato
varieties from harvest to harvest, finds those that are dwindling or confined to one valley, and
suggests gifts of seed for the next fair, with tips from the families who grow them.

## How to run a season

This example uses the sheets in example/. Run it from the project's top folder. First build the program:

    stet build
    cp tmp/main papa

The records are kept in a file that we call the book. It's potatoes.json, unless `--book FILE` names
another. Keep a copy of it.

**1. Record the families,** with their valleys and altitudes. You only do this again when one joins or moves.

    ./papa families example/families.csv

**2. Record the harvest.** Its sheet has a row for each variety that a family grew. The row says how many
seed tubers the family has, how many of them it offers to others, and how the crop fared. A family
that doesn't want to be asked for a variety has `private` in place of an offer. The 2026 sheet begins:

    family,variety,tubers,offered,fared,tip
    Quispe,Puka Mama,110,14,good,
    Huamán,Puka Mama,55,,fair,
    Huamán,Yana Imilla,95,10,good,
    Huamán,Puma Maki,18,private,good,

The example records the year before too, so that there's something to compare with:

    ./papa harvest 2025 example/harvest-2025.csv
    ./papa harvest 2026 example/harvest-2026.csv

When two growers confirm that two local names are the same potato, join the names:

    ./papa join "Yana Imilla" "Ch'iyar Imilla" --by Huamán --by Mamani

**3. See which varieties need care.**

    ./papa status

This report is for you alone, since it shows private varieties too. `Families` counts those that have
tubers now, and `Unknown` counts the others that may have some.

    After the 2026 harvest: 3 at risk, 1 unknown, 1 lost, 1 secure.

    Variety       Tubers  Families  Unknown  Valleys  State
    Puma Maki         18         1        0        1  known only in Lares, few tubers
    Q'ello Runtu      70         1        0        1  known only in Pisac, dwindling (80 fewer than in 2025)
    Puka Mama        165         2        0        1  known only in Lares
    Suytu              ?         0        1        0  unknown
    Ruk'i              0         0        0        0  lost

    Didn't report, so unknown: Yupanqui

**4. Record who's coming to the fair, and print the suggested gifts.**

    ./papa replies 2026 example/replies-2026.csv
    ./papa fair

Everyone may see this list, so it leaves out Huamán's private Puma Maki.

    Seed fair after the 2026 harvest: 3 gifts suggested.

    Q'ello Runtu (known in only one valley, dwindling)
      Condori (Pisac) gives 10 Q'ello Runtu to Ccori (Ocongate, 3950 m)
        Results at 3800-3999 m: none yet
      Tip from Condori (3300 m, 2025): Store the seed with muña to keep moths away.

    Puka Mama (known in only one valley)
      Quispe (Lares) gives 10 Puka Mama to Mamani (Pisac, 3850 m)
        Results at 3800-3999 m: 3 good, 1 fair
      Quispe (Lares) gives 4 Puka Mama to Condori (Pisac, 3300 m)
        Results at 3200-3399 m: none yet
      Tip from Quispe (3900 m, 2025): Plant after the first rains and hill it twice.

**5. Print a slip for each family to bring along.**

    ./papa slips

Each slip says what to bring and what to take home. These are the first two:

    Quispe (Lares), for the fair after the 2026 harvest
      Bring 14 Puka Mama: 10 for Mamani (Pisac), 4 for Condori (Pisac)

    Ccori (Ocongate), for the fair after the 2026 harvest
      Take home 10 Q'ello Runtu from Condori (Pisac)
        Results at 3800-3999 m: none yet
        Tip from Condori (3300 m, 2025): Store the seed with muña to keep moths away.

**6. Record the gifts that were made.** Take the suggested gifts to the fair as a sheet, amend it to what
really happened, and record it. The last command shows one variety's history, which now has those gifts.

    ./papa fair --csv > gifts.csv
    ./papa gifts 2026 gifts.csv
    ./papa variety "Puka Mama"

## Commands

| Command | What it does |
|-|-|
| `families SHEET` | Adds members, or with `--correct` moves them. The columns are `family`, `valley` and `altitude`, in meters. |
| `harvest YEAR SHEET` | Records a harvest. The columns are `family`, `variety`, `tubers`, `offered` and `fared`, and if you like `tip` and the plot's `altitude`. |
| `gifts YEAR SHEET` | Records gifts of seed that was harvested in YEAR, which needs a recorded harvest. The columns are `from`, `to`, `variety` and `tubers`. With `--correct`, a row of 0 tubers takes a gift back, in any year. |
| `replies YEAR SHEET` | Records who's coming to the fair after the latest harvest, which YEAR has to be, and names the families that reported and haven't replied. The columns are `family`, `coming` (`yes` or `no`) and `room`, which is how many new varieties the family can plant, or a blank for no limit. |
| `status` | Lists the varieties that are at risk, unknown or lost. `--all` adds the secure ones. |
| `variety NAME` | Shows one variety's families, harvests, results by altitude, gifts and tips. |
| `fair` | Suggests gifts. With `--csv`, it prints them as a sheet. |
| `slips`, `slips FAMILY` | Prints the same gifts as a slip for each family, by valley, or for just that one: what to bring, and what to take home, with its results and tips. |
| `join NAME OTHER --by FAMILY --by FAMILY` | Makes two names one variety. A family that has grown the first name has to confirm it, and so does another that has grown the second. `split NAME OTHER` undoes it. |
| `private FAMILY VARIETY` | Keeps a variety private, under all its names, year after year. |
| `share FAMILY VARIETY` | Ends privacy under that one name. A joined variety stays private until the family has shared each name that it keeps private, and `share` lists those that are left. |
| `forget harvest YEAR FAMILY VARIETY`, `forget family NAME` | Takes back a mistaken row, or a mistaken family and its replies. |

A sheet is a CSV file in UTF-8, or `-` for standard input. `offered` is a number, a blank for none,
or the word `private`. `fared` is blank, `good`, `fair`, `poor`, `frost`, `hail`, `drought`,
`disease` or `pests`. **When a family has run out of a variety, record a row with 0 tubers.** A row
that's left out means "unknown".

**A cell can't have a line break in it,** even a tip. Such a sheet is refused, with the row where that
cell begins, since a stray quote that swallows the next rows looks just the same.

**A gift has one name.** With or without `--correct`, a row is refused if its giver, receiver and year
have a gift under another of the variety's names and none under the row's own, counting the sheet's
earlier rows. The message gives the recorded name.

**A family can't give more than it had.** A sheet is refused if it raises a family's total gifts of a
variety, from one harvest, to more than it counted then plus what it was given from that harvest. The
whole sheet counts, and joined names count together. A giver with no row for the variety that year has
no limit. A book that already has gifts against these two rules still opens, and each can be lowered or
taken back.

A sheet with a mistake is refused whole. Rows can be added later, but changing a harvest, a gift, a
reply, or a family's valley or altitude takes `--correct`. The exit code is 1 for a refusal, and 2 for
a wrong command line or a file that can't be read or written.

## How it decides

Reports are about the latest harvest. A variety is **lost** when every family that had it has since
reported none, and **unknown** when nobody has counted any but somebody may have it. A family that
keeps it private, and has never had a row under any of its names, may have it. It's **at risk** if it's
known in only one valley, if under 30 tubers are known, or if it's dwindling, which means that a third
of its tubers have gone since one of the three years before. Passing seed on, however often, neither
makes a fall nor hides one.

A variety at risk gets up to two gifts a season, of at most 10 tubers each, from whoever has the most
to spare. They go to families that reported and don't have it: first to a valley that lacks it, then
to a 200 m band of altitude where it has done well, which is one with more `good` and `fair` results
than bad ones. Otherwise the band nearest the plot where the giver grew that name at the latest harvest
wins, but one with more bad results than good and fair ones counts as one band further away, and loses
a tie. The fair is planned in two rounds, each in the list's order, so every variety has its turn at
one gift before any gets a second.

A family that isn't coming neither gives nor receives, and one with no room left doesn't receive. Each
suggested gift takes a place of its receiver's room. So does each variety that the family has been given
since the latest harvest, unless it had tubers of it then. A family with no reply is coming, with no
limit. Replies count only while their harvest is the latest, and only for planning the fair.

If a variety is due a gift, and the only families that could be asked for any aren't coming, the list
ends by naming them, so that the seed can be fetched.

Any other variety that's at risk and gets no gift has a line with its growers, the families that have
tubers of it now, counting the gifts recorded since the latest harvest. The three with the most are
named. A family that keeps the variety private is neither named nor counted, and a variety that only
such families have gets no line.

    At risk, with no gift to suggest:
      Yana: Mamani (Pisac)
      Maki: Huaman (Lares), Ccori (Ocongate), Quispe (Lares) and 2 more

## Limits to know

- Once names are joined, a family's row under one of them counts for them all. That includes a 0 that
  was recorded before the join, so a join can make a variety lost. But a family that has ever listed two
  of the names in one harvest keeps them apart, and a name that it leaves out is unknown until it's listed
  again.
- A name that's joined to a variety after a family made it private is private only while it stays joined.
- Giving seed under a private name can put that name on the fair's list.
- A family's private tubers still affect which gifts are suggested. So does a gift to it of a private
  variety, which takes a place of its room.

## What's proved, and what's only tested

A proof covers every possible book, while a test covers only the cases that it tries. The proofs are
about the records and the plans that are made from them. They stop short of reading a sheet, saving the
file and printing the text.

These rules are proved:
- **Offers.** No family is asked for more than it offered, or for more than half of what it counted.
  Both limits include what it has already given since the harvest.
- **Attendance.** No gift is planned from or to a family that isn't coming or didn't report, or beyond
  its receiver's room.
- **Privacy.** A family that keeps a variety private is never picked to give or receive it, to be
  named as its grower, or to supply its tips and results. Only `share` ends a wish to keep a name private.
- **Joins.** A join is recorded only when a grower of one name and a different grower of the other confirm
  it. Two names are one variety just when a chain of such joins links them.
- **Losses.** A variety is found lost just when every family that counted, gave or received it has since
  reported none, and every family that keeps it private has had a row for it.
- **Falls.** A variety that somebody has tubers of is found dwindling if its total has fallen by a third
  since one of the three years before. That's when every family that may have had it counted it at both
  harvests, under each name if it keeps them apart.
- **Planning.** Each variety that's found at risk is planned once, and no other is. The families picked
  as its growers are just those that have tubers now and don't keep it private, with the most tubers first.
- **Records.** A command changes only its own kinds of record, and a sheet changes no other year's.
  Without `--correct`, a sheet changes no recorded harvest, gift, reply, valley or altitude.
- **Gifts.** No accepted sheet adds a gift in a year with no harvest, or repeats a gift under a joined
  name. Nor does it raise a family's gifts above what it counted and was given, if it has a row for that year.

These are only tested, many of them against a plain diary of four families, three names and three
years (src/diary.tests):
- Sheets are read as written, spellings are matched, good commands are accepted, and mistakes are refused.
- The figures and the other risks in `status` are right. That includes the size of a fall, a fall with
  silent growers, and that nothing else is called dwindling.
- A gift is suggested whenever one is possible, in two rounds, and goes to the best valley and altitude.
- The printed reports are right. The fair's list, its sheet and the slips have the same gifts, and
  print nothing that's private.
- A refused sheet leaves the book as it was. Two runs at once, a power cut or a failing disk leave
  either the old records or the new ones.
- The commands work on 400 families and 3,000 names over 10 harvests (test/large.sh).

Whenever the book is read, it's checked for strangers, repeated records, offers above their counts, and
joins without two families' word. `stet prove --list-claims` lists all that's proved, in its exact words.
