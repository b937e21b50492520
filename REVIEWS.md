# Reviews

The four bugs below have since been fixed, and a gift of more than the giver had (question 1) is now
refused. The owner has settled the other questions as the program has them.

## 2027-01-09, at 3dfad35

Tried on the built program:
- Sheets with other separators and line ends, repeated columns, stray quotes, odd numbers and unseen
  characters, and ones that were empty, cut short or there twice. Each was read rightly or refused,
  except that one cut inside its very last cell can't be told from a whole one.
- `fair --csv` piped into `gifts`, with 22 awkward names. Books that were cut short, empty or behind a
  link, and 40 runs at once. Nothing was lost.
- 400 families over 10 harvests, also with 1,459 joins and a year that only one family has reported.
  Nothing took over 2.5 s.
- Privacy across joins, splits and gifts, and 12,000 generated four-year histories of a variety, whose
  "dwindling" I compared with their plain totals.

Two bugs, both in what's called dwindling. In every example A and D live in Lares, B in Pisac and C in
Ocongate, all at 3,800 m. Nothing is offered unless it says so.

### Bug 1. Seed that's passed on a second time hides a fall

| Year | Harvest of Yana | Total | Gift from that harvest |
|-|-|-|-|
| 2024 | A 100, offering 10; C 20 | 120 | A gives B 10 |
| 2025 | A 35; B 20, offering 10; C 20 | 75 | B gives C 10 |
| 2026 | A 35, offering 10; B 10; C 30 | 75 | |

B also reports 50 Puka in 2024, and D 50 Puka in 2026. Run `status --all` and `fair`.

- **Right:** "dwindling (45 fewer than in 2024)", and a gift of 10 from A to D. Over a third of the 120
  tubers have gone, which is README.md's rule, and every family that had Yana counted it every year.
  B's gift only moved 10 tubers.
- **Got:** Yana is "secure", and isn't on the fair's list. Leave the 2025 gift unrecorded, or add a row
  saying that B had 0 Yana in 2024, and the answer is right.

It also happens when the second receiver loses the seed, which NOTES.md says is a fall. In 2024 A has
90 and gives B 20. In 2025 A has 55, and B has 20 and gives C 10. In 2026 A has 45, B 10 and C 0.
That's 35 fewer than 90, and `status` says "secure".

Passing seed on is what the fair is for, so this isn't rare. Of 3,000 generated histories, with three
or fewer gifts a year and no silent grower, 1,242 lost a third, and 99 of those weren't called
dwindling. One was called dwindling that hadn't lost a third. When every family had a row every year,
even a 0 for a variety that it had never grown, no answer was wrong.

### Bug 2. A joined name that was left out for a year comes back as a gain, and hides a fall

| Year | A's Yana | A's Puka | B's Puka |
|-|-|-|-|
| 2024 | 50 | 50 | 80 |
| 2025 | 50 | no row | 130 |
| 2026 | 50 | 50 | 50 |

Run `join Yana Puka --by A --by B`, and `status --all`.

- **Right:** "dwindling (80 fewer than in 2025)". A has listed both names in one harvest, so by NOTES.md
  its Puka of 2025 is unknown, and tubers that aren't known for both years add nothing to a fall. B has
  lost 80, and 150 are left.
- **Got:** "secure", as if A had had no Puka in 2025. The answer is right if A lists both names in 2025,
  and also if it lists neither.

### For the owner to decide

Each of these was seen, and is allowed or left open by README.md or NOTES.md.
1. **Should a gift of more than the giver counted be refused, or at least get a warning?** A has 12 Yana
   and D has 4. A gift from A to B typed as 50, for 5, is recorded without a word. Yana goes from 16
   tubers in one valley to 54 and "secure", and drops off the fair's list.
2. **Should a join be able to turn "unknown" into "lost"?** In 2025 A has 50 Yana, and B has 50 Puka
   and gives A 5. In 2026 both report 0 Puka, and A leaves Yana out, so it's unknown. After
   `join Yana Puka` it's lost, though nobody has said that A's 50 are gone.
3. **Should one private tuber make a variety secure?** With A's 40 in Lares and B's 1, private, in Pisac,
   it's "secure" and A's offer goes unused. One frost in Lares would leave that single tuber.
4. **Should `gifts` say when a row was already recorded?** If A gives B 5, and 5 more later that season,
   the second sheet gets "Recorded 1 gift" and changes nothing, so A is down as having given just 5.
5. **Should `split` say when it frees an offer?** A keeps Secret private, Yana is joined to it later, and
   A's next row offers Yana. The offer is held back until the split, and then A is asked for it, with
   no notice.
6. **Should a new grower's tubers count against a fall?** B goes from 100 to 50, and A, whose last word
   was 0 in 2024, counts 50 in 2026 with no recorded gift. There are 100 in both 2025 and 2026, but
   `status` says "dwindling (50 fewer than in 2025)". With a row of 0 for A in 2025, it's "secure".

## 2027-01-09, at faa6b42

A second look at the same code, where the review above didn't go. Its two bugs and six questions are
still open. Tried on the built program:
- The whole text of `fair`, against a model of README.md and NOTES.md, on 3,000 generated associations
  with up to 25 families, joins, privacy, gifts and replies. The model took "dwindling" from `status`.
  They differed only by bug 4. Joining names and splitting them again left `status` and `fair` as they were.
- 40,000 four-year histories with a fifth of the rows left out. No steady variety was called dwindling.
- Mending mistakes: a gift, a row, an altitude, a join's only evidence, and a harvest in the wrong year.
- Books edited by hand, one replaced while a sheet was being read, and a save that hit a limit on file size.
  Nothing was lost. Odd command lines and ragged sheets were refused.
- 400 families over 30 harvests and 2,000 over 10, with joined names and 30% silent. Nothing took over 3.5 s.

Two more bugs. The families are as above, unless it says otherwise.

### Bug 3. A gift can't be corrected or taken back under the variety's other name, and nothing says so

In 2026 A has 40 Yana and offers 20, D has 6 Puka, and B and C each have 50 Wila. Run
`join Yana Puka --by A --by D`, and record the gift `A,B,Yana,10`. It didn't happen, so run
`gifts 2026 - --correct` with the row `A,B,Puka,0`.

- **Right:** the gift is taken back, since README.md says that a join makes two names one variety, and
  that a row of 0 takes a gift back. The variety is then "known only in Lares", and `fair` suggests gifts
  to B and C. A refusal that names Yana would also do.
- **Got:** "Recorded 0 gifts from the 2026 harvest" and exit 0, just as when it works. But the gift stays,
  the variety is "secure" on 10 tubers in Pisac that aren't there, and `fair` suggests nothing.

Correcting it with `A,B,Puka,6` adds a second gift, so B has 16 where it should have 6. Without `--correct`
that row is accepted too, while `A,B,Yana,6` is refused. The secretary can't look up which name to use:
`variety Puka` says only "2026: A gave B 10 tubers".

### Bug 4. One bad result sends a gift far from the giver's altitude

A lives in Lares at 3,900 m. B and C live in Pisac, at 3,900 and 2,400 m. In 2026 A has 100 Yana, offers 10
and reports `pests`. B and C each have 50 Puka. Run `fair`.

- **Right:** the gift goes to B. By README.md it goes "to an altitude where it has done well, or else one
  near the plot where the giver grew that name". Yana has done well nowhere, and B is at the plot's altitude.
- **Got:** "A (Lares) gives 10 Yana to C (Pisac, 2400 m)", which is 1,500 m lower, with "none yet" for
  results. With `fared` blank it goes to B. With `frost`, and C at 4,500 m, the seed is sent 600 m higher.

Of the 9,499 gifts in the generated associations, 954 went against README.md in this way. A test in
src/planning.tests expects a gift to avoid an altitude that had frost, so some of this is meant. But
neither README.md nor NOTES.md has such a rule, and it holds at any distance and for any bad result.

### For the owner to decide

Each of these was seen, and is allowed or left open by README.md or NOTES.md.

7. **Should a whole harvest be easy to take back?** In January, the 2026 sheet typed as `harvest 2027` is
   accepted. The 2026 replies and gifts stop counting, so a family that has given its whole offer is asked
   again, for a family that replied `no`. The only way back is one `forget harvest` for each row.
8. **Should correcting a family's altitude say that its harvests keep the old one?** A is typed at 2,900 m
   for 3,900, and reports a good harvest. After `families --correct`, and even `harvest --correct` with the
   same sheet, the list says "Results at 2800-2999 m: 1 good", and sends the gift there.
9. **Should `harvest --correct` warn of a row under the variety's other name?** With Yana and Puka joined,
   correcting A's 200 Yana with a row of 20 Puka leaves A with 220.
10. **Should scarce room go first to a gift that reaches a new valley?** Only D has room, for one. A offers
    10 of its 40 Yana, and B 10 of its 50 Puka. D gets Yana, which is already in Lares, so both varieties
    stay in one valley.
11. **Should a join last when a confirming family's only row is forgotten?** It does, and `variety` still
    says "confirmed by A, B", though B has then never grown either name.
12. **Should valleys that differ only by an accent get a warning?** With one grower in "Pisac" and one in
    "Písac", a variety is "secure". The only sign is that `families` lists both.
13. **Should a slip carry its own giver's tip?** If one giver has three newer tips, a family that takes
    seed from the other giver gets those three, and none from the family whose seed it is.
