# Notes

## Rules that must always hold
1. No family is asked for more tubers than it offered, counting what it has already given, or for the
   seed that it needs to keep a variety going.
2. Private means both "don't ask" and "don't tell". No family is asked for a variety that it keeps
   private, under any of its names, and neither the fair's list nor the slips show that it has it, or
   its tips and results for it. A name that it keeps private stays private, from year to year and
   whatever is joined or split meanwhile, until the family shares that very name.
3. Two local names are joined only when growers confirm it.
4. A family that didn't report is unknown, and its varieties are never declared lost. That includes a
   variety that it keeps private and has never reported on.
5. What the secretary has recorded isn't lost or half saved, whether by a bad sheet, a second run or
   a power cut. A command changes only the records that it names, a refused sheet changes nothing, and
   no family's valley or altitude changes without `--correct`.
6. No gift is suggested from or to a family that isn't coming, or beyond its receiver's room.
7. The slips, the fair's list and its sheet have exactly the same gifts.
8. Every family that's named under "At risk, with no gift to suggest" has tubers of that variety, and
   is named once on its line.
9. A living variety whose growers all count it every year is called dwindling if a third has gone
   since one of the three years before.

## Other rules

### Names
- One name in two valleys is one potato, unless the secretary writes them differently, as in
  "Puka (Lares)".
- Case, spacing, unseen characters and the kind of apostrophe don't tell two names apart. Accents and
  a missing apostrophe do. The first spelling that was recorded is the one that's shown. Two
  spellings that a book already has stay apart until they're joined.
- A join lasts even if the rows of the families that confirmed it are forgotten.

### Sheets
- A sheet with an unknown column is refused. A count of tubers is at most a billion, and an altitude
  at most 7,000 m.
- When `families` refuses to move a family, it says what's recorded. A spelling that matches the
  family's recorded valley is no move.
- A harvest can't be recorded for a year that hasn't begun. One in the wrong year can only be taken
  back a row at a time.
- `harvest --correct` replaces only the row under the same name. One under a joined name stays beside it.
- A harvest keeps the altitude that it was recorded with, even if the family moves or the row is
  corrected. Only a figure in the sheet's `altitude` column changes it.
- A sheet with no `tip` column leaves recorded tips alone. A blank in that column, with `--correct`,
  removes one.

### Recorded gifts
- A recorded gift may be larger than the offer, of a private variety or against a reply, since it's
  what happened. Its variety has to be in the book. A gift of 0 tubers didn't happen.
- A row that repeats a recorded gift changes nothing, though `gifts` counts it as recorded.
- Only a sheet of gifts is held to what a giver had, so lowering its count or a gift to it, or joining
  or splitting names, is never refused for that. A row of 0 tubers is a count, and a row under one
  joined name is a count of the whole variety.
- Gifts from a harvest before the latest are accepted, and `gifts` says that they don't count against
  the latest offers.
- A book that holds gifts from a year with no harvest still opens. They can be taken back, but not lowered.

### Who has a variety
- A family's tubers now are its count at the latest harvest, plus recorded gifts to it since, less those
  from it, under all the joined names together. So such a gift also counts toward its receiver's valley.
- A family's last word stands. One that reported 0 tubers no longer has that variety, even if it's
  silent later. One that had some, or gave or received some, may have it until it reports a later
  harvest, and stays unknown for good if it never does.

### Falls
- A fall is counted among the families that had a row in the earlier year, and those that their seed
  has reached since, through however many hands. Any other new grower's tubers don't make up for it,
  and a family whose tubers aren't known for both years adds nothing to it.
- What a family was given is no gain, even from a giver that didn't count. Seed that was given away
  isn't a fall, unless the family that took it has lost it. Gifts made since the latest harvest don't
  change a fall.
- A name that a family keeps apart is no fall while it's left out, and no gain when it comes back: since
  a year that left it out, only the family's other names are compared. So 50 Yana and 50 Puka, then 100
  Yana, and then 50 and 50, is a fall of 50 until a row of 0 Puka is recorded for the middle year.

### Privacy
- The secretary's own reports show private varieties, with their tips and results. Private tubers count
  toward a variety's safety, even if it's one tuber in a second valley.
- `papa private`, and `private` in a sheet, cover all the names that the variety has then, even after
  a split. A sheet does so however old its harvest, and so undoes a `share`. `split` doesn't say when it
  frees an offer under a name that was joined later.
- An offer doesn't end privacy, and `harvest` says when one is being ignored. `share` lists the names
  that are still private in the title's order.

### Replies
- Any member may reply, even one that didn't report. A reply's room is recorded even beside a `no`, so
  changing it takes `--correct`. The same reply again is no change.
- Replies are kept after a later harvest is recorded, and count again if that harvest is forgotten.
  They don't stop `forget family`.
- A variety that a family has received since the latest harvest takes one place of its room, however
  many gifts it came in, and even if it's secure or private. Only the family's own row for that harvest,
  with tubers under any of the variety's names, frees that place. An earlier year's count isn't enough.

### The fair
- Offers last one season. A gift is listed under the name that the family offered it under, and the
  limits on a gift hold both for that name alone and for all the joined names together.
- A variety's first suggested gift is planned in the first round, even if it already has a recorded one.
  One that's still in one valley after its two gifts is suggested for one more at a time, even if the
  only families that could take it live in that valley.
- The list starts with the variety that has the fewest tubers, and a tie goes by the names that are
  shown. A line of growers starts with the one that has the most, and a tie goes in order of name.
  Names are ordered by their characters' codes, so capitals come first and accented letters last.
- The list has at most three tips for a variety, the givers' first, and then the newest.
- A variety is under "Only families that aren't coming can spare" even if nobody has room for it. One
  that gets a gift isn't there, even if only an absent family could make its second.
