# Notes

## Open question
- Might a family count two joined names in one row for a year, and list them apart again later? If it
  has 50 Yana and 50 Puka, then 100 Yana, and then 50 and 50, its Puka of the middle year is unknown, and
  its Yana has fallen by 50. The records can't tell that from a real fall, and a needless gift does less
  harm than a hidden fall, so it counts as one. A row of 0 Puka for the middle year puts it right.

## Rules that must always hold
1. No family is asked for more tubers than it offered, counting what it has already given.
2. No family is asked for a variety it keeps private, under any of that variety's names. A name that
   it keeps private stays private, from year to year and whatever is joined or split meanwhile, until
   the family shares that very name.
3. Two local names are joined only when growers confirm it.
4. A family that didn't report is unknown, and its varieties are never declared lost.
5. No family is asked to give away the seed it needs to keep a variety going.
6. What the secretary has recorded isn't lost or half saved, whether by a bad sheet, a second run or
   a power cut. A command changes only the records that it names, and a refused sheet changes nothing.
7. No family's valley or altitude changes without `--correct`.
8. No gift is suggested from or to a family that isn't coming, or beyond its receiver's room.
9. The slips, the fair's list and its sheet have exactly the same gifts.
10. The slips, the list of what absent families can spare, and the growers in the fair's list keep
    private varieties private.
11. Every family that's named under "At risk, with no gift to suggest" has tubers of that variety, and
    is named once on its line.
12. A living variety whose growers all count it every year is called dwindling if a third has gone
    since one of the three years before.
13. No variety is lost while a family that keeps it private has never reported on it.

## Other rules
- One name in two valleys is one potato, unless the secretary writes them differently, as in
  "Puka (Lares)".
- Case, spacing, unseen characters and the kind of apostrophe don't tell two names apart. Accents and
  a missing apostrophe do. The first spelling that was recorded is the one that's shown. Two
  spellings that a book already has stay apart until they're joined.
- `families` refuses to give a known family another valley or altitude without `--correct`, and says
  what's recorded. A spelling that matches the family's recorded valley is no change.
- A family's last word stands. One that reported 0 tubers no longer has that variety, even if it's
  silent later. One that had some and never reports again stays unknown for good.
- Once names are joined, a family's report under one of them is its report on the whole variety,
  unless it has ever listed two of them in one harvest. Then a name that it leaves out is unknown,
  and is neither a fall nor a loss, until it reports under that name again. Nor is it a gain when it
  comes back: since a year that left it out, only the family's other names are compared.
- A join lasts even if the rows of the families that confirmed it are forgotten.
- `harvest --correct` replaces only the row under the same name. One under a joined name stays beside it.
- A gift is listed under the name that the family offered it under. The limits on a gift hold for that
  name alone, and for all the joined names together.
- "Near the giver's altitude" means its plot: the altitude of its row in the latest harvest, under the
  name that the gift is listed under.
- Both families in a gift may have the variety until they report a later harvest. Until the next
  harvest is recorded, the gift also counts toward the receiver's tubers and valley.
- A family whose tubers aren't known for both years adds nothing to a variety's fall.
- A fall is counted among the families that had a row in the earlier year, and those that their seed
  has reached since, through however many hands. Any other new grower's tubers don't make up for it.
- Passing seed on neither makes a fall nor hides one. What a family was given is no gain, even from a
  giver that didn't count. Seed that was given away isn't a fall, unless the family that took it has
  lost it. Gifts made since the latest harvest don't change a fall.
- Offers last one season. An offer doesn't end privacy, and `harvest` says when one is being ignored.
- Private means both "don't ask" and "don't tell". The fair's list and the slips don't show a family's
  private variety, or its tips and results for it. The secretary's own reports do.
- `papa private`, and `private` in a sheet, cover all the names that the variety has then, even after
  a split. A name that's joined to it later is private for as long as it's joined, and `split` doesn't
  say when that frees an offer.
- `share` ends privacy only under the name that was typed. A joined variety stays private while the
  family keeps any of its names private, and `share` lists those, in the title's order.
- Recording a sheet that says `private` undoes a `share`, however old its harvest.
- The figures for risks are those in README.md. Private tubers count toward a variety's safety, even
  if it's one tuber in a second valley.
- A variety that's still in one valley after its two gifts is suggested for one more at a time, even
  if the only families that could take it live in that valley.
- The fair's list starts with the variety that has the fewest tubers, and a tie goes by the names
  that are shown.
- The fair's list has at most three tips for a variety, the givers' first, and then the newest.
- Any member may reply, but one that didn't report still gets no gift. A reply's room is recorded even
  beside a `no`, so changing it takes `--correct`. The same reply again is no change.
- Replies are kept after a later harvest is recorded, and count again if that harvest is forgotten.
  They don't stop `forget family`, and go with the family.
- A variety that a family has received since the latest harvest takes one place of its room, however
  many gifts it came in, and even if it's secure or private. It takes none if the family's own row for
  that harvest has tubers under any of the variety's names. An earlier year's count isn't enough.
- A variety's first suggested gift is planned in the first round, even if it already has a recorded one.
- A variety is under "Only families that aren't coming can spare" when it's due a gift, some family
  could be asked for a tuber of it, and no such family is coming. That's so even if nobody has room
  for it. One that gets a gift isn't there, even if only an absent family could make its second.
- Under "At risk, with no gift to suggest", each variety has a line with up to three growers and their
  valleys, and then "and 2 more" for the rest. The most tubers come first, and a tie goes in order of
  name. A variety whose growers all keep it private has no line.
- A grower has tubers now: its count at the latest harvest, plus recorded gifts to it since, less those
  from it, under all the joined names together. Replies, offers and suggested gifts don't matter.
- "In order of name" goes by the characters' codes, so capitals come first and accented letters last.
- A recorded gift may be larger than the offer, of a private variety or against a reply, since it's
  what happened. Its variety has to be in the book. A gift of 0 tubers didn't happen.
- A row that repeats a recorded gift changes nothing, though `gifts` counts it as recorded.
- Only a sheet of gifts is held to what a giver had, and only for a giver whose total it raises.
  Lowering a count or a gift to that family, or joining or splitting names, is never refused for it.
  A row of 0 tubers is a count, and a row under one joined name is a count of the whole variety.
- A harvest can't be recorded for a year that hasn't begun, nor a gift for a year that has no recorded
  harvest. A row of 0 tubers is allowed in any year, and a book that holds such gifts still opens.
- A harvest in the wrong year can only be taken back one row at a time.
- Gifts from a harvest before the latest are accepted, and `gifts` says that they don't count against
  the latest offers.
- A harvest keeps the altitude that it was recorded with, even if the family moves or the row is
  corrected. Only a figure in the sheet's `altitude` column changes it.
- A sheet with no `tip` column leaves recorded tips alone. A blank in that column, with `--correct`,
  removes one.
- A sheet with an unknown column is refused. A count of tubers is at most a billion, and an altitude
  7,000 m.
