# Notes

## Open questions
- **Is one name in two valleys one potato?** The program says yes, unless the secretary writes them
  differently, as in "Puka (Lares)". If they're really two potatoes, each looks safer than it is.
- **Does "private" only mean "don't ask", or also "don't tell"?** The program takes the safer reading.
  The fair's list doesn't show a family's private variety, or its tips and results for it. The
  secretary's own reports do.
- **When is a variety dwindling?** The spec gives no figures. Those in README.md are our guesses, and
  growers should look them over. For now, one tuber in a second valley is enough to call a variety
  secure, even if it's private.
- **Should moving a family take `--correct`?** It doesn't. So a second family called Quispe, on a later
  sheet, silently moves the first to its valley, and a variety there can look secure. Until that's
  decided, give each family a name of its own.
- **Should a split bring back privacy that `share` ended?** It doesn't. If a family shares one name
  while a mistaken join is in force, the other stays shared after the split, and its tips are printed.
- **Should an old sheet's `private` outweigh a later `share`?** It does, as the safer reading, and
  `harvest` says which offer that stops.
- **Should gifts be refused for a year with no harvest?** Only later years are. A sheet that's recorded
  for 2016 in place of 2026 is accepted, and its givers are asked again.
- **Is "near the giver's altitude" its home's, or its plot's?** The program uses the home's, even if
  the variety was grown on a plot far above or below it.

## Rules that must always hold
1. No family is asked for more tubers than it offered, counting what it has already given.
2. No family is asked for a variety it keeps private, under any of that variety's names. That lasts
   from year to year, until the family shares it.
3. Two local names are joined only when growers confirm it.
4. A family that didn't report is unknown, and its varieties are never declared lost.
5. No family is asked to give away the seed it needs to keep a variety going.
6. What the secretary has recorded isn't lost or half saved, whether by a bad sheet, a second run or
   a power cut. A command changes only the records that it names.

## Other rules
- Case, spacing, unseen characters and the kind of apostrophe don't tell two names apart. Accents and
  a missing apostrophe do. The first spelling that was recorded is the one that's shown. Two
  spellings that a book already has stay apart until they're joined.
- A family's last word stands. One that reported 0 tubers no longer has that variety, even if it's
  silent later. One that had some and never reports again stays unknown for good.
- Once names are joined, a family's report under one of them is its report on the whole variety,
  unless it has ever listed two of them in one harvest. Then a name that it leaves out is unknown,
  and is neither a fall nor a loss, until it reports under that name again.
- A gift is listed under the name that the family offered it under. The limits on a gift hold for that
  name alone, and for all the joined names together.
- Both families in a gift may have the variety until they report a later harvest. Until the next
  harvest is recorded, the gift also counts toward the receiver's tubers and valley.
- A family whose tubers aren't known for both years adds nothing to a variety's fall.
- Seed that was given away isn't a fall, unless the family that took it has lost it. Gifts made since
  the latest harvest don't change a fall.
- Offers last one season. An offer doesn't end privacy, and `harvest` says when one is being ignored.
- `papa private`, and `private` in a sheet, cover all the names that the variety has then, even after
  a split. A name that's joined to it later is private for as long as it's joined.
- Private tubers count toward a variety's safety.
- A variety that's still in one valley after its two gifts is suggested for one more at a time, even
  if the only families that could take it live in that valley.
- The fair's list starts with the variety that has the fewest tubers, and a tie goes by the names
  that are shown.
- The fair's list has at most three tips for a variety, the givers' first, and then the newest.
- A recorded gift may be larger than the offer, or of a private variety, since it's what happened. Its
  variety has to be in the book. A gift of 0 tubers didn't happen.
- A harvest can't be recorded for a year that hasn't begun, nor gifts for a year after the latest
  harvest.
- A harvest keeps the altitude that it was recorded with, even if the family moves or the row is
  corrected. Only a figure in the sheet's `altitude` column changes it.
- A sheet with no `tip` column leaves recorded tips alone. A blank in that column, with `--correct`,
  removes one.
- A sheet with an unknown column is refused. A count is at most a billion, and an altitude 7,000 m.
