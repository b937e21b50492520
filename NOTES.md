# Notes

## Open questions
- **Is one name in two valleys one potato?** The program says yes, unless the secretary writes them
  differently, as in "Puka (Lares)". If they're really two potatoes, each looks safer than it is.
- **Does "private" only mean "don't ask", or also "don't tell"?** The program takes the safer reading.
  The fair's list doesn't show a family's private variety, or its tips and results for it. The
  secretary's own reports do.
- **When is a variety dwindling?** The spec gives no figures. Those in README.md are our guesses, and
  growers should look them over.

## Rules that must always hold
1. No family is asked for more tubers than it offered, counting what it has already given.
2. No family is asked for a variety it keeps private, under any of that variety's names.
3. Two local names are joined only when growers confirm it.
4. A family that didn't report is unknown, and its varieties are never declared lost.
5. No family is asked to give away the seed it needs to keep a variety going.
6. What the secretary has recorded isn't lost or half saved, whether by a bad sheet, a second run or
   a power cut.
