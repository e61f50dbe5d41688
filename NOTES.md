# Notes

## Open questions about the spec
- **Do comments and patches differ?** The spec never treats them differently, so both are
  *documents*: any bytes, under an id that the caller chooses. A patch's `+` and `-` are text too.
- **What does the empty query find?** It's shorter than three bytes, and a scan finds it everywhere.
  So it matches every live document, and shows every line.
- **Which lines match a query that has a line feed in it?** Every line that holds a byte of a match.
  A line feed belongs to the line that it ends.
- **When does a merge happen?** On request, and also unasked once segments of a like size pile up.

## Rules that must always hold
1. A search shows exactly what a scan of every live document would, however short the query is.
2. An edited comment never appears in both its old and new forms, and a removed one never comes back.
3. Each segment narrows a search by the sequences of the query that are rarest in that segment.
4. A merge changes no answer, and a sealed segment is never changed.
5. A change is saved whole or not at all, whatever crashes, and one that was acknowledged is kept.
6. Commands that run at the same time act as if they had run one after the other.
7. A damaged file gives an error, and never a wrong answer.
