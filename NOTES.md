# Notes

## Open questions about the spec
- **Do comments and patches differ?** The spec never treats them differently, so both are
  *documents*: any bytes, under an id that the caller chooses. A patch's `+` and `-` are text too.
- **What does the empty query find?** It's shorter than three bytes, and a scan finds it everywhere.
  So it matches every live document, and shows every line.
- **Which lines match a query that has a line feed in it?** Every line that holds a byte of a match.
  A line feed belongs to the line that it ends.
- **When does a merge happen?** On request, and also unasked once segments of a like size pile up.
- **How is a zero byte searched for?** A query is an argument, so it can't have one, though a
  document can. The alternative is an option that reads the query from a file.
- **May a slow batch hold up other changes?** `apply` keeps its turn while it waits for input, so
  they wait too, without limit. The alternative is to copy the batch to the disk first.
- **How is a damaged segment got rid of?** Only by restoring it or building a new index. Commands
  that need it fail. The alternative is a command that drops it, along with its documents.
- **Can an earlier release's segment be told from another index's?** Only by its size, since it has
  no stamp and must still open. So rule 7 misses one unstamped segment that's copied over another
  with its number, if their live documents add up to exactly the same size. `merge` stamps whatever
  is there. The alternative is to refuse old indexes.
- **Is an old manifest damage, or another index's?** Only if a segment that it lists is missing or
  wrong. Otherwise it *is* the index, even if it lists none, and the next change removes the other
  segments, which look like those of a change that was killed. The alternative is to set them aside,
  which would keep masked text on the disk.

## Rules that must always hold
1. A search shows exactly what a scan of every live document would, however short the query is.
2. An edited comment never appears in both its old and new forms, and a removed one never comes back.
3. Each segment narrows a search by the sequences of the query that are rarest in that segment.
4. A merge changes no answer, and a sealed segment is never changed.
5. A change is saved whole or not at all, whatever crashes, and one that was acknowledged is kept.
6. Commands that run at the same time act as if they had run one after the other.
7. A damaged file gives an error, and never a wrong answer. A segment from another index is damage.

## Other rules
- Matching is byte for byte. Case, accents and line endings aren't folded, and no match spans two
  documents.
- An id can't have a line or paragraph separator, or a mark that changes the direction of text.
- Ids are compared and ordered by their bytes, so `c10` comes before `c2`.
- Removing an id that isn't there succeeds, so that any change can be sent again.
- A change that reports an error was made whole or not at all. It may have been made if the disk
  failed during the last save, or while old files were being removed.
- `init` leaves an existing index as it is, segment size included. It refuses a folder that has
  segments and no manifest. No other command makes an index.
- In a batch, the last line about an id wins, and blank lines and unknown fields are ignored.
- Half of a surrogate pair in a batch is stored as U+FFFD in a text, and is refused in an id.
- A masked document's text stays on the disk until its segment is merged. `merge` drops all of it.
- `merge` also seals again every segment that has no stamp, which is any from an earlier release.
- A batch that fills several segments is divided among them in the order of its ids, not its lines.
  That starts again after every 64 segments' worth.
- A document is never split, so a segment can pass the segment size by one document.
- An empty document matches only the empty query, and has no line to show.
- On a terminal, `search` shows control characters other than tabs as U+FFFD, and drops a line's
  final CR. In a pipe it prints the exact bytes, as `get` does everywhere.
- A search that meets damage stops with an error, and what it has printed by then is incomplete.
