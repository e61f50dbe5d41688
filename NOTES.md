# Notes

## Rules that must always hold
1. A search shows exactly what a scan of the live documents would by the rules of its options,
   however short the query is. It never shows a document from outside the prefixes that were given.
2. An edited comment never appears in both its old and new forms, and a removed one never comes
   back.
3. Each segment narrows a search by the sequences of the query that are rarest in that segment.
4. A merge changes no answer, and a sealed segment is never changed.
5. A change is saved whole or not at all, whatever crashes, and one that was acknowledged is kept.
6. Commands that run at the same time act as if they had run one after the other.
7. A damaged file gives an error, and never a wrong answer. A segment from another index is damage.
8. A page is the start of what the same search prints with no limit, and pages laid end to end are
   all of that. Whatever is changed or merged between pages, no document shows twice, and no match
   in an untouched document is skipped.
9. No command harms an index that takes its own index's place. A change exits with 0 only if its
   index is still at INDEX when it finishes, and a command that reads answers from one of the two.
10. No change writes text where the permissions are more open than the manifest's.
11. The text that `apply`, `merge` or `search` holds at once depends on the largest document, the
    segment size and the cores, and not on how many documents are large. None is refused for its
    size.

## Other rules
These are the ones that neither SPEC.md nor README.md gives.

**Searching**
- A patch's `+` and `-` are text too. Line endings aren't folded, and no match spans two documents.
- The empty query matches every live document, and shows every line.
- A query with a line feed matches every line that holds a byte of a match. A line feed belongs to
  the line that it ends.
- A query is an argument, so it can't have a zero byte, though a document can.
- An empty document matches only the empty query, and has no line to show. So with `--limit` or
  `--max-lines`, and without `--ids`, it counts as no match.
- The argument after `--in` or `--after` is its value even if it begins with a dash, as an id may.
  It has to be a valid id, so it can't end inside a character.
- `--limit` and `--max-lines` take a number from 1 up, as digits with no sign, however many. If one
  of them or `--after` is repeated, the last wins.
- With `-i`, a segment chooses its pieces by the sums of their spellings' counts.
- `explain --in` has a line for every segment, with the same pieces and counts as without it.
- On a terminal, `search` shows control characters other than tabs as U+FFFD, and drops a line's
  final CR. In a pipe it prints the exact bytes, as `get` does everywhere.

**Changing**
- `init` leaves an existing index as it is, segment size included. It refuses a folder that has
  segments and no manifest. No other command makes an index.
- An id can't have a line or paragraph separator, or a mark that changes the direction of text.
- Removing an id that isn't there succeeds, so that any change can be sent again.
- In a batch, the last line about an id wins, and blank lines and unknown fields are ignored.
- Half of a surrogate pair in a batch is stored as U+FFFD in a text, and is refused in an id.
- A batch that fills several segments is divided among them in the order of its ids, not its lines.
  That starts again after every 64 segments' worth.
- A document is never split, so a segment can pass the segment size by one document.
- A change that reports an error may have been made, if the disk failed during the last save or
  while old files were being removed. If its index was moved just then, it may have been made in
  that index, wherever that is now.
- A change whose index is replaced while it waits fails once its turn comes, and no sooner.

**Files**
- INDEX may end in `/.`. The manifest or a segment may be a link, but only to a place inside the
  folder.
- A new segment gets the manifest's group and ACL as well as its mode, and its owner if root makes
  it.
- Someone who may open an index's files, but not list its folder, can read it. But each file is then
  found by its path, so such a command may report damage if the index is replaced just then.

**Damage**
- A search that meets damage stops with an error, and what it has printed by then is incomplete.
- Commands that need a damaged segment fail, until it's restored or a new index is built.
- Rule 7 has the two exceptions that README.md gives as limits: a whole manifest that's put back,
  and an earlier release's segment whose live documents add up to exactly the size of the one that
  it replaces. `merge` stamps whatever segment is there.
