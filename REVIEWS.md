# Reviews

## 2027-01-07, at c457dd5
**No bug found.** These were tried on the built program:
- 74,400 searches with random mixes of every option, against an independent scan. They ran on 620
  indexes, between random changes and merges, with segment sizes from 1 byte to 32 MiB.
- Queries that look like options, every Unicode character in a query, odd ids and values of N,
  malformed batches, and escape sequences on a terminal.
- Two writers with merges beside two readers that paged, for 1,145 batches, of which 266 were killed.
- Signals during input, closed and slow pipes, a failed write, links, an index inside another, and
  the program piped into itself.
- 1,500 cut or altered files, of this release and both earlier ones. Each search or `get` gave the
  right answer or reported damage.
- A document of 4.4 GB, four million documents, ids of up to 200 KB, and queries of 120 KB in
  repetitive text.

### For the owner to decide
Each of these was seen, and could hurt a user. README.md or NOTES.md names all but the third.
1. **An old manifest loses newer documents for good.** `init`, copy `manifest` aside, `put` the
   output of `seq 1000`, and copy it back. `search 999` finds nothing, with no warning. The next
   change deletes the only copy of the document, even if it's an `apply` that is refused. A manifest
   from before a `remove` likewise brings the removed document back. Should segments that are newer
   than the manifest be kept?
2. **`--max-lines N` can print any number of lines,** where its ticket says "up to N". With one line
   of `TODO` in `a` and 600 in `b`, `search --max-lines 50 TODO` prints 1 line, and the next page
   prints 600. This is the open question in NOTES.md.
3. **A merge doesn't keep the segments' permissions.** After `chmod 600 INDEX/*`, a `merge` with a
   umask of 022 puts the same text in a file with mode 644, while the manifest stays at 600. Is it
   enough to tell users to protect the folder?
4. **An `apply` whose input comes from a script that also changes the index never ends.**
   `(sleep 1; revgrep INDEX remove a) | revgrep INDEX apply` waited until the `remove` was killed
   after 25 s. It does say that it's waiting for the lock. Should that wait have a limit?
5. **An index can grow until it can't be read.** With `--segment-size 1`, 1,100 documents and a hard
   limit of 1,024 open files, `search`, `get` and `status` fail. `put` still succeeds, and so does
   `merge`, without helping. No command changes the segment size. At the default size, this would
   take about 32 GiB of text.
6. **Removed text stays on the disk.** After `remove` of a document with a password in it, `grep`
   finds the password in its segment until a `merge`. Only NOTES.md warns of that.
7. **An earlier release's segment can be swapped unnoticed.** Of two such indexes, each with one
   document of the same size, copy one's `1.segment` over the other's. A search shows the other
   index's document, and `merge` makes that permanent.

## 2027-01-07, at ac5e932
**One bug found.** This review looked where the one above didn't, on the built program:
- The index's folder replaced during a change, a segment or a batch cut while it's read, linked
  segments, a backup made of hard links, and a user's own files in the folder.
- 53,460 searches against an independent scan, on 884 indexes and on one, two or four cores. About
  three in four were begun by a build of an earlier release. Documents went up to 1 MiB, batches up
  to 20,000 lines, and many ids shared their first 33 or 140 bytes. `status`'s counts were checked
  too, and that `explain`'s lay between the matches and the live documents.
- Every Unicode character as an id, a prefix and an argument of `remove`, and batches with repeated,
  escaped or deeply nested fields.
- Closed, non-blocking and reset input, signals during output, and waits of 400 s for input, for a
  reader and for the lock.
- Queries of 120 KB that span many repeated lines, and many large documents at once.

### Bug: a change overwrites an index that's put in its folder's place while it runs
Acknowledged documents are lost and removed ones come back, though every change exits with 0.

    revgrep idx init
    echo secret | revgrep idx put pw
    (sleep 2; echo '{"op":"put","id":"late","text":"x"}') | revgrep idx apply &
    sleep 1; cp -a idx new; mv idx old; mv new idx
    seq 1000 | revgrep idx put kept
    revgrep idx remove pw
    wait; revgrep idx get kept; revgrep idx get pw

- **The right answer:** `kept` is there and `pw` isn't, by rules 2, 5 and 6 in NOTES.md. The `apply`
  could fail, or land in either folder, but mustn't undo the other two changes.
- **What it did:** `get kept` says that there's no such document, and `get pw` prints `secret`. The
  next `merge` deletes the only copy of `kept`. The same happens if `idx` is a link that's switched
  to the copy, or if the fourth line is `sleep 1; rm -r idx; revgrep idx init`. In that last case,
  the deleted index's `pw` shows up in the new one.

It needs no slow input, and can ruin the new index. Restoring an index, or building a new one, is
what NOTES.md advises after damage. Here batch.jsonl has 200,000 puts of 500 bytes each:

    revgrep idx init; seq 2000 | revgrep idx put a
    revgrep new init; seq 1000 | revgrep new put kept
    revgrep idx apply batch.jsonl &
    sleep 0.1; mv idx old; mv new idx; wait

- **The right answer:** `idx` still has `kept`, and if the `apply` succeeds, one of the two indexes
  has the batch.
- **What it did:** in three runs of four, the `apply` exited with 0, and then commands on `idx`
  failed with "idx/1.segment is damaged". `old` didn't have the batch either. In the other run,
  the `apply` failed and did no harm.

### For the owner to decide
8. **Memory grows with the number of large documents, and not just with the largest.** README.md
   gives only the cost of one. With 40 patches of 38 MB that have `version` on every line, and one
   small match that sorts before them, `search --limit 1 version` took 1.5 GB to print 1 KB. One
   `apply` of 63 such patches (2.4 GB) took 7 GB and 26 s, where as much text in documents of 100 KB
   took under 200 MB and 5 s. In 480 patches of 5 MB, that `apply` took 530 MB, and a search with
   `--limit 1` took 360 MB. Should there be a limit on a document's size, or a warning?
