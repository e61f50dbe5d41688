# Reviews

## 2027-01-07, at c457dd5
**No bug found.** These were tried on the built program:
- 74,400 searches with random mixes of every option, against an independent scan. They ran on 620
  indexes, between random changes and merges, with segment sizes from 1 byte to 32 MiB.
- Queries that look like options, every Unicode character in a query, odd ids and values of N,
  malformed batches, and escape sequences on a terminal.
- Two writers with merges beside two readers that paged, for 1,145 batches, of which 266 were killed.
- Signals during input, closed and slow pipes, a failed write, links, an index inside another, and
  the program piped into itself.
- 1,500 cut or altered files, of this release and both earlier ones. Each search or `get` gave the
  right answer or reported damage.
- A document of 4.4 GB, four million documents, ids of up to 200 KB, and queries of 120 KB in
  repetitive text.

### For the owner to decide
Each of these was seen, and could hurt a user. README.md or NOTES.md names all but the third.
1. **An old manifest loses newer documents for good.** `init`, copy `manifest` aside, `put` the
   output of `seq 1000`, and copy it back. `search 999` finds nothing, with no warning. The next
   change deletes the only copy of the document, even if it's an `apply` that is refused. A manifest
   from before a `remove` likewise brings the removed document back. Should segments that are newer
   than the manifest be kept?
2. **`--max-lines N` can print any number of lines,** where its ticket says "up to N". With one line
   of `TODO` in `a` and 600 in `b`, `search --max-lines 50 TODO` prints 1 line, and the next page
   prints 600. This is the open question in NOTES.md.
3. **A merge doesn't keep the segments' permissions.** After `chmod 600 INDEX/*`, a `merge` with a
   umask of 022 puts the same text in a file with mode 644, while the manifest stays at 600. Is it
   enough to tell users to protect the folder?
4. **An `apply` whose input comes from a script that also changes the index never ends.**
   `(sleep 1; revgrep INDEX remove a) | revgrep INDEX apply` waited until the `remove` was killed
   after 25 s. It does say that it's waiting for the lock. Should that wait have a limit?
5. **An index can grow until it can't be read.** With `--segment-size 1`, 1,100 documents and a hard
   limit of 1,024 open files, `search`, `get` and `status` fail. `put` still succeeds, and so does
   `merge`, without helping. No command changes the segment size. At the default size, this would
   take about 32 GiB of text.
6. **Removed text stays on the disk.** After `remove` of a document with a password in it, `grep`
   finds the password in its segment until a `merge`. Only NOTES.md warns of that.
7. **An earlier release's segment can be swapped unnoticed.** Of two such indexes, each with one
   document of the same size, copy one's `1.segment` over the other's. A search shows the other
   index's document, and `merge` makes that permanent.
