# revgrep

revgrep finds any literal fragment in code review comments and patches, such as half a function name
or a run of punctuation, which a word index would miss. It shows exactly the lines that reading
every comment and patch would find, but it's much quicker, because it keeps an index of every
*trigram*, or sequence of three bytes.

- A *document* is a comment or a patch. It may be any bytes, and you choose its *id*.
- An *index* is a folder that holds its own copy of the documents.
- A *segment* is some documents together with their trigrams. Putting documents in the index makes
  new segments, which are never changed after that.
- A *mask* hides a document in its segment once it's been replaced or removed. A document that has
  no mask is *live*.
- A *merge* copies the live documents of some segments into new ones, and deletes the old segments.
- The *manifest* is the file that lists the segments and their masks.

## A first search
Build the program with `stet build -o revgrep`. These commands then make an index in the folder
`reviews`, put a comment and a patch in it, and search for part of a function's name. Each line of
the answer has a document's id, a line number and that line, with tabs between them.

    $ ./revgrep reviews init
    $ echo 'Could parse_hdr() return early?' | ./revgrep reviews put comment/1
    $ printf '%s\n' '-n = parse_hdr(b)?;' '+n = parse_header(b)?;' | ./revgrep reviews put patch/1
    $ ./revgrep reviews search se_hd
    comment/1	1	Could parse_hdr() return early?
    patch/1	1	-n = parse_hdr(b)?;

To edit a document, put it again under the same id. Here that's done by `apply`, which takes a batch
of any number of changes. The same search then finds only the patch, and `status` shows that the
comment's old form is masked.

    $ echo '{"op":"put","id":"comment/1","text":"Fine now."}' | ./revgrep reviews apply
    $ ./revgrep reviews search --ids se_hd
    patch/1
    $ ./revgrep reviews status
    segment 1: 0 live, 1 masked
    segment 2: 1 live, 0 masked
    segment 3: 1 live, 0 masked

A merge drops that old form and joins the rest into one segment. `explain` then shows how the
segment narrows a search: it looks up these *pieces* of the query, each of which is given with its
offset in the query and the number of times that the segment has it.

    $ ./revgrep reviews merge
    $ ./revgrep reviews explain 'hdr(b)'
    segment 4: "hdr" at 0 (1), "dr(" at 1 (1), "r(b" at 2 (2), "(b)" at 3 (2); 1 document to check

Read "Limits" and "Backing up and restoring" below before you rely on an index.

## Commands
| `revgrep INDEX …` | What it does |
|-|-|
| `init [--segment-size BYTES]` | Makes an empty index. By default, a segment is full at 32 MiB of documents. |
| `put ID [FILE]` | Adds or replaces a document. |
| `remove ID...` | Removes documents. |
| `apply [FILE]` | Makes all of a batch's changes, or none. Each line is `{"op":"put","id":…,"text":…}` or `{"op":"remove","id":…}`. |
| `get ID` | Prints a document. |
| `search [OPTIONS] QUERY` | Prints the matching lines, in the order of their documents' ids. |
| `explain [-i] [--in PREFIX]... QUERY` | Shows how each segment narrows a search. |
| `status` | Lists the segments, with their numbers of live and masked documents. |
| `merge` | Drops the masked documents, joins the small segments, and rewrites those of an earlier release. |

With no FILE, a command reads standard input. Put `--` before a query or an id that could be taken
for an option. The exit code is 1 if `search` or `get` found nothing, 2 for an error, and 141 if the
output went to a closed pipe. Commands may run at the same time. Changes take turns, and searches
never wait.

| Option of `search` | What it does |
|-|-|
| `-l`, `--ids` | Prints only the ids. |
| `-i`, `--ignore-case` | Lets the letters A to Z match a to z. |
| `--in PREFIX` | Searches only the ids that begin with PREFIX, or with any of them if it's repeated. `api` takes in `api2/…`, and `api/` doesn't. With no `--in`, a search covers everything. |
| `--limit N` | Shows only the first N matching documents, each with all of its matching lines. |
| `--max-lines N` | Shows the matching documents up to the first that doesn't fit in N lines, and always at least one. With `--ids`, each id is a line. |
| `--after ID` | Searches only the ids that sort after ID, which needn't exist. |

With `-i`, `explain` counts all of a piece's spellings. With `--in`, it counts only the documents
under a PREFIX as ones to check.

`--limit` and `--max-lines` divide a search into pages, and with both, a page ends at whichever is
reached first. To get the next page, pass the last id of this one to `--after`, until the exit code
is 1. Each page searches the index as it is then. These are the two pages of a search for an `n` in
either case. The patch is on the second, since its two lines don't fit after the comment's one.

    $ ./revgrep reviews search -i --max-lines 2 n
    comment/1	1	Fine now.
    $ ./revgrep reviews search -i --max-lines 2 --after comment/1 n
    patch/1	1	-n = parse_hdr(b)?;
    patch/1	2	+n = parse_header(b)?;

## Limits
**Keeping your documents safe**
- **Removed or replaced text, such as a leaked password, stays in the index's files until a
  `merge`.** No search shows it, but anyone who can read those files can. Earlier backups still have
  it, too.
- **The manifest is the index, so never restore it alone.** If an old manifest is put back, the
  documents that were added since then silently vanish, removed ones come back, and the next change
  deletes the newer segments, which may have the only copy. An old manifest, or another index's, is
  reported as damage only if a segment that it lists is missing or wrong.
- A new index gets its permissions from the umask. To keep it private, run `chmod 600 reviews/*`
  while no change is running. Every new segment gets the manifest's permissions, whatever the umask,
  and no temporary file is more open than that.

**Ids, queries and pages**
- An id is text that isn't empty and has no control characters, and so is a PREFIX. Ids are compared
  and ordered byte for byte, even with `-i`, so `c10` comes before `c2`.
- A query is matched byte for byte, apart from the letters A to Z with `-i`. So `É` never matches
  `é`.
- `--max-lines` never cuts a document, since `--after` would then skip the rest of its lines. So a
  page can be shorter than N with more to come, and **it's longer than N if its first document alone
  is.** All of a document's matching lines are counted to see whether it fits, which adds up to
  0.4 s for one of 300 MB.

**Waiting and size**
- `apply` keeps its turn while it waits for input, so an edit that's sent during an import lands
  after it. Other changes wait without limit, and for ever if that input depends on one of them. So
  save a slow export to a file first, and apply the file.
- A large batch is sorted in temporary files, which need about as much disk as its text.
- The segment size has to suit the index, and no command changes it. A search, a `get` or a `status`
  opens every segment at once, so it fails if they outnumber the files that a process may open. A
  batch's time grows with the square of the segments that it fills, which takes 22 s for 3,000 tiny
  ones.
- A segment's trigrams are sorted in memory, and random bytes are the worst case: 32 MB of them took
  820 MB.
- A search or a `get` that finds a huge document holds two copies of it, or three with `-i`. If the
  query is empty, has a line feed or is over 64 bytes, a search also takes 24 bytes for each of that
  document's matching lines.

**Indexes from earlier releases**
- Such an index still opens, but run `merge` on it once. Until then its segments lack the random
  *stamp* that ties each to its manifest, so one that's copied in from another old index is noticed
  only by its size. Checking that adds 3 ms to a command for every 50,000 masked documents, or 13 ms
  in the first release's segments, which also take two or three times as long to search.
- Once an index has been changed, an earlier release may no longer open it.

## Backing up and restoring
Always copy the whole folder, and never copy into one that's in use. Changes take turns by locking
the folder, and a backup can take a turn too. Changes then wait for it, and searches carry on. Copy
to a folder that doesn't exist yet:

    (cd reviews && flock . cp -aL . ../backup) && sync

**If `reviews` is a link, `../backup` lands beside the link's target,** and not beside the link. To
put it somewhere else, give its absolute path.

To restore, copy the backup to a new folder, and then put that in the index's place:

    cp -a backup restored && sync
    mv -T reviews old && mv -T restored reviews

A command that starts between those two moves finds no index, and exits with 2. There's no such gap
if `reviews` is a link:

    ln -s restored next && mv -T next reviews

A rebuilt index is put in place the same way. A change that's running or waiting just then exits
with 2, says that the index is no longer there, and leaves the new one alone, so send it again. A
command that only reads answers from one of the two. It may also print a line that begins with
`Limits: denied a read` on standard error if the link is switched just as it starts, which does no
harm.

## How it works
A change writes its documents into new segments (src/layout.stet), each with a compressed list of
positions for every trigram. It then replaces the manifest, which lists the new segments and masks
the old forms in one step (src/writer.stet). Small segments are merged without being asked once
eight of a like size pile up, and the smallest are kept inside the manifest.

In each segment, a search takes up to four of the query's rarest trigrams, and intersects their
lists at the right distances (src/narrowing.stet). If even the rarest is fairly common, it adds up
to four from other parts of the query. `explain` shows all of these, though the later ones are
skipped once they aren't worth reading. The search then checks the surviving documents' text, on all
cores if there's much of it (src/sweep.stet). A query of one or two bytes uses all the trigrams that
begin with it. A piece that fills more than about a 64th of a segment isn't used, or a 256th if it's
the whole query, and a segment that's left with none is scanned.

With `-i`, a piece stands for up to eight spellings (src/queries.stet). A segment's documents are in
the order of their ids, so `--in` and `--after` skip whatever is outside them (src/scopes.stet). A
page stops reading documents once it's full, but first narrows every segment that isn't skipped.

## Speed and memory
These figures are for four cores, with 500,000 comments and 60,000 patches. Their 303 MB make an
index of 930 MB. A search for a rare fragment takes 2 to 3 ms, about half of which is starting the
program.

| Job | Time | Memory |
|-|-|-|
| One `apply` of them all | 2.4 s | 143 MB |
| 1,000 puts and removals, each a command | 3.1 s | 4 MB |
| 1,000 searches, which print 3.3 GB to a pipe | 7.9 s | 15 MB |
| `merge` | 2.0 s | 135 MB |

A document of 4 MiB or more is read only when its turn comes, at most one for each core, so having
more of them takes little more memory. This is the peak on four cores, with patches of 38 MB that
have `version` on every line, and one small match that sorts first:

| Patches | `apply` | `search --limit 1 version` | `search version` | `search -i version` | `merge` |
|-|-|-|-|-|-|
| 1 | 127 MiB | 3 MiB | 75 MiB | 112 MiB | 128 MiB |
| 20 | 150 MiB | 3 MiB | 221 MiB | 317 MiB | 144 MiB |
| 40 | 149 MiB | 3 MiB | 220 MiB | 317 MiB | 145 MiB |
| 70 | 191 MiB | 3 MiB | 220 MiB | 327 MiB | 150 MiB |

In another 300 MB, of 610,000 excerpts of source code, `search e` took 117 ms to print 5.5 million
lines to /dev/null, with the files cached. It took 9 ms with `--limit 20`, and 7 ms with an `--in`
for one of the 50 repositories.

## What's proved
These rules are about single steps of the program, when they finish. That the steps add up to a
right search, or to a change that keeps its documents, is only tested. `stet prove` checks the
proofs, and with `--list-claims` it lists the claims.

**Position lists** (src/runs.stet, src/list_scan.stet)
- Each trigram in the text that's handed over for indexing gets one list, with exactly its
  positions, in order. Handing over all of the documents' text, and writing the lists to the file,
  are only tested.
- A compressed list reads back as those positions. Intersecting keeps exactly the places where the
  trigrams are the right distance apart.

**Searching** (src/snapshot.stet, src/narrowing.stet, src/lines.stet, src/line_scan.stet)
- Narrowing never rules out a live document that the search should show, however short the query is,
  and with `-i`, `--in` and `--after` too. This assumes that a segment's file describes its
  documents truly, and has them in the order of their ids (src/indexed.stet). That's only tested,
  and so is reading the documents that are left.
- Each piece of the query is looked up under all of its spellings, once each, and under no others.
- Each segment chooses the query's four rarest pieces, by its own counts. It leaves one of those out
  only if that's at least 256 times as common as the rarest, or fills too much of the segment (see
  "How it works"). That the counts are true, and that the chosen pieces are then used to rule
  documents out, is only tested.
- Any further pieces are picked as the rarest that share at most a byte with the others.
- In a document, the lines that are picked are exactly those with a byte of a match. Each is whole,
  comes once and has the right number. Comparing in lowercase finds exactly the matches of `-i`.
  That `-i` does compare in lowercase, and which documents `--ids` lists, is only tested.

**Prefixes and `--after`** (src/scopes.stet, src/results.stet)
- A search passes a document on to be printed only if its id comes after ID and is under a PREFIX.
  That check accepts every such id, however the prefixes overlap. Getting ID and the prefixes from
  the command line to the search is only tested.

**Pages** (src/result_page.stet)
- Given each document's number of lines, a page that's sized by its lines accepts its first
  document, and then each that fits its limits until one doesn't, and none after that. So it's over
  N lines only if it has just one document. A page never counts more documents than `--limit`. That
  a search offers its page each match, with the limits that were given and the true numbers of
  lines, and prints just those that it accepts, is only tested.

**Edits and removals** (src/writer.stet, src/old_forms.stet, src/piles.stet, src/parts.stet,
src/manifest.stet)
- Of the puts and removals in a batch, the last about each id wins, and only the winning puts are
  passed on to be stored. A batch that's larger than a segment is handled in parts, and this is
  proved of each part. Reading the batch, refusing an id that has a zero byte, and dividing and
  rejoining the parts are only tested.
- Each of those ids is looked up in every segment, and in the batch's earlier parts. Whatever is
  found is masked, and nothing else is.
- A masked document stays masked for as long as its segment is in the index. Writing the masks to
  the disk and reading them back is only tested.
- A search or a `get` takes all of its segments and masks from one manifest. Neither they nor a
  merge are given a document that its segment masks. That they're given all the others is only
  tested.
- `get` reads only a document that was found under its id, and says that there's none only if all
  that were found are masked. That it returns that document's text is only tested.

These rely on a segment finding exactly the documents that have the ids it's asked for, and on its
never taking one document for another as it reads them. Both are only tested.

**Saving** (src/writer.stet, src/turns.stet, src/main.stet)
- A change saves the manifest at most once, and succeeds only if it has. That this manifest has all
  of the change's new documents and masks is only tested.
- A change succeeds only if, after saving, it asked whether its folder was still at INDEX and was
  told yes. That the answer is true, and that it touches no other folder, is only tested.
- A change never writes over a segment that its own manifest lists.
- A segment's file is removed only if the manifest that was last read doesn't list it, and every
  segment that it does list could be opened. So if an old manifest is put back, the next change can
  remove the newer segments.

## What's only tested
`stet test --scripts` runs the tests. They check each of these, which no proof covers:
- That a whole search equals a scan, and that a merge changes no answer. Besides the steps named
  above, putting the results in order and printing them aren't proved. They're compared with a plain
  scan on generated changes, and on full-size segments by test/large.py.
- That a page has the first N documents, or the first that fit in N lines, that pages laid end to
  end are the whole search, and that changes between them repeat no document and skip no untouched
  one. So is the count that `explain --in` gives, and that the options save work.
- That a change is whole or absent after a kill, a power cut or a failing disk, and that commands
  can run at the same time. These are simulated at each file operation on small indexes, with and
  without the streamed merge, and at a sample of them on an index that's large enough to stream by
  itself. test/killed.py also kills the built program during large changes, with searches beside it.
- That no command harms an index that takes its own one's place, and that a command which reads
  answers from one of the two. Moving, deleting and switching a link are simulated at each file
  operation. test/replaced.py also does it to the built program, and follows the backup recipe.
- That no new file is ever more open than the manifest, which is looked at before each file
  operation.
- That memory doesn't grow with the number of large documents (src/sweep.tests, test/memory.py).
- That damage gives an error or the right answer, for changed bytes, cut files and segments from
  another index.
- That the quick reader of a batch's lines agrees with the general JSON decoder.
- That the files of both earlier releases are read rightly.

## What's checked as it runs
- The manifest and each part that's read from a segment have to match their checksums. A segment's
  have 32 bits, and start from its number and a random stamp that the manifest keeps.
- A segment with no stamp has to have its masked documents, and the live size that the manifest
  gives.
- Before it saves, a change checks that its folder is still at INDEX, and that nobody has replaced
  or touched the manifest.
- A search or a merge stops if two segments give it live forms of one document.
- Sealing stops if the stretches or the runs that it joins are out of order.
