# revgrep

Finds any literal fragment in code review comments and patches, such as half a function name or a
run of punctuation. It's a segmented trigram index that keeps its data in a folder.

`stet build -o revgrep` builds it.

    $ ./revgrep reviews init
    $ echo 'Could parse_hdr() return early?' | ./revgrep reviews put comment/1
    $ printf '%s\n' '-n = parse_hdr(b)?;' '+n = parse_header(b)?;' | ./revgrep reviews put patch/1
    $ ./revgrep reviews search se_hd
    comment/1	1	Could parse_hdr() return early?
    patch/1	1	-n = parse_hdr(b)?;
    $ echo '{"op":"put","id":"comment/1","text":"Fine now."}' | ./revgrep reviews apply
    $ ./revgrep reviews search --ids se_hd
    patch/1
    $ ./revgrep reviews merge
    $ ./revgrep reviews explain 'hdr(b)'
    segment 4: "hdr" at 0 (1), "dr(" at 1 (1), "r(b" at 2 (2), "(b)" at 3 (2); 1 document to check

| `revgrep INDEX …` | What it does |
|-|-|
| `init [--segment-size BYTES]` | Makes an empty index. A segment takes 32 MiB of documents by default |
| `put ID [FILE]` | Adds or replaces a document, which may be any bytes. An id is text with no control characters |
| `remove ID...` | Removes documents |
| `apply [FILE]` | Makes a batch of changes, all or none. Each line is `{"op":"put","id":…,"text":…}` or `{"op":"remove","id":…}` |
| `get ID` | Prints a document |
| `search [--ids] QUERY` | Prints each matching line after its id and number, with tabs between, in the order of the ids |
| `explain QUERY` | Shows each segment's chosen pieces, with their offsets in the query and their counts |
| `status` | Lists the segments, with their live and masked documents |
| `merge` | Drops the masked documents, and joins the small segments |

With no FILE, it reads standard input. Put `--` before a query or an id that could be an option. The
exit code is 1 if `search` or `get` found nothing, and 2 for an error.

## How it works
A change seals its documents into new segments (src/layout.stet), each with a compressed list of
positions for every trigram. It then replaces the manifest, which lists the new segments and masks
the old forms in one step (src/writer.stet). Changes take turns, and searches never wait. Small
segments are merged once eight of a like size pile up, and the smallest are kept in the manifest. A
large batch is first sorted by id in temporary files, which need about as much disk as its text.

In each segment, a search takes up to four of the query's rarest trigrams, and intersects their
lists at the right distances (src/narrowing.stet). If even the rarest is fairly common, it adds up to
four from other parts of the query. `explain` shows all of these, though the later ones are skipped
once they aren't worth reading. The search then checks the surviving documents' text, on all cores
if there's much of it (src/sweep.stet). A query of one or two bytes uses all the trigrams that begin
with it. A piece that fills more than about a 64th of a segment isn't used, or a 256th if it's the
whole query, and a segment that's left with none is scanned.

An index that the first release wrote still opens, and its segments take the new layout as they're
merged. Until then its searches take two or three times as long. Once an index has been changed, the
first release may no longer open it.

## Speed
On four cores, with 500,000 comments and 60,000 patches (303 MB, which make an index of 930 MB):

| | First release | Now |
|-|-|-|
| One `apply` of them all | 14.4 s, 170 MB | 2.4 s, 143 MB |
| 1,000 puts and removals, each a command | 4.5 s, 5 MB | 3.1 s, 4 MB |
| 1,000 searches, which print 3.3 GB to a pipe | 41.0 s, 33 MB | 7.9 s, 15 MB |
| `merge` | 13.3 s, 165 MB | 2.0 s, 135 MB |

A rare fragment takes 2 to 3 ms, about half of which is starting the program. A segment's lists are
built in memory, and random bytes are the worst case: 32 MB of them took 820 MB. A search or a `get`
that finds a huge document holds two copies of it.

## What's proved
- Of the counts that it's given, the chooser of the first four pieces takes the rarest. It leaves a
  piece out only if it has four, or if that piece is at least 256 times as common as the rarest.
- Wherever one to three bytes occur, even at a document's end, the trigram there is in the range
  that's looked up for them.
- Masking a document masks no other and brings none back. A search or a merge passes over each
  document whose ordinal is masked.
- A change saves the manifest at most once, and succeeds only if it has. A segment is removed only if
  the manifest that was last read doesn't list it.

These are proved of plain versions. The program mostly runs faster ones, which are only tested
against them:
- In a document, the lines that are picked are exactly those with a byte of a match. Each is whole,
  comes once and has the right number. A query of 1 to 64 bytes with no line feed takes the faster
  version (src/line_scan.stet).
- A compressed list reads back as the positions that were added to it, and an intersection of
  ascending lists keeps exactly the starts at the right distance. Lists are really made by
  src/runs.stet, and read and intersected by src/list_scan.stet.

## What's only tested
- That a whole search equals a scan. Collecting the positions, the segment's layout, the further
  pieces, finding the old forms to mask, saving the masks, merging and printing aren't proved. They're
  compared with a plain scan on generated changes, and on full-size segments by test/large.py.
- That the quick reader of a batch's lines agrees with the general JSON decoder.
- That a change is whole or absent after a kill, a power cut or a failing disk, and that commands can
  run at the same time. These are simulated at each file operation, on small indexes.
- That the first release's files are read rightly.

## What's checked as it runs
- The manifest and each part that's read from a segment have to match their checksums.
- A search or a merge stops if it meets two live forms of one document.
