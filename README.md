# revgrep

Finds any literal fragment in code review comments and patches, such as half a function name or a
run of punctuation. It's a segmented trigram index that keeps its data in a folder.

`stet build -o revgrep` builds it.

    $ ./revgrep reviews init
    $ echo 'Could parse_hdr() return early?' | ./revgrep reviews put comment/1
    $ printf '%s\n' '-n = parse_hdr(b)?;' '+n = parse_header(b)?;' | ./revgrep reviews put patch/1
    $ ./revgrep reviews search se_hd
    comment/1	1	Could parse_hdr() return early?
    patch/1	1	-n = parse_hdr(b)?;
    $ echo '{"op":"put","id":"comment/1","text":"Fine now."}' | ./revgrep reviews apply
    $ ./revgrep reviews search --ids se_hd
    patch/1
    $ ./revgrep reviews merge
    $ ./revgrep reviews explain 'hdr(b)'
    segment 4: "hdr" at 0 (1), "dr(" at 1 (1), "r(b" at 2 (2), "(b)" at 3 (2); 1 document to check

| `revgrep INDEX …` | What it does |
|-|-|
| `init [--segment-size BYTES]` | Makes an empty index. A segment takes 32 MiB of documents by default |
| `put ID [FILE]` | Adds or replaces a document, which may be any bytes. An id is text with no control characters |
| `remove ID...` | Removes documents |
| `apply [FILE]` | Makes a batch of changes, all or none. Each line is `{"op":"put","id":…,"text":…}` or `{"op":"remove","id":…}` |
| `get ID` | Prints a document |
| `search [--ids] QUERY` | Prints each matching line after its id and number, with tabs between, in the order of the ids |
| `explain QUERY` | Shows each segment's chosen pieces, with their offsets in the query and their counts |
| `status` | Lists the segments, with their live and masked documents |
| `merge` | Drops the masked documents, and joins the small segments |

With no FILE, it reads standard input. Put `--` before a query or an id that could be an option. The
exit code is 1 if `search` or `get` found nothing, and 2 for an error.

## How it works
A change seals its documents into new segment files (src/segment.stet), each with a compressed list
of positions for every trigram. It then replaces the manifest, which lists the new segments and masks
the old forms in one step (src/writer.stet). Changes take turns, and searches never wait. Small
segments are merged once eight of a like size pile up.

In each segment, a search takes up to four of the query's rarest trigrams, and intersects their
lists at the right distances (src/narrowing.stet). It then checks the surviving documents' text. A
query of one or two bytes uses all the trigrams that begin with it. If even the rarest piece fills
more than about a sixteenth of a segment, that segment is scanned.

With a million comments and 18,700 source files (365 MB), `apply` took about 15 s and 200 MB of
memory, and the index was 1.1 GB. A rare fragment took 5 to 15 ms, and `e`, which prints 570 MB, took
2.6 s. A segment is built in memory, and random bytes are the worst case: 32 MB of them took 1.5 GB.

## What's proved
- In a document, the lines that are picked are exactly those with a byte of a match. Each is whole,
  comes once and has the right number.
- Of the counts that it's given, the chooser takes the rarest. It leaves a piece out only if it has
  four, or if that piece is at least 256 times as common as the rarest.
- Wherever one to three bytes occur, even at a document's end, the trigram there is in the range
  that's looked up for them.
- A compressed list reads back as the positions that were added to it, and an intersection of
  ascending lists keeps exactly the starts at the right distance.
- Masking a document masks no other and brings none back, and a masked one is never a candidate.
- A change saves the manifest at most once, and succeeds only if it has. A segment is removed only if
  the manifest that was last read doesn't list it.

## What's only tested
- That a whole search equals a scan. Collecting the positions, the segment's layout, finding the old
  forms to mask, merging and printing aren't proved. They're compared with a plain scan on generated
  changes, and on full-size segments by test/large.py.
- That a change is whole or absent after a kill, a power cut or a failing disk, and that commands can
  run at the same time. These are simulated at each file operation.

## What's checked as it runs
- The manifest and each page that's read from a segment have to match their checksums.
- A search or a merge stops if it meets two live forms of one document.
