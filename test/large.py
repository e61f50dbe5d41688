#!/usr/bin/env python3
"""Compares $PROGRAM with a plain scan, on enough reviews to fill several full-size segments."""
import json
import random

from program import run

random.seed(1)
WORDS = ["".join(random.choices("abcdefghiklmnoprstu_é", k=random.randint(2, 12))) for _ in range(5000)]
WORDS += [word.title() for word in WORDS[:500]] + [word.upper() for word in WORDS[:500]]
MARKS = [" ", " ", "(", ");", "->", "::", "[0]", " != ", "?.", "\t"]
LINES = [
    "".join(random.choice(WORDS) + random.choice(MARKS) for _ in range(random.randint(0, 8)))
    for _ in range(50_000)
]
live = {}


def search(*arguments):
    return run("index", "search", *arguments, exit_codes=(0, 1))


def put(id, line_count):
    text = "\n".join(random.choices(LINES, k=line_count))
    live[id] = text.encode()
    return {"op": "put", "id": id, "text": text}


def remove(id):
    live.pop(id, None)
    return {"op": "remove", "id": id}


def apply(operations):
    run("index", "apply", input="\n".join(map(json.dumps, operations)).encode())


def scan(query, fold=bytes, prefixes=("",), after=""):
    shown, query = [], fold(query)
    searched = [id for id in live if id > after and id.startswith(prefixes)]
    for id in sorted(id for id in searched if query in fold(live[id])):
        text, numbers, number, counted = fold(live[id]), set(), 1, 0
        at = text.find(query)
        while at >= 0:
            number, counted = number + text.count(b"\n", counted, at), at
            numbers.update(range(number, number + query[:-1].count(b"\n") + 1))
            at = text.find(query, at + 1)
        lines = live[id].split(b"\n")
        shown += [b"%s\t%d\t%s\n" % (id.encode(), n, lines[n - 1]) for n in sorted(numbers)]
    return b"".join(shown)


def expect_pages(limit, options, query, expected):
    """Of two uses of --after, the last wins."""
    after, at = [], 0
    while page := search(*options, "--limit", str(limit), *after, "--", query):
        assert expected.startswith(page, at), after
        ids = {line.split(b"\t")[0] for line in page.splitlines()}
        after, at = ["--after", max(ids)], at + len(page)
        assert len(ids) == limit or (len(ids) < limit and at == len(expected)), after
    assert at == len(expected) > 0


def expect_pages_of_lines(max_lines, options, query, expected):
    """A page is too long only for one document, and is short only if the next wouldn't fit."""
    after, at, spare = [], 0, 0
    while page := search(*options, "--max-lines", str(max_lines), *after, "--", query):
        assert expected.startswith(page, at), after
        ids = [line.split(b"\t")[0] for line in page.splitlines()]
        assert len(ids) <= max_lines or ids[0] == ids[-1], after
        assert ids.count(ids[0]) > spare, after
        after, at, spare = ["--after", ids[-1]], at + len(page), max_lines - len(ids)
    assert at == len(expected) > 0


def compare():
    for query, expected in answers.items():
        assert search("--", query) == expected, query
    for options, query, expected in scoped_answers:
        assert search(*options, "--", query) == expected, query
    expect_pages(5000, [], b"?", answers[b"?"])
    expect_pages(20, *scoped_answers[0])
    expect_pages_of_lines(10_000, [], b"?", answers[b"?"])
    expect_pages_of_lines(50, *scoped_answers[0])
    assert search("--ids", "").decode().splitlines() == sorted(live)


run("index", "init")
apply([put(f"comment/{i}", random.randint(0, 8)) for i in range(200_000)])
apply([put(f"patch/{i}", 2000) for i in range(300)] + [put("patch/huge", 100_000)])

# Some queries come from forms that are about to be replaced.
queries = [b"?", b"];", b"!=", b");\n", b"no such text"]
for text in random.sample([text for text in live.values() if len(text) > 200], 20):
    at = random.randrange(len(text) - 100)
    queries.append(text[at:at + random.choice([3, 5, 8, 20, 100])])

for _ in range(10):
    ids = [f"comment/{random.randrange(200_000)}" for _ in range(5000)]
    apply([remove(id) if random.random() < 0.3 else put(id, 3) for id in ids])

answers = {query: scan(query) for query in queries}

# Only A to Z are changed by the methods of bytes.
scoped_answers = []
many_prefixes = tuple(f"comment/{i}" for i in random.sample(range(1000, 20_000), 3000))
for query, prefixes, after in [
    (b"E", ("comment/199", "comment/7777", "patch/29"), "comment/1995"),
    (WORDS[0].encode(), many_prefixes, "c"),
    *((query.swapcase(), ("comment/", "patch/"), "comment/15") for query in queries[5:11]),
]:
    options = ["-i", "--after", after, *(f"--in={prefix}" for prefix in prefixes)]
    scoped_answers.append((options, query, scan(query, bytes.lower, prefixes, after)))

compare()
run("index", "merge")
assert all(line.endswith(b" 0 masked") for line in run("index", "status").splitlines())
compare()
