#!/usr/bin/env python3
"""Checks that $PROGRAM takes about the same memory for twice as many large patches.

Each patch is a little larger than a segment. `memory.py 38` uses the full size, and prints figures.
"""
import json
import os
import shutil
import subprocess
import sys

from program import run, start

PATCH_SIZE = int(sys.argv[1] if len(sys.argv) > 1 else 6) * 10**6
SEGMENT_SIZE = PATCH_SIZE * (32 << 20) // (38 * 10**6)
LINE = "+    let version = read_header(&mut input)?;\n"
LINE_COUNT = PATCH_SIZE // len(LINE)


def peak_of(*arguments, expected=None):
    """Returns the most memory that the command took. One that this process started would begin
    with this one's peak, so nothing large is ever held here."""
    output = subprocess.DEVNULL if expected is None else subprocess.PIPE
    process = start("index", *arguments, stdout=output, env=os.environ | {"STET_CORES": "4"})
    assert expected is None or process.stdout.read().decode() == expected, arguments
    _, status, usage = os.wait4(process.pid, 0)
    assert status == 0, (arguments, status)
    return usage.ru_maxrss * 1024


def apply(comments, patches):
    with open("batch", "w") as batch:
        for id in comments:
            print(json.dumps({"op": "put", "id": id, "text": "bump the version"}), file=batch)
        for id in patches:
            batch.write(f'{{"op":"put","id":"{id}","text":"')
            batch.writelines(LINE.replace("\n", "\\n") for _ in range(LINE_COUNT))
            batch.write('"}\n')
    return peak_of("apply", "batch")


def make_index():
    shutil.rmtree("index", ignore_errors=True)
    run("index", "init", "--segment-size", str(SEGMENT_SIZE))


def in_one_batch(count):
    make_index()
    return {
        "apply": apply(["a"], [f"patch/{i:02}" for i in range(count)]),
        "first page": peak_of("search", "--limit", "1", "version", expected="a\t1\tbump the version\n"),
    }


def among_comments(count):
    """Every segment has a patch, and comments that sort before all of the patches."""
    make_index()
    for i in range(count):
        apply([f"a/{i:02}", f"gone/{i:02}"], [f"patch/{i:02}"])
    run("index", "remove", *(f"gone/{i:02}" for i in range(count)))
    ids = "".join(f"{kind}/{i:02}\n" for kind in ("a", "patch") for i in range(count))
    return {
        "first page": peak_of("search", "--limit", "1", "version", expected="a/00\t1\tbump the version\n"),
        "ids": peak_of("search", "--ids", "-i", "VERSION", expected=ids),
        "all lines": peak_of("search", "version"),
        "merge": peak_of("merge"),
    }


def assert_level(measure):
    few, many = measure(20), measure(40)
    for name in few:
        print(f"{measure.__name__}, {name}: {few[name] >> 20} MiB, then {many[name] >> 20} MiB")

    # Timing decides how many cores hold a patch at once, but nothing comes near 20 more of them.
    assert all(many[name] - few[name] < 10 * PATCH_SIZE for name in few)


assert_level(in_one_batch)
assert_level(among_comments)
