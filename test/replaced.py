#!/usr/bin/env python3
"""Puts one index in another's place while $PROGRAM uses it, on real cores and files."""
import json
import os
import pathlib
import random
import shutil
import subprocess
import time
from concurrent.futures import ThreadPoolExecutor

from program import TIMEOUT, run, start

random.seed(1)

# Stet's runtime says this if the link is switched just as it checks the path. That's tried again.
DENIED_FOR_A_MOMENT = b'Limits: denied a read of "live'


def make(index):
    run(index, "init", "--segment-size", "1000000")
    for id in "abc":
        run(index, "put", id, input=f"form of {index}\n{'.' * 2000}".encode())
    return run(index, "search", "form")


def files_in(folder):
    return {path.name: path.read_bytes() for path in pathlib.Path(folder).iterdir()}


def switch(link, target):
    os.symlink(target, "next")
    os.rename("next", link)


def search_while_a_link_is_switched():
    """The link may go there and back between any two steps of a search."""
    answers = {make("one"), make("two")}
    switch("live", "one")
    with ThreadPoolExecutor() as pool:
        searches = pool.submit(
            lambda: {run("live", "search", "form", harmless=DENIED_FOR_A_MOMENT) for _ in range(1000)}
        )
        while not searches.done():
            switch("live", "two")
            switch("live", "one")
    assert searches.result() <= answers


def move_into_place_during_imports():
    with open("batch", "w") as batch:
        for i in range(20_000):
            print(json.dumps({"op": "put", "id": f"c{i}", "text": random.randbytes(200).hex()}), file=batch)

    make("timed")
    started = time.monotonic()
    run("timed", "apply", "batch")
    usual_time = time.monotonic() - started
    for _ in range(10):
        make("index")
        answer, files = make("new"), files_in("new")
        process = start("index", "apply", "batch", stderr=subprocess.PIPE)
        time.sleep(random.uniform(0, usual_time))
        os.rename("index", "old")
        os.rename("new", "index")
        error = process.communicate(timeout=TIMEOUT)[1]
        counts = [run(index, "search", "--ids", "").count(b"\n") for index in ("old", "index")]
        if process.returncode == 0:
            assert sorted(counts) == [3, 20_003], counts  # It ended before the move, or began after.
        else:
            assert process.returncode == 2 and (b"no longer at" in error or b"no index in" in error), error
            assert counts[0] in (3, 20_003)
        assert counts[1] > 3 or files_in("index") == files
        assert run("index", "search", "form") == answer
        shutil.rmtree("index")
        shutil.rmtree("old")


def back_up_and_restore_while_in_use():
    """Follows README.md, beside changes that keep replacing the manifest and deleting segments."""
    def shell(commands):
        subprocess.run(commands, shell=True, check=True, timeout=TIMEOUT)

    def edit():
        for i in range(150):
            run("reviews", "put", f"{i:03}", input=random.randbytes(1000).hex().encode())
            saved.append(f"{i:03}".encode())
            run("reviews", "merge")

    run("reviews", "init")
    run("reviews", "put", "000", input=b"first")
    saved = []
    with ThreadPoolExecutor() as pool:
        edits = pool.submit(edit)
        while True:
            least = len(saved)
            shell("cd reviews && flock . cp -aL . ../backup")
            ids = run("backup", "search", "--ids", "").split()
            assert len(ids) >= least and ids == [b"%03d" % i for i in range(len(ids))], ids
            if edits.done():
                break
            shutil.rmtree("backup")
    edits.result()

    answer = run("backup", "search", "")
    run("reviews", "put", "later", input=b"lost")
    shell("cp -a backup restored && mv -T reviews old && mv -T restored reviews")
    assert run("reviews", "search", "") == answer
    run("reviews", "merge")
    assert run("reviews", "search", "") == answer


search_while_a_link_is_switched()
move_into_place_during_imports()
back_up_and_restore_while_in_use()
