#!/usr/bin/env python3
"""Kills $PROGRAM during large changes, on real cores and files, while searches run beside it."""
import json
import os
import random
import subprocess
import time
from concurrent.futures import ThreadPoolExecutor

from program import TIMEOUT, run, start

random.seed(1)
IDS = [f"comment/{i:05}" for i in range(20_000)]
FILLER = {id: random.randbytes(200).hex() for id in IDS}


def edited(form):
    """A form replaces two thirds of the comments, so each segment keeps some and has some masked."""
    return [id for i, id in enumerate(IDS) if form == 0 or i % 3 != form % 3]


def write_batch(form):
    with open("batch", "w") as batch:
        for id in edited(form):
            print(json.dumps({"op": "put", "id": id, "text": f"form {form}\n{FILLER[id]}"}), file=batch)


def shown(forms):
    return "".join(f"{id}\t1\tform {forms[id]}\n" for id in IDS).encode()


def search_during(process):
    answers = set()
    while process.poll() is None:
        answers.add(run("index", "search", "form"))
    return answers


run("index", "init", "--segment-size", "2000000")
write_batch(0)
started = time.monotonic()
run("index", "apply", "batch")
usual_time = time.monotonic() - started
forms = dict.fromkeys(IDS, 0)

for form in range(1, 31):
    is_merge = form % 3 == 0
    changed = forms if is_merge else forms | dict.fromkeys(edited(form), form)
    before, after = shown(forms), shown(changed)
    write_batch(form)
    process = start("index", "merge") if is_merge else start("index", "apply", "batch")
    with ThreadPoolExecutor() as pool:
        searches = pool.submit(search_during, process)
        try:
            process.wait(timeout=TIMEOUT if form % 5 == 0 else random.uniform(0, 1.5 * usual_time))
        except subprocess.TimeoutExpired:
            process.kill()

    assert process.wait() in (0, -9), (form, process.returncode)
    now = run("index", "search", "form")
    assert now == after or (now == before and process.returncode != 0), form
    assert searches.result() <= {before, now}, form
    if now == after:
        forms = changed

# The next change leaves nothing of those that were killed.
run("index", "merge")
assert run("index", "search", "form") == shown(forms)
assert len(os.listdir("index")) == len(run("index", "status").splitlines()) + 1
