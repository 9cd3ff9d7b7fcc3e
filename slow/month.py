#!/usr/bin/env python3
"""Measures what the histories cost when a template's slip changes 10,000 pages on 30 nights.

Run it in an empty folder, with the built program in $PROGRAM. README.md quotes what it prints.
"""
import os
import random
import subprocess
import time

PAGES, NIGHTS = 10_000, 30
WORDS = [a + b + c for a in "bdfklmnprst" for b in "aeiou" for c in ["n", "ra", "lin", "x", "st"]]


def run(title, *args):
    """Returns the lines that the command prints."""
    start = time.monotonic()
    child = subprocess.Popen([os.environ["PROGRAM"], *args], stdout=subprocess.PIPE, text=True)
    lines = child.stdout.read().splitlines()
    _, status, usage = os.wait4(child.pid, 0)
    assert status == 0
    print(
        f"{title}: {time.monotonic() - start:.1f} s, {usage.ru_maxrss // 1000} MB of memory,",
        f"a ledger of {os.path.getsize('state/ledger') // 1_000_000} MB",
    )
    return lines


def prose(page):
    words = random.Random(page)
    return "".join(f"<p>{' '.join(words.choices(WORDS, k=40))} {n} days.</p>" for n in range(25))


bodies = [prose(page) for page in range(PAGES)]
related = random.Random(0)
os.makedirs("site/topics")
for night in range(NIGHTS + 1):
    for page, body in enumerate(bodies):
        with open(f"site/topics/{page}.html", "w") as file:
            line = f"Related: {' '.join(related.choices(WORDS, k=8))}"
            file.write(f"<html><title>Topic {page}</title><main>{body}<p>{line}</p></main></html>")
    assert len(run(f"night {night}", "scan", "site", "state")) == PAGES

with open("known.txt", "w") as file:
    file.writelines(f"2019-03-04 topics/{page}.html\n" for page in range(PAGES))
assert len(run("history", "history", "state", "topics/7.html")) == 3 * NIGHTS + 1
assert len(run("backdate", "backdate", "state", "known.txt")) == PAGES
assert len(run("dismiss", "dismiss", "state", "Related:")) == PAGES
assert all("  given  " in line for line in run("show", "show", "state"))
assert len(run("restore", "restore", "state", "Related:")) == PAGES
