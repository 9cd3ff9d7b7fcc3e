#!/usr/bin/env python3
"""Gives the built program, $PROGRAM, a large portal and some extreme pages.

It starts in an empty folder. Pass a number of pages to try a larger portal.
"""
import json
import os
import random
import shutil
import subprocess
import sys
import time
import xml.etree.ElementTree as xml

PAGES = int(sys.argv[1]) if len(sys.argv) > 1 else 3000
WORDS = [a + b + c for a in "bdfklmnprst" for b in "aeiou" for c in ["n", "ra", "lin", "x", "st"]]
MENU = "".join(f"<li><a href='/{word}'>{word} services</a></li>" for word in WORDS[:60])


def write(path, text):
    os.makedirs(os.path.dirname(path), exist_ok=True)
    with open(path, "w") as file:
        file.write(text)


def build(night, folder, changed):
    shutil.rmtree("site", ignore_errors=True)
    for page in range(PAGES):
        words = random.Random(page)
        prose = "".join(f"<p>{' '.join(words.choices(WORDS, k=40))} {n} days.</p>" for n in range(25))
        write(
            f"site/{folder}/{page % 40}/{page}/index.html",
            f"""<html><title>Topic {page} | Health</title><header><ul>{MENU}</ul>Alert {night}</header>
            <main><aside>Section {page % 40}, notice {night}</aside><h1>Topic {page}</h1>{prose}
            <p>Last updated: {time.strftime('%B %d, %Y')} | {night}:{page % 60:02} AM</p>
            <p>For topic {page}, take {night if page in changed else 0} mg.</p></main>
            <footer>Generated {time.strftime('%F %T')} in 0.{page}{night} s</footer></html>""",
        )


def scan(title, site="site", state="state"):
    """Returns the paths that the scan says have changed."""
    start = time.monotonic()
    run = subprocess.run([os.environ["PROGRAM"], "scan", site, state], capture_output=True, text=True)
    assert run.returncode == 0, run.stderr
    print(f"{title}: {time.monotonic() - start:.1f} s")
    return {line.split()[1] for line in run.stdout.splitlines() if line.startswith("changed ")}


def paths(folder, pages):
    return {f"{folder}/{page % 40}/{page}/index.html" for page in pages}


some = set(range(0, PAGES, 7))
build(1, "en", set())
assert scan("first build") == set()
build(2, "en", set())
assert scan("new banners and stamps") == set()
build(3, "topics", some)
assert scan("every page moved, and some changed") == paths("topics", some)

with open("state/dates.json") as file:
    rows = [row for row in json.load(file) if row["status"] == "present"]
assert len(rows) == PAGES
assert {row["path"] for row in rows if row["basis"] == "changed"} == paths("topics", some)
assert len(xml.parse("state/feed.atom").findall("{http://www.w3.org/2005/Atom}entry")) == 50

# A new alert is written over two pages in five, and then over the rest.
for title, pages in [("a build that dies", range(PAGES * 2 // 5)), ("its alert on every page", range(PAGES))]:
    for path in paths("topics", pages):
        with open(f"site/{path}") as file:
            text = file.read()
        if "Heat" not in text:
            text = text.replace("<h1>", "<p>Heat warning: stay indoors.</p><h1>")
        write(f"site/{path}", text)
    assert scan(title) == set()

# Every page is an error that names it, for one night.
os.rename("site", "sound")
for path in paths("topics", range(PAGES)):
    write(f"site/{path}", f"<html><p>Could not render /{path}.<p>{'No database. ' * 200}</html>")
assert scan("errors that name their pages") == set()
shutil.rmtree("site")
os.rename("sound", "site")
assert scan("the pages as they were") == set()


def correct(*args):
    """Returns the lines that the command prints."""
    start = time.monotonic()
    run = subprocess.run([os.environ["PROGRAM"], *args], capture_output=True, text=True)
    assert run.returncode == 0, run.stderr
    print(f"{args[0]}: {time.monotonic() - start:.1f} s")
    return run.stdout.splitlines()


write("./known.txt", "".join(f"2019-03-04 {path}\n" for path in paths("topics", range(PAGES))))
assert sum(line.startswith("dated ") for line in correct("backdate", "state", "known.txt")) == PAGES - len(some)
assert len(correct("dismiss", "state", "For topic", "--numbers")) == len(some)
assert sum("  given  " in line for line in correct("show", "state")) == PAGES
assert len(correct("restore", "state", "For topic")) == len(some)

# Half the pages go. The old paths of those that moved and changed are missing too.
gone = paths("topics", range(0, PAGES, 2))
for path in gone:
    os.remove(f"site/{path}")
assert scan("half the pages gone") == set()
assert correct("prune", "state") == []
assert correct("prune", "state", "--days", "0") == [f"pruned {path}" for path in sorted(gone | paths("en", some))]
with open("state/dates.json") as file:
    assert {row["path"] for row in json.load(file)} == paths("topics", range(1, PAGES, 2))
links = [link.get("href")[1:] for link in xml.parse("state/feed.atom").iter("{http://www.w3.org/2005/Atom}link")]
assert len(links) == 50 and not gone.intersection(links)

for dose in [1, 2]:
    extreme = {
        "deep.html": "<div><b>" * 200_000 + "</i>" * 200_000 + f"deep {dose}",
        "rows.html": "".join(f"<tr><td>{row}<td>{row * dose}" for row in range(200_000)),
        "repeats.html": "<p>same" * 200_000 + f"<p>{dose}",
        "cells.html": "<tr>" + f"<td>Updated Jan {dose} | 2:03 <td>1:15" * 100_000 + f"<td>{dose}",
        "columns.html": "<table>" + f"<tr><td colspan={dose}><td><p>Dose" * 100_000,
        "nested.html": "<table><tr><td><td>Dose" * 100_000 + f"<table><td colspan={dose}><td>Dose",
        "spans.html": "<table>" + f"<tr><td rowspan=65534 colspan={998 + dose}>Dose" * 10_000,
        "own.html": "https://health.example/own.html " * 100_000 + f"{dose} mg",
        "title.html": "<title>" + f"Updated Jan {dose} – 2:03 | " * 100_000 + f"{dose} doses",
        "ranges.html": f"between the 1st and the {dose} Jan - " * 100_000,
        "line.html": f"Updated Jan {dose}, 2:03:04 and " * 100_000 + f"{dose} mg",
    }
    for name, text in extreme.items():
        write(f"extreme/{name}", text)
    assert scan("extreme pages", "extreme", "extreme-state") == (set(extreme) if dose == 2 else set())

assert len(correct("history", "extreme-state", "rows.html")) == 2 * 199_999 + 2
assert correct("dismiss", "extreme-state", "|", "--page", "rows.html") == ["kept rows.html, since a number changed"]
