#!/usr/bin/env python3
"""Prints each kind of sheet from Chromium, on each paper, and measures the PDF. The README
asks for 100%, and a contest is only whole if its page comes out on one sheet."""
import json
import os
import re
import shutil
import string
import subprocess
import sys
import zlib

PAPERS = {"legal": (612, 1008), "letter": (612, 792), "tabloid": (792, 1224), "a4": (595, 842)}
BROWSER = shutil.which("chromium")


def save_election(paper):
    words = {"nation": "a", "english": "b"}
    election = {
        "title": words,
        "instructions": words,
        "continued": words,
        "page": {"paper": paper},
        "rotation": {"pace": "each_ballot", "direction": "first_to_last"},
        "contests": [{"id": "c", "title": words, "instruction": words, "candidates": ["A"]}],
        "districts": [{"id": "d", "name": words, "ballots": 1, "contests": ["c"]}],
    }
    with open("election.json", "w") as file:
        json.dump(election, file)
    command = [os.environ["PROGRAM"], "election.json", "font.json", "--out", paper]
    subprocess.run(command, check=True, capture_output=True)


def printed(svg):
    options = ["--headless", "--no-sandbox", "--disable-gpu", "--disable-background-networking"]
    files = [f"--user-data-dir={os.path.abspath('browser')}", f"--print-to-pdf={svg}.pdf", svg]
    subprocess.run([BROWSER, *options, *files], check=True, capture_output=True, timeout=120)
    with open(f"{svg}.pdf", "rb") as file:
        return file.read()


def sheets(pdf):
    """Returns each sheet's size, to the nearest point."""
    boxes = re.findall(rb"/MediaBox \[0 0 (\S+) (\S+)\]", pdf)
    return [(round(float(width)), round(float(height))) for width, height in boxes]


def percent(pdf):
    """A page starts with two scalings, which take the SVG's hundredths of a point to points.
    This reads their heights, since `textLength` may stretch the first thing that's drawn."""
    page = zlib.decompress(re.search(rb"stream\r?\n(.*?)endstream", pdf, re.S)[1])
    outer, inner = re.findall(rb"\S+ 0 0 (\S+) \S+ \S+ cm", page)[:2]
    return round(-float(outer) * float(inner) * 100 * 100)  # Up is positive in a PDF.


if BROWSER is None:
    print("skipped: there's no chromium to print with")
    sys.exit()

widths = dict.fromkeys(string.ascii_letters, 600)
with open("font.json", "w") as file:
    json.dump({"family": "Any", "units_per_em": 1000, "regular": widths, "bold": widths}, file)

for paper, size in PAPERS.items():
    save_election(paper)
    for start in ["ballots/d/version-001-", "overlays/version-001-", "tally/d/"]:
        pdf = printed(os.path.abspath(f"{paper}/{start}page-1.svg"))
        assert (sheets(pdf), percent(pdf)) == ([size], 100), (paper, sheets(pdf), percent(pdf))
