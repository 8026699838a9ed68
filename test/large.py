#!/usr/bin/env python3
"""Runs the built program on a very large nation's election, and checks its files with a real XML
parser. Who is first, and who has which tally number, is read from the pictures and the print order
alone."""
import collections
import glob
import json
import os
import re
import shutil
import subprocess
import xml.etree.ElementTree as ElementTree

SVG = "{http://www.w3.org/2000/svg}"


def both(text):
    return {"nation": text + " \u0105\u0301\u02bc", "english": text + " <&>"}


def contest(name, candidates):
    return {
        "id": name,
        "title": both(name),
        "instruction": both("Vote"),
        "candidates": [f"Name {n}" for n in range(candidates)],
    }


def election(pace, ballots):
    national = [contest(f"nation-{n}", size) for n, size in enumerate([1, 2, 3, 4, 5, 6, 10, 12, 15])]
    regional = [contest(f"region-{n}", 2 + n % 5) for n in range(24)]
    return {
        "title": both("Election"),
        "instructions": both("Mark"),
        "continued": both("More"),
        "rotation": {"pace": pace, "direction": "last_to_first"},
        "contests": national + regional,
        "districts": [
            {
                "id": f"d{n}",
                "name": both(f"District {n}"),
                "ballots": count,
                "contests": [each["id"] for each in national + [regional[n % 24]]],
            }
            for n, count in enumerate(ballots)
        ],
    }


def copies_in(print_order):
    for line in print_order.splitlines():
        if match := re.match(r"(d\d+): ", line):
            district = match[1]
        elif match := re.match(r"  version (\d+): ([\d,]+) cop", line):
            yield district, int(match[1]), int(match[2].replace(",", ""))


def contests_on(folder, version):
    """Returns the lines and the ovals of each box, over all of a version's pages."""
    return [
        (
            [text.text for text in group.iter(SVG + "text")],
            [(oval.get("cx"), oval.get("cy")) for oval in group.iter(SVG + "ellipse")],
        )
        for page in sorted(glob.glob(f"{folder}/version-{version}-page-*.svg"))
        for group in ElementTree.parse(page).iter(SVG + "g")
    ]


def tally_numbers(lines):
    """Returns each number with the name that follows it."""
    return [(int(line), lines[at + 1]) for at, line in enumerate(lines) if line.isdigit()]


def tally_rows(folder):
    """Returns the title, the number and the name of each numbered row, over all the pages."""
    rows = []
    for page in sorted(glob.glob(f"{folder}/page-*.svg")):
        for group in ElementTree.parse(page).iter(SVG + "g"):
            lines = [text.text for text in group.iter(SVG + "text")]
            rows += [(lines[0], *row) for row in tally_numbers(lines)]
    return rows


def check(out, supplied):
    with open("election.json", "w") as file:
        json.dump(supplied, file)
    command = [os.environ["PROGRAM"], "election.json", "font.json", "--out", out]
    run = subprocess.run(command, capture_output=True, text=True)
    assert (run.returncode, run.stderr) == (0, ""), run.stderr

    contests = {each["id"]: each for each in supplied["contests"]}
    districts = {each["id"]: each for each in supplied["districts"]}
    tallies = {district: tally_rows(f"{out}/tally/{district}") for district in districts}
    firsts = collections.Counter()
    stacks = list(copies_in(run.stdout))
    figures = max(3, len(str(max(number for _, number, _ in stacks))))
    for district, number, copies in stacks:
        version = str(number).zfill(figures)
        ballot = contests_on(f"{out}/ballots/{district}", version)[1:]
        overlay = contests_on(f"{out}/overlays", version)
        assert [ovals for _, ovals in ballot] == [ovals for _, ovals in overlay]
        ringed = [(lines[0], *row) for lines, _ in overlay for row in sorted(tally_numbers(lines))]
        assert tallies[district] == ringed
        assert len(ballot) == len(districts[district]["contests"])
        for name, (lines, ovals) in zip(districts[district]["contests"], ballot):
            assert lines[:4] == [*both(name).values(), *both("Vote").values()], lines
            assert sorted(lines[4:]) == sorted(contests[name]["candidates"]), lines
            assert len(ovals) == len(lines[4:])
            firsts[district, name, lines[4]] += copies

    for district in districts.values():
        for name in district["contests"]:
            names = contests[name]["candidates"]
            for candidate in names:
                assert firsts[district["id"], name, candidate] * len(names) == district["ballots"]

    with open(f"{out}/proofreading.txt", encoding="utf-8") as file:
        mark = re.fullmatch(r"run mark: (\d{6})\n", file.readlines()[1])[1]
    for page in glob.glob(f"{out}/ballots/*/*.svg") + glob.glob(f"{out}/overlays/*.svg"):
        with open(page, encoding="utf-8") as file:
            assert f") {mark}</text>" in file.read()

    shutil.rmtree(out)


widths = {chr(code): 600 for code in [*range(32, 127), 0x105, 0x2BC]} | {"\u0301": 0}
with open("font.json", "w") as file:
    json.dump({"family": "Any", "units_per_em": 1000, "regular": widths, "bold": widths}, file)

check("batches", election("equal_batches", [1200] * 109 + [999_960]))
check("ballots", election("each_ballot", [600] * 24))

# Districts 24 apart have the same contests, so some differ only in their pages.
mixed = election("equal_batches", [1200] * 48)
for district in mixed["districts"][::5]:
    district["page"] = {"paper": "tabloid", "columns": 1, "type_size": 18}
check("pages", mixed)
