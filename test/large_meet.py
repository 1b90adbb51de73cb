#!/usr/bin/env python3
"""Runs $PROGRAM over three days of a meet with 60,000 athletes, and checks the rules on its output.

Nearly a third share one marathon, and family names repeat heavily. Each day adds entries, and
heats that are drawn at random. A tenth of the entries come with no heat. Heats' names are typed with
slips in their capitals, spacing, apostrophes and dashes. The sign follows the bib, but is narrower.
"""
import collections
import csv
import io
import os
import random
import re
import string
import subprocess
import time

FAMILIES = ["Kim", "Li", "Smith", "Nguyễn", "Müller", "Sørensen", "Wałęsa", "Martin", "Martinez"]
SYLLABLES = "an be ço da él fi gu ha jo ka lö mi na o'r pe ra sø ti vu zy".split()
CAPITALS = string.ascii_uppercase
DISPLAYS = {
    "bib": (8, CAPITALS + " ", "all_names", "{family}|{given:1} {family}|{family:8}"),
    "board": (12, CAPITALS + string.digits + " .", "all_names", "{name}|{initials}. {family}|{family:6} {id}"),
    "caption": (24, string.ascii_letters + " '.çÇéÉöÖøØ", "family_name", "{name}|{first:1}. {family}"),
    "sign": (7, CAPITALS + string.digits + " ", "all_names", "{family}|{family:7}|{first:1} {id}"),
}
FOLLOWS = {"sign": "bib"}
rng = random.Random(1)


def word():
    return "".join(rng.choices(SYLLABLES, k=rng.randint(2, 5))).capitalize()


def write(file, header, rows):
    with open(f"meet/{file}", "w", encoding="utf-8", newline="") as out:
        csv.writer(out).writerows([header.split(), *rows])


def mistyped(heat):
    heat = heat.replace("'", rng.choice("'‘’ʻʼ`´′")).replace("-", rng.choice("-‐‑‒–—―−"))
    return rng.choice([heat, heat.upper(), heat.replace(" ", ""), heat.replace(" ", "\u00a0 ")])


def run():
    start = time.monotonic()
    ran = subprocess.run([os.environ["PROGRAM"], "meet"], capture_output=True, encoding="utf-8")
    print(f"{time.monotonic() - start:.1f} s, {ran.stderr.strip()}")
    assert ran.returncode == 1, ran.stderr
    return list(csv.DictReader(io.StringIO(ran.stdout)))


def check(rows, entries, heats, issued):
    assert [(row["display"], row["athlete"]) for row in rows] == [(d, e[0]) for d in DISPLAYS for e in entries]
    labels, heats_of = {}, collections.defaultdict(set)
    for heat, athlete in heats:
        heats_of[athlete].add(heat)

    earlier = set(issued)
    holders = collections.Counter((row["display"], row["label"].casefold()) for row in rows)
    for row in rows:
        width, characters, _, _ = DISPLAYS[row["display"]]
        who, label = (row["display"], row["athlete"]), row["label"]
        assert bool(label) != bool(row["problem"]), row
        assert len(label) <= width and set(label) <= set(characters), row
        assert ("ł" in row["name"]) == ("no approved substitute for ł" in row["problem"]), row
        if rival := re.search(r"(\d+) in the same heat$", row["problem"]):
            assert rival[1] != row["athlete"] and heats_of[rival[1]] & heats_of[row["athlete"]], row
        if other := re.search(r"(\d+) once heats are drawn$", row["problem"]):
            assert other[1] != row["athlete"] and not heats_of[row["athlete"]], row
        if label:
            if who not in issued and not heats_of[row["athlete"]]:
                assert holders[row["display"], label.casefold()] == 1, row
            labels[who] = label
            assert issued.setdefault(who, label) == label, row
        elif who in issued:
            assert row["problem"].startswith(f"{issued[who]} was also issued"), row

    for display in DISPLAYS:
        shown = [(heat, labels[display, who].casefold()) for heat, who in heats if (display, who) in labels]
        assert len(shown) == len(set(shown)), display
    assert len(labels) > 0.8 * len(rows)

    # An athlete in a heat gets the bib's label if it fits, unless a heat-mate was issued it for the sign.
    held = {(heat, issued["sign", who]) for heat, who in heats if ("sign", who) in earlier}
    for who, own_heats in heats_of.items():
        bib = labels.get(("bib", who))
        if own_heats and bib and len(bib) <= DISPLAYS["sign"][0] and ("sign", who) not in earlier:
            assert (labels.get(("sign", who)) == bib) == all((heat, bib) not in held for heat in own_heats), who


os.mkdir("meet")
displays = [[name, *rest, FOLLOWS.get(name, "")] for name, rest in DISPLAYS.items()]
write("displays.csv", "display width characters capitals forms follows", displays)
write("substitutes.csv", "letter substitute", [["ø", "o"], ["'", ""]])
entries, heats, issued = [], [], {}
for day, size in enumerate([58_000, 59_000, 60_000]):
    for number in range(len(entries), size):
        family = rng.choice(FAMILIES) if rng.random() < 0.25 else word()
        entries.append([str(number), f"{word()} [{family}]", ""])
        if number % 10 != 1:
            heats.append(["Marathon" if number % 3 == 0 else f"Men's heat-{number // 12}", str(number)])
    heats += [[f"Men's semi-final {day}.{at // 8}", entry[0]] for at, entry in enumerate(rng.sample(entries, 8_000))]
    write("entries.csv", "athlete name preferred", entries)
    write("heats.csv", "heat athlete", [[mistyped(heat), who] for heat, who in heats])
    check(run(), entries, heats, issued)

with open("meet/issued.csv", encoding="utf-8", newline="") as record:
    assert {(row["display"], row["athlete"]): row["label"] for row in csv.DictReader(record)} == issued
