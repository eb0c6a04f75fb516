#!/usr/bin/env python3
"""Runs the built program, $PROGRAM, on a whole valley, and checks that no find is lost or repeated."""
import json
import os
import pathlib
import random
import re
import subprocess

from runner import run_tests

PROJECT = pathlib.Path(__file__).parent.parent / "example" / "project.json"
STYLES = [style["name"] for style in json.loads(PROJECT.read_text("utf-8"))["styles"]]


def designate(rows, *options):
    with open("squares.csv", "w", encoding="utf-8") as sheet:
        print("east,north,visibility,walls", *STYLES, sep=",", file=sheet)
        sheet.writelines(",".join(map(str, row)) + "\n" for row in rows)
    command = [os.environ["PROGRAM"], *options, PROJECT, "squares.csv"]
    return subprocess.run(command, check=True, stdout=subprocess.PIPE, encoding="utf-8").stdout


def test_patchy_valley():
    """100 km² in 20 m squares, a fifth of them unwalked."""
    rng = random.Random(1)
    rows = []
    for north in range(500):
        for east in range(500):
            if rng.random() < 0.2:
                continue
            most = rng.choice([0, 0, 0, 1, 9])
            sherds = [rng.randint(0, most) for _ in STYLES]
            rows.append((east, north, rng.randint(1, 100), int(rng.random() < 0.01), *sherds))

    report = json.loads(designate(rows, "--json"))
    reported = []
    for cluster in report["clusters"]:
        for square in cluster["squares"]:
            sherds = [square["sherds"].get(style, 0) for style in STYLES]
            reported.append((square["east"], square["north"], square["visibility"], square["walls"], *sherds))

    assert sorted(reported) == sorted(row for row in rows if any(row[3:]))
    assert sum(cluster["walls"] for cluster in report["clusters"]) == sum(row[3] for row in rows)
    for column, style in enumerate(STYLES, start=4):
        total = sum(cluster["sherds"].get(style, 0) for cluster in report["clusters"])
        assert total == sum(row[column] for row in rows)
    assert report["links"]


def test_one_huge_site():
    """Every square has the most sherds that it may, and the least visibility."""
    rows = [(east, north, 1, 0, 10**9, 0, 0, 0, 0) for north in range(500) for east in range(500)]
    assert designate(rows).startswith(
        "250,000 squares walked, with 250,000,000,000,000 sherds and 0 walls\n1 site, 0 scatters"
    )


def test_one_doubtful_site():
    """Ruins that are held together only by single sherds on barely seen ground."""
    rows = [
        (east, north, 5, 0 if east % 2 or north % 2 else 2, 0, 0, 0, 0, 1)
        for north in range(500)
        for east in range(500)
    ]
    [site] = json.loads(designate(rows, "--json"))["clusters"]
    assert site["doubtful"] == [{"east": row[0], "north": row[1]} for row in rows if row[3] == 0]
    assert site["sites_without_doubtful"] == 250 * 250


def test_a_register_of_many_sites():
    """Ruins that are a square apart, of which the northern half are registered first."""
    rows = [(east, north, 90, 2, 0, 0, 0, 0, 0) for north in range(0, 500, 2) for east in range(0, 500, 2)]
    south, north = rows[: len(rows) // 2], rows[len(rows) // 2 :]
    register = pathlib.Path("register.csv")
    register.write_text(designate(north, "--sites"), "utf-8")

    printed = designate(rows, "--sites", "--register", register)
    assert [line.split(",")[:5] for line in printed.splitlines()[1:]] == [
        [f"S{code}", "", str(row[0]), str(row[1]), "site"] for code, row in enumerate(north + south, start=1)
    ]
    register.write_text(printed, "utf-8")
    assert designate(rows, "--sites", "--register", register) == printed


def unwalked_in(report):
    return set(" ".join(re.findall(r"^  (?:Unwalked|Halo gaps  unwalked) +(.*)", report, re.MULTILINE)).split())


def halos_of(is_ruin):
    """The "In halo" rows for a valley in which each square has a ruin or one sherd."""
    rows = [
        (east, north, 90, 2, 0, 0, 0, 0, 0) if is_ruin(east, north) else (east, north, 90, 0, 0, 0, 0, 0, 1)
        for north in range(500)
        for east in range(500)
    ]
    report = designate(rows, "--halos")
    counts = re.findall(r"^  (?:Sherds|In halo) +(\d+)", report, re.MULTILINE)
    assert sum(map(int, counts)) == sum(row[-1] for row in rows)
    assert unwalked_in(report) == unwalked_in(designate(rows))
    return re.findall(r"^  In halo +(.*)", report, re.MULTILINE)


def test_large_halos():
    """One huge halo, a halo of 62,500 clusters, and a cluster that touches 62,500 sites."""
    assert halos_of(lambda east, north: east == north == 0) == ["249999 (plain 249999)"]
    assert halos_of(lambda east, north: east % 2 or north % 2) == ["62500 (plain 62500)"]
    assert halos_of(lambda east, north: east % 2 and north % 2) == []


run_tests(globals())
