#!/usr/bin/env python3
"""Runs the built program, $PROGRAM, with every chain limit that a project may set."""
import json
import os
import pathlib
import subprocess

EXAMPLE = pathlib.Path(__file__).parent.parent / "example" / "project.json"


def links_across(gap, limit):
    """The links between two ruins that have `gap` unwalked squares between them."""
    project = json.loads(EXAMPLE.read_text("utf-8"))
    project["styles"] = []
    project["criteria"].update(neighbors="edges", max_gap_squares=limit)
    pathlib.Path("project.json").write_text(json.dumps(project))
    pathlib.Path("squares.csv").write_text(f"east,north,visibility,walls\n0,0,90,2\n{gap + 1},0,90,2\n")
    command = [os.environ["PROGRAM"], "--json", "project.json", "squares.csv"]
    return json.loads(subprocess.run(command, check=True, stdout=subprocess.PIPE).stdout)["links"]


for limit in range(1, 101):
    squares = [{"east": east, "north": 0, "reason": "unwalked"} for east in range(1, limit + 1)]
    assert links_across(limit, limit) == [{"sites": [1, 2], "fewest_squares": limit, "squares": squares}], limit
    assert links_across(limit + 1, limit) == [], limit
