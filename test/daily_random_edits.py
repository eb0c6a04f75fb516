#!/usr/bin/env python3
"""Runs daily.sh day after day, with random changes to the register and the clock in between.

The crew writes each code on its bags as soon as it's issued. A run has to succeed just when the
register agrees with the bags, and to name each code that doesn't.
"""
import csv
import random
import re

from daily_folder import Folder, datums_in, rows_in

NAMES = ["", "Cerro", 'Huaca "alta", 2', "S1,9,0", ",0,0,unwalked,,,", "Chimú \\", "\0\t"]


def save(rng, folder, rows):
    """Writes the register as a spreadsheet might."""
    columns = rng.sample(["code", "name", "east", "north"], 4)
    with open(folder.register, "w", encoding=rng.choice(["utf-8", "utf-8-sig"]), newline="") as file:
        quoting = rng.choice([csv.QUOTE_MINIMAL, csv.QUOTE_ALL])
        writer = csv.DictWriter(file, columns, extrasaction="ignore", quoting=quoting)
        writer.writeheader()
        writer.writerows(rng.sample(rows, len(rows)))


def meddle(rng, folder, earlier_registers):
    rows = rows_in(folder.register)
    slip = rng.choice(["rename", "restore", "save an old one", "delete", "move", "swap", "empty"])
    if slip == "restore":
        folder.register.write_bytes(rng.choice(folder.copies()).read_bytes())
    elif slip == "save an old one":
        save(rng, folder, rng.choice(earlier_registers))
    elif slip == "empty":
        folder.register.write_text("")
    elif rows:
        row, other = rng.choice(rows), rng.choice(rows)
        if slip == "rename":
            row["name"] = rng.choice(NAMES)
        elif slip == "delete":
            rows.remove(row)
        elif slip == "move":
            row[rng.choice(["east", "north"])] = rng.randint(-12, 12)
        else:
            row["code"], other["code"] = other["code"], row["code"]
        save(rng, folder, rows)


def season(seed):
    rng = random.Random(seed)
    folder = Folder()
    unwalked = rng.sample([(east, north) for east in range(-6, 6) for north in range(-6, 6)], 40)
    bags, earlier_registers = {}, [[]]
    for day in range(10):
        # The clock often repeats a time, or goes back.
        clock = folder.tools / "date"
        clock.write_text(f"#!/bin/sh\necho 2027010{rng.randint(1, 3)}{rng.choice(['000008', '235959'])}\n")
        clock.chmod(0o755)

        folder.walk(*(unwalked.pop() for _ in range(rng.randint(0, 4))))
        for _ in range(rng.randint(0, 2) if day else 0):
            meddle(rng, folder, earlier_registers)

        lost = {code for code, _ in bags.items() - datums_in(folder.register).items()}
        if lost or not folder.register.read_bytes():
            named = set(re.findall(r"\bS\d+\b", folder.refuses()))
            assert named == lost, f"seed {seed}: {named} were named, and not {lost}"
            folder.restore()

        names = {row["code"]: row["name"] for row in rows_in(folder.register)}
        copies = {copy: copy.read_bytes() for copy in folder.copies()}
        issued = folder.succeeds()
        assert bags.items() <= issued.items(), f"seed {seed}: a code went to other ground"
        assert datums_in(folder.copies()[-1]) == issued, f"seed {seed}: the newest copy lacks a code"
        assert all(copy.read_bytes() == old for copy, old in copies.items()), f"seed {seed}: a copy changed"
        assert names.items() <= {row["code"]: row["name"] for row in rows_in(folder.register)}.items()
        bags = issued
        earlier_registers.append(rows_in(folder.register))


for seed in range(20):
    season(seed)
