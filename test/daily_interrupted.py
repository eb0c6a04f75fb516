#!/usr/bin/env python3
"""Interrupts daily.sh before each of its commands, with a second run, a signal or an edit.

Whatever happens, a code that anyone could have read stays with its ground, and README.md's advice
gets the routine going again.
"""
import itertools
import os
import re
import shutil
import signal

from daily_folder import NO_CODES, A, B, Folder, datums_in
from runner import run_tests

OLD = (0, 5)


def codes_on_show(folder):
    shown = {pair for file in [folder.register, *folder.copies()] for pair in datums_in(file).items()}
    sites = re.findall(r"\((S\d+)\): site\n  Squares +\((-?\d+),(-?\d+)\)", folder.report.read_text("utf-8"))
    return shown | {(code, (int(east), int(north))) for code, east, north in sites}


def go_on_after_a_kill(folder):
    shutil.rmtree(folder.path / "register.lock", ignore_errors=True)
    if datums_in(folder.copies()[-1]) != datums_in(folder.register):
        assert "S2 at " in folder.refuses()
        folder.restore()


def another_run(folder, run, has_begun):
    if has_begun:
        # A refused run mustn't let the next one in.
        assert all("Another run is under way" in folder.refuses() for _ in range(2))
    else:
        folder.succeeds()
    assert run.finish() == 0


def a_kill(folder, run, has_begun):
    run.kill()
    if has_begun:
        assert "rm -r register.lock" in folder.refuses()


def a_request_to_stop(folder, run, has_begun):
    is_tidying = run.next.startswith("rm")
    os.killpg(run.process.pid, signal.SIGTERM)
    run.next = run.asked.readline()
    assert run.finish() != 0
    assert is_tidying or not (folder.path / "register.lock").exists()


def being_taken_for_dead(folder, run, has_begun):
    shown = codes_on_show(folder)
    go_on_after_a_kill(folder)
    folder.succeeds()
    assert shown <= codes_on_show(folder)
    before = folder.state()
    run.finish()
    assert not has_begun or folder.state() == before


def a_stale_spreadsheet(folder, run, has_begun):
    folder.register.write_text(NO_CODES)
    run.finish()
    if not datums_in(folder.register):
        assert "S1 at (0,5)" in folder.refuses()
        folder.restore()


def interrupt(how, steps):
    """Returns false if the run ended first."""
    folder = Folder(OLD)
    folder.succeeds()
    folder.walk(A)
    with folder.held_run() as run:
        for _ in range(steps):
            run.step()
        if not run.next:
            return False

        shown = codes_on_show(folder)
        folder.walk(B)
        how(folder, run, steps > 0)

    shown |= codes_on_show(folder)
    go_on_after_a_kill(folder)
    issued = folder.succeeds()
    assert shown <= issued.items(), f"{how.__name__} after {steps} steps moved a code"
    assert sorted(issued.values()) == sorted([OLD, A, B])
    return True


def test_no_interruption_moves_a_code():
    for how in another_run, a_kill, a_request_to_stop, being_taken_for_dead, a_stale_spreadsheet:
        last = next(steps for steps in itertools.count() if not interrupt(how, steps))
        assert last > 10, "the run's commands weren't held"


def test_a_second_run_is_refused_while_the_first_is_under_way():
    folder = Folder(A)
    with open(folder.sheet, "a") as sheet:
        sheet.writelines(f"{east},{north},90,0,0,0,0,0,1\n" for east in range(500) for north in range(10, 510))

    with folder.held_run() as first:
        while not first.next.startswith("mv"):
            first.step()
        folder.walk(B)
        assert "Another run is under way" in folder.refuses()
        assert first.finish() == 0

    assert datums_in(folder.register) == {"S1": A}
    assert folder.succeeds() == {"S1": A, "S2": B}


run_tests(globals())
