#!/usr/bin/env python3
"""Tries daily.sh on folders that share a register by a symbolic or a hard link.

No code may go to two sites.
"""
import itertools
import os

from daily_folder import NO_CODES, A, B, Folder
from runner import run_tests


def by_a_relative_link(target, name):
    name.symlink_to(os.path.relpath(target, name.parent))


def by_way_of(first, second):
    def link(target, name):
        between = name.with_name("between.csv")
        first(target, between)
        second(between, name)

    return link


def share(link, has_a_master, has_codes, order):
    folders = [Folder(A), Folder(A, B)]
    if has_codes:
        folders[0].succeeds()

    shared = folders[0].register
    if has_a_master:
        shared = shared.rename(folders[0].path / "master.csv")
        link(shared, folders[0].register)
    folders[1].register.unlink()
    link(shared, folders[1].register)

    for folder in folders[::order]:
        if folder.register.is_symlink() or folder.register.stat().st_nlink > 1:
            assert "Keep one register in one folder" in folder.refuses()
        else:
            assert folder.succeeds() == {"S1": A}
        assert folders[0].register.samefile(folders[1].register), "the register has split in two"


def test_no_kind_of_link_splits_a_register():
    links = [os.symlink, os.link, by_a_relative_link, by_way_of(os.symlink, os.symlink), by_way_of(os.link, os.symlink)]
    for case in itertools.product(links, [True, False], [True, False], [1, -1]):
        share(*case)


def test_a_link_to_a_master_register_is_refused():
    master = Folder().register
    for folder in Folder(A), Folder(A, B):
        folder.register.unlink()
        folder.register.symlink_to(master)
        assert "Keep one register in one folder" in folder.refuses()
    assert master.read_text() == NO_CODES


def test_a_link_to_nothing_is_refused_as_a_link():
    folder = Folder(A)
    folder.register.unlink()
    folder.register.symlink_to("missing.csv")
    assert "Keep one register in one folder" in folder.refuses()
    assert folder.register.is_symlink()


def test_a_link_to_the_whole_folder_is_still_one_folder():
    folder = Folder(A)
    shortcut = folder.path.with_name("shortcut")
    shortcut.symlink_to(folder.path)
    folder.path = shortcut
    assert folder.succeeds() == {"S1": A}


run_tests(globals())
