#!/usr/bin/env python3
"""Tries daily.sh on the slips that a crew could make."""
import subprocess

from daily_folder import NO_CODES, A, B, Folder, datums_in
from runner import run_tests

# Before there was a daily.sh, crews pasted these lines into a shell, and their folders are still in
# use. The register is copied before it's updated, so the last run's codes are in no copy.
PASTED_LINES = """
out/designate --sites --register register.csv project.json squares.csv > register.new &&
  cp register.csv "register-$1.csv" &&
  mv register.new register.csv &&
  out/designate --register register.csv project.json squares.csv > report.txt
"""


def run_pasted_lines(folder, time):
    subprocess.run(["sh", "-c", PASTED_LINES, "sh", time], cwd=folder.path, check=True)


def test_the_newest_copy_restores_every_code():
    folder = Folder(A)
    folder.succeeds()
    folder.walk(B)
    folder.register.write_text("")
    folder.restore()
    assert folder.succeeds() == {"S1": A, "S2": B}


def test_saving_names_over_a_newer_register_is_refused():
    folder = Folder((0, 5))
    folder.succeeds()
    in_the_spreadsheet = folder.register.read_text().replace("S1,,", "S1,Cerro,")
    folder.walk(A)
    folder.succeeds()
    folder.register.write_text(in_the_spreadsheet)
    folder.walk(B)
    assert "S2 at (9,0)" in folder.refuses()

    # Putting the row back keeps the name too.
    folder.register.write_text(in_the_spreadsheet + "S2,,9,0,,,,,,,,,,\n")
    assert folder.succeeds() == {"S1": (0, 5), "S2": A, "S3": B}
    assert "S1,Cerro," in folder.register.read_text()


def test_a_folder_that_was_kept_with_the_pasted_lines_is_accepted():
    folder = Folder(A)
    run_pasted_lines(folder, "20260101-180000")
    folder.register.write_bytes(b'\xef\xbb\xbfnorth, east,name,code\r\n0, 9,"Cerro, alto",S1 \r\n')
    folder.walk(B)
    run_pasted_lines(folder, "20260102-180000")

    # The lines left these behind if they were stopped.
    (folder.path / "register-20260103-180000.csv").touch()
    (folder.path / "register.new").touch()
    folder.walk((5, -5))
    assert folder.succeeds() == {"S1": A, "S2": B, "S3": (5, -5)}


def test_a_code_that_is_in_no_copy_is_known_from_the_report():
    folder = Folder(A)
    run_pasted_lines(folder, "20260101-180000")
    folder.walk(B)
    folder.restore()
    assert "S1, which is in report.txt" in folder.refuses()
    folder.register.write_text(NO_CODES + "S1,,0,0\n")
    assert "S1, which is in report.txt" in folder.refuses()
    folder.register.write_text(NO_CODES + "S1,,9,0\n")
    assert folder.succeeds() == {"S1": A, "S2": B}


def test_each_lost_code_is_named_once_with_the_newest_file_that_has_it():
    folder = Folder(A)
    folder.succeeds()
    folder.succeeds()
    folder.walk(B)
    run_pasted_lines(folder, "20260101-180000")
    folder.register.write_text(NO_CODES)
    assert folder.refuses() == (
        "daily.sh: register.csv lacks these codes, or has moved their datums:\n"
        f"  S1 at (9,0), which is in {folder.copies()[-1].name}\n"
        "  S2, which is in report.txt\n"
        'Nothing was changed. See "If the routine refuses" in README.md.\n'
    )


def test_a_damaged_copy_is_refused_until_it_is_moved_away():
    folder = Folder(A)
    folder.succeeds()
    [copy] = folder.copies()
    copy.write_text("code,name,east,north\nS1,,9")
    assert f"{copy.name} can't be read" in folder.refuses()
    copy.rename(folder.path / "damaged.csv")
    assert folder.succeeds() == {"S1": A}


def test_a_users_cdpath_does_not_get_into_the_register():
    folder = Folder(A)
    folder.environment["CDPATH"] = str(folder.path)
    assert folder.succeeds() == {"S1": A}


run_tests(globals())
