#!/usr/bin/env python3
"""Tries daily.sh on the slips that a crew could make."""
import subprocess

from daily_folder import NO_CODES, A, B, Folder, datums_in

# Folders that were kept this way are still in use. Its copies are of the register before each run.
OLDER_ROUTINE = """
out/designate --sites --register register.csv project.json squares.csv > register.new &&
  cp register.csv "register-$1.csv" &&
  mv register.new register.csv &&
  out/designate --register register.csv project.json squares.csv > report.txt
"""


def run_older_routine(folder, time):
    subprocess.run(["sh", "-c", OLDER_ROUTINE, "sh", time], cwd=folder.path, check=True)


def the_newest_copy_restores_every_code():
    folder = Folder(A)
    folder.succeeds()
    folder.walk(B)
    folder.register.write_text("")
    folder.restore()
    assert folder.succeeds() == {"S1": A, "S2": B}


def saving_names_over_a_newer_register_is_refused():
    folder = Folder((0, 5))
    folder.succeeds()
    in_the_spreadsheet = folder.register.read_text().replace("S1,,", "S1,Cerro,")
    folder.walk(A)
    folder.succeeds()
    folder.register.write_text(in_the_spreadsheet)
    folder.walk(B)
    assert "S2 at (9,0)" in folder.refuses()

    # Putting the row back keeps the name too.
    folder.register.write_text(in_the_spreadsheet + "S2,,9,0,,,,,,,,,,\n")
    assert folder.succeeds() == {"S1": (0, 5), "S2": A, "S3": B}
    assert "S1,Cerro," in folder.register.read_text()


def a_folder_from_the_older_routine_is_accepted():
    folder = Folder(A)
    run_older_routine(folder, "20260101-180000")
    folder.register.write_bytes(b'\xef\xbb\xbfnorth, east,name,code\r\n0, 9,"Cerro, alto",S1 \r\n')
    folder.walk(B)
    run_older_routine(folder, "20260102-180000")

    # It left these behind if it was stopped.
    (folder.path / "register-20260103-180000.csv").touch()
    (folder.path / "register.new").touch()
    folder.walk((5, -5))
    assert folder.succeeds() == {"S1": A, "S2": B, "S3": (5, -5)}


def the_older_routines_last_codes_are_known_from_its_report():
    folder = Folder(A)
    run_older_routine(folder, "20260101-180000")
    folder.walk(B)
    folder.restore()
    assert "S1, which is in report.txt" in folder.refuses()
    folder.register.write_text(NO_CODES + "S1,,0,0\n")
    assert "S1, which is in report.txt" in folder.refuses()
    folder.register.write_text(NO_CODES + "S1,,9,0\n")
    assert folder.succeeds() == {"S1": A, "S2": B}


def a_damaged_copy_is_refused_until_it_is_moved_away():
    folder = Folder(A)
    folder.succeeds()
    [copy] = folder.copies()
    copy.write_text("code,name,east,north\nS1,,9")
    assert f"{copy.name} can't be read" in folder.refuses()
    copy.rename(folder.path / "damaged.csv")
    assert folder.succeeds() == {"S1": A}


def a_link_to_a_master_register_is_refused():
    master = Folder().register
    for folder in Folder(A), Folder(A, B):
        folder.register.unlink()
        folder.register.symlink_to(master)
        assert "Keep one register in one folder" in folder.refuses()
    assert master.read_text() == NO_CODES


def a_second_run_is_refused_while_the_first_is_under_way():
    folder = Folder(A)
    with open(folder.sheet, "a") as sheet:
        sheet.writelines(f"{east},{north},90,0,0,0,0,0,1\n" for east in range(500) for north in range(10, 510))

    with folder.held_run() as first:
        while not first.next.startswith("mv"):
            first.step()
        folder.walk(B)
        assert "Another run is under way" in folder.refuses()
        assert first.finish() == 0

    assert datums_in(folder.register) == {"S1": A}
    assert folder.succeeds() == {"S1": A, "S2": B}


def a_users_cdpath_does_not_get_into_the_register():
    folder = Folder(A)
    folder.environment["CDPATH"] = str(folder.path)
    assert folder.succeeds() == {"S1": A}


the_newest_copy_restores_every_code()
saving_names_over_a_newer_register_is_refused()
a_folder_from_the_older_routine_is_accepted()
the_older_routines_last_codes_are_known_from_its_report()
a_damaged_copy_is_refused_until_it_is_moved_away()
a_link_to_a_master_register_is_refused()
a_second_run_is_refused_while_the_first_is_under_way()
a_users_cdpath_does_not_get_into_the_register()
