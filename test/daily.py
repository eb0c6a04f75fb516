#!/usr/bin/env python3
"""Tries daily.sh on the slips that a crew could make."""
from survey_folder import A, B, Folder


def the_newest_copy_restores_every_code():
    folder = Folder(A)
    folder.succeeds()
    folder.walk(B)
    folder.register.write_text("")
    folder.restore()
    assert folder.succeeds() == {"S1": A, "S2": B}


def saving_names_over_a_newer_register_is_refused():
    folder = Folder((0, 5))
    folder.succeeds()
    in_the_spreadsheet = folder.register.read_text().replace("S1,,", "S1,Cerro,")
    folder.walk(A)
    folder.succeeds()
    folder.register.write_text(in_the_spreadsheet)
    folder.walk(B)
    assert "S2 at (9,0)" in folder.refuses()

    # Putting the row back keeps the name too.
    folder.register.write_text(in_the_spreadsheet + "S2,,9,0,,,,,,,,,,\n")
    assert folder.succeeds() == {"S1": (0, 5), "S2": A, "S3": B}
    assert "S1,Cerro," in folder.register.read_text()


the_newest_copy_restores_every_code()
saving_names_over_a_newer_register_is_refused()
