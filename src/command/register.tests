// The command with --register. The tests that update a register are in sites.tests.
import server/scenarios { run_command, write_file }
import ../main { example_report, printed, refused, run_designate, sheet_of, with_example }

test "--register puts a site's code after its number" with scenarios {
  stdout = example_report
    .replace("Cluster 2:", "Cluster 2 (S7):")
    .replace("Sites 1 and 2 ", "Sites 1 and 2 (S7) ")
  expect run_designate(register: "code,name,east,north\nS3,,1,2\nS7,Cerro,5,1\nS8,,5,1\n")
    == printed(stdout)

  report = run_designate(register: "code,name,east,north\nS3,,2,1\n").stdout
  expect report.contains("Sites 1 (S3) and 2 could")
  expect run_designate(register: "code,name,east,north\n").stdout == example_report
}

test "a register that's empty or unreadable stops the report" with scenarios {
  expect run_designate(register: "") == refused(1, "register.csv: line 1: the register is empty")
  with_example(() => {
    expect run_command("--register x project.json squares.csv")
      == refused(2, "x: no such file or folder")
  })
}

test "a mistake in the register names its file and line, and nothing is printed" with scenarios {
  options = each("--sites", "--json", "")
  expect run_designate(options, register: "code,name,east,north\nS1,,1,1\nS2,,5,1\nS1,,9,9\n")
    == refused(1, "register.csv: line 4: S1 is listed twice")

  ditto_marks = "code,name,east,north\nS1,Pampa,1,1\nS2,\",5,1\nS3,\",9,9\n"
  message = "register.csv: line 3: a cell can't have a line break. Look for a stray quotation mark"
  expect run_designate(options, register: ditto_marks) == refused(1, message)
}

test "a blank coordinate in the register isn't a whole number" with scenarios {
  squares = sheet_of(["0,0,90,2,0,0,0,0,0"])
  expect run_designate(squares: squares, register: "code,name,east,north\nS1,Pampa,,0\n")
    == refused(1, `register.csv: line 2: "east" has to be a whole number`)
}

test "a malformed row of the register is refused at the line where it begins" with scenarios {
  squares = sheet_of(["0,0,90,2,0,0,0,0,0"])
  register = "code,name,east,north\nS1,\"Huaca\nalta\" north,0,0\n"
  expect run_designate(squares: squares, register: register)
    == refused(1, "register.csv: line 2: there's text after a cell's closing quote")
}

test "a second register is refused, so that the first one's codes aren't lost" with scenarios {
  with_example(() => {
    write_file("other.csv", "code,name,east,north\nS1,,9,9\n")
    write_file("register.csv", "code,name,east,north\n")
    options = "--sites --register other.csv --register register.csv"
    expect run_command("{options} project.json squares.csv")
      == refused(2, "--register was given twice (see --help)")
  })
}
