// Helpers that run the real main on a simulated machine. The tests are in command/, which has a
// file for each option. Most make a sheet with `sheet_of`, pass it to `run_designate`, and compare
// the result with `printed` or `refused`.
import server/scenarios { CommandResult, read_file, run_command, write_file }

const project_file: [u8] = embed "../example/project.json"
const squares_file: [u8] = embed "../example/squares.csv"
const report_file: [u8] = embed "../example/report.txt"

pub const example_project: Text = project_file.utf8_lossy()
pub const example_squares: Text = squares_file.utf8_lossy()
pub const example_report: Text = report_file.utf8_lossy()

// The example's project, but squares that share only a corner aren't neighbors.
pub const edges_project: Text = example_project.replace("edges_and_corners", "edges")

pub const sheet_header = "east,north,visibility,walls,Gallinazo,Wari,Chimú,Inca,plain"

// A sheet with these rows, in which the other squares of `empty` were walked and had no finds. Each
// word of `empty` is a square, such as `-1,2`, or a block of them, such as `0..=7,0..=4`.
pub fn sheet_of(rows: [Text], empty: Str = "") -> Text {
  var lines: List<Text> = [sheet_header]
  lines.extend(rows)
  for block in empty.words() {
    (easts, some(norths)) = block.cut(',') else panic("a square has two coordinates")
    for north in coordinates(norths) {
      for east in coordinates(easts) {
        if rows.any(row => row.starts_with("{east},{north},")) { continue }
        lines.push("{east},{north},90,0,0,0,0,0,0")
      }
    }
  }

  lines.join("\n") + "\n"
}

fn coordinates(span: Str) -> List<Int> {
  ends = span.split_text("..=").map(end => end.to_int() else panic("a coordinate is a number"))
  List.filled_by(ends[ends.size - 1] - ends[0] + 1, step => ends[0] + step)
}

// Runs the command on the example, or on the files that are given in its place. If there's a
// register, it's passed with --register, and has to be left as it was.
pub fn run_designate(
  options: Str = "",
  project: Str = example_project,
  squares: Str = example_squares,
  register: Str? = none,
) -> CommandResult {
  var outcome = CommandResult {}
  with_example(() => {
    write_file("project.json", project)
    write_file("squares.csv", squares)
    if register is some(text) { write_file("register.csv", text) }

    register_option = if register is none { "" } else { "--register register.csv" }
    outcome = run_command("{options} {register_option} project.json squares.csv")
    expect read_file("register.csv") == register
  })

  outcome
}

// A machine that has the example's files, for a test that writes its own command line.
pub fn with_example(scene: fn()) {
  scenarios.run(main, autostart: false, () => {
    write_file("project.json", example_project)
    write_file("squares.csv", example_squares)
    scene()
  })
}

pub fn printed(stdout: Str) -> CommandResult { CommandResult { stdout } }

pub fn refused(exit_code: u8, message: Str) -> CommandResult {
  CommandResult { exit_code, stderr: "designate: {message}\n" }
}
