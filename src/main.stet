// The command: reads a project and its sheet of squares, and prints their designation.
import cli
import io
import system
import ./designation { designate }
import ./json_report
import ./project { Project }
import ./register { Register }
import ./register_sheet
import ./sheet
import ./survey { Survey }
import ./text_report

// Decides which clusters of surface finds are sites.
data Options {
  project: cli.File,    // the criteria, periods and styles, as JSON
  squares: cli.File,    // the counts for each square, as CSV
  json: Bool,           // print JSON in place of text
  register: cli.File?,  // read the sites' codes from this CSV file, which is never written
  sites: Bool,          // print the updated register in place of the report, or start one
  halos: Bool,          // show the thin clusters that touch just one site in that site's section
}
  where not (halos and (json or sites)), "--halos can't be used with --json or --sites",
    not (sites and json), "--sites can't be used with --json"

Options is cli.Cli {
  project as "PROJECT", squares as "SQUARES", register as "--register FILE"
}

table Trouble | exit_code: u8 {
  invalid     | 1
  unreadable  | 2
  unwritten   | 3
}

type Failure { trouble: Trouble, message: Text }

fn read_text(file: cli.File) -> Text {
  io.read_text(file.path()) catch e { fail Failure { trouble: :unreadable, message: e.unquoted() } }
}

fn invalid(file: cli.File, reason: Str) -> Failure {
  Failure { trouble: :invalid, message: "{file.text()}: {reason}" }
}

fn load(options: Options) -> Survey {
  project_text = read_text(options.project)
  project = Project.from_json(project_text) catch e { fail invalid(options.project, "{e}") }

  sheet_text = read_text(options.squares)
  sheet.read_survey(sheet_text, project) catch e { fail invalid(options.squares, e.text()) }
}

fn load_register(options: Options) -> Register? {
  file = try options.register
  text = read_text(file)
  register_sheet.read_register(text) catch e { fail invalid(file, e.text()) }
}

fn run(options: Options) {
  survey = load(options)
  register = load_register(options)
  found = designate(survey)
  report = if options.sites {
    register_sheet.render(found, survey, register else Register {}) catch e {
      fail invalid(options.register else options.squares, e.text())
    }
  } else if options.json {
    json_report.render(found, survey, register)
  } else {
    text_report.render(found, survey, register, with_halos: options.halos)
  }

  io.with_stdout(add => add(report)) catch e {
    fail Failure { trouble: :unwritten, message: "the output is incomplete: {e.text()}" }
  }
}

fn main() -> u8 {
  // Were only the last of two registers read, the other's codes could be issued again.
  options = cli.read<Options>("designate", reject_repeats: true) catch e { return cli.report(e) }
  run(options) catch failure {
    return io.report(
      failure.trouble.exit_code,
      "designate: {system.unquoted_line(failure.message)}",
    )
  }

  0
}
