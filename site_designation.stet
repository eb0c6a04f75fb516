// Decides which clusters of surface finds meet a survey's definition of a site.
//
// Start with `Project.from_json`. Build a survey with `read_survey`, or with `Survey(project)` and
// `Survey.record`, and pass it to `designate`. For codes that last, keep a `Register`: print it
// with `render_sites`, and read it back with `read_register`.

pub module

import ./src/cluster
import ./src/csv_checks
import ./src/dating
import ./src/designation
import ./src/grid
import ./src/json_report
import ./src/links
import ./src/project
import ./src/register
import ./src/register_sheet
import ./src/sheet
import ./src/survey
import ./src/text_report

// What a project decides.
pub type Project = project.Project
pub type Criteria = project.Criteria
pub type Neighbors = grid.Neighbors
pub type Period = dating.Period
pub type Style = dating.Style
pub type Years = dating.Years

// What its crews record.
pub type Survey = survey.Survey
pub type Walked = survey.Walked
pub type Square = grid.Square
pub type Refusal = survey.Refusal
pub type SheetError = csv_checks.SheetError

// The answer.
pub type Designation = designation.Designation
pub type Cluster = cluster.Cluster
pub type Class = cluster.Class
pub type Pottery = dating.Pottery
pub type PeriodSupport = dating.PeriodSupport
pub type Status = dating.Status
pub type Link = links.Link

// The sites' permanent codes.
pub type Register = register.Register
pub type Registered = register.Registered
pub type Code = register.Code
pub type Name = register.Name
pub type Datum = register.Datum
pub type OutOfCodes = register.OutOfCodes

// The numbers and lists that have rules of their own.
pub type Count = survey.Count
pub type GapWidth = project.GapWidth
pub type Metres = project.Metres
pub type Percent = project.Percent
pub type Positive = project.Positive
pub type Periods = project.Periods
pub type Styles = project.Styles

// The claims below say that a caller gets just what the command gets from the code in src/.

// Reads a CSV sheet that has a row for each square and a column for each style.
pub fn read_survey(text: Str, rules: Project) -> Survey fails SheetError {
  claim if sheet.read_survey(text, rules) returns recorded {
    succeeds and identical(result, recorded)
  }

  claim if sheet.read_survey(text, rules) fails SheetError(expected) {
    fails SheetError(given) and given == expected
  }

  sheet.read_survey(text, rules)
}

// Reads a CSV register, such as `render_sites` writes.
pub fn read_register(text: Str) -> Register fails SheetError {
  claim if register_sheet.read_register(text) returns issued {
    succeeds and identical(result, issued)
  }

  claim if register_sheet.read_register(text) fails SheetError(expected) {
    fails SheetError(given) and given == expected
  }

  register_sheet.read_register(text)
}

// Finds a survey's clusters, and the unwalked ground that could join its sites.
pub fn designate(recorded: Survey) -> Designation {
  claim identical(result, designation.designate(recorded))

  designation.designate(recorded)
}

// The report for people, in which `with_halos` does what --halos does. `found` has to be the
// designation of this very survey.
pub fn render_text(
  found: Designation,
  recorded: Survey,
  issued: Register? = none,
  with_halos: Bool = false,
) -> Text {
  claim result == text_report.render(found, recorded, issued, with_halos)

  text_report.render(found, recorded, issued, with_halos)
}

// The report for programs. `found` has to be the designation of this very survey.
pub fn render_json(found: Designation, recorded: Survey, issued: Register? = none) -> Text {
  claim result == json_report.render(found, recorded, issued)

  json_report.render(found, recorded, issued)
}

// The updated register as CSV, with a new code for each site that had none. To start one, pass
// `Register {}`. `found` has to be the designation of this very survey.
pub fn render_sites(found: Designation, recorded: Survey, issued: Register) -> Text
    fails OutOfCodes {
  claim if register_sheet.render(found, recorded, issued) returns text {
    succeeds and result == text
  }

  claim if register_sheet.render(found, recorded, issued) fails OutOfCodes(_) { fails }

  register_sheet.render(found, recorded, issued)
}
