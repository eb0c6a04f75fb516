// The command with --help.
import server/scenarios { run_command }
import ../main { printed, with_example }

test "--help describes each option" with scenarios {
  stdout = """
    usage: designate [options] PROJECT SQUARES
    Decides which clusters of surface finds are sites.
      PROJECT          the criteria, periods and styles, as JSON
      SQUARES          the counts for each square, as CSV
      --json           print JSON in place of text
      --register FILE  read the sites' codes from this CSV file, which is never written
      --sites          print the updated register in place of the report, or start one
      --halos          show the thin clusters that touch just one site in that site's section
      -h, --help

    """
  with_example(() => { expect run_command("--help") == printed(stdout) })
}
