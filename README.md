# Survey Site Designation

Decides which clusters of surface finds meet an archaeological survey's definition of a site. It
adjusts each grid square's pottery density for ground visibility, joins neighboring squares, and
classes each cluster as a site, a scatter or isolated finds. It lists the periods that the pottery
supports, and the unwalked squares that could extend or join sites. It's a library, with a small
command.

## Running it

    stet release -o out/designate
    out/designate example/project.json example/squares.csv
    out/designate --json example/project.json example/squares.csv

The first report is in [example/report.txt](example/report.txt). The JSON also has each square's
counts and adjusted density. The exit code is 1 for a mistake in a file or if site codes run out, 2
for a wrong option or a file that can't be read as UTF-8, and 3 if output was lost. A closed pipe
ends it with 141.

### The project
[example/project.json](example/project.json) gives the side of a square in whole metres (up to
100,000), the periods, the pottery styles and the criteria. Years BCE are negative. Periods can't
overlap, though one may end in the year that the next begins. A style with no `years`, such as plain
sherds, dates nothing.

| Criterion | Meaning |
|-|-|
| `neighbors` | `edges`, or `edges_and_corners` |
| `core_density` | Sherds per hectare of visible ground that make a square *core*. Any wall does too. Other squares with finds are *thin*. |
| `min_visibility` | Below this percentage, or at 0, a square that isn't core is *obscured*, and is listed along with unwalked ones. |
| `site_min_squares`, `site_min_sherds` | A core cluster with both of these is a site. |
| `site_min_walls` | So is one with this many walls. Leave it out if walls alone don't make a site. |
| `scatter_min_finds` | Any other cluster with this many sherds plus walls is a scatter. The rest are isolated finds. |
| `period_min_sherds` | It takes this many *diagnostic* sherds, of styles wholly within a period, to confirm it. Fewer, or *ambiguous* ones whose style runs past it, make it possible. |
| `max_gap_squares` | The longest chain of unwalked or obscured squares that's reported as able to join two sites, from 1 to 100. |

Core squares join their core neighbors, and thin squares join thin ones. Only `core_density` uses
adjusted numbers. The other criteria use raw counts. A square with a visibility of 0 has no density,
which is `unknown` in the text and `null` in the JSON.

A core square is *doubtful* if it has no walls, and its sherds would fall short of `core_density` had
its visibility been `min_visibility`. It stays core, and its cluster lists it in a `Doubtful` row. A
`Warning` follows if, without those squares, a site would be no site, or several. In the JSON and
in the library, each cluster has `doubtful`, and the count `sites_without_doubtful`, which is 0 if it
isn't a site.

When two sites could be joined by "as few as" so many squares, that counts only chains that avoid
other sites. Fewer may join them by way of a third.

Keep `max_gap_squares` small. At 100, each site in open, unwalked ground takes about 5 MB of memory,
and 100 sites within reach of each other can make a report of over 300 MB.

### The squares
[example/squares.csv](example/squares.csv) has a row for each square. Its columns are `east` and
`north` (counted in squares, not metres), `visibility` (a whole percentage), `walls`, one for each
style, and `notes` if you like. Coordinates and a square's counts can be up to a billion.

A square is unwalked if it has no row, or if its visibility and counts are all blank. Write 0 where
you looked and found nothing. A partly blank row, an unknown column or a repeated square is refused.

A row is also refused if any one cell holds both a line break and four or more commas, since a
quotation mark, such as a ditto mark, may have taken in other rows. If `notes` is the second, third
or fourth column, so is a note of several lines whose last has just one comma for each column before
`notes`, as that line is then a whole row. To have a real note accepted, put it on one line, or use
semicolons for its commas.

## Halos
    out/designate --halos example/project.json example/squares.csv

A site's *halo* is the thin clusters that touch it and no other site, whether they're scatters or
isolated finds. A cluster touches a site if one of its squares is a neighbor of one of the site's, by
the project's `neighbors`. The whole cluster counts, however far it trails away.

With `--halos`, a cluster in a halo has no section of its own in the text report. Instead, the site's
section ends with the halo's squares, in the grid's order, their raw sherds, and its gaps:

      Halo       (1,2) (2,2)
      In halo    6 (Chimú 1, plain 5)
      Halo gaps  unwalked (3,1) (0,3) (1,3); obscured (2,3)

The *gaps* are the unwalked and obscured squares that the halo's clusters list in the plain report,
even if the site lists them too. Each comes once, in the grid's order within its kind. A kind with no
squares is left out, and so is the row if there are none.

A site with no halo has none of these rows. The rest of the report is the same, so the opening lines
still count every cluster, and cluster numbers may skip. The option works with `--register`, and
exits with 2 if it's used with `--json` or `--sites`.

- **A thin cluster that touches two or more sites is in no halo,** and keeps its own section, so that
  its sherds are reported only once. Look for those sections when you fill in the sites' forms.
- To see a halo's periods, leave the option out.

## The site register
Cluster numbers shift as you walk, so write a site's *code* on its bags and forms. Each code, from
`S1` to `S999999999`, is tied for good to one square, its *datum*. A site's code is the lowest whose
datum is among its squares, and any others there are merged into it for as long as they share a site.

- `--register FILE` reads a register, and never writes it. The text then says `Cluster 2 (S7): site`,
  and each cluster in the JSON ends with `code`, which is `null` unless it's a registered site.
- `--sites` prints the updated register in place of the report, and can't be used with `--json`. Only
  it issues codes. Each site with no datum gets the next after the register's highest, in cluster
  order. Its datum is its square with most walls, then most raw sherds, then first in the grid's
  order. With no `--register`, it starts from `S1`.

### A safe daily routine
Once for the whole project, make a register with no codes. This refuses to replace one that's there.

```sh
(set -C; echo code,name,east,north > register.csv)
```

Each day, after adding the new squares, run [daily.sh](daily.sh) in the folder that has
`project.json`, `squares.csv` and `register.csv`. It uses the `out/designate` that's beside it, so
from another folder, give the script's path. It updates the register, keeps a copy of the new one,
such as `register-20270108-183000.csv`, and writes `report.txt`.

```sh
sh daily.sh
```

- **Keep the dated copies in the folder, under their own names, and don't edit them.** They're the
  record of the codes that were issued, and after a run the newest has them all. If the register
  and the copies that had a code are all lost, the routine knows of it only if `report.txt` shows
  it, and may otherwise give it to other ground. Then rebuild the register from your bags and forms
  before you run it. So back up the whole folder.
- **Never print straight to the register.** With `> register.csv`, the shell empties it before it's
  read.
- Keep one register in one folder, and use a code only once it's in there. Two folders that are
  updated apart can give one code to different sites.
- Edit only the names, and close the spreadsheet before a run. Don't move a datum or delete a row,
  even one that's no longer a site.
- Names are printed exactly, so a spreadsheet may take one for a number, a date or a formula. Import
  that column as text, and save as CSV in UTF-8.

### If the routine refuses
It exits with 1, says why, and leaves the register, its copies and the report as they were.

- **The register lacks a code, or has moved its datum.** The message gives each code, its datum, and
  a copy that has it. Copy the newest dated copy over `register.csv`, and run the routine again.
  That loses names that were typed since, so to keep those, put just the listed rows right instead.
  If the copies disagree with each other, go by your bags, and move the wrong ones to another folder.
- **A code is only in `report.txt`.** The routine that this page used to give left its last run's
  codes out of its copies. Add a row for each, with one of that site's squares in the report as its
  datum.
- **Another run is under way.** Wait for it to end. A run holds the folder `register.lock`, which is
  left behind if it's killed. Once you're sure that none is running, remove that with
  `rm -r register.lock`, and run the routine again. If it then says that the register lacks a code,
  the killed run had just saved its copy, so restore that as above.
- **The register is a symbolic link, or has another hard link.** Choose one folder, put the real
  file there with all the dated copies, and remove its other names. Run the routine only there.
- **The register is missing, or it or a copy can't be read.** Mend the line that's named, or restore
  the register as above. Move a damaged copy to another folder only once you're sure that the
  register has its codes.

### Its columns
| Column | Meaning |
|-|-|
| `code`, `name` | There's a row for each code ever issued, in rising order. The name is your own text. |
| `east`, `north` | The datum. |
| `status` | `site`, or `merged into S2`. Outside every site, it's the first that fits the datum of `unwalked`, `obscured`, `scatter`, `isolated finds` and `empty`. |
| `cluster` | Today's number for the cluster that holds the datum, if one does. |
| `area`, `walls`, `sherds` | Square metres and raw counts. These and the rest are blank unless the status is `site`. |
| `confirmed`, `possible` | Its periods. |
| `unresolved` | How many unwalked and obscured squares it lists. |
| `could_join` | The codes of the sites that it's linked to. |
| `sites_without_doubtful` | How many sites it would be without its doubtful squares. |

Only the first four are needed, and the others are worked out afresh. Rows and columns may come in
any order, and blank rows are skipped. A missing or unknown column, a bad or repeated code, a datum
that isn't a valid square, or a cell with a line break is refused, with the line where its row begins.

## Using the library
In your own Stet project, run `stet add DIR survey/site_designation`, where DIR is this folder.
[site_designation.stet](site_designation.stet) has all that you can then import.

```stet
import survey/site_designation { Project, Square, Survey, Walked, designate }

pub fn count_sites(project_json: Str) -> Int {
  var survey = Survey(Project.from_json(project_json))

  // The sherds are in the order of the project's styles.
  square = Square { east: 5, north: 1 }
  survey.record(Walked { square, visibility: 70, walls: 3, sherds: [0, 0, 9, 1, 2] })

  designate(survey).clusters.count(cluster => cluster.class == :site)
}
```

`read_survey` builds a survey from CSV, and `render_text` and `render_json` write the reports. A
`Cluster` (src/cluster.stet) has its squares, totals, periods, doubtful squares and unresolved
neighbors, and a `Link` (src/links.stet) has the squares that could join two sites.
`render_text(found, survey, with_halos: true)` writes the report that `--halos` prints.

`read_register` reads a `Register`, which both reports take as an optional third argument.
`render_sites` writes the updated register, or starts one from `Register {}`. To have the codes as
data, `register.updated(clusters)` issues the new ones, and `register.site_codes(clusters)` gives
each cluster's.

## What's proved
These rules hold for any survey and register, once they've been read. Reading the files, and printing
the text report and the register, are only tested. Nor is it proved that the program always finishes
without a panic, or how long it takes.

Squares:
- A new survey has the project that it was given, and no squares.
- A survey accepts a square exactly when it's new and in range, has a count for each style and at
  most a billion sherds, and has no sherds if its visibility is 0. It's stored as it was given, and a
  refusal changes nothing.
- A square has an adjusted density just when some of its ground was seen, and it's the exact one,
  rounded down. Poorer visibility, if it's still above 0, never lowers it.

Clusters:
- No square is in two clusters. Every square with finds is in one, just as it was recorded.
- A cluster's counts are the sums of its squares' counts. The clusters add up to the whole survey,
  for walls and for each style.
- Each cluster is in one piece and is all core or all thin, judged by the exact density. No two of
  the same kind touch.
- A cluster is a site, a scatter or isolated finds exactly when the criteria above say so.
- Each cluster lists all its doubtful squares, and no others. A site's `sites_without_doubtful` is
  the number of sites that its other squares would make on their own. Any other cluster's is 0.
- Finding more never costs a site. Its squares are still in one site if every core square keeps at
  least its sherds and walls, at the same or a poorer visibility, whatever turns up elsewhere. A
  clearer second look can still cost a site, since it may lower a density.

Periods:
- Each cluster lists all the periods that its dated sherds could be from, and no others, with the
  right numbers of diagnostic and ambiguous sherds.
- A period is confirmed exactly when it has enough diagnostic sherds. Styles that span several
  periods never confirm one.

Unwalked and obscured ground:
- Each cluster lists all such squares in or beside it, and no others.
- If a chain of them within `max_gap_squares` could join two sites, the sites have one *link*. It
  lists the squares of all such chains, and no others, and gives the length of the shortest. A chain
  may double back, or cross a core cluster that isn't a site. One that crosses a third site doesn't
  count.

Halos:
- A cluster is in a site's halo exactly when it's thin, and touches that site and no other. Only
  sites have halos, and no halo is empty.
- No cluster is in two halos, or twice in one.
- A halo has just its clusters' squares, and the sums of their sherds for each style.
- A halo's gaps are all the unwalked and obscured squares that its clusters list, and no others.

The register:
- A site's code is the lowest whose datum is among its squares. Only sites have codes.
- An update keeps every code, with its name and datum. It adds a code for each site that has no
  datum, and no others. New codes count on from the highest in cluster order, and have a blank name
  and the datum described above. The update fails just when they would pass `S999999999`.
- A second update for the same clusters changes nothing.
- The rows that are worked out for `--sites` have each code of the updated register once, in rising
  order, with its name, datum, status and cluster. Each site has exactly one `site` row, with its own
  figures, and the codes of just the sites that it's linked to.

The JSON report:
- It's valid JSON that holds every cluster and link, with the right classes, counts, periods, squares,
  doubtful squares, areas and densities.
- With a register, each cluster has its own code or `null`. Without one, it has no `code`.

The library:
- Its six functions give the same answers and refusals as the code that the command is built on. That
  the command passes that code the right files and options is only tested.

## What's only tested
- Reading the project and the sheet, and so that no row is lost inside another's note.
- Writing the text report, with its warnings and codes, and the names of the JSON's fields and cases.
- Reading and writing the register's CSV, and so that a printed register is accepted back unchanged.
  A script keeps a register of 62,500 sites.
- The daily routine, and so that it never gives an issued code to other ground. Scripts run it
  through generated seasons of restored and edited registers, with linked registers, and with a
  second run or a kill before each of its commands. They don't try a power cut.
- That a report with `--halos` still shows every sherd and wall once, and every unwalked and obscured
  square of the plain report, and only adds the halos' rows and drops their own sections. So it's
  only tested that a site's other rows and code are unchanged.
- That the command prints the report for the files that it was given, and its exit codes. Scripts
  run it on a valley of 250,000 squares, and with every chain limit from 1 to 100.
- That another project can use the library. A script adds it to a new one, runs the example above,
  and compares its reports with the command's.
- That the order of the rows doesn't matter.
- How clusters are numbered, that reports list squares in the grid's order, and that no list of
  unwalked, obscured or doubtful squares, or of linked codes, has one twice.

The claims could themselves be wrong, so clusters, doubtful squares, links, halos, periods and
registers are also compared with slow models, on generated valleys, chronologies and seasons.

## What's checked as it runs
A project's ranges, that its names are distinct and that its periods don't overlap are checked
whenever one is made or read. So is that a register's names have no line break, and that its datums
are in range. Arithmetic is checked for overflow, and indexes for their range.
