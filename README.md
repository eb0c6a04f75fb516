# Survey Site Designation

This program is for archaeologists who walk a grid of squares, and count the pottery fragments
(*sherds*) and walls in each. It joins neighboring squares into *clusters*, and uses your project's
own criteria to class each cluster as a site, a scatter or isolated finds. It allows for ground that
was hard to see, and for pottery that can't be closely dated. You can run it as a command, or call it
as a Stet library.

## A first run
You need the Stet toolchain. From the top of this checkout, build the command and run it on the
example survey. The build takes a few minutes, since it also runs the proofs and the tests.

```sh
stet release -o out/designate
out/designate example/project.json example/squares.csv
```

The first file has the project's criteria, and the second has the counts for each square. Here are
the start and the end of [the report](example/report.txt):

```text
19 squares walked, with 51 sherds and 3 walls
2 sites, 1 scatter and 1 cluster of isolated finds

Cluster 1: site
  Squares    (1,1) (2,1)
  Area       800 m²
  Density    500 to 750 adjusted sherds per hectare (core)
  Walls      0
  Sherds     32 (Wari 5, Chimú 8, plain 19)
  Confirmed  Middle Horizon (5 diagnostic, 8 ambiguous)
  Possible   Late Intermediate (0 diagnostic, 8 ambiguous)
  Possible   Late Horizon (0 diagnostic, 8 ambiguous)
  Unwalked   (3,1)
  Obscured   (3,0)

...

Sites 1 and 2 could be joined by as few as 2 squares
  Unwalked   (3,1) (4,1)
  Obscured   (3,0)
```

- Cluster 1 has two squares, each written as (east,north).
- A square's density is its sherds per hectare of the ground that could be seen. Both squares reach
  this project's 250, so they're *core*. A square whose pottery falls short of that, and which has no
  wall, is *thin*.
- The cluster is a site because this project asks for two core squares and 30 sherds, or for two
  walls. `Walls` and `Sherds` are the raw counts.
- The Middle Horizon is confirmed by the five Wari sherds. They're *diagnostic*, since that style lies
  wholly within the period. The eight Chimú sherds are *ambiguous*, since their style spans three
  periods, so they can only make a period possible.
- The site may be larger than it looks. Nobody walked (3,1), and (3,0) is *obscured*, which means that
  too little of its ground could be seen. Squares of these two kinds are called *unresolved*.
- The last section shows where to go back to. If (3,1) and (4,1), for instance, both turned out to be
  core, then sites 1 and 2 would be one site.

## Running it on your own survey
Copy the example's two files, edit them as described below, and pass them to the command in the same
order. It only reads files, and prints its answer. It has four options:

- `--json` prints the report as JSON, which also has each square's counts and adjusted density.
- `--halos` shows the thin pottery around a site in that site's section. See [Halos](#halos).
- `--register FILE` and `--sites` give sites codes that last. See
  [The site register](#the-site-register).

The exit code is 1 for a mistake in a file or if site codes run out, 2 for a wrong option or a file
that can't be read as UTF-8, and 3 if output was lost. A closed pipe ends it with 141.

### The project
[example/project.json](example/project.json) gives the side of a square in whole metres (up to
100,000), the periods, the pottery styles and the criteria. Years BCE are negative. Periods can't
overlap, though one may end in the year that the next begins. A style with no `years`, such as plain
sherds, dates nothing.

| Criterion | Meaning |
|-|-|
| `neighbors` | With `edges`, squares are neighbors if they share an edge. With `edges_and_corners`, a corner is enough. |
| `core_density` | This many sherds per hectare of visible ground make a square core. Any wall does too. Other squares with finds are thin. |
| `min_visibility` | Below this percentage, or at 0, a square that isn't core is obscured, and is listed along with unwalked ones. |
| `site_min_squares`, `site_min_sherds` | A core cluster with both of these is a site. |
| `site_min_walls` | So is one with this many walls. Leave it out if walls alone don't make a site. |
| `scatter_min_finds` | Any other cluster with this many sherds plus walls is a scatter. The rest are isolated finds. |
| `period_min_sherds` | It takes this many diagnostic sherds, of styles wholly within a period, to confirm it. Fewer, or ambiguous ones whose style runs past it, make it possible. |
| `max_gap_squares` | A chain of up to this many unresolved squares is reported as able to join two sites. It can be from 1 to 100. |

### The squares
[example/squares.csv](example/squares.csv) has a row for each square. Its columns are `east` and
`north` (counted in squares, not metres), `visibility` (a whole percentage), `walls`, one for each
style, and `notes` if you like. Coordinates and a square's counts can be up to a billion.

A square is unwalked if it has no row, or if its visibility and counts are all blank. Write 0 where
you looked and found nothing. A partly blank row, an unknown column or a repeated square is refused.
A square with a visibility of 0 may have walls, but is refused if it has sherds.

A row is also refused if any one cell holds both a line break and four or more commas, since a
quotation mark, such as a ditto mark, may have taken in other rows. If `notes` is the second, third
or fourth column, so is a note of several lines whose last has just one comma for each column before
`notes`, as that line is then a whole row. To have a real note accepted, put it on one line, or use
semicolons for its commas.

## More about the report
Core squares join their core neighbors, and thin squares join thin ones. So thin pottery never joins
two sites, and a thin cluster is never a site. Only `core_density` uses adjusted numbers. The other
criteria use raw counts, and walls are never adjusted, since they stand above the ground cover. A
square with a visibility of 0 has no density, which is `unknown` in the text and `null` in the JSON.

One sherd on barely visible ground can make a square core, and so join two sites. A core square is
therefore called *doubtful* if it has no walls, and its sherds would fall short of `core_density` had
its visibility been `min_visibility`. It stays core, and its cluster lists it in a `Doubtful` row. A
`Warning` follows if, without those squares, a site would be no site, or several. In the JSON and
in the library, each cluster has `doubtful`, and the count `sites_without_doubtful`, which is 0 if it
isn't a site.

Two sites have a *link* if a chain of unresolved squares could join them. A chain may cross a core
cluster that isn't a site, but not a third site, which has links of its own. So where the report says
"as few as" so many squares, fewer may join the two by way of a third.

## Halos
A site's *halo* is the thin clusters that touch it and no other site, whether they're scatters or
isolated finds. A cluster touches a site if one of its squares is a neighbor of one of the site's, by
the project's `neighbors`. The whole cluster counts, however far it trails away.

With `--halos`, a cluster in a halo has no section of its own in the text report. Instead, the site's
section ends with the halo's squares, in the grid's order, their raw sherds, and its unresolved
squares. The grid's order is row by row from the south, and from west to east in each row.

      Halo       (1,2) (2,2)
      In halo    6 (Chimú 1, plain 5)
      Halo gaps  unwalked (3,1) (0,3) (1,3); obscured (2,3)

`Halo gaps` has the unwalked and obscured squares that the halo's clusters list in the plain report,
even if the site lists them too. Each comes once, in the grid's order within its kind. A kind with no
squares is left out, and so is the row if there are none.

A site with no halo has none of these rows. The rest of the report is the same, so the opening lines
still count every cluster, and cluster numbers may skip. The option works with `--register`, and
exits with 2 if it's used with `--json` or `--sites`.

- **A thin cluster that touches two or more sites is in no halo,** and keeps its own section, so that
  its sherds are reported only once. Look for those sections when you fill in the sites' forms.
- To see a halo's periods, leave the option out.

## The site register
Cluster numbers shift as you walk, so write a site's *code* on its bags and forms. Each code, from
`S1` to `S999999999`, is tied for good to one square, its *datum*. A site's code is the lowest whose
datum is among its squares, and any others there are merged into it for as long as they share a site.

- `--register FILE` reads a register, and never writes it. The text then says `Cluster 2 (S7): site`,
  and each cluster in the JSON ends with `code`, which is `null` unless it's a registered site.
- `--sites` prints the updated register in place of the report, and can't be used with `--json`. Only
  it issues codes. Each site with no datum gets the next after the register's highest, in cluster
  order. Its datum is its square with most walls, then most raw sherds, then first in the grid's
  order. With no `--register`, it starts from `S1`. Unused codes below the highest are never issued,
  so codes run out when a site needs one above `S999999999`.

### A safe daily routine
The script [daily.sh](daily.sh) keeps the register for you. It works in a folder that has
`project.json`, `squares.csv` and `register.csv`, and uses the `out/designate` that you built above.

To try it, start at the top of this checkout, and make a folder with the example's files and a
register with no codes. You do this once for a whole project. The last line refuses to replace a
register that's already there.

```sh
mkdir my-survey && cp example/project.json example/squares.csv my-survey
cd my-survey
(set -C; echo code,name,east,north > register.csv)
```

Then run the routine in that folder:

```sh
sh ../daily.sh
cat register.csv
```

It prints nothing when all is well. It updates the register, keeps a dated copy of the new one, such
as `register-20270108-183000.csv`, and writes `report.txt`. The two sites are now S1 and S2, with
their datums at (1,1) and (5,1). Their names are blank, for you to fill in.

```text
code,name,east,north,status,cluster,area,walls,sherds,confirmed,possible,unresolved,could_join,sites_without_doubtful
S1,,1,1,site,1,800,0,32,Middle Horizon,Late Intermediate; Late Horizon,2,S2,1
S2,,5,1,site,2,400,3,12,,Middle Horizon; Late Intermediate; Late Horizon,1,S1,1
```

Each day, add the new squares and run it again. Here the crew has found two walls further south:

```sh
echo '9,-9,90,2,0,0,0,0,0,' >> squares.csv
sh ../daily.sh
grep ': site' report.txt
```

The new site takes the first cluster number, but the other two keep their codes:

```text
Cluster 1 (S3): site
Cluster 2 (S1): site
Cluster 3 (S2): site
```

### Looking after the register
- **Keep the dated copies in the folder, under their own names, and don't edit them.** They're the
  record of the codes that were issued, and after a run the newest has them all. If the register
  and the copies that had a code are all lost, the routine knows of it only if `report.txt` shows
  it, and may otherwise give it to other ground. Then rebuild the register from your bags and forms
  before you run it. So back up the whole folder.
- **Never print straight to the register.** With `> register.csv`, the shell empties it before it's
  read.
- Keep one register in one folder, and use a code only once it's in there. Two folders that are
  updated apart can give one code to different sites.
- Edit only the names, and close the spreadsheet before a run. Don't move a datum or delete a row,
  even one that's no longer a site.
- Names are printed exactly, so a spreadsheet may take one for a number, a date or a formula. Import
  that column as text, and save as CSV in UTF-8.

### If the routine refuses
It exits with 1, says why, and leaves the register, its copies and the report as they were.

- **The register lacks a code, or has moved its datum.** The message gives each code, its datum, and
  a copy that has it. Copy the newest dated copy over `register.csv`, and run the routine again.
  That loses names that were typed since, so to keep those, put just the listed rows right instead.
  If the copies disagree with each other, go by your bags, and move the wrong ones to another folder.
- **A code is only in `report.txt`.** The last report shows a code that's in no dated copy, and the
  register doesn't have it at that site. This can happen if a copy was lost, or if the register was
  once updated without `daily.sh`. Give the register a row for each such code, with one of that site's
  squares in the report as its datum.
- **Another run is under way.** Wait for it to end. A run holds the folder `register.lock`, which is
  left behind if it's killed. Once you're sure that none is running, remove that with
  `rm -r register.lock`, and run the routine again. If it then says that the register lacks a code,
  the killed run had just saved its copy, so restore that as above.
- **The register is a symbolic link, or has another hard link.** Choose one folder, put the real
  file there with all the dated copies, and remove its other names. Run the routine only there.
- **The register is missing, or it or a copy can't be read.** Mend the line that's named, or restore
  the register as above. Move a damaged copy to another folder only once you're sure that the
  register has its codes.

### The register's columns
| Column | Meaning |
|-|-|
| `code`, `name` | There's a row for each code ever issued, in rising order. The name is your own text. |
| `east`, `north` | These give the datum. |
| `status` | Inside a site, it's `site`, or `merged into S2`. Outside every site, it's the first that fits the datum of `unwalked`, `obscured`, `scatter`, `isolated finds` and `empty`. |
| `cluster` | This is today's number for the cluster that holds the datum, if one does. |
| `area`, `walls`, `sherds` | The area is in square metres, and the counts are raw. These and the rest are blank unless the status is `site`. |
| `confirmed`, `possible` | These list the site's periods. |
| `unresolved` | This counts the unwalked and obscured squares that the site lists. |
| `could_join` | This lists the codes of the sites that it's linked to. |
| `sites_without_doubtful` | This says how many sites it would be without its doubtful squares. |

Only the first four are needed, and the others are worked out afresh. Rows and columns may come in
any order, and blank rows are skipped. A missing or unknown column, a bad or repeated code, a datum
that isn't a valid square, or a cell with a line break is refused, with the line where its row begins.

## Using the library
In your own Stet project, run `stet add DIR survey/site_designation`, where DIR is this folder.
[site_designation.stet](site_designation.stet) has all that you can then import.

```stet
import survey/site_designation { Project, Square, Survey, Walked, designate }

pub fn count_sites(project_json: Str) -> Int {
  var survey = Survey(Project.from_json(project_json))

  // The sherds are in the order of the project's styles.
  square = Square { east: 5, north: 1 }
  survey.record(Walked { square, visibility: 70, walls: 3, sherds: [0, 0, 9, 1, 2] })

  designate(survey).clusters.count(cluster => cluster.class == :site)
}
```

`read_survey` builds a survey from CSV, and `render_text` and `render_json` write the reports. A
`Cluster` (src/cluster.stet) has its squares, totals, periods, doubtful squares and unresolved
neighbors, and a `Link` (src/links.stet) has the squares that could join two sites.
`render_text(found, survey, with_halos: true)` writes the report that `--halos` prints.

`read_register` reads a `Register`, which both reports take as an optional third argument.
`render_sites` writes the updated register, or starts one from `Register {}`. To have the codes as
data, `register.updated(clusters)` issues the new ones, and `register.site_codes(clusters)` gives
each cluster's.

## Limits
- The library's reports need the designation of that very survey, and nothing checks that they have
  it. After recording more squares, call `designate` again, or the report is wrong.
- A site gets a new code if its only datum drops out of it, even though the rest is still a site. A
  clearer second look at that square can do this. The old code stays with the square, and nothing in
  the register ties it to the new one.
- Obscured squares count as walked in the report's opening line. One that's away from every cluster
  and link isn't listed.
- A file that was cut short but is still well formed is accepted. So outside the daily routine, a
  register that has lost its highest code can issue it again.
- Keep `max_gap_squares` small. At 100, each site in open, unwalked ground takes about 5 MB of memory,
  and 100 sites within reach of each other can make a report of over 300 MB.

## What's proved
The code states the rules below as *claims*, and Stet proves that they hold for any survey and
register, once those have been read. Reading the files, printing the text report and the register,
and the daily routine are only tested. Nor is it proved that the program always finishes without a
crash, or how long it takes.

Squares:
- A new survey has the project that it was given, and no squares.
- A survey accepts a square exactly when it's new and in range, has a count for each style and at
  most a billion sherds, and has no sherds if its visibility is 0. It's stored as it was given, and a
  refusal changes nothing.
- A square has an adjusted density just when some of its ground was seen, and it's the exact one,
  rounded down. Poorer visibility, if it's still above 0, never lowers it.

Clusters:
- No square is in two clusters. Every square with finds is in one, just as it was recorded.
- A cluster's counts are the sums of its squares' counts. The clusters add up to the whole survey,
  for walls and for each style.
- Each cluster is in one piece and is all core or all thin, judged by the exact density. No two of
  the same kind touch.
- A cluster is a site, a scatter or isolated finds exactly when the criteria above say so.
- Each cluster lists all its doubtful squares, and no others. A site's `sites_without_doubtful` is
  the number of sites that its other squares would make on their own. Any other cluster's is 0.
- Finding more never costs a site. Its squares are still in one site if every core square keeps at
  least its sherds and walls, at the same or a poorer visibility, whatever turns up elsewhere. A
  clearer second look can still cost a site, since it may lower a density.

Periods:
- Each cluster lists all the periods that its dated sherds could be from, and no others, with the
  right numbers of diagnostic and ambiguous sherds.
- A period is confirmed exactly when it has enough diagnostic sherds. Styles that span several
  periods never confirm one.

Unwalked and obscured ground:
- Each cluster lists all such squares in or beside it, and no others.
- If a chain of them within `max_gap_squares` could join two sites, the sites have one link. It
  lists the squares of all such chains, and no others, and gives the length of the shortest. A chain
  may double back, or cross a core cluster that isn't a site. One that crosses a third site doesn't
  count.

Halos:
- A cluster is in a site's halo exactly when it's thin, and touches that site and no other. Only
  sites have halos, and no halo is empty.
- No cluster is in two halos, or twice in one.
- A halo has just its clusters' squares, and the sums of their sherds for each style.
- A halo lists all the unwalked and obscured squares that its clusters list, and no others.

The register:
- A site's code is the lowest whose datum is among its squares. Only sites have codes.
- An update keeps every code, with its name and datum. It adds a code for each site that has no
  datum, and no others. New codes count on from the highest in cluster order, and have a blank name
  and the datum described above. The update fails just when they would pass `S999999999`.
- A second update for the same clusters changes nothing.
- The rows that are worked out for `--sites` have each code of the updated register once, in rising
  order, with its name, datum, status and cluster. Each site has exactly one `site` row, with its own
  figures, and the codes of just the sites that it's linked to.

The JSON report:
- It's valid JSON that holds every cluster and link, with the right classes, counts, periods, squares,
  doubtful squares, areas and densities.
- With a register, each cluster has its own code or `null`. Without one, it has no `code`.

The library:
- Its six functions give the same answers and refusals as the code that the command is built on. That
  the command passes that code the right files and options is only tested.

## What's only tested
Tests try these on chosen and generated cases, so they could miss a mistake.
- The project and the sheet are read correctly, and no row is lost inside another's note.
- The text report is written correctly, with its warnings and codes. So are the names of the JSON's
  fields and cases.
- The register's CSV is read and written correctly, and a printed register is accepted back unchanged.
  A script keeps a register of 62,500 sites.
- The daily routine never gives an issued code to other ground. Scripts run it through generated
  seasons of restored and edited registers, with registers that two folders share, and with a second
  run or a kill before each of its commands. They don't try a power cut.
- A report with `--halos` still shows every sherd and wall once, and every unwalked and obscured
  square of the plain report. It only adds the halos' rows and drops their own sections, so a site's
  other rows and its code are unchanged.
- The command prints the report for the files that it was given, and ends with the right exit code.
  Scripts run it on a valley of 250,000 squares, and with every chain limit from 1 to 100.
- Another project can use the library. A script adds it to a new one, runs the example above, and
  compares its reports with the command's.
- The order of the rows doesn't matter.
- Clusters are numbered as [NOTES.md](NOTES.md) says, and reports list squares in the grid's order. No
  list of unwalked, obscured or doubtful squares, or of linked codes, has one twice.

The claims could themselves be wrong, so clusters, doubtful squares, links, halos, periods and
registers are also compared with slow models, on generated valleys, chronologies and seasons.

## What's checked as it runs
A project's ranges, that its names are distinct and that its periods don't overlap are checked
whenever one is made or read. So is that a register's names have no line break, and that its datums
are in range. Arithmetic is checked for overflow, and indexes for their range.

## Changing the program
[NOTES.md](NOTES.md) has the rules to keep. To check a change, run `stet prove --thorough`, and then
`stet test --thorough --scripts`. A module's tests are beside it in src/, and the command's are in
src/command/, with a file for each option. The scripts in test/ try the built command, the library,
`daily.sh` and the examples on this page.
