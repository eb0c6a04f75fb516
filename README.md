# Survey Site Designation

Decides which clusters of surface finds meet an archaeological survey's definition of a site. It
adjusts each grid square's pottery density for ground visibility, joins neighboring squares, and
classes each cluster as a site, a scatter or isolated finds. It lists the periods that the pottery
supports, and the unwalked squares that could extend or join sites. It's a library, with a small
command.

## Running it

    stet release -o out/designate
    out/designate example/project.json example/squares.csv
    out/designate --json example/project.json example/squares.csv

The first report is in [example/report.txt](example/report.txt). The JSON also has each square's
counts and adjusted density. The exit code is 1 for a mistake in a file, 2 for a wrong option or a
file that can't be read as UTF-8, and 3 if output was lost.

### The project
[example/project.json](example/project.json) gives the side of a square in whole metres (up to
100,000), the periods, the pottery styles and the criteria. Years BCE are negative. Periods can't
overlap, though one may end in the year that the next begins. A style with no `years`, such as plain
sherds, dates nothing.

| Criterion | Meaning |
|-|-|
| `neighbors` | `edges`, or `edges_and_corners` |
| `core_density` | Sherds per hectare of visible ground that make a square *core*. Any wall does too. Other squares with finds are *thin*. |
| `min_visibility` | Below this percentage, or at 0, a square that isn't core is *obscured*, and is listed along with unwalked ones. |
| `site_min_squares`, `site_min_sherds` | A core cluster with both of these is a site. |
| `site_min_walls` | So is one with this many walls. Leave it out if walls alone don't make a site. |
| `scatter_min_finds` | Any other cluster with this many sherds plus walls is a scatter. The rest are isolated finds. |
| `period_min_sherds` | It takes this many *diagnostic* sherds, of styles wholly within a period, to confirm it. Fewer, or *ambiguous* ones whose style runs past it, make it possible. |
| `max_gap_squares` | The longest chain of unwalked or obscured squares that's reported as able to join two sites, from 1 to 100. |

Core squares join their core neighbors, and thin squares join thin ones. Only `core_density` uses
adjusted numbers. The other criteria use raw counts.

### The squares
[example/squares.csv](example/squares.csv) has a row for each square. Its columns are `east` and
`north` (counted in squares, not metres), `visibility` (a whole percentage), `walls`, one for each
style, and `notes` if you like. Coordinates and a square's counts can be up to a billion.

A square is unwalked if it has no row, or if its visibility and counts are all blank. Write 0 where
you looked and found nothing. A partly blank row, an unknown column or a repeated square is refused.

## Using the library
From a module in src/:

```stet
import ./designation { designate }
import ./grid { Square }
import ./project { Project }
import ./survey { Survey, Walked }

pub fn count_sites(project_json: Str) -> Int {
  var survey = Survey(Project.from_json(project_json))

  // The sherds are in the order of the project's styles.
  square = Square { east: 5, north: 1 }
  survey.record(Walked { square, visibility: 70, walls: 3, sherds: [0, 0, 9, 1, 2] })

  designate(survey).clusters.count(cluster => cluster.class == :site)
}
```

`sheet.read_survey` builds a survey from CSV. A `Cluster` (src/cluster.stet) has its squares, totals,
periods and unresolved neighbors, and a `Link` (src/links.stet) has the squares that could join two
sites.

## What's proved
Whenever `designate` returns, for any survey:
- No square is in two clusters. Every square with finds is in one, just as it was recorded.
- A cluster's counts are the sums of its squares', and the clusters' add up to the survey's, for
  walls and for each style.
- Each cluster is in one piece and is all core or all thin, judged by the exact density. No two of
  the same kind touch.
- A cluster is a site, a scatter or isolated finds exactly when the criteria above say so.
- Each cluster lists all the unwalked and obscured squares in or beside it, and no others.
- A period is confirmed only if the cluster has sherds of a style that lies within it and reaches no
  other period.

Three smaller rules are proved of the functions that decide them. A period is confirmed exactly when
it has enough diagnostic sherds. Poorer visibility, short of none, never lowers a density. A core
cluster that's a site would still be one with more squares, sherds or walls.

## What's only tested
- Finding the chains that could join two sites, and that each cluster lists all its periods with the
  right numbers of sherds. Both are compared with a slow model on generated valleys.
- That the order of the rows doesn't matter, and that walking more squares never loses a site.
- Reading the files and writing the reports, including a valley of 250,000 squares.

That periods don't overlap is checked whenever a project is made or read. Arithmetic is checked for
overflow as it runs.
