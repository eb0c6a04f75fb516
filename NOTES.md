# Notes

## Rules that must always hold
1. No square is in two clusters, and every square with finds is in one.
2. Every sherd and wall that we counted is reported once, exactly as we counted it.
3. Ground that we didn't walk is never taken to be empty: if it could extend or join sites, we're
   told. `--halos` hides no unwalked or obscured square that the plain report lists.
4. Styles that span several periods never confirm any of them, whether alone, together or by topping
   up too few closely dated sherds.
5. Neighboring squares of the same kind are in the same cluster, and no cluster is in two pieces.
6. A cluster is a site exactly when it meets our criteria. Poor visibility never counts against the
   pottery that we did find, and finding more, at the same or a poorer visibility, never costs us a
   site.
7. The order in which we list the squares doesn't change the answer.
8. A row with a cell for each column is never lost inside another row's note: it's read, or the
   sheet is refused.
9. We're warned exactly when a site would split into several, or be no site, without its doubtful
   squares.
10. The library and the command give the same answer for the same survey.
11. A code is never lost, or given to other ground. Every code that we supply comes back once, with
    its name and datum, and no new code repeats one. Once the daily routine has issued a code, no
    later or overlapping run gives it to other ground, so long as the copies are kept.
12. In a printed register, each site has exactly one `site` row, whose figures are the report's.
13. A printed register is always accepted back, and for the same project and survey comes back
    unchanged.
14. A halo never changes a site's own squares, figures, periods, warning or code.

## Other rules
The project and the sheet:
- No criterion has a default.
- Names of styles, periods and columns are the same if they differ only in the spaces around them, or
  in whether an accented letter is one character or two. Case and accents count.
- In a sheet, a style can't be called east, north, visibility, walls or notes.

Clusters and links:
- What was found in an obscured square still counts.
- With a `min_visibility` of 0, no square is doubtful.
- A style that runs past a period into years that no period covers doesn't confirm it.
- Clusters are numbered from 1, core ones first, in the order of their southernmost (and then
  westernmost) squares.
- A chain may detour, so with a `max_gap_squares` of 3 or more a link can list a dead end, or ground
  on the far side of a site.

The register:
- A register with a header and no rows has no codes. A file that's empty, or has only blank rows, is
  refused.
- Spaces around a code or a coordinate are ignored, and a code's `S` is a capital. A line break is an
  LF or a CR.
- A register is refused if it repeats a column, or if a row that isn't blank has more or fewer cells
  than the header.
- The register spells a period as the text report does, with � for each control character.
- `--register` given twice exits with 2, since one register's codes would be lost.

The daily routine:
- Its copies are the files named `register-YYYYMMDD-HHMMSS.csv`. An empty one has no codes.
- It never replaces a copy. If the clock isn't past the newest one's time, the new copy's number is
  one higher than that, even if it's then no real time.
- It refuses if the register is saved while it runs, so that those edits aren't lost.
