# Notes

## Open questions about the spec
None. The owner has settled questions 1 to 12, whose answers are under "Other rules".

## Rules that must always hold
1. No square is in two clusters, and every square with finds is in one.
2. Every sherd and wall that we counted is reported once, exactly as we counted it.
3. Ground that we didn't walk is never taken to be empty: if it could extend or join sites, we're
   told.
4. A style that spans several periods never confirms any of them.
5. Neighboring squares of the same kind are in the same cluster, and no cluster is in two pieces.
6. A cluster is a site exactly when it meets our criteria. Poor visibility never counts against
   the pottery that we did find, and finding more never costs us a site.
7. The order in which we list the squares doesn't change the answer.
8. A row with a cell for each column is never lost inside another row's note: it's read, or the
   sheet is refused.
9. We're warned exactly when a site would split into several, or be no site, without its doubtful
   squares.
10. The library and the command give the same answer for the same survey.
11. A code is never lost, or given to other ground: every code that we supply comes back once, with
   its name and datum, and no new code repeats one.
12. In a printed register, each site has exactly one `site` row, whose figures are the report's.
13. A printed register is always accepted back, and for the same project and survey comes back
   unchanged.
14. A halo never changes a site's own squares, figures, periods, warning or code.
15. Without `--halos`, halos change no answer.
16. Once the daily routine has issued a code, no later or overlapping run gives it to other ground,
   so long as the copies are kept.
17. `--halos` hides no unwalked or obscured square that the plain report lists.

## Other rules
Settled by the owner, and numbered as the questions were:
1. A square is *core* if it has walls, or pottery at the project's adjusted density. A cluster of
   core squares is a site if it has enough squares and sherds, or enough walls. The project gives
   every number, and none has a default.
2. Thin pottery never joins two sites. The thin halo of a site is a cluster of its own, and never a
   site.
3. Wide styles only ever make a period possible. They can't confirm one together, or top up too few
   closely dated sherds.
4. The project sets how wide a stretch of unwalked ground could join two sites. Limits near 100 are
   rare, and may take gigabytes.
5. Below the project's minimum visibility, a square is listed as unwalked ground is, unless it's core
   already. What was found in it still counts.
6. A clearer second look can cost a site, since three sherds at 30% visibility are denser than four
   at 100%. "Finding more" above compares finds at the same or a poorer visibility.
7. One sherd on barely visible ground can make a square core, and so join two sites. But a core
   square is *doubtful* if it has no walls, and its sherds would fall short of `core_density` at
   `min_visibility`. Each cluster lists its doubtful squares. A site has a warning unless, without
   them, exactly one of its pieces meets the site criteria on its own finds.
8. A chain can't pass through a third site, which has links of its own. So with sites A, B and C in
   a row, A and C may be joined by "as few as 7 squares", around B, though two would join all three.
9. A chain may detour or double back, so with a limit of 3 or more a link can list a dead end, or
   ground on the far side of a site.
10. A note with fewer than four commas is still refused if its last line is a whole row of the
   sheet, which can happen when `notes` is the second, third or fourth column.
11. The register spells a period as the text report does, with � for each control character.
12. A thin cluster that touches several sites is in no halo, and keeps its own section.

Also:
- With a `min_visibility` of 0, no square is doubtful.
- Wall counts aren't adjusted for visibility, since walls stand above the ground cover.
- A square with a visibility of 0 may have walls, but is refused if it has sherds.
- A style that runs past a period into years that no period covers doesn't confirm it either.
- A chain of unwalked squares that could join two sites may pass through core clusters that aren't
  sites.
- Clusters are numbered from 1, core ones first, in the order of their southernmost (and then
  westernmost) squares. Adding squares may renumber them.
- Names of styles, periods and columns are the same if they differ only in the spaces around them, or
  in whether an accented letter is one character or two. Case and accents count.
- In a sheet, a style can't be called east, north, visibility, walls or notes.
- A register with a header and no rows has no codes. One with only blank rows is an empty file.
- In a register, spaces around a code or a coordinate are ignored, and a code's `S` is a capital. A
  line break is an LF or a CR.
- A register is refused if it repeats a column, or if a row that isn't blank has more or fewer cells
  than the header.
- Codes run out only when a site needs one above `S999999999`. Gaps below the highest aren't filled.
- `--register` given twice exits with 2, since one register's codes would be lost.
- The routine's copies are the files named `register-YYYYMMDD-HHMMSS.csv`. An empty one has no codes.
- The routine never replaces a copy. If the clock isn't past the newest one's time, the new copy's
  number is one higher than that, even if it's then no real time.
- The routine refuses if the register is saved while it runs, so that those edits aren't lost.
