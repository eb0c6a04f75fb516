# Notes

## Open questions about the spec
The spec leaves these open. Each says what the program does today.

1. **What form do a project's criteria take?** A square is *core* if it has walls, or pottery at the
   project's adjusted density. A cluster of core squares is a site if it has enough squares and
   sherds, or enough walls. The project gives every number, and none has a default.
2. **Does a thin spread of pottery join two sites?** No, or background sherds would turn a valley
   into one site. Core squares join core squares, and thin ones join thin ones. So the thin halo of
   a site is a cluster of its own, and never a site.
3. **Can wide styles confirm a period together, or top up too few closely dated sherds?** No.
   Sherds on the surface needn't be of one date, so wide styles only ever make a period possible.
4. **How wide a stretch of unwalked ground could join two sites?** The grid has no boundary, so
   with no limit nearly any two sites could be joined. The project sets the limit. Near 100 it can
   take gigabytes (see README.md), so the search would need rework if projects want such limits.
5. **Is a square empty if it was walked, but its ground could hardly be seen?** No. Below the
   project's minimum visibility it's listed as unwalked ground is, unless it's core already. What
   was found in it still counts.
6. **Can a clearer second look cost a site?** Yes. Three sherds at 30% visibility are denser than
   four at 100%, so replacing the first record with the second may leave a square thin. Rule 6's
   "finding more" compares finds at the same or a poorer visibility.
7. **Can one sherd on barely visible ground join two sites?** Yes, with no warning. In the example
   project, one sherd at 5% visibility makes a square core, and so it isn't listed as obscured. The
   alternative is that pottery can't make a square core below `min_visibility`, at the cost of rule 6.
8. **Can a chain pass through a third site?** No, since that site has links of its own. So with sites
   A, B and C in a row, one square apart, A and C may be reported as joined by "as few as 7 squares",
   around B, though two would join all three. The alternative is to link every such pair through B.
9. **Should a link list a square that a chain doesn't need?** It does. A chain may detour or double
   back, so with a limit of 3 or more a link can list a dead end, or ground on the far side of a
   site. The alternative is to list only the shortest chains, and miss the longer ways round.
10. **May a note with fewer than four commas be refused, if it could hide a row?** It is, because
   the limit of four commas doesn't keep rule 8 when `notes` is the second, third or fourth column.
   Under `east,north,notes,visibility,walls`, the short row `1,0,"` and the full row `2,0,",90,3`
   would be read as one, with three walls in (1,0). So a note is also refused if its last line is a
   whole row of the sheet. With `notes` in any other column, only the limit of four commas applies.

## Rules that must always hold
1. No square is in two clusters, and every square with finds is in one.
2. Every sherd and wall that we counted is reported once, exactly as we counted it.
3. Ground that we didn't walk is never taken to be empty: if it could extend or join sites, we're
   told.
4. A style that spans several periods never confirms any of them.
5. Neighboring squares of the same kind are in the same cluster, and no cluster is in two pieces.
6. A cluster is a site exactly when it meets our criteria. Poor visibility never counts against
   the pottery that we did find, and finding more never costs us a site.
7. The order in which we list the squares doesn't change the answer.
8. A row with a cell for each column is never lost inside another row's note: it's read, or the
   sheet is refused.

## Other rules
- Wall counts aren't adjusted for visibility, since walls stand above the ground cover.
- A square with a visibility of 0 may have walls, but is refused if it has sherds.
- A style that runs past a period into years that no period covers doesn't confirm it either.
- A chain of unwalked squares that could join two sites may pass through core clusters that aren't
  sites.
- Clusters are numbered from 1, core ones first, in the order of their southernmost (and then
  westernmost) squares. Adding squares may renumber them.
- Names of styles, periods and columns are the same if they differ only in the spaces around them, or
  in whether an accented letter is one character or two. Case and accents count.
- In a sheet, a style can't be called east, north, visibility, walls or notes.
