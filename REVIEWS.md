# Reviews

## 2027-01-08, at d1d2063 (after `--halos`)
I found no wrong designation, report or register, and no panic. There's one bug in README.md's daily
routine, and a small one in `--help`. The cases below use example/project.json, and sheets whose
header is `east,north,visibility,walls,Gallinazo,Wari,Chimú,Inca,plain`.

### What I tried
- 3,000 generated projects, valleys and registers, against a separate model. It agreed on the whole
  text report with and without `--halos`, every cell of `--sites`, and the JSON's squares, sherd
  totals and codes. Each printed register came back unchanged.
- Odd files: doubled, cut short, linked, piped from the program itself, or in other encodings. Also
  ditto marks, repeated keys and columns, control characters, the largest numbers and the last code.
- Options that clash, a full or closed output, and the library from another project.
- A valley of a million squares took about 2 s and under 700 MB. With 300 styles, 250,000 squares took
  20 s and 1.9 GB. A hundred close sites with a chain limit of 100 took 5 s and 2 GB.

### Bugs
1. **If `register.csv` is a symbolic link, the "safe daily routine" splits the register in two, and
   one code can go to two sites.**
   - Input: make one register with no codes, `master.csv`. In each of two folders beside it, run
     `ln -s ../master.csv register.csv`. Follow the routine in the first, whose sheet has the row
     `9,0,90,2,0,0,0,0,0`. Then follow it in the second, whose sheet also has `0,0,90,2,0,0,0,0,0`.
   - Right: (9,0) is S1 both times, and (0,0) is S2, or else the routine refuses. The user kept one
     register, as README.md asks, and by NOTES.md's rule 11 a code never goes to other ground.
   - Seen: both runs exit with 0 and no warning. S1 is (9,0) in the first, and (0,0) in the second.
     `master.csv` still has no codes, and each `register.csv` is now a file of its own.
2. **`--help` says that `--register` "can be repeated".** It shouldn't, since NOTES.md says that a
   second one exits with 2, as it does. Nothing is lost.

### For the owner to decide
1. **Should a site's section say that it shares thin ground with another?** This is question 12 in
   NOTES.md, and departs from the ticket. Take `0,0,90,2,0,0,0,0,0`, `1,0,90,0,0,0,0,0,8` and
   `-1,0,90,0,0,0,0,0,1`: the site has 9 sherds `In halo`. Add a second site, `2,0,90,2,0,0,0,0,0`.
   The first now has 1, and the second has no halo rows, though a scatter touches both. That scatter
   keeps its section, but nothing points to it, so a form copied from either site's would miss it.
2. **Should `--halos` say that a halo runs into unwalked ground?** Take `0,0,90,2,0,0,0,0,0` and
   `1,0,90,0,0,0,0,3,0`, with the site's seven other neighbors walked and empty. The plain report
   lists (2,-1), (2,0) and (2,1) as unwalked, and confirms the Late Horizon at (1,0). With `--halos`
   neither is shown anywhere, so the halo looks fully bounded. The ticket asks for this, and README.md
   mentions it.
3. **Should anything guard against a file that was cut short but is still well formed?** A register
   with S1 at (0,0) and S2 at (9,0) that has lost its last row is accepted, and a new site at (5,0)
   then gets S2. README.md warns only against deleting rows. Likewise, a sheet that ends in `,15` and
   is cut to `,1` is read as 1 sherd, which can cost a site.
