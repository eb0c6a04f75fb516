# Reviews

## 2027-01-08, at d1d2063 (after `--halos`)
I found no wrong designation, report or register, and no panic. There's one bug in README.md's daily
routine, and a small one in `--help`. The cases below use example/project.json, and sheets whose
header is `east,north,visibility,walls,Gallinazo,Wari,Chimú,Inca,plain`.

### What I tried
- 3,000 generated projects, valleys and registers, against a separate model. It agreed on the whole
  text report with and without `--halos`, every cell of `--sites`, and the JSON's squares, sherd
  totals and codes. Each printed register came back unchanged.
- Odd files: doubled, cut short, linked, piped from the program itself, or in other encodings. Also
  ditto marks, repeated keys and columns, control characters, the largest numbers and the last code.
- Options that clash, a full or closed output, and the library from another project.
- A valley of a million squares took about 2 s and under 700 MB. With 300 styles, 250,000 squares took
  20 s and 1.9 GB. A hundred close sites with a chain limit of 100 took 5 s and 2 GB.

### Bugs
1. **If `register.csv` is a symbolic link, the "safe daily routine" splits the register in two, and
   one code can go to two sites.**
   - Input: make one register with no codes, `master.csv`. In each of two folders beside it, run
     `ln -s ../master.csv register.csv`. Follow the routine in the first, whose sheet has the row
     `9,0,90,2,0,0,0,0,0`. Then follow it in the second, whose sheet also has `0,0,90,2,0,0,0,0,0`.
   - Right: (9,0) is S1 both times, and (0,0) is S2, or else the routine refuses. The user kept one
     register, as README.md asks, and by NOTES.md's rule 11 a code never goes to other ground.
   - Seen: both runs exit with 0 and no warning. S1 is (9,0) in the first, and (0,0) in the second.
     `master.csv` still has no codes, and each `register.csv` is now a file of its own.
2. **`--help` says that `--register` "can be repeated".** It shouldn't, since NOTES.md says that a
   second one exits with 2, as it does. Nothing is lost.

### For the owner to decide
1. **Should a site's section say that it shares thin ground with another?** This is question 12 in
   NOTES.md, and departs from the ticket. Take `0,0,90,2,0,0,0,0,0`, `1,0,90,0,0,0,0,0,8` and
   `-1,0,90,0,0,0,0,0,1`: the site has 9 sherds `In halo`. Add a second site, `2,0,90,2,0,0,0,0,0`.
   The first now has 1, and the second has no halo rows, though a scatter touches both. That scatter
   keeps its section, but nothing points to it, so a form copied from either site's would miss it.
2. **Should `--halos` say that a halo runs into unwalked ground?** Take `0,0,90,2,0,0,0,0,0` and
   `1,0,90,0,0,0,0,3,0`, with the site's seven other neighbors walked and empty. The plain report
   lists (2,-1), (2,0) and (2,1) as unwalked, and confirms the Late Horizon at (1,0). With `--halos`
   neither is shown anywhere, so the halo looks fully bounded. The ticket asks for this, and README.md
   mentions it.
3. **Should anything guard against a file that was cut short but is still well formed?** A register
   with S1 at (0,0) and S2 at (9,0) that has lost its last row is accepted, and a new site at (5,0)
   then gets S2. README.md warns only against deleting rows. Likewise, a sheet that ends in `,15` and
   is cut to `,1` is read as 1 sherd, which can cost a site.

## 2027-01-08, at 2bf880e (a second look)
I too found no wrong answer or panic in the command or the library. There are two more bugs in
README.md's daily routine, and each can give a code to other ground, against NOTES.md's rule 11. The
cases use the project and header above, and start from a register with no codes unless they say so.

### What I tried
- The routine when things go wrong: a restore from its copies, two runs at once, a sheet that changes
  between them, a run that's killed, and a register that's open in an editor.
- About 70 odd projects and sheets: JSON values of the wrong kind, nulls, deep nesting, line endings,
  spellings of numbers, and inch marks. Each was read rightly or refused.
- Awkward shapes of up to 300,000 squares: diagonals, combs, checkerboards, transects, strings of
  doubtful squares, and 200,000 codes merged in one site. Each took under 2 s. With 2,000 styles and
  200 periods, 2,000 clusters took 4 s.
- From another project, registers and periods built in code, with generated names. Each printed
  register came back unchanged.

### Bugs
1. **Restoring the register from the routine's newest copy loses the last run's codes, and the next
   run can give them to other sites.**
   - Input: follow the routine with the row `9,0,90,2,0,0,0,0,0`, which gets S1. The next day, add
     `0,0,90,2,0,0,0,0,0`, and make the slip that README.md describes, `> register.csv`. As it says,
     "restore it from a copy": take the newest `register-*.csv`. Then follow the routine.
   - Right: (9,0) is still S1, which is on its bags by now, and (0,0) is S2. At the least, the user is
     told that the copy lacks codes that are in use.
   - Seen: no copy has S1. The routine exits with 0 and no warning, S1 is (0,0), and S2 is (9,0).
2. **Two runs of the routine that overlap in one folder can give one code to two sites, or empty the
   register.** It depends on timing, and a run takes under a second, so this should be rare.
   - Input: a sheet with `9,0,90,2,0,0,0,0,0`, and `E,N,90,0,0,0,0,0,1` for each E from 0 to 499 and N
     from 10 to 509. Start the routine, with the release build. After 0.15 s, add
     `0,0,90,2,0,0,0,0,0` and start it again.
   - Right: once S1 is in the register at (9,0), it stays there. A run that fails changes nothing.
   - Seen, in 11 of 20 tries: the first run exits with 0, and `report.txt` has S1 at (9,0). But
     `register.csv` ends up with S1 at (0,0). The second run exits with 1, and says only
     `mv: cannot stat 'register.new'`.
   - Also seen: with example/squares.csv and a register of `S1,Cerro,5,1`, two runs started within
     10 ms left `register.csv` with 0 bytes in 16 of 300 tries. README.md says that it's replaced "only
     if the new one was printed in full". Both runs exited with 1, and a dated copy still had S1.

### For the owner to decide
1. **Should anything guard against saving names over a newer register?** Follow the routine with
   `0,5,90,2,0,0,0,0,0`, and open the register to name S1. While it's open, add `9,0,90,2,0,0,0,0,0`
   and follow the routine, which issues S2. Saving the name now drops S2. Add `0,0,90,2,0,0,0,0,0`, and
   the next run gives it S2, with no warning. README.md warns of "two copies", but not that an open
   spreadsheet is one.
2. **Should a site keep its code when only its datum drops out?** Take `0,0,30,0,0,0,0,0,9`, and
   `E,0,30,0,0,0,0,0,8` for E from 1 to 4: that's S1. A second look sets the visibility of (0,0) to
   100. The other four squares are still a site, but it becomes S2, and S1 reads `scatter`. Nothing
   ties the bags marked S1 to S2. This follows the rules for codes as they were asked for.
3. **Should ground that couldn't be seen count as walked in the opening line?** A sheet of
   `0,0,0,0,0,0,0,0,0` and `1,0,5,0,0,0,0,0,0` gives "2 squares walked, with 0 sherds and 0 walls", just
   as bare, empty ground would. Neither report mentions an obscured square that's away from every
   cluster and link.
4. **Should the library refuse a designation that's out of date?** Record 2 walls at (0,0), call
   `designate`, record 2 more at (1,0) with a visibility of 90, and call `render_text`. It says "2
   squares walked, with 0 sherds and 2 walls", and lists (1,0) as `Obscured`. The function's comment
   rules this out, but nothing checks it, and README.md doesn't say so.
