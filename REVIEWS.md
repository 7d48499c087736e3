# Reviews

## 8 January 2027
I read the code that the proofs don't reach, and ran the built program:
- Against a reference of my own on 28,748 random surveys, up to 2,200 cells a side, in ten number
  formats, from files and pipes. The ground, the CSV, the counts, the distances past an edge and
  every column of the report agreed, and so did their order.
- On 300 landscapes of cones and pits as steep as the allowance. None was cut down.
- With a byte-order mark, CR LF, links, named pipes, its own output, two surveys in one file, a full
  disk, closed streams, and a file that was cut short, renamed over or overwritten during a run.
- On 192 million cells with windows up to 5 km, and with nothing clear. No run took ten seconds.

### Bugs
All three are now fixed. Each gave CLEAR and exit code 0, with no warning. The first two use a row of
three 1 m cells at 0,0, and
`obstacles --from 0,0.5 --to 3,0.5 --width 1 --slope 5 --splay 0 --height 1505`.

1. **A gap whose marker went through a 32-bit float was called clear.** The header has
   `NODATA_value -99.9`, and the heights are `1500 -99.90000152587890625 1500`. The second is -99.9
   as a grid of 32-bit floats holds it, so it's unsurveyed. It was read as a pit. With a marker that
   can't be a height, such as -3.4028235e+38 for -3.4028234663852886e+38, the survey was refused.
2. **A survey that was cut short inside its last height was accepted.** `1500 1500 1518.25` isn't
   clear. Cut to `1500 1500 151`, it should be refused, as it is when it's cut any shorter. It was
   read with a last height of 151 m.
3. **A survey that was overwritten during a run was read as part old and part new.** In 80 million
   cells, the old survey had a tree in its last cell, and the new one in its first. Neither is clear,
   so the answer should be NOT CLEAR or a refusal. Overwritten in place 15 ms into the run, it had
   no tree in either.

### For the owner to decide
The owner has since settled all five. The first three stay as they are, and the last two kinds of
survey are refused. README.md gives the limits.

These follow from rules in README.md and NOTES.md. I tried them, and they could mislead someone.
The first three change only labels and the estimated ground, and the cells are still reported.

- **Should growth beside a gap or the edge be uncertain?** Today it's vegetation. But a bare 60%
  hillside that climbs to the edge, or to a wide gap, is listed as vegetation with 12 m of growth.
  On a bare 25% hillside, which is within the allowance, a 2 m strip between two wide gaps has 5 m.
  Calling those uncertain would do the same to each real tree within 20 m of one missing cell.
- **Should a wide, raised patch be uncertain?** A flat stand of trees, 20 m tall and 59 m across, is
  labeled ground at the default window, with no note. Nobody would go out to cut it.
- **Should a lone, very low cell be refused?** One 0 near a corner of level ground at 1,500 m gave
  120 cells of vegetation, with 1,500 m of growth.
- **Should 0 be refused, or warned of, in a survey that's far above it?** If an exporter fills its
  gaps with 0 and the header doesn't say so, they're heights, and are called clear.
- **Should each line have to be one row?** With ncols and nrows swapped, the count is right and the
  cells are in the wrong places, so a blocked approach was CLEAR. The format allows other line
  breaks, so a check would refuse some good files.

## 8 January 2027, after `jobs` and `--min-area`
I read the code that the proofs don't reach, and ran the built program:
- Against a reference of my own on about 47,000 random surveys of up to a million cells, from files
  and pipes, varying every option. Each sheet's counts, table and exit code agreed, over 94,000 jobs.
- On 24,000 surveys with options, heights and cell sizes at their limits. `jobs` panicked only with
  cells 100 km wide or more, which no real survey has, so I don't count it. One case is a row of 33
  such cells, all 1520, with `--from 0,1 --to 3300000,1 --width 1 --height 1505 --slope 1000 --splay 0`.
- On ridges and knolls whose true ground I knew, with trees on them, and again once cut to Leave.
- With odd numbers and options, CR LF, a link, a named pipe, its own ground, two surveys in one file,
  300 MB of zero bytes, a full disk, and a file cut short, renamed over or written to during a run.
- On 192 million cells, with `--margin`, `--join` and `--window` at their largest, and with nothing
  clear. No run took over 6 s or 2.2 GB.

### Bugs
1. **A bare ridge that's within the allowance is cut down if trees stand beside it.** This is a 25%
   ridge with no gaps. Its crest is bare, at 1,500 m, and a stand 16 by 17 m is on its east flank:

       awk 'BEGIN { print "ncols 101\nnrows 101\nxllcorner 0\nyllcorner 0\ncellsize 1"
         for (y = 0; y < 101; y++) for (x = 0; x < 101; x++) {
           tree = x >= 51 && x <= 66 && y >= 42 && y <= 58
           height = 1500 - (x > 50 ? x - 50 : 50 - x) / 4 + 15 * tree
           printf "%.2f%s", height, (x < 100 ? " " : "\n") } }' > tmp/crest.asc
       tmp/main jobs tmp/crest.asc --from 50.5,42 --to 50.5,59 --width 1 --height 1499 --slope 0 --splay 0

   Only the crest is under that slope. By rule 5 in NOTES.md, and README.md's "Ridges up to this
   steep are kept" (30%), its ground should be 1,500 m. It shouldn't be vegetation, since there's
   nothing on it to cut. Without the trees, it's 17 uncertain cells with Growth 0.00, and "look".

   The program puts its ground at 1,496 m, and gives 17 cells of vegetation with Growth 4.00,
   Leave 1.00 and "cut". Likewise, the bare top of a 20% knoll, ringed by 10 m trees from 4 to 13 m
   out, was lowered by 4.53 m. The cells are still reported, and the verdict is right. The steps under
   "How it finds the ground" give the same 4 m, so those and rule 5 disagree.

### For the owner to decide
These follow from rules in README.md and NOTES.md. I tried them, and they could mislead someone.

- **Should Leave allow for an estimated ground that's too low?** The sheet says to measure it "from
  the ground", and a party can only use the real one. Put a stand 17 m square and 15 m tall astride
  that ridge, under a level slope at 1,505 m. Leave is 7.00, where the crest has 5 m of room, or 3 m
  with the margin. Cut to 7 m and surveyed again, it still pierces the slope by 2 m.
- **Should `--min-area` leave off a tree that's about to pierce the slope?** Area counts only the tip
  that's within the margin. On the benchmark valley, `--min-area 5` leaves off a tree 21 m tall that's
  13 cm below the slope. A tree that exactly touches it gave CLEAR, one small job and no table.
- **Should a job say that it has more than one obstacle?** Two trees 90 m apart, 15 and 14 m above the
  slope, are one job if a rising hedge runs between them. Only the first one's place is given. And a
  job that's 15 m above the slope today reads "cut soon and look", if that tree is on high ground.
- **Should `jobs` list what's kept as ground, if it's within the margin?** A flat stand 5 m tall and
  45 m across, 1 cm below the slope, gives CLEAR and no job.
- **Should more filled gaps be refused?** Each of these rows is CLEAR, with exit code 0:
  `-99 -99 -99`, where nothing was surveyed; `1500 255 1500`; and `1500 0 0 60 1500`, where one stray
  low height turns the check off for the whole survey. So is a swapped header over a blocked approach,
  if all of the heights are on one line, which is a limit that the owner has accepted.

## 8 January 2027, a second look
I looked where the last review didn't, and ran the built program:
- On stands whose true ground I knew: on even hillsides, beside gaps, among low cells, and with
  wider windows.
- On about 1,600 random surveys, each turned, mirrored and moved along with its approach. Every cell
  kept its label and heights, and every job its Above, Leave, Area and Do.
- On about 2,600 files with bytes changed where the reader's pieces meet, from files and pipes. Each
  was read exactly or rightly refused.
- With a socket, a pipe that drips, non-blocking streams, a partly read standard input, odd file
  names, UTF-16, decimal commas, signals and one core.
- On up to 200 million cells: with up to half of them gaps, with 1 cm cells, on mountains, and in
  strips as narrow as one cell. No run took over 10 s or 2.3 GB.

### Bugs
The last review's bug hasn't been fixed yet. This one goes the other way, and leaves trees uncut.

1. **On a hillside, trees are labeled ground, though their stand is narrower than the window.** This
   is an even 28% hillside with no gaps. A stand 30 m square is in the middle, 5 m above the land on
   all four sides. The approach runs along the contour, over the stand's lower corner:

       awk 'BEGIN { print "ncols 201\nnrows 201\nxllcorner 0\nyllcorner 0\ncellsize 1"
         for (y = 0; y < 201; y++) for (x = 0; x < 201; x++) {
           tree = x >= 80 && x < 110 && y >= 80 && y < 110
           printf "%.2f%s", 1468 + (x + y) / 5 + 5 * tree, (x < 200 ? " " : "\n") } }' > tmp/hill.asc
       tmp/main jobs tmp/hill.asc --from 40,80 --to 120,160 --width 26 --height 1504 --slope 0 --splay 0

   Without the trees it's CLEAR, so cutting would clear it. The cells should be vegetation, as they
   are when the land is level at 1,500 m, or at least uncertain. NOTES.md says that "doubt goes against
   the label ground, since nobody will go out to cut that". README.md says that the filter "shaves off
   whatever is narrower than the window" (40 m), and warns of this label only for a wider stand.

   The program gives 210 cells of ground, and no vegetation or uncertain ones. The sheet's only job
   has Above 4.80, Growth 0.00 and "report", so nobody is sent to cut or look. The cells are still
   reported, and the verdict is right. With all of the stand above a slope, 431 of its 900 cells are
   ground. Round stands, and a belt 60 by 30 m along a 25% hillside, were labeled ground in part too.

### For the owner to decide
These follow from rules in README.md and NOTES.md. I tried them, and they could mislead someone.
Each is on level land, with 1 m cells.

- **Should a few very low cells be able to make Leave taller than the tree?** Four cells that are 30 m
  too low, as sinkholes or survey noise would be, make a 30 m square around a 12 m tree. The slope is
  5 m up. The sheet says Growth 42.00 and Leave 33.00, where 3.00 is right, so a party would cut nothing.
  README.md warns of low cells only near a corner, and of Leave only on a ridge or a knoll.
- **Should a wider `--window` lose jobs?** README.md says only to make it wide enough. A stand 35 m
  square and 5 m tall, 1 cm below the slope, is "cut soon" at 40 or 50. At 60 or 100 the sheet is CLEAR
  with no job. A stand 70 m square and 13 m tall is a job at 80, and is gone at 130.
- **Should a gap count toward a stand's width?** A belt of 20 m trees, 30 m wide, is all "cut" under a
  slope 10 m up. With an unsurveyed river 11 m wide along it, none is: 20 m of it is "look", and the
  far 10 m is ground. If it's 1 cm below the slope, it's "cut soon" alone, and no job by the river.
