# Reviews

## 8 January 2027
I read the code that the proofs don't reach, and ran the built program:
- Against a reference of my own on 28,748 random surveys, up to 2,200 cells a side, in ten number
  formats, from files and pipes. The ground, the CSV, the counts, the distances past an edge and
  every column of the report agreed, and so did their order.
- On 300 landscapes of cones and pits as steep as the allowance. None was cut down.
- With a byte-order mark, CR LF, links, named pipes, its own output, two surveys in one file, a full
  disk, closed streams, and a file that was cut short, renamed over or overwritten during a run.
- On 192 million cells with windows up to 5 km, and with nothing clear. No run took ten seconds.

### Bugs
All three are now fixed. Each gave CLEAR and exit code 0, with no warning. The first two use a row of
three 1 m cells at 0,0, and
`obstacles --from 0,0.5 --to 3,0.5 --width 1 --slope 5 --splay 0 --height 1505`.

1. **A gap whose marker went through a 32-bit float was called clear.** The header has
   `NODATA_value -99.9`, and the heights are `1500 -99.90000152587890625 1500`. The second is -99.9
   as a grid of 32-bit floats holds it, so it's unsurveyed. It was read as a pit. With a marker that
   can't be a height, such as -3.4028235e+38 for -3.4028234663852886e+38, the survey was refused.
2. **A survey that was cut short inside its last height was accepted.** `1500 1500 1518.25` isn't
   clear. Cut to `1500 1500 151`, it should be refused, as it is when it's cut any shorter. It was
   read with a last height of 151 m.
3. **A survey that was overwritten during a run was read as part old and part new.** In 80 million
   cells, the old survey had a tree in its last cell, and the new one in its first. Neither is clear,
   so the answer should be NOT CLEAR or a refusal. Overwritten in place 15 ms into the run, it had
   no tree in either.

### For the owner to decide
The owner has since settled all five. The first three stay as they are, and the last two kinds of
survey are refused. README.md gives the limits.

These follow from rules in README.md and NOTES.md. I tried them, and they could mislead someone.
The first three change only labels and the estimated ground, and the cells are still reported.

- **Should growth beside a gap or the edge be uncertain?** Today it's vegetation. But a bare 60%
  hillside that climbs to the edge, or to a wide gap, is listed as vegetation with 12 m of growth.
  On a bare 25% hillside, which is within the allowance, a 2 m strip between two wide gaps has 5 m.
  Calling those uncertain would do the same to each real tree within 20 m of one missing cell.
- **Should a wide, raised patch be uncertain?** A flat stand of trees, 20 m tall and 59 m across, is
  labeled ground at the default window, with no note. Nobody would go out to cut it.
- **Should a lone, very low cell be refused?** One 0 near a corner of level ground at 1,500 m gave
  120 cells of vegetation, with 1,500 m of growth.
- **Should 0 be refused, or warned of, in a survey that's far above it?** If an exporter fills its
  gaps with 0 and the header doesn't say so, they're heights, and are called clear.
- **Should each line have to be one row?** With ncols and nrows swapped, the count is right and the
  cells are in the wrong places, so a blocked approach was CLEAR. The format allows other line
  breaks, so a check would refuse some good files.
