# bareground

This command tells an airstrip's keepers which growth to cut. You give it a survey, which is a grid of
square cells with the height of the surface in each, and the approach slope, which is the rising
surface that everything near the strip has to stay below. It estimates the bare ground under the
vegetation, finds what pierces the slope or soon will, and prints a sheet for a cutting party.

## A sheet for a cutting party
These commands build the program and run `jobs` on the demo, which is a made-up hillside:

    stet build -o tmp/bareground
    tmp/bareground jobs demo/ridge.asc --from 254020,9312060 --to 254295,9312060 \
      --height 1520.5 --width 30 --slope 5 --splay 10

```text
NOT CLEAR
Cells under the slope: 3,192 clear, 76 vegetation, 709 ground, 123 uncertain, 12 unsurveyed.

Job  Out      Side       East       North  Above  Growth  Leave   Trim   Area     Size  Do
1      3  11 right  254023.00  9312049.00   1.27    0.00      -      -    192  16 x 12  look
2     41    7 left  254061.00  9312067.00   7.26    9.00   0.00   9.26     64    8 x 8  cut
3     97  13 right  254117.00  9312047.00  12.50   15.82   1.22  14.50    128  12 x 12  cut
4    131   19 left  254151.00  9312079.00   6.48   10.85   2.24   8.48     48    8 x 8  cut
5    155   1 right  254175.00  9312059.00  -1.38    4.04   3.42   0.62     16    4 x 4  cut soon
6    203  23 right  254223.00  9312037.00   9.30   13.40   1.89  11.30     64    8 x 8  cut
7    245   3 right  254265.00  9312057.00   1.39    0.00      -      -    188  34 x 12  look
8    247   33 left  254267.00  9312093.00  19.28   11.30      -      -     48    8 x 8  look
9    251   41 left  254271.00  9312101.00   6.62    0.00      -      -     64   26 x 4  look
10   245   39 left  254265.00  9312099.00   8.11    0.00      -      -  2,836  74 x 48  report
11   175   13 left  254195.00  9312073.00      ?       ?      -      -     48    8 x 8  survey

Each job is placed at its worst cell. Cut its growth down to Leave, measured from the ground.
The ground is an estimate, so cut lower if need be, to take Trim off the top of the worst growth.
Out and Side are measured from --from, looking toward --to. Size is east-west by north-south.
Area is in square meters, and the rest are in meters.
```

The first line is the verdict. It's CLEAR only if all of the land under the slope was surveyed, and
none of it pierces the slope. The second line counts the cells by [their labels](#the-labels).

The program exits with 0 if the approach is clear, 1 if it isn't, 2 for a bad option or survey, and 3
if the output couldn't be written.

### What you give it
The survey is an ESRI ASCII grid (.asc), with heights and coordinates in meters, or `-` to read one
from standard input. Take the approach's measurements from the standard that applies to your strip.

| Option | Meaning |
|-|-|
| `--from`, `--to` | The ends of the center line, as EAST,NORTH. `--from` is at the strip |
| `--height`, `--width` | The slope's height and width at `--from`. The height is on the survey's datum |
| `--slope`, `--splay` | How fast it climbs, and how fast each side spreads, in percent |

A cell is under the slope if any part of it is, and is held to the slope's height over its lowest
corner. One that's exactly that high is clear.

Two more options decide what the jobs are. Each is from 0 to 100 m, to the centimeter, and its
default is in parentheses.

| Option | Meaning |
|-|-|
| `--margin` (2) | The growth expected before the next survey. A clear cell is **rising** if it's above its estimated ground, and less than this far below the slope |
| `--join` (2) | Cells of one kind are in one job if they touch, or their centers are at most this far apart both east-west and north-south. Links chain |

### Reading the sheet
Every cell that's rising or isn't clear is in a job. There are three kinds of job. Growth comes first,
which is vegetation, uncertain and rising cells, then ground, and then unsurveyed cells. Each kind is in
order of Out, the distance from the strip. Rising cells alone leave the verdict CLEAR.

| Do | The job has |
|-|-|
| cut | vegetation |
| cut soon | rising cells, and no vegetation |
| look, or … and look | uncertain cells |
| report | ground that pierces the slope |
| survey | unsurveyed cells |

A job is placed at its worst cell, which is the highest against the slope. **Above** is that cell's
height over the slope, and **Growth** is its height over the estimated ground.

**A job may hold several obstacles, but the sheet places only the worst.** Two tall trees that are 90 m
apart are one job if a rising hedge runs between them. So go over all of a job's Size, or use
[`obstacles`](#the-other-commands), which gives a line to each obstacle that stands apart.

**Leave** is how tall growth may be left, from the estimated ground, so that each of the job's
vegetation and rising cells has room to grow by the margin. At 0.00, cutting to the ground clears
them today, but may not leave that much room.

**Trim** is the most that any of those cells must lose from its top to be the margin below the slope.
The estimated ground can be too low, so cutting to Leave may not be enough: cut lower if need be, to
take Trim off the worst growth. The job's other growth may need to lose as much, but never more.
Trim may exceed Growth. Neither Leave nor Trim says anything about uncertain cells, and both are `-`
if the job has nothing to cut.

Growth that's mistaken for ground is never seen as rising, so it gets no job until it pierces the
slope. That can happen to low brush and to a wide stand of trees, as
[How it finds the ground](#how-it-finds-the-ground) explains.

### A shorter sheet
`--min-area` (0) is a whole number of square meters, from 0 to 1,000,000. A job is **small** if its
Area, as it's printed and after joining, is less than that. Small "survey" jobs are left off the
table, and counted in a line above it. On the demo, `--min-area 50` leaves off job 11:

```text
Small jobs left off: 1, with an Area of 48 in all.
```

**Every other job stays, however small it is,** as jobs 4, 5 and 8 do there, since one thin tree can
block an approach, or be about to.

The jobs that stay keep their order and their numbers from the full sheet, so the numbers may skip.
If none stays, there's no table. The verdict, the counts and the exit code don't change.

## The other commands
`obstacles` reports what pierces the slope today, and the gaps, which are the cells that the survey has
no height for. It takes the options of `jobs`, apart from `--margin`, `--join` and `--min-area`, and
gives the same verdict, counts and exit code.

    tmp/bareground obstacles demo/ridge.asc --from 254020,9312060 --to 254295,9312060 \
      --height 1520.5 --width 30 --slope 5 --splay 10

```text
NOT CLEAR
Cells under the slope: 3,192 clear, 76 vegetation, 709 ground, 123 uncertain, 12 unsurveyed.

Label       Above  Growth       East       North  Out      Side  Cells     Size  Note
vegetation  12.50   15.82  254117.00  9312047.00   97  13 right     32  12 x 12
vegetation   9.30   13.40  254223.00  9312037.00  203  23 right     16    8 x 8
vegetation   7.26    9.00  254061.00  9312067.00   41    7 left     16    8 x 8
vegetation   6.48   10.85  254151.00  9312079.00  131   19 left     12    8 x 8
ground       8.11    0.00  254265.00  9312099.00  245   39 left    709  74 x 48
uncertain   19.28   11.30  254267.00  9312093.00  247   33 left     12    8 x 8  growth on high ground
uncertain    1.39    0.00  254265.00  9312057.00  245   3 right     47  34 x 12  a ridge or low brush
uncertain    1.27    0.00  254023.00  9312049.00    3  11 right     48  16 x 12  a ridge or low brush
uncertain    6.62    0.00  254271.00  9312101.00  251   41 left     16   26 x 4  near a gap or the edge
unsurveyed      ?       ?  254195.00  9312073.00  175   13 left     12    8 x 8

Each line is a patch of touching cells, and gives the one that's farthest above the slope.
Growth is its height over the estimated ground. Out and Side are measured from --from, looking
toward --to. Size is east-west by north-south. All are in meters.
```

Each cell that isn't clear is counted in one patch. Add `--cells` to list those cells one by one, as CSV.

`ground` prints the estimated ground as a grid, and exits with 0 once it has:

    tmp/bareground ground demo/ridge.asc > tmp/ground.asc

## How it finds the ground
The program slides a square, called a **window**, over the survey. It takes the lowest height in the
window at each place, and then the highest of those lows. On level land, that shaves off whatever is
narrower than the window. It does this in steps, with a wider window each time. A ridge loses a little
at each step, but a tree goes all at once, so only a large loss is taken for growth. Together, those
steps are called the **filter**. All three commands take its options:

| Option | Meaning |
|-|-|
| `--window` (40) | The largest window, in meters. Make it wider than any clump of growth, but not by much, since a wider one keeps taller growth as ground |
| `--allowance` (30) | On bare land with no gaps, ridges up to this steep, in percent, are kept. Beside trees or a gap, a bare crest may still be labeled vegetation. Lower it on flat land, to strip lower brush |
| `--roughness` (0.3) | Bumps up to this high, in meters, are kept |

A window's radius is how far it reaches from its middle cell. That goes 1, 2, 4… cells, up to the least
that spans `--window`. Where a step leaves a cell lower than the last step did, by more than the
roughness plus the allowance over the distance that the window's corners moved (1.415 times the
radius's growth, with the rise rounded up to a centimeter), the ground becomes that lower height.
Windows pass over gaps, and aren't centered on them.

So the filter keeps some growth as ground:
- It keeps brush that's low enough to be a bump or a ridge, and any stand that's wider than the window.
- **A gap beside a stand counts toward its width.** With the default window, a belt of trees that's
  30 m wide is stripped, but it's kept as ground if an unsurveyed river 11 m wide runs along it.
- On a hillside, it can leave a stand's lower side as it is.

## The labels
Each cell under the slope that isn't clear gets one of these labels.

| Label | Meaning |
|-|-|
| vegetation | Cutting it down to the estimated ground would clear it |
| ground | The ground itself seems to pierce the slope |
| uncertain | Go and look. It's growth on ground that's too high as well, or a rise that only the allowance kept, or what looks like ground within half a window of a gap or the survey's edge, or above a sharp drop |
| unsurveyed | The survey has no height there, so the approach isn't clear |

A step between two cells that share a side is **sharp** if their surveyed heights differ by more than
the filter's first step allows, which is 0.73 m with the defaults and 1 m cells. From a cell that
would be ground, the program looks north, south, east and west, as far as the largest window's radius.
If the first sharp step in any of those directions goes down, the cell is **above a sharp drop**. It
may be the top of a stand of trees on a hillside, which the windows don't strip.

No filter option changes which cells are reported. But the labels are estimates from heights alone:
- The top of a bare bank is above a sharp drop too, and so is uncertain.
- Growth with no sharp edge may still be labeled ground, with no note. So may the middle of a stand
  that's wider than the window.
- What looks like growth beside a gap or the survey's edge is labeled vegetation, though it may be a
  bare hillside. So is a hut, or a crest that's steeper than the allowance.
- A bare crest that's within the allowance may be labeled vegetation too, with meters of Growth, if
  trees stand beside it. Brush that thickens toward the trees could have the same heights.
- A very low cell is taken as a height, unless it's refused as a filled gap. A few of them can pull
  the estimated ground down anywhere, and near a corner one is enough. Bare land nearby may then be
  labeled as very tall vegetation, and Leave may be taller than the trees.

## Bad surveys
All three commands refuse a survey that seems to have been exported wrongly, but can't catch every one.

**Gaps that were filled with 0, -1 or -99.** A survey is refused if it has a height of 0 or less, a
height above 100 m, and none between those, or if all of its heights are 0. The message gives the
lowest height. If that marks gaps, make it the header's NODATA_value. Filled gaps aren't seen in a
survey that reaches down to 100 m, nor if they were filled with a number above 0.

**A header with ncols and nrows swapped.** A survey is refused if those differ, and its first line of
heights has exactly nrows of them, counting gaps. If the header is right, put each row on its own
line. A swap isn't seen in a file whose lines aren't its rows.

## Speed
On four cores with AVX-512, a survey of 192 million cells (3 km by 1 km at 12.5 cm, in a 1.7 GB file
that's in the page cache) takes:

| Command | Time | Memory |
|-|-|-|
| `obstacles`, with or without `--cells`, where 1% of the cells aren't clear | 0.2 s | 80 MB |
| `jobs`, with any `--join` or `--min-area` | 0.25 s | 100 MB |
| `ground` | 0.65 s, or 0.8 s into a file | 335 MB |

- Heights are read fastest from a file, and when they all have the same number of decimal places,
  up to four. They're kept in little more than a byte each.
- `obstacles` checks the slope as it reads. It keeps only the part of the survey that's near a cell
  that pierces it, and estimates the ground only there. So it costs more the more that isn't clear.
- `jobs` does the same for each cell that's within the margin, so `--margin 100` takes 2 s and
  600 MB. If 1% of the cells need work and nearly each is a job, it takes 3 to 4 s and 1.3 GB.
- Sharp drops are found in four sweeps, and not by looking out from each cell. Where rough grass
  covers land that pierces the slope, they can split the report into many small patches.
- `ground` keeps the whole survey, so that it prints nothing for a damaged one.
- The windows are vector code, in 16 bits wherever the land nearby spans under 655 m. Those with a
  radius over 32 cells are skipped wherever bounds from blocks of 8 by 8 cells show that they'd
  change nothing. So steep or broken land takes longer, but the answer is always exact.

To time a build on that survey, or to compare several:

    stet build bench/valley.stet -o tmp/valley && tmp/valley > tmp/valley.asc
    python3 bench/time.py tmp/valley.asc tmp/bareground

## What's proved and what's tested
### What's proved
The compiler proves these statements for every run that finishes. All but the last two take it as given
that the survey was read correctly, and that the slope is the one that the options describe. None of
them covers printing the output. The second column says where to find each in the code.

| What | Where |
|-|-|
| Each cell under the slope that's too high or is a gap is found once, with its own place and heights. So is each rising cell, for `jobs`. No other cell is | `Sieve`, `Findings` |
| If a cell under the slope is too high or is a gap, or the approach leaves the survey, the verdict is NOT CLEAR and the exit code is 1. Rising cells change neither | `Findings.is_clear`, `Slope`, `report.verdict`, `print_findings` |
| `--cells` has one line for each cell that isn't clear, with its place, label and heights, and no others but its heading | `write_in_groups` |
| Each cell that isn't clear is counted in a patch with its label, and the report has a line with each patch's label | `patches.find`, `report.text` |
| Each cell that's rising or isn't clear is in exactly one job, and no other cell is in any | `jobs.find` |
| Once a job's vegetation and rising cells are cut to its Leave, measured from the estimated ground, none pierces the slope. Unless Leave is 0, none does after growing by the margin | `jobs.find` |
| Once each of those cells has lost the job's Trim from its top, it's at least the margin below the slope, wherever the real ground is | `jobs.find` |
| Each job either stays or is counted as left off, with its Area, and never both. The table has a line for each that stays, in order, with the number and values that it has on the full sheet | `Shortlist.new`, `sheet.text` |
| A job with a cell that's rising or pierces the slope stays, whatever `--min-area` is | `jobs.find`, `Shortlist.new` |
| The estimated ground is never above the surface | `Ground.new` |
| Whatever shortcuts the fast code takes, the estimated ground is the same, to the centimeter, as that of a plain model of the filter (src/model.stet) | `Ground.new` |
| A cell that's too high is vegetation exactly when cutting it to the estimated ground would clear it. It's ground only if nothing was stripped from it, no gap or edge is within half a window, and it isn't above a sharp drop. It has the note "above a sharp drop" only if it is, and would otherwise be ground | `Labeler.status_of`, `Findings` |
| `obstacles` and `jobs` keep only part of the survey, but give the same ground and labels as all of it would | `Findings`, `Keeper` |
| Every cell is a gap or a height from -500 to 9,000 m. The heights that are read by vector code are the file's, rounded up to a centimeter | `Parsed`, `Pattern.read` |
| The check for filled gaps follows the rule under "Bad surveys" exactly, and gives the lowest height. It looks at every cell of each part of the survey that it's given | `Lows`, `Parsed` |

Nothing proves that the estimated ground is near the real ground. On a ridge or a knoll, under trees
or beside them, it can be several meters too low, even where the land is within the allowance. There
a bare crest may be labeled vegetation, and **growth that's cut to Leave from the real ground may
still pierce the slope.** Trim is measured from the surveyed top, so it holds there too.

Nothing proves that the program doesn't panic, which is to stop at a bug of its own. If it does,
it exits with 101.

### What's checked on every run
The program checks these as it runs, and panics if one is false:
- `obstacles` runs with no margin, so it lists no rising cell.
- Before `obstacles` or `jobs` gives a verdict, it has gone through as many cells as the header gives.
- Those two commands keep the survey for as far around each obstacle as the filter looks, and `ground`
  never reads a row that it has already freed.
- The estimated ground isn't above the surface. That's proved too, without relying on this check.

### What's only tested
- **Reading the survey.** Tests check that the header is understood, that the right numbers are taken
  for gaps, that the heights which vector code doesn't read are right, and that the cells are in order.
- **Refusing a bad survey.** Tests check that a file is refused if it's damaged, cut short or changed
  during the run, or if its ncols and nrows seem to be swapped. The rule for filled gaps is proved, but
  only tests show that it's applied to the whole survey, and that a survey which breaks it is refused.
- **Following the options.** Tests check that the slope, the margin and the filter are the ones that you
  asked for. That includes which cells are under the slope, and how high it is over each.
- **The survey's edges.** Tests check that an approach which stays inside the survey isn't said to leave
  it, and that the distance is right for one that does.
- **The sheet.** Tests check which cells share a job, and that Leave is no lower and Trim no larger than
  they need to be. They also check a job's other numbers, its Do, the order of the jobs, and that each
  job's line shows those values.
- **The shorter sheet.** Tests check that exactly the small "survey" jobs are left off, so that none is at
  `--min-area 0`. They also check that those jobs have no line in the table, that the line which counts
  them is right, and that the columns are as wide as they should be.
- **The report.** Tests check which cells make up a patch, and everything on its line besides the label.
  They also check the counts under the verdict, and the order of the lines in the report and the CSV.
- **The ground.** Tests check that `ground` prints the heights that were estimated, and that bare land
  with no gaps, and nothing steeper than the allowance, is left as it is.
- **Printing.** Tests check that the output is really written, and that failures exit with 2 or 3.

Most of those tests compare the program with a slow, plain version of it (src/plain.tests) on generated
surveys. That version shares no code with the model that the proofs use, so it checks the model too.
test/plain.py compares the built program's ground and list of cells with a second plain version, so that
real vector instructions and threads are tested as well.
