# Notes

## Rules that must always hold
1. The estimated ground is never above the surveyed surface.
2. Every cell that pierces the approach slope is reported, whatever its label.
3. A place that wasn't surveyed is never called clear, be it a gap in the grid or beyond its edge.
4. Every height is the same, to the centimeter, as a plain version's.
5. In a survey of bare land with no gaps, a ridge no steeper than the slope allowance isn't cut down.
   With growth or a gap nearby it may be, and its bare crest is then taken for growth.
6. A survey that's cut short, or has a bad header, a bad height or too many heights, is refused.
7. A survey is refused if it has a height of 0 or less, one above 100 m and none between those, or if
   it has heights and all are 0. This goes by all of its rounded heights, and gaps aren't heights.
8. A survey is refused if its ncols and nrows differ, and the line that its first height is on has
   exactly nrows heights, counting gaps. A line ends at a line feed, or at the end of the file.
9. Every cell that needs work is in exactly one job, and no other cell is in any. A cell under the
   slope needs work if it isn't clear, or is rising: clear, but above its estimated ground and less
   than `--margin` below the slope.
10. Once a job's vegetation and rising cells stand no taller than its Leave above the estimated
    ground, none pierces the slope. Unless Leave is 0.00, none does after growing by the margin.
    Once each has lost the job's Trim from its top, it's at least the margin below the slope,
    wherever the real ground is.
11. `jobs` refuses the surveys that `obstacles` does, and gives the same verdict, counts and exit
    code, whatever `--min-area` is. So a rising cell counts as clear.
12. A job with a cell that's rising or pierces the slope stays in the table, however small it is.
    Each job of the full sheet is either in the table, with the same number and values, or counted in
    the line "Small jobs left off", and never both.
13. A cell is never labeled ground if it's above a sharp drop, as README.md defines that.

## Other rules
- Heights are rounded up to a centimeter as they're read, so that rounding can't hide an obstacle.
  "The surveyed surface" means that rounded height, so the estimated ground can be less than a
  centimeter above the number in the file.
- The approach is one flat surface, and none of its measurements has a default.
- An obstacle is uncertain whenever the heights alone can't say that cutting would clear it, or that
  it wouldn't. Doubt goes against the label ground, since nobody will go out to cut that. So a survey
  that's peppered with gaps has few cells labeled ground, or none.
- A survey must end with a line break or a space, or else one that was cut short in its last height
  couldn't be told from a whole one.
- A height is from -500 to 9,000 m. Any other number, apart from the NODATA_value, is refused, since
  it's likely to be an undeclared marker for a gap.
- A cell is a gap if it's `nan` or equals the NODATA_value, which is -9999 if the header has none.
  They're compared as 32-bit floats, which is how grids are often kept.
- The message for filled gaps gives the lowest height as it's rounded, so a fill of -99.999 is named
  as -99.99. The NODATA_value still has to be the number in the file.
- Apart from rule 8, lines may break anywhere between heights.
- A file whose size or modification time changes while it's being read is refused.
- Coordinates and the cell size are rounded to a micrometer, and are within 100,000 km. Cells under
  a millimeter are refused, as they mean that the grid is in degrees.
- A cell that only touches the approach's outline isn't under it.
- The slope's height over a cell is rounded down to a centimeter, and is never below `--height`.
- The part of an approach that's beyond the survey is reported as a distance past each edge, and not
  as cells. With `--cells`, that and the verdict go to standard error.
- A patch's cells have the same label and note, and touch at a side or a corner. Patches are listed
  by label and note, and then with the highest above the slope first. Those above a sharp drop come
  last among the uncertain ones.
- `--join` is held to the exact distance between cells' centers, and not to East and North as they're
  printed. Area goes by the exact cell size too.
- A `--margin` or `--join` that isn't a whole number of centimeters is refused, and not rounded.
- A job's number has no commas. Both numbers in "Small jobs left off" have them.
- The sheet's columns are as wide as the headings and the lines that stay need. With no table, there's
  no legend.
- Rows and columns count from 1, from the northwest corner. A cell's coordinates are its center's.
- `ground` writes gaps as -9999, and doesn't fill them.
