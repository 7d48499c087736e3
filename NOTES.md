# Notes

## Open questions
SPEC.md is a short brief. These are the choices that its owner should look at. REVIEWS.md has
five more, with examples.

- **What file does the survey come in?** I chose the ESRI ASCII grid, which GIS and drone-mapping
  programs export, with everything in meters.
- **What of heights finer than a centimeter?** They're rounded up as they're read, so that rounding
  can't hide an obstacle. "The surveyed surface" means that rounded height, so the estimated ground
  can be less than a centimeter above the number in the file.
- **What shape is the approach?** One flat, rising surface that widens away from the strip. The user
  gives all of its measurements. None has a default, since I don't know which standard applies.
- **When is an obstacle uncertain?** Whenever the heights alone can't say that cutting would clear
  it, or that it wouldn't. Doubt goes against the label ground, since nobody will go out to cut
  that. So a survey that's peppered with gaps has few cells labeled ground, or none. What looks like
  growth beside a gap or the edge is still vegetation, though it may be a bare hillside.
- **Must each cell have its own line?** The report counts each in one patch, since a single tree is
  hundreds of cells. `--cells` lists them one by one.
- **Must a survey end with a line break?** Yes, or with a space. Otherwise one that was cut short in
  its last height, from 1518.25 to 151, couldn't be told from a whole one. A file that was typed by
  hand may be refused for this, and the message says how to mend it.

## Rules that must always hold
1. The estimated ground is never above the surveyed surface.
2. Every cell that pierces the approach slope is reported, whatever its label.
3. A place that wasn't surveyed is never called clear, be it a gap in the grid or beyond its edge.
4. Every height is the same, to the centimeter, as a plain version's.
5. In a survey with no gaps, a ridge no steeper than the slope allowance isn't cut down.
6. A survey that's cut short, or has a bad header, a bad height or too many heights, is refused.

## Other rules
- A height is from -500 to 9,000 m. Any other number, apart from the NODATA_value, is refused, since
  it's likely to be an undeclared marker for a gap.
- A cell is a gap if it's `nan` or equals the NODATA_value, which is -9999 if the header has none.
  They're compared as 32-bit floats, which is how grids are often kept.
- Only the count of heights is checked against the header, and not where the lines break.
- A file whose size or modification time changes while it's being read is refused.
- Coordinates and the cell size are rounded to a micrometer, and are within 100,000 km. Cells under
  a millimeter are refused, as they mean that the grid is in degrees.
- A cell that only touches the approach's outline isn't under it.
- The slope's height over a cell is rounded down to a centimeter, and is never below `--height`.
- The part of an approach that's beyond the survey is reported as a distance past each edge, and not
  as cells. With `--cells`, that and the verdict go to standard error.
- A patch's cells have the same label and note, and touch at a side or a corner. Patches are listed
  by label and note, and then with the highest above the slope first.
- Rows and columns count from 1, from the northwest corner. A cell's coordinates are its center's.
- `ground` writes gaps as -9999, and doesn't fill them.
