# Notes

## Open questions
SPEC.md is a short brief. These are the choices that its owner should look at.

- **What file does the survey come in?** I chose the ESRI ASCII grid, which GIS and drone-mapping
  programs export, with everything in meters.
- **What of heights finer than a centimeter?** They're rounded up as they're read, so that rounding
  can't hide an obstacle. "The surveyed surface" means that rounded height, so the estimated ground
  can be less than a centimeter above the number in the file.
- **What shape is the approach?** One flat, rising surface that widens away from the strip. The user
  gives all of its measurements. None has a default, since I don't know which standard applies.
- **When is an obstacle uncertain?** Whenever the heights alone can't say that cutting would clear
  it, or that it wouldn't.

## Rules that must always hold
1. The estimated ground is never above the surveyed surface.
2. Every cell that pierces the approach slope is reported, whatever its label.
3. A place that wasn't surveyed is never called clear, be it a gap in the grid or beyond its edge.
4. Every height is the same, to the centimeter, as a plain version's.
5. In a survey with no gaps, a ridge no steeper than the slope allowance isn't cut down.
6. A damaged survey is refused, and not read as some other landscape.
