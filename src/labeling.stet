// The rule that gives a surveyed cell its status. sites.stet has its specification.
import ./approach { Margin, Slope }
import ./area { Area }
import ./drops { CellsAboveDrops }
import ./grid { Grid }
import ./sites { Site, site_of }
import ./sketch { Sketch }
import ./statuses { Reading, Status }
import ./terrain { Filter, HeightDifference, Widest }

// What it takes to label some cells, besides their own readings.
pub type Labeler {
  margin: Margin,
  roughness: HeightDifference,
  widest: Widest,
  above_drops: CellsAboveDrops,
  pub readonly site: ProofOnly<Site>,
}
  claim @margin == @site.slope.approach.margin, @roughness == @site.filter.roughness
  claim @widest.of == @site.survey, @widest.radius == @site.radius()
  claim @above_drops.of == @site.survey, @above_drops.covers(@widest.area)
  claim @above_drops.search.radius == @site.radius()
  claim @above_drops.search.allowed == @site.filter.first_tolerance(@site.survey.layout.cell)

pub spec fn Labeler.bare_area(self) -> Area { @widest.area }

// `bare_area` has to hold each bare obstacle that it will be asked about. It's usually empty.
pub fn Labeler.new(
  survey: Grid,
  filter: Filter,
  coarse: Sketch,
  slope: Slope,
  bare_area: Area,
) -> Labeler {
  proved require coarse.of == survey.surface()
  claim result.site == site_of(survey, filter, slope), result.bare_area() == bare_area

  Labeler {
    margin: slope.approach.margin,
    roughness: filter.roughness,
    widest: Widest(survey, filter, coarse, bare_area),
    above_drops: drops.find(survey, filter.drop_search(survey.layout.cell), bare_area),
    site: proof_only(site_of(survey, filter, slope)),
  }
}

// Labels a surveyed cell. It's called ground only on good evidence, since nobody will go out to cut
// what has that label.
pub inline fn Labeler.status_of(self, cell: Reading, x: Int, y: Int) -> Status {
  proved require @site.has_reading(x, y, cell)
  proved require if cell.is_bare_obstacle() { @bare_area().has(x, y) }
  claim @site.is_fair(x, y, cell, result)

  if cell.surface <= cell.limit {
    return if cell.growth() > 0 and cell.above() > -@margin { :rising } else { :clear }
  }

  if cell.ground <= cell.limit { return :growth }
  if cell.ground < cell.surface { return :growth_on_high_ground }
  if @widest.is_near_gap(x, y) { return :near_gap }

  // Only the slope allowance kept this cell above the slope, and it keeps low brush as well.
  opened = @widest.height(x, y)
  if opened < cell.surface - @roughness and opened <= cell.limit { return :ridge_or_brush }

  // On a hillside, the windows leave the lower side of a stand of trees as it is.
  if @above_drops.has(x, y) { :above_drop } else { :bare_ground }
}
