// The survey files that tests give to the command.
import ./plain { Survey, meters }
import ./scenes { survey_of }
import ./units { meter, meters_text }

// To make a damaged file, change a field of a good one. `heights` is all that follows the header.
pub data SurveyFile {
  columns: Int,
  rows: Int,
  cell: Int = meter,
  west: Int = 0,
  south: Int = 0,
  gap_marker: Text? = none,
  heights: Text,
}

// Each line of `drawing` is a row of heights, in meters.
pub fn SurveyFile.new(drawing: Str, cell: Int = meter, gap_marker: Str = "-9999") -> SurveyFile {
  lines = drawing.lines()
  columns = lines[0].words().count()
  SurveyFile { columns, rows: lines.size, cell, gap_marker, heights: "{drawing}\n" }
}

pub fn file_of(survey: Survey) -> SurveyFile {
  layout = survey.layout
  words = plain.heights_of(survey.cells).map(cm => meters(cm, "-9999"))
  SurveyFile {
    columns: layout.columns,
    rows: layout.rows,
    cell: layout.cell,
    west: layout.west,
    south: layout.south(),
    heights: words.chunks(layout.columns).map(row => row.join(" ") + "\n").join(""),
  }
}

pub fn SurveyFile.text(self) -> Text {
  var header = "ncols {@columns}\nnrows {@rows}\n"
  header.add("xllcorner {meters_text(@west)}\nyllcorner {meters_text(@south)}\n")
  header.add("cellsize {meters_text(@cell)}\n")
  if @gap_marker is some(marker) { header.add("NODATA_value {marker}\n") }
  header + @heights
}

// One tree, 8 m tall, and the options for an approach over it, apart from --height.
pub const tree = SurveyFile("10 18 10")
pub const row_of_three = "--from 0,0.5 --to 3,0.5 --width 1 --slope 5 --splay 0"

// A 25% ridge whose crest is in column 12, with 15 m trees in some columns.
pub fn wooded_ridge(first: Int, last: Int) -> SurveyFile {
  file_of(survey_of(25, 1, 4 * meter, (x, _) => {
    150_000 - 100 * (x - 12).abs() + if first <= x <= last { 1500 } else { 0 }
  }))
}

// An approach over all of a survey that has 12 by 3 cells of 2 m.
pub const eastward = "--from 0,3 --to 24,3 --height 1505 --width 6 --slope 5 --splay 0"
