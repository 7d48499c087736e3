fn parse(text: Str) -> Header {
  var lines = Lines.new()
  for line in text.lines() {
    is_header = lines.add(line)
    expect is_header
  }

  lines.header()
}

const size = "ncols 3\nnrows 2\n"
const corner = "xllcorner 100\nyllcorner 200\n"

test "a header gives the grid's edges" {
  header = parse("{size}{corner}cellsize 0.5\nNODATA_value -1")
  expect header.layout
    == Layout { columns: 3, rows: 2, west: 100 * meter, north: 201 * meter, cell: meter / 2 }
  expect (header.layout.east(), header.layout.south()) == (101_500_000, 200 * meter)
  expect header.gap_marker == -1.0
}

test "its lines may be in any order and any case, and may give a cell's center" {
  expect parse("CELLSIZE\t2 \n\nyllcenter 201\n  XllCenter   101\n{size}")
    == parse("{size}{corner}cellsize 2\nnodata_value -9999")
}

test "it ends at the first line of heights" {
  var lines = Lines.new()
  expect not lines.add(each("12.5 13", "nan 13", "-9999"))
}

test "a damaged header is refused" {
  expect parse("") fails :missing(:ncols)
  expect parse("{size}{corner}") fails :missing(:cellsize)
  expect parse("{size}xllcorner 0\ncellsize 1") fails :missing(:yllcorner)
  expect parse("{size}ncols 3") fails :repeated(:ncols)
  expect parse("{size}{corner}xllcenter 0\ncellsize 1") fails :both(:xllcorner, :xllcenter)
  expect parse("{size}{corner}cellsize 0.00027") fails :tiny_cells
  expect parse("{size}{corner}cellsize 90000000") fails :too_wide
}

test "a count is a whole number above zero" {
  expect parse(
    "ncols {each("", "0", "-3", "2.5", "1e30", "nan", "three", "3 4")}"
  ) fails :bad_value(:ncols)
}

test "a cell's size is above zero" {
  expect parse("{size}{corner}cellsize {each("0", "-1", "nan", "inf")}") fails :bad_value(:cellsize)
}
