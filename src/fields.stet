// Numbers laid out over the map, and their maximums. Only proofs use these.
import ./area { Area }
import ./levels { Level }

// It's 0 everywhere outside its area.
pub spec data Field { area: Area, rows: List<List<Int>> }

pub spec fn empty_field() -> Field {
  Field { area: Area { left: 0, top: 0, width: 0, height: 0 }, rows: [] }
}

pub spec fn Field.at(self, x: Int, y: Int) -> Int {
  opaque
  if not @area.has(x, y) { return 0 }
  row = @rows.get(y - @area.top) else return 0
  row.get(x - @area.left) else 0
}

pub spec fn field_of(area: Area, value: fn(Int, Int) -> Int) -> Field {
  opaque

  claim result.area == area
  claim every y in area.top..area.top + area.height {
    every x in area.left..area.left + area.width { result.at(x, y) == value(x, y) }
  }

  columns = range_list(area.left, area.left + area.width)
  Field {
    area,
    rows: range_list(area.top, area.top + area.height).map(y => columns.map(x => value(x, y))),
  }
}

// Where a row's greatest number is, from the column `left` up to `right`.
spec fn Field.peak_in_row(self, left: Int, right: Int, y: Int) -> Int {
  opaque

  decreases max(right - left, 0)
  claim left <= result < max(right, left + 1)
  claim every x in left..right { @at(x, y) <= @at(result, y) }

  if right <= left + 1 { return left }
  best = @peak_in_row(left, right - 1, y)
  if @at(right - 1, y) > @at(best, y) { right - 1 } else { best }
}

// The same for a rectangle.
pub spec fn Field.peak(self, left: Int, right: Int, top: Int, end: Int) -> (Int, Int) {
  opaque

  decreases max(end - top, 0)
  claim left <= result.0 < max(right, left + 1), top <= result.1 < max(end, top + 1)
  claim every y in top..end {
    every x in left..right { @at(x, y) <= @at(result.0, result.1) }
  }

  if end <= top + 1 { return (@peak_in_row(left, right, top), top) }
  (best, x) = (@peak(left, right, top, end - 1), @peak_in_row(left, right, end - 1))
  if @at(x, end - 1) > @at(best.0, best.1) { (x, end - 1) } else { best }
}

// The greatest number in a rectangle, or 0 if none is greater.
pub spec fn Field.most(self, left: Int, right: Int, top: Int, end: Int) -> Int {
  opaque

  claim result >= 0

  if right <= left or end <= top { return 0 }
  (x, y) = @peak(left, right, top, end)
  max(@at(x, y), 0)
}

pub spec fn Field.most_near(self, x: Int, y: Int, radius: Int) -> Int {
  @most(x - radius, x + radius + 1, y - radius, y + radius + 1)
}

pub spec fn Field.peak_near(self, x: Int, y: Int, radius: Int) -> (Int, Int) {
  @peak(x - radius, x + radius + 1, y - radius, y + radius + 1)
}

// Whether each of some levels is the greatest in its column. The first is for the column `left`.
pub spec fn Field.has_columns<T: Level + Number>(
  self,
  numbers: [T],
  left: Int,
  top: Int,
  end: Int,
) -> Bool {
  every i, number in numbers { number.value() == @most(left + i, left + i + 1, top, end) }
}

pub proof fn most_is_greatest(field: Field, left: Int, right: Int, top: Int, end: Int) {
  spec most = field.most(left, right, top, end)
  spec peak = field.peak(left, right, top, end)
  claim every y in top..end {
    every x in left..right { field.at(x, y) <= most }
  }

  claim most == 0
    or (left <= peak.0 < right and top <= peak.1 < end and most == field.at(peak.0, peak.1))
}

pub proof fn is_greatest_near(field: Field, column: Int, row: Int, radius: Size) {
  spec most = field.most_near(column, row, radius)
  spec peak = field.peak_near(column, row, radius)
  claim every y in row - radius..row + radius + 1, x in column - radius..column + radius + 1 {
    field.at(x, y) <= most
  }

  claim most == max(field.at(peak.0, peak.1), 0)
}

// In each of some columns, two ranges of rows that meet or overlap make one. The first ends at
// `stop`, and the second begins at `start`.
pub proof fn join_columns(
  field: Field,
  left: Int,
  count: Int,
  top: Int,
  start: Int,
  stop: Int,
  end: Int,
) {
  require top <= start <= stop <= end
  claim every i in 0..count {
    (x, next) = (left + i, left + i + 1)
    field.most(x, next, top, end)
      == max(field.most(x, next, top, stop), field.most(x, next, start, end))
  }
}

pub proof fn same_near(a: Field, b: Field, column: Int, row: Int, radius: Int) {
  require every y in row - radius..row + radius + 1 {
    every x in column - radius..column + radius + 1 { a.at(x, y) == b.at(x, y) }
  }

  claim a.most_near(column, row, radius) == b.most_near(column, row, radius)
}
