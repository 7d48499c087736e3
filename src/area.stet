// A rectangle of cells.
pub data Area { left: Int, top: Int, width: Size, height: Size }

pub fn Area.right(self) -> Int { @left + @width }
pub fn Area.end(self) -> Int { @top + @height }
pub fn Area.size(self) -> Int { @width * @height }

pub spec fn Area.is_near(self, column: Int, row: Int, margin: Int) -> Bool {
  @left - margin <= column < @left + @width + margin
    and @top - margin <= row < @top + @height + margin
}

pub spec fn Area.has(self, column: Int, row: Int) -> Bool { @is_near(column, row, 0) }

pub fn Area.holds(self, other: Area) -> Bool {
  @left <= other.left and other.right() <= @right() and @top <= other.top and other.end() <= @end()
}

// Where one of the grid's cells is in a list of just this area's.
pub fn Area.index(self, column: Int, row: Int) -> Int { (row - @top) * @width + column - @left }

// The cells within `margin` of this area.
pub fn Area.grown(self, margin: Size) -> Area {
  Area {
    left: @left - margin,
    top: @top - margin,
    width: @width + 2 * margin,
    height: @height + 2 * margin,
  }
}

// The cells that are in both areas, which have to meet.
pub fn Area.within(self, other: Area) -> Area {
  (left, top) = (max(@left, other.left), max(@top, other.top))
  Area {
    left,
    top,
    width: min(@right(), other.right()) - left,
    height: min(@end(), other.end()) - top,
  }
}

// The least area that holds both.
pub fn Area.around(self, other: Area) -> Area {
  (left, top) = (min(@left, other.left), min(@top, other.top))
  Area {
    left,
    top,
    width: max(@right(), other.right()) - left,
    height: max(@end(), other.end()) - top,
  }
}

// Each part is to be worked on with a margin around it, so this joins two whenever that's less
// work.
pub fn add_part(edit parts: List<Area>, part: Area, margin: Size) {
  var joined = part
  while parts.find_where(other => is_worth_joining(joined, other, margin)) is some(at) {
    joined = joined.around(parts.swap_remove(at))
  }

  parts.push(joined)
}

fn work(part: Area, margin: Size) -> i128 {
  i128(part.width + 2 * margin) * (part.height + 2 * margin)
}

fn is_worth_joining(a: Area, b: Area, margin: Size) -> Bool {
  work(a.around(b), margin) <= work(a, margin) + work(b, margin)
}
