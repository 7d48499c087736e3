// A column or a row, which may be as far off the grid as a Size can take it.
type Place = Int where -(1 << 56) <= it <= 1 << 56

// A rectangle of cells.
pub data Area { left: Place, top: Place, width: Size, height: Size }

pub const nowhere = Area { left: 0, top: 0, width: 0, height: 0 }

pub fn Area.right(self) -> Int { @left + @width }
pub fn Area.end(self) -> Int { @top + @height }
pub fn Area.size(self) -> Int { @width * @height }

pub spec fn Area.is_near(self, column: Int, row: Int, border: Int) -> Bool {
  @left - border <= column < @left + @width + border
    and @top - border <= row < @top + @height + border
}

pub spec fn Area.has(self, column: Int, row: Int) -> Bool { @is_near(column, row, 0) }

pub fn Area.holds(self, other: Area) -> Bool {
  @left <= other.left and other.right() <= @right() and @top <= other.top and other.end() <= @end()
}

// Where one of the grid's cells is in a list of just this area's.
pub fn Area.index(self, column: Int, row: Int) -> Int { (row - @top) * @width + column - @left }

// The cells within `border` of this area.
pub fn Area.grown(self, border: Size) -> Area {
  Area {
    left: @left - border,
    top: @top - border,
    width: @width + 2 * border,
    height: @height + 2 * border,
  }
}

// The cells that are in both areas, which have to meet.
pub fn Area.within(self, other: Area) -> Area {
  (left, top) = (max(@left, other.left), max(@top, other.top))
  Area {
    left,
    top,
    width: min(@right(), other.right()) - left,
    height: min(@end(), other.end()) - top,
  }
}

// The cells of `whole` that are within `border` of this area, for claims.
pub spec fn Area.reach(self, border: Int, whole: Area) -> Area {
  (left, top) = (max(@left - max(border, 0), whole.left), max(@top - max(border, 0), whole.top))
  right = min(@left + @width + border, whole.left + whole.width)
  end = min(@top + @height + border, whole.top + whole.height)
  Area { left, top, width: max(right - left, 0), height: max(end - top, 0) }
}

// The least area that holds both.
pub fn Area.around(self, other: Area) -> Area {
  (left, top) = (min(@left, other.left), min(@top, other.top))
  Area {
    left,
    top,
    width: max(@right(), other.right()) - left,
    height: max(@end(), other.end()) - top,
  }
}

pub spec fn is_in_any(parts: [Area], x: Int, y: Int) -> Bool {
  any part in parts { part.has(x, y) }
}

// Each part is to be worked on with a border around it, so this joins two whenever that's less
// work.
pub fn add_part(edit parts: List<Area>, part: Area, border: Size) {
  claim every x: Int, y: Int {
    if part.has(x, y) or is_in_any(old parts, x, y) { is_in_any(parts, x, y) }
  }

  var joined = part
  while parts.find_where(other => is_worth_joining(joined, other, border)) is some(at) {
    invariant every x: Int, y: Int {
      if part.has(x, y) or is_in_any(old parts, x, y) { joined.has(x, y) or is_in_any(parts, x, y) }
    }

    joined = joined.around(parts.swap_remove(at))
  }

  parts.push(joined)
}

fn work(part: Area, border: Size) -> i128 {
  i128(part.width + 2 * border) * (part.height + 2 * border)
}

fn is_worth_joining(a: Area, b: Area, border: Size) -> Bool {
  work(a.around(b), border) <= work(a, border) + work(b, border)
}
