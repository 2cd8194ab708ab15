// Cells of the map, and the straight lines between them.

// x counts columns from the left, and y counts rows from the top.
pub data Point { x: Int, y: Int }

pub fn column_name(x: Int) -> Text { "{Char(u8(Int('A') + x))}" }

// What notes and messages call the cell, such as C12.
pub fn Point.name(self) -> Text { "{column_name(@x)}{@y + 1}" }

// The stretch of sea from one point to another. A bridge's span always runs right or down.
pub data Span { from: Point, to: Point }

pub fn Span.is_across(self) -> Bool { @from.y == @to.y and @from.x < @to.x }

pub fn Span.is_down(self) -> Bool { @from.x == @to.x and @from.y < @to.y }

// Whether the point is on the span, and isn't one of its ends.
pub fn Span.passes_over(self, point: Point) -> Bool {
  (@from.y == point.y == @to.y and @from.x < point.x < @to.x)
    or (@from.x == point.x == @to.x and @from.y < point.y < @to.y)
}

pub fn Span.crosses(self, other: Span) -> Bool {
  claim result
    == (((@is_across() and other.is_down()) or (@is_down() and other.is_across()))
      and any point: Point { @passes_over(point) and other.passes_over(point) })

  (across, down) = if @is_across() { (self, other) } else { (other, self) }
  meeting = Point { x: down.from.x, y: across.from.y }

  across.is_across()
    and down.is_down()
    and across.passes_over(meeting)
    and down.passes_over(meeting)
}

// Whether a bridge could be built along the span, on a map that has islands at these sites.
pub fn Span.is_clear(self, sites: [Point]) -> Bool {
  (@is_across() or @is_down()) and not sites.any(site => @passes_over(site))
}

pub fn Span.ends_at(self, point: Point) -> Bool { @from == point or @to == point }

pub fn Span.other_end(self, end: Point) -> Point {
  if @from == end { @to } else { @from }
}

// The span between two points of a row or a column, which may come in either order.
pub fn Span.between(a: Point, b: Point) -> Span {
  if a.is_before(b) { Span { from: a, to: b } } else { Span { from: b, to: a } }
}

// Sorting by this puts points in reading order: row by row, and each from the left.
pub fn Point.reading_rank(self) -> (Int, Int) { (@y, @x) }

pub fn Point.is_before(self, other: Point) -> Bool { @reading_rank() < other.reading_rank() }

// The number of steps across and down from one point to the other.
pub fn Point.distance(self, other: Point) -> Int { (@x - other.x).abs() + (@y - other.y).abs() }

// The key names the columns A to Z, and its numbers would be too small to read on a larger map.
pub type Side = Int where 7 <= it <= 26

// The size of a map, in cells.
pub data Sea { width: Side, height: Side }

pub fn Sea.contains(self, point: Point) -> Bool { 0 <= point.x < @width and 0 <= point.y < @height }
