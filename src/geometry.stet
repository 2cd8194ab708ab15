// Cells of the map, and the straight lines between them.

// x counts columns from the left, and y counts rows from the top.
pub data Point { x: Int, y: Int }

// The stretch of sea from one point to another. A bridge's span always runs right or down.
pub data Span { from: Point, to: Point }

pub fn Span.is_across(self) -> Bool { @from.y == @to.y and @from.x < @to.x }

pub fn Span.is_down(self) -> Bool { @from.x == @to.x and @from.y < @to.y }

// Whether the point is on the span, and isn't one of its ends.
pub fn Span.passes_over(self, point: Point) -> Bool {
  (@from.y == point.y == @to.y and @from.x < point.x < @to.x)
    or (@from.x == point.x == @to.x and @from.y < point.y < @to.y)
}

pub fn Span.crosses(self, other: Span) -> Bool {
  claim result
    == (((@is_across() and other.is_down()) or (@is_down() and other.is_across()))
      and any point: Point { @passes_over(point) and other.passes_over(point) })

  (across, down) = if @is_across() { (self, other) } else { (other, self) }
  meeting = Point { x: down.from.x, y: across.from.y }

  across.is_across()
    and down.is_down()
    and across.passes_over(meeting)
    and down.passes_over(meeting)
}

// Whether a bridge could be built along the span, on a map that has islands at these sites.
pub fn Span.is_clear(self, sites: [Point]) -> Bool {
  (@is_across() or @is_down()) and not sites.any(site => @passes_over(site))
}
