// Puts the cut-off arguments into words. A reader can see capacity and crossings on the map, but
// would have to guess at these.
import ./cut_off { CutOff }
import ./geometry { Point, Span }
import ./graded { Graded }

// A larger group wouldn't fit on one line.
const max_named_islands = 6

// The argument is needed just before the bridge with this number.
pub data Note { before: Int, text: Text }

fn describe_group(members: [Point], near: Point) -> Text {
  if members.size > max_named_islands {
    nearest = members.min_by(member => member.distance(near)) else panic("the group is large")
    return "a group of {members.size} islands that includes {nearest.name()}"
  }

  var names = members.map(member => member.name())
  last = names.pop() else panic("a cut-off group has an island in it")
  if names.is_empty() { last } else { "{names.join(", ")} and {last}" }
}

table describe_count(count: Int) -> Str {
  0    => "no bridge"
  1    => "one bridge"
  else => "two bridges"
}

table conclusion(supposed: Int, is_too_few: Bool) -> Str {
  0 | _     => "there's at least one"
  1 | true  => "there are two"
  1 | false => "there's none"
  _ | _     => "there's at most one"
}

fn describe_route(route: Span) -> Text { "from {route.from.name()} to {route.to.name()}" }

fn describe_crossing(supposed: Span, crossed: Span) -> Text {
  action = if supposed.crosses(crossed) { "cross" } else { "force a bridge across" }
  "{action} the route {describe_route(crossed)} and "
}

fn explain(graded: Graded, cut_off: CutOff) -> Text {
  sites = graded.puzzle.sites
  span = graded.puzzle.lanes[cut_off.lane].span(sites)
  supposition = "{describe_count(cut_off.supposed)} {describe_route(span)}"
  crossed = cut_off.crossed.map(lane => graded.puzzle.lanes[lane].span(sites))
  crossing = crossed.map(route => describe_crossing(span, route)) else ""
  group = describe_group(cut_off.group.map(island => sites[island]), span.from)
  is_too_few = cut_off.supposed < graded.answer[cut_off.lane]

  "having {supposition} would {crossing}cut off {group}, so {conclusion(cut_off.supposed, is_too_few)}"
}

pub fn notes_for(graded: Graded) -> List<Note> {
  var notes = List<Note>()
  for at, number in graded.step_numbers() {
    :rule_out(cut_off) = graded.steps[at] else continue
    notes.push(Note { before: number, text: explain(graded, cut_off) })
  }

  notes
}
