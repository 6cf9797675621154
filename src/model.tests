// A slow, plain planner, written from the spec's words, for the real one to be compared with. It
// calls none of the real code. It turns by degrees, and tries every choice of parts.
import ./furniture { Piece }
import ./geometry { Dimensions }
import ./home { Home, Place }
import ./search { Trip }

pub data Answer { is_off: List<Bool>, needs_hoist: Bool, steps: Int }

// Each length is tagged with the dimension that it is. They run east-west, north-south and up.
type Held = List<(Int, Int)>
const height_tag = 2

data Rules { clearance: Int, own_room: Place, keep_upright: Bool, has_hoist: Bool }

fn spans(site: Home, place: Place) -> List<Int> {
  :room(index) = place else return [1 << 30, 1 << 30, 1 << 30]
  space = site.rooms[index].space
  [space.east_west, space.north_south, space.height]
}

fn is_clear(site: Home, rules: Rules, place: Place, held: Held) -> Bool {
  slack = if place == rules.own_room { 0 } else { rules.clearance }
  (not rules.keep_upright or held[2].0 == height_tag)
    and [0, 1, 2].all(axis => held[axis].1 + slack <= spans(site, place)[axis])
}

// Swings the lengths on two axes into each other's place, and measures the box at each degree.
fn swings(site: Home, rules: Rules, place: Place, held: Held, first: Int, second: Int) -> Bool {
  (a, b, room) = (F64(held[first].1), F64(held[second].1), spans(site, place))
  for degrees in 0..=90 {
    (cos, sin) = (F64(degrees).to_radians().cos(), F64(degrees).to_radians().sin())
    if a * cos + b * sin > F64(room[first] - rules.clearance) + 1e-9 { return false }
    if a * sin + b * cos > F64(room[second] - rules.clearance) + 1e-9 { return false }
  }

  true
}

fn neighbors(site: Home, rules: Rules, place: Place, held: Held) -> List<(Place, Held)> {
  var found = List<(Place, Held)>()
  for (first, second) in [(0, 1), (0, 2), (1, 2)] {
    var turned = held
    turned.swap(first, second)
    if swings(site, rules, place, held, first, second) { found.push((place, turned)) }
  }

  for opening in site.openings {
    across = held[if opening.gap.travel is :east_west { 1 } else { 0 }].1
    if across + rules.clearance > opening.gap.width { continue }
    if held[2].1 + rules.clearance > opening.gap.height { continue }
    if opening.kind is :window and not rules.has_hoist { continue }
    if opening.from == place { found.push((opening.to, held)) }
    if opening.to == place { found.push((opening.from, held)) }
  }

  found.filter(((next, turned)) => is_clear(site, rules, next, turned))
}

fn standing(size: Dimensions, trip: Trip) -> Held {
  var held: Held = [(0, size.width), (1, size.depth), (height_tag, size.height)]
  if trip.spot.pose is :upright_north_south { held.swap(0, 1) }
  held
}

// The way in is the way out, backward.
fn fewest_steps(site: Home, rules: Rules, size: Dimensions, trip: Trip) -> Int? {
  if not is_clear(site, rules, trip.spot.place, standing(size, trip)) { return none }
  var reached = Set.of([(trip.spot.place, standing(size, trip))]), steps = 0
  while not reached.any(((place, _)) => place is :truck) {
    before = reached.keys()
    for (place, held) in before { reached.extend(neighbors(site, rules, place, held)) }
    if reached.size == before.size { return none }
    steps += 1
  }

  steps
}

// Counting up in binary tries the choices in order of preference, beginning with the intact piece.
pub fn answer(site: Home, piece: Piece, clearance: Int, trip: Trip) -> Answer? {
  for has_hoist in [false, true] {
    for choice in 0..(1 << piece.parts.size) {
      is_off = List.filled_by(piece.parts.size, index => (choice >> index) % 2 == 1)
      loose = Rules { clearance, own_room: trip.spot.place, keep_upright: false, has_hoist }
      var body = piece.size, parts_get_there = true
      for index, part in piece.parts {
        if not is_off[index] { continue }
        body.width -= part.saves.width
        body.depth -= part.saves.depth
        body.height -= part.saves.height
        if fewest_steps(site, loose, part.size, trip) is none { parts_get_there = false }
      }

      for index, part in piece.parts {
        if is_off[index] { continue }
        body.width = max(body.width, part.size.width)
        body.depth = max(body.depth, part.size.depth)
        body.height = max(body.height, part.size.height)
      }

      rules = Rules { ..loose, keep_upright: piece.keep_upright }
      best = fewest_steps(site, Rules { ..rules, has_hoist: false }, body, trip)
        else fewest_steps(site, rules, body, trip)
      if parts_get_there and best is some(steps) {
        return Answer { is_off, needs_hoist: has_hoist, steps }
      }
    }
  }

  none
}
