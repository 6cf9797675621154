// A slow, plain planner, written from the spec's words, for the real one to be compared with. It
// calls none of the real code. It turns by degrees, and tries every choice of parts.
import ./furniture { Piece }
import ./geometry { Dimensions }
import ./home { Home, Opening, Place }
import ./trips { Trip }

pub data Answer { is_off: List<Bool>, needs_hoist: Bool, windows: Int, pivots: Int, steps: Int }

// Each length is tagged with the dimension that it is. They run east-west, north-south and up.
type Held = List<(Int, Int)>
const height_tag = 2

data Rules { clearance: Int, own_room: Place, keep_upright: Bool, has_hoist: Bool }

fn spans(site: Home, place: Place) -> List<Int> {
  :room(index) = place else return [1 << 30, 1 << 30, 1 << 30]
  space = site.rooms[index].space
  [space.east_west, space.north_south, space.height]
}

fn is_marked(site: Home, place: Place) -> Bool {
  place is :room(index) and site.rooms[index].no_turning
}

fn is_clear(site: Home, rules: Rules, place: Place, held: Held) -> Bool {
  slack = if place == rules.own_room { 0 } else { rules.clearance }
  (not rules.keep_upright or held[2].0 == height_tag)
    and [0, 1, 2].all(axis => held[axis].1 + slack <= spans(site, place)[axis])
}

// Swings the lengths on two axes into each other's place, and measures the box at each degree.
fn swings(site: Home, rules: Rules, place: Place, held: Held, first: Int, second: Int) -> Bool {
  if is_marked(site, place) { return false }
  (a, b, room) = (F64(held[first].1), F64(held[second].1), spans(site, place))
  for degrees in 0..=90 {
    (cos, sin) = (F64(degrees).to_radians().cos(), F64(degrees).to_radians().sin())
    if a * cos + b * sin > F64(room[first] - rules.clearance) + 1e-9 { return false }
    if a * sin + b * cos > F64(room[second] - rules.clearance) + 1e-9 { return false }
  }

  true
}

// Each comes with the number of windows that the step passes.
fn neighbors(site: Home, rules: Rules, place: Place, held: Held) -> List<(Place, Held, Int)> {
  var found = List<(Place, Held, Int)>()
  for (first, second) in [(0, 1), (0, 2), (1, 2)] {
    var turned = held
    turned.swap(first, second)
    if swings(site, rules, place, held, first, second) { found.push((place, turned, 0)) }
  }

  for opening in site.openings {
    across = held[if opening.gap.travel is :east_west { 1 } else { 0 }].1
    if across + rules.clearance > opening.gap.width { continue }
    if held[2].1 + rules.clearance > opening.gap.height { continue }
    if opening.kind is :window and not rules.has_hoist { continue }
    windows = Int(opening.kind is :window)
    if opening.from == place { found.push((opening.to, held, windows)) }
    if opening.to == place { found.push((opening.from, held, windows)) }
  }

  found.filter(((next, turned, _)) => is_clear(site, rules, next, turned))
}

// `straight` is how the load is held in the opening. Its lengths on `along` and `crosswise` swap.
fn has_room_to_pivot(
  site: Home,
  rules: Rules,
  opening: Opening,
  straight_side: Place,
  turning_room: Place,
  straight: Held,
  crosswise: Int,
) -> Bool {
  if opening.kind is :window or turning_room is :truck { return false }
  if is_marked(site, turning_room) { return false }
  (along, c) = (if opening.gap.travel is :east_west { 0 } else { 1 }, rules.clearance)
  if straight[1 - along].1 + c > opening.gap.width or straight[2].1 + c > opening.gap.height {
    return false
  }

  (length, thickness) = (F64(straight[along].1), F64(straight[crosswise].1))
  reach = F64(spans(site, turning_room)[along] - c)
  sweep = F64(spans(site, turning_room)[crosswise] - c)
  mouth = if crosswise == 2 { opening.gap.height } else { opening.gap.width }
  gap = min(sweep, F64(min(mouth, spans(site, straight_side)[crosswise]) - c))
  diagonal = (length * length + thickness * thickness).sqrt()
  thickness <= gap
    and thickness <= reach
    and length + 2.0 * thickness <= max(gap, reach) + 1.8 * min(gap, reach) + 1e-9
    and diagonal <= if crosswise == 2 { sweep } else { (sweep + gap) / 2.0 }
}

fn after_a_pivot(site: Home, rules: Rules, place: Place, held: Held) -> List<(Place, Held)> {
  var found = List<(Place, Held)>()
  for opening in site.openings {
    if opening.from != place and opening.to != place { continue }
    beyond = if opening.from == place { opening.to } else { opening.from }
    along = if opening.gap.travel is :east_west { 0 } else { 1 }
    for crosswise in [1 - along, 2] {
      var turned = held
      turned.swap(along, crosswise)
      if has_room_to_pivot(site, rules, opening, place, beyond, held, crosswise)
          or has_room_to_pivot(site, rules, opening, beyond, place, turned, crosswise) {
        found.push((beyond, turned))
      }
    }
  }

  found.filter(((next, turned)) => is_clear(site, rules, next, turned))
}

fn standing(size: Dimensions, trip: Trip) -> Held {
  var held: Held = [(0, size.width), (1, size.depth), (height_tag, size.height)]
  if trip.spot.pose is :upright_north_south { held.swap(0, 1) }
  held
}

// Returns the fewest windows, then pivots, and then steps. It improves on what it knows until it
// can't. The way in is the way out, backward.
fn best_route(site: Home, rules: Rules, size: Dimensions, trip: Trip) -> (Int, Int, Int)? {
  if not is_clear(site, rules, trip.spot.place, standing(size, trip)) { return none }
  var best = Map.of_pairs([((trip.spot.place, standing(size, trip)), (0, 0, 0))])
  loop {
    before = copy best
    for (place, held), (windows, pivots, steps) in before {
      straight = neighbors(site, rules, place, held)
        .map(((next, turned, more)) => ((next, turned), (windows + more, pivots, steps + 1)))
      pivoted = after_a_pivot(site, rules, place, held)
        .map(next => (next, (windows, pivots + 1, steps + 1)))
      for (next, cost) in straight + pivoted {
        if cost <= (best.get(next) else cost) { best[next] = cost }
      }
    }

    if best == before { break }
  }

  best.filter((at, _) => at.0 is :truck).values().min()
}

// Counting up in binary tries the choices in order of preference, beginning with the intact piece.
pub fn answer(site: Home, piece: Piece, clearance: Int, trip: Trip) -> Answer? {
  for has_hoist in [false, true] {
    for choice in 0..(1 << piece.parts.size) {
      is_off = List.filled_by(piece.parts.size, index => (choice >> index) % 2 == 1)
      loose = Rules { clearance, own_room: trip.spot.place, keep_upright: false, has_hoist }
      var body = piece.size, parts_get_there = true
      body.width -= piece.squash.width
      body.depth -= piece.squash.depth
      body.height -= piece.squash.height
      for index, part in piece.parts {
        if not is_off[index] { continue }
        body.width -= part.saves.width
        body.depth -= part.saves.depth
        body.height -= part.saves.height
        if best_route(site, loose, part.size, trip) is none { parts_get_there = false }
      }

      for index, part in piece.parts {
        if is_off[index] { continue }
        body.width = max(body.width, part.size.width)
        body.depth = max(body.depth, part.size.depth)
        body.height = max(body.height, part.size.height)
      }

      rules = Rules { ..loose, keep_upright: piece.keep_upright }
      if parts_get_there and best_route(site, rules, body, trip) is some((windows, pivots, steps)) {
        return Answer { is_off, needs_hoist: has_hoist, windows, pivots, steps }
      }
    }
  }

  none
}
