// Compares the planner with the slow model, on homes and pieces that are drawn at random. The
// lengths are small and close together, so that many fits are exact or miss by a millimeter.
import random { Rng }
import ./furniture { Part, Piece, Savings }
import ./geometry { Clearance, Dimensions, Direction, Pose }
import ./home { Home, Kind, Place, Position }
import ./model
import ./planner
import ./samples { opening, room }
import ./trips { Leg, Trip }
import ./verdicts { Verdict }

// ## Drawing

fn between(edit rng: Rng, least: Int, most: Int) -> Int { least + rng.below(most - least + 1) }

// Openings may repeat, lead back to their own room, or leave a room cut off.
fn random_home(edit rng: Rng) -> Home {
  var site = Home { rooms: [], openings: [] }
  for _ in 0..between(edit rng, 1, 4) {
    site.rooms.push(
      room("room", between(edit rng, 8, 22), between(edit rng, 8, 22), between(edit rng, 10, 18))
    )
  }

  places = List.filled_by(site.rooms.size, index => Place.room(index)) + [Place.truck]
  for _ in 0..between(edit rng, 1, 10) {
    (from, to) = (places[rng.below(places.size)], places[rng.below(places.size)])
    (kind, travel) = (Kind.all[rng.below(4)], Direction.all[rng.below(2)])
    site.openings.push(
      opening(kind, from, to, travel, between(edit rng, 3, 10), between(edit rng, 5, 13))
    )
  }

  site
}

// A row of narrow rooms, in which each opening leads one or two places nearer to the truck. So
// there are many routes, which differ in their pivots and their steps.
fn random_warren(edit rng: Rng) -> Home {
  var site = Home { rooms: [room("first", 30, 30, 16)], openings: [] }
  for _ in 0..6 {
    (narrow, long, height) =
      (between(edit rng, 7, 11), between(edit rng, 14, 24), between(edit rng, 9, 17))
    site.rooms.push(
      if rng.below(2) == 0 {
        room("hall", narrow, long, height)
      } else {
        room("hall", long, narrow, height)
      }
    )
  }

  places = List.filled_by(site.rooms.size, index => Place.room(index)) + [Place.truck]
  for at in 1..places.size {
    for before in max(at - 2, 0)..at {
      (kind, travel) = (Kind.all[rng.below(4)], Direction.all[rng.below(2)])
      (width, height) = (between(edit rng, 5, 10), between(edit rng, 7, 13))
      site.openings.push(opening(kind, places[before], places[at], travel, width, height))
    }
  }

  site
}

fn random_piece(edit rng: Rng) -> Piece {
  size = Dimensions {
    width: between(edit rng, 7, 14),
    depth: between(edit rng, 4, 9),
    height: between(edit rng, 4, 11),
  }

  var parts = List<Part>()
  for _ in 0..rng.below(4) {
    saves = Savings { width: rng.below(3), depth: rng.below(2), height: rng.below(2) }
    own = Dimensions {
      width: between(edit rng, 1, size.width),
      depth: between(edit rng, 1, size.depth),
      height: between(edit rng, 1, size.height),
    }

    parts.push(Part { name: "part", size: own, saves })
  }

  Piece { size, keep_upright: rng.below(4) == 0, parts }
}

fn random_long_piece(edit rng: Rng) -> Piece {
  size = Dimensions {
    width: between(edit rng, 11, 15),
    depth: between(edit rng, 2, 4),
    height: between(edit rng, 3, 6),
  }

  Piece { size, keep_upright: rng.below(4) == 0, parts: [] }
}

// The squash leaves at least a millimeter when every part is off.
fn with_random_squash(edit rng: Rng, piece: Piece) -> Piece {
  squash = Savings {
    width: rng.below(piece.size.width - piece.parts.sum(part => part.saves.width)),
    depth: rng.below(piece.size.depth - piece.parts.sum(part => part.saves.depth)),
    height: rng.below(piece.size.height - piece.parts.sum(part => part.saves.height)),
  }

  Piece { ..piece, squash }
}

fn with_random_windows(edit rng: Rng, take site: Home) -> Home {
  for edit way in site.openings {
    if rng.below(3) == 0 { way.kind = :window }
  }

  site
}

fn with_random_marks(edit rng: Rng, take site: Home) -> Home {
  for edit place in site.rooms { place.no_turning = rng.below(3) == 0 }
  site
}

data Case { site: Home, piece: Piece, clearance: Clearance, trip: Trip }

// The piece stands in the home's first room.
fn random_case(edit rng: Rng, take site: Home, take piece: Piece) -> Case {
  clearance = rng.below(2)
  spot = Position { place: :room(0), pose: Pose.upright(Direction.all[rng.below(2)]) }
  Case { site, piece, clearance, trip: Trip { leg: Leg.all[rng.below(2)], spot } }
}

fn ordinary_case(edit rng: Rng) -> Case {
  (site, piece) = (random_home(edit rng), random_piece(edit rng))
  random_case(edit rng, site, piece)
}

fn narrow_case(edit rng: Rng) -> Case {
  (piece, site) = (random_long_piece(edit rng), random_warren(edit rng))
  random_case(edit rng, site, piece)
}

// ## Comparing

// The counts are for the body's route, and are 0 if there's none.
data Outcome { verdict: Verdict, windows: Int = 0, pivots: Int = 0 }

fn Outcome.is_possible(self) -> Bool { @verdict is not :stuck | :too_big_for_room }

// Verdicts are declared from the best to the worst.
fn rank(verdict: Verdict) -> Int { Int(verdict) }

// The plan has to agree with the model on the verdict, the parts that come off, and the body's
// numbers of windows, pivots and steps.
fn Case.compare(self) -> Outcome {
  made = planner.plan(@site, @piece, @clearance, @trip)
  if made is :too_big_for_room { return Outcome { verdict: :too_big_for_room } }
  expected = model.answer(@site, @piece, @clearance, @trip)
  :possible(method) = made else {
    expect expected is none
    return Outcome { verdict: :stuck }
  }

  windows = method.route.count(step => @site.needs_hoist([step]))
  pivots = method.route.count(step => step.action is :pivot(_))
  expect expected == model.Answer {
    is_off: method.part_routes.map(route => route is not none),
    needs_hoist: method.needs_hoist(@site),
    windows,
    pivots,
    steps: method.route.size,
  }

  Outcome { verdict: verdicts.verdict(@site, made), windows, pivots }
}

// Each test ends by checking that its rounds reached all that they're meant to. That check depends
// on the seed, but those within a round have to hold for any.
fn run_rounds<T: Owned>(seed: u64, rounds: Size, round: fn(edit Rng, Int) -> T) -> List<T> {
  var rng = random.new(seed), results = List<T>()
  for index in 0..rounds { results.push(round(edit rng, index)) }
  results
}

test "plans agree with the model on the verdict, the parts, and the windows, pivots and steps" {
  set_time_limit(120s)
  outcomes = run_rounds(seed: 1, rounds: 3_000, (rng, _) => ordinary_case(edit rng).compare())
  for verdict in Verdict.all {
    expect verdict is :unplaced or outcomes.count(outcome => outcome.verdict == verdict) >= 20
  }
}

test "plans for pieces that squash agree with the model, and never take more work than without" {
  set_time_limit(120s)
  changes = run_rounds(seed: 3, rounds: 1_500, (rng, _) => {
    firm = ordinary_case(edit rng)
    soft = Case { ..firm, piece: with_random_squash(edit rng, firm.piece) }
    (before, after) = (firm.compare().verdict, soft.compare().verdict)
    expect rank(after) <= rank(before)
    expect (after is :too_big_for_room) == (before is :too_big_for_room)
    (before, after)
  })

  // Straps alone save some piece from each kind of work.
  for before in [Verdict.dismantle, :hoist, :dismantle_and_hoist, :stuck] {
    expect changes.has((before, :carry))
  }
}

test "plans for long pieces in narrow homes agree with the model, however many pivots they take" {
  set_time_limit(120s)
  outcomes = run_rounds(seed: 2, rounds: 2_000, (rng, _) => narrow_case(edit rng).compare())
  for pivots in 0..=3 {
    expect outcomes.count(outcome => outcome.is_possible() and min(outcome.pivots, 3) == pivots)
      >= 20
  }
}

test "plans for homes with many windows agree with the model, however many hoists they take" {
  set_time_limit(120s)
  outcomes = run_rounds(seed: 5, rounds: 1_500, (rng, _) => {
    narrow = narrow_case(edit rng)
    Case { ..narrow, site: with_random_windows(edit rng, narrow.site) }.compare()
  })

  // Each number of windows comes up with a pivot and without.
  possible = outcomes.filter(outcome => outcome.is_possible())
  expect Set.of(possible.map(outcome => (min(outcome.windows, 3), outcome.pivots > 0))).size
    == 4 * 2
}

test "plans for homes with rooms that are marked agree with the model" {
  set_time_limit(120s)
  changes = run_rounds(seed: 4, rounds: 1_500, (rng, index) => {
    unmarked = if index % 2 == 0 { ordinary_case(edit rng) } else { narrow_case(edit rng) }
    marked = Case { ..unmarked, site: with_random_marks(edit rng, unmarked.site) }
    (before, after) = (unmarked.compare().verdict, marked.compare().verdict)
    expect rank(after) >= rank(before)
    (before, after)
  })

  // A mark alone leaves some piece that was carried to be dismantled, hoisted or stuck.
  for after in [Verdict.dismantle, :hoist, :stuck] { expect changes.has((:carry, after)) }
}
