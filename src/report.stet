// What the office needs before it quotes: which items take extra work, at either end.
import json { Json }
import ./geometry { Clearance }
import ./home { Home }
import ./items { Item }
import ./listing { Listing }
import ./trips { Leg }
import ./verdicts { Answer, Verdict }

pub data Report is Json { clearance: Int, old_home: Totals, new_home: Totals, items: List<Line> }

pub data Line { id: Int, name: Text, way_out: Outcome, way_in: Outcome }
pub data Outcome { verdict: Verdict, remove: List<Text> = [], pivot_at: List<Text> = [] }

// Counts of items. One that's both dismantled and hoisted is counted under each, and one that's
// pivoted is also counted under its verdict.
pub data Totals { carry: Int, dismantle: Int, hoist: Int, no_way: Int, unplaced: Int, pivot: Int }

// ## The rules, for claims

spec fn sums_up(
  outcome: Outcome,
  site: Home,
  item: Listing,
  clearance: Clearance,
  leg: Leg,
) -> Bool {
  any answer: Answer {
    verdicts.is_right(answer, site, item, clearance, leg)
      and outcome.verdict == answer.verdict
      and outcome.remove == answer.remove
      and outcome.pivot_at == answer.pivot_at
  }
}

spec fn is_line_for(
  line: Line,
  old_home: Home,
  new_home: Home,
  item: Item,
  clearance: Clearance,
) -> Bool {
  line.id == item.id
    and line.name == item.listing.name
    and sums_up(line.way_out, old_home, item.listing, clearance, :way_out)
    and sums_up(line.way_in, new_home, item.listing, clearance, :way_in)
}

spec fn are_totals_of(totals: Totals, outcomes: [Outcome]) -> Bool {
  all = outcomes.map(outcome => outcome.verdict)
  both = all.count_of(:dismantle_and_hoist)
  totals.carry == all.count_of(:carry)
    and totals.dismantle == all.count_of(:dismantle) + both
    and totals.hoist == all.count_of(:hoist) + both
    and totals.no_way == all.count_of(:stuck) + all.count_of(:too_big_for_room)
    and totals.unplaced == all.count_of(:unplaced)
    and totals.pivot == outcomes.count(outcome => outcome.pivot_at.size > 0)
}

// Every item has its line, and is counted under its own heading for each home.
pub spec fn is_right(
  report: Report,
  old_home: Home,
  new_home: Home,
  listed: [Item],
  clearance: Clearance,
) -> Bool {
  report.clearance == clearance
    and report.items.size == listed.size
    and (every i, line in report.items {
      is_line_for(line, old_home, new_home, listed[i], clearance)
    })
    and are_totals_of(report.old_home, report.items.map(line => line.way_out))
    and are_totals_of(report.new_home, report.items.map(line => line.way_in))
}

// ## The code

pub fn make(old_home: Home, new_home: Home, listed: [Item], clearance: Clearance) -> Report {
  claim if every item in listed { listing.is_sound(item.listing) } { succeeds }
  claim if succeeds { is_right(result, old_home, new_home, listed, clearance) }

  lines = listed.map(item => Line {
    id: item.id,
    name: item.listing.name,
    way_out: outcome(old_home, item.listing, clearance, :way_out),
    way_in: outcome(new_home, item.listing, clearance, :way_in),
  })

  Report {
    clearance,
    old_home: totals(lines.map(line => line.way_out)),
    new_home: totals(lines.map(line => line.way_in)),
    items: lines,
  }
}

fn outcome(site: Home, item: Listing, clearance: Clearance, leg: Leg) -> Outcome {
  claim if succeeds { sums_up(result, site, item, clearance, leg) }

  answer = verdicts.answer(site, item, clearance, leg)
  Outcome { verdict: answer.verdict, remove: answer.remove, pivot_at: answer.pivot_at }
}

fn totals(outcomes: [Outcome]) -> Totals {
  claim are_totals_of(result, outcomes)

  // No item drops out of the totals.
  claim result.carry + result.dismantle + result.hoist + result.no_way + result.unplaced
    == outcomes.size + outcomes.count(outcome => outcome.verdict is :dismantle_and_hoist)

  all = outcomes.map(outcome => outcome.verdict)
  Totals {
    carry: all.count(verdict => verdict is :carry),
    dismantle: all.count(verdict => verdict is :dismantle | :dismantle_and_hoist),
    hoist: all.count(verdict => verdict is :hoist | :dismantle_and_hoist),
    no_way: all.count(verdict => verdict is :stuck | :too_big_for_room),
    unplaced: all.count(verdict => verdict is :unplaced),
    pivot: outcomes.count(outcome => not outcome.pivot_at.is_empty()),
  }
}
