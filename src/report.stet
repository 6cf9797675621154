// What the office needs before it quotes: which items take extra work, at either end.
import json { Json }
import ./geometry { Clearance }
import ./home { Home }
import ./items { Item }
import ./listing { Listing }
import ./search { Leg }
import ./verdicts { Verdict }

pub data Report is Json { clearance: Int, old_home: Totals, new_home: Totals, items: List<Line> }

pub data Line { id: Int, name: Text, way_out: Outcome, way_in: Outcome }
pub data Outcome { verdict: Verdict, remove: List<Text> = [] }

// Counts of items. One that's both dismantled and hoisted is counted under each.
pub data Totals { carry: Int, dismantle: Int, hoist: Int, no_way: Int, unplaced: Int }

pub fn make(old_home: Home, new_home: Home, listed: [Item], clearance: Clearance) -> Report {
  lines = listed.map(item => Line {
    id: item.id,
    name: item.listing.name,
    way_out: outcome(old_home, item.listing, clearance, :way_out),
    way_in: outcome(new_home, item.listing, clearance, :way_in),
  })

  Report {
    clearance,
    old_home: totals(lines.map(line => line.way_out.verdict)),
    new_home: totals(lines.map(line => line.way_in.verdict)),
    items: lines,
  }
}

fn outcome(site: Home, item: Listing, clearance: Clearance, leg: Leg) -> Outcome {
  answer = verdicts.answer(site, item, clearance, leg)
  Outcome { verdict: answer.verdict, remove: answer.remove }
}

fn totals(all: [Verdict]) -> Totals {
  // No item drops out of the totals.
  claim result.carry + result.dismantle + result.hoist + result.no_way + result.unplaced
    == all.size + all.count(verdict => verdict is :dismantle_and_hoist)

  Totals {
    carry: all.count(verdict => verdict is :carry),
    dismantle: all.count(verdict => verdict is :dismantle | :dismantle_and_hoist),
    hoist: all.count(verdict => verdict is :hoist | :dismantle_and_hoist),
    no_way: all.count(verdict => verdict is :stuck | :too_big_for_room),
    unplaced: all.count(verdict => verdict is :unplaced),
  }
}
