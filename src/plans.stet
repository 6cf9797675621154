// The answers. Nothing here is saved: each is worked out from one snapshot of the measurements, so
// it can't be out of date. The search runs after the snapshot has given its connection back.
import json { Json }
import server/db { Tx }
import server/http
import server/verbs { Verbs }
import ./access { Bearer, Employee }
import ./directions { Directions }
import ./furniture { Savings }
import ./geometry { Clearance }
import ./home { Home }
import ./homes
import ./items { Item }
import ./moves
import ./report { Report }
import ./survey { Survey }

pub fn add_routes(edit router: http.Router<Bearer>) {
  router.read("GET /moves/:move_id/items/:item_id/routes", show_routes)

  // A usual report takes milliseconds, but the hardest that the limits allow takes many seconds.
  router.with(http.Options { cpu: 60s, time_limit: 2m }, group => {
    group.read("GET /moves/:move_id/report", show_report)
  })
}

// A survey is none until that home has been measured.
data Job { clearance: Clearance, old_survey: Survey?, new_survey: Survey? }

// `squash` tells the crew to bring straps, since the routes are for the piece as it's strapped.
data ItemRoutes is Json {
  id: Int,
  name: Text,
  clearance: Int,
  squash: Savings,
  way_out: Directions,
  way_in: Directions,
}

// ## The rules, for claims

spec fn is_home_in(saved: Survey?, site: Home) -> Bool {
  measured = saved else return site.rooms.is_empty() and site.openings.is_empty()
  survey.is_sound(measured) and survey.describes(measured, site)
}

spec fn are_routes_for(routes: ItemRoutes, job: Job, item: Item) -> Bool {
  opaque
  routes.id == item.id
    and routes.name == item.listing.name
    and routes.clearance == job.clearance
    and routes.squash == item.listing.squash
    and any old_home: Home, new_home: Home {
      is_home_in(job.old_survey, old_home)
        and is_home_in(job.new_survey, new_home)
        and directions.are_right(routes.way_out, old_home, item.listing, job.clearance, :way_out)
        and directions.are_right(routes.way_in, new_home, item.listing, job.clearance, :way_in)
    }
}

spec fn is_report_for(made: Report, job: Job, listed: [Item]) -> Bool {
  opaque
  any old_home: Home, new_home: Home {
    is_home_in(job.old_survey, old_home)
      and is_home_in(job.new_survey, new_home)
      and report.is_right(made, old_home, new_home, listed, job.clearance)
  }
}

// ## The code

fn find_job(edit tx: Tx, employee: Employee, move_id: Int) -> Job {
  claim if succeeds {
    (any moves.find(_, _, id) returned move {
      id == move_id and result.clearance == move.clearance
    })
      and (any homes.find(_, _, id, which) returned saved {
        id == move_id and which is :old and result.old_survey == saved
      })
      and (any homes.find(_, _, id, which) returned saved {
        id == move_id and which is :new and result.new_survey == saved
      })
  }

  Job {
    clearance: moves.find(edit tx, employee, move_id).clearance,
    old_survey: homes.find(edit tx, employee, move_id, :old),
    new_survey: homes.find(edit tx, employee, move_id, :new),
  }
}

// A home that hasn't been surveyed has no rooms, so no item can be placed in it.
fn home_in(saved: Survey?) -> Home {
  claim if succeeds { is_home_in(saved, result) }

  measured = saved else return Home { rooms: [], openings: [] }
  measured.to_home()
}

fn Job.routes(self, request: http.Request, item: Item) -> ItemRoutes {
  claim if succeeds { are_routes_for(result, self, item) }

  request.compute(() => ItemRoutes {
    id: item.id,
    name: item.listing.name,
    clearance: @clearance,
    squash: item.listing.squash,
    way_out: directions.for_leg(home_in(@old_survey), item.listing, @clearance, :way_out),
    way_in: directions.for_leg(home_in(@new_survey), item.listing, @clearance, :way_in),
  })
}

fn Job.report(self, request: http.Request, listed: [Item]) -> Report {
  claim if succeeds { is_report_for(result, self, listed) }

  request.compute(() => report.make(home_in(@old_survey), home_in(@new_survey), listed, @clearance))
}

fn show_routes(
  employee: Employee,
  request: http.Request,
  move_id: Int,
  item_id: Int,
) -> ItemRoutes {
  // The reply is worked out from what this request read at one moment, and from nothing older.
  claim db.snapshot.calls.size <= 1
  claim if succeeds {
    any find_job(_, _, id) returned job {
      id == move_id and any items.find(_, _, in_move, wanted) returned item {
        in_move == move_id and wanted == item_id and are_routes_for(result, job, item)
      }
    }
  }

  (job, item) = db.snapshot(tx => {
    (find_job(edit tx, employee, move_id), items.find(edit tx, employee, move_id, item_id))
  })

  job.routes(request, item)
}

fn show_report(employee: Employee, request: http.Request, move_id: Int) -> Report {
  claim db.snapshot.calls.size <= 1
  claim if succeeds {
    any find_job(_, _, id) returned job {
      id == move_id and any items.find_all(_, _, in_move) returned listed {
        in_move == move_id and is_report_for(result, job, listed)
      }
    }
  }

  (job, listed) = db.snapshot(tx => {
    (find_job(edit tx, employee, move_id), items.find_all(edit tx, employee, move_id))
  })

  job.report(request, listed)
}
