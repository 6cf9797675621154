// The answers. Nothing here is saved: each is worked out from one snapshot of the measurements, so
// it can't be out of date. The search runs after the snapshot has given its connection back.
import json { Json }
import server/db { Tx }
import server/http
import server/verbs { Verbs }
import ./access { Employee }
import ./directions { Directions }
import ./geometry { Clearance }
import ./home { Home }
import ./homes { Which }
import ./items
import ./moves
import ./report { Report }

pub fn add_routes(edit router: http.Router<Text>) {
  router.read("GET /moves/:move_id/items/:item_id/routes", show_routes)

  // A usual report takes milliseconds, but the hardest that the limits allow takes many seconds.
  router.with(http.Options { cpu: 60s, time_limit: 2m }, group => {
    group.read("GET /moves/:move_id/report", show_report)
  })
}

data Job { clearance: Clearance, old_home: Home, new_home: Home }

fn find_job(edit tx: Tx, employee: Employee, move_id: Int) -> Job {
  Job {
    clearance: moves.find(edit tx, employee, move_id).clearance,
    old_home: find_home(edit tx, employee, move_id, :old),
    new_home: find_home(edit tx, employee, move_id, :new),
  }
}

// A home that hasn't been surveyed has no rooms, so no item can be placed in it.
fn find_home(edit tx: Tx, employee: Employee, move_id: Int, which: Which) -> Home {
  survey = homes.find(edit tx, employee, move_id, which)
    else return Home { rooms: [], openings: [] }
  survey.to_home()
}

data ItemRoutes is Json {
  id: Int,
  name: Text,
  clearance: Int,
  way_out: Directions,
  way_in: Directions,
}

fn show_routes(
  employee: Employee,
  request: http.Request,
  move_id: Int,
  item_id: Int,
) -> ItemRoutes {
  (job, item) = db.snapshot(tx => {
    (find_job(edit tx, employee, move_id), items.find(edit tx, employee, move_id, item_id))
  })

  request.compute(() => ItemRoutes {
    id: item.id,
    name: item.listing.name,
    clearance: job.clearance,
    way_out: directions.for_leg(job.old_home, item.listing, job.clearance, :way_out),
    way_in: directions.for_leg(job.new_home, item.listing, job.clearance, :way_in),
  })
}

fn show_report(employee: Employee, request: http.Request, move_id: Int) -> Report {
  (job, listed) = db.snapshot(tx => {
    (find_job(edit tx, employee, move_id), items.find_all(edit tx, employee, move_id))
  })

  request.compute(() => report.make(job.old_home, job.new_home, listed, job.clearance))
}
