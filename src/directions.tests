import ./home { Position }
import ./samples { flat }

fn told(from: Position, motion: Motion, turning_room: Side) -> Text {
  var site = flat()
  site.openings[0].name = "lounge door"
  step = site.step(from, :pivot(home.Pivot { opening: 0, motion, turning_room }))
  chest = Dimensions { width: 1_484, depth: 450, height: 800 }
  json.encode(load_route(site, "chest", chest, [step]).steps[0])
}

test "a pivot gives what's spare in the opening, and how the load ends up" {
  expect told(Position { place: :room(0), pose: :upright_east_west }, :tip, :far)
    == """
      \{"action":"pivot","through":"lounge door","from":"lounge","to":"corridor","room":"corridor",
      "about":"north_south","held":\{"east_west":"height","north_south":"depth","vertical":"width"},
      "spare_width":350,"spare_height":1200,
      "say":"Pivot it through lounge door to corridor: tip it in corridor as it comes out.
       In the opening it's upright, with its depth across.
       It ends up on its end, with its height running east-west."}
      """.replace("\n", "")
}

test "a load that pivots out of its turning room ends up as it lies in the opening" {
  expect told(Position { place: :room(1), pose: :upright_north_south }, :swing, :near)
    == """
      \{"action":"pivot","through":"lounge door","from":"corridor","to":"lounge","room":"corridor",
      "about":"vertical","held":\{"east_west":"width","north_south":"depth","vertical":"height"},
      "spare_width":350,"spare_height":1200,
      "say":"Pivot it through lounge door to lounge: swing it in corridor as it goes in.
       In the opening it's upright, with its depth across.
       It ends up upright, with its width running east-west."}
      """.replace("\n", "")
}
