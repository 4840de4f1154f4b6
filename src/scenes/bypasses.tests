// A bypass from its order to its removal, and the claims that it allows or stops.
import json
import tasks
import server/scenarios { kill, start }
import ../main { with_server }
import ../samples { hospital, readme_ring, ring_and_lane }
import ./support {
  at_once, bypass_to, claim_section, connected_bypass, give_up, halt, has_to_shut, is_halted,
  is_refused, job_on, nobody, open_valves, order, renewed, report, set_up, set_up_branches,
  set_up_readme_ring, shut_and_dig, take_step,
}

test "a bypass is listed, oldest first, from its order until its removal" with scenarios {
  with_server(() => {
    (planner, ann, _) = set_up_readme_ring()
    ordered = order(planner, hospital, "west")
    id = ordered.text_at("id")
    expect ordered.status() == 201
    expect ordered.body
      == `{"id":"` + id + `","building":"中央病院","feed":"west","stage":"ordered"}`
    for feed in ["south", "north"] { expect order(planner, hospital, feed).status() == 201 }
    expect ann.get("/bypasses").json_at("bypasses.0") == ordered.body

    first = "/bypasses/{id}"
    expect is_refused(take_step(ann, first, "remove"), "wrong_stage")
    expect take_step(planner, first, "release").text_at("stage") == "released"
    expect is_refused(take_step(planner, first, "release"), "wrong_stage")
    expect is_refused(order(planner, hospital, "west"), "has_bypass")
    expect take_step(ann, first, "remove").status() == 204
    for step in ["connect", "release", "remove"] {
      expect take_step(planner, first, step).status() == 404
    }

    expect order(planner, hospital, "west").status() == 201
    listed = ann.get("/bypasses")
    expect List.filled_by(3, i => listed.text_at("bypasses.{i}.feed")) == ["south", "north", "west"]
  })
}

test "a bypass needs a building and another pipe, when it's ordered and while it's listed"
    with scenarios {
  with_server(() => {
    (planner, ann, _) = set_up(ring_and_lane(), "west")
    for (building, feed, field) in [
      ("clinic", "west", "building"),
      ("", "west", "building"),
      ("hospital", "W", "feed"),
      ("hospital", "east", "feed"),
    ] {
      refused = order(planner, building, feed)
      expect is_refused(refused, "bad_bypass", 400)
      expect refused.text_at("field") == field
    }

    var (no_lane, no_hospital) = (ring_and_lane(), ring_and_lane())
    _ = no_lane.pipes.pop()
    no_lane.valves.retain(valve => valve.pipe != "lane")
    no_lane.buildings.retain(building => building.pipe != "lane")
    no_hospital.buildings.remove(2)
    bypass = bypass_to(planner, "hospital", "lane")
    for (caller, step) in [(ann, "connect"), (ann, "fail"), (planner, "release"), (ann, "remove")] {
      for drawing in [no_lane, no_hospital] {
        expect is_refused(planner.put("/network", json.encode(drawing)), "bypass_listed")
      }

      expect take_step(caller, bypass, step).status() < 300
    }

    for drawing in [no_lane, no_hospital] {
      expect planner.put("/network", json.encode(drawing)).status() == 204
    }
  })
}

test "a bypass isn't connected to a dry feed, and only a planner orders or releases one"
    with scenarios {
  with_server(() => {
    (planner, ann, _) = set_up_readme_ring()
    _ = job_on(ann, "west")
    bypass = bypass_to(planner, hospital, "west")
    expect is_refused(take_step(ann, bypass, "connect"), "feed_dry")
    expect is_refused(order(planner, hospital, "west"), "has_bypass")
    own_pipe = order(planner, hospital, "east")
    expect is_refused(own_pipe, "bad_bypass", 400)
    expect order(ann, hospital, "south").status() == 403
    expect take_step(ann, bypass, "release").status() == 403

    expect take_step(planner, bypass, "release").text_at("stage") == "released"
    var drawing = readme_ring()
    drawing.buildings.remove(2)
    expect is_refused(planner.put("/network", json.encode(drawing)), "bypass_listed")
    expect take_step(ann, bypass, "remove").status() == 204
    expect planner.put("/network", json.encode(drawing)).status() == 204
  })
}

test "a feed can't be claimed from when its bypass is connected until it's released"
    with scenarios {
  with_server(() => {
    (planner, ann, _) = set_up_readme_ring()
    bypass = bypass_to(planner, "Kita Court", "south")
    expect ann.get("/plan?section=south").status() == 200
    expect take_step(ann, bypass, "connect").text_at("stage") == "connected"
    for step in ["connect", "remove"] {
      expect is_refused(take_step(ann, bypass, step), "wrong_stage")
    }

    expect is_refused(ann.get("/plan?section=south"), "feeds_bypass")
    west = ann.post("/jobs", "\{}")
    expect west.text_at("section") == "west"

    // With west, south's valves would cut off the hospital, but they aren't looked at.
    expect is_refused(claim_section(ann, "south"), "feeds_bypass")
    give_up(ann, "/jobs/{west.text_at("id")}", "V1 V2")
    expect take_step(planner, bypass, "release").status() == 200
    expect claim_section(ann, "south").status() == 201
  })
}

test "a hospital's main is renewed on a bypass, which stays until the water is back"
    with scenarios {
  with_server(() => {
    (planner, ann, _) = set_up_readme_ring()
    expect claim_section(ann, "east").json_at("buildings") == `["中央病院"]`
    bypass = bypass_to(planner, hospital, "south")
    plan = ann.get("/plan?section=east&with_ordered=true")
    expect plan.json_at("boundary") == `["V3","V4"]` and plan.json_at("loses_water") == nobody
    expect is_refused(ann.get("/plan?section=south&with_ordered=true"), "feeds_bypass")
    expect is_refused(claim_section(ann, "east"), "protected_building")
    for query in ["", "&with_ordered=false"] {
      expect is_refused(ann.get("/plan?section=east{query}"), "protected_building")
    }

    expect take_step(ann, bypass, "connect").text_at("stage") == "connected"
    expect is_refused(claim_section(ann, "south"), "feeds_bypass")
    granted = ann.post("/jobs", "\{}")
    expect granted.text_at("section") == "east" and granted.json_at("to_shut") == `["V3","V4"]`
    expect granted.json_at("loses_water") == nobody
    job = "/jobs/{granted.text_at("id")}"
    for _ in 0..2 {
      expect ann.get("/outage").body == `{"households":0,"buildings":[],"on_bypass":["中央病院"]}`
      expect ann.get(job).body == granted.body
      expect ann.get("/bypasses").text_at("bypasses.0.stage") == "connected"
      expect is_refused(claim_section(ann, "south"), "feeds_bypass")
      kill()
      start([])
    }

    expect take_step(planner, bypass, "release").json_at("buildings") == `["中央病院"]`
    expect is_refused(take_step(ann, bypass, "remove"), "wrong_stage")
    shut_and_dig(ann, job, "V3 V4")
    expect ann.post("{job}/finish", renewed).status() == 200
    expect is_refused(take_step(planner, bypass, "release"), "protected_building")
    open_valves(ann, job, "V3")
    expect take_step(planner, bypass, "release").text_at("stage") == "released"
    expect is_refused(take_step(ann, bypass, "connect"), "wrong_stage")
    expect take_step(ann, bypass, "remove").status() == 204
    expect ann.get("/bypasses").body == `{"bypasses":[]}`
    expect take_step(ann, bypass, "remove").status() == 404
  })
}

test "a bypass counts only while its feed has water, and a second one frees a halted job"
    with scenarios {
  with_server(() => {
    (planner, ann, bo) = set_up_readme_ring()
    from_north = connected_bypass(planner, hospital, "north")
    job = job_on(ann, "east")
    expect is_refused(claim_section(bo, "west"), "protected_building")
    shut_and_dig(ann, job, "V3 V4")
    expect report(ann, job, "stuck", "V3").text_at("result") == "halted"
    from_south = bypass_to(planner, hospital, "south")
    expect is_halted(ann, job)

    expect take_step(bo, from_south, "connect").status() == 200
    expect has_to_shut(ann, job, "V2")
    expect ann.get("/outage").body
      == `{"households":20,"buildings":["Kita Court"],"on_bypass":["中央病院"]}`
    expect is_refused(take_step(planner, from_south, "release"), "protected_building")
    expect take_step(planner, from_north, "release").status() == 200
  })
}

test "a bypass keeps its building's households out of the count" with scenarios {
  with_server(() => {
    (planner, ann, _) = set_up_readme_ring(30)
    refused = claim_section(ann, "south")
    expect is_refused(refused, "too_many_households") and refused.int_at("households") == 40
    bypass = connected_bypass(planner, "Minami Tower", "west")
    expect claim_section(ann, "south").json_at("loses_water") == nobody
    needed = take_step(planner, bypass, "release")
    expect is_refused(needed, "too_many_households") and needed.int_at("households") == 40

    expect planner.put("/network", json.encode(readme_ring(40))).status() == 204
    expect take_step(planner, bypass, "release").status() == 200
    expect ann.get("/outage").body
      == `{"households":40,"buildings":["Minami Tower"],"on_bypass":[]}`
  })
}

test "a bypass follows its building and its feed into a network that's in another order"
    with scenarios {
  with_server(() => {
    (planner, ann, _) = set_up_readme_ring()
    _ = connected_bypass(planner, hospital, "south")
    var drawing = readme_ring()
    drawing.pipes.reverse()
    drawing.buildings.reverse()
    expect planner.put("/network", json.encode(drawing)).status() == 204
    expect is_refused(claim_section(ann, "south"), "feeds_bypass")
    expect claim_section(ann, "east").status() == 201
    expect ann.get("/outage").json_at("on_bypass") == `["中央病院"]`
  })
}

test "a plan with the ordered bypasses is the one that connecting them would give" with scenarios {
  with_server(() => {
    (planner, ann, _, cy) = set_up_branches()
    a2 = job_on(ann, "a2")
    _ = job_on(cy, "c")
    halt(ann, a2, "VA2")
    expect take_step(planner, bypass_to(planner, "b2 flats", "b1"), "release").status() == 200

    // There's room for b2 now, but with this bypass Ann's wider plan would fit, and take it.
    bypass = bypass_to(planner, "a2 flats", "b1")
    expect ann.get("/plan?section=b2").status() == 200
    planned = ann.get("/plan?section=b2&with_ordered=true")
    expect is_refused(planned, "too_many_households") and planned.int_at("households") == 50
    expect is_halted(ann, a2) and ann.get("/bypasses").text_at("bypasses.1.stage") == "ordered"

    expect take_step(ann, bypass, "connect").status() == 200
    expect has_to_shut(ann, a2, "VA1") and ann.get("/plan?section=b2").body == planned.body
  })
}

test "of a claim on a feed and its bypass's connection at once, one is accepted" with scenarios {
  with_server(() => {
    (planner, ann, bo) = set_up_readme_ring()
    bypass = bypass_to(planner, hospital, "south")
    (claimed, connected) =
      at_once(() => claim_section(ann, "south"), () => take_step(bo, bypass, "connect"))
    if claimed.status() == 201 {
      expect is_refused(connected, "feed_dry")
    } else {
      expect is_refused(claimed, "feeds_bypass") and connected.status() == 200
    }
  })
}

test "of a claim and the release of the bypass that it needs, one is accepted" with scenarios {
  with_server(() => {
    (planner, ann, _) = set_up_readme_ring()
    bypass = connected_bypass(planner, hospital, "south")
    (claimed, released) =
      at_once(() => claim_section(ann, "east"), () => take_step(planner, bypass, "release"))
    expect (claimed.status(), released.status()) is (201, 409) | (409, 200)
  })
}

test "of two bypasses that are released at once, the job keeps one" with scenarios {
  with_server(() => {
    (planner, ann, _) = set_up_readme_ring()
    bypasses = ["north", "south"].map(feed => connected_bypass(planner, hospital, feed))
    _ = job_on(ann, "east")
    statuses = simulate(only: [], () => {
      tasks.map_index(2, i => take_step(planner, bypasses[i], "release").status())
    })

    expect statuses.sorted() == [200, 409]
  })
}
