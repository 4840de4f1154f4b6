// What may and may not be done once a bypass has failed.
import json
import tasks
import server/scenarios { kill, start }
import ../main { with_server }
import ../samples { branches, hospital }
import ./support {
  bypass_to, claim_section, connected_bypass, halt, has_to_shut, is_refused, job_on, nobody, order,
  set_up, set_up_readme_ring, shut_and_dig, take_step,
}

test "a burst bypass supplies nobody, and nothing is granted until it's connected again"
    with scenarios {
  with_server(() => {
    (planner, ann, bo) = set_up_readme_ring()
    bypass = connected_bypass(planner, hospital, "south")
    job = job_on(ann, "east")
    shut_and_dig(ann, job, "V3 V4")
    failed = take_step(bo, bypass, "fail")
    expect failed.status() == 200 and failed.text_at("stage") == "failed"
    for _ in 0..2 {
      expect bo.get("/outage").body == `{"households":0,"buildings":["中央病院"],"on_bypass":[]}`
      expect bo.get("/bypasses").json_at("bypasses.0") == failed.body
      expect ann.get(job).text_at("stage") == "digging"
      expect ann.get(job).json_at("loses_water.buildings") == `["中央病院"]`
      kill()
      start([])
    }

    for step in ["fail", "remove"] {
      expect is_refused(take_step(bo, bypass, step), "wrong_stage")
    }

    expect is_refused(claim_section(bo, "west"), "protected_building")
    expect is_refused(take_step(planner, bypass, "release"), "protected_building")

    expect take_step(bo, bypass, "connect").text_at("stage") == "connected"
    expect bo.get("/outage").json_at("on_bypass") == `["中央病院"]`
    expect claim_section(bo, "west").status() == 201
  })
}

test "only a connected bypass can fail, and it's then like one that's ordered" with scenarios {
  with_server(() => {
    (planner, ann, bo) = set_up_readme_ring()
    bypass = bypass_to(planner, hospital, "south")
    expect is_refused(take_step(bo, bypass, "fail"), "wrong_stage")
    for step in ["connect", "fail"] { expect take_step(bo, bypass, step).status() == 200 }
    expect is_refused(claim_section(ann, "east"), "protected_building")
    expect ann.get("/plan?section=east&with_ordered=true").json_at("boundary") == `["V3","V4"]`

    expect claim_section(ann, "south").status() == 201
    expect is_refused(take_step(bo, bypass, "connect"), "feed_dry")
    expect take_step(planner, bypass, "release").text_at("stage") == "released"
    expect is_refused(take_step(bo, bypass, "fail"), "wrong_stage")
    expect take_step(bo, "/bypasses/unknown", "fail").status() == 404
  })
}

test "while a failed bypass has passed the limit, jobs go on, but get no wider plan"
    with scenarios {
  way = each("connect", "network")
  with_server(() => {
    (planner, ann, bo) = set_up(branches(30), "a1 a2 b1 b2 b3 c")
    bypass = connected_bypass(planner, "c flats", "b1")
    _ = connected_bypass(planner, "a1 flats", "b1")
    (a2, b2, c) = (job_on(ann, "a2"), job_on(bo, "b2"), job_on(bo, "c"))
    expect take_step(bo, bypass, "fail").status() == 200
    expect bo.get("/outage").int_at("households") == 40

    // Neither b3 nor Ann's wider plan would leave anyone else dry.
    expect is_refused(claim_section(bo, "b3"), "too_many_households")
    expect is_refused(bo.post("/jobs", "\{}"), "no_work")
    halt(ann, a2, "VA2")
    shut_and_dig(bo, c, "VC")
    expect bo.post("{b2}/postpone", "").json_at("to_open") == `["VB2"]`
    expect is_refused(planner.put("/network", json.encode(branches(39))), "too_many_households")

    if way == "connect" {
      expect take_step(bo, bypass, "connect").status() == 200
    } else {
      expect planner.put("/network", json.encode(branches(40))).status() == 204
    }

    expect has_to_shut(ann, a2, "VA1")
  })
}

test "a failure is recorded once, whatever is claimed or reported at the same time" with scenarios {
  with_server(() => {
    (planner, ann, bo) = set_up_readme_ring()
    bypass = connected_bypass(planner, hospital, "south")
    replies = simulate(only: [], () => {
      tasks.map_index(3, i => if i == 0 {
        claim_section(ann, "east")
      } else {
        take_step(bo, bypass, "fail")
      })
    })

    expect replies[1..].map(reply => reply.status()).sorted() == [200, 409]
    dry = bo.get("/outage").json_at("buildings")
    if replies[0].status() == 201 {
      expect replies[0].json_at("loses_water") == nobody and dry == `["中央病院"]`
    } else {
      expect is_refused(replies[0], "protected_building") and dry == "[]"
    }
  })
}

test "no bypass is released while a failure has a protected building dry" with scenarios {
  with_server(() => {
    (planner, ann, bo) = set_up_readme_ring()
    needed = connected_bypass(planner, hospital, "south")
    unrelated = bypass_to(planner, "Kita Court", "west")
    _ = job_on(ann, "east")
    expect take_step(bo, needed, "fail").status() == 200
    refused = take_step(planner, unrelated, "release")
    expect is_refused(refused, "protected_building")
    expect refused.json_at("buildings") == `["中央病院"]`

    expect take_step(bo, needed, "connect").status() == 200
    expect take_step(planner, unrelated, "release").text_at("stage") == "released"
  })
}

test "a released bypass isn't called back when another fails, but can be ordered afresh"
    with scenarios {
  with_server(() => {
    (planner, ann, bo) = set_up_readme_ring()
    from_south = connected_bypass(planner, hospital, "south")
    from_north = connected_bypass(planner, hospital, "north")
    _ = job_on(ann, "east")
    expect take_step(planner, from_north, "release").status() == 200
    expect take_step(bo, from_south, "fail").status() == 200
    expect bo.get("/outage").json_at("buildings") == `["中央病院"]`
    expect is_refused(take_step(bo, from_north, "connect"), "wrong_stage")
    expect is_refused(order(planner, hospital, "north"), "has_bypass")

    expect take_step(bo, from_north, "remove").status() == 204
    expect take_step(bo, bypass_to(planner, hospital, "north"), "connect").status() == 200
    expect bo.get("/outage").body == `{"households":0,"buildings":[],"on_bypass":["中央病院"]}`
  })
}
