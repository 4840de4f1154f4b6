// Asking for work, and the history of what was claimed.
import json
import tasks
import server/scenarios
import ../main { with_server }
import ../samples { readme_ring, ring_and_lane }
import ./support {
  add_crew, ask_for_work, at_once, claim_section, is_refused, job_on, open_valves, report, set_up,
  set_up_readme_ring,
}

test "a crew gets the most urgent section that's harmless, and is told who loses water"
    with scenarios {
  with_server(() => {
    (planner, ann, bo) = set_up(ring_and_lane(), "east west south lane")
    expect ann.get("/plan?section=south").int_at("loses_water.households") == 40
    expect ann.get("/plan?section=north").status() == 404

    job = ann.post("/jobs", "\{}")
    expect job.status() == 201 and job.text_at("section") == "west"
    expect job.json_at("boundary") == `["west-A","west-W"]`
    expect job.json_at("loses_water") == `{"households":10,"buildings":["west flats"]}`
    expect bo.get("/jobs/{job.text_at("id")}").body == job.body
    expect planner.get("/sections").text_at("sections.1.job") == job.text_at("id")

    expect is_refused(claim_section(bo, "west"), "section_taken")
    expect claim_section(bo, "south").text_at("building") == "hospital"
    expect is_refused(bo.get("/plan?section=south"), "protected_building")
    expect bo.post("/jobs", "\{}").text_at("section") == "lane"
    expect is_refused(bo.post("/jobs", "\{}"), "no_work")

    expect planner.get("/jobs").int_at("jobs.size") == 2
    expect planner.get("/outage").int_at("households") == 15
    expect planner.put("/network", json.encode(ring_and_lane(14))).int_at("households") == 15
  })
}

test "a refusal names every protected building that would be cut off" with scenarios {
  with_server(() => {
    (planner, ann, _) = set_up_readme_ring()
    var drawing = readme_ring()
    drawing.buildings[1].protected = true
    expect planner.put("/network", json.encode(drawing)).status() == 204
    south = job_on(ann, "south")
    refused = ann.get("/plan?section=west")
    expect is_refused(refused, "protected_building") and refused.text_at("building") == "Kita Court"
    expect refused.json_at("buildings") == `["Kita Court","中央病院"]`

    expect report(ann, south, "stuck", "V4").json_at("obstacle.buildings") == `["中央病院"]`
    expect not planner.put("/network", json.encode(readme_ring(0))).contains("buildings")
  })
}

test "of two claims at once that would cut off the hospital, one is granted" with scenarios {
  with_server(() => {
    (_, ann, bo) = set_up(ring_and_lane(), "west south")
    (west, south) = at_once(() => claim_section(ann, "west"), () => claim_section(bo, "south"))
    expect [west.status(), south.status()].sorted() == [201, 409]
  })
}

test "of a claim and a lower limit at once, only one is accepted" with scenarios {
  with_server(() => {
    (planner, ann, _) = set_up(ring_and_lane(), "south")
    (claimed, lowered) = at_once(
      () => claim_section(ann, "south"),
      () => planner.put("/network", json.encode(ring_and_lane(39))),
    )
    expect (claimed.status(), lowered.status()) is (201, 409) | (409, 204)
    expect ann.get("/outage").int_at("households") <= ann.get("/network").int_at("household_limit")
  })
}

test "crews that ask for any work at once each get a section of their own" with scenarios {
  with_server(() => {
    (_, ann, _) = set_up(ring_and_lane(), "west north lane")
    sections = simulate(only: [], () => {
      tasks.map_index(3, _ => ann.post("/jobs", "\{}").text_at("section"))
    })

    expect sections.sorted() == ["lane", "north", "west"]
  })
}

test "a crew that's beaten to the last section is told so, and a retry claims no second"
    with scenarios {
  with_server(() => {
    (_, ann, _) = set_up(ring_and_lane(), "west south lane")
    replies = simulate(only: [], () => tasks.map_index(3, i => ask_for_work(ann, i)))
    expect replies.map(reply => reply.status()).sorted() == [201, 201, 409]
    for i, reply in replies {
      error = if reply.status() == 201 { "already_done" } else { "no_work" }
      expect reply.status() == 201 or is_refused(reply, error)
      expect is_refused(ask_for_work(ann, i), error)
    }
  })
}

test "the history has every job, newest first, and outlasts a crew's removal" with scenarios {
  with_server(() => {
    (planner, ann, bo) = set_up(ring_and_lane(), "lane west")
    lane = job_on(ann, "lane")
    expect planner.delete("/crews/ann").status() == 204
    expect is_refused(add_crew(planner, "ann").post("{lane}/postpone", ""), "not_your_job", 403)
    expect planner.post("{lane}/postpone", "").status() == 200
    open_valves(planner, lane, "lane-B lane-D")

    _ = job_on(bo, "west")

    first = bo.get("/history?limit=1")
    expect first.text_at("jobs.0.section") == "west"
    second = bo.get("/history?from={first.text_at("next").percent_encode()}")
    expect second.int_at("jobs.size") == 1 and second.text_at("jobs.0.crew") == "ann"
    expect second.text_at("jobs.0.stage") == "ended"
  })
}
