// What a stuck report does to its own job, and to the others that relied on the valve.
import json
import server/scenarios
import ../main { with_server }
import ../samples {
  line, ring_and_lane, ring_with_a_long_lane, ring_with_a_shared_valve, ring_with_a_shared_zone,
}
import ./support {
  at_once, claim_section, give_up, is_refused, job_on, open_valves, renewed, report, set_up,
  set_up_branches, set_up_readme_ring, shut_and_dig, shut_valves,
}

test "a stuck valve widens the plan, and every valve is opened afterward" with scenarios {
  with_server(() => {
    (planner, ann, _) = set_up(ring_and_lane(), "north")
    job = job_on(ann, "north")
    expect report(ann, job, "shut", "north-A").status() == 200
    expect is_refused(report(ann, job, "stuck", "west-W"), "not_on_boundary")
    reply = report(ann, job, "stuck", "north-B")
    expect reply.text_at("result") == "widened"
    expect reply.json_at("job.to_shut") == `["east-B","lane-B"]`
    expect reply.int_at("job.loses_water.households") == 25
    expect planner.get("/stuck-valves").json_at("valves") == `["north-B"]`

    shut_and_dig(ann, job, "east-B lane-B")
    expect ann.post("{job}/finish", renewed).json_at("to_open")
      == `["east-B","lane-B","north-A","north-B"]`
  })
}

test "a stuck valve postpones a job whose wider plan is harmful, until it's repaired"
    with scenarios {
  with_server(() => {
    (planner, ann, _) = set_up(ring_and_lane(24), "north")
    job = job_on(ann, "north")
    reply = report(ann, job, "stuck", "north-B")
    expect reply.text_at("result") == "postponed" and reply.int_at("obstacle.households") == 25
    expect reply.text_at("job.outcome") == "postponed"
    open_valves(ann, job, "north-A north-B")
    expect is_refused(claim_section(ann, "north"), "too_many_households")

    expect ann.post("/repairs", `{"valve":"north-B"}`).status() == 403
    expect is_refused(planner.post("/repairs", `{"valve":"north-A"}`), "not_stuck")
    expect planner.post("/repairs", `{"valve":"north-B"}`).status() == 204
    expect claim_section(ann, "north").status() == 201
  })
}

test "a valve stays stuck even if a network leaves it out for a while" with scenarios {
  with_server(() => {
    (planner, ann, _) = set_up(ring_and_lane(24), "north")
    job = job_on(ann, "north")
    expect report(ann, job, "stuck", "north-A").text_at("result") == "widened"
    expect ann.post("{job}/postpone", "").status() == 200
    open_valves(ann, job, "north-A north-B west-A")

    expect planner.put("/network", json.encode(ring_with_a_shared_valve())).status() == 204
    expect planner.put("/network", json.encode(ring_and_lane())).status() == 204
    expect ann.get("/plan?section=north").json_at("boundary") == `["north-B","west-A"]`

    // A valve that's gone for good is taken off the list in the same way as one that's mended.
    expect planner.put("/network", json.encode(ring_with_a_shared_valve())).status() == 204
    expect ann.get("/stuck-valves").json_at("valves") == `["north-A"]`
    expect planner.post("/repairs", `{"valve":"north-A"}`).status() == 204
    expect ann.get("/stuck-valves").json_at("valves") == "[]"
  })
}

test "a second bad valve is recorded while its job has yet to open it" with scenarios {
  with_server(() => {
    (_, ann, bo, cy) = set_up_branches()
    a1 = job_on(cy, "a1")
    postponed = report(cy, a1, "stuck", "VA1")
    expect postponed.text_at("result") == "postponed"
    expect is_refused(report(ann, a1, "stuck", "VA2"), "not_your_job", 403)
    b2 = job_on(bo, "b2")
    shut_and_dig(bo, b2, "VB2")
    job = cy.get(a1).body
    for _ in 0..2 {
      reply = report(cy, a1, "stuck", "VA2")
      expect reply.status() == 200 and reply.text_at("result") == "recorded"
      expect reply.json_at("job.to_open") == `["VA1","VA2"]` and reply.json_at("job") == job
      expect not reply.contains("obstacle")
    }

    for valve in ["VC", "VB2"] {
      refused = report(cy, a1, "stuck", valve)
      expect is_refused(refused, "job_over")
    }

    expect cy.get("/stuck-valves").json_at("valves") == `["VA1","VA2"]`
    expect bo.get(b2).text_at("stage") == "digging"

    open_valves(cy, a1, "VA1")
    expect is_refused(report(cy, a1, "stuck", "VA1"), "job_over")
    expect cy.get("/outage").int_at("households") == 20
    open_valves(cy, a1, "VA2")
    expect is_refused(ann.get("/plan?section=a2"), "no_isolation")
  })
}

test "a valve that fails under an open trench halts the job, and releases nothing" with scenarios {
  with_server(() => {
    (planner, ann, _) = set_up(ring_and_lane(), "west")
    job = job_on(ann, "west")
    shut_and_dig(ann, job, "west-W west-A")
    reply = report(ann, job, "stuck", "west-W")
    expect reply.text_at("result") == "halted" and reply.text_at("obstacle.error") == "no_isolation"
    expect reply.text_at("job.stage") == "halted" and reply.json_at("job.to_open") == "[]"
    expect is_refused(report(ann, job, "shut", "west-W"), "valve_stuck")
    expect is_refused(ann.post("{job}/dig", ""), "valves_unconfirmed")

    expect planner.post("/repairs", `{"valve":"west-W"}`).status() == 204
    expect is_refused(ann.post("{job}/dig", ""), "valves_unconfirmed")
    shut_and_dig(ann, job, "west-W")
  })
}

test "one crew's stuck valve withdraws the clearance of another that relied on it" with scenarios {
  with_server(() => {
    (_, ann, bo) = set_up(ring_with_a_shared_valve(), "west north")
    (west, north) = (job_on(ann, "west"), job_on(bo, "north"))
    shut_and_dig(ann, west, "west-W west-A")
    expect report(bo, north, "stuck", "west-A").text_at("result") == "widened"
    expect ann.get(west).text_at("stage") == "closing"
    expect ann.get(west).json_at("to_shut") == `["north-B"]`
  })
}

test "another job that can't be widened is halted, and keeps its valves" with scenarios {
  was_cleared = each(false, true)
  with_server(() => {
    (planner, ann, bo) = set_up(ring_with_a_shared_zone(), "west north")
    (west, north) = (job_on(ann, "west"), job_on(bo, "north"))
    shut_valves(ann, west, "west-W north-B")
    if was_cleared { expect ann.post("{west}/dig", "").status() == 200 }

    // Bo's job is postponed, and has nothing to open, since Ann's needs both of its valves.
    reply = report(bo, north, "stuck", "west-W")
    expect reply.text_at("result") == "postponed"
    expect reply.text_at("job.stage") == "ended" and reply.json_at("job.to_open") == "[]"

    halted = ann.get(west)
    expect halted.text_at("stage") == "halted" and not halted.contains("postponed")
    expect halted.json_at("boundary") == `["north-B","west-W"]`
    expect halted.json_at("stuck") == `["west-W"]`
    expect halted.json_at("to_shut") == "[]" and halted.json_at("to_open") == "[]"
    expect planner.get("/outage").int_at("households") == 30
    expect is_refused(ann.post("{west}/dig", ""), "valves_unconfirmed")
    expect is_refused(report(ann, west, "open", "north-B"), "not_released")

    // After the repair, only the valve that was stuck has to be confirmed again.
    expect planner.post("/repairs", `{"valve":"west-W"}`).status() == 204
    expect ann.get(west).json_at("to_shut") == `["west-W"]`
    shut_and_dig(ann, west, "west-W")
    expect ann.post("{west}/finish", renewed).json_at("to_open") == `["north-B","west-W"]`
  })
}

test "a stuck report leaves no clearance behind, even one that's asked for at the same time"
    with scenarios {
  with_server(() => {
    (_, ann, bo) = set_up(ring_with_a_shared_zone(), "west north")
    (west, north) = (job_on(ann, "west"), job_on(bo, "north"))
    shut_valves(ann, west, "west-W north-B")
    (cleared, reported) =
      at_once(() => ann.post("{west}/dig", ""), () => report(bo, north, "stuck", "west-W"))
    expect reported.text_at("result") == "postponed"
    expect ann.get(west).text_at("stage") == "halted"

    // If Ann was cleared first, she may already have cut the pipe.
    if cleared.status() == 200 {
      expect is_refused(ann.post("{west}/postpone", ""), "was_cleared")
    } else {
      expect is_refused(cleared, "valves_unconfirmed")
      expect ann.post("{west}/postpone", "").text_at("stage") == "reopening"
    }
  })
}

test "a valve isn't released while it's what keeps the water from another job's cut pipe"
    with scenarios {
  result = each("widened", "halted")
  with_server(() => {
    (_, ann, bo) = set_up(ring_with_a_long_lane(), "lane alley mews")
    (mews, lane) = (job_on(ann, "mews"), job_on(bo, "lane"))
    shut_and_dig(ann, mews, "mews-E mews-F")
    shut_and_dig(bo, lane, "lane-B lane-D")

    // Ann's wider plan needs alley-E, which she can't have while it's released.
    if result == "halted" {
      expect bo.post("{job_on(bo, "alley")}/postpone", "").status() == 200
    }

    expect report(ann, mews, "stuck", "mews-E").text_at("result") == result

    expect bo.post("{lane}/finish", renewed).json_at("to_open") == `["lane-B"]`
    expect is_refused(report(bo, lane, "open", "lane-D"), "not_released")
    expect ann.post("{mews}/finish", renewed).json_at("to_open").contains("lane-D")
  })
}

test "a valve that passes to a cut pipe's job can't be seen or reported until that finishes"
    with scenarios {
  with_server(() => {
    (_, ann, bo) = set_up(line(), "p0 p1 p2 p3")
    (p3, p0) = (job_on(ann, "p3"), job_on(bo, "p0"))
    shut_and_dig(ann, p3, "V3")
    shut_and_dig(bo, p0, "V0 V1")
    expect report(ann, p3, "stuck", "V3").status() == 200
    expect bo.post("{p0}/finish", renewed).json_at("to_open") == `["V0"]`
    expect not ann.get("/jobs").contains(`"V1"`)
    expect is_refused(report(ann, p3, "stuck", "V1"), "not_on_boundary")
    expect is_refused(report(bo, p0, "stuck", "V1"), "job_over")

    expect ann.post("{p3}/finish", renewed).json_at("to_open") == `["V1","V2","V3"]`
    expect report(ann, p3, "stuck", "V1").text_at("result") == "recorded"
  })
}

test "a valve that was confirmed open by mistake counts as shut again under a new job"
    with scenarios {
  with_server(() => {
    (_, ann, bo) = set_up_readme_ring()
    first = job_on(ann, "west")
    give_up(ann, first, "V1 V2")
    expect is_refused(report(ann, first, "stuck", "V2"), "job_over")

    second = job_on(ann, "west")
    expect ann.post("{second}/postpone", "").json_at("to_open") == `["V1","V2"]`
    open_valves(ann, second, "V1")
    expect report(ann, second, "stuck", "V2").text_at("result") == "recorded"
    expect ann.get("/outage").int_at("households") == 0
    expect is_refused(claim_section(bo, "south"), "protected_building")
  })
}
