// When a halted job gets its wider plan, and which goes first.
import json
import server/scenarios { kill, start }
import ../main { with_server }
import ../samples { branches, ring_with_a_long_lane }
import ./support {
  add_crew, at_once, cancel, claim_section, give_up, halt, has_to_shut, is_halted, is_refused,
  job_on, open_valves, report, set_up, set_up_branches, shut_and_dig,
}

test "a halted job gets the room that an opening makes, before any new claim" with scenarios {
  with_server(() => {
    (_, ann, _, cy) = set_up_branches()
    (a2, c) = (job_on(ann, "a2"), job_on(cy, "c"))
    halt(ann, a2, "VA2")
    expect cy.post("{c}/postpone", "").status() == 200
    expect is_halted(ann, a2)

    open_valves(cy, c, "VC")
    expect has_to_shut(ann, a2, "VA1")
    expect ann.get("/outage").int_at("households") == 30
    refused = claim_section(cy, "c")
    expect is_refused(refused, "too_many_households") and refused.int_at("households") == 50
    expect is_refused(ann.post("{a2}/dig", ""), "valves_unconfirmed")
    shut_and_dig(ann, a2, "VA1")
  })
}

test "a claim that's made at the same time as the opening can't take the room" with scenarios {
  with_server(() => {
    (_, ann, bo, cy) = set_up_branches()
    (a2, c) = (job_on(ann, "a2"), job_on(cy, "c"))
    halt(ann, a2, "VA2")
    expect cy.post("{c}/postpone", "").status() == 200
    (opened, claimed) = at_once(() => report(cy, c, "open", "VC"), () => claim_section(bo, "b1"))
    expect opened.status() == 200 and claimed.status() == 409 and has_to_shut(ann, a2, "VA1")
  })
}

test "a halted job gets the room that a cancellation makes, before any new claim" with scenarios {
  with_server(() => {
    (_, ann, _, cy) = set_up_branches()
    (a2, c) = (job_on(ann, "a2"), job_on(cy, "c"))
    halt(ann, a2, "VA2")
    expect cancel(cy, c).status() == 200
    expect has_to_shut(ann, a2, "VA1")
    expect is_refused(claim_section(cy, "c"), "too_many_households")
  })
}

test "a halted job gets the room that a new network makes, and holds up no claim till then"
    with scenarios {
  with_server(() => {
    (planner, ann, bo, cy) = set_up_branches()
    a2 = job_on(ann, "a2")
    _ = job_on(cy, "c")
    halt(ann, a2, "VA2")
    expect planner.put("/network", json.encode(branches(49))).status() == 204
    expect is_halted(ann, a2)
    give_up(bo, job_on(bo, "b2"), "VB2")

    var protected = branches(50)
    protected.buildings[0].protected = true
    expect planner.put("/network", json.encode(protected)).status() == 204
    expect is_halted(ann, a2)

    expect planner.put("/network", json.encode(branches(50))).status() == 204
    expect has_to_shut(ann, a2, "VA1")
    kill()
    start([])
    expect has_to_shut(ann, a2, "VA1")
  })
}

test "a repair gives a halted job its wider plan, or its old one if the valve was its own"
    with scenarios {
  repaired = each("VA1", "VA2")
  with_server(() => {
    (planner, ann, _, cy) = set_up_branches()
    a1 = job_on(cy, "a1")
    expect report(cy, a1, "stuck", "VA1").text_at("result") == "postponed"
    open_valves(cy, a1, "VA1 VA2")
    a2 = job_on(ann, "a2")
    halt(ann, a2, "VA2")
    expect planner.post("/repairs", json.object().put("valve", repaired).finish()).status() == 204
    expect has_to_shut(ann, a2, repaired)
  })
}

test "a halted job is widened once the valve in its way is opened, or reported stuck"
    with scenarios {
  (step, wider) = each(("open", "alley-E"), ("stuck", "alley-D"))
  with_server(() => {
    (_, ann, bo) = set_up(ring_with_a_long_lane(), "alley mews")
    (mews, alley) = (job_on(ann, "mews"), job_on(bo, "alley"))
    shut_and_dig(ann, mews, "mews-E mews-F")
    give_up(bo, alley, "alley-D")
    expect report(ann, mews, "stuck", "mews-E").text_at("obstacle.valve") == "alley-E"
    expect report(bo, alley, step, "alley-E").status() == 200
    expect has_to_shut(ann, mews, wider)
  })
}

test "of two halted jobs, the one that was claimed first gets the room" with scenarios {
  with_server(() => {
    (_, ann, bo, cy) = set_up_branches()
    (b2, a2, c) = (job_on(bo, "b2"), job_on(ann, "a2"), job_on(cy, "c"))
    halt(ann, a2, "VA2")
    halt(bo, b2, "VB2")
    give_up(cy, c, "VC")
    expect has_to_shut(bo, b2, "VB1") and is_halted(ann, a2)
    expect cy.get("/outage").int_at("households") == 40
  })
}

test "the order of the claims still counts after an older job has ended" with scenarios {
  with_server(() => {
    (_, ann, bo, cy) = set_up_branches()
    (c, b2, a2) = (job_on(cy, "c"), job_on(bo, "b2"), job_on(ann, "a2"))
    halt(ann, a2, "VA2")
    halt(bo, b2, "VB2")
    give_up(cy, c, "VC")
    expect has_to_shut(bo, b2, "VB1") and is_halted(ann, a2)
  })
}

test "a halted job whose pipe may be cut goes before one that was never cleared" with scenarios {
  with_server(() => {
    (planner, ann, bo, cy) = set_up_branches()
    di = add_crew(planner, "di")
    (b3, b2, a2, c) = (job_on(bo, "b3"), job_on(di, "b2"), job_on(ann, "a2"), job_on(cy, "c"))
    expect report(di, b2, "stuck", "VB2").text_at("result") == "postponed"
    expect is_halted(bo, b3)
    halt(ann, a2, "VA2")
    give_up(cy, c, "VC")
    expect has_to_shut(ann, a2, "VA1") and is_halted(bo, b3)
    expect cy.get("/outage").int_at("households") == 40
  })
}

test "a halted job that doesn't fit doesn't hold up the next" with scenarios {
  with_server(() => {
    (planner, ann, bo, cy) = set_up_branches()
    var drawing = branches()
    drawing.buildings[2].households = 21
    expect planner.put("/network", json.encode(drawing)).status() == 204
    (b2, a2, c) = (job_on(bo, "b2"), job_on(ann, "a2"), job_on(cy, "c"))
    halt(bo, b2, "VB2")
    halt(ann, a2, "VA2")
    give_up(cy, c, "VC")
    expect is_halted(bo, b2) and has_to_shut(ann, a2, "VA1")
  })
}
