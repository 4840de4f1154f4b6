// Repeated requests, crashes and a full disk.
import json
import tasks
import server/scenarios { TestClient }
import ../main { with_server }
import ../samples { branches, hospital, ring_and_lane, ring_with_a_shared_valve }
import ./support {
  add_planner, ask_for_work, bypass_to, cancel, claim_section, give_up, halt, has_to_shut,
  is_refused, job_on, open_valves, order, renewed, report, set_up, set_up_branches,
  set_up_readme_ring, shut_and_dig, shut_valves, take_step,
}

// The store only turns to its reserve after a write has met the full disk. The crew's claim on a
// free section is that write, and is refused.
fn fill_disk(crew: TestClient, section: Str) {
  scenarios.main_host().edit_disk(disk => { disk.free_bytes = 0 })
  expect claim_section(crew, section).status() == 507
  scenarios.wait(5s)
}

test "a repeated request isn't given a clearance that has since been withdrawn" with scenarios {
  with_server(() => {
    (_, ann, _) = set_up(ring_and_lane(), "west")
    job = job_on(ann, "west")
    shut_valves(ann, job, "west-W west-A")
    retrying = ann.with_header("idempotency-key", "dig")
    expect retrying.post("{job}/dig", "").text_at("stage") == "digging"
    expect report(ann, job, "stuck", "west-W").text_at("result") == "halted"
    expect is_refused(retrying.post("{job}/dig", ""), "already_done")
  })
}

test "a repeated request isn't told a stage that its bypass has since left" with scenarios {
  with_server(() => {
    (planner, ann, _) = set_up_readme_ring()
    ordering = planner.with_header("idempotency-key", "order")
    connecting = ann.with_header("idempotency-key", "connect")
    bypass = bypass_to(ordering, hospital, "south")
    expect take_step(connecting, bypass, "connect").status() == 200
    expect take_step(planner, bypass, "release").status() == 200
    expect is_refused(order(ordering, hospital, "south"), "already_done")
    expect is_refused(take_step(connecting, bypass, "connect"), "already_done")
  })
}

// This runs many times, each with a crash, a power loss or a disk fault at a different moment.
test "whatever fails, a granted job is kept, and a retry doesn't claim another" with scenarios {
  set_time_limit(5m)
  with_server(() => {
    (_, ann, _) = set_up(ring_and_lane(), "west north lane")
    replies = simulate(() => tasks.map_index(2, i => ask_for_work(ann, i)))
    saved = ann.get("/jobs")
    for reply in replies {
      if reply.end is :status(201) { expect saved.contains(reply.text_at("id")) }
    }

    for i in 0..2 { _ = ask_for_work(ann, i) }
    expect ann.get("/jobs").int_at("jobs.size") == 2
    expect ann.get("/history").int_at("jobs.size") == 2
  })
}

test "a full disk stops new claims, but not a stuck report or the rest of a job" with scenarios {
  with_server(() => {
    (_, ann, bo) = set_up(ring_with_a_shared_valve(), "west north lane")
    (west, north) = (job_on(ann, "west"), job_on(bo, "north"))
    shut_and_dig(ann, west, "west-W west-A")
    fill_disk(bo, "lane")

    expect report(bo, north, "stuck", "west-A").status() == 200
    expect ann.get(west).text_at("stage") == "closing"
    expect bo.post("{north}/postpone", "").text_at("stage") == "ended"
    shut_and_dig(ann, west, "north-B")
    expect ann.post("{west}/finish", renewed).status() == 200
    open_valves(ann, west, "north-B west-A west-W")

    expect claim_section(bo, "lane").status() == 507
  })
}

test "a full disk doesn't stop a cancellation, and a repeat of it is told that it's done"
    with scenarios {
  with_server(() => {
    (_, ann, bo) = set_up_readme_ring()
    job = job_on(ann, "west")
    fill_disk(bo, "north")

    retrying = ann.with_header("idempotency-key", "cancel")
    expect cancel(retrying, job).status() == 200
    expect is_refused(cancel(retrying, job), "already_done")
  })
}

test "a full disk doesn't keep a halted job from its room, or a planner from being removed"
    with scenarios {
  way = each("open", "repair", "network")
  with_server(() => {
    _ = add_planner("mori")
    (planner, ann, _, cy) = set_up_branches()
    if way == "repair" {
      a1 = job_on(cy, "a1")
      expect report(cy, a1, "stuck", "VA1").text_at("result") == "postponed"
      open_valves(cy, a1, "VA1 VA2")
    }

    a2 = job_on(ann, "a2")
    other = job_on(cy, if way == "repair" { "b2" } else { "c" })
    halt(ann, a2, "VA2")
    fill_disk(cy, "b3")

    match way {
      "open" => give_up(cy, other, "VC")
      "repair" => expect planner.post("/repairs", `{"valve":"VA1"}`).status() == 204
      else => expect planner.put("/network", json.encode(branches(50))).status() == 204
    }

    expect has_to_shut(ann, a2, "VA1")
    expect planner.delete("/planners/mori").status() == 204
  })
}

test "a full disk stops no step of a bypass" with scenarios {
  with_server(() => {
    (planner, ann, bo) = set_up_readme_ring()
    fill_disk(bo, "west")

    bypass = bypass_to(planner, hospital, "south")
    for (caller, step) in [(ann, "connect"), (ann, "fail"), (planner, "release"), (ann, "remove")] {
      expect take_step(caller, bypass, step).status() < 300
    }
  })
}
