// These tests run the real server on a simulated network, disk and clock.
import json
import tasks
import server/access_test { Customer }
import server/request_search
import server/scenarios { TestClient }
import ./drawing { Drawing }
import ./samples { branches, hospital, ring_and_lane, ring_with_a_shared_valve }
import ./scenes/support {
  add_crew, add_planner, ask_for_work, bypass_to, cancel, claim_section, give_up, halt, has_to_shut,
  is_refused, job_on, list_sections, log_in, open_valves, order, renewed, report, set_up,
  set_up_branches, set_up_readme_ring, shut_and_dig, shut_valves, take_step,
}
import ./workday

pub fn with_server(scene: fn()) {
  scenarios.run(
    main,
    settings: ["PLANNER_NAME=planner", "PLANNER_PASSWORD=planner password"],
    scene,
  )
}

// The store only turns to its reserve after a write has met the full disk. The crew's claim on a
// free section is that write, and is refused.
fn fill_disk(crew: TestClient, section: Str) {
  scenarios.main_host().edit_disk(disk => { disk.free_bytes = 0 })
  expect claim_section(crew, section).status() == 507
  scenarios.wait(5s)
}

test "a full disk doesn't stop a cancellation, and a repeat of it is told that it's done"
    with scenarios {
  with_server(() => {
    (_, ann, bo) = set_up_readme_ring()
    job = job_on(ann, "west")
    fill_disk(bo, "north")

    retrying = ann.with_header("idempotency-key", "cancel")
    expect cancel(retrying, job).status() == 200
    expect is_refused(cancel(retrying, job), "already_done")
  })
}

test "a repeated request isn't given a clearance that has since been withdrawn" with scenarios {
  with_server(() => {
    (_, ann, _) = set_up(ring_and_lane(), "west")
    job = job_on(ann, "west")
    shut_valves(ann, job, "west-W west-A")
    retrying = ann.with_header("idempotency-key", "dig")
    expect retrying.post("{job}/dig", "").text_at("stage") == "digging"
    expect report(ann, job, "stuck", "west-W").text_at("result") == "halted"
    expect is_refused(retrying.post("{job}/dig", ""), "already_done")
  })
}

// This runs many times, each with a crash, a power loss or a disk fault at a different moment.
test "whatever fails, a granted job is kept, and a retry doesn't claim another" with scenarios {
  set_time_limit(5m)
  with_server(() => {
    (_, ann, _) = set_up(ring_and_lane(), "west north lane")
    replies = simulate(() => tasks.map_index(2, i => ask_for_work(ann, i)))
    saved = ann.get("/jobs")
    for reply in replies {
      if reply.end is :status(201) { expect saved.contains(reply.text_at("id")) }
    }

    for i in 0..2 { _ = ask_for_work(ann, i) }
    expect ann.get("/jobs").int_at("jobs.size") == 2
    expect ann.get("/history").int_at("jobs.size") == 2
  })
}

test "a full disk stops new claims, but not a stuck report or the rest of a job" with scenarios {
  with_server(() => {
    (_, ann, bo) = set_up(ring_with_a_shared_valve(), "west north lane")
    (west, north) = (job_on(ann, "west"), job_on(bo, "north"))
    shut_and_dig(ann, west, "west-W west-A")
    fill_disk(bo, "lane")

    expect report(bo, north, "stuck", "west-A").status() == 200
    expect ann.get(west).text_at("stage") == "closing"
    expect bo.post("{north}/postpone", "").text_at("stage") == "ended"
    shut_and_dig(ann, west, "north-B")
    expect ann.post("{west}/finish", renewed).status() == 200
    open_valves(ann, west, "north-B west-A west-W")

    expect claim_section(bo, "lane").status() == 507
  })
}

test "a full disk doesn't keep a halted job from its room, or a planner from being removed"
    with scenarios {
  way = each("open", "repair", "network")
  with_server(() => {
    _ = add_planner("mori")
    (planner, ann, _, cy) = set_up_branches()
    if way == "repair" {
      a1 = job_on(cy, "a1")
      expect report(cy, a1, "stuck", "VA1").text_at("result") == "postponed"
      open_valves(cy, a1, "VA1 VA2")
    }

    a2 = job_on(ann, "a2")
    other = job_on(cy, if way == "repair" { "b2" } else { "c" })
    halt(ann, a2, "VA2")
    fill_disk(cy, "b3")

    match way {
      "open" => give_up(cy, other, "VC")
      "repair" => expect planner.post("/repairs", `{"valve":"VA1"}`).status() == 204
      else => expect planner.put("/network", json.encode(branches(50))).status() == 204
    }

    expect has_to_shut(ann, a2, "VA1")
    expect planner.delete("/planners/mori").status() == 204
  })
}

test "a full disk stops no step of a bypass" with scenarios {
  with_server(() => {
    (planner, ann, bo) = set_up_readme_ring()
    fill_disk(bo, "west")

    bypass = bypass_to(planner, hospital, "south")
    for (caller, step) in [(ann, "connect"), (ann, "fail"), (planner, "release"), (ann, "remove")] {
      expect take_step(caller, bypass, step).status() < 300
    }
  })
}

test "a repeated request isn't told a stage that its bypass has since left" with scenarios {
  with_server(() => {
    (planner, ann, _) = set_up_readme_ring()
    ordering = planner.with_header("idempotency-key", "order")
    connecting = ann.with_header("idempotency-key", "connect")
    bypass = bypass_to(ordering, hospital, "south")
    expect take_step(connecting, bypass, "connect").status() == 200
    expect take_step(planner, bypass, "release").status() == 200
    expect is_refused(order(ordering, hospital, "south"), "already_done")
    expect is_refused(take_step(connecting, bypass, "connect"), "already_done")
  })
}

fn play_workday(seed: u64, kind: workday.Kind = :ordinary) -> Set<Text> {
  var seen = Set<Text>()
  with_server(() => {
    planner = log_in("planner")
    seen = workday.play(seed, kind, planner, [add_crew(planner, "ann"), add_crew(planner, "bo")])
  })

  seen
}

test "in any town, every reply is the rulebook's, and crews that follow them harm nobody" (
  seed: u64,
) with scenarios {
  set_time_limit(120s)
  _ = play_workday(seed)
}

test "in any town full of trenches, no crew is told to open a valve onto one" (seed: u64)
    with scenarios {
  set_time_limit(120s)
  _ = play_workday(seed, :in_trenches)
}

test "the days in trenches do reach every step on a called-back valve" with scenarios {
  set_time_limit(120s)
  var seen = Set<Text>()
  for seed in 28..42 { seen.add_all(play_workday(u64(seed), :in_trenches)) }
  for step in ["one: shut", "several: shut", "one: open", "one: stuck"] {
    expect seen.has("called back by {step}")
  }
}

test "the rulebook's days do reach every stage, result and refusal but the quotas" with scenarios {
  set_time_limit(120s)
  var seen = Set<Text>()
  for seed in 0..24 { seen.add_all(play_workday(u64(seed))) }
  wanted: List<Text> = [
    "closing", "halted", "digging", "reopening", "reporter widened", "reporter postponed",
    "reporter halted", "reporter recorded", "other closing", "other halted", "room given",
    "no_isolation", "valve_being_opened", "protected_building", "too_many_households", "no_work",
    "not_found", "not_your_job", "section_taken", "jobs_active", "job_over", "not_on_boundary",
    "valve_stuck", "valves_unconfirmed", "never_cleared", "was_cleared", "not_released",
    "not_stuck", "bad_bypass", "has_bypass", "feed_dry", "wrong_stage", "feeds_bypass",
    "bypass_listed", "bypass needed", "on bypass", "harmful burst",
  ]

  expect wanted.filter(it => not seen.has(it)) == []
  for answer in ["accepted", "work over", "cleared", "reported", "valve passed on"] {
    expect seen.has("cancel: {answer}")
  }
}

// Takes a crew's jobs through every route, and leaves some active. Everyone shares the one network.
fn set_up_crew(name: Str) -> Customer {
  planner = log_in("planner")
  (crew, spare) = (add_crew(planner, name), add_crew(planner, "{name}-spare"))
  expect planner.put("/network", json.encode(Drawing { ..ring_and_lane(), sources: ["W", "C"] }))
      .status()
    == 204
  expect list_sections(planner, "lane north west south").status() == 204
  expect crew.get("/plan?section=lane").status() == 200

  lane = job_on(spare, "lane")
  expect report(spare, lane, "stuck", "lane-D").status() == 200
  expect spare.get("/stuck-valves").status() == 200
  expect planner.post("/repairs", `{"valve":"lane-D"}`).status() == 204
  expect spare.post("{lane}/postpone", "").status() == 200
  open_valves(spare, lane, "lane-B lane-D")

  expect cancel(crew, job_on(crew, "lane")).status() == 200
  again = job_on(crew, "lane")
  shut_and_dig(crew, again, "lane-B lane-D")
  expect crew.post("{again}/finish", `{"outcome":"postponed"}`).status() == 200
  open_valves(crew, again, "lane-B lane-D")
  _ = job_on(crew, if name == access_test.names[0] { "west" } else { "north" })

  bypass = bypass_to(planner, "lane houses", "south")
  expect take_step(crew, bypass, "connect").status() == 200
  expect take_step(crew, bypass, "fail").status() == 200
  expect take_step(planner, bypass, "release").status() == 200
  expect take_step(crew, bypass, "remove").status() == 204
  _ = bypass_to(planner, "hospital", if name == access_test.names[0] { "south" } else { "lane" })

  gone = add_crew(planner, "{name}-gone")
  expect planner.delete("/crews/{name}-gone").status() == 204
  left = add_planner("{name}-left")
  expect planner.delete("/planners/{name}-left").status() == 204
  Customer {
    people: [crew],
    staff: [planner],
    staff_only: [
      "PUT /network",
      "PUT /sections",
      "POST /repairs",
      "POST /bypasses",
      "POST /bypasses/:id/release",
      "/crews/*",
      "/planners/*",
    ],
    refused: [(gone, "/* except /login /healthz"), (left, "/* except /login /healthz")],
  }
}

test "each route refuses strangers, and the planner's routes refuse crews" with scenarios {
  set_time_limit(5m)
  access_test.run(with_server, set_up_crew, [:shared("/*")])
}

test "no sequence of requests causes a panic or a 500" (seed: request_search.Seed) with scenarios {
  set_time_limit(5m)
  request_search.run(with_server, seed, set_up_crew)
}
