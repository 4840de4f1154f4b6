// These tests run the real server on a simulated network, disk and clock.
import json
import tasks
import server/access_test { Customer }
import server/request_search
import server/scenarios { kill, start, TestClient }
import ./drawing { Drawing }
import ./rulebook { Sheet }
import ./samples { branches, hospital, line, readme_ring, ring_and_lane, ring_with_a_shared_valve }
import ./scenes/support {
  add_crew, add_planner, ask_for_work, at_once, bypass_to, cancel, claim_section, connected_bypass,
  give_up, halt, has_to_shut, is_refused, job_on, list_sections, log_in, open_valves, order,
  renewed, report, set_up, set_up_branches, set_up_readme_ring, shut_and_dig, shut_valves,
  take_step,
}
import ./workday

pub fn with_server(scene: fn()) {
  scenarios.run(
    main,
    settings: ["PLANNER_NAME=planner", "PLANNER_PASSWORD=planner password"],
    scene,
  )
}

// The store only turns to its reserve after a write has met the full disk. The crew's claim on a
// free section is that write, and is refused.
fn fill_disk(crew: TestClient, section: Str) {
  scenarios.main_host().edit_disk(disk => { disk.free_bytes = 0 })
  expect claim_section(crew, section).status() == 507
  scenarios.wait(5s)
}

// Asks to cancel the job, and says whether that was refused and changed nothing.
fn cannot_cancel(caller: TestClient, job: Str) -> Bool {
  paths: List<Text> = [job, "/jobs", "/outage"]
  before = paths.map(path => caller.get(path).body)
  is_refused(cancel(caller, job), "cannot_cancel")
    and paths.map(path => caller.get(path).body) == before
}

test "a cancelled job ends at once and stays in the history, and its section keeps its place"
    with scenarios {
  with_server(() => {
    (_, ann, bo) = set_up(readme_ring(), "west south north east")
    job = job_on(ann, "west")
    expect ann.get("/outage").body
      == `{"households":10,"buildings":["Sakura Heights"],"on_bypass":[]}`
    cancelled = cancel(ann, job)
    expect cancelled.status() == 200
    expect cancelled.text_at("stage") == "ended" and cancelled.text_at("outcome") == "cancelled"
    expect cancelled.json_at("to_shut") == "[]" and cancelled.json_at("to_open") == "[]"
    for _ in 0..2 {
      expect ann.get(job).body == cancelled.body
      expect ann.get("/jobs").json_at("jobs") == "[]"
      expect ann.get("/outage").int_at("households") == 0
      expect ann.get("/history").json_at("jobs") == "[{cancelled.body}]"
      kill()
      start([])
    }

    granted = bo.post("/jobs", "\{}")
    expect granted.text_at("section") == "west" and granted.json_at("to_shut") == `["V1","V2"]`
  })
}

test "a cancelled job no longer stands in the way of a claim" with scenarios {
  with_server(() => {
    (_, ann, bo) = set_up_readme_ring()
    job = job_on(ann, "west")
    expect is_refused(claim_section(bo, "south"), "protected_building")
    expect cancel(ann, job).status() == 200
    granted = claim_section(bo, "south")
    expect granted.status() == 201 and granted.json_at("to_shut") == `["V4","V5"]`
  })
}

test "a job with a valve confirmed shut can be postponed, but not cancelled" with scenarios {
  with_server(() => {
    (_, ann, _) = set_up_readme_ring()
    job = job_on(ann, "west")
    expect report(ann, job, "shut", "V1").status() == 200
    expect cannot_cancel(ann, job) and has_to_shut(ann, job, "V2")
    expect ann.post("{job}/postpone", "").json_at("to_open") == `["V1","V2"]`
    expect cannot_cancel(ann, job)
  })
}

test "a job that reported a stuck valve can't be cancelled, or finished as cancelled"
    with scenarios {
  with_server(() => {
    (_, ann, _) = set_up_readme_ring()
    job = job_on(ann, "west")
    expect report(ann, job, "stuck", "V2").json_at("job.to_shut") == `["V1","V3"]`
    expect cannot_cancel(ann, job)
    shut_and_dig(ann, job, "V1 V3")
    expect ann.post("{job}/finish", `{"outcome":"cancelled"}`).status() == 400
    expect cannot_cancel(ann, job) and ann.get(job).text_at("stage") == "digging"
  })
}

test "only its own crew cancels a job, and only once" with scenarios {
  with_server(() => {
    (planner, ann, bo) = set_up_readme_ring()
    job = job_on(ann, "west")
    refused = cancel(bo, job)
    expect is_refused(refused, "not_your_job", 403)
    expect cancel(bo, "/jobs/unknown").status() == 404
    expect cancel(ann, job).text_at("outcome") == "cancelled"
    expect cannot_cancel(ann, job) and cannot_cancel(planner, job)
    expect is_refused(report(ann, job, "shut", "V1"), "job_over")
  })
}

test "a planner has to postpone somebody else's job, whose crew may have shut a valve"
    with scenarios {
  with_server(() => {
    (planner, ann, bo) = set_up_readme_ring()
    job = job_on(ann, "west")
    expect cannot_cancel(planner, job)
    refused = cancel(bo, job)
    expect is_refused(refused, "not_your_job", 403)
    expect planner.post("{job}/postpone", "").json_at("to_open") == `["V1","V2"]`
    expect is_refused(claim_section(bo, "south"), "protected_building")
    open_valves(ann, job, "V1 V2")

    own = job_on(planner, "north")
    expect cannot_cancel(add_planner("sato"), own)
    expect cancel(planner, own).text_at("outcome") == "cancelled"
  })
}

test "a cancelled job's bypass stays connected, and may then be released" with scenarios {
  with_server(() => {
    (planner, ann, _) = set_up_readme_ring()
    bypass = connected_bypass(planner, hospital, "south")
    job = job_on(ann, "east")
    expect ann.get("/outage").json_at("on_bypass") == `["中央病院"]`
    expect cancel(ann, job).status() == 200
    expect ann.get("/bypasses").text_at("bypasses.0.stage") == "connected"
    expect ann.get("/outage").json_at("on_bypass") == "[]"
    expect take_step(planner, bypass, "release").status() == 200
  })
}

test "a job isn't cancelled if it's the last to hold a valve that another crew may have shut"
    with scenarios {
  way = each("finished", "postponed", "stuck")
  with_server(() => {
    (_, ann, bo) = set_up_readme_ring()
    (west, north) = (job_on(ann, "west"), job_on(bo, "north"))
    if way == "finished" {
      shut_and_dig(bo, north, "V2 V3")
      expect bo.post("{north}/finish", renewed).json_at("to_open") == `["V3"]`
    } else {
      if way == "stuck" { expect report(bo, north, "stuck", "V2").status() == 200 }
      expect bo.post("{north}/postpone", "").status() == 200
    }

    expect cannot_cancel(ann, west)
    kill()
    start([])
    expect cannot_cancel(ann, west)
    expect ann.post("{west}/postpone", "").json_at("to_open").contains("V2")
  })
}

test "a job may be cancelled beside another that has shut their shared valve" with scenarios {
  with_server(() => {
    (_, ann, bo) = set_up_readme_ring()
    (west, north) = (job_on(ann, "west"), job_on(bo, "north"))
    shut_and_dig(bo, north, "V2 V3")
    expect cancel(ann, west).status() == 200
    expect bo.get(north).text_at("stage") == "digging"
    expect bo.post("{north}/finish", renewed).json_at("to_open") == `["V2","V3"]`
  })
}

test "another crew's stuck report neither stops a cancellation nor allows one" with scenarios {
  has_confirmed = each(false, true)
  with_server(() => {
    (planner, ann, bo) = set_up_readme_ring()
    (west, north) = (job_on(ann, "west"), job_on(bo, "north"))
    if has_confirmed { expect report(ann, west, "shut", "V2").status() == 200 }
    expect is_refused(report(ann, west, "shut", "V3"), "not_on_boundary")
    expect is_refused(report(ann, west, "stuck", "V3"), "not_on_boundary")

    // That withdraws any confirmation of Ann's, so both days leave her job looking the same.
    expect report(bo, north, "stuck", "V2").text_at("result") == "widened"
    expect planner.post("/repairs", `{"valve":"V2"}`).status() == 204
    expect ann.get(west).json_at("to_shut") == `["V1","V3"]`
    expect if has_confirmed { cannot_cancel(ann, west) } else { cancel(ann, west).status() == 200 }
    expect cannot_cancel(bo, north)
  })
}

test "of a cancellation and a confirmation at once, one is accepted" with scenarios {
  with_server(() => {
    (_, ann, _) = set_up_readme_ring()
    job = job_on(ann, "west")
    (cancelled, confirmed) = at_once(() => cancel(ann, job), () => report(ann, job, "shut", "V1"))
    if cancelled.status() == 200 {
      expect is_refused(confirmed, "job_over")
    } else {
      expect is_refused(cancelled, "cannot_cancel") and confirmed.status() == 200
    }
  })
}

test "if one job is cancelled as another finishes, their shared valve isn't forgotten"
    with scenarios {
  with_server(() => {
    (_, ann, bo) = set_up_readme_ring()
    (west, north) = (job_on(ann, "west"), job_on(bo, "north"))
    shut_and_dig(bo, north, "V2 V3")
    (cancelled, finished) =
      at_once(() => cancel(ann, west), () => bo.post("{north}/finish", renewed))
    if cancelled.status() == 200 {
      expect finished.json_at("to_open") == `["V2","V3"]`
    } else {
      expect is_refused(cancelled, "cannot_cancel") and finished.json_at("to_open") == `["V3"]`
    }
  })
}

test "a full disk doesn't stop a cancellation, and a repeat of it is told that it's done"
    with scenarios {
  with_server(() => {
    (_, ann, bo) = set_up_readme_ring()
    job = job_on(ann, "west")
    fill_disk(bo, "north")

    retrying = ann.with_header("idempotency-key", "cancel")
    expect cancel(retrying, job).status() == 200
    expect is_refused(cancel(retrying, job), "already_done")
  })
}

// Whether the job is reopening with just these valves to turn, in every reply that shows it.
fn is_reopening(crew: TestClient, job: Str, to_shut: Str = "", to_open: Str = "") -> Bool {
  sheets = [json.decode<Sheet>(crew.get(job).body)]
    + ["/jobs", "/history"]
      .flat_map(path => json.decode<List<Sheet>>(crew.get(path).json_at("jobs")))
      .filter(sheet => job.ends_with(sheet.id))
  sheets.size == 3 and sheets.all(sheet => {
    sheet.stage == "reopening"
      and sheet.to_shut.join(" ") == to_shut
      and sheet.to_open.join(" ") == to_open
  })
}

// Bo finishes north, and then Ann's trench on west comes to depend on his V3. Returns their jobs.
fn depend_on_a_released_valve(ann: TestClient, bo: TestClient) -> (Text, Text) {
  (west, north) = (job_on(ann, "west"), job_on(bo, "north"))
  shut_and_dig(ann, west, "V1 V2")
  shut_and_dig(bo, north, "V2 V3")
  expect bo.post("{north}/finish", renewed).json_at("to_open") == `["V3"]`
  expect report(ann, west, "stuck", "V2").text_at("result") == "halted"
  (west, north)
}

test "a released valve is called back when a cut pipe comes to depend on it" with scenarios {
  with_server(() => {
    (_, ann, bo) = set_up_readme_ring()
    (west, north) = depend_on_a_released_valve(ann, bo)
    expect is_reopening(bo, north, to_shut: "V3")
    kill()
    start([])
    expect is_reopening(bo, north, to_shut: "V3")

    expect is_refused(report(ann, north, "shut", "V3"), "not_your_job", 403)
    expect report(bo, north, "shut", "V3").text_at("stage") == "ended"
    expect is_refused(report(bo, north, "open", "V3"), "not_released")
    expect has_to_shut(ann, west, "V3")
    shut_and_dig(ann, west, "V3")
    expect ann.post("{west}/finish", renewed).json_at("to_open") == `["V1","V2","V3"]`
  })
}

test "a called-back valve may have been opened already" with scenarios {
  with_server(() => {
    (_, ann, bo) = set_up_readme_ring()
    (west, north) = depend_on_a_released_valve(ann, bo)
    expect report(bo, north, "open", "V3").text_at("stage") == "ended"
    expect has_to_shut(ann, west, "V3")
  })
}

test "a valve is no longer called back once the pipe is whole" with scenarios {
  with_server(() => {
    (_, ann, bo) = set_up_readme_ring()
    (west, north) = depend_on_a_released_valve(ann, bo)
    expect ann.post("{west}/finish", renewed).status() == 200
    expect is_reopening(bo, north, to_open: "V3")
    expect is_refused(report(bo, north, "shut", "V3"), "job_over")
  })
}

// On the line, Ann's valve fails while she digs p3. Bo then postpones p0, having confirmed nothing.
fn postpone_above_a_trench(ann: TestClient, bo: TestClient) -> (Text, Text) {
  (p3, p0) = (job_on(ann, "p3"), job_on(bo, "p0"))
  shut_and_dig(ann, p3, "V3")
  expect report(ann, p3, "stuck", "V3").json_at("job.to_shut") == `["V2"]`
  postponed = bo.post("{p0}/postpone", "")
  expect postponed.json_at("to_shut") == `["V1"]` and postponed.json_at("to_open") == "[]"
  (p3, p0)
}

test "a valve that was never confirmed shut is called back too, if it's the nearest"
    with scenarios {
  with_server(() => {
    (_, ann, bo) = set_up(line(), "p0 p1 p2 p3")
    (p3, p0) = postpone_above_a_trench(ann, bo)
    expect is_refused(report(bo, p0, "shut", "V0"), "job_over")
    expect report(bo, p0, "shut", "V1").json_at("to_open") == `["V0"]`
    shut_and_dig(ann, p3, "V2")
    expect ann.post("{p3}/finish", renewed).json_at("to_open") == `["V1","V2","V3"]`
  })
}

test "if a called-back valve is stuck, the next is called back until the trench has its own"
    with scenarios {
  with_server(() => {
    (_, ann, bo) = set_up(line(), "p0 p1 p2 p3")
    (p3, p0) = postpone_above_a_trench(ann, bo)
    expect report(bo, p0, "stuck", "V1").text_at("result") == "recorded"
    expect is_reopening(bo, p0, to_shut: "V0")
    expect is_refused(report(bo, p0, "shut", "V1"), "job_over")
    expect report(ann, p3, "shut", "V2").status() == 200
    expect is_reopening(bo, p0, to_open: "V0 V1")
  })
}

test "a called-back valve passes to every job that called it, and the last one opens it"
    with scenarios {
  first = each(0, 1)
  with_server(() => {
    (_, ann, bo) = set_up(line(6), "p0 p3 p5")
    (jobs, p0) = ([job_on(ann, "p3"), job_on(ann, "p5")], job_on(bo, "p0"))
    shut_and_dig(ann, jobs[0], "V3 V4")
    shut_and_dig(ann, jobs[1], "V5")
    expect bo.post("{p0}/postpone", "").status() == 200
    for (at, valve) in [(0, "V3"), (0, "V4"), (1, "V5")] {
      expect report(ann, jobs[at], "stuck", valve).text_at("result") == "widened"
    }

    expect report(bo, p0, "shut", "V1").json_at("to_open") == `["V0"]`
    for job in jobs { shut_and_dig(ann, job, "V2") }
    expect not ann.post("{jobs[first]}/finish", renewed).json_at("to_open").contains("V1")
    expect ann.post("{jobs[1 - first]}/finish", renewed).json_at("to_open").contains("V1")
  })
}

test "if a valve is shut again as the job that called it finishes, just one is told to open it"
    with scenarios {
  with_server(() => {
    (_, ann, bo) = set_up_readme_ring()
    (west, north) = depend_on_a_released_valve(ann, bo)
    (shut, _) =
      at_once(() => report(bo, north, "shut", "V3"), () => ann.post("{west}/finish", renewed))
    if shut.status() == 200 {
      expect is_reopening(ann, west, to_open: "V1 V2 V3")
        and bo.get(north).text_at("stage") == "ended"
    } else {
      expect is_refused(shut, "job_over")
      expect is_reopening(ann, west, to_open: "V1 V2") and is_reopening(bo, north, to_open: "V3")
    }
  })
}

test "a repeated request isn't given a clearance that has since been withdrawn" with scenarios {
  with_server(() => {
    (_, ann, _) = set_up(ring_and_lane(), "west")
    job = job_on(ann, "west")
    shut_valves(ann, job, "west-W west-A")
    retrying = ann.with_header("idempotency-key", "dig")
    expect retrying.post("{job}/dig", "").text_at("stage") == "digging"
    expect report(ann, job, "stuck", "west-W").text_at("result") == "halted"
    expect is_refused(retrying.post("{job}/dig", ""), "already_done")
  })
}

// This runs many times, each with a crash, a power loss or a disk fault at a different moment.
test "whatever fails, a granted job is kept, and a retry doesn't claim another" with scenarios {
  set_time_limit(5m)
  with_server(() => {
    (_, ann, _) = set_up(ring_and_lane(), "west north lane")
    replies = simulate(() => tasks.map_index(2, i => ask_for_work(ann, i)))
    saved = ann.get("/jobs")
    for reply in replies {
      if reply.end is :status(201) { expect saved.contains(reply.text_at("id")) }
    }

    for i in 0..2 { _ = ask_for_work(ann, i) }
    expect ann.get("/jobs").int_at("jobs.size") == 2
    expect ann.get("/history").int_at("jobs.size") == 2
  })
}

test "a full disk stops new claims, but not a stuck report or the rest of a job" with scenarios {
  with_server(() => {
    (_, ann, bo) = set_up(ring_with_a_shared_valve(), "west north lane")
    (west, north) = (job_on(ann, "west"), job_on(bo, "north"))
    shut_and_dig(ann, west, "west-W west-A")
    fill_disk(bo, "lane")

    expect report(bo, north, "stuck", "west-A").status() == 200
    expect ann.get(west).text_at("stage") == "closing"
    expect bo.post("{north}/postpone", "").text_at("stage") == "ended"
    shut_and_dig(ann, west, "north-B")
    expect ann.post("{west}/finish", renewed).status() == 200
    open_valves(ann, west, "north-B west-A west-W")

    expect claim_section(bo, "lane").status() == 507
  })
}

test "a full disk doesn't keep a halted job from its room, or a planner from being removed"
    with scenarios {
  way = each("open", "repair", "network")
  with_server(() => {
    _ = add_planner("mori")
    (planner, ann, _, cy) = set_up_branches()
    if way == "repair" {
      a1 = job_on(cy, "a1")
      expect report(cy, a1, "stuck", "VA1").text_at("result") == "postponed"
      open_valves(cy, a1, "VA1 VA2")
    }

    a2 = job_on(ann, "a2")
    other = job_on(cy, if way == "repair" { "b2" } else { "c" })
    halt(ann, a2, "VA2")
    fill_disk(cy, "b3")

    match way {
      "open" => give_up(cy, other, "VC")
      "repair" => expect planner.post("/repairs", `{"valve":"VA1"}`).status() == 204
      else => expect planner.put("/network", json.encode(branches(50))).status() == 204
    }

    expect has_to_shut(ann, a2, "VA1")
    expect planner.delete("/planners/mori").status() == 204
  })
}

test "a full disk stops no step of a bypass" with scenarios {
  with_server(() => {
    (planner, ann, bo) = set_up_readme_ring()
    fill_disk(bo, "west")

    bypass = bypass_to(planner, hospital, "south")
    for (caller, step) in [(ann, "connect"), (ann, "fail"), (planner, "release"), (ann, "remove")] {
      expect take_step(caller, bypass, step).status() < 300
    }
  })
}

test "a repeated request isn't told a stage that its bypass has since left" with scenarios {
  with_server(() => {
    (planner, ann, _) = set_up_readme_ring()
    ordering = planner.with_header("idempotency-key", "order")
    connecting = ann.with_header("idempotency-key", "connect")
    bypass = bypass_to(ordering, hospital, "south")
    expect take_step(connecting, bypass, "connect").status() == 200
    expect take_step(planner, bypass, "release").status() == 200
    expect is_refused(order(ordering, hospital, "south"), "already_done")
    expect is_refused(take_step(connecting, bypass, "connect"), "already_done")
  })
}

fn play_workday(seed: u64, kind: workday.Kind = :ordinary) -> Set<Text> {
  var seen = Set<Text>()
  with_server(() => {
    planner = log_in("planner")
    seen = workday.play(seed, kind, planner, [add_crew(planner, "ann"), add_crew(planner, "bo")])
  })

  seen
}

test "in any town, every reply is the rulebook's, and crews that follow them harm nobody" (
  seed: u64,
) with scenarios {
  set_time_limit(120s)
  _ = play_workday(seed)
}

test "in any town full of trenches, no crew is told to open a valve onto one" (seed: u64)
    with scenarios {
  set_time_limit(120s)
  _ = play_workday(seed, :in_trenches)
}

test "the days in trenches do reach every step on a called-back valve" with scenarios {
  set_time_limit(120s)
  var seen = Set<Text>()
  for seed in 28..42 { seen.add_all(play_workday(u64(seed), :in_trenches)) }
  for step in ["one: shut", "several: shut", "one: open", "one: stuck"] {
    expect seen.has("called back by {step}")
  }
}

test "the rulebook's days do reach every stage, result and refusal but the quotas" with scenarios {
  set_time_limit(120s)
  var seen = Set<Text>()
  for seed in 0..24 { seen.add_all(play_workday(u64(seed))) }
  wanted: List<Text> = [
    "closing", "halted", "digging", "reopening", "reporter widened", "reporter postponed",
    "reporter halted", "reporter recorded", "other closing", "other halted", "room given",
    "no_isolation", "valve_being_opened", "protected_building", "too_many_households", "no_work",
    "not_found", "not_your_job", "section_taken", "jobs_active", "job_over", "not_on_boundary",
    "valve_stuck", "valves_unconfirmed", "never_cleared", "was_cleared", "not_released",
    "not_stuck", "bad_bypass", "has_bypass", "feed_dry", "wrong_stage", "feeds_bypass",
    "bypass_listed", "bypass needed", "on bypass", "harmful burst",
  ]

  expect wanted.filter(it => not seen.has(it)) == []
  for answer in ["accepted", "work over", "cleared", "reported", "valve passed on"] {
    expect seen.has("cancel: {answer}")
  }
}

// Takes a crew's jobs through every route, and leaves some active. Everyone shares the one network.
fn set_up_crew(name: Str) -> Customer {
  planner = log_in("planner")
  (crew, spare) = (add_crew(planner, name), add_crew(planner, "{name}-spare"))
  expect planner.put("/network", json.encode(Drawing { ..ring_and_lane(), sources: ["W", "C"] }))
      .status()
    == 204
  expect list_sections(planner, "lane north west south").status() == 204
  expect crew.get("/plan?section=lane").status() == 200

  lane = job_on(spare, "lane")
  expect report(spare, lane, "stuck", "lane-D").status() == 200
  expect spare.get("/stuck-valves").status() == 200
  expect planner.post("/repairs", `{"valve":"lane-D"}`).status() == 204
  expect spare.post("{lane}/postpone", "").status() == 200
  open_valves(spare, lane, "lane-B lane-D")

  expect cancel(crew, job_on(crew, "lane")).status() == 200
  again = job_on(crew, "lane")
  shut_and_dig(crew, again, "lane-B lane-D")
  expect crew.post("{again}/finish", `{"outcome":"postponed"}`).status() == 200
  open_valves(crew, again, "lane-B lane-D")
  _ = job_on(crew, if name == access_test.names[0] { "west" } else { "north" })

  bypass = bypass_to(planner, "lane houses", "south")
  expect take_step(crew, bypass, "connect").status() == 200
  expect take_step(crew, bypass, "fail").status() == 200
  expect take_step(planner, bypass, "release").status() == 200
  expect take_step(crew, bypass, "remove").status() == 204
  _ = bypass_to(planner, "hospital", if name == access_test.names[0] { "south" } else { "lane" })

  gone = add_crew(planner, "{name}-gone")
  expect planner.delete("/crews/{name}-gone").status() == 204
  left = add_planner("{name}-left")
  expect planner.delete("/planners/{name}-left").status() == 204
  Customer {
    people: [crew],
    staff: [planner],
    staff_only: [
      "PUT /network",
      "PUT /sections",
      "POST /repairs",
      "POST /bypasses",
      "POST /bypasses/:id/release",
      "/crews/*",
      "/planners/*",
    ],
    refused: [(gone, "/* except /login /healthz"), (left, "/* except /login /healthz")],
  }
}

test "each route refuses strangers, and the planner's routes refuse crews" with scenarios {
  set_time_limit(5m)
  access_test.run(with_server, set_up_crew, [:shared("/*")])
}

test "no sequence of requests causes a panic or a 500" (seed: request_search.Seed) with scenarios {
  set_time_limit(5m)
  request_search.run(with_server, seed, set_up_crew)
}
