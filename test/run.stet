// Runs the built server, for what a simulation can't show: real sockets and files, and speed.
import exec
import json { Json }
import settings
import tasks
import web
import /src/drawing { Building, Drawing, Name, Pipe, Valve }

data Login is Json { name: Text, password: Text }
data Session is Json { token: Text }

data Sections is Json { sections: List<Text> }
data Job is Json { id: Text, stage: Text, to_shut: List<Text>, to_open: List<Text> }
data Jobs is Json { jobs: List<Job> }
data StuckReply is Json { result: Text, job: Job }
data Outage is Json { households: Int }
data Plan is Json { boundary: List<Text> }
data Bypass is Json { id: Text }
data OnBypass is Json { on_bypass: List<Text> }
data Refused is Json { error: Text }

const password = "a long password"

// Starts the server, and waits until it says that it's ready.
fn start(folder: Str = "data") -> exec.Child {
  program = settings.program("PROGRAM") else panic("PROGRAM isn't set")
  options = exec.Start {
    output: :pipe,
    error: :inherit,
    overrides: exec.any_environment(),
    env: [
      exec.Variable { name: "DATA", value: folder },
      exec.Variable { name: "PLANNER_NAME", value: "planner" },
      exec.Variable { name: "PLANNER_PASSWORD", value: password },
    ],
  }

  :started(server) = exec.start(program, options) else panic("the server didn't start")
  if Exec.stream(server, :output)?.next() is none { panic("the server didn't start") }
  server
}

// Pads a name to the greatest length allowed.
fn name(kind: Str, number: Int) -> Text { "{kind}{number}".pad_start(64, '.') }

// The largest network allowed: a ladder with a source at each end of both rails, and a valve at
// each end of each pipe.
fn largest_network() -> Drawing {
  var pipes = List<Pipe>(), valves = List<Valve>()
  for i in 0..5_000 {
    left = i / 3 * 2
    (from, to) = match i % 3 {
      0 => (left, left + 1)
      1 => (left, left + 2)
      else => (left + 1, left + 3)
    }

    pipe = Pipe { id: name("P", i), from: name("J", from), to: name("J", to) }
    valves.push(Valve { id: name("V", 2 * i), pipe: pipe.id, at: pipe.from })
    valves.push(Valve { id: name("V", 2 * i + 1), pipe: pipe.id, at: pipe.to })
    pipes.push(pipe)
  }

  buildings = List.filled_by(20_000, i => {
    Building { id: name("B", i), pipe: name("P", i / 4), households: 1, protected: false }
  })

  sources: List<Name> = [name("J", 0), name("J", 1), name("J", 3_332), name("J", 3_333)]
  Drawing { pipes, valves, sources, buildings, household_limit: 20_000 }
}

fn put(api: web.Client, path: Url, body: Str) {
  _ = api.request(path, web.Request { method: "PUT", body: :bytes("application/json", body) })
}

fn expect_refused(api: web.Client, path: Url, body: Str, code: Str) {
  request = web.Request { method: "POST", body: :bytes("application/json", body) }
  :response(reply) = api.send(path, request) else panic("the request got no reply")
  if json.decode<Refused>(reply.body).error != code { panic("the request wasn't refused rightly") }
}

fn expect_no_job(api: web.Client, code: Str) { expect_refused(api, "/jobs", "\{}", code) }

fn of_valve(valve: Str) -> Text { json.object().put("valve", valve).finish() }

// Takes a job to its end, by way of a stuck valve.
fn renew(api: web.Client, claimed: Job) {
  id = claimed.id
  reply = api.post_json<StuckReply>("/jobs/{id}/stuck", of_valve(claimed.to_shut[0]))
  if reply.result != "widened" { panic("the plan wasn't widened") }
  for valve in reply.job.to_shut { _ = api.post_json<Job>("/jobs/{id}/shut", of_valve(valve)) }
  _ = api.post_json<Job>("/jobs/{id}/dig", "\{}")
  finished = api.post_json<Job>("/jobs/{id}/finish", `{"outcome":"renewed"}`)
  for valve in finished.to_open { _ = api.post_json<Job>("/jobs/{id}/open", of_valve(valve)) }
  if api.get_json<Job>("/jobs/{id}").stage != "ended" { panic("the job didn't end") }
}

fn post(api: web.Client, path: Url, body: Str) {
  _ = api.request(path, web.Request { method: "POST", body: :bytes("application/json", body) })
}

fn give_up(api: web.Client, job: Job) {
  for valve in api.post_json<Job>("/jobs/{job.id}/postpone", "\{}").to_open {
    _ = api.post_json<Job>("/jobs/{job.id}/open", of_valve(valve))
  }
}

fn cancel(api: web.Client, job: Job) {
  if api.post_json<Job>("/jobs/{job.id}/cancel", "\{}").stage != "ended" {
    panic("the cancelled job didn't end")
  }
}

fn time_to_post(api: web.Client, path: Url, body: Str) -> Duration {
  began = Clock.monotonic()
  post(api, path, body)
  Clock.monotonic() - began
}

// Many crews ask for any work at once, and each has to search most of the list. Meanwhile another
// keeps confirming a valve. Its waits are compared with the whole rush, to suit any machine.
fn rush(api: web.Client, take drawing: Drawing) {
  for i in 0..950 { drawing.buildings[4 * 5 * i].protected = true }
  put(api, "/network", json.encode(drawing))
  working = api.post_json<Job>("/jobs", "\{}")
  crews = 8
  times = tasks.map_index(crews + 1, i => if i > 0 {
    time_to_post(api, "/jobs", "\{}")
  } else {
    var longest = 0s
    while api.get_json<Jobs>("/jobs").jobs.size <= crews {
      valve = of_valve(working.to_shut[0])
      longest = max(longest, time_to_post(api, "/jobs/{working.id}/shut", valve))
    }

    longest
  })

  whole = times.max() else panic("there are crews")
  if times[0] > max(whole / 5, 500ms) {
    Log.line("a step took {times[0]} of the rush's {whole}")
    panic("a step waited for other crews' searches")
  }

  for job in api.get_json<Jobs>("/jobs").jobs { give_up(api, job) }
}

fn of_bypass(building: Int, feed: Int) -> Text {
  json.object().put("building", name("B", building)).put("feed", name("P", feed)).finish()
}

fn order(api: web.Client, building: Int, feed: Int) -> Text {
  api.post_json<Bypass>("/bypasses", of_bypass(building, feed)).id
}

// Each of 100 jobs has two protected buildings on its pipe, and each of those has a bypass.
fn work_on_bypasses(api: web.Client) {
  var drawing = largest_network()
  hospitals = List.filled_by(200, i => 20 * (i / 2) + i % 2)
  for building in hospitals { drawing.buildings[building].protected = true }
  put(api, "/network", json.encode(drawing))
  put(api, "/sections", json.encode(Sections {
    sections: List.filled_by(100, i => name("P", 5 * i)),
  }))

  expect_no_job(api, "no_work")

  ids = List.filled_by(200, i => order(api, hospitals[i], 4_000 + i))
  for id in ids[..199] { post(api, "/bypasses/{id}/connect", "") }
  var jobs = List.filled_by(99, _ => api.post_json<Job>("/jobs", "\{}"))
  _ = api.get_json<Plan>("/plan?section={name("P", 495)}&with_ordered=true")
  post(api, "/bypasses/{ids[199]}/connect", "")
  jobs.push(api.post_json<Job>("/jobs", "\{}"))
  expect_refused(api, "/bypasses", of_bypass(2, 4_000), "too_many_bypasses")
  put(api, "/network", json.encode(drawing))
  if api.get_json<OnBypass>("/outage").on_bypass != hospitals.map(i => name("B", i)) {
    panic("the wrong buildings are on a bypass")
  }

  for id in ids { post(api, "/bypasses/{id}/fail", "") }
  if not api.get_json<OnBypass>("/outage").on_bypass.is_empty() { panic("a failed bypass counts") }
  for id in ids { post(api, "/bypasses/{id}/connect", "") }

  expect_refused(api, "/bypasses/{ids[100]}/release", "", "protected_building")
  renew(api, jobs[50])

  // With 100 jobs again, that one's bypass can go, and another take its place.
  put(api, "/sections", json.encode(Sections { sections: [name("P", 500)] }))
  _ = api.post_json<Job>("/jobs", "\{}")
  post(api, "/bypasses/{ids[100]}/release", "")
  post(api, "/bypasses/{ids[100]}/remove", "")
  post(api, "/bypasses/{order(api, 2, 4_000)}/connect", "")
  cancel(api, jobs[1])
  give_up(api, jobs[0])
}

// As large a network, with 100 branches from one source. In each, a feed leads to 48 pipes side by
// side, and those to a dead end. Each feed has 100 households. The last dead end has as many as the
// limit allows, and no valve of its own, so that its job has 48 to open.
fn largest_branches(protects_feeds: Bool) -> Drawing {
  source = name("W", 0)
  var drawing = Drawing { ..Drawing.blank(), sources: [source], household_limit: 10_000 }
  var pipes = List<Pipe>()
  for i in 0..100 {
    (top, bottom) = (name("top", i), name("bottom", i))
    pipes.push(Pipe { id: name("feed", i), from: source, to: top })
    drawing.valves.push(Valve { id: name("feed", i), pipe: name("feed", i), at: source })
    pipes.push(Pipe { id: name("end", i), from: bottom, to: name("J", i) })
    if i < 99 {
      drawing.valves.push(Valve { id: name("end", i), pipe: name("end", i), at: bottom })
    }

    for k in 48 * i..48 * (i + 1) {
      pipes.push(Pipe { id: name("P", k), from: top, to: bottom })
      drawing.valves.push(Valve { id: name("upper", k), pipe: name("P", k), at: top })
      drawing.valves.push(Valve { id: name("lower", k), pipe: name("P", k), at: bottom })
    }
  }

  buildings = List.filled_by(20_000, i => {
    is_on_feed = i < 10_000
    pipe = if is_on_feed { name("feed", i / 100) } else { name("end", 99) }
    Building { id: name("B", i), pipe, households: 1, protected: is_on_feed and protects_feeds }
  })

  Drawing { ..drawing, pipes, buildings }
}

fn expect_halted(api: web.Client, count: Int) {
  halted = api.get_json<Jobs>("/jobs").jobs.count(job => job.stage == "halted")
  if halted != count { panic("the wrong jobs are halted") }
}

// 99 jobs are halted, since each needs its feed shut. The hundredth's openings make room for none
// of them while the feeds are protected, and for all once they aren't. Nor do 200 bypasses, which
// supply two of the buildings on each feed.
fn free_halted_jobs(api: web.Client) {
  put(api, "/network", json.encode(largest_branches(protects_feeds: true)))
  sections = List.filled_by(100, i => name("end", i))
  put(api, "/sections", json.encode(Sections { sections }))
  bypasses = List.filled_by(200, i => order(api, 50 * i, 48 * 99))
  for id in bypasses[1..] { post(api, "/bypasses/{id}/connect", "") }
  for i in 0..99 {
    job = api.post_json<Job>("/jobs", "\{}")
    post(api, "/jobs/{job.id}/shut", of_valve(name("end", i)))
    post(api, "/jobs/{job.id}/dig", "\{}")
    for valve in [name("end", i), name("lower", 48 * i), name("upper", 48 * i)] {
      post(api, "/jobs/{job.id}/stuck", of_valve(valve))
    }
  }

  _ = api.get_json<Plan>("/plan?section={name("end", 99)}&with_ordered=true")
  post(api, "/bypasses/{bypasses[0]}/connect", "")
  give_up(api, api.post_json<Job>("/jobs", "\{}"))
  cancel(api, api.post_json<Job>("/jobs", "\{}"))
  expect_halted(api, 99)

  last = api.post_json<Job>("/jobs", "\{}")
  put(api, "/network", json.encode(largest_branches(protects_feeds: false)))
  expect_halted(api, 99)
  give_up(api, last)
  expect_halted(api, 0)
  if api.get_json<Outage>("/outage").households != 99 * 98 { panic("the outage is wrong") }
}

// As large a network, shaped like a comb. The even pipes are its spine, which has the source at one
// end, and the odd ones are its teeth. Each pipe has a valve at each end.
fn largest_comb() -> Drawing {
  var drawing = Drawing { ..largest_network(), sources: [name("J", 0)] }
  for i, edit pipe in drawing.pipes {
    (pipe.from, pipe.to) = (name("J", i + i % 2), name("J", if i % 2 == 0 { i + 2 } else { i }))
    drawing.valves[2 * i].at = pipe.from
    drawing.valves[2 * i + 1].at = pipe.to
  }

  drawing
}

// 99 cut pipes all call back a valve at the top of the spine, and each has to search the whole
// comb.
fn call_back(api: web.Client) {
  put(api, "/network", json.encode(largest_comb()))
  teeth = List.filled_by(99, i => 50 * i + 51)
  put(api, "/sections", json.encode(Sections { sections: (teeth + [0]).map(i => name("P", i)) }))
  for tooth in teeth {
    job = api.post_json<Job>("/jobs", "\{}")
    for valve in job.to_shut { post(api, "/jobs/{job.id}/shut", of_valve(valve)) }
    post(api, "/jobs/{job.id}/dig", "\{}")
    post(api, "/jobs/{job.id}/stuck", of_valve(name("V", 2 * tooth)))
  }

  top = api.post_json<Job>("/jobs", "\{}").id
  postponed = api.post_json<Job>("/jobs/{top}/postpone", "\{}")
  if postponed.to_shut != [name("V", 1)] or not api.get_json<Jobs>("/jobs").jobs.has(postponed) {
    panic("the wrong valves are called back")
  }

  reported = api.post_json<StuckReply>("/jobs/{top}/stuck", of_valve(name("V", 1))).job
  confirmed = api.post_json<Job>("/jobs/{top}/shut", of_valve(reported.to_shut[0]))
  if confirmed.to_open != [name("V", 1)] { panic("the called-back valve didn't pass on") }
}

fn log_in() -> web.Client {
  url = settings.url("URL") else panic("URL isn't set")
  var api = web.Client { site: web.site(url) }
  token = api.post_json<Session>("/login", json.encode(Login { name: "planner", password })).token
  api.auth = web.bearer_from_secret(copy token, url)
  api
}

fn main() {
  var server = start()
  api = log_in()

  // The longest search: every section is tried, and none can be granted.
  drawing = largest_network()
  put(api, "/network", json.encode(Drawing { ..drawing, household_limit: 0 }))
  sections = List.filled_by(1_000, i => name("P", 5 * i))
  put(api, "/sections", json.encode(Sections { sections }))
  expect_no_job(api, "no_work")
  rush(api, drawing)

  put(api, "/network", json.encode(drawing))
  jobs = List.filled_by(100, _ => api.post_json<Job>("/jobs", "\{}"))
  expect_no_job(api, "too_many_jobs")
  renew(api, jobs[50])

  // It's all really on the disk.
  _ = exec.stop(server, :kill, 0s)
  server = start()
  if api.get_json<Drawing>("/network") != drawing { panic("the network is lost") }
  if api.get_json<Jobs>("/jobs").jobs.size != 99 { panic("the jobs are wrong") }
  if api.get_json<Outage>("/outage").households != 99 * 4 { panic("the outage is wrong") }
  if exec.stop(server, :term, 10s) is not :exited(0) { panic("the server didn't stop cleanly") }

  server = start("branches")
  free_halted_jobs(log_in())
  _ = exec.stop(server, :kill, 0s)

  server = start("bypasses")
  work_on_bypasses(log_in())
  _ = exec.stop(server, :kill, 0s)

  server = start("comb")
  call_back(log_in())
  _ = exec.stop(server, :kill, 0s)
}
