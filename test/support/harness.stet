// What the scripts share: starting the built server, the largest network, and common requests.
// They're for what a simulation can't show: real sockets and files, and speed.
import exec
import json { Json }
import settings
import web
import /src/drawing { Building, Drawing, Name, Pipe, Valve }

data Login is Json { name: Text, password: Text }
data Session is Json { token: Text }

pub data Sections is Json { sections: List<Text> }
pub data Job is Json { id: Text, stage: Text, to_shut: List<Text>, to_open: List<Text> }
pub data Jobs is Json { jobs: List<Job> }
pub data StuckReply is Json { result: Text, job: Job }
pub data Outage is Json { households: Int }
pub data Plan is Json { boundary: List<Text> }
pub data Bypass is Json { id: Text }
pub data OnBypass is Json { on_bypass: List<Text> }
pub data Refused is Json { error: Text }

const password = "a long password"

// Starts the server, and waits until it says that it's ready.
pub fn start() -> exec.Child {
  program = settings.program("PROGRAM") else panic("PROGRAM isn't set")
  options = exec.Start {
    output: :pipe,
    error: :inherit,
    overrides: exec.any_environment(),
    env: [
      exec.Variable { name: "DATA", value: "data" },
      exec.Variable { name: "PLANNER_NAME", value: "planner" },
      exec.Variable { name: "PLANNER_PASSWORD", value: password },
    ],
  }

  :started(server) = exec.start(program, options) else panic("the server didn't start")
  if Exec.stream(server, :output)?.next() is none { panic("the server didn't start") }
  server
}

// Pads a name to the greatest length allowed.
pub fn name(kind: Str, number: Int) -> Text { "{kind}{number}".pad_start(64, '.') }

// The largest network allowed: a ladder with a source at each end of both rails, and a valve at
// each end of each pipe. Each pipe has four buildings, of one household each.
pub fn largest_network() -> Drawing {
  var pipes = List<Pipe>(), valves = List<Valve>()
  for i in 0..5_000 {
    left = i / 3 * 2
    (from, to) = match i % 3 {
      0 => (left, left + 1)
      1 => (left, left + 2)
      else => (left + 1, left + 3)
    }

    pipe = Pipe { id: name("P", i), from: name("J", from), to: name("J", to) }
    valves.push(Valve { id: name("V", 2 * i), pipe: pipe.id, at: pipe.from })
    valves.push(Valve { id: name("V", 2 * i + 1), pipe: pipe.id, at: pipe.to })
    pipes.push(pipe)
  }

  buildings = List.filled_by(20_000, i => {
    Building { id: name("B", i), pipe: name("P", i / 4), households: 1, protected: false }
  })

  sources: List<Name> = [name("J", 0), name("J", 1), name("J", 3_332), name("J", 3_333)]
  Drawing { pipes, valves, sources, buildings, household_limit: 20_000 }
}

pub fn put(api: web.Client, path: Url, body: Str) {
  _ = api.request(path, web.Request { method: "PUT", body: :bytes("application/json", body) })
}

// Lists as many sections as are allowed, which is every fifth pipe of the largest network.
pub fn list_most_sections(api: web.Client) {
  sections = List.filled_by(1_000, i => name("P", 5 * i))
  put(api, "/sections", json.encode(Sections { sections }))
}

pub fn expect_refused(api: web.Client, path: Url, body: Str, code: Str) {
  request = web.Request { method: "POST", body: :bytes("application/json", body) }
  :response(reply) = api.send(path, request) else panic("the request got no reply")
  if json.decode<Refused>(reply.body).error != code { panic("the request wasn't refused rightly") }
}

pub fn expect_no_job(api: web.Client, code: Str) { expect_refused(api, "/jobs", "\{}", code) }

pub fn of_valve(valve: Str) -> Text { json.object().put("valve", valve).finish() }

// Takes a job to its end, by way of a stuck valve.
pub fn renew(api: web.Client, claimed: Job) {
  id = claimed.id
  reply = api.post_json<StuckReply>("/jobs/{id}/stuck", of_valve(claimed.to_shut[0]))
  if reply.result != "widened" { panic("the plan wasn't widened") }
  for valve in reply.job.to_shut { _ = api.post_json<Job>("/jobs/{id}/shut", of_valve(valve)) }
  _ = api.post_json<Job>("/jobs/{id}/dig", "\{}")
  finished = api.post_json<Job>("/jobs/{id}/finish", `{"outcome":"renewed"}`)
  for valve in finished.to_open { _ = api.post_json<Job>("/jobs/{id}/open", of_valve(valve)) }
  if api.get_json<Job>("/jobs/{id}").stage != "ended" { panic("the job didn't end") }
}

pub fn post(api: web.Client, path: Url, body: Str) {
  _ = api.request(path, web.Request { method: "POST", body: :bytes("application/json", body) })
}

pub fn give_up(api: web.Client, job: Job) {
  for valve in api.post_json<Job>("/jobs/{job.id}/postpone", "\{}").to_open {
    _ = api.post_json<Job>("/jobs/{job.id}/open", of_valve(valve))
  }
}

pub fn cancel(api: web.Client, job: Job) {
  if api.post_json<Job>("/jobs/{job.id}/cancel", "\{}").stage != "ended" {
    panic("the cancelled job didn't end")
  }
}

pub fn of_bypass(building: Int, feed: Int) -> Text {
  json.object().put("building", name("B", building)).put("feed", name("P", feed)).finish()
}

pub fn order(api: web.Client, building: Int, feed: Int) -> Text {
  api.post_json<Bypass>("/bypasses", of_bypass(building, feed)).id
}

pub fn log_in() -> web.Client {
  url = settings.url("URL") else panic("URL isn't set")
  var api = web.Client { site: web.site(url) }
  token = api.post_json<Session>("/login", json.encode(Login { name: "planner", password })).token
  api.auth = web.bearer_from_secret(copy token, url)
  api
}
