// Runs the built server, for what a simulation can't show: real sockets and files, and speed.
import exec
import json { Json }
import settings
import web
import /src/drawing { Building, Drawing, Name, Pipe, Valve }

data Login is Json { name: Text, password: Text }
data Session is Json { token: Text }

const password = "a long password"

// Starts the server, and waits until it says that it's ready.
fn start() -> exec.Child {
  program = settings.program("PROGRAM") else panic("PROGRAM isn't set")
  options = exec.Start {
    output: :pipe,
    error: :inherit,
    overrides: exec.any_environment(),
    env: [
      exec.Variable { name: "PLANNER_NAME", value: "planner" },
      exec.Variable { name: "PLANNER_PASSWORD", value: password },
    ],
  }

  :started(server) = exec.start(program, options) else panic("the server didn't start")
  if Exec.stream(server, :output)?.next() is none { panic("the server didn't start") }
  server
}

// Pads a name to the greatest length allowed.
fn name(kind: Str, number: Int) -> Text { "{kind}{number}".pad_start(64, '.') }

// The largest network allowed: a ladder with a source at each end of both rails, and a valve at
// each end of each pipe.
fn largest_network() -> Drawing {
  var pipes = List<Pipe>(), valves = List<Valve>()
  for i in 0..5_000 {
    left = i / 3 * 2
    (from, to) = match i % 3 {
      0 => (left, left + 1)
      1 => (left, left + 2)
      else => (left + 1, left + 3)
    }

    pipe = Pipe { id: name("P", i), from: name("J", from), to: name("J", to) }
    valves.push(Valve { id: name("V", 2 * i), pipe: pipe.id, at: pipe.from })
    valves.push(Valve { id: name("V", 2 * i + 1), pipe: pipe.id, at: pipe.to })
    pipes.push(pipe)
  }

  buildings = List.filled_by(20_000, i => {
    Building { id: name("B", i), pipe: name("P", i / 4), households: 1, protected: false }
  })

  sources: List<Name> = [name("J", 0), name("J", 1), name("J", 3_332), name("J", 3_333)]
  Drawing { pipes, valves, sources, buildings, household_limit: 20_000 }
}

fn put(api: web.Client, path: Url, body: Str) {
  _ = api.request(path, web.Request { method: "PUT", body: :bytes("application/json", body) })
}

fn main() {
  url = settings.url("URL") else panic("URL isn't set")
  var api = web.Client { site: web.site(url) }, server = start()
  token = api.post_json<Session>("/login", json.encode(Login { name: "planner", password })).token
  api.auth = web.bearer_from_secret(copy token, url)
  drawing = largest_network()
  put(api, "/network", json.encode(drawing))

  // The network is really on the disk.
  _ = exec.stop(server, :kill, 0s)
  server = start()
  if api.get_json<Drawing>("/network") != drawing { panic("the network is lost") }
  if exec.stop(server, :term, 10s) is not :exited(0) { panic("the server didn't stop cleanly") }
}
