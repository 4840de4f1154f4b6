// Runs the built server with as many halted jobs as can wait for another's room.
import exec
import json
import web
import /src/drawing { Building, Drawing, Pipe, Valve }
import ./support/harness {
  cancel, give_up, Job, Jobs, log_in, name, of_valve, order, Outage, Plan, post, put, Sections,
  start,
}

// As large a network, with 100 branches from one source. In each, a feed leads to 48 pipes side by
// side, and those to a dead end. Each feed has 100 households. The last dead end has as many as the
// limit allows, and no valve of its own, so that its job has 48 to open.
fn largest_branches(protects_feeds: Bool) -> Drawing {
  source = name("W", 0)
  var drawing = Drawing { ..Drawing.blank(), sources: [source], household_limit: 10_000 }
  var pipes = List<Pipe>()
  for i in 0..100 {
    (top, bottom) = (name("top", i), name("bottom", i))
    pipes.push(Pipe { id: name("feed", i), from: source, to: top })
    drawing.valves.push(Valve { id: name("feed", i), pipe: name("feed", i), at: source })
    pipes.push(Pipe { id: name("end", i), from: bottom, to: name("J", i) })
    if i < 99 {
      drawing.valves.push(Valve { id: name("end", i), pipe: name("end", i), at: bottom })
    }

    for k in 48 * i..48 * (i + 1) {
      pipes.push(Pipe { id: name("P", k), from: top, to: bottom })
      drawing.valves.push(Valve { id: name("upper", k), pipe: name("P", k), at: top })
      drawing.valves.push(Valve { id: name("lower", k), pipe: name("P", k), at: bottom })
    }
  }

  buildings = List.filled_by(20_000, i => {
    is_on_feed = i < 10_000
    pipe = if is_on_feed { name("feed", i / 100) } else { name("end", 99) }
    Building { id: name("B", i), pipe, households: 1, protected: is_on_feed and protects_feeds }
  })

  Drawing { ..drawing, pipes, buildings }
}

fn expect_halted(api: web.Client, count: Int) {
  halted = api.get_json<Jobs>("/jobs").jobs.count(job => job.stage == "halted")
  if halted != count { panic("the wrong jobs are halted") }
}

// 99 jobs are halted, since each needs its feed shut. The hundredth's openings make room for none
// of them while the feeds are protected, and for all once they aren't. Nor do 200 bypasses, which
// supply two of the buildings on each feed.
fn free_halted_jobs(api: web.Client) {
  put(api, "/network", json.encode(largest_branches(protects_feeds: true)))
  sections = List.filled_by(100, i => name("end", i))
  put(api, "/sections", json.encode(Sections { sections }))
  bypasses = List.filled_by(200, i => order(api, 50 * i, 48 * 99))
  for id in bypasses[1..] { post(api, "/bypasses/{id}/connect", "") }
  for i in 0..99 {
    job = api.post_json<Job>("/jobs", "\{}")
    post(api, "/jobs/{job.id}/shut", of_valve(name("end", i)))
    post(api, "/jobs/{job.id}/dig", "\{}")
    for valve in [name("end", i), name("lower", 48 * i), name("upper", 48 * i)] {
      post(api, "/jobs/{job.id}/stuck", of_valve(valve))
    }
  }

  _ = api.get_json<Plan>("/plan?section={name("end", 99)}&with_ordered=true")
  post(api, "/bypasses/{bypasses[0]}/connect", "")
  give_up(api, api.post_json<Job>("/jobs", "\{}"))
  cancel(api, api.post_json<Job>("/jobs", "\{}"))
  expect_halted(api, 99)

  last = api.post_json<Job>("/jobs", "\{}")
  put(api, "/network", json.encode(largest_branches(protects_feeds: false)))
  expect_halted(api, 99)
  give_up(api, last)
  expect_halted(api, 0)
  if api.get_json<Outage>("/outage").households != 99 * 98 { panic("the outage is wrong") }
}

fn main() {
  server = start()
  free_halted_jobs(log_in())
  _ = exec.stop(server, :kill, 0s)
}
