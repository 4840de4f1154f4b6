// Runs the built server through the longest search for work, and then several long ones at once.
import exec
import json
import tasks
import web
import /src/drawing { Drawing }
import ./support/harness {
  expect_no_job, give_up, Job, Jobs, largest_network, list_most_sections, log_in, of_valve, post,
  put, start,
}

// Every section is tried, and none can be granted.
fn search_in_vain(api: web.Client) {
  put(api, "/network", json.encode(Drawing { ..largest_network(), household_limit: 0 }))
  list_most_sections(api)
  expect_no_job(api, "no_work")
}

fn time_to_post(api: web.Client, path: Url, body: Str) -> Duration {
  began = Clock.monotonic()
  post(api, path, body)
  Clock.monotonic() - began
}

// Many crews ask for any work at once, and each has to search most of the list. Meanwhile another
// keeps confirming a valve. Its waits are compared with the whole rush, to suit any machine.
fn rush(api: web.Client) {
  // This protects a building on each of the first 950 sections.
  var drawing = largest_network()
  for i in 0..950 { drawing.buildings[4 * 5 * i].protected = true }
  put(api, "/network", json.encode(drawing))
  working = api.post_json<Job>("/jobs", "\{}")
  crews = 8
  times = tasks.map_index(crews + 1, i => if i > 0 {
    time_to_post(api, "/jobs", "\{}")
  } else {
    var longest = 0s
    while api.get_json<Jobs>("/jobs").jobs.size <= crews {
      valve = of_valve(working.to_shut[0])
      longest = max(longest, time_to_post(api, "/jobs/{working.id}/shut", valve))
    }

    longest
  })

  whole = times.max() else panic("there are crews")
  if times[0] > max(whole / 5, 500ms) {
    Log.line("a step took {times[0]} of the rush's {whole}")
    panic("a step waited for other crews' searches")
  }

  for job in api.get_json<Jobs>("/jobs").jobs { give_up(api, job) }
}

fn main() {
  server = start()
  api = log_in()
  search_in_vain(api)
  rush(api)
  _ = exec.stop(server, :kill, 0s)
}
