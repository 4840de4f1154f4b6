// Runs the built server through the longest search for valves to call back.
import exec
import json
import web
import /src/drawing { Drawing }
import ./support/harness {
  Job, Jobs, largest_network, log_in, name, of_valve, post, put, Sections, start, StuckReply,
}

// As large a network, shaped like a comb. The even pipes are its spine, which has the source at one
// end, and the odd ones are its teeth. Each pipe has a valve at each end.
fn largest_comb() -> Drawing {
  var drawing = Drawing { ..largest_network(), sources: [name("J", 0)] }
  for i, edit pipe in drawing.pipes {
    (pipe.from, pipe.to) = (name("J", i + i % 2), name("J", if i % 2 == 0 { i + 2 } else { i }))
    drawing.valves[2 * i].at = pipe.from
    drawing.valves[2 * i + 1].at = pipe.to
  }

  drawing
}

// 99 cut pipes all call back a valve at the top of the spine, and each has to search the whole
// comb.
fn call_back(api: web.Client) {
  put(api, "/network", json.encode(largest_comb()))
  teeth = List.filled_by(99, i => 50 * i + 51)
  put(api, "/sections", json.encode(Sections { sections: (teeth + [0]).map(i => name("P", i)) }))
  for tooth in teeth {
    job = api.post_json<Job>("/jobs", "\{}")
    for valve in job.to_shut { post(api, "/jobs/{job.id}/shut", of_valve(valve)) }
    post(api, "/jobs/{job.id}/dig", "\{}")
    post(api, "/jobs/{job.id}/stuck", of_valve(name("V", 2 * tooth)))
  }

  top = api.post_json<Job>("/jobs", "\{}").id
  postponed = api.post_json<Job>("/jobs/{top}/postpone", "\{}")
  if postponed.to_shut != [name("V", 1)] or not api.get_json<Jobs>("/jobs").jobs.has(postponed) {
    panic("the wrong valves are called back")
  }

  reported = api.post_json<StuckReply>("/jobs/{top}/stuck", of_valve(name("V", 1))).job
  confirmed = api.post_json<Job>("/jobs/{top}/shut", of_valve(reported.to_shut[0]))
  if confirmed.to_open != [name("V", 1)] { panic("the called-back valve didn't pass on") }
}

fn main() {
  server = start()
  call_back(log_in())
  _ = exec.stop(server, :kill, 0s)
}
