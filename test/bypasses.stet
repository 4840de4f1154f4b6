// Runs the built server with the most bypasses and jobs that are allowed.
import exec
import json
import web
import ./support/harness {
  cancel, expect_no_job, expect_refused, give_up, Job, largest_network, log_in, name, of_bypass,
  OnBypass, order, Plan, post, put, renew, Sections, start,
}

// Each of 100 jobs has two protected buildings on its pipe, and each of those has a bypass.
fn work_on_bypasses(api: web.Client) {
  var drawing = largest_network()
  hospitals = List.filled_by(200, i => 20 * (i / 2) + i % 2)
  for building in hospitals { drawing.buildings[building].protected = true }
  put(api, "/network", json.encode(drawing))
  put(api, "/sections", json.encode(Sections {
    sections: List.filled_by(100, i => name("P", 5 * i)),
  }))

  expect_no_job(api, "no_work")

  ids = List.filled_by(200, i => order(api, hospitals[i], 4_000 + i))
  for id in ids[..199] { post(api, "/bypasses/{id}/connect", "") }
  var jobs = List.filled_by(99, _ => api.post_json<Job>("/jobs", "\{}"))
  _ = api.get_json<Plan>("/plan?section={name("P", 495)}&with_ordered=true")
  post(api, "/bypasses/{ids[199]}/connect", "")
  jobs.push(api.post_json<Job>("/jobs", "\{}"))
  expect_refused(api, "/bypasses", of_bypass(2, 4_000), "too_many_bypasses")
  put(api, "/network", json.encode(drawing))
  if api.get_json<OnBypass>("/outage").on_bypass != hospitals.map(i => name("B", i)) {
    panic("the wrong buildings are on a bypass")
  }

  for id in ids { post(api, "/bypasses/{id}/fail", "") }
  if not api.get_json<OnBypass>("/outage").on_bypass.is_empty() { panic("a failed bypass counts") }
  for id in ids { post(api, "/bypasses/{id}/connect", "") }

  expect_refused(api, "/bypasses/{ids[100]}/release", "", "protected_building")
  renew(api, jobs[50])

  // With 100 jobs again, that one's bypass can go, and another take its place.
  put(api, "/sections", json.encode(Sections { sections: [name("P", 500)] }))
  _ = api.post_json<Job>("/jobs", "\{}")
  post(api, "/bypasses/{ids[100]}/release", "")
  post(api, "/bypasses/{ids[100]}/remove", "")
  post(api, "/bypasses/{order(api, 2, 4_000)}/connect", "")
  cancel(api, jobs[1])
  give_up(api, jobs[0])
}

fn main() {
  server = start()
  work_on_bypasses(log_in())
  _ = exec.stop(server, :kill, 0s)
}
