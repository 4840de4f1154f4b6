// Kills the built server under the largest network and the most jobs, to see that they're really on
// the disk.
import exec
import json
import web
import /src/drawing { Drawing }
import ./support/harness {
  expect_no_job, give_up, Job, Jobs, largest_network, list_most_sections, log_in, Outage, put,
  renew, start,
}

// Leaves 99 jobs active. An earlier network and the jobs that have ended mustn't come back.
fn fill(api: web.Client, drawing: Drawing) {
  put(api, "/network", json.encode(Drawing { ..drawing, household_limit: 4 }))
  list_most_sections(api)
  give_up(api, api.post_json<Job>("/jobs", "\{}"))

  put(api, "/network", json.encode(drawing))
  jobs = List.filled_by(100, _ => api.post_json<Job>("/jobs", "\{}"))
  expect_no_job(api, "too_many_jobs")
  renew(api, jobs[50])
}

fn main() {
  var server = start()
  (api, drawing) = (log_in(), largest_network())
  fill(api, drawing)

  _ = exec.stop(server, :kill, 0s)
  server = start()
  if api.get_json<Drawing>("/network") != drawing { panic("the network is lost") }
  if api.get_json<Jobs>("/jobs").jobs.size != 99 { panic("the jobs are wrong") }
  if api.get_json<Outage>("/outage").households != 99 * 4 { panic("the outage is wrong") }
  if exec.stop(server, :term, 10s) is not :exited(0) { panic("the server didn't stop cleanly") }
}
