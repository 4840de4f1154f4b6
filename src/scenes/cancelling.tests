// Who may cancel a job and when, and what that leaves behind.
import server/scenarios { kill, start, TestClient }
import ../main { with_server }
import ../samples { hospital, readme_ring }
import ./support {
  add_planner, at_once, cancel, claim_section, connected_bypass, has_to_shut, is_refused, job_on,
  open_valves, renewed, report, set_up, set_up_readme_ring, shut_and_dig, shut_valves, take_step,
}

// Asks to cancel the job, and says whether that was refused and changed nothing.
fn cannot_cancel(caller: TestClient, job: Str) -> Bool {
  paths: List<Text> = [job, "/jobs", "/outage"]
  before = paths.map(path => caller.get(path).body)
  is_refused(cancel(caller, job), "cannot_cancel")
    and paths.map(path => caller.get(path).body) == before
}

test "a cancelled job ends at once and stays in the history, and its section keeps its place"
    with scenarios {
  with_server(() => {
    (_, ann, bo) = set_up(readme_ring(), "west south north east")
    job = job_on(ann, "west")
    expect ann.get("/outage").body
      == `{"households":10,"buildings":["Sakura Heights"],"on_bypass":[]}`
    cancelled = cancel(ann, job)
    expect cancelled.status() == 200
    expect cancelled.text_at("stage") == "ended" and cancelled.text_at("outcome") == "cancelled"
    expect cancelled.json_at("to_shut") == "[]" and cancelled.json_at("to_open") == "[]"
    for _ in 0..2 {
      expect ann.get(job).body == cancelled.body
      expect ann.get("/jobs").json_at("jobs") == "[]"
      expect ann.get("/outage").int_at("households") == 0
      expect ann.get("/history").json_at("jobs") == "[{cancelled.body}]"
      kill()
      start([])
    }

    granted = bo.post("/jobs", "\{}")
    expect granted.text_at("section") == "west" and granted.json_at("to_shut") == `["V1","V2"]`
  })
}

test "a cancelled job no longer stands in the way of a claim" with scenarios {
  with_server(() => {
    (_, ann, bo) = set_up_readme_ring()
    job = job_on(ann, "west")
    expect is_refused(claim_section(bo, "south"), "protected_building")
    expect cancel(ann, job).status() == 200
    granted = claim_section(bo, "south")
    expect granted.status() == 201 and granted.json_at("to_shut") == `["V4","V5"]`
  })
}

test "a cancelled job's bypass stays connected, and may then be released" with scenarios {
  with_server(() => {
    (planner, ann, _) = set_up_readme_ring()
    bypass = connected_bypass(planner, hospital, "south")
    job = job_on(ann, "east")
    expect ann.get("/outage").json_at("on_bypass") == `["中央病院"]`
    expect cancel(ann, job).status() == 200
    expect ann.get("/bypasses").text_at("bypasses.0.stage") == "connected"
    expect ann.get("/outage").json_at("on_bypass") == "[]"
    expect take_step(planner, bypass, "release").status() == 200
  })
}

test "only its own crew cancels a job, and only once" with scenarios {
  with_server(() => {
    (planner, ann, bo) = set_up_readme_ring()
    job = job_on(ann, "west")
    refused = cancel(bo, job)
    expect is_refused(refused, "not_your_job", 403)
    expect cancel(bo, "/jobs/unknown").status() == 404
    expect cancel(ann, job).text_at("outcome") == "cancelled"
    expect cannot_cancel(ann, job) and cannot_cancel(planner, job)
    expect is_refused(report(ann, job, "shut", "V1"), "job_over")
  })
}

test "a planner has to postpone somebody else's job, whose crew may have shut a valve"
    with scenarios {
  with_server(() => {
    (planner, ann, bo) = set_up_readme_ring()
    job = job_on(ann, "west")
    expect cannot_cancel(planner, job)
    refused = cancel(bo, job)
    expect is_refused(refused, "not_your_job", 403)
    expect planner.post("{job}/postpone", "").json_at("to_open") == `["V1","V2"]`
    expect is_refused(claim_section(bo, "south"), "protected_building")
    open_valves(ann, job, "V1 V2")

    own = job_on(planner, "north")
    expect cannot_cancel(add_planner("sato"), own)
    expect cancel(planner, own).text_at("outcome") == "cancelled"
  })
}

test "a job with a valve confirmed shut can be postponed, but not cancelled" with scenarios {
  with_server(() => {
    (_, ann, _) = set_up_readme_ring()
    job = job_on(ann, "west")
    expect report(ann, job, "shut", "V1").status() == 200
    expect cannot_cancel(ann, job) and has_to_shut(ann, job, "V2")
    expect ann.post("{job}/postpone", "").json_at("to_open") == `["V1","V2"]`
    expect cannot_cancel(ann, job)
  })
}

test "a job that reported a stuck valve can't be cancelled, or finished as cancelled"
    with scenarios {
  with_server(() => {
    (_, ann, _) = set_up_readme_ring()
    job = job_on(ann, "west")
    expect report(ann, job, "stuck", "V2").json_at("job.to_shut") == `["V1","V3"]`
    expect cannot_cancel(ann, job)
    shut_and_dig(ann, job, "V1 V3")
    expect ann.post("{job}/finish", `{"outcome":"cancelled"}`).status() == 400
    expect cannot_cancel(ann, job) and ann.get(job).text_at("stage") == "digging"
  })
}

test "a job isn't cancelled if it's the last to hold a valve that another crew may have shut"
    with scenarios {
  way = each("finished", "postponed", "stuck")
  with_server(() => {
    (_, ann, bo) = set_up_readme_ring()
    (west, north) = (job_on(ann, "west"), job_on(bo, "north"))
    if way == "finished" {
      shut_and_dig(bo, north, "V2 V3")
      expect bo.post("{north}/finish", renewed).json_at("to_open") == `["V3"]`
    } else {
      if way == "stuck" { expect report(bo, north, "stuck", "V2").status() == 200 }
      expect bo.post("{north}/postpone", "").status() == 200
    }

    expect cannot_cancel(ann, west)
    kill()
    start([])
    expect cannot_cancel(ann, west)
    expect ann.post("{west}/postpone", "").json_at("to_open").contains("V2")
  })
}

test "a job may be cancelled beside another that has shut their shared valve" with scenarios {
  with_server(() => {
    (_, ann, bo) = set_up_readme_ring()
    (west, north) = (job_on(ann, "west"), job_on(bo, "north"))
    shut_and_dig(bo, north, "V2 V3")
    expect cancel(ann, west).status() == 200
    expect bo.get(north).text_at("stage") == "digging"
    expect bo.post("{north}/finish", renewed).json_at("to_open") == `["V2","V3"]`
  })
}

test "another crew's stuck report neither stops a cancellation nor allows one" with scenarios {
  has_confirmed = each(false, true)
  with_server(() => {
    (planner, ann, bo) = set_up_readme_ring()
    (west, north) = (job_on(ann, "west"), job_on(bo, "north"))
    if has_confirmed { expect report(ann, west, "shut", "V2").status() == 200 }
    expect is_refused(report(ann, west, "shut", "V3"), "not_on_boundary")
    expect is_refused(report(ann, west, "stuck", "V3"), "not_on_boundary")

    // That withdraws any confirmation of Ann's, so both days leave her job looking the same.
    expect report(bo, north, "stuck", "V2").text_at("result") == "widened"
    expect planner.post("/repairs", `{"valve":"V2"}`).status() == 204
    expect ann.get(west).json_at("to_shut") == `["V1","V3"]`
    expect if has_confirmed { cannot_cancel(ann, west) } else { cancel(ann, west).status() == 200 }
    expect cannot_cancel(bo, north)
  })
}

test "of a cancellation and a confirmation at once, one is accepted" with scenarios {
  with_server(() => {
    (_, ann, _) = set_up_readme_ring()
    job = job_on(ann, "west")
    (cancelled, confirmed) = at_once(() => cancel(ann, job), () => report(ann, job, "shut", "V1"))
    if cancelled.status() == 200 {
      expect is_refused(confirmed, "job_over")
    } else {
      expect is_refused(cancelled, "cannot_cancel") and confirmed.status() == 200
    }
  })
}

test "if one job is cancelled as another finishes, their shared valve isn't forgotten"
    with scenarios {
  with_server(() => {
    (_, ann, bo) = set_up_readme_ring()
    (west, north) = (job_on(ann, "west"), job_on(bo, "north"))
    shut_and_dig(bo, north, "V2 V3")
    (cancelled, finished) =
      at_once(() => cancel(ann, west), () => bo.post("{north}/finish", renewed))
    if cancelled.status() == 200 {
      expect finished.json_at("to_open") == `["V2","V3"]`
    } else {
      expect is_refused(cancelled, "cannot_cancel") and finished.json_at("to_open") == `["V3"]`
    }
  })
}

test "a crew and a planner are each told their own reason why they can't cancel" with scenarios {
  with_server(() => {
    (planner, ann, _) = set_up_readme_ring()
    job = job_on(ann, "west")
    shut_valves(ann, job, "V1")
    for (caller, message) in [
      (ann, "the work on this job is over, or one of its valves may have been turned"),
      (planner, "only whoever claimed a job can cancel it"),
    ] {
      refused = cancel(caller, job)
      expect is_refused(refused, "cannot_cancel") and refused.text_at("message") == message
    }
  })
}
