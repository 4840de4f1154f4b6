// Calling back a released valve that a cut pipe has come to depend on.
import json
import server/scenarios { kill, start, TestClient }
import ../main { with_server }
import ../rulebook { Sheet }
import ../samples { line }
import ./support {
  at_once, has_to_shut, is_refused, job_on, renewed, report, set_up, set_up_readme_ring,
  shut_and_dig,
}

// Whether the job is reopening with just these valves to turn, in every reply that shows it.
fn is_reopening(crew: TestClient, job: Str, to_shut: Str = "", to_open: Str = "") -> Bool {
  sheets = [json.decode<Sheet>(crew.get(job).body)]
    + ["/jobs", "/history"]
      .flat_map(path => json.decode<List<Sheet>>(crew.get(path).json_at("jobs")))
      .filter(sheet => job.ends_with(sheet.id))
  sheets.size == 3 and sheets.all(sheet => {
    sheet.stage == "reopening"
      and sheet.to_shut.join(" ") == to_shut
      and sheet.to_open.join(" ") == to_open
  })
}

// Bo finishes north, and then Ann's trench on west comes to depend on his V3. Returns their jobs.
fn depend_on_a_released_valve(ann: TestClient, bo: TestClient) -> (Text, Text) {
  (west, north) = (job_on(ann, "west"), job_on(bo, "north"))
  shut_and_dig(ann, west, "V1 V2")
  shut_and_dig(bo, north, "V2 V3")
  expect bo.post("{north}/finish", renewed).json_at("to_open") == `["V3"]`
  expect report(ann, west, "stuck", "V2").text_at("result") == "halted"
  (west, north)
}

// On the line, Ann's valve fails while she digs p3. Bo then postpones p0, having confirmed nothing.
fn postpone_above_a_trench(ann: TestClient, bo: TestClient) -> (Text, Text) {
  (p3, p0) = (job_on(ann, "p3"), job_on(bo, "p0"))
  shut_and_dig(ann, p3, "V3")
  expect report(ann, p3, "stuck", "V3").json_at("job.to_shut") == `["V2"]`
  postponed = bo.post("{p0}/postpone", "")
  expect postponed.json_at("to_shut") == `["V1"]` and postponed.json_at("to_open") == "[]"
  (p3, p0)
}

test "a released valve is called back when a cut pipe comes to depend on it" with scenarios {
  with_server(() => {
    (_, ann, bo) = set_up_readme_ring()
    (west, north) = depend_on_a_released_valve(ann, bo)
    expect is_reopening(bo, north, to_shut: "V3")
    kill()
    start([])
    expect is_reopening(bo, north, to_shut: "V3")

    expect is_refused(report(ann, north, "shut", "V3"), "not_your_job", 403)
    expect report(bo, north, "shut", "V3").text_at("stage") == "ended"
    expect is_refused(report(bo, north, "open", "V3"), "not_released")
    expect has_to_shut(ann, west, "V3")
    shut_and_dig(ann, west, "V3")
    expect ann.post("{west}/finish", renewed).json_at("to_open") == `["V1","V2","V3"]`
  })
}

test "a called-back valve may have been opened already" with scenarios {
  with_server(() => {
    (_, ann, bo) = set_up_readme_ring()
    (west, north) = depend_on_a_released_valve(ann, bo)
    expect report(bo, north, "open", "V3").text_at("stage") == "ended"
    expect has_to_shut(ann, west, "V3")
  })
}

test "a valve is no longer called back once the pipe is whole" with scenarios {
  with_server(() => {
    (_, ann, bo) = set_up_readme_ring()
    (west, north) = depend_on_a_released_valve(ann, bo)
    expect ann.post("{west}/finish", renewed).status() == 200
    expect is_reopening(bo, north, to_open: "V3")
    expect is_refused(report(bo, north, "shut", "V3"), "job_over")
  })
}

test "a valve that was never confirmed shut is called back too, if it's the nearest"
    with scenarios {
  with_server(() => {
    (_, ann, bo) = set_up(line(), "p0 p1 p2 p3")
    (p3, p0) = postpone_above_a_trench(ann, bo)
    expect is_refused(report(bo, p0, "shut", "V0"), "job_over")
    expect report(bo, p0, "shut", "V1").json_at("to_open") == `["V0"]`
    shut_and_dig(ann, p3, "V2")
    expect ann.post("{p3}/finish", renewed).json_at("to_open") == `["V1","V2","V3"]`
  })
}

test "if a called-back valve is stuck, the next is called back until the trench has its own"
    with scenarios {
  with_server(() => {
    (_, ann, bo) = set_up(line(), "p0 p1 p2 p3")
    (p3, p0) = postpone_above_a_trench(ann, bo)
    expect report(bo, p0, "stuck", "V1").text_at("result") == "recorded"
    expect is_reopening(bo, p0, to_shut: "V0")
    expect is_refused(report(bo, p0, "shut", "V1"), "job_over")
    expect report(ann, p3, "shut", "V2").status() == 200
    expect is_reopening(bo, p0, to_open: "V0 V1")
  })
}

test "a called-back valve passes to every job that called it, and the last one opens it"
    with scenarios {
  first = each(0, 1)
  with_server(() => {
    (_, ann, bo) = set_up(line(6), "p0 p3 p5")
    (jobs, p0) = ([job_on(ann, "p3"), job_on(ann, "p5")], job_on(bo, "p0"))
    shut_and_dig(ann, jobs[0], "V3 V4")
    shut_and_dig(ann, jobs[1], "V5")
    expect bo.post("{p0}/postpone", "").status() == 200
    for (at, valve) in [(0, "V3"), (0, "V4"), (1, "V5")] {
      expect report(ann, jobs[at], "stuck", valve).text_at("result") == "widened"
    }

    expect report(bo, p0, "shut", "V1").json_at("to_open") == `["V0"]`
    for job in jobs { shut_and_dig(ann, job, "V2") }
    expect not ann.post("{jobs[first]}/finish", renewed).json_at("to_open").contains("V1")
    expect ann.post("{jobs[1 - first]}/finish", renewed).json_at("to_open").contains("V1")
  })
}

test "if a valve is shut again as the job that called it finishes, just one is told to open it"
    with scenarios {
  with_server(() => {
    (_, ann, bo) = set_up_readme_ring()
    (west, north) = depend_on_a_released_valve(ann, bo)
    (shut, _) =
      at_once(() => report(bo, north, "shut", "V3"), () => ann.post("{west}/finish", renewed))
    if shut.status() == 200 {
      expect is_reopening(ann, west, to_open: "V1 V2 V3")
        and bo.get(north).text_at("stage") == "ended"
    } else {
      expect is_refused(shut, "job_over")
      expect is_reopening(ann, west, to_open: "V1 V2") and is_reopening(bo, north, to_open: "V3")
    }
  })
}
