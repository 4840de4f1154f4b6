// Taking a job from its first valve to its last, also beside another that shares a valve.
import tasks
import server/scenarios
import ../main { with_server }
import ../samples { ring_and_lane, ring_with_a_shared_valve }
import ./support {
  claim_section, is_refused, job_on, open_valves, renewed, report, set_up, shut_and_dig,
}

test "digging is cleared only once the job's own crew has confirmed every valve" with scenarios {
  with_server(() => {
    (planner, ann, bo) = set_up(ring_and_lane(), "north")
    job = job_on(ann, "north")
    expect is_refused(report(ann, job, "shut", "west-A"), "not_on_boundary")
    for _ in 0..2 {
      expect report(ann, job, "shut", "north-A").json_at("to_shut") == `["north-B"]`
    }

    expect is_refused(report(bo, job, "shut", "north-B"), "not_your_job", 403)
    expect is_refused(ann.post("{job}/dig", ""), "valves_unconfirmed")

    expect report(planner, job, "shut", "north-B").text_at("stage") == "closing"
    expect is_refused(bo.post("{job}/dig", ""), "not_your_job", 403)
    expect ann.post("/jobs/unknown/dig", "").status() == 404
    expect ann.post("{job}/dig", "").text_at("stage") == "digging"
  })
}

test "a shared valve is opened by the last job that needs it" with scenarios {
  with_server(() => {
    (planner, ann, bo) = set_up(ring_with_a_shared_valve(), "west north")
    (west, north) = (job_on(ann, "west"), job_on(bo, "north"))
    expect is_refused(ann.post("{west}/finish", renewed), "never_cleared")
    shut_and_dig(ann, west, "west-W west-A")
    expect is_refused(report(ann, west, "open", "west-W"), "not_released")
    expect is_refused(planner.post("{west}/postpone", ""), "was_cleared")

    expect ann.post("{west}/finish", renewed).json_at("to_open") == `["west-W"]`
    expect is_refused(report(ann, west, "open", "west-A"), "not_released")
    expect is_refused(ann.post("{west}/dig", ""), "job_over")
    expect planner.get("/outage").int_at("households") == 30
    expect report(ann, west, "open", "west-W").text_at("stage") == "ended"
    expect planner.get("/outage").int_at("households") == 20

    // Bo never confirmed west-A, but Ann left it shut.
    expect bo.post("{north}/postpone", "").json_at("to_open") == `["north-B","west-A"]`
    open_valves(bo, north, "north-B west-A")
    expect planner.get("/outage").int_at("households") == 0
    expect planner.get(west).text_at("outcome") == "renewed"
    expect planner.get("/sections").json_at("sections") == `[{"section":"north","job":null}]`
  })
}

test "a claim waits for a valve that another crew has been told to open" with scenarios {
  with_server(() => {
    (_, ann, bo) = set_up(ring_with_a_shared_valve(), "west north")
    west = job_on(ann, "west")
    expect ann.post("{west}/postpone", "").status() == 200
    refused = claim_section(bo, "north")
    expect is_refused(refused, "valve_being_opened") and refused.text_at("valve") == "west-A"
    expect report(ann, west, "open", "west-A").status() == 200
    expect claim_section(bo, "north").status() == 201
  })
}

test "when two jobs finish at once, exactly one is told to open their shared valve" with scenarios {
  with_server(() => {
    (planner, ann, bo) = set_up(ring_with_a_shared_valve(), "west north")
    jobs = [job_on(ann, "west"), job_on(bo, "north")]
    shut_and_dig(ann, jobs[0], "west-W west-A")
    shut_and_dig(bo, jobs[1], "west-A north-B")
    replies =
      simulate(only: [], () => tasks.map_index(2, i => planner.post("{jobs[i]}/finish", renewed)))
    expect replies.count(reply => reply.json_at("to_open").contains("west-A")) == 1
  })
}
