// Entering the network and the sections to renew.
import json
import server/scenarios { anonymous, kill, start }
import ../drawing { Drawing }
import ../main { with_server }
import ../samples { readme_ring, ring_and_lane }
import ./support {
  claim_section, give_up, is_refused, job_on, list_sections, log_in, set_up_readme_ring,
}

test "the planner's network survives a crash, and strangers can't see or change it" with scenarios {
  with_server(() => {
    planner = log_in("planner")
    expect planner.put("/network", json.encode(ring_and_lane())).status() == 204
    expect anonymous().put("/network", json.encode(ring_and_lane(0))).status() == 401
    expect anonymous().get("/network").status() == 401

    kill()
    start([])
    expect planner.get("/network").body == json.encode(ring_and_lane())
  })
}

test "a network with a mistake is refused, and the reply says where" with scenarios {
  with_server(() => {
    var drawing = ring_and_lane()
    drawing.valves[3].at = "C"
    reply = log_in("planner").put("/network", json.encode(drawing))
    expect is_refused(reply, "bad_network", 400) and reply.text_at("field") == "valves[3].at"
  })
}

test "the sections are always pipes of the network, each listed once" with scenarios {
  with_server(() => {
    planner = log_in("planner")
    expect planner.put("/network", json.encode(ring_and_lane())).status() == 204
    expect list_sections(planner, "lane north").status() == 204
    expect list_sections(planner, "lane A").text_at("field") == "sections[1]"
    expect list_sections(planner, "west lane west").text_at("field") == "sections[2]"
    expect is_refused(planner.put("/network", json.encode(Drawing.blank())), "section_listed")
    expect planner.get("/sections").json_at("sections")
      == `[{"section":"lane","job":null},{"section":"north","job":null}]`
  })
}

test "a correction that shows harm waits for the jobs, and an empty list stops claims till then"
    with scenarios {
  with_server(() => {
    (planner, ann, bo) = set_up_readme_ring()
    job = job_on(ann, "west")
    var corrected = readme_ring()
    corrected.buildings[0].households = 100
    refused = planner.put("/network", json.encode(corrected))
    expect is_refused(refused, "too_many_households") and refused.int_at("households") == 100
    expect planner.get("/outage").int_at("households") == 10

    expect list_sections(planner, "").status() == 204
    expect claim_section(bo, "north").status() == 404
    expect is_refused(bo.post("/jobs", "\{}"), "no_work")
    give_up(ann, job, "V1 V2")
    expect planner.put("/network", json.encode(corrected)).status() == 204
  })
}
