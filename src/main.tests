// The tests that call every route. Those of each subject are in scenes/.
import json
import server/access_test { Customer }
import server/request_search
import server/scenarios
import ./drawing { Drawing }
import ./samples { ring_and_lane }
import ./scenes/support {
  add_crew, add_planner, bypass_to, cancel, job_on, list_sections, log_in, open_valves, report,
  shut_and_dig, take_step,
}

// Runs a scene against the real server, on a simulated network, disk and clock.
pub fn with_server(scene: fn()) {
  scenarios.run(
    main,
    settings: ["PLANNER_NAME=planner", "PLANNER_PASSWORD=planner password"],
    scene,
  )
}

// Takes a crew's jobs through every route, and leaves some active. Everyone shares the one network.
fn set_up_crew(name: Str) -> Customer {
  planner = log_in("planner")
  (crew, spare) = (add_crew(planner, name), add_crew(planner, "{name}-spare"))
  drawing = Drawing { ..ring_and_lane(), sources: ["W", "C"] }
  expect planner.put("/network", json.encode(drawing)).status() == 204
  expect list_sections(planner, "lane north west south").status() == 204
  expect crew.get("/plan?section=lane").status() == 200

  lane = job_on(spare, "lane")
  expect report(spare, lane, "stuck", "lane-D").status() == 200
  expect spare.get("/stuck-valves").status() == 200
  expect planner.post("/repairs", `{"valve":"lane-D"}`).status() == 204
  expect spare.post("{lane}/postpone", "").status() == 200
  open_valves(spare, lane, "lane-B lane-D")

  expect cancel(crew, job_on(crew, "lane")).status() == 200
  again = job_on(crew, "lane")
  shut_and_dig(crew, again, "lane-B lane-D")
  expect crew.post("{again}/finish", `{"outcome":"postponed"}`).status() == 200
  open_valves(crew, again, "lane-B lane-D")
  _ = job_on(crew, if name == access_test.names[0] { "west" } else { "north" })

  bypass = bypass_to(planner, "lane houses", "south")
  expect take_step(crew, bypass, "connect").status() == 200
  expect take_step(crew, bypass, "fail").status() == 200
  expect take_step(planner, bypass, "release").status() == 200
  expect take_step(crew, bypass, "remove").status() == 204
  _ = bypass_to(planner, "hospital", if name == access_test.names[0] { "south" } else { "lane" })

  gone = add_crew(planner, "{name}-gone")
  expect planner.delete("/crews/{name}-gone").status() == 204
  left = add_planner("{name}-left")
  expect planner.delete("/planners/{name}-left").status() == 204
  Customer {
    people: [crew],
    staff: [planner],
    staff_only: [
      "PUT /network",
      "PUT /sections",
      "POST /repairs",
      "POST /bypasses",
      "POST /bypasses/:id/release",
      "/crews/*",
      "/planners/*",
    ],
    refused: [(gone, "/* except /login /healthz"), (left, "/* except /login /healthz")],
  }
}

test "each route refuses strangers, and the planner's routes refuse crews" with scenarios {
  set_time_limit(5m)
  access_test.run(with_server, set_up_crew, [:shared("/*")])
}

test "no sequence of requests causes a panic or a 500" (seed: request_search.Seed) with scenarios {
  set_time_limit(5m)
  request_search.run(with_server, seed, set_up_crew)
}
