// What the scenes share. A job or a bypass goes by its path, and a list of valves or sections is
// their names with spaces between.
import json
import tasks
import server/scenarios { anonymous, as_user, Reply, start, TestClient }
import ../drawing { Drawing }
import ../samples { branches, readme_ring }

// Accounts and setting up

pub fn log_in(name: Str) -> TestClient {
  as_user(name)
    .with_login(anonymous().post("/login", "name={name}&password={name}+password", :form))
}

pub fn add_crew(planner: TestClient, name: Str) -> TestClient {
  crew = json.object().put("name", name).put("password", "{name} password").finish()
  expect planner.post("/crews", crew).status() == 201
  log_in(name)
}

// Restarts the server as an operator would to add a planner, and logs in as that one.
pub fn add_planner(name: Str) -> TestClient {
  start(["PLANNER_NAME={name}", "PLANNER_PASSWORD={name} password"])
  log_in(name)
}

pub fn list_sections(planner: TestClient, names: Str) -> Reply {
  sections = names.words().map(name => Text(name))
  planner.put("/sections", json.object().put("sections", sections).finish())
}

// Enters the network and its sections, and returns the planner and two crews.
pub fn set_up(drawing: Drawing, sections: Str) -> (TestClient, TestClient, TestClient) {
  planner = log_in("planner")
  expect planner.put("/network", json.encode(drawing)).status() == 204
  expect list_sections(planner, sections).status() == 204
  (planner, add_crew(planner, "ann"), add_crew(planner, "bo"))
}

pub fn set_up_readme_ring(household_limit: Int = 60) -> (TestClient, TestClient, TestClient) {
  set_up(readme_ring(household_limit), "east south west north")
}

// Enters `branches` with all of its pipes listed, and returns the planner and three crews.
pub fn set_up_branches() -> (TestClient, TestClient, TestClient, TestClient) {
  (planner, ann, bo) = set_up(branches(), "a1 a2 b1 b2 b3 c")
  (planner, ann, bo, add_crew(planner, "cy"))
}

// Jobs

pub fn claim_section(crew: TestClient, section: Str) -> Reply {
  crew.post("/jobs", json.object().put("section", section).finish())
}

// Claims any section. Asking again with the same attempt repeats its idempotency key.
pub fn ask_for_work(crew: TestClient, attempt: Int) -> Reply {
  crew.with_header("idempotency-key", "claim-{attempt}").post("/jobs", "\{}")
}

// Claims a section, and returns the job's path.
pub fn job_on(crew: TestClient, section: Str) -> Text {
  "/jobs/{claim_section(crew, section).text_at("id")}"
}

pub fn report(crew: TestClient, job: Str, step: Str, valve: Str) -> Reply {
  crew.post("{job}/{step}", json.object().put("valve", valve).finish())
}

pub fn shut_valves(crew: TestClient, job: Str, valves: Str) {
  for valve in valves.words() { expect report(crew, job, "shut", valve).status() == 200 }
}

pub fn shut_and_dig(crew: TestClient, job: Str, valves: Str) {
  shut_valves(crew, job, valves)
  expect crew.post("{job}/dig", "").text_at("stage") == "digging"
}

pub const renewed = `{"outcome":"renewed"}`

pub fn open_valves(crew: TestClient, job: Str, valves: Str) {
  for valve in valves.words() { expect report(crew, job, "open", valve).status() == 200 }
}

pub fn give_up(crew: TestClient, job: Str, valves: Str) {
  expect crew.post("{job}/postpone", "").status() == 200
  open_valves(crew, job, valves)
}

pub fn cancel(caller: TestClient, job: Str) -> Reply { caller.post("{job}/cancel", "") }

// Takes the job as far as digging, and then its only valve sticks.
pub fn halt(crew: TestClient, job: Str, valve: Str) {
  shut_and_dig(crew, job, valve)
  expect report(crew, job, "stuck", valve).text_at("result") == "halted"
}

// Bypasses

pub fn order(planner: TestClient, building: Str, feed: Str) -> Reply {
  planner.post("/bypasses", json.object().put("building", building).put("feed", feed).finish())
}

// Orders a bypass, and returns its path.
pub fn bypass_to(planner: TestClient, building: Str, feed: Str) -> Text {
  "/bypasses/{order(planner, building, feed).text_at("id")}"
}

pub fn take_step(caller: TestClient, bypass: Str, step: Str) -> Reply {
  caller.post("{bypass}/{step}", "")
}

// Orders a bypass and connects it, and returns its path.
pub fn connected_bypass(planner: TestClient, building: Str, feed: Str) -> Text {
  bypass = bypass_to(planner, building, feed)
  expect take_step(planner, bypass, "connect").text_at("stage") == "connected"
  bypass
}

// Reading replies

pub fn is_refused(reply: Reply, error: Str, status: Int = 409) -> Bool {
  reply.status() == status and reply.text_at("error") == error
}

pub fn is_halted(crew: TestClient, job: Str) -> Bool { crew.get(job).text_at("stage") == "halted" }

pub fn has_to_shut(crew: TestClient, job: Str, valve: Str) -> Bool {
  reply = crew.get(job)
  reply.text_at("stage") == "closing" and reply.json_at("to_shut") == json.encode([Text(valve)])
}

pub const nobody = `{"households":0,"buildings":[]}`  // As `loses_water` says it.

// Races

// Sends two requests at the same time. The test is run again for each order that's tried.
pub fn at_once(
  first: concurrent fn() -> Reply,
  second: concurrent fn() -> Reply,
) -> (Reply, Reply) {
  replies = simulate(only: [], () => {
    tasks.map_index(2, i => if i == 0 { first() } else { second() })
  })

  (replies[0], replies[1])
}
