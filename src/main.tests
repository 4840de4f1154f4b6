// These tests run the real server on a simulated network, disk and clock.
import json
import server/scenarios { TestClient, anonymous, as_user, kill, start }
import ./samples { ring }

fn with_server(scene: fn()) {
  scenarios.run(
    main,
    settings: ["PLANNER_NAME=planner", "PLANNER_PASSWORD=planner password"],
    scene,
  )
}

fn log_in(name: Str) -> TestClient {
  as_user(name)
    .with_login(anonymous().post("/login", "name={name}&password={name}+password", :form))
}

test "the planner's network survives a crash, and strangers can't see or change it" with scenarios {
  with_server(() => {
    planner = log_in("planner")
    expect planner.put("/network", json.encode(ring())).status() == 204
    expect anonymous().put("/network", json.encode(ring(0))).status() == 401
    expect anonymous().get("/network").status() == 401

    kill()
    start([])
    expect planner.get("/network").body == json.encode(ring())
  })
}
