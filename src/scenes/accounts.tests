// Adding, listing and removing crews and planners.
import json
import random
import tasks
import server/scenarios { anonymous, as_user, start }
import ../drawing { Drawing }
import ../main { with_server }
import ../samples { ring_and_lane }
import ./support {
  add_crew, add_planner, claim_section, is_refused, job_on, list_sections, log_in, shut_and_dig,
}

fn can_log_in(name: Str) -> Bool {
  login = json.object().put("name", name).put("password", "{name} password").finish()
  status = anonymous().post("/login", login).status()
  expect status == 200 or status == 401
  status == 200
}

test "only a planner adds and removes crews, or changes the network" with scenarios {
  with_server(() => {
    planner = log_in("planner")
    ann = add_crew(planner, "ann")
    expect ann.get("/network").status() == 200
    expect ann.put("/network", json.encode(ring_and_lane())).status() == 403
    expect ann.post("/crews", `{"name":"bo","password":"bo password"}`).status() == 403
    expect ann.delete("/crews/ann").status() == 403
    expect planner.post("/crews", `{"name":"ann","password":"another password"}`).status() == 409
    expect planner.delete("/crews/planner").status() == 404

    expect planner.delete("/crews/ann").status() == 204
    expect ann.get("/network").status() == 401
  })
}

test "a crew can be removed, whatever it's called" with scenarios {
  name = each("ann@example.com", "crew@north", "第1班", "North Crew", "50%?#")
  with_server(() => {
    planner = log_in("planner")
    login = json.object().put("name", name).put("password", "a long password").finish()
    expect planner.post("/crews", login).status() == 201
    crew = as_user("crew").with_login(anonymous().post("/login", login))
    expect crew.get("/jobs").status() == 200

    expect planner.delete("/crews/{name.percent_encode()}").status() == 204
    expect crew.get("/jobs").status() == 401
    expect anonymous().post("/login", login).status() == 401
  })
}

test "a planner sees every crew, even one that a removed planner added" with scenarios {
  with_server(() => {
    planner = log_in("planner")
    expect planner.get("/crews").body == `{"crews":[]}`
    crews = ["x7qk", "bo", "ann"].map(name => add_crew(planner, name))
    expect planner.get("/crews").body == `{"crews":["ann","bo","x7qk"]}`
    expect crews[2].get("/crews").status() == 403
    expect anonymous().get("/crews").status() == 401

    sato = add_planner("sato")
    expect sato.delete("/planners/planner").status() == 204
    expect sato.get("/crews").body == `{"crews":["ann","bo","x7qk"]}`
    expect sato.delete("/crews/x7qk").status() == 204
    expect sato.get("/crews").body == `{"crews":["ann","bo"]}`
  })
}

const bits_of_names: List<Text> = [
  "a", "Z", "x@y.jp", "x/y@z.jp", "班", "é", "Ａ", " ", ".", "..", "/", "\\", "%2F", "?#", ";",
  "\"",
]

test "whatever an intruder calls its crews, the list is enough to shut them all out" (seed: u64)
    with scenarios {
  var rng = random.new(seed)
  names = List.filled_by(12, _ => {
    List.filled_by(1 + rng.below(3), _ => bits_of_names[rng.below(bits_of_names.size)]).join("")
  })

  with_server(() => {
    planner = log_in("planner")
    var added = List<Text>(), logins = List<Text>()
    for name in names {
      login = json.object().put("name", name).put("password", "a long password").finish()
      reply = planner.post("/crews", login)
      if reply.status() == 201 {
        added.push(reply.text_at("name"))
        logins.push(login)
      }
    }

    listed = json.decode<List<Text>>(planner.get("/crews").json_at("crews"))
    expect listed == added.sorted_by(name => name.bytes)
    for name in listed {
      expect planner.delete("/crews/{name.percent_encode()}").status() == 204
    }

    for login in logins { expect anonymous().post("/login", login).status() == 401 }
  })
}

test "a planner removes another for good, but not themselves or a crew" with scenarios {
  with_server(() => {
    planner = log_in("planner")
    sato = add_planner("sato")
    ann = add_crew(planner, "ann")
    expect sato.put("/network", json.encode(ring_and_lane())).status() == 204
    expect list_sections(sato, "lane west").status() == 204
    lane = job_on(planner, "lane")

    for name in ["sato", "SATO"] {
      refused = sato.delete("/planners/{name}")
      expect is_refused(refused, "own_account")
    }

    expect sato.delete("/planners/ann").status() == 404
    expect sato.delete("/planners/nobody").status() == 404
    expect ann.delete("/planners/planner").status() == 403
    expect can_log_in("planner")

    expect sato.delete("/planners/planner").status() == 204
    expect planner.get("/jobs").status() == 401 and not can_log_in("planner")
    expect sato.delete("/planners/planner").status() == 404
    expect claim_section(ann, "west").status() == 201
    expect sato.get(lane).text_at("crew") == "planner"
    shut_and_dig(sato, lane, "lane-B lane-D")

    for name in ["planner", "Planner"] {
      start(["PLANNER_NAME={name}", "PLANNER_PASSWORD={name} password"])
      expect planner.get("/jobs").status() == 401 and not can_log_in(name)
    }

    expect can_log_in("sato")
  })
}

test "a planner can be removed, whatever they're called" with scenarios {
  name = each("mori@example.com", "森", "Mori Aya", "50%?#")
  with_server(() => {
    start(["PLANNER_NAME={name}", "PLANNER_PASSWORD={name} password"])
    expect can_log_in(name)
    expect log_in("planner").delete("/planners/{name.percent_encode()}").status() == 204
    expect not can_log_in(name)
  })
}

test "if two planners remove each other at once, exactly one is removed" with scenarios {
  with_server(() => {
    names = ["planner", "sato"]
    planners = [log_in("planner"), add_planner("sato")]
    replies = simulate(only: [], () => {
      tasks.map_index(2, i => planners[i].delete("/planners/{names[1 - i]}"))
    })

    expect replies.count(reply => reply.status() == 204) == 1
    for i, reply in replies {
      expect can_log_in(names[i]) == (reply.status() == 204)
      expect planners[i].get("/jobs").status() == if reply.status() == 204 { 200 } else { 401 }
    }
  })
}

test "a planner's write that's under way when they're removed is refused" with scenarios {
  with_server(() => {
    (planner, sato) = (log_in("planner"), add_planner("sato"))

    // Sato's requests are let in while the removal is still being saved.
    scenarios.set_disk_fault(:slow(2s))
    replies = tasks.map_index(3, i => {
      if i == 0 { return planner.delete("/planners/sato") }
      scenarios.wait(500ms)
      if i == 1 {
        sato.delete("/planners/planner")
      } else {
        sato.put("/network", json.encode(ring_and_lane()))
      }
    })

    scenarios.set_disk_fault(:ok)
    expect replies[0].status() == 204
    for reply in replies[1..] { expect reply.status() == 401 }
    expect planner.get("/network").body == json.encode(Drawing.blank())
  })
}
