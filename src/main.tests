// These tests run the real server on a simulated network, disk and clock.
import server/access_test { Customer }
import server/request_search
import server/scenarios { TestClient, anonymous, as_user, day, kill, start, wait }

fn with_server(scenario: fn()) { scenarios.run(main, scenario) }

fn sign_up(name: Str) -> TestClient {
  as_user(name).with_login(anonymous().post("/join", "name={name}&password={name}+password", :form))
}

fn log_in(name: Str) -> TestClient {
  as_user(name)
    .with_login(anonymous().post("/login", "name={name}&password={name}+password", :form))
}

test "a league survives a crash, and outsiders can't see it" with scenarios {
  with_server(() => {
    (cam, eve) = (sign_up("cam"), sign_up("eve"))
    id = cam.post("/leagues", `{"name":"Night Shift","teams":4}`).text_at("id")
    kill()
    start([])
    expect cam.get("/leagues/{id}").text_at("name") == "Night Shift"
    expect eve.get("/leagues/{id}").status() == 404
  })
}

test "a new team has players, owns ten picks and owes none" with scenarios {
  with_server(() => {
    cam = sign_up("cam")
    id = cam.post("/leagues", `{"name":"Night Shift","teams":4}`).text_at("id")
    team = cam.get("/leagues/{id}/teams/4")
    expect team.int_at("players.size") == 13 and team.int_at("payroll") <= 140_000_000
    expect team.int_at("owns.size") == 10 and team.int_at("owes.size") == 0
    expect team.json_at("owns.0.pick") == `{"team":4,"season":1,"round":1}`
    expect cam.get("/leagues/{id}/teams/5").status() == 404
    expect cam.post("/leagues", `{"name":"Solo","teams":1}`).status() == 400
  })
}

test "a member runs at most 20 leagues" with scenarios {
  with_server(() => {
    cam = sign_up("cam")
    for _ in 0..20 {
      expect cam.post("/leagues", `{"name":"L","teams":2}`).status() == 201
    }

    expect cam.post("/leagues", `{"name":"L","teams":2}`).text_at("error") == "too_many_leagues"
  })
}

// A customer is one league. The next two tests find every route by themselves.
fn set_up_customer(name: Str) -> Customer {
  (commissioner, spare) = (sign_up(name), log_in(name))
  Customer { people: [commissioner], leavers: [(spare, spare.new_request("POST", "/logout", ""))] }
}

test "each route keeps leagues apart" with scenarios {
  set_time_limit(5m)
  access_test.run(with_server, set_up_customer)
}

test "no sequence of requests breaks a rule" (seed: request_search.Seed) with scenarios {
  request_search.run(with_server, seed, set_up_customer)
}

test "an old session needs the password to delete the account" with scenarios {
  with_server(() => {
    ann = sign_up("ann")
    wait(day)
    expect ann.delete("/me").status() == 403
    expect ann.call("DELETE", "/me", `{"password":"ann password"}`).status() == 204
  })
}
