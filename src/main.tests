// These tests run the real server on a simulated network, disk and clock.
import json
import server/access_test { Customer }
import server/request_search
import server/scenarios {
  Reply, TestClient, anonymous, as_user, day, kill, start, stored_rows, wait,
}

fn with_server(scenario: fn()) { scenarios.run(main, scenario) }

fn sign_up(name: Str) -> TestClient {
  as_user(name).with_login(anonymous().post("/join", "name={name}&password={name}+password", :form))
}

fn log_in(name: Str) -> TestClient {
  as_user(name)
    .with_login(anonymous().post("/login", "name={name}&password={name}+password", :form))
}

// Cam runs a league of four teams, in which Ann, Bo and Di manage the first three.
data Office { path: Text, cam: TestClient, ann: TestClient, bo: TestClient, di: TestClient }

// `prefix` begins everyone's name.
fn open_office(prefix: Str = "") -> Office {
  cam = sign_up("{prefix}cam")
  rules = json.object().put("hard_cap", 300_000_000).put("soft_cap", 300_000_000)
  league = json.object().put("name", "{prefix} league").put("teams", 4).object("rules", rules)
  path = "/leagues/{cam.post("/leagues", league.finish()).text_at("id")}"
  office = Office {
    path,
    cam,
    ann: sign_up("{prefix}ann"),
    bo: sign_up("{prefix}bo"),
    di: sign_up("{prefix}di"),
  }

  for at, manager in [office.ann, office.bo, office.di] {
    expect redeem(manager, office.invite(cam, at + 1)).status() == 200
  }

  office
}

fn Office.invite(self, by: TestClient, team: Int) -> Reply {
  by.post("{@path}/teams/{team}/invitation", "")
}

fn redeem(client: TestClient, invitation: Reply) -> Reply {
  client.post("/invitations/accept", invitation.body)
}

test "a league survives a crash, and outsiders can't see it" with scenarios {
  with_server(() => {
    (cam, eve) = (sign_up("cam"), sign_up("eve"))
    id = cam.post("/leagues", `{"name":"Night Shift","teams":4}`).text_at("id")
    kill()
    start([])
    expect cam.get("/leagues/{id}").text_at("name") == "Night Shift"
    expect eve.get("/leagues/{id}").status() == 404
  })
}

test "a new team has players, owns ten picks and owes none" with scenarios {
  with_server(() => {
    cam = sign_up("cam")
    id = cam.post("/leagues", `{"name":"Night Shift","teams":4}`).text_at("id")
    team = cam.get("/leagues/{id}/teams/4")
    expect team.int_at("players.size") == 13 and team.int_at("payroll") <= 140_000_000
    expect team.int_at("owns.size") == 10 and team.int_at("owes.size") == 0
    expect team.json_at("owns.0.pick") == `{"team":4,"season":1,"round":1}`
    expect cam.get("/leagues/{id}/teams/5").status() == 404
    expect cam.post("/leagues", `{"name":"Solo","teams":1}`).status() == 400
  })
}

test "a member runs at most 20 leagues" with scenarios {
  with_server(() => {
    cam = sign_up("cam")
    for _ in 0..20 {
      expect cam.post("/leagues", `{"name":"L","teams":2}`).status() == 201
    }

    expect cam.post("/leagues", `{"name":"L","teams":2}`).text_at("error") == "too_many_leagues"
  })
}

test "only the latest invitation works, once, for someone who has no team" with scenarios {
  with_server(() => {
    (office, eve, fay) = (open_office(), sign_up("eve"), sign_up("fay"))
    expect office.invite(office.ann, 4).status() == 403
    expect office.invite(office.cam, 1).text_at("error") == "team_taken"

    (replaced, latest) = (office.invite(office.cam, 4), office.invite(office.cam, 4))
    expect redeem(eve, replaced).status() == 404
    expect redeem(office.ann, latest).text_at("error") == "already_managing"
    expect redeem(eve, latest).int_at("team") == 4
    expect redeem(fay, latest).status() == 404
    expect eve.get("/leagues").int_at("leagues.0.your_team") == 4
    expect office.ann.get(office.path).text_at("teams.3.manager") == "eve"
  })
}

test "a manager who resigns or is dismissed is an outsider again" with scenarios {
  with_server(() => {
    Office { path, cam, ann, bo, .. } = open_office()
    expect bo.delete("{path}/teams/1/manager").status() == 403
    expect bo.delete("{path}/teams/2/manager").status() == 204
    expect cam.delete("{path}/teams/1/manager").status() == 204
    expect ann.get(path).status() == 404 and bo.get(path).status() == 404
    expect [ann, bo].all(leaver => leaver.get("/leagues").int_at("leagues.size") == 0)
  })
}

test "a league outlives its commissioner's account, until nobody is left" with scenarios {
  with_server(() => {
    Office { path, cam, ann, bo, di } = open_office()
    invitation = cam.post("{path}/teams/4/invitation", "")
    for leaver in [ann, cam] {
      expect leaver.delete("/me").status() == 204
      wait(1m)
    }

    expect di.get(path).text_at("commissioner") == "bo"
    expect redeem(sign_up("eve"), invitation).status() == 404
    for leaver in [bo, di] { expect leaver.delete("/me").status() == 204 }
    wait(1m)
    expect stored_rows("leagues").is_empty()
  })
}

// A customer is one league. The next two tests find every route by themselves.
fn set_up_customer(name: Str) -> Customer {
  Office { path, cam, ann, bo, di } = open_office(name)
  spare = log_in("{name}ann")
  Customer {
    people: [cam, ann, bo],
    refused: [(bo, "POST /leagues/:league_id/teams/:team/invitation")],
    leavers: [
      (spare, spare.new_request("POST", "/logout", "")),
      (di, cam.new_request("DELETE", "{path}/teams/3/manager", "")),
    ],
  }
}

test "each route keeps leagues apart" with scenarios {
  set_time_limit(5m)
  access_test.run(with_server, set_up_customer, [
    :shared_input("POST /invitations/accept", "code"),
    // The test has the leaver found leagues of their own, which they rightly go on seeing. The test
    // of resigning checks that the league they left is gone from their list.
    :outlives_removal("GET /leagues"),
  ])
}

test "no sequence of requests breaks a rule" (seed: request_search.Seed) with scenarios {
  request_search.run(with_server, seed, set_up_customer)
}

test "an old session needs the password to delete the account" with scenarios {
  with_server(() => {
    ann = sign_up("ann")
    wait(day)
    expect ann.delete("/me").status() == 403
    expect ann.call("DELETE", "/me", `{"password":"ann password"}`).status() == 204
  })
}
