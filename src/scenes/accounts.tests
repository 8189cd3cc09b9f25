// Signing up with the join code, and deleting an account.
import json
import server/scenarios {
  BodyType, Reply, anonymous, as_user, checkpoint, count_writes_containing, day, run_command, start,
  wait,
}
import ../main
import ./club { keyed, log_in, sign_up, with_server }

test "an old session needs the password to delete the account" with scenarios {
  with_server(() => {
    ann = sign_up("ann")
    wait(day)
    expect ann.delete("/me").status() == 403
    expect ann.call("DELETE", "/me", `{"password":"ann password"}`).status() == 204
  })
}

const the_code = "pick-and-roll-2027"

fn with_closed_server(scenario: fn()) {
  scenarios.run(main.main, settings: ["JOIN_CODE={the_code}"], scenario)
}

fn join(name: Str, code: Str?, body_type: BodyType = :json) -> Reply {
  var fields = json.object().put("name", name).put("password", "{name} password")
  var form = "name={name}&password={name}+password"
  if code is some(text) {
    fields = fields.put("join_code", text)
    form.add("&join_code={text.percent_encode()}")
  }

  anonymous().post("/join", if body_type is :form { form } else { fields.finish() }, body_type)
}

fn has_token(reply: Reply) -> Bool {
  as_user("newcomer").with_login(reply).get("/leagues").status() == 200
}

test "only the exact join code makes an account, and a refusal doesn't show a taken name"
    with scenarios {
  with_closed_server(() => {
    body_type = each(BodyType.json, BodyType.form)
    refusal = join("fay", none, body_type)
    expect refusal.status() == 403 and refusal.text_at("error") == "bad_join_code"
    near_misses: List<Text> = [
      "",
      "Pick-and-roll-2027",
      "pick-and-roll-202",
      "{the_code} ",
      " {the_code}",
      "{the_code}\0",
    ]
    for code in near_misses { expect join("fay", code, body_type).body == refusal.body }
    expect anonymous().post("/login", "name=fay&password=fay+password", :form).status() == 401

    expect has_token(join("fay", the_code)) and has_token(join("gus", the_code, :form))
    again = join("fay", "Pick-and-roll-2027", body_type)
    expect again.status() == 403 and again.body == refusal.body
    expect join("fay", the_code, body_type).status() == 409
  })
}

test "a join code that can't be read is refused, unless sign-up is open" with scenarios {
  with_closed_server(() => {
    code = each("null", "true", "7", `["pick-and-roll-2027"]`)
    body = `{"name":"fay","password":"fay password","join_code":` + code + "}"
    for sent in [body[..], body[1..], ""] {
      expect anonymous().post("/join", sent).text_at("error") == "bad_join_code"
    }

    start(["JOIN_CODE="])  // In a scene, this unsets it.
    expect has_token(anonymous().post("/join", body))
  })
}

test "changing or removing the join code shuts no member out" with scenarios {
  with_closed_server(() => {
    expect has_token(join("fay", the_code))
    start(["JOIN_CODE=give-and-go-for-2028"])
    expect log_in("fay").get("/leagues").status() == 200
    expect join("hal", the_code).status() == 403
    expect has_token(join("hal", "give-and-go-for-2028"))

    start(["JOIN_CODE="])
    expect has_token(join("ida", none))
  })
}

test "the join code is in no reply, log or file" with scenarios {
  with_closed_server(() => {
    since = checkpoint()
    start([])
    retrier = keyed(anonymous(), "gus-joins-the-league")
    form = "name=gus&password=gus+password&join_code={the_code}"
    replies = [
      join("fay", the_code),
      join("fay", the_code),
      join("", the_code),
      join("hal", "{the_code}!"),
      retrier.post("/join", form, :form),
      retrier.post("/join", form, :form),
      anonymous().post("/login", form, :form),
    ]

    expect not replies.any(reply => reply.contains(the_code))
    expect since.places_reached(the_code).is_empty() and count_writes_containing(the_code) == 0
  })
}

test "the server doesn't start with a join code of under 16 characters" with scenarios {
  scenarios.run(main.main, autostart: false, () => {
    for code in ["hoops", "fifteen-letters", "fïftéén-léttérs"] {
      ended = run_command("JOIN_CODE={code}")
      expect ended.exit_code == 2 and ended.stderr.contains("JOIN_CODE")
      expect not ended.stderr.contains(code)
    }

    start(["JOIN_CODE=sixteen-letters!"])
    expect has_token(join("fay", "sixteen-letters!"))
  })
}
