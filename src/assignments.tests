import keys
import tasks
import server/scenarios
import ./helpers {
  admin, allow, amend, assign, bill, invoice_total, line, log_of, numbers, outcome, parts,
  standings, start_two_calls, test_keys, unbilled, void, with_server,
}

with scenarios, Keys, keys.KeyChecks = test_keys()

fn is_assigned(charge_id: Int) -> Bool {
  admin().get("/charges/{charge_id}").body.contains("assigned_percent")
}

test "an assigned charge keeps its own percentage, until it's returned to the terms" {
  with_server(() => {
    (a, _) = start_two_calls(0)
    _ = bill(a, "final", "F1", [line("crew", 800), line("crew", 400)])
    assigned = helpers.add_accountant("eleni").post(
      "/charges/1/assignments",
      `{"charterer_percent":100,"reason":"Their surveyor's launch"}`,
    )

    expect assigned.status() == 200 and assigned.body == admin().get("/charges/1").body
    expect assigned.json_at("assigned_percent") == "100.00" and not is_assigned(2)
    expect parts() == "1000 0" and invoice_total() == "1000.00"
    expect amend(50).status() == 204 and parts() == "1000 250"

    scenarios.wait(1h)
    expect assign(1, "null").status() == 200 and not is_assigned(1)
    expect parts() == "500 250" and unbilled() == "-500 250"

    listed = admin().get("/charges/1/assignments")
    columns = "charterer_percent reason assigned_by"
    expect listed.int_at("items.size") == 2
    expect numbers(listed, "items.0", columns) == `100.00 "Their surveyor's launch" 2`
    expect numbers(listed, "items.1", columns) == `null "Agreed" 1`
    expect listed.text_at("items.0.assigned_at").starts_with("2027-03-01T09:")
    expect listed.text_at("items.1.assigned_at").starts_with("2027-03-01T10:")
    for path in ["/charges/1/reviews", "/charges/2/assignments"] {
      expect admin().get(path).json_at("items") == "[]"
    }
  })
}

test "an assignment changes no status, and outlasts holds, reviews and corrections" {
  with_server(() => {
    (a, _) = start_two_calls(100)
    _ = bill(a, "final", "F1", [line("towage", 800, 1)])
    expect assign(1, "75").status() == 200 and standings() == ["held no_log"] and parts() == "0"
    _ = allow("review", 1, 0)
    expect assign(1, "25").status() == 200 and standings() == ["rejected"] and parts() == "0"
    _ = allow("correction", 1, 800)
    expect standings() == ["held no_log"] and parts() == "0"
    _ = allow("review", 1, 800)
    expect standings() == ["accepted 750.00 250.00"]
    _ = admin().put("{a}/log", log_of(0))
    expect standings() == ["held beyond_log"] and parts() == "0"
    _ = allow("review", 1, 400)
    expect standings() == ["accepted 375.00 125.00"]

    _ = void(:bill, 1)
    expect outcome(assign(1, each("50", "null"))) == "409 void"
    expect admin().get("/charges/1").json_at("assigned_percent") == "25.00"
    expect admin().get("/charges/1/assignments").int_at("items.size") == 2
  })
}

test "an assignment needs a charge, a percentage, a reason and someone from the office" {
  with_server(() => {
    (a, _) = start_two_calls(100)
    _ = bill(a, "final", "F1", [line("crew", 800)])
    path = "/charges/1/assignments"
    for body in [
      `{"charterer_percent":50}`,
      `{"charterer_percent":50,"reason":" "}`,
      `{"reason":"Agreed"}`,
    ] {
      expect admin().post(path, body).status() == 400
    }

    for percent in ["100.01", "-1", "33.333"] { expect assign(1, percent).status() == 400 }
    expect assign(2, "50").status() == 404 and admin().get("/charges/2/assignments").status() == 404

    captain = helpers.add_captain("maria", 1)
    expect captain.post(path, `{"charterer_percent":50,"reason":"Agreed"}`).status() == 403
    expect captain.get(path).status() == 403
    expect parts() == "1000" and admin().get(path).json_at("items") == "[]"
    expect assign(1, "0").json_at("assigned_percent") == "0.00" and parts() == "0"
  })
}

test "when two accountants assign a charge at once, the one that's listed last counts" {
  with_server(() => {
    (a, _) = start_two_calls(100)
    _ = bill(a, "final", "F1", [line("crew", 80)])
    expect tasks.map([25, 75], percent => assign(1, "{percent}").status()) == [200, 200]
    expect "{parts()}.00"
      == admin().get("/charges/1/assignments").json_at("items.1.charterer_percent")
  })
}
