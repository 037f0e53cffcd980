import keys
import server/scenarios
import ./helpers { add_captain, admin, call_body, start_call, test_keys, void, with_server }

with scenarios, Keys, keys.KeyChecks = test_keys()

test "a revised estimate replaces the last one" {
  with_server(() => {
    call = start_call("Thalia")
    expect admin().get("{call}/estimate").int_at("lines.size") == 4
    revised =
      `{"rate":0.90000000,"lines":[{"category":"crew","amount":50.500,"description":"Taxi"}]}`
    expect admin().put("{call}/estimate", revised).status() == 204
    expect admin().get("{call}/estimate").body == revised
    expect admin().put("/port-calls/9/estimate", revised).status() == 404
  })
}

test "a call with a bad estimate isn't opened" {
  with_server(() => {
    _ = start_call("Thalia")
    for (part, changed, status) in [
      (`"voyage_id":1`, `"voyage_id":9`, 400),
      (`"agent_id":1`, `"agent_id":9`, 400),
      ("EUR", "eur", 400),
      ("EUR", "USD", 400),
      ("0.8", "0", 400),
      ("2000", "-1", 400),
      ("2000", "0.0001", 400),
      ("waste", "bribes", 400),
      ("2000", "999999999999", 409),
    ] {
      expect admin().post("/port-calls", call_body(1, 1).replace(part, changed)).status() == status
    }

    expect admin().get("/port-calls").int_at("items.size") == 1
  })
}

test "a captain sees their own vessel's calls, but not the estimates" {
  with_server(() => {
    (others, own) = (start_call("Thalia"), start_call("Clio"))
    captain = add_captain("maria", 2)
    expect captain.get("/port-calls").json_at("items") == "[{captain.get(own).body}]"
    expect captain.get(others).status() == 404
    expect captain.get("{own}/estimate").status() == 403
    expect admin().get("/port-calls?voyage_id=1").json_at("items") == "[{admin().get(others).body}]"
    expect admin().get("/port-calls?agent_id=2").json_at("items") == "[{admin().get(own).body}]"
  })
}

test "an estimate can't change while the call has a bill" {
  with_server(() => {
    (call, revised) = (start_call("Thalia"), `{"rate":0.9,"lines":[]}`)
    _ = helpers.bill(call, "late", "L1", [helpers.line("waste", 900)])
    expect helpers.outcome(admin().put("{call}/estimate", revised)) == "409 billed"
    _ = void(:bill, 1)
    expect admin().put("{call}/estimate", revised).status() == 204
  })
}

test "an accountant can't erase an overrun by voiding the bill and raising the estimate" {
  with_server(() => {
    (call, eleni) = (helpers.start_tug_call(), helpers.add_accountant("eleni"))
    (tugs, raised) = ([helpers.line("towage", 5000, 4)], helpers.tug_estimate(5000))
    _ = admin().put("{call}/log", helpers.log_of(4))
    _ = helpers.bill(call, "final", "F1", tugs)
    _ = void(:bill, 1, eleni)
    expect helpers.outcome(eleni.put("{call}/estimate", raised)) == "409 billed"
    _ = helpers.bill(call, "final", "F1", tugs)
    expect helpers.numbers(admin().get("{call}/account"), "totals", "overrun overrun_usd")
      == "1000.000 1250.00"

    expect helpers.outcome(admin().put("{call}/estimate", raised)) == "409 billed"
    _ = void(:bill, 2, eleni)
    expect admin().put("{call}/estimate", raised).status() == 204
  })
}

test "whatever bills a call has had, only those who may revise its estimate can change it" {
  set_time_limit(5m)
  with_server(() => {
    // Another call's bill doesn't count.
    (call, other) = (start_call("Thalia"), start_call("Clio"))
    _ = helpers.bill(other, "final", "F1", [helpers.line("waste", 900)])
    var has_had_bill = false, has_standing_bill = false
    for kind in ["late", "final"] {
      if each(false, true) { continue }
      id = helpers.bill(call, kind, kind, [helpers.line("towage", 9000, 4)]).int_at("bill.id")
      has_had_bill = true
      if each(false, true) { has_standing_bill = true } else { _ = void(:bill, id) }
    }

    for (who, may) in [
      (helpers.add_accountant("eleni"), not has_had_bill),
      (helpers.add_account("deputy", `{"name":"deputy","role":"admin"}`), not has_standing_bill),
      (admin(), not has_standing_bill),
    ] {
      for revised in [helpers.tug_estimate(9000), `{"rate":0.9,"lines":[]}`] {
        before = admin().get("{call}/estimate").body
        expect helpers.outcome(who.put("{call}/estimate", revised))
          == if may { "204" } else { "409 billed" }
        expect (admin().get("{call}/estimate").body != before) == may
      }
    }
  })
}
