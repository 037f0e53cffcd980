import keys
import sql
import tasks
import server/scenarios
import ./helpers {
  admin, allow, amend, assign, bill, cap, dollars, invoice_total, line, log_of, outcome, parts,
  standings, start_two_calls, test_keys, unbilled, void, with_server,
}
import ./old_builds { builds_before, old_bill, old_calls, upgrade }

with scenarios, Keys, keys.KeyChecks = test_keys()

fn moved() -> Text { dollars("/charges", "moved_by_cap_usd") }

// What the call's account shows as used and as left of the first cap.
fn room(call: Str) -> Text {
  helpers.numbers(admin().get("{call}/account"), "caps.0", "used_usd left_usd").replace(".00", "")
}

// The charterer bears everything, but only $6,000 of port dues and mooring.
fn bill_capped_dues(per: Str) -> (Text, Text) {
  (a, b) = start_two_calls(100)
  expect amend(100, [cap("charterer", "port_dues mooring", per, "6000")]).status() == 204
  _ = bill(a, "final", "A", [line("port_dues", 4000), line("mooring", 1600), line("waste", 800)])
  _ = bill(b, "final", "B", [line("port_dues", 4000)])
  (a, b)
}

test "a cap's categories share its room at each call" {
  with_server(() => {
    (a, b) = bill_capped_dues("call")
    expect parts() == "5000 1000 1000 5000" and moved() == "0 -1000 0 0"
    expect room(a) == "6000 0" and room(b) == "5000 1000"
    expect dollars("/charges", "owner_usd") == "0 1000 0 0"
    expect dollars("/unbilled", "total_usd") == "12000"
    expect admin().get("{a}/account").json_at("totals.balance") == "6400.000"
  })
}

test "a correction frees a voyage's room for later charges, and the difference is unbilled" {
  with_server(() => {
    (a, b) = bill_capped_dues("voyage")
    expect parts() == "5000 1000 1000 0" and invoice_total() == "7000.00"
    issued = admin().get("/invoices/1/lines").body
    _ = allow("correction", 1, 2400)
    expect parts() == "3000 2000 1000 1000" and unbilled() == "-2000 1000 1000"
    expect room(a) == "6000 0" and room(b) == "6000 0"
    expect admin().get("/invoices/1/lines").body == issued
    expect dollars("/voyages/1/invoices", "total_usd") == "7000"
  })
}

test "the charterer bears what's over the owner's cap, to the cent" {
  with_server(() => {
    (a, b) = start_two_calls(50)
    _ = amend(50, [cap("owner", "agency_fee", "voyage", "1000")])
    _ = bill(a, "final", "A", [`{"category":"agency_fee","amount":1200.008}`])
    _ = bill(b, "final", "B", [line("agency_fee", 800)])
    expect standings() == ["accepted 750.01 750.00", "accepted 249.99 750.01"]
    expect moved() == "0 250.01"
    _ = amend(50, [cap("owner", "agency_fee", "voyage", "0")])
    expect standings() == ["accepted 0.00 1500.01", "accepted 0.00 1000.00"]
  })
}

test "a charge that a log releases takes its place by its id, and gives it up when it's void" {
  with_server(() => {
    (a, b) = start_two_calls(100)
    _ = amend(100, [cap("charterer", "towage", "voyage", "6000")])
    _ = bill(a, "final", "A", [line("towage", 4000, 4)])
    _ = admin().put("{b}/log", log_of(4))
    _ = bill(b, "final", "B", [line("towage", 3200, 4)])
    expect standings() == ["held no_log", "accepted 0.00 4000.00"] and invoice_total() == "4000.00"

    filed = helpers.add_captain("maria", 1).put("{a}/log", log_of(4))
    expect filed.status() == 204 and filed.body == ""
    expect parts() == "5000 1000" and unbilled() == "5000 -3000"
    _ = void(:bill, 1)
    expect parts() == "0 4000" and unbilled() == ""
  })
}

test "nothing is moved of a capped charge once it's held, rejected or void" {
  with_server(() => {
    (a, b) = start_two_calls(100)
    _ = amend(100, [cap("charterer", "towage", "voyage", "600")])
    for call in [a, b] {
      _ = admin().put("{call}/log", log_of(1))
      _ = bill(call, "final", call, [line("towage", 800, 1)])
    }

    expect parts() == "600 0" and moved() == "-400 -1000"
    _ = match each("held", "rejected", "void") {
      "held" => admin().put("{a}/log", log_of(0))
      "rejected" => allow("correction", 1, 0)
      else => void(:bill, 1)
    }

    expect parts() == "0 600" and moved() == "0 -400"
  })
}

test "an assigned charge is outside the cap, and returns to its old place" {
  with_server(() => {
    (a, _) = bill_capped_dues("call")
    before = admin().get("/charges").body
    expect assign(1, "100").status() == 200 and parts() == "5000 2000 1000 5000"
    expect room(a) == "2000 4000"
    expect assign(1, "null").status() == 200 and admin().get("/charges").body == before
    expect room(a) == "6000 0"

    _ = bill(a, "late", "L1", [line("towage", 800, 1)])
    expect helpers.numbers(admin().get("/bills/3"), "charges.0", "id hold") == `5 "no_log"`
    expect assign(5, "25").text_at("hold") == "no_log" and parts() == "5000 1000 1000 5000 0"
    _ = admin().put("{a}/log", log_of(1))
    expect parts() == "5000 1000 1000 5000 250"
    _ = void(:bill, 3)
    expect outcome(assign(5, "25")) == "409 void"
  })
}

test "a bill that's entered again loses its assignment, and comes last under the cap" {
  with_server(() => {
    (call, dues) = (helpers.start_tug_call(), [line("port_dues", 800)])
    _ = amend(100, [cap("charterer", "port_dues waste", "call", "1200")])
    _ = bill(call, "late", "L1", dues)
    _ = bill(call, "late", "L2", [line("waste", 800)])
    expect assign(1, "50").status() == 200 and parts() == "500 1000"
    _ = void(:bill, 1)
    expect not bill(call, "late", "L1", dues).body.contains("assigned_percent")
    expect admin().get("/charges/1").json_at("assigned_percent") == "50.00"
    expect parts() == "0 1000 200" and moved() == "0 0 -800"
  })
}

test "an assignment frees a voyage's room on other calls" {
  with_server(() => {
    _ = bill_capped_dues("voyage")
    expect assign(1, "100").status() == 200 and parts() == "5000 2000 1000 4000"
    expect assign(4, "100").json_at("moved_by_cap_usd") == "0.00"
    expect parts() == "5000 2000 1000 5000"
  })
}

test "an amendment keeps the caps that it leaves out, and a list replaces them" {
  with_server(() => {
    _ = bill_capped_dues("call")
    expect amend(50).status() == 204 and parts() == "2500 1000 500 2500"
    expect admin().get("/voyages/1").int_at("caps.size") == 1
    expect amend(100).status() == 204 and parts() == "5000 1000 1000 5000"
    expect amend(100, [cap("charterer", "waste", "call", "1")]).status() == 204
    expect parts() == "5000 2000 1 5000"
    expect amend(100, []).status() == 204 and parts() == "5000 2000 1000 5000"
    expect admin().get("/voyages/1").json_at("caps") == "[]" and moved() == "0 0 0 0"
  })
}

fn voyage_with(members: Str) -> Text {
  "\{\"vessel_id\":1,\"charterer_id\":1,\"reference\":\"2\",{members}}"
}

const half: Str = `"charterer_percent":{"unless_listed":50,"crew":null}`

test "caps that don't make sense are refused, and change nothing" {
  with_server(() => {
    _ = bill_capped_dues("call")
    before = ["/voyages", "/charges"].map(path => admin().get(path).body)
    good = cap("charterer", "mooring", "call", "10")
    for listed in [
      "[{good},{cap("owner", "waste mooring", "voyage", "10")}]",
      "[{cap("charterer", "waste crew waste", "call", "10")}]",
      "[{cap("charterer", "", "call", "10")}]",
      "[{cap("charterer", "tugs", "call", "10")}]",
      "[{cap("charterer", "waste", "call", "-1")}]",
      "[{cap("charterer", "waste", "call", "10.005")}]",
      "[{cap("charterer", "waste", "call", "1000000000000")}]",
      "[{cap("charterer", "waste", "day", "10")}]",
      "[{cap("agent", "waste", "call", "10")}]",
      "[{good.replace(`"per":"call",`, "")}]",
      good,
      "null",
    ] {
      expect admin().put("/voyages/1/terms", "\{{half},\"caps\":{listed}}").status() == 400
      expect admin().post("/voyages", voyage_with("{half},\"caps\":{listed}")).status() == 400
    }

    expect admin().put("/voyages/1/terms", "\{\"caps\":[{good}]}").status() == 400
    expect ["/voyages", "/charges"].map(path => admin().get(path).body) == before
    expect admin().put("/voyages/1/terms", "\{{half},\"caps\":[{good}]}").status() == 204
  })
}

test "a new voyage shows its caps as they were given, and they reach no other voyage" {
  with_server(() => {
    (a, _) = start_two_calls(50)
    listed = [
      cap("owner", "waste crew", "voyage", "0.00"),
      cap("charterer", "mooring", "call", "999999999999.99"),
    ].join(",")

    added = admin().post("/voyages", voyage_with("{half},\"caps\":[{listed}]"))
    expect added.json_at("caps") == "[{listed}]" and added.body == admin().get("/voyages/2").body
    expect admin().get("/voyages/1").json_at("caps") == "[]"
    _ = admin().post("/port-calls", helpers.call_body(2, 1))
    for call in [a, "/port-calls/3"] { _ = bill(call, "final", call, [line("crew", 800)]) }
    expect parts() == "500 1000"
  })
}

test "an account shows the voyage's caps in their order, each with what its own party has used" {
  with_server(() => {
    (a, b) = start_two_calls(25)
    expect admin().get("{a}/account").json_at("caps") == "[]"
    _ = amend(25, [
      cap("owner", "waste crew", "voyage", "5000"),
      cap("charterer", "mooring", "call", "300"),
    ])
    for call in [a, b, helpers.start_call("Clio")] {
      _ = bill(call, "final", call, [line("crew", 800), line("mooring", 800), line("other", 800)])
    }

    account = admin().get("{b}/account")
    expect account.int_at("caps.size") == 2
    expect account.json_at("caps.0")
      == `{"party":"owner","categories":["waste","crew"],"per":"voyage","limit_usd":5000.00,"used_usd":1500.00,"left_usd":3500.00}`
    expect account.json_at("caps.1")
      == `{"party":"charterer","categories":["mooring"],"per":"call","limit_usd":300.00,"used_usd":250.00,"left_usd":50.00}`
  })
}

test "when twenty calls are billed at once, their charges use up the room in the order of their ids" {
  with_server(() => {
    _ = start_two_calls(100)
    for _ in 2..20 { _ = admin().post("/port-calls", helpers.call_body(1, 1)) }
    _ = amend(100, [cap("charterer", "port_dues", "voyage", "5500")])
    statuses = tasks.map_index(20, i => {
      var status = 503
      while status == 503 {
        status = bill("/port-calls/{i + 1}", "final", "F{i}", [line("port_dues", 800)]).status()
      }

      status
    })

    expect statuses == List.filled(20, 201)
    expect parts() == "{"1000 ".repeat(5)}500{" 0".repeat(14)}"
  })
}

test "a bill that races a change on another call, or to the cap, gets the room that's then left" {
  set_time_limit(5m)
  with_server(() => {
    (a, b) = start_two_calls(100)
    _ = amend(100, [cap("charterer", "crew", "voyage", "1200")])
    _ = bill(a, "final", "A", [line("crew", 800)])
    (change, expected) =
      each(("correct", "500 700"), ("assign", "1000 1000"), ("void", "0 1000"), ("amend", "1000 1"))

    statuses = simulate(only: [], () => tasks.map_index(2, i => {
      if i == 0 { return bill(b, "final", "B", [line("crew", 800)]).status() }
      reply = match change {
        "correct" => allow("correction", 1, 400)
        "assign" => assign(1, "100")
        "void" => void(:bill, 1)
        else => amend(100, [cap("charterer", "crew", "voyage", "1001")])
      }

      reply.status()
    }))

    expect statuses == [201, if change is "void" | "amend" { 204 } else { 200 }]
    expect parts() == expected
  })
}

test "a voyage that was saved before there were caps has none, and keeps its figures" {
  set_time_limit(5m)
  saved: Sql = """
    update voyage set charterer_percent = '\{"unless_listed":75}';
    insert into charge (port_call_id, bill_id, category, description, amount, jobs, hours, status,
        accepted_amount, cost_usd, owner_usd, charterer_usd)
      values (1, 1, 'crew', '', 800, 0, 0, 'accepted', 800, 1000, 250, 750)
    """

  upgrade(each(builds_before(:with_caps)), [old_calls, old_bill, saved], () => {
    expect admin().get("/voyages/1").json_at("caps") == "[]"
    expect standings() == ["accepted 250.00 750.00"] and moved() == "0" and unbilled() == "750"
    expect amend(75, [cap("charterer", "crew", "call", "600")]).status() == 204 and parts() == "600"
  })
}
