// Tests of the server as a whole.
import keys
import server/access_test { Customer }
import server/request_search
import server/scenarios { Reply }
import server/two_worlds
import ./helpers {
  admin, bill, created_id, invoice, line, log_of, standings, test_keys, with_server,
}

with scenarios, Keys, keys.KeyChecks = test_keys()

// Gives the voyage two caps, and starts another that has them too. Returns that one's id.
fn add_caps(voyage_id: Int) -> Int {
  caps = [
    helpers.cap("charterer", "towage pilotage", "voyage", "4000"),
    helpers.cap("owner", "waste crew", "call", "100"),
  ]

  terms = "\"charterer_percent\":\{\"unless_listed\":75},\"caps\":[{caps.join(",")}]"
  _ = admin().put("/voyages/{voyage_id}/terms", "\{{terms}}")
  voyage = admin().get("/voyages/{voyage_id}")
  (vessel_id, charterer_id) = (voyage.int_at("vessel_id"), voyage.int_at("charterer_id"))
  next =
    "\{\"vessel_id\":{vessel_id},\"charterer_id\":{charterer_id},\"reference\":\"Next\",{terms}}"
  created_id(admin().post("/voyages", next))
}

// A vessel whose call has been through every step. The office sees all vessels, so it's the
// captains who have to be kept apart.
fn set_up_vessel(name: Str) -> Customer {
  call = helpers.start_call(name)
  voyage_id = admin().get(call).int_at("voyage_id")
  captain = helpers.add_captain(name, admin().get("/voyages/{voyage_id}").int_at("vessel_id"))
  next_id = add_caps(voyage_id)
  for tugs in [3, 4] { _ = captain.put("{call}/log", log_of(tugs)) }
  _ = captain.get("{call}/log?after={captain.get("{call}/log?limit=1").text_at("next")}")
  _ = admin().put("{call}/estimate", `{"rate":0.8,"lines":[{"category":"towage","amount":4000}]}`)
  _ = helpers.pay(call, "advance", name, "8000", "10000")
  _ = helpers.receipt(call, "towage", name, 4000)
  billed = bill(call, "final", name, [
    line("towage", 4000, 4),
    line("pilotage", 3000, 3),
    line("towage", 800, 1),
  ])
  _ = helpers.allow("correction", billed.int_at("charges.0.id"), 3600)
  _ = helpers.allow("review", billed.int_at("charges.2.id"), 800)
  _ = helpers.assign(billed.int_at("charges.2.id"), "25")
  _ = invoice(voyage_id)
  for id in [next_id, voyage_id] { _ = helpers.move(call, id) }
  _ = created_id(admin().post("/accounts", "\{\"name\":\"{name}'s admin\",\"role\":\"admin\"}"))
  accountant = helpers.add_accountant("{name}'s accountant")
  Customer {
    people: [captain],
    staff: [admin(), accountant],
    refused: [
      (captain, "/* except /port-calls /port-calls/:id /port-calls/:id/log /healthz"),
      (accountant, "/accounts/*"),
    ],
    staff_only: [
      "/accounts/*", "/agents/*", "/vessels", "/charterers", "/voyages/*", "POST /port-calls",
      "/port-calls/:id/estimate", "/port-calls/:id/payments", "/port-calls/:id/bills",
      "/port-calls/:id/receipts", "/port-calls/:id/account", "/port-calls/:id/voyage",
      "/payments/*", "/bills/*", "/charges/*", "/receipts/*", "/balances", "/unbilled",
      "/invoices/*",
    ],
  }
}

// This finds each route by itself, including any that are added later.
test "a captain reaches only their own vessel's calls and logs" {
  set_time_limit(5m)
  access_test.run(with_server, set_up_vessel)
}

// The database refuses a write that breaks one of its rules with a 500, which fails this. A seed
// takes about 40 s, so it has two of the 128.
test "no sequence of requests breaks a rule, or gets a 500" {
  set_time_limit(5m)
  request_search.run(with_server, each(0, 1), set_up_vessel, requests: 300)
}

// Plays a call twice, with different money each time. The captain mustn't be able to tell, even by
// filing a log that releases the tugs in one and holds them in the other.
test "nothing that a captain is sent depends on the money" {
  set_time_limit(5m)
  two_worlds.run(with_server, worlds => {
    call = helpers.start_call("Thalia")
    captain = helpers.add_captain("maria", 1)
    _ = captain.put("{call}/log", log_of(4))
    _ = worlds.secretly_either(
      owner: admin(),
      outsiders: [captain],
      () => enter_money(call),
      () => admin().put("{call}/estimate", `{"rate":0.9,"lines":[]}`),
    )

    for tugs in [0, 3, 5] { _ = captain.put("{call}/log", log_of(tugs)) }
    worlds.also_get(["/port-calls?agent_id=1", "/port-calls?voyage_id=1", "{call}/log?limit=1"])
  })
}

fn enter_money(call: Str) -> Reply {
  _ = helpers.pay(call, "advance", "TT-1", "8000", "10000")
  _ = helpers.receipt(call, "towage", "R1", 4000)
  _ = bill(call, "final", "F1", [line("towage", 4000, 4), line("pilotage", 3000, 3)])
  _ = helpers.allow("review", 2, 2000)
  _ = helpers.assign(2, "75")
  _ = helpers.amend(25, [helpers.cap("charterer", "towage", "voyage", "1000")])
  issued = invoice()
  expect issued.status() == 201
  issued
}

test "a bill is saved whole and once, whatever fails" {
  set_time_limit(5m)
  with_server(() => {
    call = helpers.start_call("Thalia")
    lines = [line("waste", 800), line("towage", 4000, 4)]
    _ = simulate(() => bill(call, "final", "F1", lines))
    expect helpers.outcome(bill(call, "final", "F1", lines)) is "201" | "409 duplicate_bill"
    expect standings() == ["accepted 1000.00 0.00", "held no_log"]
  })
}
