import keys
import tasks
import server/db { Db }
import server/scenarios
import server/test_db
import ./helpers {
  admin, bill, bill_body, created_id, line, log_of, outcome, standings, start_call, test_keys,
  timed_line, void, with_server,
}
import ./terms { Category }

with scenarios, Keys, keys.KeyChecks = test_keys()

test "a final account is converted at its own rate, and divided under the voyage's terms" {
  with_server(() => {
    call = start_call("Thalia")
    _ = admin().put("{call}/log", log_of(4))
    added = bill(
      call,
      "final",
      "F1",
      [
        line("towage", 4000, 4),
        line("agency_fee", 1000),
        line("waste", 900),
        line("pilotage", 3000, 3),
      ],
      "0.9",
      is_confirmed: true,
    )
    expect added.status() == 201 and added.body == admin().get("/bills/1").body
    expect standings() == [
      "accepted 0.00 4444.44",
      "accepted 555.56 555.55",
      "accepted 1000.00 0.00",
      "held beyond_log",
    ]
    expect admin().get("/charges?status=held").json_at("items")
      == "[{admin().get("/charges/4").body}]"
  })
}

test "the log releases a charge when it comes, and holds it again if it's corrected" {
  with_server(() => {
    call = start_call("Thalia")
    captain = helpers.add_captain("maria", 1)
    _ = bill(call, "final", "F1", [line("towage", 4000, 4)])
    expect standings() == ["held no_log"]
    _ = captain.put("{call}/log", log_of(4))
    expect standings() == ["accepted 0.00 5000.00"]
    _ = captain.put("{call}/log", log_of(3))
    expect standings() == ["held beyond_log"]
  })
}

test "a line's hours are kept, and add up over bills against the log's" {
  with_server(() => {
    // The log has 3 hours for pilots and 8 for tugs, and the jobs always fit.
    (call, (category, rest)) =
      (start_call("Thalia"), each(("pilotage", "0.75"), ("towage", "5.75")))
    _ = admin().put("{call}/log", log_of(4))
    first = bill(call, "final", "F1", [timed_line(category, 800, 1, "2.25")])
    expect first.json_at("charges.0.hours") == "2.25"

    _ = bill(call, "late", "L1", [timed_line(category, 400, 1, rest.replace(".75", ".76"))])
    expect standings() == ["accepted 0.00 1000.00", "held beyond_log"]
    _ = void(:bill, 2)
    _ = bill(call, "late", "L1", [timed_line(category, 400, 1, rest)])
    expect standings() == ["accepted 0.00 1000.00", "void", "accepted 0.00 500.00"]

    shorter = `{"pilot_jobs":2,"pilot_hours":2.99,"tug_jobs":4,"tug_hours":7.99}`
    _ = admin().put("{call}/log", shorter)
    expect standings() == ["accepted 0.00 1000.00", "void", "held beyond_log"]
  })
}

test "hours that are negative, too many or too fine are refused" {
  with_server(() => {
    call = start_call("Thalia")
    for (hours, status) in [("-0.01", 400), ("10000.01", 400), ("1.001", 400), ("10000", 201)] {
      expect bill(call, "late", "L1", [timed_line("towage", 800, 1, hours)]).status() == status
    }
  })
}

test "when two late bills for the last tug come at once, only one is accepted" {
  with_server(() => {
    call = start_call("Thalia")
    _ = admin().put("{call}/log", log_of(1))
    statuses =
      tasks.map_index(2, i => bill(call, "late", "L{i}", [line("towage", 800, 1)]).status())
    expect statuses == [201, 201]
    expect standings() == ["accepted 0.00 1000.00", "held beyond_log"]
  })
}

test "a bill that races a change to the log or the terms ends up under the new ones" {
  set_time_limit(5m)
  with_server(() => {
    call = start_call("Thalia")
    _ = admin().put("{call}/log", log_of(4))
    (path, body, standing) = each(
      ("{call}/log", log_of(3), "held beyond_log"),
      (
        "/voyages/1/terms",
        `{"charterer_percent":{"unless_listed":25}}`,
        "accepted 3750.00 1250.00",
      ),
    )

    statuses = simulate(only: [], () => tasks.map_index(2, i => {
      if i == 0 { return admin().put(path, body).status() }
      bill(call, "final", "F1", [line("towage", 4000, 4)]).status()
    }))

    expect statuses == [204, 201] and standings() == [standing]
  })
}

test "when a bill and its copy come at once, only one is accepted" {
  with_server(() => {
    call = start_call("Thalia")
    statuses = tasks.map_index(2, i => bill(call, "late", "L{i}", [line("waste", 800)]).status())
    expect statuses == [201, 201]
    expect standings() == ["accepted 1000.00 0.00", "held repeats_a_charge"]
  })
}

test "a bill isn't entered twice, even on another call, and a call has one final account" {
  with_server(() => {
    (call, lines) = (start_call("Thalia"), [line("waste", 800)])
    next_call = "/port-calls/{created_id(admin().post("/port-calls", helpers.call_body(1, 1)))}"
    expect bill(call, "final", "F1", lines).status() == 201
    expect outcome(bill(call, "final", "F2", lines)) == "409 duplicate_bill"
    expect outcome(bill(next_call, "late", "f1", lines)) == "409 duplicate_bill"
    expect bill(call, "late", "F1 (copy)", lines).status() == 201

    // Another agent's numbers are their own.
    expect bill(start_call("Clio"), "final", "F1", lines).status() == 201
    expect standings()
      == ["accepted 1000.00 0.00", "held repeats_a_charge", "accepted 1000.00 0.00"]
  })
}

test "a bill isn't entered again because of an unseen character" {
  with_server(() => {
    ((first, second), lines) = (helpers.start_two_calls(100), [line("waste", 800)])
    expect bill(first, "late", "F-71", lines).status() == 201
    expect outcome(bill(second, "late", "F-7\u{34f}1", lines)) == "409 duplicate_bill"
  })
}

test "a retry gets the first reply, even if that was lost" {
  with_server(() => {
    (call, client) = (start_call("Thalia"), admin().with_header("idempotency-key", "k"))
    body = bill_body("late", "L1", [line("waste", 800)])
    _ = simulate(only: [:lost_reply], () => client.post("{call}/bills", body))
    expect client.post("{call}/bills", body).status() == 201
    expect standings() == ["accepted 1000.00 0.00"]
  })
}

test "a bill has to have lines, be in the call's currency and fit" {
  with_server(() => {
    call = start_call("Thalia")
    in_pounds = bill_body("late", "L1", [line("waste", 800)]).replace("EUR", "GBP")
    expect admin().post("{call}/bills", in_pounds).text_at("field") == "currency"
    expect bill(call, "late", "L1", []).status() == 400
    expect bill(call, "late", "L1", [line("waste", 0)]).status() == 400
    expect bill(call, "late", "L1", [line("waste", 999_999_999_999)]).status() == 201
    expect outcome(bill(call, "late", "L2", [line("crew", 1)])) == "409 call_full"
    expect admin().get("{call}/bills").int_at("items.size") == 1
  })
}

fn described_dues(count: Int, characters: Int) -> List<Text> {
  description = "é".repeat(characters)
  List.filled(count, "\{\"category\":\"port_dues\",\"amount\":1,\"description\":\"{description}\"}")
}

test "a bill may have 200 lines, descriptions of 500 characters and a reference of 100" {
  with_server(() => {
    call = helpers.start_tug_call()
    for (count, characters, reference, status) in [
      (201, 500, 100, 400),
      (200, 501, 100, 400),
      (200, 500, 101, 400),
      (200, 500, 100, 201),
    ] {
      expect standings().is_empty()
      lines = described_dues(count, characters)
      expect bill(call, "late", "é".repeat(reference), lines.map(one => one[..])).status() == status
    }

    saved = admin().get("/bills/1")
    expect saved.int_at("charges.size") == 200 and saved.body.count(`"status":"accepted"`) == 200
  })
}

test "a voided bill frees its reference, and its share of the log for the bills that follow" {
  with_server(() => {
    call = start_call("Thalia")
    _ = admin().put("{call}/log", log_of(4))
    _ = bill(call, "final", "F1", [line("towage", 4000, 4), line("waste", 800)])
    _ = bill(call, "late", "L1", [line("towage", 800, 1)])
    expect void(:bill, 1).status() == 204
    expect outcome(void(:bill, 1)) == "409 void"
    expect outcome(helpers.allow("correction", 1, 4000)) == "409 void"
    expect bill(call, "final", "F1", [line("waste", 800), line("towage", 3000, 3)]).status() == 201
    expect standings()
      == ["void", "void", "held was_beyond_log", "accepted 1000.00 0.00", "accepted 0.00 3750.00"]
    _ = void(:bill, 2)
    expect standings()[2] == "void"
  })
}

test "a void releases a repeat, and leaves a tug that's still beyond the log to a later one" {
  with_server(() => {
    call = start_call("Thalia")
    _ = admin().put("{call}/log", log_of(4))
    _ = bill(call, "final", "F1", [line("towage", 4000, 4), line("waste", 800)])
    _ = bill(call, "late", "L1", [line("towage", 4000, 5), line("waste", 800)])
    _ = void(:bill, 1)
    expect standings()[2..] == ["held beyond_log", "accepted 1000.00 0.00"]
    _ = admin().put("{call}/log", log_of(5))
    expect standings()[2] == "accepted 0.00 5000.00"
  })
}

test "a stray tug that races a void is kept held, unless it came second" {
  set_time_limit(5m)
  with_server(() => {
    call = start_call("Thalia")
    _ = admin().put("{call}/log", log_of(4))
    _ = bill(call, "final", "F1", [line("towage", 4000, 4)])
    replies = simulate(only: [], () => tasks.map_index(2, i => {
      if i == 0 { return void(:bill, 1) }

      bill(call, "late", "L1", [line("towage", 800, 1)])
    }))

    was_held = replies[1].text_at("charges.0.status") == "held"
    expect standings()
      == ["void", if was_held { "held was_beyond_log" } else { "accepted 0.00 1000.00" }]
  })
}

test "a bill's rate has to be confirmed if it's over a tenth from the estimate's" {
  with_server(() => {
    (call, tugs) = (helpers.start_tug_call(), [line("towage", 4000, 4)])
    _ = admin().put("{call}/log", log_of(4))
    for rate in ["1.25", "0.88000001", "0.71999999"] {
      expect outcome(bill(call, "final", "F1", tugs, rate)) == "409 unusual_rate"
    }

    expect standings().is_empty()
    for rate in ["0.88", "0.72"] {
      id = bill(call, "final", "F1", tugs, rate).int_at("bill.id")
      expect void(:bill, id).status() == 204
    }

    expect bill(call, "final", "F1", tugs, "1.25", is_confirmed: true).status() == 201
    columns = "cost_usd overrun overrun_usd exchange_on_bills_usd"
    expect helpers.numbers(admin().get("{call}/account"), "totals", columns)
      == "3200.00 0.000 0.00 -1800.00"
  })
}

test "tugs can't get past the log under another category" {
  with_server(() => {
    (call, waste) = (helpers.start_tug_call(), line("waste", 800))
    expect bill(call, "final", "F1", [waste, line("other", 4000, 4)]).status() == 400
    expect standings().is_empty()
    expect bill(call, "final", "F1", [waste, timed_line("other", 4000, 0, "6")]).status() == 201
    expect standings() == ["accepted 0.00 1000.00", "accepted 0.00 5000.00"]
  })
}

test "in no category is a job accepted that the log doesn't have, and any may have hours" {
  with_server(() => {
    (call, category) = (start_call("Thalia"), each(Category.all))
    _ = admin().put("{call}/log", `{"pilot_jobs":0,"pilot_hours":9,"tug_jobs":0,"tug_hours":9}`)
    is_checked = category is :towage | :pilotage
    for jobs in [1, 1000] {
      reply = bill(call, "late", "L{jobs}", [timed_line(category.name, jobs, jobs, "1")])
      expect reply.status() == if is_checked { 201 } else { 400 }
    }

    expect admin().get("/charges?status=accepted").json_at("items") == "[]"
    timed = bill(call, "final", "F1", [timed_line(category.name, 800, 0, "6")])
    expect timed.json_at("charges.0.hours") == "6.00"
    expect timed.text_at("charges.0.status") == if is_checked { "held" } else { "accepted" }
  })
}

test "a line that was saved with jobs in another category stays, and can be corrected and voided" {
  with_server(() => {
    call = start_call("Thalia")
    _ = bill(call, "final", "F1", [line("other", 4000)])
    with Db = test_db.of_scene() {
      db.transaction(tx => tx.execute("update charge set jobs = 4"))
    }

    expect admin().put("{call}/log", log_of(0)).status() == 204
    expect helpers.allow("correction", 1, 800).int_at("jobs") == 4
    expect standings() == ["accepted 1000.00 0.00"]
    expect void(:bill, 1).status() == 204
  })
}
