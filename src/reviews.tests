import keys
import tasks
import server/scenarios
import ./helpers {
  admin, allow, bill, invoice_total, line, log_of, outcome, standings, start_call, test_keys, void,
  with_server,
}

with scenarios, Keys, keys.KeyChecks = test_keys()

// Four tugs are logged, and the first charge is for five.
fn start_overbilled_call() -> Text {
  call = start_call("Thalia")
  _ = admin().put("{call}/log", log_of(4))
  _ = bill(call, "final", "F1", [line("towage", 5000, 5)])
  call
}

test "a review accepts part of a held charge, and outlasts a log that's no lower" {
  with_server(() => {
    call = start_overbilled_call()
    expect allow("review", 1, 5001).status() == 400
    expect outcome(allow("correction", 1, 4000)) == "409 held"
    expect allow("review", 1, 4000).json_at("accepted_amount") == "4000.000"
    _ = admin().put("{call}/log", log_of(each(4, 5)))
    expect standings() == ["accepted 0.00 5000.00"]
    _ = admin().put("{call}/log", log_of(0))
    expect standings() == ["held beyond_log"]
  })
}

test "rejecting a charge frees the log for the bill that replaces it" {
  with_server(() => {
    _ = bill(start_overbilled_call(), "late", "L1", [line("towage", 4000, 4)])
    expect standings() == ["held beyond_log", "held beyond_log"]
    _ = allow("review", 1, 0)
    expect standings() == ["rejected", "accepted 0.00 5000.00"]

    // Reversing that decision can't leave the same tugs accepted twice.
    _ = allow("correction", 1, 4000)
    expect standings() == ["held beyond_log", "held beyond_log"]
    _ = allow("review", 1, 4000)
    expect standings() == ["accepted 0.00 5000.00", "held beyond_log"]
    history = admin().get("/charges/1/reviews")
    expect history.int_at("items.size") == 3 and history.int_at("items.0.decided_by") == 1
  })
}

test "when two accountants review a charge at once, only one decides it" {
  with_server(() => {
    _ = start_overbilled_call()
    outcomes = tasks.map([0, 5000], amount => outcome(allow("review", 1, amount)))
    expect outcomes.sorted() == ["200", "409 not_held"]
    expect standings() == [if outcomes[0] == "200" { "rejected" } else { "accepted 0.00 6250.00" }]
  })
}

test "each entry and decision records the accountant who made it" {
  with_server(() => {
    (call, eleni) = (start_overbilled_call(), helpers.add_accountant("eleni"))
    payment =
      `{"kind":"advance","reference":"TT-1","paid_on":"2027-03-01","amount":8,"amount_usd":10}`
    _ = eleni.post("{call}/payments", payment)
    _ = eleni.post("{call}/bills", helpers.bill_body("late", "L1", [line("waste", 800)]))
    _ = eleni.post("/charges/1/review", `{"accepted_amount":4000,"reason":"Four tugs"}`)
    expect eleni.post("/voyages/1/invoices", "").int_at("issued_by") == 2
    _ = void(:bill, 2, eleni)
    _ = void(:payment, 1, eleni)

    expect helpers.numbers(
      admin().get("/charges/1/reviews"),
      "items.0",
      "decided_by accepted_amount reason",
    ) == `2 4000.000 "Four tugs"`
    expect helpers.numbers(admin().get("/bills/2"), "bill", "entered_by voided_by") == "2 2"
    expect helpers.numbers(admin().get("{call}/payments"), "items.0", "entered_by voided_by")
      == "2 2"
  })
}

test "the log doesn't release tugs that a review has already accepted on another bill" {
  with_server(() => {
    call = start_call("Thalia")
    for reference in ["L1", "L1 (copy)"] {
      _ = bill(call, "late", reference, [line("towage", 4000, 4)])
    }

    _ = allow("review", 2, 4000)
    _ = admin().put("{call}/log", log_of(4))
    expect standings() == ["held beyond_log", "accepted 0.00 5000.00"]
    _ = admin().put("{call}/log", log_of(8))
    expect standings() == ["accepted 0.00 5000.00", "accepted 0.00 5000.00"]
  })
}

test "accepting a tug beyond the log doesn't hold those that were within it" {
  with_server(() => {
    call = start_call("Thalia")
    _ = admin().put("{call}/log", log_of(4))
    _ = bill(call, "final", "F1", [line("towage", 4000, 4)])
    _ = bill(call, "late", "L1", [line("towage", 800, 1)])
    _ = allow("review", 2, 800)
    _ = admin().put("{call}/log", log_of(4))
    expect standings() == ["accepted 0.00 5000.00", "accepted 0.00 1000.00"]
  })
}

test "a credit note doesn't put a tug charge out of the log's reach" {
  with_server(() => {
    call = start_call("Thalia")
    _ = admin().put("{call}/log", log_of(4))
    _ = bill(call, "final", "F1", [line("towage", 4000, 4)])
    for amount in [3900, 3600] { _ = allow("correction", 1, amount) }
    _ = admin().put("{call}/log", log_of(1))
    expect standings() == ["held beyond_log"]

    // The credit is kept while the charge is held, and when it's released.
    account = admin().get("{call}/account")
    expect account.json_at("totals.held") == "3600.000"
    expect helpers.numbers(account, "categories.1", "held rejected") == "3600.000 400.000"
    expect admin().get("/charges/1").json_at("reviewed_amount") == "3600.000"
    _ = admin().put("{call}/log", log_of(4))
    expect standings() == ["accepted 0.00 4500.00"]

    // A review does settle it, and a correction after that doesn't undo the review.
    _ = admin().put("{call}/log", log_of(1))
    _ = allow("review", 1, 900)
    _ = allow("correction", 1, 800)
    expect standings() == ["accepted 0.00 1000.00"]
  })
}

// Its hours are always the same.
fn file_log(call: Str, tugs: Int, pilots: Int = 2) {
  log = "\{\"pilot_jobs\":{pilots},\"pilot_hours\":3,\"tug_jobs\":{tugs},\"tug_hours\":6}"
  expect admin().put("{call}/log", log).status() == 204
}

fn held_and_accepted(call: Str) -> Text {
  helpers.numbers(admin().get("{call}/account"), "totals", "held accepted")
}

test "a review lapses when the first log contradicts it, and keeps its amount" {
  with_server(() => {
    call = helpers.start_tug_call()
    _ = bill(call, "final", "F1", [line("towage", 4000, 4)])
    _ = allow("review", 1, 3600)
    expect invoice_total() == "4500.00"

    file_log(call, tugs: 1)
    expect standings() == ["held beyond_log"] and held_and_accepted(call) == "3600.000 0.000"
    expect admin().get("/unbilled").json_at("items.0.total_usd") == "-4500.00"
    expect admin().get("/charges/1/reviews").int_at("items.size") == 1

    file_log(call, tugs: 4)
    expect held_and_accepted(call) == "0.000 3600.000"
    expect admin().get("/unbilled").json_at("items") == "[]"
  })
}

test "a review lapses only with a lower log of its own kind of job, and can be made again" {
  with_server(() => {
    call = helpers.start_tug_call()
    file_log(call, tugs: 4)
    _ = bill(call, "final", "F1", [line("towage", 5000, 5), line("towage", 300)])
    for (charge_id, amount) in [(1, 5000), (2, 300)] { _ = allow("review", charge_id, amount) }
    for pilots in [2, 1] {
      file_log(call, tugs: 4, pilots: pilots)
      expect held_and_accepted(call) == "0.000 5300.000"
    }

    file_log(call, tugs: 3, pilots: 1)
    expect standings() == ["held beyond_log", "accepted 0.00 375.00"]
    _ = allow("review", 1, 3000)
    file_log(call, tugs: 3, pilots: 1)
    expect held_and_accepted(call) == "0.000 3300.000"
  })
}

test "a held charge doesn't make a later one's review lapse" {
  with_server(() => {
    call = helpers.start_tug_call()
    for reference in ["L1", "L2"] { _ = bill(call, "late", reference, [line("towage", 4000, 4)]) }
    _ = allow("review", 2, 4000)
    file_log(call, tugs: 4)
    expect standings() == ["held beyond_log", "accepted 0.00 5000.00"]
  })
}

test "a review lapses for its hours, and then leaves the log to an earlier charge" {
  with_server(() => {
    call = helpers.start_tug_call()
    _ = bill(call, "late", "L1", [helpers.timed_line("pilotage", 1000, 2, "2")])
    _ = bill(call, "late", "L2", [helpers.timed_line("pilotage", 900, 1, "4")])
    _ = allow("review", 2, 900)
    file_log(call, tugs: 0, pilots: 3)
    expect standings() == ["accepted 0.00 1250.00", "held beyond_log"]
  })
}

test "a credit note that races a lower log doesn't keep the review from lapsing" {
  set_time_limit(5m)
  with_server(() => {
    call = start_overbilled_call()
    _ = allow("review", 1, 5000)
    outcomes = simulate(only: [], () => tasks.map_index(2, i => {
      if i == 0 { return outcome(admin().put("{call}/log", log_of(3))) }
      outcome(allow("correction", 1, 4000))
    }))

    expect outcomes[0] == "204" and outcomes[1] is "200" | "409 held"
    expect held_and_accepted(call)
      == if outcomes[1] == "200" { "4000.000 0.000" } else { "5000.000 0.000" }
  })
}

// ## A stray tug, when a bill is voided

// The log and the final account have four tugs, and the second charge is a stray fifth. The final
// account is then voided, and entered again as the third.
fn start_call_with_reentered_account() -> Text {
  (call, tugs) = (helpers.start_tug_call(), [line("towage", 4000, 4)])
  file_log(call, tugs: 4)
  _ = bill(call, "final", "F1", tugs)
  _ = bill(call, "late", "L1", [line("towage", 3000, 1)])
  expect standings() == ["accepted 0.00 5000.00", "held beyond_log"]

  expect void(:bill, 1).status() == 204
  expect standings() == ["void", "held was_beyond_log"]
  expect held_and_accepted(call) == "3000.000 0.000" and helpers.unbilled() == ""

  _ = bill(call, "final", "F1", tugs)
  expect standings() == ["void", "held was_beyond_log", "held beyond_log"]
  call
}

test "a stray tug stays held when the final account is voided, and frees the log if it's rejected" {
  with_server(() => {
    _ = start_call_with_reentered_account()
    expect allow("review", 2, 0).status() == 200
    expect standings() == ["void", "rejected", "accepted 0.00 5000.00"]
    expect helpers.unbilled() == "5000"
  })
}

test "a stray tug that a void would have released waits for a review, even if the log covers it" {
  with_server(() => {
    call = start_call_with_reentered_account()
    _ = allow("review", 3, 4000)
    expect invoice_total() == "5000.00"
    file_log(call, tugs: 5)
    expect standings() == ["void", "held was_beyond_log", "accepted 0.00 5000.00"]
    expect outcome(allow("correction", 2, 3000)) == "409 held"
    expect allow("review", 2, 3000).json_at("accepted_amount") == "3000.000"
    expect helpers.unbilled() == "3750"
  })
}

// ## Undoing a rejection

// Two tugs are logged and billed, and are then corrected to 0.
fn start_call_with_tugs_struck_out() -> Text {
  call = helpers.start_tug_call()
  file_log(call, tugs: 2)
  _ = bill(call, "final", "F1", [line("towage", 2000, 2)])
  expect allow("correction", 1, 0).text_at("status") == "rejected"
  call
}

test "tugs that are corrected back are held if the log no longer has them" {
  with_server(() => {
    call = start_call_with_tugs_struck_out()
    file_log(call, tugs: 0)
    expect allow("correction", 1, 1800).status() == 200
    expect standings() == ["held beyond_log"] and held_and_accepted(call) == "1800.000 0.000"
    expect helpers.unbilled() == ""
    expect allow("review", 1, 1800).status() == 200 and helpers.unbilled() == "2250"
  })
}

test "tugs that are corrected back are accepted at once if the log still has them" {
  with_server(() => {
    _ = start_call_with_tugs_struck_out()
    expect allow("correction", 1, 1800).text_at("status") == "accepted"
    expect helpers.unbilled() == "2250"
  })
}

test "restored tugs take back their place in the log from a stray that it was given to" {
  with_server(() => {
    call = start_call_with_tugs_struck_out()
    _ = bill(call, "late", "L1", [line("towage", 800, 1)])
    expect standings() == ["rejected", "accepted 0.00 1000.00"]
    _ = allow("correction", 1, 2000)
    expect standings() == ["accepted 0.00 2500.00", "held beyond_log"]
  })
}

test "a stray tug that was kept held and then rejected still needs a review if it's restored" {
  with_server(() => {
    call = start_call_with_reentered_account()
    _ = allow("review", 2, 0)
    expect allow("correction", 2, 3000).text_at("hold") == "was_beyond_log"
    expect allow("review", 2, 3000).text_at("status") == "accepted"

    // From then on it's like any reviewed charge.
    file_log(call, tugs: 0)
    expect standings()[1] == "held beyond_log"
  })
}

fn log_pilots(call: Str, jobs: Int, hours: Int) {
  log = "\{\"pilot_jobs\":{jobs},\"pilot_hours\":{hours},\"tug_jobs\":0,\"tug_hours\":0}"
  expect admin().put("{call}/log", log).status() == 204
}

test "a pilot is held as was_beyond_log until a review accepts it, and never after that" {
  with_server(() => {
    call = helpers.start_tug_call()
    log_pilots(call, jobs: 2, hours: 3)
    _ = bill(call, "late", "L1", [helpers.timed_line("pilotage", 800, 1, "3")])
    _ = bill(call, "late", "L2", [helpers.timed_line("pilotage", 400, 1, "1")])
    expect standings() == ["accepted 0.00 1000.00", "held beyond_log"]
    _ = void(:bill, 1)
    log_pilots(call, jobs: 5, hours: 10)
    expect standings() == ["void", "held was_beyond_log"]
    expect allow("review", 2, 0).text_at("status") == "rejected"
    expect allow("correction", 2, 400).text_at("hold") == "was_beyond_log"
    expect allow("review", 2, 400).text_at("status") == "accepted" and helpers.unbilled() == "500"

    log_pilots(call, jobs: 0, hours: 0)
    expect standings() == ["void", "held beyond_log"]
    log_pilots(call, jobs: 1, hours: 1)
    expect standings() == ["void", "accepted 0.00 500.00"] and helpers.unbilled() == "500"
  })
}

test "a rejected repeat that's restored is accepted" {
  with_server(() => {
    call = start_call("Thalia")
    for reference in ["L1", "L2"] { _ = bill(call, "late", reference, [line("waste", 800)]) }
    _ = allow("review", 2, 0)
    expect allow("correction", 2, 800).text_at("status") == "accepted"
  })
}
