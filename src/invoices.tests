import keys
import tasks
import server/scenarios
import server/test_db
import ./helpers {
  admin, allow, bill, invoice, invoice_total, line, log_of, outcome, start_call, test_keys, void,
  with_server,
}

with scenarios, Keys, keys.KeyChecks = test_keys()

// The charterer owes $5,000 for tugs and $750 of the fee. The waste is the owner's, and the pilot
// is held.
fn start_call_to_invoice(name: Str) -> Text {
  call = start_call(name)
  _ = admin().put("{call}/log", log_of(4))
  _ = bill(call, "final", "F1", [
    line("towage", 4000, 4),
    line("agency_fee", 1200),
    line("waste", 800),
    line("pilotage", 2400, 3),
  ])
  call
}

test "an invoice has the charterer's part of one voyage's accepted costs" {
  with_server(() => {
    for name in ["Thalia", "Clio"] { _ = start_call_to_invoice(name) }
    waiting = admin().get("/voyages/1/unbilled")
    expect waiting.int_at("items.size") == 2
    expect admin().get("/unbilled?charterer_id=1").json_at("items")
      == `[{"voyage_id":1,"charterer_id":1,"lines":2,"total_usd":5750.00}]`

    expect invoice_total() == "5750.00"
    expect admin().get("/invoices/1/lines").body == waiting.body
    expect admin().get("/unbilled").json_at("items")
      == `[{"voyage_id":2,"charterer_id":2,"lines":2,"total_usd":5750.00}]`
    expect outcome(invoice()) == "409 nothing_to_bill"
  })
}

test "what changes after an invoice is billed or credited on the next" {
  with_server(() => {
    call = start_call_to_invoice("Thalia")
    _ = invoice()
    _ = allow("review", 4, 1600)
    expect invoice_total() == "2000.00"
    _ = admin().put("{call}/log", log_of(3))
    expect invoice_total() == "-5000.00"
    _ = void(:bill, 1)
    expect invoice_total() == "-2750.00"
    expect admin().get("/voyages/1/invoices").json_at("items.0.total_usd") == "5750.00"
  })
}

test "when two accountants invoice a voyage at once, it's billed once" {
  with_server(() => {
    _ = start_call_to_invoice("Thalia")
    expect tasks.map_index(2, _ => outcome(invoice())).sorted() == ["201", "409 nothing_to_bill"]
  })
}

test "a correction that races an invoice isn't lost" {
  with_server(() => {
    _ = start_call_to_invoice("Thalia")
    replies = tasks.map_index(2, i => if i == 0 { invoice() } else { allow("correction", 1, 3200) })
    expect replies.map(reply => reply.status()) == [201, 200]
    _ = invoice()
    expect test_db.rows("select sum(total_usd) from invoice") == [["4750.00"]]
  })
}

test "a voyage is billed whole and once, whatever fails" {
  set_time_limit(5m)
  with_server(() => {
    _ = start_call_to_invoice("Thalia")
    _ = simulate(() => invoice())
    expect outcome(invoice()) is "201" | "409 nothing_to_bill"
    expect test_db.rows("select total_usd from invoice") == [["5750.00"]]
    expect admin().get("/unbilled").int_at("items.size") == 0
  })
}
