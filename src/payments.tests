import keys
import tasks
import server/scenarios
import ./helpers { admin, created_id, outcome, pay, start_call, test_keys, void, with_server }

with scenarios, Keys, keys.KeyChecks = test_keys()

test "when two accountants enter one payment at once, it's recorded once" {
  with_server(() => {
    call = start_call("Thalia")
    outcomes = tasks.map(
      ["tt-1", "TT-1"],
      reference => outcome(pay(call, "advance", reference, "80", "100")),
    )
    expect outcomes.sorted() == ["201", "409 duplicate_payment"]
    expect admin().get("{call}/payments").int_at("items.size") == 1

    // One transfer may cover several calls.
    expect pay(start_call("Clio"), "advance", "TT-1", "80", "100").status() == 201
  })
}

test "a voided payment stays on the list, and can be entered again" {
  with_server(() => {
    call = start_call("Thalia")
    id = created_id(pay(call, "advance", "TT-1", "800", "100", is_confirmed: true))
    expect admin().post("/payments/{id}/void", `{"reason":" "}`).status() == 400
    expect void(:payment, id).status() == 204
    expect outcome(void(:payment, id)) == "409 void"
    expect pay(call, "advance", "TT-1", "80", "100").status() == 201
    expect admin().get("{call}/payments").text_at("items.0.void_reason") == "Entered wrongly"
  })
}

test "a payment's amounts have to make sense" {
  with_server(() => {
    call = start_call("Thalia")
    expect pay(call, "advance", "A", "0", "0").status() == 400
    expect pay(call, "advance", "A", "999999999999", "1", is_confirmed: true).status() == 201
    expect pay(call, "advance", "B", "1", "1", is_confirmed: true).status() == 409

    in_dollars = helpers.call_body(1, 1).replace("EUR", "USD").replace("0.8", "1")
    houston = "/port-calls/{created_id(admin().post("/port-calls", in_dollars))}"
    expect pay(houston, "advance", "A", "100", "101").status() == 400
    expect pay(houston, "advance", "A", "100", "100").status() == 201
  })
}

test "a payment isn't counted again because its reference was pasted, or typed in Greek" {
  with_server(() => {
    call = start_call("Thalia")
    expect pay(call, "advance", "TT 1", "80", "100").status() == 201
    again = each("TT\u{a0}1", "TT 1\u{200b}", "\u{3a4}\u{3a4} 1")
    expect outcome(pay(call, "advance", again, "80", "100")) == "409 duplicate_payment"
    expect admin().get("{call}/account").json_at("totals.advanced") == "80.000"
  })
}

test "a payment isn't counted again because of an unseen character, or a rare dash" {
  with_server(() => {
    call = start_call("Thalia")
    expect pay(call, "advance", "TT-1", "8000", "10000").status() == 201
    unseen = ["\u{34f}", "\u{180e}", "\u{3164}", "\u{e0100}", "\u{2}", "\u{7f}"].map(c => "T{c}T-1")
    dashed = ["\u{2043}", "\u{2e3a}", "\u{58a}"].map(c => "TT{c}1")
    for again in unseen + dashed + ["TT-1\u{34f}"] {
      expect outcome(pay(call, "advance", again, "8000", "10000")) == "409 duplicate_payment"
    }

    expect admin().get("{call}/account").json_at("totals.advanced") == "8000.000"
    for other in ["TT-2", "TT1"] {
      expect pay(call, "advance", other, "8000", "10000").status() == 201
    }
  })
}

test "a payment's dollars have to be confirmed if they're over a tenth from its estimated worth" {
  with_server(() => {
    call = helpers.start_tug_call()
    for usd in ["0", "4499.99", "5500.01"] {
      expect outcome(pay(call, "advance", "TT-1", "4000", usd)) == "409 unusual_rate"
    }

    expect admin().get("{call}/payments").int_at("items.size") == 0
    for usd in ["4500", "5500"] {
      expect pay(call, "advance", usd, "4000", usd).status() == 201
    }

    expect pay(call, "advance", "TT-1", "4000", "3200", is_confirmed: true).status() == 201
  })
}

test "a revised rate checks the payments that follow it, and not those before" {
  with_server(() => {
    call = helpers.start_tug_call()
    _ = pay(call, "advance", "TT-1", "4000", "5000")
    expect admin().put("{call}/estimate", `{"rate":0.5,"lines":[]}`).status() == 204
    expect admin().get("{call}/account").json_at("totals.advanced") == "4000.000"
    expect outcome(pay(call, "advance", "TT-2", "4000", "5000")) == "409 unusual_rate"
    expect pay(call, "advance", "TT-2", "4000", "8000").status() == 201
  })
}
