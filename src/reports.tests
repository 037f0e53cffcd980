import keys
import server/db { Db }
import server/scenarios
import server/test_db
import ./helpers {
  admin, allow, balance_and_exchange, bill, line, log_of, numbers, pay, receipt, start_call,
  test_keys, void, with_server,
}
import ./money { Local, Usd }

with scenarios, Keys, keys.KeyChecks = test_keys()

// The euro has risen from $1.25 to $1.60 by the final account, and a stray tug follows it.
fn start_overrun_call() -> Text {
  call = start_call("Thalia")
  _ = pay(call, "advance", "TT-1", "8000", "10000")
  _ = admin().put("{call}/log", log_of(4))
  _ = bill(
    call,
    "final",
    "F1",
    [
      line("pilotage", 2000, 2),
      line("towage", 4400, 4),
      line("agency_fee", 1200),
      line("crew", 800),
    ],
    "0.625",
    is_confirmed: true,
  )
  _ = bill(call, "late", "L1", [line("towage", 1100, 1)], "0.625", is_confirmed: true)
  call
}

test "a call's account matches bills and receipts to the estimate, by category" {
  with_server(() => {
    call = start_overrun_call()
    _ = receipt(call, "towage", "R1", 3000)
    _ = allow("correction", 4, 600)
    account = admin().get("{call}/account")
    columns = "category estimated billed held rejected accepted overrun receipted without_receipt"
    expect List.filled_by(
      account.int_at("categories.size"),
      at => numbers(account, "categories.{at}", columns).replace(".000", ""),
    )
      == [
        `"pilotage" 2000 2000 0 0 2000 0 0 2000`,
        `"towage" 4000 5500 1100 0 4400 400 3000 1400`,
        `"agency_fee" 1200 1200 0 0 1200 0 0 1200`,
        `"crew" 0 800 0 200 600 600 0 600`,
        `"waste" 800 0 0 0 0 0 0 0`,
      ]
  })
}

test "a call's account shows the overrun apart from the exchange differences" {
  with_server(() => {
    call = start_overrun_call()
    account = admin().get("{call}/account")
    expect account.json_at("has_final_account") == "true"
    expect numbers(account, "totals", "held accepted overrun balance")
      == "1100.000 8400.000 400.000 400.000"
    expect numbers(account, "totals", "estimated_usd overrun_usd exchange_on_bills_usd cost_usd")
      == "10000.00 500.00 2940.00 13440.00"
    expect account.json_at("owner_usd") == "2240.00"
      and account.json_at("charterer_usd") == "11200.00"

    // The advance was bought before the rise, so $10,640 pays for costs of $13,440.
    _ = pay(call, "settlement", "TT-2", "400", "640", is_confirmed: true)
    expect numbers(admin().get("{call}/account"), "totals", "balance exchange_on_payments_usd")
      == "0.000 -2800.00"
  })
}

test "a refund's dollars are an exchange difference, and never a cost or an overrun" {
  with_server(() => {
    call = start_call("Thalia")
    _ = pay(call, "advance", "TT-1", "8000", "10000")
    _ = bill(call, "final", "F1", [line("crew", 6000)])
    columns = "refunded balance overrun_usd cost_usd exchange_on_payments_usd"

    // The 2,000 euros that are left were bought for $2,500. Half come back as $1,200.
    _ = pay(call, "refund", "TT-2", "1000", "1200")
    expect numbers(admin().get("{call}/account"), "totals", columns)
      == "1000.000 -1000.000 0.00 7500.00 50.00"

    // The rest come back as $1,400, so $7,400 has paid for costs of $7,500.
    _ = pay(call, "refund", "TT-3", "1000", "1400", is_confirmed: true)
    square = "2000.000 0.000 0.00 7500.00 -100.00"
    expect numbers(admin().get("{call}/account"), "totals", columns) == square
    expect numbers(admin().get("/agents/1/statement"), "items.0.totals", columns) == square
    expect numbers(admin().get("/balances"), "items.0.currencies.EUR", columns) == square

    _ = void(:payment, 2)
    expect numbers(admin().get("{call}/account"), "totals", columns)
      == "1000.000 -1000.000 0.00 7500.00 -150.00"
  })
}

// For an agent whose only call is the first, so that their balances have to show the same.
fn expect_balance_and_exchange(balance: Local, exchange: Usd) {
  expect balance_and_exchange() == (balance, exchange)
  expect admin().get("/balances").json_at("items.0.currencies.EUR")
    == admin().get("/port-calls/1/account").json_at("totals")
}

test "an unpaid bill doesn't change what was lost on an advance that came back" {
  with_server(() => {
    call = start_call("Thalia")
    (refunded_usd, lost) = each(("10000", Usd(0)), ("9200", Usd(800)))
    _ = pay(call, "advance", "TT-1", "8000", "10000")
    _ = pay(call, "refund", "TT-2", "8000", refunded_usd)
    expect_balance_and_exchange(0, lost)
    _ = bill(call, "late", "L1", [line("port_dues", 8000)], "0.75")
    expect_balance_and_exchange(8000, lost)
  })
}

test "a late bill gains or loses only as it's paid, and an unused advance doesn't" {
  with_server(() => {
    call = start_call("Thalia")
    _ = pay(call, "advance", "TT-1", "8000", "10000")
    _ = bill(call, "final", "F1", [line("port_dues", 8000)])
    late = bill(call, "late", "L1", [line("waste", 8000)], "0.75")
    expect late.json_at("charges.0.cost_usd") == "10666.67"
    expect_balance_and_exchange(8000, 0)
    _ = pay(call, "settlement", "TT-2", "3000", "4100")
    expect_balance_and_exchange(5000, 100)
    _ = pay(call, "settlement", "TT-3", "5000", "6600")
    expect_balance_and_exchange(0, 33.33)
    _ = pay(call, "advance", "TT-4", "8000", "10800")
    expect_balance_and_exchange(-8000, 33.33)
  })
}

test "advances are used in the order that they were entered, whatever their dates" {
  with_server(() => {
    call = helpers.start_tug_call()
    for (paid_on, usd) in [("2027-03-10", 5200), ("2027-03-01", 4800)] {
      body = """
        \{"kind":"advance","reference":"{paid_on}","paid_on":"{paid_on}","amount":4000,
         "amount_usd":{usd}}
        """
      expect admin().post("{call}/payments", body).status() == 201
    }

    _ = bill(call, "late", "L1", [line("port_dues", 4000)])
    expect_balance_and_exchange(-4000, 200)
    _ = void(:payment, 1)
    expect_balance_and_exchange(0, -200)
  })
}

test "a charge that's released takes its place by its id among those that are paid" {
  with_server(() => {
    call = helpers.start_tug_call()
    _ = pay(call, "advance", "TT-1", "4000", "5000")
    _ = bill(call, "late", "L1", [line("towage", 4000, 4)], "0.75")
    _ = bill(call, "late", "L2", [line("port_dues", 4000)])
    expect helpers.standings() == ["held no_log", "accepted 0.00 5000.00"]
    expect_balance_and_exchange(0, 0)
    _ = admin().put("{call}/log", log_of(4))
    expect_balance_and_exchange(4000, -333.33)
  })
}

test "each charge is rounded by itself, so even a call in USD can show an exchange difference" {
  with_server(() => {
    _ = helpers.start_tug_call()
    in_dollars = helpers.call_body(1, 1).replace("EUR", "USD").replace("0.8", "1")
    call = "/port-calls/{helpers.created_id(admin().post("/port-calls", in_dollars))}"
    _ = admin().put("{call}/estimate", `{"rate":1,"lines":[{"category":"waste","amount":3.01}]}`)
    lines = [`{"category":"port_dues","amount":1.005}`, `{"category":"waste","amount":2.005}`]
    _ = admin()
      .post("{call}/bills", helpers.bill_body("late", "L1", lines, "1").replace("EUR", "USD"))
    expect helpers.dollars("/charges", "cost_usd") == "1.01 2.01"
    columns = "cost_usd overrun overrun_usd exchange_on_bills_usd"
    expect numbers(admin().get("{call}/account"), "totals", columns) == "3.02 0.000 0.00 0.01"
  })
}

test "what has been voided isn't in the account" {
  with_server(() => {
    call = start_overrun_call()
    for id in [1, 2] { _ = void(:bill, id) }
    _ = void(:payment, 1)

    (account, untouched) =
      (admin().get("{call}/account"), admin().get("{start_call("Clio")}/account"))
    for part in ["has_final_account", "categories", "totals", "owner_usd", "charterer_usd"] {
      expect account.json_at(part) == untouched.json_at(part)
    }
  })
}

test "an agent's balances add up their calls, in each currency" {
  with_server(() => {
    _ = start_overrun_call()
    _ = pay(start_call("Clio"), "advance", "TT-1", "1", "1", is_confirmed: true)
    for currency in ["EUR", "GBP"] {
      _ = admin().post("/port-calls", helpers.call_body(1, 1).replace("EUR", currency))
    }

    _ = pay("/port-calls/3", "advance", "TT-1", "1000", "1250")
    _ = pay("/port-calls/3", "refund", "TT-2", "100", "120")
    _ = pay("/port-calls/4", "advance", "TT-1", "70", "90")

    (balances, columns) = (admin().get("/balances"), "balance held overrun")
    expect numbers(balances, "items.0.currencies.EUR", columns) == "-500.000 1100.000 400.000"
    expect numbers(balances, "items.0.currencies.GBP", columns) == "-70.000 0.000 0.000"
    expect numbers(balances, "items.1.currencies.EUR", columns) == "-1.000 0.000 0.000"
    expect admin().get("/balances?agent_id=2").json_at("items") == "[{balances.json_at("items.1")}]"

    first = admin().get("/agents/1/statement?limit=2")
    rest = admin().get("/agents/1/statement?after={first.text_at("next")}")
    expect first.json_at("items.1.totals.balance") == "-900.000"
    expect rest.int_at("items.size") == 1 and rest.int_at("items.0.port_call_id") == 4
  })
}

// Gives the first agent and voyage 9,300 calls in rials, each with the dearest charge that a bill
// can have. Requests could do it, but would take too long.
fn add_huge_calls() {
  with Db = test_db.of_scene() {
    db.transaction(tx => {
      tx.execute("""
        insert into port_call (voyage_id, agent_id, port, arrives_on, currency, estimate_rate)
        select 1, 1, 'Port', '2027-03-05', 'IRR', 1 from generate_series(1, 9300)
        """)

      tx.execute("""
        insert into bill (port_call_id, agent_id, kind, reference, issued_on, rate, entered_by)
        select id, 1, 'final', id::text, '2027-03-20', 0.1, 1 from port_call where currency = 'IRR'
        """)

      tx.execute("""
        insert into charge (port_call_id, bill_id, category, description, amount, jobs, hours,
          status, accepted_amount, cost_usd, charterer_usd)
        select port_call_id, id, 'crew', '', 1e12 - 1, 0, 0, 'accepted', 1e12 - 1, 1e13 - 10, 1e13 - 10
        from bill where rate = 0.1
        """)
    })
  }
}

test "a total that's too large to add up doesn't hide the others" {
  set_time_limit(5m)
  with_server(() => {
    _ = pay(start_call("Thalia"), "advance", "TT-1", "80", "100")
    _ = bill(start_call("Clio"), "final", "F1", [line("agency_fee", 800)])
    _ = admin().put("/voyages/1/terms", `{"charterer_percent":{"unless_listed":100}}`)
    add_huge_calls()

    (balances, unbilled) = (admin().get("/balances"), admin().get("/unbilled"))
    expect (balances.status(), unbilled.status()) == (200, 200)
    expect numbers(balances, "items.0.currencies", "EUR.balance IRR") == "-80.000 null"
    expect balances.json_at("items.1.currencies.EUR.balance") == "800.000"
    expect numbers(unbilled, "items", "0.lines 0.total_usd 1.total_usd") == "9300 null 500.00"
  })
}
