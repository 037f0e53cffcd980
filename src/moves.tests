import keys
import sql
import tasks
import server/scenarios
import ./helpers {
  add_voyage, admin, amend, assign, bill, cap, created_id, dollars, invoice, invoice_total, line,
  move, numbers, outcome, parts, standings, test_keys, unbilled, void, with_server,
}
import ./old_builds { builds_before, old_bill, old_calls, upgrade }

with scenarios, Keys, keys.KeyChecks = test_keys()

const v = 1
const w = 2
const a: Str = "/port-calls/1"

// The charterer bears everything on V, and half on W. A is on V, and costs $5,000 and $1,000.
fn start_on_v(caps_of_w: List<Text> = []) {
  expect helpers.start_call("Thalia") == a and amend(100).status() == 204
  expect add_voyage("W", 50, caps_of_w) == w
  _ = admin().put("{a}/estimate", `{"rate":0.8,"lines":[{"category":"port_dues","amount":4000}]}`)
  _ = helpers.pay(a, "advance", "TT-1", "4000", "5000")
  _ = bill(a, "final", "F1", [line("port_dues", 4000), line("waste", 800)])
  expect parts() == "5000 1000"
}

// Opens a call with one charge of $5,000, and returns its path.
fn add_dues_call(voyage_id: Int) -> Text {
  call = "/port-calls/{created_id(admin().post("/port-calls", helpers.call_body(voyage_id, 1)))}"
  _ = bill(call, "final", call, [line("port_dues", 4000)])
  call
}

// What's shown at these paths, which have spaces between them.
fn shown(paths: Str) -> List<Text> { paths.words().map(path => admin().get(path).body) }

fn all_that_moves() -> List<Text> { shown("/port-calls /charges /unbilled {a}/account") }

test "a moved call is listed, divided and invoiced under its new voyage" {
  with_server(() => {
    start_on_v()
    balances = shown("/balances /agents/1/statement")
    moved = helpers.add_accountant("eleni").put("{a}/voyage", `{"voyage_id":2}`)
    expect moved.status() == 200 and moved.body == admin().get(a).body
    expect moved.int_at("id") == 1 and moved.int_at("voyage_id") == w
    expect parts() == "2500 500" and unbilled(v) == ""
    expect admin().get("/unbilled").json_at("items")
      == `[{"voyage_id":2,"charterer_id":2,"lines":2,"total_usd":3000.00}]`

    expect admin().get("/port-calls?voyage_id={w}").json_at("items") == "[{moved.body}]"
    expect admin().get("/port-calls?voyage_id={v}").json_at("items") == "[]"
    expect numbers(admin().get("{a}/account"), "totals", "balance overrun") == "800.000 800.000"
    expect shown("/balances /agents/1/statement") == balances
    expect invoice_total(w) == "3000.00" and invoice_total(v) == "nothing_to_bill"
  })
}

test "a call can be moved back, and naming its own voyage changes nothing" {
  with_server(() => {
    start_on_v()
    before = all_that_moves()
    expect move(a, w).status() == 200 and move(a, v).status() == 200
    expect parts() == "5000 1000" and unbilled(v) == "5000 1000" and unbilled(w) == ""
    again = move(a, v)
    expect again.status() == 200 and again.body == admin().get(a).body
    expect all_that_moves() == before

    expect invoice_total(v) == "6000.00" and move(a, v).status() == 200 and unbilled(v) == ""
  })
}

test "a moved call comes under its new voyage's cap" {
  with_server(() => {
    start_on_v([cap("charterer", "port_dues", "call", "2000")])
    _ = move(a, w)
    expect parts() == "2000 500" and dollars("/charges", "moved_by_cap_usd") == "-500 0"
    expect numbers(admin().get("{a}/account"), "caps.0", "limit_usd used_usd left_usd")
      == "2000.00 2000.00 0.00"
  })
}

test "a moved call gives up its room on one voyage, and takes it from later charges on the other" {
  with_server(() => {
    start_on_v([cap("charterer", "port_dues", "voyage", "3000")])
    _ = amend(100, [cap("charterer", "port_dues", "voyage", "6000")])
    for voyage_id in [v, w] { _ = add_dues_call(voyage_id) }
    expect parts() == "5000 1000 1000 2500"
    expect move(a, w).status() == 200 and parts() == "2500 500 5000 500"
    expect move(a, v).status() == 200 and parts() == "5000 1000 1000 2500"
  })
}

test "an assigned charge keeps its assignment through a move" {
  with_server(() => {
    start_on_v()
    _ = assign(2, "25")
    expect move(a, w).status() == 200 and parts() == "2500 250"
    expect admin().get("/charges/2").json_at("assigned_percent") == "25.00"
    expect admin().get("/charges/2/assignments").int_at("items.size") == 1
  })
}

test "a held charge stays held through a move, and is divided by the new terms once it's released" {
  with_server(() => {
    start_on_v()
    _ = bill(a, "late", "L1", [line("towage", 1600, 2)])
    expect move(a, w).status() == 200 and standings()[2] == "held no_log"
    expect parts() == "2500 500 0" and dollars("/charges", "owner_usd") == "2500 500 0"
    expect helpers.add_captain("maria", 1).put("{a}/log", helpers.log_of(2)).status() == 204
    expect standings()[2] == "accepted 1000.00 1000.00"
  })
}

test "a moved call keeps its records" {
  with_server(() => {
    start_on_v()
    _ = admin().put("{a}/log", helpers.log_of(1))
    _ = bill(a, "late", "L1", [line("towage", 1600, 2)])
    _ = helpers.allow("review", 3, 800)
    _ = helpers.receipt(a, "waste", "R1", 800)
    paths = "{a}/estimate {a}/log {a}/bills {a}/receipts {a}/payments /charges/3/reviews /balances"
    before = shown(paths)
    expect move(a, w).status() == 200 and parts() == "2500 500 500"
    expect shown(paths) == before
  })
}

test "a refused move changes nothing" {
  with_server(() => {
    start_on_v()
    (other, before) = (helpers.start_voyage("Clio"), all_that_moves())
    expect outcome(move(a, other)) == "409 other_vessel"
    for refusal in [move(a, 9), admin().put("{a}/voyage", `{}`)] {
      expect refusal.status() == 400 and refusal.text_at("field") == "voyage_id"
    }

    expect move("/port-calls/9", w).status() == 404
    expect helpers.add_captain("maria", 1).put("{a}/voyage", `{"voyage_id":2}`).status() == 403
    expect admin().get(a).int_at("voyage_id") == v and parts() == "5000 1000"
    expect all_that_moves() == before
  })
}

// ## A call that has been invoiced

test "the old voyage is credited all that it was invoiced, and the new one is billed its whole part" {
  with_server(() => {
    start_on_v()
    expect invoice_total(v) == "6000.00"
    issued = shown("/voyages/{v}/invoices /invoices/1/lines")
    expect move(a, w).status() == 200 and shown("/voyages/{v}/invoices /invoices/1/lines") == issued
    expect unbilled(v) == "-5000 -1000" and unbilled(w) == "2500 500"
    expect dollars("/unbilled", "total_usd") == "-6000 3000"
    expect dollars("/charges", "invoiced_usd") == "0 0"

    for voyage_id in each([v, w], [w, v]) {
      expect invoice_total(voyage_id) == if voyage_id == v { "-6000.00" } else { "3000.00" }
    }

    expect dollars("/unbilled", "total_usd") == ""
      and dollars("/charges", "invoiced_usd") == "2500 500"
  })
}

test "a call that comes back is billed again only if it was credited" {
  with_server(() => {
    start_on_v()
    expect invoice_total(v) == "6000.00"
      and move(a, w).status() == 200
      and invoice_total(w) == "3000.00"
    is_credited = each(false, true)
    if is_credited { expect invoice_total(v) == "-6000.00" }
    expect move(a, v).status() == 200 and unbilled(w) == "-2500 -500"
    expect unbilled(v) == if is_credited { "5000 1000" } else { "" }
  })
}

test "a credit stays with the voyage that was invoiced, even for a void bill or after another move" {
  with_server(() => {
    start_on_v()
    expect invoice_total(v) == "6000.00"
    _ = void(:bill, 1)
    _ = bill(a, "final", "F1", [line("port_dues", 3200)])
    expect move(a, w).status() == 200 and invoice_total(w) == "2000.00"
    third = add_voyage("X", 25)
    expect move(a, third).status() == 200
    _ = add_dues_call(v)
    expect [v, w, third].map(id => unbilled(id)) == ["-5000 -1000 5000", "-2000", "1000"]
    expect [v, w, third].map(id => invoice_total(id)) == ["-1000.00", "-2000.00", "1000.00"]
  })
}

test "a call that was invoiced before there were moves is credited too" {
  set_time_limit(5m)
  saved: Sql = """
    insert into voyage (vessel_id, charterer_id, reference, charterer_percent)
      values (1, 1, 'W', '\{"unless_listed":50}');
    with issued as (insert into invoice (voyage_id, total_usd, issued_by) values (1, 1000, 1)),
      line as (insert into invoice_line values (1, 1, 1000))
    insert into charge (port_call_id, bill_id, category, description, amount, jobs, hours, status,
        accepted_amount, cost_usd, charterer_usd, invoiced_usd)
      values (1, 1, 'crew', '', 800, 0, 0, 'accepted', 800, 1000, 1000, 1000)
    """

  upgrade(each(builds_before(:with_moves)), [old_calls, old_bill, saved], () => {
    expect unbilled(v) == "" and move(a, w).status() == 200
    expect invoice_total(v) == "-1000.00" and invoice_total(w) == "500.00"
  })
}

// ## Races and failures

// Invoices what's left, and returns all that each voyage has been invoiced.
fn billed_in_the_end() -> List<Int> {
  [v, w].map(id => {
    _ = invoice(id)
    totals = dollars("/voyages/{id}/invoices", "total_usd")
    totals.words().list().sum(total => total.to_int() else panic("these are whole dollars"))
  })
}

test "whatever races a move, each charterer is billed their own part once" {
  set_time_limit(5m)
  with_server(() => {
    start_on_v()
    _ = invoice(v)
    _ = helpers.allow("correction", 1, 3200)
    (change, status, expected) =
      each(("invoice", 201, 2500), ("bill", 201, 2750), ("amend", 204, 500), ("move", 200, 2500))

    statuses = simulate(only: [], () => tasks.map_index(2, i => {
      if i == 0 { return move(a, w).status() }
      reply = match change {
        "invoice" => invoice(v)
        "bill" => bill(a, "late", "L1", [line("crew", 400)])
        "amend" => admin().put("/voyages/{w}/terms", `{"charterer_percent":{"unless_listed":10}}`)
        else => move(a, w)
      }

      reply.status()
    }))

    expect statuses == [200, status] and billed_in_the_end() == [0, expected]
  })
}

test "when two calls change places at once, each voyage's cap is kept" {
  set_time_limit(5m)
  with_server(() => {
    start_on_v([cap("charterer", "port_dues", "voyage", "2000")])
    _ = amend(100, [cap("charterer", "port_dues", "voyage", "4000")])
    moves = [(a, w), (add_dues_call(w), v)]
    expect [v, w].map(id => invoice_total(id)) == ["5000.00", "2000.00"]
    statuses = simulate(only: [], () => tasks.map(moves, ((call, to)) => move(call, to).status()))
    expect statuses == [200, 200] and parts() == "2000 500 4000"
    expect billed_in_the_end() == [4000, 2500]
  })
}

test "a call is moved whole or not at all, whatever fails" {
  set_time_limit(5m)
  with_server(() => {
    start_on_v()
    _ = invoice(v)
    reply = simulate(() => move(a, w))
    is_moved = admin().get(a).int_at("voyage_id") == w
    if reply.end is :status(200) { expect is_moved }
    expect billed_in_the_end() == if is_moved { [0, 3000] } else { [6000, 0] }
  })
}
