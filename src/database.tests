// Sends the writes that a faulty route might, straight to the database. Each test also has a write
// that's nearly the same and is saved, so a rule that refused everything wouldn't pass.
import keys
import sql
import server/db { Db }
import server/scenarios
import server/test_db
import ./helpers {
  admin, allow, bill, invoice, invoice_total, line, log_of, test_keys, timed_line, void,
  with_server,
}
import ./money
import ./terms

with scenarios, Keys, keys.KeyChecks = test_keys()

// Sends the statements in one transaction. Returns "saved", or the name of the rule that they
// broke.
fn attempt(statements: [sql.Statement]) -> Text {
  with Db = test_db.of_scene() {
    db.transaction(tx => for statement in statements { tx.execute(statement) }) catch e {
      return "{e.detail()}".words().last()?.trim_suffix(")") else ""
    }
  }

  "saved"
}

// These accept a charge in full, at the bill's rate. It's all the charterer's, or all the owner's.
fn accept_for_charterer(id: Int) -> sql.Statement {
  """
    update charge set status = 'accepted', hold = null, accepted_amount = amount,
      cost_usd = amount / 0.8, charterer_usd = amount / 0.8
    where id = {id}
    """
}

fn accept_for_owner(id: Int) -> sql.Statement {
  """
    update charge set status = 'accepted', hold = null, accepted_amount = amount,
      cost_usd = amount / 0.8, owner_usd = amount / 0.8
    where id = {id}
    """
}

fn file_log(
  call_id: Int,
  pilots: Int,
  pilot_hours: Int,
  tugs: Int,
  tug_hours: Int,
) -> sql.Statement {
  """
    insert into captains_log (port_call_id, pilot_jobs, pilot_hours, tug_jobs, tug_hours, filed_by)
    values ({call_id}, {pilots}, {pilot_hours}, {tugs}, {tug_hours}, 1)
    """
}

fn record_review(charge_id: Int, amount: Int) -> sql.Statement {
  """
    insert into review (charge_id, accepted_amount, reason, decided_by)
    values ({charge_id}, {amount}, 'Checked', 1)
    """
}

const unvetted: Str = "charges_are_vetted_2"

test "a log can't be changed without settling the charges that it no longer covers" {
  with_server(() => {
    (call, _) = (helpers.start_call("Thalia"), helpers.start_call("Clio"))
    _ = admin().put("{call}/log", log_of(4))
    _ = bill(call, "final", "F1", [timed_line("towage", 3000, 3, "5")])
    _ = bill(call, "late", "L1", [
      timed_line("towage", 800, 1, "3"),
      timed_line("pilotage", 800, 2, "3"),
    ])
    expect attempt([file_log(1, 1, 3, 4, 8)]) == unvetted
    expect attempt([file_log(1, 2, 2, 4, 8)]) == unvetted
    expect attempt([file_log(1, 2, 3, 3, 8)]) == unvetted
    expect attempt([file_log(1, 2, 3, 4, 7)]) == unvetted
    expect attempt([file_log(1, 2, 3, 3, 8), file_log(2, 9, 9, 9, 9)]) == unvetted
    expect attempt(["delete from captains_log"]) == unvetted
    expect attempt(["update charge set hours = 5.01 where id = 1"]) == unvetted
    expect attempt([file_log(1, 0, 0, 0, 0), file_log(1, 2, 3, 4, 8)]) == "saved"
  })
}

test "a held tug can't be accepted until the log covers it, or it's reviewed" {
  with_server(() => {
    call = helpers.start_call("Thalia")
    _ = bill(call, "final", "F1", [
      line("towage", 800, 5),
      line("towage", 800, 1),
      line("towage", 800),
    ])
    expect attempt([accept_for_charterer(2)]) == unvetted

    // The first charge is held, and uses up the log all the same.
    expect attempt([file_log(1, 0, 0, 5, 0), accept_for_charterer(2)]) == unvetted
    expect attempt([file_log(1, 0, 0, 6, 0), accept_for_charterer(2)]) == "saved"

    // The last names no job, so no log can cover it.
    expect attempt([accept_for_charterer(3)]) == unvetted
    reviewed: sql.Statement = "update charge set reviewed_amount = 800 where id = 3"
    expect attempt([reviewed, accept_for_charterer(3)]) == "reviewed_as_recorded"
    expect attempt([record_review(3, 800), reviewed, accept_for_charterer(3)]) == "saved"
  })
}

test "a tug that a void would have released can't be accepted because the log covers it" {
  with_server(() => {
    call = helpers.start_call("Thalia")
    _ = admin().put("{call}/log", log_of(1))
    for reference in ["L1", "L2"] { _ = bill(call, "late", reference, [line("towage", 800, 1)]) }
    _ = void(:bill, 1)
    expect attempt([accept_for_charterer(2)]) == "waits_for_a_review"
    reviewed: sql.Statement =
      "update charge set reviewed_amount = 800, was_beyond_log = false where id = 2"
    expect attempt([record_review(2, 800), reviewed, accept_for_charterer(2)]) == "saved"
  })
}

test "a corrected tug can't be left accepted beyond the log" {
  with_server(() => {
    call = helpers.start_call("Thalia")
    _ = admin().put("{call}/log", log_of(4))
    _ = bill(call, "final", "F1", [line("towage", 4000, 4)])
    _ = allow("correction", 1, 3600)
    expect attempt([file_log(1, 0, 0, 3, 0)]) == unvetted
    expect attempt([file_log(1, 0, 0, 4, 0)]) == "saved"
  })
}

test "a tug or a pilot that isn't held can't be marked as reviewed" {
  with_server(() => {
    (call, category) = (helpers.start_call("Thalia"), each("towage", "pilotage"))
    _ = admin().put("{call}/log", log_of(4))
    _ = bill(call, "final", "F1", [line(category, 800, 1)])
    if each(true, false) { _ = allow("correction", 1, 0) }
    for (is_only_corrected, outcome) in [(false, "reviewed_only_while_held"), (true, "saved")] {
      noted: sql.Statement =
        "update charge set reviewed_amount = 800, is_only_corrected = {is_only_corrected}"
      expect attempt([record_review(1, 800), noted, accept_for_charterer(1)]) == outcome
    }
  })
}

test "a first or a lower log can't leave reviewed jobs accepted beyond it" {
  with_server(() => {
    call = helpers.start_call("Thalia")
    _ = bill(call, "final", "F1", [line("towage", 4000, 4), line("pilotage", 800, 2)])
    for charge_id in [1, 2] { _ = allow("review", charge_id, 800) }
    rule = "lower_log_covers_accepted_jobs"
    expect attempt([file_log(1, 1, 3, 4, 8)]) == rule and attempt([file_log(1, 2, 3, 3, 8)]) == rule
    expect attempt([file_log(1, 2, 3, 4, 8)]) == "saved"

    // These are reviewed against that log, so only a lower one has to cover them.
    _ = bill(call, "late", "L1", [line("towage", 800, 2), line("pilotage", 800, 2)])
    for charge_id in [3, 4] { _ = allow("review", charge_id, 800) }
    for lower in [
      file_log(1, 1, 3, 4, 8),
      file_log(1, 2, 2, 4, 8),
      file_log(1, 2, 3, 3, 8),
      file_log(1, 2, 3, 4, 7),
    ] {
      expect attempt([lower]) == rule
    }

    expect attempt([file_log(1, 2, 3, 4, 8)]) == "saved"
    expect attempt([file_log(1, 3, 4, 5, 9)]) == "saved"
  })
}

test "a repeat can't be accepted without a review, even if the first was rejected" {
  with_server(() => {
    call = helpers.start_call("Thalia")
    for reference in ["L1", "L2"] { _ = bill(call, "late", reference, [line("waste", 800)]) }
    expect attempt([accept_for_owner(2)]) == unvetted
    _ = allow("correction", 1, 0)
    expect attempt([accept_for_owner(2)]) == unvetted
    expect attempt(["update charge set amount = 400 where id = 2", accept_for_owner(2)]) == "saved"
  })
}

test "a charge stands as its newest review says, or else in full" {
  with_server(() => {
    _ = bill(helpers.start_call("Thalia"), "final", "F1", [
      line("waste", 800),
      line("towage", 800, 1),
    ])
    halve: sql.Statement =
      "update charge set accepted_amount = 400, cost_usd = 500, owner_usd = 500 where id = 1"
    expect attempt([halve]) == unvetted
    expect attempt([record_review(1, 400)]) == "reviewed_as_recorded"
    note_half: sql.Statement = "update charge set reviewed_amount = 400 where id = 1"
    expect attempt([record_review(1, 400), note_half]) == unvetted
    expect attempt([record_review(1, 400), record_review(1, 800), note_half, halve])
      == "reviewed_as_recorded"
    expect attempt([record_review(1, 800), record_review(1, 400), note_half, halve]) == "saved"

    reject: sql.Statement = "update charge set status = 'rejected', hold = null where id = 2"
    note_nothing: sql.Statement = "update charge set reviewed_amount = 0 where id = 2"
    expect attempt([reject]) == unvetted
    expect attempt(["update charge set status = 'paid' where id = 2"]) == unvetted
    expect attempt([record_review(2, 0), note_nothing]) == unvetted
    expect attempt([record_review(2, 0), note_nothing, reject]) == "saved"
  })
}

test "a cost is at its own bill's rate, and is void just when that bill is" {
  with_server(() => {
    (call, _) = (helpers.start_call("Thalia"), helpers.start_call("Clio"))
    _ = bill(call, "final", "F1", [line("waste", 800)])
    _ = bill(call, "late", "L1", [line("crew", 800)], "0.64", is_confirmed: true)
    rule = "charges_follow_their_bill"
    expect attempt(["update charge set cost_usd = 1000.01, owner_usd = 1000.01 where id = 1"])
      == rule
    expect attempt(["update charge set cost_usd = 999.99, owner_usd = 999.99 where id = 1"]) == rule
    expect attempt(["update charge set bill_id = 2 where id = 1"]) == rule
    expect attempt(["update charge set port_call_id = 2 where id = 1"]) == rule
    expect attempt(["update bill set rate = 0.64 where id = 1"]) == rule
    expect attempt(["update bill set agent_id = 2 where id = 1"]) == rule

    void_bill: sql.Statement = "update bill set voided_by = 1 where id = 1"
    void_charge: sql.Statement = "update charge set status = 'void', accepted_amount = 0, cost_usd = 0, owner_usd = 0 where id = 1"
    expect attempt([void_bill]) == rule
    expect attempt([void_charge]) == rule
    expect attempt([void_bill, void_charge]) == "saved"
  })
}

fn amend_terms(percents: Str) -> sql.Statement {
  "update voyage set charterer_percent = {percents}::text::jsonb where id = 1"
}

fn move_to(voyage_id: Int) -> sql.Statement {
  "update port_call set voyage_id = {voyage_id} where id = 1"
}

fn give_owner(id: Int, cents: Int) -> sql.Statement {
  """
    update charge set owner_usd = {cents} * 0.01, charterer_usd = cost_usd - {cents} * 0.01
    where id = {id}
    """
}

test "a cost can't be left divided by any percentage but its voyage's" {
  with_server(() => {
    (call, _) = (helpers.start_call("Thalia"), helpers.start_call("Clio"))

    // The fee is $1,111.11 and is halved, and the waste is $1,000 and is the owner's.
    _ = bill(
      call,
      "final",
      "F1",
      [line("agency_fee", 1000), line("waste", 900)],
      "0.9",
      is_confirmed: true,
    )
    rule = "divided_by_the_terms"
    expect attempt([give_owner(1, 55_555)]) == rule
    expect attempt([give_owner(1, 55_557)]) == rule
    expect attempt([give_owner(2, 99_999)]) == rule
    expect attempt(["update charge set category = 'crew' where id = 1"]) == rule
    expect attempt([amend_terms(`{"unless_listed":0}`)]) == rule
    expect attempt([amend_terms(`{"agency_fee":50}`)]) == rule
    expect attempt([move_to(2)]) == "call_stays_with_its_vessel"

    quarter = amend_terms(`{"unless_listed":25,"agency_fee":50}`)
    expect attempt([quarter]) == rule
    expect attempt([quarter, give_owner(2, 75_000)]) == "saved"
  })
}

fn record_assignment(percent: Int?) -> sql.Statement {
  """
    insert into assignment (charge_id, charterer_percent, reason, assigned_by)
    values (1, {percent}::bigint, 'Agreed', 1)
    """
}

test "an assigned cost is divided as its newest assignment says" {
  with_server(() => {
    _ = bill(helpers.start_call("Thalia"), "final", "F1", [line("waste", 800)])
    (quarter, divided) = (record_assignment(25), give_owner(1, 75_000))
    noted: sql.Statement = "update charge set assigned_percent = 25"
    expect attempt([quarter]) == "assigned_as_recorded"
    expect attempt([noted, divided]) == "assigned_as_recorded"
    expect attempt([quarter, record_assignment(none), noted, divided]) == "assigned_as_recorded"
    expect attempt([quarter, noted]) == "divided_by_the_terms"
    expect attempt([quarter, noted, divided]) == "saved"
  })
}

// Has a cap take that many cents off a cost that's all the charterer's.
fn take_off(id: Int, cents: Int) -> sql.Statement {
  """
    update charge set moved_by_cap_usd = -{cents}::bigint * 0.01, owner_usd = {cents} * 0.01,
      charterer_usd = cost_usd - {cents} * 0.01
    where id = {id}
    """
}

fn amend_cap(party: Str, per: Str, limit: Str) -> sql.Statement {
  listed = "[{helpers.cap(party, "crew waste", per, limit)}]"
  "update voyage set caps = {listed}::text::jsonb where id = 1"
}

// Each charge costs $1,000 and is the charterer's. The third is on another call.
fn start_capped_calls(per: Str) {
  (a, b) = helpers.start_two_calls(100)
  _ = helpers.amend(100, [helpers.cap("charterer", "crew waste", per, "1500")])
  _ = bill(a, "final", "A", [line("waste", 800), line("crew", 800)])
  _ = bill(b, "final", "B", [line("crew", 800), line("other", 800)])
}

const off_the_cap: Str = "kept_to_the_caps"

test "a cap can't move too much, too little, or from the wrong charge" {
  with_server(() => {
    start_capped_calls("call")
    for cents in [0, 49_999, 50_001] { expect attempt([take_off(2, cents)]) == off_the_cap }
    expect attempt([take_off(1, 50_000), take_off(2, 0)]) == off_the_cap
    expect attempt([take_off(2, 50_000), take_off(3, 1)]) == off_the_cap
    expect attempt([take_off(4, 1)]) == "divided_by_the_terms"
    expect attempt(["update charge set moved_by_cap_usd = -499 where id = 2"])
      == "divided_by_the_terms"
    expect attempt([take_off(2, 50_000), take_off(3, 0)]) == "saved"
  })
}

test "a cap can't be changed without dividing its charges again" {
  with_server(() => {
    start_capped_calls("call")
    expect attempt(["update voyage set caps = '[]'"]) == "divided_by_the_terms"
    expect attempt([amend_cap("charterer", "call", "1499.99")]) == off_the_cap
    expect attempt([amend_cap("charterer", "voyage", "1500")]) == off_the_cap
    expect attempt([amend_cap("owner", "call", "1500")]) == off_the_cap
    expect attempt([amend_cap("owner", "call", "0"), take_off(2, 0)]) == "saved"
    expect attempt(
      [amend_cap("charterer", "voyage", "0")] + [1, 2, 3].map(id => take_off(id, 100_000))
    ) == "saved"
  })
}

test "room can't be freed without giving it to the charges on other calls" {
  with_server(() => {
    start_capped_calls("voyage")
    freeing: List<sql.Statement> = if each(true, false) {
      [record_assignment(100), "update charge set assigned_percent = 100 where id = 1"]
    } else {
      [
        record_review(1, 0),
        """
          update charge set status = 'rejected', reviewed_amount = 0, accepted_amount = 0,
            cost_usd = 0, charterer_usd = 0
          where id = 1
          """,
      ]
    }

    expect attempt(freeing) == off_the_cap
    expect attempt(freeing + [take_off(2, 0)]) == off_the_cap
    expect attempt(freeing + [take_off(2, 0), take_off(3, 50_000)]) == "saved"
  })
}

test "a call can't be moved without dividing its costs by the new voyage's terms" {
  with_server(() => {
    _ = bill(helpers.start_call("Thalia"), "final", "F1", [line("waste", 800)])
    moved = move_to(helpers.add_voyage("Half", 50))
    expect attempt([moved]) == "divided_by_the_terms"
    expect attempt([moved, give_owner(1, 50_000)]) == "saved"

    capped =
      move_to(helpers.add_voyage("Capped", 100, [helpers.cap("charterer", "waste", "call", "600")]))
    expect attempt([capped, give_owner(1, 0)]) == off_the_cap
    expect attempt([capped, take_off(1, 40_000)]) == "saved"
  })
}

test "a call can't be moved without giving up its room on one voyage, and taking it on the other" {
  with_server(() => {
    start_capped_calls("voyage")
    away = move_to(helpers.add_voyage("Uncapped", 100))
    expect attempt([away, take_off(3, 0)]) == "divided_by_the_terms"
    expect attempt([away, take_off(2, 0)]) == off_the_cap
    expect attempt([away, take_off(2, 0), take_off(3, 0)]) == "saved"

    expect attempt([move_to(1)]) == off_the_cap
    expect attempt([move_to(1), take_off(2, 50_000)]) == off_the_cap
    expect attempt([move_to(1), take_off(2, 50_000), take_off(3, 100_000)]) == "saved"
  })
}

test "nothing stays moved of a charge that's assigned, or has no cost" {
  with_server(() => {
    start_capped_calls("call")
    _ = helpers.assign(2, "100")
    expect attempt([take_off(2, 50_000)]) == "divided_by_the_terms"
    _ = allow("correction", 2, 0)
    expect attempt(["update charge set moved_by_cap_usd = -500 where id = 2"])
      == "moves_part_of_the_cost"
    expect attempt([take_off(2, 0)]) == "saved"
  })
}

test "the database and the server round alike, whatever the amount, rate and percentage" (
  amount: money.PositiveAmount,
  rate: money.Rate,
  percent: terms.Percent,
) {
  with_server(() => {
    waste = "\{\"category\":\"waste\",\"amount\":{amount}}"
    expect bill(helpers.start_call("Thalia"), "final", "F1", [waste], "{rate}", is_confirmed: true)
        .status()
      == 201
    amendment = "\{\"charterer_percent\":\{\"unless_listed\":{percent}}}"
    expect admin().put("/voyages/1/terms", amendment).status() == 204
  })
}

test "half a cent is rounded alike, in a conversion and in a division" {
  with_server(() => {
    fee = `{"category":"agency_fee","amount":0.004}`
    expect bill(helpers.start_call("Thalia"), "final", "F1", [fee]).status() == 201
    expect helpers.standings() == ["accepted 0.01 0.00"]
  })
}

// The charterer has been invoiced $1,000 for the first charge, and owes $500 for the second.
fn start_invoiced_call() {
  call = helpers.start_call("Thalia")
  _ = bill(call, "final", "F1", [line("agency_fee", 1600)])
  expect invoice().status() == 201
  _ = bill(call, "late", "L1", [line("agency_fee", 800)])
  scenarios.wait(1s)
}

fn add_invoice_line(invoice_id: Int, charge_id: Int, usd: Int) -> sql.Statement {
  "insert into invoice_line values ({invoice_id}, {charge_id}, {usd})"
}

fn note_invoiced(charge_id: Int, usd: Int) -> sql.Statement {
  "update charge set invoiced_usd = {usd} where id = {charge_id}"
}

test "an invoice can't be changed, added to or deleted, even if the sums still agree" {
  with_server(() => {
    start_invoiced_call()
    _ = helpers.start_voyage("Clio")
    expect attempt(["update invoice set total_usd = 999"]) == "invoice_is_final"
    expect attempt(["update invoice set voyage_id = 2"]) == "invoice_is_final"
    expect attempt(["update invoice_line set amount_usd = amount_usd"]) == "invoice_line_is_final"
    expect attempt([add_invoice_line(1, 2, 500), note_invoiced(2, 500)])
      == "line_comes_with_its_invoice"
    expect attempt(["update voyage set charterer_id = 2 where id = 1"])
      == "voyage_keeps_its_charterer"

    // With its bill void, the charge would be right to have nothing invoiced.
    _ = void(:bill, 1)
    remove_lines: sql.Statement = "delete from invoice_line"
    expect attempt([remove_lines, note_invoiced(1, 0)]) == "invoice_line_is_kept"
    expect attempt([remove_lines, note_invoiced(1, 0), "delete from invoice"]) == "invoice_is_kept"
    expect attempt(["truncate invoice cascade"]) != "saved"
    expect admin().get("/invoices/1/lines").json_at("items.0.amount_usd") == "1000.00"
  })
}

fn add_invoice(usd: Int) -> sql.Statement {
  "insert into invoice (id, voyage_id, total_usd, issued_by) values (2, 1, {usd}, 1)"
}

test "a new invoice can't bill a cost again, or bill more or less of one than is due" {
  with_server(() => {
    start_invoiced_call()
    rule = "invoiced_up_to_the_share"
    expect attempt([add_invoice(1000), add_invoice_line(2, 1, 1000), note_invoiced(1, 2000)])
      == rule
    for (usd, outcome) in [(499, rule), (501, rule), (500, "saved")] {
      expect attempt([add_invoice(usd), add_invoice_line(2, 2, usd), note_invoiced(2, usd)])
        == outcome
    }
  })
}

// A later rule would refuse most of these too, so this asks which one did.
test "the sums in a charge and in an invoice have to agree" {
  with_server(() => {
    start_invoiced_call()
    expect attempt(["update charge set charterer_usd = 0 where id = 2"]) == "divided_exactly"
    expect attempt(["update charge set status = 'held' where id = 2"]) == "only_accepted_costs"
    expect attempt(["update charge set owner_usd = 0.01 where id = 1"]) == "divided_exactly"
    expect attempt([note_invoiced(1, 0)]) == "invoiced_as_recorded"
    expect attempt([note_invoiced(2, 500)]) == "invoiced_as_recorded"
    expect attempt([add_invoice(500), add_invoice_line(2, 2, 500)]) == "invoiced_as_recorded"
    expect attempt([add_invoice(501), add_invoice_line(2, 2, 500), note_invoiced(2, 500)])
      == "invoice_adds_up"
    expect attempt([add_invoice(5)]) == "invoice_adds_up"
    expect attempt(["update charge set description = 'Fee' where id = 1"]) == "saved"
  })
}

fn owe_credit(voyage_id: Int, usd: Int) -> sql.Statement {
  "insert into credit_due (voyage_id, charge_id, amount_usd) values ({voyage_id}, 1, {usd})"
}

fn forget_credits() -> sql.Statement { "delete from credit_due" }

test "a call can't be moved without leaving what was invoiced as a credit on its old voyage" {
  with_server(() => {
    start_invoiced_call()
    (moved, cleared) = (move_to(helpers.add_voyage("Next", 50)), note_invoiced(1, 0))
    rule = "invoiced_as_recorded"
    expect attempt([cleared, owe_credit(1, 1000)]) == rule
    expect attempt([moved]) == rule and attempt([moved, cleared]) == rule
    expect attempt([moved, owe_credit(1, 1000)]) == rule
    expect attempt([moved, cleared, owe_credit(1, 999)]) == rule
    expect attempt([moved, cleared, owe_credit(2, 1000)]) == rule
    expect attempt([moved, cleared, owe_credit(1, 1000)]) == "saved"

    expect attempt([forget_credits()]) == rule
    expect attempt(["update credit_due set charge_id = 2"]) == rule
    expect attempt([owe_credit(2, 1)]) == rule and attempt([move_to(1)]) == rule
    expect attempt([move_to(1), forget_credits(), note_invoiced(1, 1000)]) == "saved"
  })
}

test "the voyage that a call has left is credited in full, and can't be billed for it" {
  with_server(() => {
    start_invoiced_call()
    moved = move_to(helpers.add_voyage("Next", 50))
    expect attempt([moved, note_invoiced(1, 0), owe_credit(1, 1000)]) == "saved"
    expect attempt([add_invoice(500), add_invoice_line(2, 2, 500), note_invoiced(2, 500)])
      == "invoiced_as_recorded"
    expect attempt([add_invoice(-1000), add_invoice_line(2, 1, -1000)]) == "invoiced_as_recorded"
    rest: sql.Statement = "update credit_due set amount_usd = 1"
    expect attempt([add_invoice(-999), add_invoice_line(2, 1, -999), rest])
      == "invoiced_up_to_the_share"

    expect helpers.unbilled() == "-1000" and invoice_total() == "-1000.00"
    expect helpers.unbilled() == ""
    expect helpers.dollars("/voyages/2/unbilled", "amount_usd") == "1000 500"
  })
}
