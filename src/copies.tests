// Bills, payments and receipts that an older build let in twice, under references that now count as
// the same.
import keys
import sql
import tasks
import server/scenarios
import ./database { Build }
import ./helpers { admin, bill, line, outcome, pay, test_keys, void }
import ./old_builds { old_calls }

with scenarios, Keys, keys.KeyChecks = test_keys()

// Enters each row of the table `copy` as an advance, a bill and a receipt, with that row's id.
const entries: Sql = """
  insert into payment (port_call_id, kind, reference, paid_on, amount, amount_usd, entered_by)
    select call_id, 'advance', reference, '2027-03-01', 8000, 10000, 1 from copy order by id;
  insert into receipt (port_call_id, category, supplier, reference, amount)
    select call_id, 'towage', 'Harbor Services', reference, 800 from copy order by id;
  insert into bill (port_call_id, agent_id, kind, reference, issued_on, rate, entered_by)
    select bill_call_id, (select agent_id from port_call where id = bill_call_id), 'late', reference,
      '2027-03-20', 0.8, 1
    from copy order by id;
  insert into charge (port_call_id, bill_id, category, description, amount, jobs, hours, hold)
    select port_call_id, id, 'towage', '', 800, 1, 0, 'no_log' from bill order by id;
  drop table copy
  """

// The last build whose key for names missed the rarer dashes and invisible characters.
const last_with_old_key = Build.with_moves

// Starts the server on what that build saved. `copies` creates the table `copy`.
fn upgrade(build: Build, copies: Sql, scene: fn()) {
  old_builds.upgrade(build, [old_calls, copies, entries], scene)
}

const with_en_dash: Sql = """
  create table copy (id, call_id, bill_call_id, reference) as
    values (1, 1, 1, 'TT-1'), (2, 1, 2, 'TT\u{2013}1')
  """

const with_hyphen_bullet: Sql = """
  create table copy (id, call_id, bill_call_id, reference) as
    values (1, 1, 1, 'TT-1'), (2, 1, 2, 'TT\u{2043}1')
  """

fn advanced() -> Text {
  admin().get("/port-calls/1/account").json_at("totals.advanced")
}

test "voiding the first of two stored copies doesn't let a third in, and voiding both does" {
  (build, copies) = each((Build.first, with_en_dash), (last_with_old_key, with_hyphen_bullet))
  upgrade(build, copies, () => {
    expect advanced() == "16000.000" and helpers.standings() == ["held no_log", "held no_log"]
    for (id, outcomes) in [
      (1, ["409 duplicate_payment", "409 duplicate_bill"]),
      (2, ["201", "201"]),
    ] {
      for entry in [Entry.payment, :bill] { undo(entry, id) }
      expect outcome(pay("/port-calls/1", "advance", "TT-1", "8000", "10000")) == outcomes[0]
      expect outcome(bill("/port-calls/1", "late", "TT-1", [line("waste", 1000)])) == outcomes[1]
      expect advanced() == "8000.000"
    }
  })
}

type Entry = payment | bill | receipt

fn enter(entry: Entry, reference: Str, call: Str = "/port-calls/1") -> Int {
  reply = match entry {
    :payment => pay(call, "advance", reference, "8000", "10000")
    :bill => bill(call, "late", reference, [line("waste", 800)])
    :receipt => helpers.receipt(call, "towage", reference, 800)
  }

  reply.status()
}

fn undo(entry: Entry, id: Int) {
  reply = match entry {
    :payment => void(:payment, id)
    :bill => void(:bill, id)
    :receipt => admin().delete("/receipts/{id}")
  }

  expect reply.status() == 204
}

// The last three are copies of A-1. They come after copies of another reference, and of the same
// one at another agent's call.
const three_copies: Sql = """
  create table copy (id, call_id, bill_call_id, reference) as
    values (1, 1, 1, 'B-1'), (2, 1, 1, 'B\u{2043}1'), (3, 3, 3, 'A-1'), (4, 3, 3, 'A\u{2043}1'),
      (5, 1, 1, 'A\u{2043}1'), (6, 1, 2, 'A-1'), (7, 1, 1, 'a-\u{34f}1')
  """

test "another copy is refused just while any stands, in whatever order they're undone" {
  set_time_limit(5m)
  upgrade(each(Build.first, last_with_old_key), three_copies, () => {
    order = each([5, 6, 7], [5, 7, 6], [6, 5, 7], [6, 7, 5], [7, 5, 6], [7, 6, 5])
    for entry in Entry.all {
      for id in order {
        expect enter(entry, "A\u{2013}1") == 409
        undo(entry, id)
      }

      expect enter(entry, "A\u{2013}1") == 201 and enter(entry, "A\u{2014}1") == 409
      for id in [1, 3] { undo(entry, id) }
      expect enter(entry, "B-1") == 409 and enter(entry, "A-1", "/port-calls/3") == 409
    }
  })
}

test "no copy gets in while two of three are undone at the same time" {
  set_time_limit(5m)
  upgrade(last_with_old_key, three_copies, () => {
    entry = each(Entry.all)
    _ = simulate(only: [], () => tasks.map_index(3, i => {
      if i == 2 { expect enter(entry, "A\u{2013}1") == 409 } else { undo(entry, 5 + i) }
    }))

    expect enter(entry, "A\u{2013}1") == 409
  })
}

const thousands_of_copies: Sql = """
  create table copy (id, call_id, bill_call_id, reference) as
    select n, 1, 1, 'A' || (array['-', '\u{2013}'])[1 + n % 2] || (n + 1) / 2
    from generate_series(1, 8000) n
  """

test "thousands of stored copies don't stop an upgrade" {
  set_time_limit(5m)
  upgrade(Build.first, thousands_of_copies, () => {
    expect advanced() == "64000000.000"
    undo(:payment, 7999)
    expect enter(:payment, "A-4000") == 409
  })
}
