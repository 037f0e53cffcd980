// An agent's final account for a call, and the late bills that stray in before or after it.
import error
import json { Json }
import sql { Row }
import time { Date }
import server/db { Page, Tx }
import server/http { Created }
import server/row
import server/row_ids { Id }
import server/verbs { Verbs }
import ./access { Bills, Identity, Office }
import ./captains_log { Hours, Jobs }
import ./charges { Charge }
import ./inputs { Name, Note, Paging, Voiding }
import ./money { Amount, Currency, Local, PositiveAmount, Rate }
import ./port_calls
import ./settlement
import ./terms { Category }

pub fn add_routes(edit router: http.Router<Identity>) {
  router.query("GET /port-calls/:id/bills", list_bills)
  router.change("POST /port-calls/:id/bills", add_bill)
  router.query("GET /bills/:id", show_bill)
  router.change("POST /bills/:id/void", void_bill)
}

type Kind = final | late
Kind is Json
Kind is Row

data Bill is Json, Row {
  id: Id<Bills>,
  port_call_id: Int,
  kind: Kind,
  reference: Text,
  issued_on: Date,
  rate: Rate,
  entered_by: Int,
  voided_by: Int?,
  void_reason: Text?,
}

fn list_bills(office: Office, edit tx: Tx, id: Int, paging: Paging) -> Page<Bill> {
  _ = port_calls.find_for_office(office, edit tx, id)
  tx.page<Bill>(access.bills(office).where("port_call_id = {id}"), "id", paging.page())
}

data Itemized is Json { bill: Bill, charges: List<Charge> }

fn show_bill(office: Office, edit tx: Tx, id: Int) -> Itemized {
  Itemized {
    bill: error.found(tx.find<Bill>(access.bills(office), id)),
    charges: tx.all<Charge>(
      "select * from {access.charges(office)} where bill_id = {id} order by id"
    ),
  }
}

data Line is Json, Row {
  category: Category,
  amount: PositiveAmount,
  jobs: Jobs = 0,
  hours: Hours = 0,
  description: Note = "",
}

// Jobs in any other category would never be checked against the log. Older lines may have them.
type NewLine = Line
  where it.jobs == 0 or captains_log.is_logged(it.category),
    "can only have jobs if it's towage or pilotage"

type Lines = List<NewLine> where 1 <= it.size <= inputs.max_lines

data NewBill is Json {
  kind: Kind,
  reference: Name,
  issued_on: Date,
  currency: Currency,
  rate: Rate,
  rate_confirmed: Bool = false,
  lines: Lines,
}

data NewCharge is Row { port_call_id: Int, bill_id: Int, line: Line }

fn add_bill(office: Office, edit tx: Tx, id: Int, new: NewBill) -> Created<Itemized> {
  call = port_calls.find_for_office(office, edit tx, id)
  if new.currency != call.currency { fail inputs.invalid("currency", "isn't the call's currency") }
  inputs.check_rate(call.currency, new.rate, "rate")
  if not new.rate_confirmed {
    inputs.check_is_usual(new.rate.units, port_calls.estimate_rate(office, edit tx, id).units)
  }

  check_room(office, edit tx, id, new.lines)
  bill_id = tx.execute_one<Int>("""
    insert into {access.bills(office)}
      (port_call_id, agent_id, kind, reference, issued_on, rate, entered_by)
    values ({id}, {call.agent_id}, {new.kind}, {new.reference}, {new.issued_on}, {new.rate},
      {office.id.account_id})
    on conflict do nothing returning id
    """)
    else fail error.conflict(
      "The agent's bill with that reference, or the call's final account, is already entered.",
      code: "duplicate_bill",
    )

  added = new.lines.map(line => NewCharge { port_call_id: id, bill_id, line })
  _ = tx.insert_all(access.charges(office), added)
  settlement.settle(edit tx, id, :bill_entered)
  Created(show_bill(office, edit tx, bill_id))
}

// All of a call's charges are settled together, and their total has to be an Amount.
const max_charges = 2000

data Billed is Row { charges: Int, total: Local }

fn check_room(office: Office, edit tx: Tx, port_call_id: Int, lines: Lines) {
  billed = row.required(tx.one<Billed>("""
    select count(*) as charges, coalesce(sum(amount), 0) as total from {access.charges(office)}
    where port_call_id = {port_call_id} and status <> 'void'
    """))

  total = billed.total + lines.sum(line => line.amount)
  if billed.charges + lines.size > max_charges or Amount.of(total) is none {
    fail error.conflict(
      "A call has room for {max_charges} charges, which total less than a trillion.",
      code: "call_full",
    )
  }
}

// A bill that was entered wrongly stays on the list, but no longer counts, and can be entered
// again.
fn void_bill(office: Office, edit tx: Tx, id: Int, voiding: Voiding) {
  bill = error.found(tx.find<Bill>(access.bills(office), id))
  if bill.voided_by is not none { fail inputs.already_void() }
  tx.must_change("""
    update {access.bills(office)}
    set voided_by = {office.id.account_id}, void_reason = {voiding.reason}
    where id = {id}
    """)

  tx.must_change("""
    update {access.charges(office)}
    set status = 'void', hold = null, accepted_amount = 0, cost_usd = 0, owner_usd = 0,
      charterer_usd = 0, moved_by_cap_usd = 0
    where bill_id = {id}
    """)

  settlement.settle(edit tx, bill.port_call_id, :bill_voided)
}
