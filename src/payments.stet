// Money that has passed between the owner and a call's agent. The service records it, and doesn't
// move it.
import error
import json { Json }
import sql { Row }
import time { Date }
import server/db { Page, Tx }
import server/http { Created }
import server/row_ids { Id }
import server/verbs { Verbs }
import ./access { Identity, Office, Payments }
import ./inputs { Name, Paging, Voiding }
import ./money { Cost, Local, PositiveAmount, Usd }
import ./port_calls

pub fn add_routes(edit router: http.Router<Identity>) {
  router.query("GET /port-calls/:id/payments", list_payments)
  router.change("POST /port-calls/:id/payments", add_payment)
  router.change("POST /payments/:id/void", void_payment)
}

// An advance and a settlement go to the agent, and a refund comes back.
type Kind = advance | settlement | refund
Kind is Json
Kind is Row

data Payment is Json, Row {
  id: Id<Payments>,
  kind: Kind,
  reference: Text,
  paid_on: Date,
  amount: Local,
  amount_usd: Usd,
  entered_by: Int,
  voided_by: Int?,
  void_reason: Text?,
}

fn list_payments(office: Office, edit tx: Tx, id: Int, paging: Paging) -> Page<Payment> {
  _ = port_calls.find_for_office(office, edit tx, id)
  tx.page<Payment>(access.payments(office).where("port_call_id = {id}"), "id", paging.page())
}

// It has both amounts as the bank gave them, since a rate would only come near to those.
data NewPayment is Json {
  kind: Kind,
  reference: Name,
  paid_on: Date,
  amount: PositiveAmount,
  amount_usd: Cost,
  rate_confirmed: Bool = false,
}

fn add_payment(office: Office, edit tx: Tx, id: Int, new: NewPayment) -> Created<Payment> {
  call = port_calls.find_for_office(office, edit tx, id)
  if call.currency == "USD" and new.amount_usd != money.to_usd(new.amount, 1) {
    fail inputs.invalid("amount_usd", "must equal the amount for a call in USD")
  }

  if not new.rate_confirmed {
    worth = money.to_usd(new.amount, port_calls.estimate_rate(office, edit tx, id))
    inputs.check_is_usual(new.amount_usd.units, worth.units)
  }

  added = tx.execute_one<Payment>("""
    insert into {access.payments(office)}
      (port_call_id, kind, reference, paid_on, amount, amount_usd, entered_by)
    values ({id}, {new.kind}, {new.reference}, {new.paid_on}, {new.amount}, {new.amount_usd},
      {office.id.account_id})
    on conflict do nothing returning *
    """)
  Created(added else fail error.conflict("The call has that payment.", code: "duplicate_payment"))
}

// A payment that was entered wrongly stays on the list, but no longer counts.
fn void_payment(office: Office, edit tx: Tx, id: Int, voiding: Voiding) {
  payment = error.found(tx.find<Payment>(access.payments(office), id))
  if payment.voided_by is not none { fail inputs.already_void() }
  tx.must_change("""
    update {access.payments(office)}
    set voided_by = {office.id.account_id}, void_reason = {voiding.reason}
    where id = {id}
    """)
}
