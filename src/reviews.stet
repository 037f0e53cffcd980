// An accountant's decision on a charge: to accept all of it, a part, or nothing.
// standing.stet says what that does to it.
import error
import json { Json }
import sql { Row }
import server/db { Page, Tx }
import server/http
import server/verbs { Verbs }
import ./access { Identity, Office }
import ./charges { Charge }
import ./inputs { Paging, Reason }
import ./money { Amount }
import ./settlement

// A review and a correction have separate routes, so that someone who's working from a stale list
// of held charges can't overrule a colleague without knowing it.
pub fn add_routes(edit router: http.Router<Identity>) {
  router.query("GET /charges/:id/reviews", list_reviews)
  router.change("POST /charges/:id/review", review)
  router.change("POST /charges/:id/correction", correct)
}

data Review is Json, Row {
  id: Int,
  accepted_amount: Amount,
  reason: Text,
  decided_by: Int,
  decided_at: Moment,
}

fn list_reviews(office: Office, edit tx: Tx, id: Int, paging: Paging) -> Page<Review> {
  _ = charges.find(office, edit tx, id)
  tx.page<Review>(access.reviews(office).where("charge_id = {id}"), "id", paging.page())
}

// An amount of 0 rejects the charge.
data Decision is Json { accepted_amount: Amount, reason: Reason }

fn review(office: Office, edit tx: Tx, id: Int, decision: Decision) -> Charge {
  charge = charges.find(office, edit tx, id)
  if charge.status != :held {
    fail error.conflict("That charge isn't held.", code: "not_held")
  }

  record(office, edit tx, charge, decision)
  settlement.settle(edit tx, charge.port_call_id, :reviewed(id, decision.accepted_amount))
  charges.find(office, edit tx, id)
}

// This is also how to enter an agent's credit note.
fn correct(office: Office, edit tx: Tx, id: Int, decision: Decision) -> Charge {
  charge = charges.find(office, edit tx, id)
  match charge.status {
    :accepted | :rejected => record(office, edit tx, charge, decision)
    :held => fail error.conflict("That charge is waiting for a review.", code: "held")
    :void => fail inputs.already_void()
  }

  settlement.settle(edit tx, charge.port_call_id, :corrected(id, decision.accepted_amount))
  charges.find(office, edit tx, id)
}

fn record(office: Office, edit tx: Tx, charge: Charge, decision: Decision) {
  (id, amount) = (charge.id.value, decision.accepted_amount)
  if amount > charge.amount {
    fail inputs.invalid("accepted_amount", "is more than was billed")
  }

  tx.execute("""
    insert into {access.reviews(office)} (charge_id, accepted_amount, reason, decided_by)
    values ({id}, {amount}, {decision.reason}, {office.id.account_id})
    """)
}
