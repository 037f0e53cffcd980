// An accountant's decision on a charge: to accept all of it, a part, or nothing.
import error
import json { Json }
import sql { Row }
import server/db { Page, Tx }
import server/http
import server/verbs { Verbs }
import ./access { Identity, Office }
import ./captains_log
import ./charges { Charge }
import ./inputs { Paging, Reason }
import ./money { Amount }
import ./settlement

// A review and a correction have separate routes, so that someone who's working from a stale list
// of held charges can't overrule a colleague without knowing it.
pub fn add_routes(edit router: http.Router<Identity>) {
  router.query("GET /charges/:id/reviews", list_reviews)
  router.change("POST /charges/:id/review", review)
  router.change("POST /charges/:id/correction", correct)
}

data Review is Json, Row {
  id: Int,
  accepted_amount: Amount,
  reason: Text,
  decided_by: Int,
  decided_at: Moment,
}

fn list_reviews(office: Office, edit tx: Tx, id: Int, paging: Paging) -> Page<Review> {
  _ = charges.find(office, edit tx, id)
  tx.page<Review>(access.reviews(office).where("charge_id = {id}"), "id", paging.page())
}

// An amount of 0 rejects the charge.
data Decision is Json { accepted_amount: Amount, reason: Reason }

fn review(office: Office, edit tx: Tx, id: Int, decision: Decision) -> Charge {
  charge = charges.find(office, edit tx, id)
  if charge.status != :held {
    fail error.conflict("That charge isn't held.", code: "not_held")
  }

  decide(office, edit tx, charge, decision)
}

// This is also how to enter an agent's credit note.
fn correct(office: Office, edit tx: Tx, id: Int, decision: Decision) -> Charge {
  charge = charges.find(office, edit tx, id)
  match charge.status {
    :accepted | :rejected => decide(office, edit tx, charge, decision)
    :held => fail error.conflict("That charge is waiting for a review.", code: "held")
    :void => fail inputs.already_void()
  }
}

fn decide(office: Office, edit tx: Tx, charge: Charge, decision: Decision) -> Charge {
  (id, amount) = (charge.id.value, decision.accepted_amount)
  if amount > charge.amount {
    fail inputs.invalid("accepted_amount", "is more than was billed")
  }

  tx.execute("""
    insert into {access.reviews(office)} (charge_id, accepted_amount, reason, decided_by)
    values ({id}, {amount}, {decision.reason}, {office.id.account_id})
    """)

  // Only a review overrules the log. A correction leaves an accepted charge as reviewed as it was,
  // and restores a rejected tug or pilot as unreviewed. Restoring any other lets a repeat through.
  tx.must_change("""
    update {access.charges(office)}
    set reviewed_amount = {amount},
      is_only_corrected = case status
        when 'held' then false
        when 'rejected' then {captains_log.is_logged(charge.category)}
        else reviewed_amount is null or is_only_corrected
      end,
      was_beyond_log = was_beyond_log and not {charge.status == :held and amount > 0}
    where id = {id}
    """)

  settlement.settle(edit tx, charge.port_call_id)
  charges.find(office, edit tx, id)
}
