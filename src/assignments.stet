// An accountant's decision to divide one charge by a percentage of its own, whatever the terms say.
import error
import json { Json }
import sql { Row }
import server/db { Page, Tx }
import server/http
import server/verbs { Verbs }
import ./access { Identity, Office }
import ./charges { Charge }
import ./inputs { Paging, Reason }
import ./port_calls
import ./settlement
import ./terms { Percent }

pub fn add_routes(edit router: http.Router<Identity>) {
  router.query("GET /charges/:id/assignments", list_assignments)
  router.change("POST /charges/:id/assignments", add_assignment)
}

data Assignment is Row {
  id: Int,
  charterer_percent: Percent?,
  reason: Text,
  assigned_by: Int,
  assigned_at: Moment,
}

Assignment is Json { writes_null = true }

fn list_assignments(office: Office, edit tx: Tx, id: Int, paging: Paging) -> Page<Assignment> {
  _ = charges.find(office, edit tx, id)
  tx.page<Assignment>(access.assignments(office).where("charge_id = {id}"), "id", paging.page())
}

// A null percentage returns the charge to the terms, so it has to be told from one that's left out.
data NewAssignment is Json { charterer_percent: Percent??, reason: Reason }

fn add_assignment(office: Office, edit tx: Tx, id: Int, new: NewAssignment) -> Charge {
  percent = error.check_field("charterer_percent", new.charterer_percent, "is needed")
  charge = charges.find(office, edit tx, id)
  if charge.status == :void { fail inputs.already_void() }
  tx.execute("""
    insert into {access.assignments(office)} (charge_id, charterer_percent, reason, assigned_by)
    values ({id}, {percent}, {new.reason}, {office.id.account_id})
    """)

  tx.must_change("update {access.charges(office)} set assigned_percent = {percent} where id = {id}")

  call = port_calls.find_for_office(office, edit tx, charge.port_call_id)
  settlement.divide_again(edit tx, call.voyage_id)
  charges.find(office, edit tx, id)
}
