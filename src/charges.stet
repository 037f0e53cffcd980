// A charge is one line of a bill.
import error
import json { Json }
import sql { Row }
import server/db { Page, Tx }
import server/http
import server/row_ids { Id }
import server/verbs { Verbs }
import ./access { Charges, Identity, Office }
import ./captains_log { Hours, Jobs }
import ./holds { Hold }
import ./inputs { Paging }
import ./money { Amount, Usd }
import ./settlement { Status }
import ./terms { Category, Percent }

pub fn add_routes(edit router: http.Router<Identity>) {
  router.read("GET /charges", list_charges)
  router.query("GET /charges/:id", find)
}

pub data Charge is Json, Row {
  id: Id<Charges>,
  port_call_id: Int,
  bill_id: Int,
  category: Category,
  description: Text,
  amount: Amount,
  jobs: Jobs,
  hours: Hours,
  status: Status,
  hold: Hold?,
  reviewed_amount: Amount?,
  accepted_amount: Amount,
  cost_usd: Usd,
  assigned_percent: Percent?,
  owner_usd: Usd,
  charterer_usd: Usd,
  moved_by_cap_usd: Usd,
  invoiced_usd: Usd,
}

pub fn find(office: Office, edit tx: Tx, id: Int) -> Charge {
  error.found(tx.find<Charge>(access.charges(office), id))
}

data Filter is http.Query { port_call_id: Int? = none, status: Status? = none }

fn list_charges(office: Office, filter: Filter, paging: Paging) -> Page<Charge> {
  var rows = access.charges(office)
  if filter.port_call_id is some(id) { rows = rows.where("port_call_id = {id}") }
  if filter.status is some(status) { rows = rows.where("status = {status}") }
  db.page<Charge>(rows, "id", paging.page())
}
