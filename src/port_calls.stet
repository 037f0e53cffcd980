// A port call is one visit on a voyage. It's opened with the estimate of the agent who handles it.
import error
import json { Json }
import sql { Row }
import time { Date }
import server/db { Page, Tx }
import server/http { Created, MaybeStaff }
import server/row
import server/row_ids { Id }
import server/verbs { Verbs }
import ./access { Identity, Office, PortCalls }
import ./inputs { Name, Note, Paging }
import ./money { Amount, Currency, Rate }
import ./terms { Category }

pub fn add_routes(edit router: http.Router<Identity>) {
  router.read("GET /port-calls", list_calls)
  router.query("GET /port-calls/:id", find)
  router.change("POST /port-calls", open_call)
  router.query("GET /port-calls/:id/estimate", show_estimate)
  router.change("PUT /port-calls/:id/estimate", revise_estimate)
}

// A captain sees this too, so it has no amounts or rates.
pub data PortCall is Json, Row {
  id: Id<PortCalls>,
  voyage_id: Int,
  agent_id: Int,
  port: Text,
  arrives_on: Date,
  currency: Text,
}

// Fails with 404 if there's no such call, or it's another captain's.
pub fn find(user: MaybeStaff<Identity>, edit tx: Tx, id: Int) -> PortCall {
  error.found(tx.find<PortCall>(access.visible_port_calls(user), id))
}

pub fn find_for_office(office: Office, edit tx: Tx, id: Int) -> PortCall {
  error.found(tx.find<PortCall>(access.port_calls(office), id))
}

data Filter is http.Query { voyage_id: Int? = none, agent_id: Int? = none }

fn list_calls(user: MaybeStaff<Identity>, filter: Filter, paging: Paging) -> Page<PortCall> {
  var rows = access.visible_port_calls(user)
  if filter.voyage_id is some(id) { rows = rows.where("voyage_id = {id}") }
  if filter.agent_id is some(id) { rows = rows.where("agent_id = {id}") }
  db.page<PortCall>(rows, "id", paging.page())
}

data EstimateLine is Json, Row { category: Category, amount: Amount, description: Note = "" }
type Lines = List<EstimateLine> where it.size <= inputs.max_lines

// It may have no lines, as when a ship puts in without warning.
data Estimate is Json { rate: Rate, lines: Lines }

data NewCall is Json {
  voyage_id: Int,
  agent_id: Int,
  port: Name,
  arrives_on: Date,
  currency: Currency,
  estimate: Estimate,
}

fn open_call(office: Office, edit tx: Tx, new: NewCall) -> Created<PortCall> {
  inputs.check_exists(edit tx, access.voyages(office), "voyage_id", new.voyage_id)
  inputs.check_exists(edit tx, access.agents(office), "agent_id", new.agent_id)
  inputs.check_rate(new.currency, new.estimate.rate, "estimate.rate")
  call = row.required(tx.execute_one<PortCall>("""
    insert into {access.port_calls(office)}
      (voyage_id, agent_id, port, arrives_on, currency, estimate_rate)
    values ({new.voyage_id}, {new.agent_id}, {new.port}, {new.arrives_on}, {new.currency},
      {new.estimate.rate})
    returning *
    """))

  add_lines(office, edit tx, call.id.value, new.estimate.lines)
  Created(call)
}

data StoredLine is Row { port_call_id: Int, line: EstimateLine }

fn add_lines(office: Office, edit tx: Tx, port_call_id: Int, lines: [EstimateLine]) {
  stored = lines.map(line => StoredLine { port_call_id, line })
  _ = tx.insert_all(access.estimate_lines(office), stored)
}

pub fn estimate_rate(office: Office, edit tx: Tx, id: Int) -> Rate {
  error.found(tx.one<Rate>("select estimate_rate from {access.port_calls(office)} where id = {id}"))
}

fn show_estimate(office: Office, edit tx: Tx, id: Int) -> Estimate {
  rate = estimate_rate(office, edit tx, id)
  lines = tx.all<EstimateLine>(
    "select * from {access.estimate_lines(office)} where port_call_id = {id} order by id"
  )

  Estimate { rate, lines }
}

// Once the agent has billed, raising the estimate would hide an overrun, even if the bill is void,
// since it can be entered again. An admin may overlook void bills, as one can land on the wrong
// call.
fn revise_estimate(office: Office, edit tx: Tx, id: Int, estimate: Estimate) {
  call = find_for_office(office, edit tx, id)
  inputs.check_rate(call.currency, estimate.rate, "rate")
  var bills = access.bills(office).where("port_call_id = {id}")
  if access.is_admin(office) { bills = bills.where("voided_by is null") }
  if tx.one<Int>("select id from {bills} limit 1") is not none {
    fail error.conflict(
      "Once a call has had a bill, only an admin can change its estimate, and only if all its bills are void.",
      code: "billed",
    )
  }

  tx.must_change(
    "update {access.port_calls(office)} set estimate_rate = {estimate.rate} where id = {id}"
  )

  tx.execute("delete from {access.estimate_lines(office)} where port_call_id = {id}")
  add_lines(office, edit tx, id, estimate.lines)
}
