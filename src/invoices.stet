// Billing the charterer's part of each cost onward.
//
// An invoice is never changed. Each charge records how much of it has been invoiced, and what's
// unbilled is the difference from the charterer's part as it now stands. So if a cost is corrected,
// held again or voided after it was billed, the next invoice has the credit.
//
// That's counted for each voyage. If a call has left one, all that it was invoiced for the call is
// a credit that's due there.
import error
import json { Json }
import sql { Row }
import server/db { Page, Tx }
import server/http { Created }
import server/row
import server/verbs { Verbs }
import ./access { Identity, Office }
import ./inputs { Paging }
import ./money { Usd }
import ./terms { Category }
import ./voyages

pub fn add_routes(edit router: http.Router<Identity>) {
  router.read("GET /unbilled", list_unbilled_voyages)
  router.query("GET /voyages/:id/unbilled", list_unbilled_costs)
  router.query("GET /voyages/:id/invoices", list_invoices)
  router.change("POST /voyages/:id/invoices", issue_invoice)
  router.query("GET /invoices/:id/lines", list_lines)
}

// A line of an invoice, or one that's waiting for an invoice. A negative amount is a credit.
data Line is Json, Row {
  charge_id: Int,
  port_call_id: Int,
  voyage_id: Int,
  port: Text,
  category: Category,
  description: Text,
  amount_usd: Usd,
}

fn unbilled(office: Office) -> sql.Rows<Line> {
  """
    select charge.id as charge_id, charge.port_call_id, port_call.voyage_id, port_call.port,
      charge.category, charge.description, charge.charterer_usd - charge.invoiced_usd as amount_usd
    from {access.charges(office)}
      join {access.port_calls(office)} on port_call.id = charge.port_call_id
    where charge.charterer_usd <> charge.invoiced_usd
    union all
    select charge.id, charge.port_call_id, credit_due.voyage_id, port_call.port,
      charge.category, charge.description, -credit_due.amount_usd
    from {access.credits_due(office)}
      join {access.charges(office)} on charge.id = credit_due.charge_id
      join {access.port_calls(office)} on port_call.id = charge.port_call_id
    """
}

// A total that's too large for a Usd is null, so that it can't fail the whole page.
data UnbilledVoyage is Row { voyage_id: Int, charterer_id: Int, lines: Int, total_usd: Usd? }
UnbilledVoyage is Json { writes_null = true }

data Filter is http.Query { charterer_id: Int? = none }

fn list_unbilled_voyages(office: Office, filter: Filter, paging: Paging) -> Page<UnbilledVoyage> {
  var rows: sql.Rows<UnbilledVoyage> = """
    select line.voyage_id, voyage.charterer_id, count(*) as lines,
      case when abs(sum(line.amount_usd)) < 9e16 then sum(line.amount_usd) end as total_usd
    from {unbilled(office)} line join {access.voyages(office)} on voyage.id = line.voyage_id
    group by line.voyage_id, voyage.charterer_id
    """

  if filter.charterer_id is some(id) { rows = rows.where("charterer_id = {id}") }
  db.page<UnbilledVoyage>(rows, "voyage_id", paging.page())
}

fn list_unbilled_costs(office: Office, edit tx: Tx, id: Int, paging: Paging) -> Page<Line> {
  _ = voyages.find(office, edit tx, id)
  tx.page<Line>(unbilled(office).where("voyage_id = {id}"), "charge_id", paging.page())
}

data Invoice is Json, Row {
  id: Int,
  voyage_id: Int,
  total_usd: Usd,
  issued_by: Int,
  issued_at: Moment,
}

fn list_invoices(office: Office, edit tx: Tx, id: Int, paging: Paging) -> Page<Invoice> {
  _ = voyages.find(office, edit tx, id)
  tx.page<Invoice>(access.invoices(office).where("voyage_id = {id}"), "id", paging.page())
}

// Bills all that's unbilled on the voyage.
fn issue_invoice(office: Office, edit tx: Tx, id: Int) -> Created<Invoice> {
  _ = voyages.find(office, edit tx, id)
  due = unbilled(office).where("voyage_id = {id}")
  total = row.required(tx.one<Usd?>("select sum(amount_usd) from {due} due"))
    else fail error.conflict("The voyage has nothing to bill.", code: "nothing_to_bill")

  invoice = row.required(tx.execute_one<Invoice>("""
    insert into {access.invoices(office)} (voyage_id, total_usd, issued_by)
    values ({id}, {total}, {office.id.account_id}) returning *
    """))

  tx.execute("""
    insert into {access.invoice_lines(office)} (invoice_id, charge_id, amount_usd)
    select {invoice.id}, due.charge_id, due.amount_usd from {due} due
    """)

  tx.execute("""
    update {access.charges(office)} set invoiced_usd = charterer_usd
    where charterer_usd <> invoiced_usd and port_call_id in (
      select port_call.id from {access.port_calls(office)} where port_call.voyage_id = {id})
    """)

  // Credits are written after charges, as in a move, or the two could deadlock.
  tx.execute("delete from {access.credits_due(office)} where voyage_id = {id}")
  Created(invoice)
}

fn list_lines(office: Office, edit tx: Tx, id: Int, paging: Paging) -> Page<Line> {
  _ = error.found(tx.find<Invoice>(access.invoices(office), id))
  lines: sql.Rows<Line> = """
    select invoice_line.charge_id, charge.port_call_id, invoice.voyage_id, port_call.port,
      charge.category, charge.description, invoice_line.amount_usd
    from {access.invoice_lines(office)}
      join {access.invoices(office)} on invoice.id = invoice_line.invoice_id
      join {access.charges(office)} on charge.id = invoice_line.charge_id
      join {access.port_calls(office)} on port_call.id = charge.port_call_id
    where invoice_line.invoice_id = {id}
    """

  tx.page<Line>(lines, "charge_id", paging.page())
}

// Leaves what was invoiced for a call as a credit on its old voyage. If it has been on the new one
// before, and isn't yet credited there, that voyage's invoices count again.
pub fn follow_move(office: Office, edit tx: Tx, port_call_id: Int, from: Int, to: Int) {
  charges = access.charges(office).where("port_call_id = {port_call_id}")
  tx.execute("""
    insert into {access.credits_due(office)} (voyage_id, charge_id, amount_usd)
    select {from}, charge.id, charge.invoiced_usd from {charges} where charge.invoiced_usd <> 0
    """)

  earlier = access.credits_due(office).where("voyage_id = {to}")
  tx.execute("""
    update {charges} set invoiced_usd =
      coalesce((select credit_due.amount_usd from {earlier} where credit_due.charge_id = charge.id), 0)
    """)

  tx.execute("delete from {earlier} where charge_id in (select charge.id from {charges})")
}
