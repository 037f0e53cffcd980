// Suppliers' receipts, which support an agent's charges and add no cost. They often come apart from
// the bill, so they're matched to it by category, whichever comes first.
import error
import json { Json }
import sql { Row }
import server/db { Page, Tx }
import server/http { Created }
import server/row_ids { Id }
import server/verbs { Verbs }
import ./access { Identity, Office, Receipts }
import ./inputs { Name, Paging }
import ./money { Local, PositiveAmount }
import ./port_calls
import ./terms { Category }

pub fn add_routes(edit router: http.Router<Identity>) {
  router.query("GET /port-calls/:id/receipts", list_receipts)
  router.change("POST /port-calls/:id/receipts", add_receipt)
  router.change("DELETE /receipts/:id", remove_receipt)
}

data Receipt is Json, Row {
  id: Id<Receipts>,
  category: Category,
  supplier: Text,
  reference: Text,
  amount: Local,
}

fn list_receipts(office: Office, edit tx: Tx, id: Int, paging: Paging) -> Page<Receipt> {
  _ = port_calls.find_for_office(office, edit tx, id)
  tx.page<Receipt>(access.receipts(office).where("port_call_id = {id}"), "id", paging.page())
}

data NewReceipt is Json {
  category: Category,
  supplier: Name,
  reference: Name,
  amount: PositiveAmount,
}

fn add_receipt(office: Office, edit tx: Tx, id: Int, new: NewReceipt) -> Created<Receipt> {
  _ = port_calls.find_for_office(office, edit tx, id)
  added = tx.execute_one<Receipt>("""
    insert into {access.receipts(office)} (port_call_id, category, supplier, reference, amount)
    values ({id}, {new.category}, {new.supplier}, {new.reference}, {new.amount})
    on conflict do nothing returning *
    """)
  Created(added else fail error.conflict("The call has that receipt.", code: "duplicate_receipt"))
}

fn remove_receipt(office: Office, edit tx: Tx, id: Int) {
  tx.must_change("delete from {access.receipts(office)} where id = {id}")
}
