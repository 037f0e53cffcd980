// Moving a call that was opened on the wrong voyage.
import error
import json { Json }
import server/db { Tx }
import server/http
import server/verbs { Verbs }
import ./access { Identity, Office }
import ./inputs
import ./invoices
import ./port_calls { PortCall }
import ./settlement
import ./voyages

pub fn add_routes(edit router: http.Router<Identity>) {
  router.change("PUT /port-calls/:id/voyage", move_call)
}

data Move is Json { voyage_id: Int }

fn move_call(office: Office, edit tx: Tx, id: Int, move: Move) -> PortCall {
  call = port_calls.find_for_office(office, edit tx, id)
  (from, to) = (call.voyage_id, move.voyage_id)
  if to == from { return call }

  inputs.check_exists(edit tx, access.voyages(office), "voyage_id", to)
  if voyages.find(office, edit tx, to).vessel_id != voyages.find(office, edit tx, from).vessel_id {
    fail error.conflict("That's another vessel's voyage.", code: "other_vessel")
  }

  tx.must_change("update {access.port_calls(office)} set voyage_id = {to} where id = {id}")
  invoices.follow_move(office, edit tx, id, from, to)

  // The old voyage's other calls get any room that this one had under a cap.
  for voyage_id in [from, to] { settlement.divide_again(edit tx, voyage_id) }
  PortCall { ..call, voyage_id: to }
}
