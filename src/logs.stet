// The captain's log of the pilots and tugs at a call. The office may enter it for them, from the
// ship's papers. Filing it again corrects it, and every version is kept with who filed it.
import json { Json }
import sql { Row }
import server/db { Page, Tx }
import server/http { MaybeStaff }
import server/verbs { Verbs }
import ./access { Identity }
import ./captains_log { CaptainsLog }
import ./inputs { Paging }
import ./port_calls
import ./settlement

pub fn add_routes(edit router: http.Router<Identity>) {
  router.query("GET /port-calls/:id/log", list_versions)
  router.change("PUT /port-calls/:id/log", file_log)
}

data Version is Json, Row { id: Int, work: CaptainsLog, filed_by: Int, filed_at: Moment }

// The newest comes first, and is the one that counts.
fn list_versions(
  user: MaybeStaff<Identity>,
  edit tx: Tx,
  id: Int,
  paging: Paging,
) -> Page<Version> {
  _ = port_calls.find(user, edit tx, id)
  tx.page<Version>(access.logs_of(user, id), "id desc", paging.page())
}

data NewVersion is Row { port_call_id: Int, work: CaptainsLog, filed_by: Int }

fn file_log(user: MaybeStaff<Identity>, edit tx: Tx, id: Int, work: CaptainsLog) {
  _ = port_calls.find(user, edit tx, id)
  filed_by = user.caller.id.account_id
  tx.insert(access.logs_of(user, id), NewVersion { port_call_id: id, work, filed_by })
  settlement.settle(edit tx, id, :log_filed)
}
