// A voyage is one vessel's hire by one charterer, on agreed terms.
import error
import json { Json }
import sql { Row }
import server/db { Page, Tx }
import server/http { Created }
import server/row_ids { Id }
import server/verbs { Verbs }
import ./access { Identity, Office, Voyages }
import ./caps { Caps }
import ./inputs { Name, Paging }
import ./settlement
import ./terms { Terms }

pub fn add_routes(edit router: http.Router<Identity>) {
  router.read("GET /voyages", list_voyages)
  router.query("GET /voyages/:id", find)
  router.change("POST /voyages", add_voyage)
  router.change("PUT /voyages/:id/terms", amend_terms)
}

pub data Voyage is Json, Row {
  id: Id<Voyages>,
  vessel_id: Int,
  charterer_id: Int,
  reference: Text,
  charterer_percent: json.AsText<Terms>,
  caps: json.AsText<Caps>,
}

// Fails with 404 if there's no such voyage.
pub fn find(office: Office, edit tx: Tx, id: Int) -> Voyage {
  error.found(tx.find<Voyage>(access.voyages(office), id))
}

data Filter is http.Query { vessel_id: Int? = none, charterer_id: Int? = none }

fn list_voyages(office: Office, filter: Filter, paging: Paging) -> Page<Voyage> {
  var rows = access.voyages(office)
  if filter.vessel_id is some(id) { rows = rows.where("vessel_id = {id}") }
  if filter.charterer_id is some(id) { rows = rows.where("charterer_id = {id}") }
  db.page<Voyage>(rows, "id", paging.page())
}

data NewVoyage is Json {
  vessel_id: Int,
  charterer_id: Int,
  reference: Name,
  charterer_percent: Terms,
  caps: Caps = [],
}

fn add_voyage(office: Office, edit tx: Tx, new: NewVoyage) -> Created<Voyage> {
  inputs.check_exists(edit tx, access.vessels(office), "vessel_id", new.vessel_id)
  inputs.check_exists(edit tx, access.charterers(office), "charterer_id", new.charterer_id)
  added = tx.execute_one<Voyage>("""
    insert into {access.voyages(office)}
      (vessel_id, charterer_id, reference, charterer_percent, caps)
    values ({new.vessel_id}, {new.charterer_id}, {new.reference},
      {json.AsText(new.charterer_percent)}, {json.AsText(new.caps)})
    on conflict do nothing returning *
    """)
  Created(added else fail error.conflict("The vessel has that voyage.", code: "duplicate_voyage"))
}

// Caps that are left out stay as they are. A null might mean either that or none, so it's refused.
data Amendment { charterer_percent: Terms, caps: Caps? = none }
Amendment is Json { null_is_none = false }

// The new terms apply to all of the voyage's costs, including those that are already accepted.
fn amend_terms(office: Office, edit tx: Tx, id: Int, amendment: Amendment) {
  tx.must_change("""
    update {access.voyages(office)}
    set charterer_percent = {json.AsText(amendment.charterer_percent)},
      caps = coalesce({amendment.caps.map(listed => json.AsText(listed))}, caps)
    where id = {id}
    """)

  settlement.divide_again(edit tx, id)
}
