// The register of port agents, vessels and charterers.
import error
import json { Json }
import sql { Row }
import server/db { Page, Tx }
import server/http { Created }
import server/row_ids { Id }
import server/verbs { Verbs }
import ./access { Agents, Charterers, Identity, Office, Vessels }
import ./inputs { Name, Paging }

pub fn add_routes(edit router: http.Router<Identity>) {
  router.read("GET /agents", list_agents)
  router.change("POST /agents", add_agent)
  router.read("GET /vessels", list_vessels)
  router.change("POST /vessels", add_vessel)
  router.read("GET /charterers", list_charterers)
  router.change("POST /charterers", add_charterer)
}

data NewEntry is Json { name: Name }

fn name_taken() -> error.Error { error.conflict("That name is taken.", code: "name_taken") }

pub data Agent is Json, Row { id: Id<Agents>, name: Text }

fn list_agents(office: Office, paging: Paging) -> Page<Agent> {
  db.page<Agent>(access.agents(office), "id", paging.page())
}

fn add_agent(office: Office, edit tx: Tx, new: NewEntry) -> Created<Agent> {
  added = tx.execute_one<Agent>("""
    insert into {access.agents(office)} (name) values ({new.name})
    on conflict do nothing returning *
    """)
  Created(added else fail name_taken())
}

pub data Vessel is Json, Row { id: Id<Vessels>, name: Text }

fn list_vessels(office: Office, paging: Paging) -> Page<Vessel> {
  db.page<Vessel>(access.vessels(office), "id", paging.page())
}

fn add_vessel(office: Office, edit tx: Tx, new: NewEntry) -> Created<Vessel> {
  added = tx.execute_one<Vessel>("""
    insert into {access.vessels(office)} (name) values ({new.name})
    on conflict do nothing returning *
    """)
  Created(added else fail name_taken())
}

pub data Charterer is Json, Row { id: Id<Charterers>, name: Text }

fn list_charterers(office: Office, paging: Paging) -> Page<Charterer> {
  db.page<Charterer>(access.charterers(office), "id", paging.page())
}

fn add_charterer(office: Office, edit tx: Tx, new: NewEntry) -> Created<Charterer> {
  added = tx.execute_one<Charterer>("""
    insert into {access.charterers(office)} (name) values ({new.name})
    on conflict do nothing returning *
    """)
  Created(added else fail name_taken())
}
