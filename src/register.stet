// The register of those whom the owner deals with.
import error
import json { Json }
import sql { Row }
import server/db { Page, Tx }
import server/http { Created }
import server/row_ids { Id }
import server/verbs { Verbs }
import ./access { Agents, Office }
import ./inputs { Name, Paging }

pub fn add_routes(edit router: http.Router<Text>) {
  router.read("GET /agents", list_agents)
  router.change("POST /agents", add_agent)
}

data NewEntry is Json { name: Name }

fn name_taken() -> error.Error { error.conflict("That name is taken.", code: "name_taken") }

pub data Agent is Json, Row { id: Id<Agents>, name: Text }

fn list_agents(office: Office, paging: Paging) -> Page<Agent> {
  db.page<Agent>(access.agents(office), "id", paging.page())
}

fn add_agent(office: Office, edit tx: Tx, new: NewEntry) -> Created<Agent> {
  added = tx.execute_one<Agent>("""
    insert into {access.agents(office)} (name) values ({new.name})
    on conflict do nothing returning *
    """)
  Created(added else fail name_taken())
}
