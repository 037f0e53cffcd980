import keys
import tasks
import server/db { Db }
import server/scenarios { Reply, TestClient, anonymous }
import server/test_db
import ./helpers { add_accountant, admin, test_keys, with_server }

with scenarios, Keys, keys.KeyChecks = test_keys()

test "only an admin manages accounts" {
  with_server(() => {
    eleni = add_accountant("eleni")
    expect anonymous().get("/accounts").status() == 401
    expect eleni.get("/accounts").status() == 403
    expect eleni.post("/accounts", `{"name":"friend","role":"admin"}`).status() == 403
    expect eleni.post("/accounts/1/token", "").status() == 403
    expect admin().get("/accounts").text_at("items.1.name") == "eleni"
  })
}

test "a token stops working once it's replaced or revoked" {
  with_server(() => {
    (eleni, nikos) = (add_accountant("eleni"), add_accountant("nikos"))
    expect eleni.get("/agents").status() == 200 and nikos.get("/agents").status() == 200
    expect admin().post("/accounts/2/token", "").status() == 201
    expect admin().delete("/accounts/3/token").status() == 204
    expect eleni.get("/agents").status() == 401 and nikos.get("/agents").status() == 401
  })
}

test "a captain belongs to one vessel, and can't use the office's routes" {
  with_server(() => {
    captain = helpers.add_captain("maria", helpers.enter("/vessels", "Thalia"))
    expect captain.get("/agents").status() == 403
    for body in [
      `{"name":"x","role":"captain"}`,
      `{"name":"x","role":"captain","vessel_id":9}`,
      `{"name":"x","role":"accountant","vessel_id":1}`,
    ] {
      refusal = admin().post("/accounts", body)
      expect refusal.status() == 400 and refusal.text_at("field") == "vessel_id"
    }
  })
}

test "the service doesn't claim to have revoked or replaced ADMIN_TOKEN" {
  with_server(() => {
    expect helpers.outcome(admin().delete("/accounts/1/token")) == "409 token_is_a_setting"
    expect helpers.outcome(admin().post("/accounts/1/token", "")) == "409 token_is_a_setting"
  })
}

test "whoever's it is, a token stops working just when the reply says that it has" {
  with_server(() => {
    holders = [
      admin(),
      helpers.add_account("deputy", `{"name":"deputy","role":"admin"}`),
      add_accountant("eleni"),
      helpers.add_captain("maria", helpers.enter("/vessels", "Thalia")),
    ]

    expect admin().get("/accounts").int_at("items.size") == holders.size
    (by, chosen) = (holders[each(0, 1)], each(0..4))
    ended = by.call(each("POST", "DELETE"), "/accounts/{chosen + 1}/token", "").status() < 300
    for at, holder in holders {
      expect holder.get("/port-calls").status() == if ended and at == chosen { 401 } else { 200 }
    }
  })
}

// The second admin, which is account 2.
fn add_deputy() -> TestClient {
  helpers.add_account("deputy", `{"name":"deputy","role":"admin"}`)
}

test "an admin whose token ends while their request's body is on its way doesn't get back in" {
  with_server(() => {
    (slow, ending) = (add_deputy().with_slow_body(2s), each("DELETE", "POST"))
    (path, body) = each(("/accounts/2/token", "\{}"), ("/accounts", `{"name":"x","role":"admin"}`))
    replies = tasks.map_index(2, i => {
      if i == 0 { return slow.post(path, body) }
      scenarios.wait(500ms)
      admin().call(ending, "/accounts/2/token", "")
    })

    expect replies[0].status() == 401
    expect admin().get("/accounts").int_at("items.size") == 2
    if ending == "DELETE" {
      expect replies[1].status() == 204
      expect test_db.rows("select id from account where token_hash is not null").is_empty()
    } else {
      replacement = helpers.with_token("deputy", replies[1].text_at("token"))
      expect replacement.get("/accounts").status() == 200
    }
  })
}

// Method, path and body. The last three would be refused anyway, but not with 401.
const account_writes: List<(Text, Text, Text)> = [
  ("POST", "/accounts", `{"name":"friend","role":"admin"}`),
  ("POST", "/accounts/2/token", `{}`),
  ("POST", "/accounts/3/token", `{}`),
  ("DELETE", "/accounts/2/token", `{}`),
  ("DELETE", "/accounts/3/token", `{}`),
  ("POST", "/accounts", `{}`),
  ("POST", "/accounts/1/token", `{}`),
  ("POST", "/accounts/9/token", `{}`),
]

fn saved_accounts() -> List<List<Text?>> {
  test_db.rows("select account::text from account order by id")
}

// Revokes or replaces the deputy's token beside their write, and returns the write's status. Once
// that has been answered, no account may change.
fn end_token_during(ending: Str, delay: Duration, write: fn() -> Reply) -> Int {
  ends = tasks.map_index(2, i => {
    if i == 0 { return (write().status(), saved_accounts()) }
    scenarios.wait(delay)
    (admin().call(ending, "/accounts/2/token", "").status(), saved_accounts())
  })

  expect ends[1].0 == if ending == "DELETE" { 204 } else { 201 }
  expect saved_accounts() == ends[1].1
  ends[0].0
}

test "no write to the accounts is made with a token that ended before its body came" {
  set_time_limit(5m)
  with_server(() => {
    (deputy, _) = (add_deputy(), add_accountant("eleni"))
    (method, path, body) = account_writes[each(0..account_writes.size)]
    slow = deputy.with_slow_body(each(1s, 5s, 40s))
    expect end_token_during(each("DELETE", "POST"), 500ms, () => slow.call(method, path, body))
      == 401
  })
}

// In a small table most pairs of writes conflict, which can hide a race.
fn add_many_accounts() {
  with Db = test_db.of_scene() {
    db.transaction(tx => {
      tx.execute(
        "insert into account (name, role) select 'x', 'accountant' from generate_series(1, 1000)"
      )
      tx.execute("analyze account")
    })
  }
}

// A slow database lets the token end between a write's first statement and its commit.
test "a write to the accounts that races the end of its token is saved before that, or never" {
  set_time_limit(5m)
  with_server(() => {
    (deputy, _) = (add_deputy(), add_accountant("eleni"))
    add_many_accounts()
    (method, path, body) = account_writes[each(0..3)]
    status = simulate(only: [:slow], () => end_token_during("DELETE", 100ms, () => {
      // Postgres gives up on a transaction that stalls for 3 s, and the client then tries again.
      first = deputy.call(method, path, body)
      if first.status() == 503 { deputy.call(method, path, body) } else { first }
    }))

    expect status is 201 | 401
  })
}

test "when two admins revoke each other at once, just one of them is left" {
  with_server(() => {
    admins = [add_deputy(), helpers.add_account("other", `{"name":"other","role":"admin"}`)]
    statuses = tasks.map_index(2, i => admins[i].delete("/accounts/{3 - i}/token").status())
    expect statuses.sorted() == [204, 401]
    for at, one in admins {
      expect one.get("/accounts").status() == if statuses[at] == 204 { 200 } else { 401 }
    }
  })
}

test "a slow write with a good token is saved once, even if it's retried with the next token" {
  with_server(() => {
    (body, keyed) =
      (`{"name":"friend","role":"admin"}`, add_deputy().with_header("idempotency-key", "k"))
    expect helpers.created_id(keyed.with_slow_body(each(1s, 40s)).post("/accounts", body)) == 3
    renewed = helpers.with_token("deputy", keyed.post("/accounts/2/token", "").text_at("token"))
    expect keyed.post("/accounts", body).status() == 401
    expect helpers.created_id(renewed.with_header("idempotency-key", "k").post("/accounts", body))
      == 3
  })
}
