import keys
import server/scenarios { anonymous }
import ./helpers { add_accountant, admin, test_keys, with_server }

with scenarios, Keys, keys.KeyChecks = test_keys()

test "only an admin manages accounts" {
  with_server(() => {
    eleni = add_accountant("eleni")
    expect anonymous().get("/accounts").status() == 401
    expect eleni.get("/accounts").status() == 403
    expect eleni.post("/accounts", `{"name":"friend","role":"admin"}`).status() == 403
    expect eleni.post("/accounts/1/token", "").status() == 403
    expect admin().get("/accounts").text_at("items.1.name") == "eleni"
  })
}

test "a token stops working once it's replaced or revoked" {
  with_server(() => {
    (eleni, nikos) = (add_accountant("eleni"), add_accountant("nikos"))
    expect eleni.get("/agents").status() == 200 and nikos.get("/agents").status() == 200
    expect admin().post("/accounts/2/token", "").status() == 201
    expect admin().delete("/accounts/3/token").status() == 204
    expect eleni.get("/agents").status() == 401 and nikos.get("/agents").status() == 401
  })
}

test "a captain belongs to one vessel, and can't use the office's routes" {
  with_server(() => {
    captain = helpers.add_captain("maria", helpers.enter("/vessels", "Thalia"))
    expect captain.get("/agents").status() == 403
    for body in [
      `{"name":"x","role":"captain"}`,
      `{"name":"x","role":"captain","vessel_id":9}`,
      `{"name":"x","role":"accountant","vessel_id":1}`,
    ] {
      refusal = admin().post("/accounts", body)
      expect refusal.status() == 400 and refusal.text_at("field") == "vessel_id"
    }
  })
}

test "the service doesn't claim to have revoked or replaced ADMIN_TOKEN" {
  with_server(() => {
    expect helpers.outcome(admin().delete("/accounts/1/token")) == "409 token_is_a_setting"
    expect helpers.outcome(admin().post("/accounts/1/token", "")) == "409 token_is_a_setting"
  })
}

test "whoever's it is, a token stops working just when the reply says that it has" {
  with_server(() => {
    holders = [
      admin(),
      helpers.add_account("deputy", `{"name":"deputy","role":"admin"}`),
      add_accountant("eleni"),
      helpers.add_captain("maria", helpers.enter("/vessels", "Thalia")),
    ]

    expect admin().get("/accounts").int_at("items.size") == holders.size
    (by, chosen) = (holders[each(0, 1)], each(0..4))
    ended = by.call(each("POST", "DELETE"), "/accounts/{chosen + 1}/token", "").status() < 300
    for at, holder in holders {
      expect holder.get("/port-calls").status() == if ended and at == chosen { 401 } else { 200 }
    }
  })
}
