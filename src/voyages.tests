import keys
import server/scenarios
import ./helpers { start_voyage, admin, outcome, test_keys, with_server }

with scenarios, Keys, keys.KeyChecks = test_keys()

test "a voyage keeps its terms, and is found by its vessel or its charterer" {
  with_server(() => {
    (_, id) = (start_voyage("Thalia"), start_voyage("Clio"))
    expect admin().get("/voyages/{id}").json_at("charterer_percent")
      == `{"unless_listed":0.00,"pilotage":100.00,"towage":100.00,"agency_fee":50.00}`
    found = admin().get(each("/voyages?vessel_id=2", "/voyages?charterer_id=2"))
    expect found.int_at("items.size") == 1 and found.int_at("items.0.id") == id
    expect admin().get("/voyages/9").status() == 404
  })
}

test "a voyage needs a vessel, a charterer, a new reference and terms that make sense" {
  with_server(() => {
    _ = start_voyage("Thalia")
    good =
      `{"vessel_id":1,"charterer_id":1,"reference":"2","charterer_percent":{"unless_listed":5}}`
    for (part, changed) in [
      (`"vessel_id":1`, `"vessel_id":9`),
      (`"charterer_id":1`, `"charterer_id":9`),
      (":5", ":100.01"),
      (":5", ":-1"),
      (":5", ":33.333"),
      (":5", `:5,"tugs":100`),
      ("unless_listed", "towage"),
    ] {
      expect admin().post("/voyages", good.replace(part, changed)).status() == 400
    }

    expect admin().post("/voyages", good).status() == 201
    expect outcome(admin().post("/voyages", good)) == "409 duplicate_voyage"
  })
}

test "amended terms divide that voyage's costs again, and no other's" {
  with_server(() => {
    for name in ["Thalia", "Clio"] {
      _ = helpers.bill(helpers.start_call(name), "final", "F1", [helpers.line("waste", 800)])
    }

    amendment = `{"charterer_percent":{"unless_listed":25}}`
    expect admin().put("/voyages/2/terms", amendment).status() == 204
    expect admin().put("/voyages/9/terms", amendment).status() == 404
    expect helpers.standings() == ["accepted 1000.00 0.00", "accepted 750.00 250.00"]
  })
}
