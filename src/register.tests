import keys
import server/scenarios
import ./helpers { admin, enter, outcome, test_keys, with_server }

with scenarios, Keys, keys.KeyChecks = test_keys()

test "a name is entered once, however it's typed" {
  with_server(() => {
    path = each("/agents", "/vessels", "/charterers")
    _ = enter(path, "Aegean")
    expect outcome(admin().post(path, `{"name":"AEGEAN"}`)) == "409 name_taken"
    expect admin().post(path, `{"name":"Aegean "}`).status() == 400
    expect admin().post(path, `{"name":""}`).status() == 400
    expect admin().get(path).json_at("items") == `[{"id":1,"name":"Aegean"}]`
  })
}
