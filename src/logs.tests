import keys
import server/scenarios
import ./helpers { add_captain, admin, log_of, start_call, test_keys, with_server }

with scenarios, Keys, keys.KeyChecks = test_keys()

test "a corrected log keeps its earlier version, and who filed each" {
  with_server(() => {
    call = start_call("Thalia")
    captain = add_captain("maria", 1)
    expect captain.put("{call}/log", log_of(3)).status() == 204
    expect admin().put("{call}/log", log_of(4)).status() == 204
    expect captain.put("{call}/log", log_of(-1)).status() == 400
    log = captain.get("{call}/log")
    expect log.int_at("items.size") == 2
    expect log.int_at("items.0.work.tug_jobs") == 4 and log.int_at("items.0.filed_by") == 1
    expect log.int_at("items.1.work.tug_jobs") == 3 and log.int_at("items.1.filed_by") == 2
  })
}

test "a captain can't read or write another vessel's log" {
  with_server(() => {
    (others, _) = (start_call("Thalia"), start_call("Clio"))
    captain = add_captain("maria", 2)
    expect captain.put("{others}/log", log_of(4)).status() == 404
    expect captain.get("{others}/log").status() == 404
    expect admin().get("{others}/log").int_at("items.size") == 0
  })
}
