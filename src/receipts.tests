import keys
import server/scenarios
import ./helpers { admin, outcome, receipt, start_call, test_keys, with_server }

with scenarios, Keys, keys.KeyChecks = test_keys()

test "a receipt is entered once for each category that it covers, and can be removed" {
  with_server(() => {
    call = start_call("Thalia")
    expect receipt(call, "towage", "R1", 4000).status() == 201
    expect outcome(receipt(call, "towage", "r1", 4000)) == "409 duplicate_receipt"
    expect receipt(call, "mooring", "R1", 300).status() == 201
    expect receipt(call, "mooring", "R2", 999_999_999_999).status() == 409
    expect admin().delete("/receipts/1").status() == 204
    expect admin().get("{call}/receipts").int_at("items.size") == 1
  })
}
