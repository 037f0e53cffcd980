// What the scenes share. Each runs main beside a new database, on a simulated network and clock.
import json
import keys { FakeKeys }
import server/db { Schema }
import server/scenarios { Reply, TestClient, as_user }
import server/test_db
import ./database
import ./main
import ./money { Local, Usd }

const admin_token: Str = "the admin's token for tests"

// The test database accepts any client, so its password is empty.
pub fn test_keys() -> FakeKeys {
  FakeKeys.with_keys([("DATABASE_URL", "".bytes), ("ADMIN_TOKEN", admin_token.bytes)])
}

pub fn with_server(scene: fn()) { test_db.run(main.main, database.Migrations.steps, scene) }

// A refusal's status and code, as in "409 name_taken", or else just the status.
pub fn outcome(reply: Reply) -> Text {
  if not reply.body.contains(`"code":`) { return "{reply.status()}" }
  "{reply.status()} {reply.text_at("code")}"
}

pub fn created_id(reply: Reply) -> Int {
  expect reply.status() == 201
  reply.int_at("id")
}

pub fn with_token(name: Str, token: Str) -> TestClient {
  as_user(name).with_header("authorization", "Bearer {token}")
}

pub fn admin() -> TestClient { with_token("admin", admin_token) }

pub fn add_account(name: Str, body: Str) -> TestClient {
  id = created_id(admin().post("/accounts", body))
  with_token(name, admin().post("/accounts/{id}/token", "").text_at("token"))
}

pub fn add_accountant(name: Str) -> TestClient {
  add_account(name, json.object().put("name", name).put("role", "accountant").finish())
}

pub fn add_captain(name: Str, vessel_id: Int) -> TestClient {
  body = json.object().put("name", name).put("role", "captain").put("vessel_id", vessel_id)
  add_account(name, body.finish())
}

// Adds a name to the register at `path`.
pub fn enter(path: Str, name: Str) -> Int {
  created_id(admin().post(path, json.object().put("name", name).finish()))
}

// A voyage of a new vessel for a new charterer, who bears the pilots, the tugs and half of the
// agency fee.
pub fn start_voyage(name: Str) -> Int {
  created_id(
    admin().post(
      "/voyages",
      """
        \{"vessel_id":{enter("/vessels", name)},"charterer_id":{enter("/charterers", name)},
         "reference":"{name} 1",
         "charterer_percent":\{"unless_listed":0,"pilotage":100,"towage":100,"agency_fee":50}}
        """,
    )
  )
}

// A call at which a dollar was expected to buy 0.80 euros, with an estimate of 8,000 in all.
pub fn call_body(voyage_id: Int, agent_id: Int) -> Text {
  """
    \{"voyage_id":{voyage_id},"agent_id":{agent_id},"port":"Rotterdam","arrives_on":"2027-03-05",
     "currency":"EUR","estimate":\{"rate":0.8,"lines":[
       \{"category":"pilotage","amount":2000},
       \{"category":"towage","amount":4000,"description":"Two tugs each way"},
       \{"category":"agency_fee","amount":1200},
       \{"category":"waste","amount":800}]}}
    """
}

// Opens that call on a new voyage, with a new agent, and returns its path.
pub fn start_call(name: Str) -> Text {
  body = call_body(start_voyage(name), enter("/agents", name))
  "/port-calls/{created_id(admin().post("/port-calls", body))}"
}

// The first call, with an estimate of 4,000 for towage at 0.8. Its charterer bears every cost.
pub fn start_tug_call() -> Text {
  call = start_call("Thalia")
  expect admin().put("{call}/estimate", tug_estimate(4000)).status() == 204
  expect admin().put("/voyages/1/terms", `{"charterer_percent":{"unless_listed":100}}`).status()
    == 204
  call
}

pub fn tug_estimate(amount: Int) -> Text {
  "\{\"rate\":0.8,\"lines\":[\{\"category\":\"towage\",\"amount\":{amount}}]}"
}

// Adds `rate_confirmed` to the body of a bill or a payment.
pub fn confirmed(body: Str) -> Text { "\{\"rate_confirmed\":true,{body[1..]}" }

pub fn pay(
  call: Str,
  kind: Str,
  reference: Str,
  amount: Str,
  usd: Str,
  is_confirmed: Bool = false,
) -> Reply {
  body = """
    \{"kind":"{kind}","reference":{json.quote(reference)},"paid_on":"2027-03-01",
     "amount":{amount},"amount_usd":{usd}}
    """
  admin().post("{call}/payments", if is_confirmed { confirmed(body) } else { body })
}

pub type Voidable = bill | payment

pub fn void(kind: Voidable, id: Int, client: TestClient = admin()) -> Reply {
  client.post("/{kind.name}s/{id}/void", `{"reason":"Entered wrongly"}`)
}

// A log of two pilots, and of two hours for each tug.
pub fn log_of(tugs: Int) -> Text {
  "\{\"pilot_jobs\":2,\"pilot_hours\":3,\"tug_jobs\":{tugs},\"tug_hours\":{tugs * 2}}"
}

pub fn bill_body(kind: Str, reference: Str, lines: [Str], rate: Str = "0.8") -> Text {
  """
    \{"kind":"{kind}","reference":{json.quote(reference)},"issued_on":"2027-03-20","currency":"EUR",
     "rate":{rate},"lines":[{lines.join(",")}]}
    """
}

pub fn bill(
  call: Str,
  kind: Str,
  reference: Str,
  lines: [Str],
  rate: Str = "0.8",
  is_confirmed: Bool = false,
) -> Reply {
  body = bill_body(kind, reference, lines, rate)
  admin().post("{call}/bills", if is_confirmed { confirmed(body) } else { body })
}

pub fn line(category: Str, amount: Int, jobs: Int = 0) -> Text {
  json.object().put("category", category).put("amount", amount).put("jobs", jobs).finish()
}

pub fn timed_line(category: Str, amount: Int, jobs: Int, hours: Str) -> Text {
  "\{\"category\":\"{category}\",\"amount\":{amount},\"jobs\":{jobs},\"hours\":{hours}}"
}

// Where each charge stands, as "held no_log", or as "accepted" with the owner's and then the
// charterer's dollars.
pub fn standings() -> List<Text> {
  listed = admin().get("/charges")
  List.filled_by(listed.int_at("items.size"), at => match listed.text_at("items.{at}.status") {
    "held" => "held {listed.text_at("items.{at}.hold")}"
    "accepted" => "accepted {listed.json_at("items.{at}.owner_usd")} {listed.json_at("items.{at}.charterer_usd")}"
    else => listed.text_at("items.{at}.status")
  })
}

// `action` is "review" or "correction".
pub fn allow(action: Str, charge_id: Int, amount: Int) -> Reply {
  body = json.object().put("accepted_amount", amount).put("reason", "Checked").finish()
  admin().post("/charges/{charge_id}/{action}", body)
}

pub fn receipt(call: Str, category: Str, reference: Str, amount: Int) -> Reply {
  body = json.object().put("category", category).put("supplier", "Harbor Services")
  admin().post("{call}/receipts", body.put("reference", reference).put("amount", amount).finish())
}

// The numbers in the object at `path` that have these names, with spaces between them.
pub fn numbers(reply: Reply, path: Str, names: Str) -> Text {
  names.words().map(name => reply.json_at("{path}.{name}")).join(" ")
}

// ## Who bears what

// The first voyage, with one percentage for every category. Returns the paths of its two calls.
pub fn start_two_calls(percent: Int) -> (Text, Text) {
  first = start_call("Thalia")
  expect amend(percent).status() == 204
  (first, "/port-calls/{created_id(admin().post("/port-calls", call_body(1, 1)))}")
}

// Another voyage of the first vessel, for a new charterer.
pub fn add_voyage(name: Str, percent: Int, caps: List<Text> = []) -> Int {
  body = """
    \{"vessel_id":1,"charterer_id":{enter("/charterers", name)},"reference":"{name}",
     "charterer_percent":\{"unless_listed":{percent}},"caps":[{caps.join(",")}]}
    """
  created_id(admin().post("/voyages", body))
}

pub fn amend(percent: Int, caps: List<Text>? = none) -> Reply {
  rest = if caps is some(listed) { ",\"caps\":[{listed.join(",")}]" } else { "" }
  admin().put("/voyages/1/terms", "\{\"charterer_percent\":\{\"unless_listed\":{percent}}{rest}}")
}

// `categories` has spaces between them.
pub fn cap(party: Str, categories: Str, per: Str, limit: Str) -> Text {
  names = categories.words().map(name => json.quote(name)).join(",")
  "\{\"party\":\"{party}\",\"categories\":[{names}],\"per\":\"{per}\",\"limit_usd\":{limit}}"
}

// `percent` is JSON, so it may be "null".
pub fn assign(charge_id: Int, percent: Str) -> Reply {
  body = "\{\"charterer_percent\":{percent},\"reason\":\"Agreed\"}"
  admin().post("/charges/{charge_id}/assignments", body)
}

pub fn move(call: Str, voyage_id: Int) -> Reply {
  admin().put("{call}/voyage", "\{\"voyage_id\":{voyage_id}}")
}

// The same sum in dollars from each item of a list, as in "5000 249.99".
pub fn dollars(path: Str, name: Str) -> Text {
  listed = admin().get(path)
  List
    .filled_by(listed.int_at("items.size"), at => listed.json_at("items.{at}.{name}"))
    .join(" ")
    .replace(".00", "")
}

// The charterer's part of each charge.
pub fn parts() -> Text { dollars("/charges", "charterer_usd") }

// ## What's owed

pub fn unbilled(voyage_id: Int = 1) -> Text {
  dollars("/voyages/{voyage_id}/unbilled", "amount_usd")
}

pub fn invoice(voyage_id: Int = 1) -> Reply { admin().post("/voyages/{voyage_id}/invoices", "") }

// Issues an invoice, and returns its total, or else the code of the refusal.
pub fn invoice_total(voyage_id: Int = 1) -> Text {
  reply = invoice(voyage_id)
  if reply.status() == 201 { reply.json_at("total_usd") } else { reply.text_at("code") }
}

// The first call's balance and its exchange difference on payments, which have to be the same in
// its account and in its agent's statement.
pub fn balance_and_exchange() -> (Local, Usd) {
  account = admin().get("/port-calls/1/account")
  expect admin().get("/agents/1/statement").json_at("items.0.totals") == account.json_at("totals")
  (
    json.decode<Local>(account.json_at("totals.balance")),
    json.decode<Usd>(account.json_at("totals.exchange_on_payments_usd")),
  )
}
