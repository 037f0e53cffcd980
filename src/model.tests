// Runs generated histories of one call on the server and on a plain model, which calls none of the
// server's code. The model counts whole euros and US cents.
import keys
import server/scenarios { kill, start }
import ./helpers { admin, test_keys, with_server }

with scenarios, Keys, keys.KeyChecks = test_keys()

// There are few values of each, so that charges often repeat and reach the log.
type Few = Int where 0 <= it <= 3
type Service = towage | pilotage | waste
data Item { service: Service, jobs: Few, is_dear: Bool }

type Action =
  | bill(Item, Item?, Few)
  | log(Few)
  | decide(Few, Few)
  | void(Few)
  | amend(Few)
  | pay
  | invoice
  | crash

type Actions = List<Action> where it.size <= 14

const euro_cents_per_dollar = [80, 64, 93, 107]
const percents = [0, 33, 50, 100]

fn Item.euros(self) -> Int {
  if @is_dear { 9001 } else { 777 }
}

data Entry { item: Item, bill: Int, rate: Int, allowed: Int? = none }

data Model {
  entries: List<Entry> = [],
  is_void: List<Bool> = [],
  tugs_logged: Int? = none,
  percent: Int? = none,
  euros_paid: Int = 0,
  cents_invoiced: Int = 0,
}

fn Model.is_held(self, at: Int) -> Bool {
  entry = @entries[at]
  if @is_void[entry.bill] or entry.allowed is not none { return false }
  alike = @entries[..=at].filter(
    other => other.item.service == entry.item.service and not @is_void[other.bill]
  )
  if entry.item.service == :waste {
    return alike.any(other => other.bill != entry.bill and other.item.euros() == entry.item.euros())
  }

  tugs = @tugs_logged else return true
  jobs = alike.filter(other => other.allowed != some(0)).sum(other => other.item.jobs)
  entry.item.jobs == 0 or jobs > if entry.item.service == :towage { tugs } else { 2 }
}

data Sums { accepted: Int = 0, held: Int = 0, cost: Int = 0, charterer: Int = 0 }

fn Model.sums(self) -> Sums {
  var sums = Sums {}
  for at, entry in @entries {
    if @is_held(at) { sums.held += entry.item.euros() }
    if @is_held(at) or @is_void[entry.bill] { continue }
    euros = entry.allowed else entry.item.euros()
    cents = (euros * 20_000 + entry.rate) / (2 * entry.rate)
    percent = @percent else if entry.item.service == :waste { 0 } else { 100 }
    owners_cents = (cents * (100 - percent) + 50) / 100
    sums.accepted += euros
    sums.cost += cents
    sums.charterer += cents - owners_cents
  }

  sums
}

fn Model.act(edit self, call: Str, action: Action) {
  match action {
    :bill(first, second, choice) => {
      var items: List<Item> = [first]
      if second is some(item) { items.push(item) }
      (rate, bill) = (euro_cents_per_dollar[choice], @is_void.size)
      lines = items.map(item => helpers.line(item.service.name, item.euros(), item.jobs))
      expect helpers.bill(call, "late", "L{bill}", lines.map(line => line[..]), hundredths(rate))
          .status()
        == 201
      for item in items { @entries.push(Entry { item, bill, rate }) }
      @is_void.push(false)
    }
    :log(tugs) => {
      expect admin().put("{call}/log", helpers.log_of(tugs)).status() == 204
      @tugs_logged = tugs
    }
    :decide(at, thirds) => if @entries.get(at) is some(entry) {
      (euros, is_void) = (entry.item.euros() * thirds / 3, @is_void[entry.bill])
      reply = helpers.allow(if @is_held(at) { "review" } else { "correction" }, at + 1, euros)
      expect reply.status() == if is_void { 409 } else { 200 }
      @entries[at].allowed = euros
    }
    :void(bill) => if bill < @is_void.size {
      reply = admin().post("/bills/{bill + 1}/void", helpers.entered_wrongly)
      expect reply.status() == if @is_void[bill] { 409 } else { 204 }
      @is_void[bill] = true
    }
    :amend(choice) => {
      body = "\{\"charterer_percent\":\{\"unless_listed\":{percents[choice]}}}"
      expect admin().put("/voyages/1/terms", body).status() == 204
      @percent = percents[choice]
    }
    :pay => {
      expect helpers.pay(call, "advance", "TT-{@euros_paid}", "500", "611.11").status() == 201
      @euros_paid += 500
    }
    :invoice => {
      (reply, due) = (admin().post("/voyages/1/invoices", ""), @sums().charterer - @cents_invoiced)
      if reply.status() == 201 {
        expect reply.json_at("total_usd") == hundredths(due)
      } else {
        expect helpers.outcome(reply) == "409 nothing_to_bill" and due == 0
      }

      @cents_invoiced += due
    }
    :crash => {
      kill()
      start([])
    }
  }
}

fn hundredths(n: Int) -> Text {
  "{if n < 0 { "-" } else { "" }}{n.abs() / 100}.{(n.abs() % 100).zero_pad(2)}"
}

fn Model.compare(self, call: Str) {
  (sums, account) = (@sums(), admin().get("{call}/account"))
  expect account.json_at("owner_usd") == hundredths(sums.cost - sums.charterer)
  expect account.json_at("charterer_usd") == hundredths(sums.charterer)

  // The estimate is 8,000 euros, at $1.25 each.
  totals = "items.0.currencies.EUR"
  balances = admin().get("/balances")
  expect balances.json_at(totals) == account.json_at("totals")
  expect balances.json_at("{totals}.held") == "{sums.held}.000"
  expect balances.json_at("{totals}.balance") == "{sums.accepted - @euros_paid}.000"
  expect balances.json_at("{totals}.overrun_usd") == hundredths(max(sums.accepted - 8000, 0) * 125)
  expect balances.json_at("{totals}.exchange_on_bills_usd")
    == hundredths(sums.cost - sums.accepted * 125)

  unbilled = admin().get("/unbilled")
  total = if unbilled.int_at("items.size") == 0 {
    "0.00"
  } else {
    unbilled.json_at("items.0.total_usd")
  }

  expect total == hundredths(sums.charterer - @cents_invoiced)
}

test "the server agrees with the model after every step" (
  first: Item,
  second: Item,
  actions: Actions,
) {
  set_time_limit(5m)
  with_server(() => {
    call = helpers.start_call("Thalia")
    var model = Model {}
    model.act(call, :bill(first, second, 1))
    for action in actions {
      model.act(call, action)
      model.compare(call)
    }
  })
}
