// Runs histories of an office on the server and on the model, and compares what each then shows.
import json
import keys
import random
import server/scenarios { Reply, kill, start }
import ./helpers {
  admin, balance_and_exchange, created_id, invoice, outcome, test_keys, void, with_server,
}
import ./model {
  Bill, Books, Call, Cap, Charge, Invoice, InvoiceLine, Log, Payment, PaymentKind, Service, Terms,
  Voyage, Work, positions,
}

with scenarios, Keys, keys.KeyChecks = test_keys()

// There are few values of each, so that charges often repeat and reach the log.
type Few = Int where 0 <= it <= 3
data Effort { jobs: Few, hours: Few }
data Item { service: Service, effort: Effort, is_dear: Bool }

type Reviser = admin | accountant

// An action that names a charge, a bill or a payment counts back from the call's newest.
type Action =
  | bill(Item, Item?, Few)
  | log(Effort, Effort)
  | decide(Few, Few)
  | void_bill(Few)
  | amend(Few, Few?)
  | assign(Few, Few?)
  | move(Few)
  | revise(Few, Reviser)
  | pay(PaymentKind, Few)
  | void_payment(Few)
  | invoice
  | crash

data Step { call: Few, action: Action }

const rates = [8000, 6400, 9300, 3075]

const choices_of_terms: List<Terms> = [
  Terms { unless_listed: 0, listed: [(:pilotage, 100), (:towage, 100)] },
  Terms { unless_listed: 33 },
  Terms { unless_listed: 50, listed: [(:towage, 0), (:waste, 75)] },
  Terms { unless_listed: 100, listed: [(:pilotage, 10), (:crew, 0)] },
]

// A charge costs about $1,000 or $11,000, so most of these fill up after a few.
const choices_of_caps: List<List<Cap>> = [
  [],
  [Cap { party: :charterer, services: [:crew, :towage, :waste], per: :voyage, limit: 1_200_001 }],
  [
    Cap { party: :owner, services: [:waste, :crew], per: :call, limit: 300_000 },
    Cap { party: :charterer, services: [:pilotage], per: :voyage, limit: 0 },
  ],
  [
    Cap { party: :charterer, services: [:waste, :towage], per: :call, limit: 90_050 },
    Cap { party: :owner, services: [:crew, :pilotage], per: :voyage, limit: 1_500_000 },
  ],
]

fn Effort.work(self) -> Work { Work { jobs: @jobs, hours: @hours * 125 } }

// ## Writing the model's numbers as the server does

fn decimal(units: Int, places: Int) -> Text {
  one = 10.pow(places)
  "{if units < 0 { "-" } else { "" }}{units.abs() / one}.{(units.abs() % one).zero_pad(places)}"
}

fn usd(cents: Int) -> Text { decimal(cents, 2) }
fn local(amount: Int) -> Text { decimal(amount, 3) }

fn figures_json(figures: Map<Text, Int>) -> Text {
  members =
    figures.map((name, n) => "\"{name}\":{if name.ends_with("_usd") { usd(n) } else { local(n) }}")
  "\{{members.join(",")}}"
}

fn terms_json(terms: Terms) -> Text {
  listed = terms.listed.map(((service, percent)) => ",\"{service.name}\":{percent}")
  "\{\"unless_listed\":{terms.unless_listed}{listed.join("")}}"
}

fn cap_json(cap: Cap) -> Text {
  services = cap.services.map(service => service.name).join(" ")
  helpers.cap(cap.party.name, services, cap.per.name, usd(cap.limit))
}

fn estimate_json(call: Call) -> Text {
  """
    \{"rate":{decimal(call.estimate_rate, 4)},"lines":[\{"category":"waste","amount":1},
      \{"category":"towage","amount":{local(call.estimated - 1000)}}]}
    """
}

fn bill_json(charges: [Charge], currency: Str, rate: Int) -> Text {
  lines = charges.map(charge => """
    \{"category":"{charge.service.name}","amount":{local(charge.amount)},
     "jobs":{charge.work.jobs},"hours":{decimal(charge.work.hours, 2)}}
    """)

  helpers.bill_body("late", "L{charges[0].bill}", lines.map(line => line[..]), decimal(rate, 4))
    .replace("EUR", currency)
}

// ## Acting on both

// The calls share voyages, agents and currencies in different ways, and no voyage has its
// charterer's number. So a sum that's grouped by the wrong one comes out wrong.
fn open_books() -> Books {
  books = Books {
    voyages: [
      Voyage { charterer: 1, terms: choices_of_terms[0] },
      Voyage { charterer: 0, terms: choices_of_terms[2] },
    ],
    calls: [
      Call { voyage: 0, agent: 0, currency: "EUR", estimated: 8_000_000, estimate_rate: 8000 },
      Call { voyage: 1, agent: 0, currency: "EUR", estimated: 1_500_000, estimate_rate: 9100 },
      Call { voyage: 0, agent: 1, currency: "EUR", estimated: 9_001_000, estimate_rate: 7000 },
      Call { voyage: 1, agent: 0, currency: "KWD", estimated: 700_001, estimate_rate: 3075 },
    ],
  }

  _ = helpers.enter("/vessels", "Thalia")
  for path in ["/agents", "/charterers"] {
    for name in ["First", "Second"] { _ = helpers.enter(path, name) }
  }

  for at, voyage in books.voyages {
    _ = created_id(
      admin().post(
        "/voyages",
        """
          \{"vessel_id":1,"charterer_id":{voyage.charterer + 1},"reference":"{at}",
           "charterer_percent":{terms_json(voyage.terms)}}
          """,
      )
    )
  }

  for call in books.calls {
    _ = created_id(
      admin().post(
        "/port-calls",
        """
          \{"voyage_id":{call.voyage + 1},"agent_id":{call.agent + 1},"port":"Port",
           "arrives_on":"2027-03-05","currency":"{call.currency}","estimate":{estimate_json(call)}}
          """,
      )
    )
  }

  books
}

fn call_path(call: Int) -> Text { "/port-calls/{call + 1}" }

// Goes round again if the list is short, so that few actions are wasted.
fn count_back(list: [Int], steps: Int) -> Int? {
  if list.is_empty() { none } else { list[list.size - 1 - steps % list.size] }
}

fn act(edit books: Books, step: Step) {
  (call, voyage) = (step.call, books.calls[step.call].voyage)
  bills = positions(books.bills.size, at => books.bills[at].call == call)
  match step.action {
    :bill(first, second, choice) => {
      var items: List<Item> = [first]
      if second is some(item) { items.push(item) }
      add_bill(edit books, call, items, rates[choice])
    }
    :log(pilots, tugs) => {
      log = Log { pilots: pilots.work(), tugs: tugs.work() }
      body = """
        \{"pilot_jobs":{log.pilots.jobs},"pilot_hours":{decimal(log.pilots.hours, 2)},
         "tug_jobs":{log.tugs.jobs},"tug_hours":{decimal(log.tugs.hours, 2)}}
        """
      expect admin().put("{call_path(call)}/log", body).status() == 204
      books.file_log(call, log)
    }
    :decide(back, thirds) => if count_back(books.charges_of(call), back) is some(at) {
      amount = books.charges[at].amount * thirds / 3
      route = if books.is_held(at) { "review" } else { "correction" }
      body = "\{\"accepted_amount\":{local(amount)},\"reason\":\"Checked\"}"
      reply = admin().post("/charges/{at + 1}/{route}", body)
      expect outcome(reply) == if books.standing(at) == "void" { "409 void" } else { "200" }
      books.decide(at, amount)
    }
    :void_bill(back) => if count_back(bills, back) is some(at) {
      held = jobs_that_are("held")
      expect outcome(void(:bill, at + 1)) == outcome_of_void(books.bills[at].is_void)
      expect not jobs_that_are("accepted").any(id => held.has(id))
      books.void_bill(at)
    }
    :amend(choice, choice_of_caps) => {
      var body = "\{\"charterer_percent\":{terms_json(choices_of_terms[choice])}"
      if choice_of_caps is some(at) {
        books.voyages[voyage].caps = choices_of_caps[at]
        body += ",\"caps\":[{choices_of_caps[at].map(cap => cap_json(cap)).join(",")}]"
      }

      body += "}"
      expect admin().put("/voyages/{voyage + 1}/terms", body).status() == 204
      books.voyages[voyage].terms = choices_of_terms[choice]
    }
    :assign(back, choice) => if count_back(books.charges_of(call), back) is some(at) {
      (percent, is_void) = (choice.map(one => [0, 33, 50, 100][one]), books.standing(at) == "void")
      reply = helpers.assign(at + 1, json.encode(percent))
      expect outcome(reply) == if is_void { "409 void" } else { "200" }
      if not is_void { books.charges[at].assigned = percent }
    }
    :move(choice) => {
      to = choice % books.voyages.size
      expect helpers.move(call_path(call), to + 1).int_at("voyage_id") == to + 1
      books.calls[call].voyage = to
    }
    :revise(choice, reviser) => {
      revised = Call {
        ..books.calls[call],
        estimated: 777_125 + choice * 4_000_000,
        estimate_rate: rates[choice],
      }

      is_billed = bills.any(at => reviser == :accountant or not books.bills[at].is_void)
      client = if reviser == :admin { admin() } else { helpers.add_accountant("eleni") }
      reply = client.put("{call_path(call)}/estimate", estimate_json(revised))
      expect outcome(reply) == if is_billed { "409 billed" } else { "204" }
      if not is_billed { books.calls[call] = revised }
    }
    :pay(kind, choice) => {
      amount = [500_000, 777_125, 9_001_000, 20_000_001][choice]
      cents = model.in_cents(amount, 8181 + 700 * Int(kind))
      reference = "TT-{books.payments.size}"
      enter_at_a_rate(
        model.is_unusual(cents, model.in_cents(amount, books.calls[call].estimate_rate)),
        is_confirmed => helpers.pay(
          call_path(call),
          kind.name,
          reference,
          local(amount),
          usd(cents),
          is_confirmed,
        ),
      )

      books.payments.push(Payment { call, kind, amount, cents })
    }
    :void_payment(back) => {
      payments = positions(books.payments.size, at => books.payments[at].call == call)
      if count_back(payments, back) is some(at) {
        expect outcome(void(:payment, at + 1)) == outcome_of_void(books.payments[at].is_void)
        books.payments[at].is_void = true
      }
    }
    :invoice => {
      (reply, lines) = (invoice(voyage + 1), books.unbilled(voyage))
      expect outcome(reply) == if lines.is_empty() { "409 nothing_to_bill" } else { "201" }
      if not lines.is_empty() {
        expect reply.json_at("total_usd") == usd(lines.sum(line => line.cents))
        books.invoices.push(Invoice { voyage, lines })
      }
    }
    :crash => {
      kill()
      start([])
    }
  }
}

fn add_bill(edit books: Books, call: Int, items: [Item], rate: Int) {
  bill = books.bills.size
  var charges = items.map(item => Charge {
    bill,
    service: item.service,
    amount: if item.is_dear { 9_001_000 } else { 777_125 },
    work: item.effort.work(),
  })

  // A bill that names jobs for any other service is refused, and is then entered without them.
  (path, currency) = ("{call_path(call)}/bills", books.calls[call].currency)
  if charges.any(charge => charge.service is :waste | :crew and charge.work.jobs > 0) {
    expect admin().post(path, bill_json(charges, currency, rate)).status() == 400
    for edit charge in charges {
      if charge.service is :waste | :crew { charge.work.jobs = 0 }
    }
  }

  body = bill_json(charges, currency, rate)
  enter_at_a_rate(model.is_unusual(rate, books.calls[call].estimate_rate), is_confirmed => {
    admin().post(path, if is_confirmed { helpers.confirmed(body) } else { body })
  })

  books.bills.push(Bill { call, rate })
  books.charges.append(charges)
}

// An unusual one is refused, and is then sent again with its rate confirmed.
fn enter_at_a_rate(is_unusual: Bool, send: fn(Bool) -> Reply) {
  if is_unusual { expect outcome(send(false)) == "409 unusual_rate" }
  expect send(is_unusual).status() == 201
}

fn outcome_of_void(was_void: Bool) -> Str {
  if was_void { "409 void" } else { "204" }
}

// The ids of the tug and pilot charges that the server shows with this status.
fn jobs_that_are(status: Str) -> List<Int> {
  listed = admin().get("/charges?status={status}")
  positions(
    listed.int_at("items.size"),
    at => listed.text_at("items.{at}.category") is "towage" | "pilotage",
  ).map(at => listed.int_at("items.{at}.id"))
}

// ## Comparing them

// The named fields of each of a list's items.
fn items(reply: Reply, names: Str) -> List<Text> {
  List.filled_by(reply.int_at("items.size"), at => helpers.numbers(reply, "items.{at}", names))
}

fn compare_charges(books: Books) {
  listed = admin().get("/charges")
  shown = items(
    listed,
    "port_call_id accepted_amount cost_usd owner_usd charterer_usd moved_by_cap_usd invoiced_usd",
  )

  expect shown.size == books.charges.size
  for at, numbers in shown {
    status = listed.text_at("items.{at}.status")
    has_hold = listed.json_at("items.{at}").contains(`"hold":`)
    expect books.standing(at)
      == if has_hold { "{status} {listed.text_at("items.{at}.hold")}" } else { status }
    (cost, invoiced) = (books.cost(at), books.invoiced(at, books.voyage_of(at)))
    dollars =
      [cost.cents, cost.owner, cost.charterer, cost.moved, invoiced].map(cents => usd(cents))
    expect numbers == "{books.call_of(at) + 1} {local(cost.accepted)} {dollars.join(" ")}"
    expect json.parse(listed.json_at("items.{at}")).at("assigned_percent").opt_float()
      == books.charges[at].assigned.map(percent => F64(percent))
  }
}

fn compare_account(books: Books, call: Int) {
  account = admin().get("{call_path(call)}/account")
  costs = books.charges_of(call).map(at => books.cost(at))
  expect account.json_at("totals") == figures_json(books.figures(call))
  expect account.json_at("owner_usd") == usd(costs.sum(cost => cost.owner))
  expect account.json_at("charterer_usd") == usd(costs.sum(cost => cost.charterer))
  expect account.int_at("caps.size") == books.caps_at(call).size
  for at, cap in books.caps_at(call) {
    used = books.used(cap, call)
    expect helpers.numbers(account, "caps.{at}", "used_usd left_usd")
      == "{usd(used)} {usd(cap.limit - used)}"
  }
}

fn compare_sums(books: Books) {
  (first, in_dinars) =
    (figures_json(books.balances(0, "EUR")), figures_json(books.balances(0, "KWD")))
  expect items(admin().get("/balances"), "agent.id currencies") == [
    "1 \{\"EUR\":{first},\"KWD\":{in_dinars}}",
    "2 \{\"EUR\":{figures_json(books.balances(1, "EUR"))}}",
  ]

  waiting = positions(books.voyages.size, at => not books.unbilled(at).is_empty()).map(at => {
    lines = books.unbilled(at)
    "{at + 1} {books.voyages[at].charterer + 1} {lines.size} {usd(lines.sum(line => line.cents))}"
  })

  expect items(admin().get("/unbilled"), "voyage_id charterer_id lines total_usd") == waiting
}

fn compare_lines(books: Books, path: Str, voyage: Int, lines: [InvoiceLine]) {
  expect items(admin().get(path), "voyage_id charge_id port_call_id amount_usd") == lines.map(
    line => "{voyage + 1} {line.charge + 1} {books.call_of(line.charge) + 1} {usd(line.cents)}"
  )
}

// This comes last, so it also shows that each invoice is still as it was issued.
fn compare_details(books: Books) {
  for agent in [0, 1] {
    calls = positions(books.calls.size, at => books.calls[at].agent == agent)
    expect items(admin().get("/agents/{agent + 1}/statement"), "port_call_id totals")
      == calls.map(at => "{at + 1} {figures_json(books.figures(at))}")
  }

  for voyage in 0..books.voyages.size {
    compare_lines(books, "/voyages/{voyage + 1}/unbilled", voyage, books.unbilled(voyage))
    issued = books.invoices.filter(invoice => invoice.voyage == voyage)
    expect items(admin().get("/voyages/{voyage + 1}/invoices"), "total_usd")
      == issued.map(invoice => usd(invoice.lines.sum(line => line.cents)))
  }

  for at, invoice in books.invoices {
    compare_lines(books, "/invoices/{at + 1}/lines", invoice.voyage, invoice.lines)
  }
}

fn run(steps: [Step]) {
  with_server(() => {
    var books = open_books()
    for step in steps {
      act(edit books, step)
      books.note_accepted()
      compare_charges(books)
      compare_account(books, step.call)
      compare_sums(books)
    }

    compare_details(books)
  })
}

type Actions = List<Action> where it.size <= 14

test "one call agrees with the model after every step" (
  first: Item,
  second: Item,
  actions: Actions,
) {
  set_time_limit(5m)
  opening: List<Action> = [:bill(first, second, 1)]
  run((opening + actions).map(action => Step { call: 0, action }))
}

// A generated list is mostly too short to fill four calls, so these histories are drawn evenly.
fn draw_step(edit rng: random.Rng) -> Step {
  [call, a, b] = [rng.below(4), rng.below(4), rng.below(4)]
  action: Action = match rng.below(22) {
    0..=5 => :bill(draw_item(edit rng), draw_item(edit rng), a)
    6..=8 => :log(Effort { jobs: max(a, 1), hours: 3 }, Effort { jobs: 3, hours: b })
    9..=10 => :decide(a, b)
    11 => :void_bill(a)
    12 => :amend(a, b)
    13 => :revise(a, Reviser.all[b % 2])
    14..=16 => :pay(PaymentKind.all[rng.below(3)], a)
    17 => if b == 0 { :crash } else { :void_payment(a) }
    18..=19 => :invoice
    else => :assign(a, draw_or_none(edit rng))
  }

  Step { call, action }
}

fn draw_or_none(edit rng: random.Rng) -> Few? { Few.of(rng.below(6)) }

fn draw_item(edit rng: random.Rng) -> Item {
  effort = Effort { jobs: [0, 1, 1, 1, 2][rng.below(5)], hours: rng.below(3) }
  Item { service: Service.all[rng.below(4)], effort, is_dear: rng.below(2) == 0 }
}

test "a busy office agrees with the model after every step" {
  set_time_limit(5m)
  var rng = random.new(each(0..8)), steps = List<Step>()
  for _ in 0..80 { steps.push(draw_step(edit rng)) }
  run(steps)
}

// The histories above seldom have a decision and then a different log on the same charge.
test "one call's tugs agree with the model, as logs and decisions come in any order" {
  set_time_limit(5m)
  var rng = random.new(each(0..12)), steps = List<Step>()
  for _ in 0..30 {
    effort = Effort { jobs: 1, hours: rng.below(2) }
    action: Action = match rng.below(10) {
      0..=1 => :bill(Item { service: :towage, effort, is_dear: true }, none, 0)
      2..=5 => :log(effort, Effort { jobs: rng.below(4), hours: 1 + rng.below(3) })
      6..=8 => :decide(rng.below(4), rng.below(4))
      else => :void_bill(rng.below(4))
    }

    steps.push(Step { call: 0, action })
  }

  run(steps)
}

// Here bills and reviews often come before the first log, and tugs and pilots rise and fall apart.
test "reviews lapse as in the model, however the log changes" {
  set_time_limit(5m)
  var rng = random.new(each(0..12)), steps = List<Step>()
  for at in 0..30 {
    action: Action = match rng.below(if at < 6 { 5 } else { 10 }) {
      0..=1 => {
        item = Item {
          ..draw_item(edit rng),
          service: if rng.below(2) == 0 { :towage } else { :pilotage },
        }

        :bill(item, none, 0)
      }
      2..=4 => :decide(rng.below(4), rng.below(4))
      else => :log(draw_logged(edit rng), draw_logged(edit rng))
    }

    steps.push(Step { call: 0, action })
  }

  run(steps)
}

fn draw_logged(edit rng: random.Rng) -> Effort {
  Effort { jobs: rng.below(4), hours: rng.below(4) }
}

// Here the log soon fills up, and bills are often voided while later ones are held.
test "voids release no tug or pilot, and what follows agrees with the model" {
  set_time_limit(5m)
  var rng = random.new(each(0..12)), steps = List<Step>()
  steps.push(Step {
    call: 0,
    action: :log(Effort { jobs: 1, hours: 3 }, Effort { jobs: 2, hours: 3 }),
  })

  for at in 0..30 {
    action: Action = match rng.below(if at < 4 { 4 } else { 12 }) {
      0..=3 => {
        service = Service.all[rng.below(5) % 3]
        :bill(
          Item { service, effort: Effort { jobs: 1, hours: rng.below(3) }, is_dear: true },
          none,
          0,
        )
      }
      4..=6 => :void_bill(1 + rng.below(3))
      7..=10 => :decide(rng.below(4), 3 * rng.below(2))
      else => :log(draw_logged(edit rng), draw_logged(edit rng))
    }

    steps.push(Step { call: 0, action })
  }

  run(steps)
}

// Here both voyages start with caps, and most steps change how their room is used.
test "caps and assignments agree with the model, whichever call changes" {
  set_time_limit(5m)
  var rng = random.new(each(0..8)), steps = List<Step>()
  for call in [0, 1] {
    steps.push(Step { call, action: :amend(1 + call, 1 + rng.below(3)) })
  }

  for _ in 0..45 {
    [call, a, b] = [[0, 0, 2, 2, 1, 3][rng.below(6)], rng.below(4), rng.below(4)]
    action: Action = match rng.below(15) {
      0..=4 => :bill(draw_item(edit rng), draw_item(edit rng), a)
      5..=6 => :log(Effort { jobs: a, hours: 3 }, Effort { jobs: b, hours: 3 })
      7..=8 => :decide(a, b)
      9..=11 => :assign(a, draw_or_none(edit rng))
      12 => :void_bill(a)
      13 => :amend(a, draw_or_none(edit rng))
      else => :invoice
    }

    steps.push(Step { call, action })
  }

  run(steps)
}

// Here calls go back and forth between voyages with different caps, which are invoiced often.
test "moves agree with the model, whatever has been invoiced" {
  set_time_limit(5m)
  var rng = random.new(each(0..8)), steps = List<Step>()
  for call in [0, 1] {
    steps.push(Step { call, action: :amend(1 + call, 1 + rng.below(3)) })
  }

  for _ in 0..50 {
    [call, a, b] = [rng.below(4), rng.below(4), rng.below(4)]
    action: Action = match rng.below(20) {
      0..=3 => :bill(draw_item(edit rng), draw_item(edit rng), a)
      4 => :log(Effort { jobs: a, hours: 3 }, Effort { jobs: b, hours: 3 })
      5 => :decide(a, b)
      6 => :assign(a, draw_or_none(edit rng))
      7 => :void_bill(a)
      8 => :amend(a, draw_or_none(edit rng))
      9 => :pay(:advance, a)
      10..=15 => :move(a)
      else => :invoice
    }

    steps.push(Step { call, action })
  }

  run(steps)
}

// Here one call is billed, paid and refunded in any order, and each sum has a rate of its own.
test "an unpaid bill or an unused advance changes no exchange difference, whatever came before" {
  set_time_limit(5m)
  var rng = random.new(each(0..12))
  with_server(() => {
    var books = open_books()
    for _ in 0..25 {
      [a, b] = [rng.below(4), rng.below(4)]
      action: Action = match rng.below(12) {
        0..=3 => :bill(draw_item(edit rng), none, a)
        4..=8 => :pay(PaymentKind.all[rng.below(3)], a)
        9..=10 => :decide(a, b)
        else => if b == 0 { :void_bill(a) } else { :void_payment(a) }
      }

      (balance, before) = balance_and_exchange()
      act(edit books, Step { call: 0, action })
      books.note_accepted()
      is_unpaid = action is :bill(_, _, _) and balance >= 0
      is_unused = action is :pay(:advance, _) and balance <= 0
      if is_unpaid or is_unused { expect balance_and_exchange().1 == before }
      compare_account(books, 0)
    }
  })
}

// Here half of the decisions reject a charge, so many of the rest restore one.
test "restored tugs and pilots agree with the model, however they were rejected" {
  set_time_limit(5m)
  var rng = random.new(each(0..12)), steps = List<Step>()
  for at in 0..35 {
    effort = Effort { jobs: 1, hours: rng.below(2) }
    action: Action = match if at < 4 { at } else { 3 + rng.below(10) } {
      0 | 4 => :log(Effort { jobs: 1, hours: 3 }, Effort { jobs: 1 + rng.below(3), hours: 3 })
      1..=3 =>
        :bill(Item { service: Service.all[rng.below(6) / 5], effort, is_dear: true }, none, 0)
      5 => :void_bill(rng.below(4))
      else => :decide(rng.below(4), [0, 0, 2, 3][rng.below(4)])
    }

    steps.push(Step { call: 0, action })
  }

  run(steps)
}
