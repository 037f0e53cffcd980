// Runs histories of an office on the server and on the model, and compares what each then shows.
import json
import keys
import random
import server/scenarios { Reply, kill, start }
import ./helpers {
  admin, balance_and_exchange, created_id, invoice, outcome, test_keys, void, with_server,
}
import ./model {
  Bill, Books, Call, Cap, Charge, Invoice, InvoiceLine, Log, Payment, PaymentKind, Service, Terms,
  Voyage, Work, positions,
}

with scenarios, Keys, keys.KeyChecks = test_keys()

// There are few values of each, so that charges often repeat and reach the log.
type Few = Int where 0 <= it <= 3
data Effort { jobs: Few, hours: Few }
data Item { service: Service, effort: Effort, is_dear: Bool }

type Reviser = admin | accountant

// `back` counts from the call's newest charge, bill or payment. A decision accepts that many
// `thirds` of what was billed, and each other number picks from a list of choices.
type Action =
  | bill(first: Item, second: Item?, rate: Few)
  | log(pilots: Effort, tugs: Effort)
  | decide(back: Few, thirds: Few)
  | void_bill(back: Few)
  | amend(terms: Few, caps: Few?)
  | assign(back: Few, percent: Few?)
  | move(voyage: Few)
  | revise(estimate: Few, by: Reviser)
  | pay(kind: PaymentKind, amount: Few)
  | void_payment(back: Few)
  | invoice
  | crash

data Step { call: Few, action: Action }

const rates = [8000, 6400, 9300, 3075]

const choices_of_terms: List<Terms> = [
  Terms { unless_listed: 0, listed: [(:pilotage, 100), (:towage, 100)] },
  Terms { unless_listed: 33 },
  Terms { unless_listed: 50, listed: [(:towage, 0), (:waste, 75)] },
  Terms { unless_listed: 100, listed: [(:pilotage, 10), (:crew, 0)] },
]

// A charge costs about $1,000 or $11,000, so most of these fill up after a few.
const choices_of_caps: List<List<Cap>> = [
  [],
  [Cap { party: :charterer, services: [:crew, :towage, :waste], per: :voyage, limit: 1_200_001 }],
  [
    Cap { party: :owner, services: [:waste, :crew], per: :call, limit: 300_000 },
    Cap { party: :charterer, services: [:pilotage], per: :voyage, limit: 0 },
  ],
  [
    Cap { party: :charterer, services: [:waste, :towage], per: :call, limit: 90_050 },
    Cap { party: :owner, services: [:crew, :pilotage], per: :voyage, limit: 1_500_000 },
  ],
]

fn Effort.work(self) -> Work { Work { jobs: @jobs, hours: @hours * 125 } }

// ## Writing the model's numbers as the server does

fn decimal(units: Int, places: Int) -> Text {
  one = 10.pow(places)
  "{if units < 0 { "-" } else { "" }}{units.abs() / one}.{(units.abs() % one).zero_pad(places)}"
}

fn usd(cents: Int) -> Text { decimal(cents, 2) }
fn local(amount: Int) -> Text { decimal(amount, 3) }

fn figures_json(figures: Map<Text, Int>) -> Text {
  members =
    figures.map((name, n) => "\"{name}\":{if name.ends_with("_usd") { usd(n) } else { local(n) }}")
  "\{{members.join(",")}}"
}

fn terms_json(terms: Terms) -> Text {
  listed = terms.listed.map(((service, percent)) => ",\"{service.name}\":{percent}")
  "\{\"unless_listed\":{terms.unless_listed}{listed.join("")}}"
}

fn cap_json(cap: Cap) -> Text {
  services = cap.services.map(service => service.name).join(" ")
  helpers.cap(cap.party.name, services, cap.per.name, usd(cap.limit))
}

fn estimate_json(call: Call) -> Text {
  """
    \{"rate":{decimal(call.estimate_rate, 4)},"lines":[\{"category":"waste","amount":1},
      \{"category":"towage","amount":{local(call.estimated - 1000)}}]}
    """
}

fn bill_json(charges: [Charge], currency: Str, rate: Int) -> Text {
  lines = charges.map(charge => """
    \{"category":"{charge.service.name}","amount":{local(charge.amount)},
     "jobs":{charge.work.jobs},"hours":{decimal(charge.work.hours, 2)}}
    """)

  helpers.bill_body("late", "L{charges[0].bill}", lines.map(line => line[..]), decimal(rate, 4))
    .replace("EUR", currency)
}

// ## Acting on both

// The calls share voyages, agents and currencies in different ways, and no voyage has its
// charterer's number. So a sum that's grouped by the wrong one comes out wrong.
fn open_books() -> Books {
  books = Books {
    voyages: [
      Voyage { charterer: 1, terms: choices_of_terms[0] },
      Voyage { charterer: 0, terms: choices_of_terms[2] },
    ],
    calls: [
      Call { voyage: 0, agent: 0, currency: "EUR", estimated: 8_000_000, estimate_rate: 8000 },
      Call { voyage: 1, agent: 0, currency: "EUR", estimated: 1_500_000, estimate_rate: 9100 },
      Call { voyage: 0, agent: 1, currency: "EUR", estimated: 9_001_000, estimate_rate: 7000 },
      Call { voyage: 1, agent: 0, currency: "KWD", estimated: 700_001, estimate_rate: 3075 },
    ],
  }

  _ = helpers.enter("/vessels", "Thalia")
  for path in ["/agents", "/charterers"] {
    for name in ["First", "Second"] { _ = helpers.enter(path, name) }
  }

  for at, voyage in books.voyages {
    _ = created_id(
      admin().post(
        "/voyages",
        """
          \{"vessel_id":1,"charterer_id":{voyage.charterer + 1},"reference":"{at}",
           "charterer_percent":{terms_json(voyage.terms)}}
          """,
      )
    )
  }

  for call in books.calls {
    _ = created_id(
      admin().post(
        "/port-calls",
        """
          \{"voyage_id":{call.voyage + 1},"agent_id":{call.agent + 1},"port":"Port",
           "arrives_on":"2027-03-05","currency":"{call.currency}","estimate":{estimate_json(call)}}
          """,
      )
    )
  }

  books
}

fn call_path(call: Int) -> Text { "/port-calls/{call + 1}" }

// Goes round again if the list is short, so that few actions are wasted.
fn count_back(list: [Int], steps: Int) -> Int? {
  if list.is_empty() { none } else { list[list.size - 1 - steps % list.size] }
}

fn act(edit books: Books, step: Step) {
  (call, voyage) = (step.call, books.calls[step.call].voyage)
  bills = positions(books.bills.size, at => books.bills[at].call == call)
  match step.action {
    :bill(first, second, choice) => {
      var items: List<Item> = [first]
      if second is some(item) { items.push(item) }
      add_bill(edit books, call, items, rates[choice])
    }
    :log(pilots, tugs) => {
      log = Log { pilots: pilots.work(), tugs: tugs.work() }
      body = """
        \{"pilot_jobs":{log.pilots.jobs},"pilot_hours":{decimal(log.pilots.hours, 2)},
         "tug_jobs":{log.tugs.jobs},"tug_hours":{decimal(log.tugs.hours, 2)}}
        """
      expect admin().put("{call_path(call)}/log", body).status() == 204
      books.file_log(call, log)
    }
    :decide(back, thirds) => if count_back(books.charges_of(call), back) is some(at) {
      amount = books.charges[at].amount * thirds / 3
      route = if books.is_held(at) { "review" } else { "correction" }
      body = "\{\"accepted_amount\":{local(amount)},\"reason\":\"Checked\"}"
      reply = admin().post("/charges/{at + 1}/{route}", body)
      expect outcome(reply) == if books.standing(at) == "void" { "409 void" } else { "200" }
      books.decide(at, amount)
    }
    :void_bill(back) => if count_back(bills, back) is some(at) {
      held = jobs_that_are("held")
      expect outcome(void(:bill, at + 1)) == outcome_of_void(books.bills[at].is_void)
      expect not jobs_that_are("accepted").any(id => held.has(id))
      books.void_bill(at)
    }
    :amend(choice, choice_of_caps) => {
      var body = "\{\"charterer_percent\":{terms_json(choices_of_terms[choice])}"
      if choice_of_caps is some(at) {
        books.voyages[voyage].caps = choices_of_caps[at]
        body += ",\"caps\":[{choices_of_caps[at].map(cap => cap_json(cap)).join(",")}]"
      }

      body += "}"
      expect admin().put("/voyages/{voyage + 1}/terms", body).status() == 204
      books.voyages[voyage].terms = choices_of_terms[choice]
    }
    :assign(back, choice) => if count_back(books.charges_of(call), back) is some(at) {
      (percent, is_void) = (choice.map(one => [0, 33, 50, 100][one]), books.standing(at) == "void")
      reply = helpers.assign(at + 1, json.encode(percent))
      expect outcome(reply) == if is_void { "409 void" } else { "200" }
      if not is_void { books.charges[at].assigned = percent }
    }
    :move(choice) => {
      to = choice % books.voyages.size
      expect helpers.move(call_path(call), to + 1).int_at("voyage_id") == to + 1
      books.calls[call].voyage = to
    }
    :revise(choice, reviser) => {
      revised = Call {
        ..books.calls[call],
        estimated: 777_125 + choice * 4_000_000,
        estimate_rate: rates[choice],
      }

      is_billed = bills.any(at => reviser == :accountant or not books.bills[at].is_void)
      client = if reviser == :admin { admin() } else { helpers.add_accountant("eleni") }
      reply = client.put("{call_path(call)}/estimate", estimate_json(revised))
      expect outcome(reply) == if is_billed { "409 billed" } else { "204" }
      if not is_billed { books.calls[call] = revised }
    }
    :pay(kind, choice) => {
      amount = [500_000, 777_125, 9_001_000, 20_000_001][choice]
      cents = model.in_cents(amount, 8181 + 700 * Int(kind))
      reference = "TT-{books.payments.size}"
      enter_at_a_rate(
        model.is_unusual(cents, model.in_cents(amount, books.calls[call].estimate_rate)),
        is_confirmed => helpers.pay(
          call_path(call),
          kind.name,
          reference,
          local(amount),
          usd(cents),
          is_confirmed,
        ),
      )

      books.payments.push(Payment { call, kind, amount, cents })
    }
    :void_payment(back) => {
      payments = positions(books.payments.size, at => books.payments[at].call == call)
      if count_back(payments, back) is some(at) {
        expect outcome(void(:payment, at + 1)) == outcome_of_void(books.payments[at].is_void)
        books.payments[at].is_void = true
      }
    }
    :invoice => {
      (reply, lines) = (invoice(voyage + 1), books.unbilled(voyage))
      expect outcome(reply) == if lines.is_empty() { "409 nothing_to_bill" } else { "201" }
      if not lines.is_empty() {
        expect reply.json_at("total_usd") == usd(lines.sum(line => line.cents))
        books.invoices.push(Invoice { voyage, lines })
      }
    }
    :crash => {
      kill()
      start([])
    }
  }

  books.note_accepted()
}

fn add_bill(edit books: Books, call: Int, items: [Item], rate: Int) {
  bill = books.bills.size
  var charges = items.map(item => Charge {
    bill,
    service: item.service,
    amount: if item.is_dear { 9_001_000 } else { 777_125 },
    work: item.effort.work(),
  })

  // A bill that names jobs for any other service is refused, and is then entered without them.
  (path, currency) = ("{call_path(call)}/bills", books.calls[call].currency)
  if charges.any(charge => charge.service is :waste | :crew and charge.work.jobs > 0) {
    expect admin().post(path, bill_json(charges, currency, rate)).status() == 400
    for edit charge in charges {
      if charge.service is :waste | :crew { charge.work.jobs = 0 }
    }
  }

  body = bill_json(charges, currency, rate)
  enter_at_a_rate(model.is_unusual(rate, books.calls[call].estimate_rate), is_confirmed => {
    admin().post(path, if is_confirmed { helpers.confirmed(body) } else { body })
  })

  books.bills.push(Bill { call, rate })
  books.charges.append(charges)
}

// An unusual one is refused, and is then sent again with its rate confirmed.
fn enter_at_a_rate(is_unusual: Bool, send: fn(Bool) -> Reply) {
  if is_unusual { expect outcome(send(false)) == "409 unusual_rate" }
  expect send(is_unusual).status() == 201
}

fn outcome_of_void(was_void: Bool) -> Str {
  if was_void { "409 void" } else { "204" }
}

// The ids of the tug and pilot charges that the server shows with this status.
fn jobs_that_are(status: Str) -> List<Int> {
  listed = admin().get("/charges?status={status}")
  positions(
    listed.int_at("items.size"),
    at => listed.text_at("items.{at}.category") is "towage" | "pilotage",
  ).map(at => listed.int_at("items.{at}.id"))
}

// ## Comparing them

// The named fields of each of a list's items.
fn items(reply: Reply, names: Str) -> List<Text> {
  List.filled_by(reply.int_at("items.size"), at => helpers.numbers(reply, "items.{at}", names))
}

fn compare_charges(books: Books) {
  listed = admin().get("/charges")
  shown = items(
    listed,
    "port_call_id accepted_amount cost_usd owner_usd charterer_usd moved_by_cap_usd invoiced_usd",
  )

  expect shown.size == books.charges.size
  for at, numbers in shown {
    status = listed.text_at("items.{at}.status")
    has_hold = listed.json_at("items.{at}").contains(`"hold":`)
    expect books.standing(at)
      == if has_hold { "{status} {listed.text_at("items.{at}.hold")}" } else { status }
    (cost, invoiced) = (books.cost(at), books.invoiced(at, books.voyage_of(at)))
    dollars =
      [cost.cents, cost.owner, cost.charterer, cost.moved, invoiced].map(cents => usd(cents))
    expect numbers == "{books.call_of(at) + 1} {local(cost.accepted)} {dollars.join(" ")}"
    expect json.parse(listed.json_at("items.{at}")).at("assigned_percent").opt_float()
      == books.charges[at].assigned.map(percent => F64(percent))
  }
}

fn compare_account(books: Books, call: Int) {
  account = admin().get("{call_path(call)}/account")
  costs = books.charges_of(call).map(at => books.cost(at))
  expect account.json_at("totals") == figures_json(books.figures(call))
  expect account.json_at("owner_usd") == usd(costs.sum(cost => cost.owner))
  expect account.json_at("charterer_usd") == usd(costs.sum(cost => cost.charterer))
  expect account.int_at("caps.size") == books.caps_at(call).size
  for at, cap in books.caps_at(call) {
    used = books.used(cap, call)
    expect helpers.numbers(account, "caps.{at}", "used_usd left_usd")
      == "{usd(used)} {usd(cap.limit - used)}"
  }
}

fn compare_sums(books: Books) {
  (first, in_dinars) =
    (figures_json(books.balances(0, "EUR")), figures_json(books.balances(0, "KWD")))
  expect items(admin().get("/balances"), "agent.id currencies") == [
    "1 \{\"EUR\":{first},\"KWD\":{in_dinars}}",
    "2 \{\"EUR\":{figures_json(books.balances(1, "EUR"))}}",
  ]

  waiting = positions(books.voyages.size, at => not books.unbilled(at).is_empty()).map(at => {
    lines = books.unbilled(at)
    "{at + 1} {books.voyages[at].charterer + 1} {lines.size} {usd(lines.sum(line => line.cents))}"
  })

  expect items(admin().get("/unbilled"), "voyage_id charterer_id lines total_usd") == waiting
}

fn compare_lines(books: Books, path: Str, voyage: Int, lines: [InvoiceLine]) {
  expect items(admin().get(path), "voyage_id charge_id port_call_id amount_usd") == lines.map(
    line => "{voyage + 1} {line.charge + 1} {books.call_of(line.charge) + 1} {usd(line.cents)}"
  )
}

// This comes last, so it also shows that each invoice is still as it was issued.
fn compare_details(books: Books) {
  for agent in [0, 1] {
    calls = positions(books.calls.size, at => books.calls[at].agent == agent)
    expect items(admin().get("/agents/{agent + 1}/statement"), "port_call_id totals")
      == calls.map(at => "{at + 1} {figures_json(books.figures(at))}")
  }

  for voyage in 0..books.voyages.size {
    compare_lines(books, "/voyages/{voyage + 1}/unbilled", voyage, books.unbilled(voyage))
    issued = books.invoices.filter(invoice => invoice.voyage == voyage)
    expect items(admin().get("/voyages/{voyage + 1}/invoices"), "total_usd")
      == issued.map(invoice => usd(invoice.lines.sum(line => line.cents)))
  }

  for at, invoice in books.invoices {
    compare_lines(books, "/invoices/{at + 1}/lines", invoice.voyage, invoice.lines)
  }
}

fn run(steps: [Step]) {
  with_server(() => {
    var books = open_books()
    for step in steps {
      act(edit books, step)
      compare_charges(books)
      compare_account(books, step.call)
      compare_sums(books)
    }

    compare_details(books)
  })
}

type Actions = List<Action> where it.size <= 14

test "one call agrees with the model after every step" (
  first: Item,
  second: Item,
  actions: Actions,
) {
  set_time_limit(5m)
  opening: List<Action> = [:bill(first, second, 1)]
  run((opening + actions).map(action => Step { call: 0, action }))
}

// ## Drawing a history
// A generated list is mostly too short to reach the rarer cases, so these histories are drawn from
// seeds. Each test gives the odds of its kinds of step.

type History { rng: random.Rng, steps: List<Step> = [] }

fn History.new(seed: Int) -> History { History { rng: random.new(seed) } }

fn History.add(edit self, count: Int, draw: fn(edit random.Rng) -> Step) {
  for _ in 0..count { @steps.push(draw(edit @rng)) }
}

// Each choice comes with its odds, so one with 2 is picked twice as often as one with 1.
fn pick<T: Copy>(edit rng: random.Rng, odds: [(T, Int)]) -> T {
  one_of(edit rng, odds.flat_map(((choice, times)) => List.filled(times, choice)))
}

fn one_of<T: Copy>(edit rng: random.Rng, choices: [T]) -> T {
  choices[if choices.size == 1 { 0 } else { rng.below(choices.size) }]
}

fn few(edit rng: random.Rng) -> Few { rng.between(0, 3) }

fn few_or_none(edit rng: random.Rng) -> Few? { one_of<Few?>(edit rng, [0, 1, 2, 3, none, none]) }

fn any_effort(edit rng: random.Rng) -> Effort {
  Effort { jobs: few(edit rng), hours: few(edit rng) }
}

fn one_job(edit rng: random.Rng, most_hours: Few) -> Effort {
  Effort { jobs: 1, hours: rng.between(0, most_hours) }
}

fn any_item(edit rng: random.Rng) -> Item {
  effort = Effort { jobs: one_of<Few>(edit rng, [0, 1, 1, 1, 2]), hours: rng.between(0, 2) }
  Item { service: one_of(edit rng, Service.all), effort, is_dear: one_of(edit rng, [true, false]) }
}

// ## Histories of the whole office

type OfficeWork =
  | bill
  | bill_of_one_line
  | log               // of any jobs, with the most hours
  | log_of_most_tugs  // and of any hours for them
  | decide
  | void_bill
  | void_bill_or_payment
  | void_payment_or_crash
  | amend
  | amend_with_caps
  | assign
  | move
  | revise
  | pay
  | advance
  | invoice

const every_call: List<Few> = [0, 1, 2, 3]

fn office_step(edit rng: random.Rng, calls: [Few], odds: [(OfficeWork, Int)]) -> Step {
  (call, a, b) = (one_of(edit rng, calls), few(edit rng), few(edit rng))
  action: Action = match pick(edit rng, odds) {
    :bill => :bill(any_item(edit rng), any_item(edit rng), a)
    :bill_of_one_line => :bill(any_item(edit rng), none, a)
    :log => :log(Effort { jobs: a, hours: 3 }, Effort { jobs: b, hours: 3 })
    :log_of_most_tugs => :log(Effort { jobs: max(a, 1), hours: 3 }, Effort { jobs: 3, hours: b })
    :decide => :decide(a, b)
    :void_bill => :void_bill(a)
    :void_bill_or_payment => if b == 0 { :void_bill(a) } else { :void_payment(a) }
    :void_payment_or_crash => if b == 0 { :crash } else { :void_payment(a) }
    :amend => :amend(a, few_or_none(edit rng))
    :amend_with_caps => :amend(a, b)
    :assign => :assign(a, few_or_none(edit rng))
    :move => :move(a)
    :revise => :revise(a, Reviser.all[b % Reviser.all.size])
    :pay => :pay(one_of(edit rng, PaymentKind.all), a)
    :advance => :pay(:advance, a)
    :invoice => :invoice
  }

  Step { call, action }
}

// Gives each voyage terms of its own, and one of the choices of caps that isn't empty.
fn History.cap_both_voyages(edit self) {
  for call in [0, 1] {
    @add(1, rng => Step { call, action: :amend(terms: 1 + call, caps: rng.between(1, 3)) })
  }
}

test "a busy office agrees with the model after every step" {
  set_time_limit(5m)
  var history = History(seed: each(0..8))
  history.add(80, rng => office_step(edit rng, every_call, [
    (:bill, 6),
    (:log_of_most_tugs, 3),
    (:decide, 2),
    (:void_bill, 1),
    (:amend_with_caps, 1),
    (:revise, 1),
    (:pay, 3),
    (:void_payment_or_crash, 1),
    (:invoice, 2),
    (:assign, 2),
  ]))

  run(history.steps)
}

// Here most steps change how a cap's room is used, and the first voyage's calls get most of them.
test "caps and assignments agree with the model, whichever call changes" {
  set_time_limit(5m)
  var history = History(seed: each(0..8))
  history.cap_both_voyages()
  history.add(45, rng => office_step(edit rng, calls: [0, 0, 2, 2, 1, 3], odds: [
    (:bill, 5),
    (:log, 2),
    (:decide, 2),
    (:assign, 3),
    (:void_bill, 1),
    (:amend, 1),
    (:invoice, 1),
  ]))

  run(history.steps)
}

// Here calls go back and forth between voyages with different caps, which are invoiced often.
test "moves agree with the model, whatever has been invoiced" {
  set_time_limit(5m)
  var history = History(seed: each(0..8))
  history.cap_both_voyages()
  history.add(50, rng => office_step(edit rng, every_call, [
    (:bill, 4),
    (:log, 1),
    (:decide, 1),
    (:assign, 1),
    (:void_bill, 1),
    (:amend, 1),
    (:advance, 1),
    (:move, 6),
    (:invoice, 4),
  ]))

  run(history.steps)
}

// Here one call is billed, paid and refunded in any order, and each sum has a rate of its own.
test "an unpaid bill or an unused advance changes no exchange difference, whatever came before" {
  set_time_limit(5m)
  var history = History(seed: each(0..12))
  history.add(25, rng => office_step(edit rng, calls: [0], odds: [
    (:bill_of_one_line, 4),
    (:pay, 5),
    (:decide, 2),
    (:void_bill_or_payment, 1),
  ]))

  with_server(() => {
    var books = open_books()
    for step in history.steps {
      (balance, before) = balance_and_exchange()
      act(edit books, step)
      is_unpaid = step.action is :bill(_, _, _) and balance >= 0
      is_unused = step.action is :pay(:advance, _) and balance <= 0
      if is_unpaid or is_unused { expect balance_and_exchange().1 == before }
      compare_account(books, 0)
    }
  })
}

// ## Histories of one call's tugs and pilots
// The office's histories seldom have a decision and then a different log on the same charge.

type JobWork = bill | log | decide | void_bill

fn at_first_call(action: Action) -> Step { Step { call: 0, action } }

fn bill_for(item: Item) -> Action { :bill(item, second: none, rate: 0) }

// Every bill is for one tug.
fn tug_step(edit rng: random.Rng, odds: [(JobWork, Int)]) -> Step {
  effort = one_job(edit rng, most_hours: 1)
  at_first_call(match pick(edit rng, odds) {
    :bill => bill_for(Item { service: :towage, effort, is_dear: true })
    :log => :log(pilots: effort, tugs: Effort { jobs: few(edit rng), hours: rng.between(1, 3) })
    :decide => :decide(back: few(edit rng), thirds: few(edit rng))
    :void_bill => :void_bill(few(edit rng))
  })
}

test "one call's tugs agree with the model, as logs and decisions come in any order" {
  set_time_limit(5m)
  var history = History(seed: each(0..12))
  history.add(30, rng => tug_step(edit rng, [(:bill, 2), (:log, 4), (:decide, 3), (:void_bill, 1)]))
  run(history.steps)
}

// Tugs and pilots are billed alike, and rise and fall apart in the log.
fn lapsing_step(edit rng: random.Rng, odds: [(JobWork, Int)]) -> Step {
  at_first_call(match pick(edit rng, odds) {
    :bill => bill_for(Item {
      ..any_item(edit rng),
      service: one_of(edit rng, [Service.towage, :pilotage]),
    })
    :log => :log(any_effort(edit rng), any_effort(edit rng))
    :decide => :decide(back: few(edit rng), thirds: few(edit rng))
    :void_bill => :void_bill(few(edit rng))
  })
}

// Here bills and reviews come before the first log.
test "reviews lapse as in the model, however the log changes" {
  set_time_limit(5m)
  var history = History(seed: each(0..12))
  history.add(6, rng => lapsing_step(edit rng, [(:bill, 2), (:decide, 3)]))
  history.add(24, rng => lapsing_step(edit rng, [(:bill, 2), (:decide, 3), (:log, 5)]))
  run(history.steps)
}

// A void is mostly of an earlier bill than the newest, and a decision is for all or nothing.
fn voiding_step(edit rng: random.Rng, odds: [(JobWork, Int)]) -> Step {
  at_first_call(match pick(edit rng, odds) {
    :bill => {
      service = one_of(edit rng, [Service.towage, :pilotage, :waste, :towage, :pilotage])
      bill_for(Item { service, effort: one_job(edit rng, most_hours: 2), is_dear: true })
    }
    :log => :log(any_effort(edit rng), any_effort(edit rng))
    :decide => :decide(back: few(edit rng), thirds: one_of<Few>(edit rng, [0, 3]))
    :void_bill => :void_bill(back: rng.between(1, 3))
  })
}

// Here the log soon fills up, and bills are often voided while later ones are held.
test "voids release no tug or pilot, and what follows agrees with the model" {
  set_time_limit(5m)
  var history = History(seed: each(0..12))
  history.steps.push(
    at_first_call(:log(Effort { jobs: 1, hours: 3 }, Effort { jobs: 2, hours: 3 }))
  )
  history.add(4, rng => voiding_step(edit rng, [(:bill, 4)]))
  history.add(26, rng => voiding_step(edit rng, [
    (:bill, 4),
    (:void_bill, 3),
    (:decide, 4),
    (:log, 1),
  ]))
  run(history.steps)
}

// Half of the decisions reject a charge, so many of the rest restore one.
fn restoring_step(edit rng: random.Rng, odds: [(JobWork, Int)]) -> Step {
  effort = one_job(edit rng, most_hours: 1)
  at_first_call(match pick(edit rng, odds) {
    :bill => {
      service = pick(edit rng, [(Service.towage, 5), (:pilotage, 1)])
      bill_for(Item { service, effort, is_dear: true })
    }
    :log => :log(Effort { jobs: 1, hours: 3 }, Effort { jobs: rng.between(1, 3), hours: 3 })
    :decide => :decide(back: few(edit rng), thirds: one_of<Few>(edit rng, [0, 0, 2, 3]))
    :void_bill => :void_bill(few(edit rng))
  })
}

test "restored tugs and pilots agree with the model, however they were rejected" {
  set_time_limit(5m)
  var history = History(seed: each(0..12))
  history.add(1, rng => restoring_step(edit rng, [(:log, 1)]))
  history.add(3, rng => restoring_step(edit rng, [(:bill, 1)]))
  history.add(31, rng => restoring_step(edit rng, [
    (:bill, 1),
    (:log, 1),
    (:void_bill, 1),
    (:decide, 7),
  ]))
  run(history.steps)
}
