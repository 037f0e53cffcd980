// A plain model of the office's books, written from SPEC.md, NOTES.md and README.md. It calls none
// of the server's code, and works everything out again each time that it's asked.
//
// It counts thousandths of a port's currency, US cents and hundredths of an hour. A rate is the
// ten-thousandths that a dollar buys. A row's id is its position plus one.

pub type Service = towage | pilotage | waste | crew
pub type PaymentKind = advance | settlement | refund

pub data Work { jobs: Int, hours: Int }
pub data Log { pilots: Work, tugs: Work }
pub data Terms { unless_listed: Int, listed: List<(Service, Int)> = [] }
pub type Party = owner | charterer
pub type Per = call | voyage
pub data Cap { party: Party, services: List<Service>, per: Per, limit: Int }
pub data Voyage { charterer: Int, terms: Terms, caps: List<Cap> = [] }

pub data Call {
  voyage: Int,
  agent: Int,
  currency: Text,
  estimated: Int,
  estimate_rate: Int,
  log: Log? = none,
}

pub data Bill { call: Int, rate: Int, is_void: Bool = false }

pub data Charge {
  bill: Int,
  service: Service,
  amount: Int,
  work: Work,
  allowed: Int? = none,
  is_overruled: Bool = false,  // An accountant's decision lets it off being vetted.
  was_accepted: Bool = false,
  awaits_review: Bool = false,  // A void would have released it, and no review has accepted it.
  assigned: Int? = none,
}

pub data Payment { call: Int, kind: PaymentKind, amount: Int, cents: Int, is_void: Bool = false }
pub data InvoiceLine { charge: Int, cents: Int }
pub data Invoice { voyage: Int, lines: List<InvoiceLine> }

pub data Books {
  voyages: List<Voyage>,
  calls: List<Call>,
  bills: List<Bill> = [],
  charges: List<Charge> = [],
  payments: List<Payment> = [],
  invoices: List<Invoice> = [],
}

fn nearest(numerator: Int, denominator: Int) -> Int {
  numerator / denominator + if 2 * (numerator % denominator) >= denominator { 1 } else { 0 }
}

pub fn in_cents(amount: Int, rate: Int) -> Int { nearest(amount * 1000, rate) }

pub fn is_unusual(given: Int, expected: Int) -> Bool {
  10 * given < 9 * expected or 10 * given > 11 * expected
}

// The positions below `size` that pass the test.
pub fn positions(size: Int, test: fn(Int) -> Bool) -> List<Int> {
  List.filled_by(size, at => at).filter(at => test(at))
}

// ## Where a charge stands

pub fn Books.call_of(self, charge: Int) -> Int { @bills[@charges[charge].bill].call }

pub fn Books.charges_of(self, call: Int) -> List<Int> {
  positions(@charges.size, at => @call_of(at) == call)
}

// Those of `charges` that are for the same service at the same call, and aren't void.
fn Books.like(self, at: Int, charges: [Charge]) -> List<Charge> {
  charges.filter(other => {
    bill = @bills[other.bill]
    other.service == @charges[at].service and bill.call == @call_of(at) and not bill.is_void
  })
}

// Its status, and for one that's held, why.
pub fn Books.standing(self, at: Int) -> Str {
  charge = @charges[at]
  if @bills[charge.bill].is_void { return "void" }
  if charge.allowed == some(0) { return "rejected" }
  if charge.is_overruled { return "accepted" }
  if charge.awaits_review { return "held was_beyond_log" }

  var alike = @like(at, @charges[..=at])
  if charge.service is :waste | :crew {
    is_repeat = alike.any(other => other.bill < charge.bill and other.amount == charge.amount)
    return if is_repeat { "held repeats_a_charge" } else { "accepted" }
  }

  log = @calls[@call_of(at)].log else return "held no_log"
  if charge.work.jobs == 0 { return "held no_job_named" }
  var left = log.of(charge.service)
  if not charge.was_accepted {
    staying = positions(@charges.size, later => later > at and @stays_accepted(later))
    alike += @like(at, staying.map(later => @charges[later]))
  }

  for other in alike.filter(one => one.allowed != some(0)) {
    left.jobs -= other.work.jobs
    left.hours -= other.work.hours
  }

  if left.jobs < 0 or left.hours < 0 { "held beyond_log" } else { "accepted" }
}

fn Books.stays_accepted(self, at: Int) -> Bool {
  (@charges[at].was_accepted or @charges[at].is_overruled) and @standing(at) == "accepted"
}

pub fn Books.is_held(self, at: Int) -> Bool { @standing(at).starts_with("held") }

fn Log.of(self, service: Service) -> Work {
  if service == :towage { @tugs } else { @pilots }
}

// A first or a lower log ends the reviews that it contradicts.
pub fn Books.file_log(edit self, call: Int, log: Log) {
  lapsing = @charges_of(call).filter(at => {
    charge = @charges[at]
    if charge.service is :waste | :crew or charge.work.jobs == 0 { return false }
    if not charge.is_overruled or not charge.was_accepted { return false }
    (now, before) = (log.of(charge.service), @calls[call].log?.of(charge.service))
    if before is some(was) and now.jobs >= was.jobs and now.hours >= was.hours { return false }
    accepted = @like(at, @charges[..=at]).filter(one => one.was_accepted)
    accepted.sum(one => one.work.jobs) > now.jobs or accepted.sum(one => one.work.hours) > now.hours
  })

  for at in lapsing {
    @charges[at].is_overruled = false
    @charges[at].was_accepted = false
  }

  @calls[call].log = log
}

// What was held as beyond the log stays held, even if the log now has room for it.
pub fn Books.void_bill(edit self, bill: Int) {
  beyond = positions(@charges.size, at => @standing(at) == "held beyond_log")
  @bills[bill].is_void = true
  for at in beyond.filter(one => @standing(one) == "accepted") { @charges[at].awaits_review = true }
}

// A review of a held charge, or a correction of any other.
pub fn Books.decide(edit self, at: Int, amount: Int) {
  (was_held, was_rejected) = (@is_held(at), @standing(at) == "rejected")
  edit charge = @charges[at]
  if was_held and amount > 0 { charge.awaits_review = false }
  if was_held { charge.is_overruled = true }
  if was_rejected { charge.is_overruled = charge.service is :waste | :crew }
  charge.allowed = amount
}

// Call this after each change.
pub fn Books.note_accepted(edit self) {
  for at in 0..@charges.size { @charges[at].was_accepted = @standing(at) == "accepted" }
}

pub data Cost {
  accepted: Int = 0,
  cents: Int = 0,
  owner: Int = 0,
  charterer: Int = 0,
  moved: Int = 0,
}

// ## Who bears a cost

fn Cost.part(self, party: Party) -> Int {
  if party == :owner { @owner } else { @charterer }
}

// As it would be with no cap.
fn Books.uncapped(self, at: Int) -> Cost {
  if @standing(at) != "accepted" { return Cost {} }
  charge = @charges[at]
  accepted = charge.allowed else charge.amount
  cents = in_cents(accepted, @bills[charge.bill].rate)
  terms = @voyages[@calls[@call_of(at)].voyage].terms
  agreed = terms.listed.first_where(pair => pair.0 == charge.service)?.1 else terms.unless_listed
  percent = charge.assigned else agreed
  owner = nearest(cents * (100 - percent), 100)
  Cost { accepted, cents, owner, charterer: cents - owner }
}

pub fn Books.caps_at(self, call: Int) -> List<Cap> { @voyages[@calls[call].voyage].caps }

// What the percentages give the capped party, of the first `count` charges that are under the cap
// at that call.
fn Books.due(self, cap: Cap, call: Int, count: Int) -> Int {
  positions(count, at => {
    is_in_reach = match cap.per {
      :call => @call_of(at) == call
      :voyage => @calls[@call_of(at)].voyage == @calls[call].voyage
    }

    is_in_reach and cap.services.has(@charges[at].service) and @charges[at].assigned is none
  }).sum(at => @uncapped(at).part(cap.party))
}

pub fn Books.used(self, cap: Cap, call: Int) -> Int {
  min(cap.limit, @due(cap, call, @charges.size))
}

pub fn Books.cost(self, at: Int) -> Cost {
  (charge, call, cost) = (@charges[at], @call_of(at), @uncapped(at))
  if charge.assigned is not none { return cost }
  cap = @caps_at(call).first_where(one => one.services.has(charge.service)) else return cost
  borne = min(cost.part(cap.party), max(cap.limit - @due(cap, call, at), 0))
  charterer = if cap.party == :charterer { borne } else { cost.cents - borne }
  Cost { ..cost, owner: cost.cents - charterer, charterer, moved: charterer - cost.charterer }
}

// ## What a charterer is billed

pub fn Books.voyage_of(self, charge: Int) -> Int { @calls[@call_of(charge)].voyage }

pub fn Books.invoiced(self, charge: Int, voyage: Int) -> Int {
  @invoices
    .filter(invoice => invoice.voyage == voyage)
    .sum(invoice => invoice.lines.filter(line => line.charge == charge).sum(line => line.cents))
}

// A voyage's charterer owes their part of its own calls' costs, and nothing of any other's.
pub fn Books.unbilled(self, voyage: Int) -> List<InvoiceLine> {
  List
    .filled_by(@charges.size, at => {
      owed = if @voyage_of(at) == voyage { @cost(at).charterer } else { 0 }
      InvoiceLine { charge: at, cents: owed - @invoiced(at, voyage) }
    })
    .filter(line => line.cents != 0)
}

// ## An agent's account

// A call's figures, by the names that README.md gives them.
pub fn Books.figures(self, call: Int) -> Map<Text, Int> {
  Call { estimated, estimate_rate, .. } = @calls[call]
  charges = @charges_of(call)
  (accepted, cost) = (charges.sum(at => @cost(at).accepted), charges.sum(at => @cost(at).cents))
  [advanced, settled, refunded] = [
    total(@paid(call, [:advance])),
    total(@paid(call, [:settlement])),
    total(@paid(call, [:refund])),
  ]

  // What went to the agent is set against what came back, in money and then in services.
  sent = @paid(call, [:advance, :settlement])
  back = @paid(call, [:refund]) + charges.map(at => (@cost(at).accepted, @cost(at).cents))
  counted = min(total(sent), total(back))
  on_payments = cents_of_first(sent, counted) - cents_of_first(back, counted)

  (expected, at_old_rate) = (in_cents(estimated, estimate_rate), in_cents(accepted, estimate_rate))
  Map.of_pairs([
    ("estimated", estimated),
    (
      "held",
      charges.filter(at => @is_held(at)).sum(at => @charges[at].allowed else @charges[at].amount),
    ),
    ("accepted", accepted),
    ("overrun", if accepted > estimated { accepted - estimated } else { 0 }),
    ("advanced", advanced),
    ("settled", settled),
    ("refunded", refunded),
    ("balance", total(back) - total(sent)),
    ("estimated_usd", expected),
    ("overrun_usd", if accepted > estimated { at_old_rate - expected } else { 0 }),
    ("unspent_usd", if accepted < estimated { expected - at_old_rate } else { 0 }),
    ("exchange_on_bills_usd", cost - at_old_rate),
    ("cost_usd", cost),
    ("exchange_on_payments_usd", on_payments),
  ])
}

// Each one's amount and cents, in the order that they were entered.
fn Books.paid(self, call: Int, kinds: [PaymentKind]) -> List<(Int, Int)> {
  @payments
    .filter(one => one.call == call and kinds.has(one.kind) and not one.is_void)
    .map(one => (one.amount, one.cents))
}

fn total(items: [(Int, Int)]) -> Int { items.sum(item => item.0) }

fn cents_of_first(items: [(Int, Int)], counted: Int) -> Int {
  if counted == 0 { return 0 }
  (amount, cents) = items[0]
  if counted < amount { return nearest(cents * counted, amount) }
  cents + cents_of_first(items[1..], counted - amount)
}

// Each figure of the agent's calls in that currency, added up.
pub fn Books.balances(self, agent: Int, currency: Str) -> Map<Text, Int> {
  var sums = Map<Text, Int>()
  for at, call in @calls {
    if call.agent != agent or call.currency != currency { continue }
    for name, figure in @figures(at) { sums.get_or_insert(name, 0) += figure }
  }

  sums
}
