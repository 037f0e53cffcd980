// Works out where each of a call's charges stands, and who bears it. Whatever changes the bills,
// the log or the reviews calls `settle`, and whatever changes only who bears a cost calls
// `divide_again`.
import format { Flat }
import json { Json }
import sql { Row }
import server/db { Tx }
import server/row
import ./access
import ./caps { Caps }
import ./captains_log { CaptainsLog, Hours, Jobs }
import ./division { Parts }
import ./holds { Hold, Verdict }
import ./money { Amount, Cost, Rate }
import ./standing { ChargeToVet, Event }
import ./terms { Category, Percent, Terms }

pub type Status = accepted | held | rejected | void
pub Status is Json
pub Status is Row

pub data Outcome is Json, Row {
  status: Status,
  hold: Hold? = none,
  accepted_amount: Amount = 0,
  cost_usd: Cost = 0,
}

fn outcome_of(verdict: Verdict, rate: Rate) -> Outcome {
  claim follows(result, verdict, rate)

  match verdict {
    :held(hold) => Outcome { status: :held, hold }
    :rejected => Outcome { status: :rejected }
    :accepted(amount) => Outcome {
      status: :accepted,
      accepted_amount: amount,
      cost_usd: money.to_usd(amount, rate),
    }
  }
}

spec fn follows(outcome: Outcome, verdict: Verdict, rate: Rate) -> Bool {
  match verdict {
    :accepted(amount) => outcome.status == :accepted
      and outcome.hold is none
      and outcome.accepted_amount == amount
      and money.is_worth(amount, rate, outcome.cost_usd)
    :held(hold) => outcome.status == :held and outcome.hold == some(hold) and costs_nobody(outcome)
    :rejected => outcome.status == :rejected and outcome.hold is none and costs_nobody(outcome)
  }
}

spec fn costs_nobody(outcome: Outcome) -> Bool {
  outcome.accepted_amount == 0 and outcome.cost_usd == 0
}

data Saved is Row {
  id: Int,
  port_call_id: Int,
  assigned_percent: Percent?,
  outcome: Outcome,
  parts: Parts,
}

data Line is Row {
  saved: Saved,
  bill_id: Int,
  category: Category,
  amount: Amount,
  jobs: Jobs,
  hours: Hours,
  standing: standing.Columns,
  rate: Rate,
}

fn Line.to_vet(self) -> ChargeToVet {
  claim result.category == @category

  ChargeToVet {
    id: @saved.id,
    bill_id: @bill_id,
    category: @category,
    amount: @amount,
    jobs: @jobs,
    hours: @hours,
    allowed_amount: @standing.reviewed_amount,
    needs: @standing.needs(),
    has_place: @saved.outcome.status == :accepted,
  }
}

// A charge as it was read, and where it now stands.
data Decided { saved: Saved, category: Category, outcome: Outcome }

// Takes all of a call's lines, in the order that they were entered, and how each now stands.
fn decide(lines: [Line], charges: [ChargeToVet], log: CaptainsLog?) -> List<Decided> {
  require charges.size == lines.size

  // Each gets its own verdict, and its own bill's rate.
  claim result.size == lines.size
  claim every at, line in lines {
    verdict = holds.vet(charges, log)[at].verdict
    result[at].saved == line.saved
      and result[at].category == line.category
      and follows(result[at].outcome, verdict, line.rate)
  }

  vetted = holds.vet(charges, log)
  List.filled_by(lines.size, at => Decided {
    saved: lines[at].saved,
    category: lines[at].category,
    outcome: outcome_of(vetted[at].verdict, lines[at].rate),
  })
}

fn Decided.to_divide(self) -> division.ChargeToDivide {
  claim result.category == @category and result.cost_usd == @outcome.cost_usd
  claim result.assigned_percent == @saved.assigned_percent
  claim result.port_call_id == @saved.port_call_id

  division.ChargeToDivide {
    port_call_id: @saved.port_call_id,
    category: @category,
    cost_usd: @outcome.cost_usd,
    assigned_percent: @saved.assigned_percent,
  }
}

// A voyage's terms.
data Charter is Row { id: Int, charterer_percent: json.AsText<Terms>, caps: json.AsText<Caps> }

// Returns the charges as they're to be saved.
fn divide(charges: [Decided], agreed: Terms, all_caps: Caps) -> List<Saved> {
  // Each gets its own parts, and dividing it changes neither its status nor its cost.
  claim result.size == charges.size
  claim every at, charge in charges {
    parts = division.divide_all(charges.map(each => each.to_divide()), agreed, all_caps)[at].parts
    result[at] == Saved { ..charge.saved, outcome: charge.outcome, parts }
  }

  // Nobody bears a part of one that's held or rejected.
  claim every saved in result {
    if costs_nobody(saved.outcome) {
      saved.parts.owner_usd == 0 and saved.parts.charterer_usd == 0
    }
  }

  divided = division.divide_all(charges.map(charge => charge.to_divide()), agreed, all_caps)
  List.filled_by(charges.size, at => Saved {
    ..charges[at].saved,
    outcome: charges[at].outcome,
    parts: divided[at].parts,
  })
}

data Columns is Json { outcome: Flat<Outcome>, parts: Flat<Parts> }

fn save_divided(edit tx: Tx, charges: [Decided], charter: Charter) {
  books = access.books_to_settle()
  divided = divide(charges, charter.charterer_percent.value, charter.caps.value)
  var changed = List<Saved>()
  for at, saved in divided {
    if saved != charges[at].saved { changed.push(saved) }
  }

  // A statement for each charge would prepare all of the table's rules each time, which is slow.
  for batch in changed.chunks(1000) {
    by_id = Map.of(
      batch,
      saved => ("{saved.id}", Columns { outcome: Flat(saved.outcome), parts: Flat(saved.parts) }),
    )

    tx.execute("""
      update {books.charges}
      set (status, hold, accepted_amount, cost_usd, owner_usd, charterer_usd, moved_by_cap_usd) = (
        select * from jsonb_to_record({json.AsText(by_id)}::jsonb -> charge.id::text) as given (
          status text, hold text, accepted_amount numeric, cost_usd numeric, owner_usd numeric,
          charterer_usd numeric, moved_by_cap_usd numeric))
      where id = any({batch.map(saved => saved.id)})
      """)
  }
}

// Brings the call's charges up to date, along with those that share a cap with them. It returns
// nothing, since its caller may be a captain.
pub fn settle(edit tx: Tx, port_call_id: Int, event: Event) {
  books = access.books_to_settle()
  charter = row.required(tx.one<Charter>("""
    select voyage.* from {books.port_calls} join {books.voyages} on voyage.id = port_call.voyage_id
    where port_call.id = {port_call_id}
    """))

  logs = tx.all<CaptainsLog>(
    "select * from {books.logs} where port_call_id = {port_call_id} order by id desc limit 2"
  )

  lines = tx.all<Line>("""
    select charge.*, bill.rate
    from {books.charges} join {books.bills} on bill.id = charge.bill_id
    where charge.port_call_id = {port_call_id} and bill.port_call_id = {port_call_id}
      and charge.status <> 'void'
    order by charge.id
    """)

  before = lines.map(line => line.to_vet())
  charges = standing.after(event, before, logs.first(), previous: logs.get(1))
  save_standings(edit tx, before, charges)

  var affected = decide(lines, charges, logs.first()) + sharing_room(edit tx, port_call_id, charter)
  affected.sort_by_int(charge => charge.saved.id)
  save_divided(edit tx, affected, charter)
}

// This goes before the outcomes, since the database lets only a held tug or pilot be reviewed.
fn save_standings(edit tx: Tx, before: [ChargeToVet], after: [ChargeToVet]) {
  var changed = List<ChargeToVet>()
  for at, charge in after {
    if charge.columns() != before[at].columns() { changed.push(charge) }
  }

  if changed.is_empty() { return }
  by_id = Map.of(changed, charge => ("{charge.id}", charge.columns()))
  tx.execute("""
    update {access.books_to_settle().charges}
    set (reviewed_amount, is_only_corrected, was_beyond_log) = (
      select * from jsonb_to_record({json.AsText(by_id)}::jsonb -> charge.id::text) as given (
        reviewed_amount numeric, is_only_corrected boolean, was_beyond_log boolean))
    where id = any({changed.map(charge => charge.id)})
    """)
}

// Divides the voyage's costs again. Nothing is vetted, so no status or cost can change.
pub fn divide_again(edit tx: Tx, voyage_id: Int) {
  books = access.books_to_settle()
  charter = row.required(tx.find<Charter>(books.voyages, voyage_id))
  save_divided(edit tx, accepted(edit tx, voyage_id, books.charges.read_only()), charter)
}

data Stored is Row { saved: Saved, category: Category }

// Those of `rows` that are accepted on the voyage, in the order of their ids.
fn accepted(edit tx: Tx, voyage_id: Int, rows: sql.Rows<access.Charges>) -> List<Decided> {
  books = access.books_to_settle()
  stored = tx.all<Stored>("""
    select charge.* from {rows} join {books.port_calls} on port_call.id = charge.port_call_id
    where port_call.voyage_id = {voyage_id} and charge.status = 'accepted'
    order by charge.id
    """)

  stored.map(one => Decided {
    saved: one.saved,
    category: one.category,
    outcome: one.saved.outcome,
  })
}

// The charges on the voyage's other calls that may share a cap's room with this one's. Reading them
// makes the calls' writers conflict, so it's left out unless there's a cap on the voyage.
fn sharing_room(edit tx: Tx, port_call_id: Int, charter: Charter) -> List<Decided> {
  capped = charter.caps.value.filter(cap => cap.per == :voyage).flat_map(cap => cap.categories)
  if capped.is_empty() { return [] }
  others = access.books_to_settle().charges
    .read_only()
    .where("port_call_id <> {port_call_id} and category = any({capped})")

  accepted(edit tx, charter.id, others)
}
