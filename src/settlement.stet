// Keeps the saved charges up to date. It reads them, has standing.stet, holds.stet and
// division.stet work on them in that order, and saves what has changed. Whatever changes the bills,
// the log or the reviews calls `settle`, and whatever changes only who bears a cost calls
// `divide_again`.
import format { Flat }
import json { Json }
import sql { Row }
import server/db { Tx }
import server/row
import ./access
import ./caps { Caps }
import ./captains_log { CaptainsLog, Hours, Jobs }
import ./division { ChargeToDivide, Parts }
import ./holds { Hold, Verdict }
import ./money { Amount, Cost, Rate }
import ./standing { ChargeToVet, Event }
import ./terms { Category, Percent, Terms }

pub type Status = accepted | held | rejected | void
pub Status is Json
pub Status is Row

pub data Outcome is Json, Row {
  status: Status,
  hold: Hold? = none,
  accepted_amount: Amount = 0,
  cost_usd: Cost = 0,
}

fn outcome_of(verdict: Verdict, rate: Rate) -> Outcome {
  claim follows(result, verdict, rate)

  match verdict {
    :held(hold) => Outcome { status: :held, hold }
    :rejected => Outcome { status: :rejected }
    :accepted(amount) => Outcome {
      status: :accepted,
      accepted_amount: amount,
      cost_usd: money.to_usd(amount, rate),
    }
  }
}

spec fn follows(outcome: Outcome, verdict: Verdict, rate: Rate) -> Bool {
  match verdict {
    :accepted(amount) => outcome.status == :accepted
      and outcome.hold is none
      and outcome.accepted_amount == amount
      and money.is_worth(amount, rate, outcome.cost_usd)
    :held(hold) => outcome.status == :held and outcome.hold == some(hold) and costs_nobody(outcome)
    :rejected => outcome.status == :rejected and outcome.hold is none and costs_nobody(outcome)
  }
}

spec fn costs_nobody(outcome: Outcome) -> Bool {
  outcome.accepted_amount == 0 and outcome.cost_usd == 0
}

// ## Working out the entries

// A charge as the books have it: what came of it, and who bears that.
data Entry is Row {
  id: Int,
  port_call_id: Int,
  category: Category,
  assigned_percent: Percent?,
  outcome: Outcome,
  parts: Parts,
}

// An entry, with all that its outcome depends on.
data EntryToVet is Row {
  entry: Entry,
  bill_id: Int,
  amount: Amount,
  jobs: Jobs,
  hours: Hours,
  standing: standing.Columns,
  rate: Rate,
}

fn EntryToVet.charge(self) -> ChargeToVet {
  claim result.category == @entry.category

  ChargeToVet {
    id: @entry.id,
    bill_id: @bill_id,
    category: @entry.category,
    amount: @amount,
    jobs: @jobs,
    hours: @hours,
    allowed_amount: @standing.reviewed_amount,
    needs: @standing.needs(),
    has_place: @entry.outcome.status == :accepted,
  }
}

// Takes all of a call's rows, in the order that they were entered, and how each charge now stands.
fn with_outcomes(rows: [EntryToVet], charges: [ChargeToVet], log: CaptainsLog?) -> List<Entry> {
  require charges.size == rows.size

  // Each gets its own verdict, and its own bill's rate.
  claim result.size == rows.size
  claim every at, one in rows {
    result[at] == Entry { ..one.entry, outcome: result[at].outcome }
      and follows(result[at].outcome, holds.vet(charges, log)[at].verdict, one.rate)
  }

  vetted = holds.vet(charges, log)
  List.filled_by(rows.size, at => Entry {
    ..rows[at].entry,
    outcome: outcome_of(vetted[at].verdict, rows[at].rate),
  })
}

fn Entry.to_divide(self) -> ChargeToDivide {
  claim result.category == @category and result.cost_usd == @outcome.cost_usd
  claim result.assigned_percent == @assigned_percent
  claim result.port_call_id == @port_call_id

  ChargeToDivide {
    port_call_id: @port_call_id,
    category: @category,
    cost_usd: @outcome.cost_usd,
    assigned_percent: @assigned_percent,
  }
}

// Takes entries in the order of their ids.
fn with_parts(entries: [Entry], agreed: Terms, all_caps: Caps) -> List<Entry> {
  // Each gets its own parts, and dividing it changes neither its status nor its cost.
  claim result.size == entries.size
  claim every at, entry in entries {
    parts = division.divide_all(entries.map(each => each.to_divide()), agreed, all_caps)[at].parts
    result[at] == Entry { ..entry, parts }
  }

  // Nobody bears a part of one that's held or rejected.
  claim every entry in result {
    if costs_nobody(entry.outcome) {
      entry.parts.owner_usd == 0 and entry.parts.charterer_usd == 0
    }
  }

  divided = division.divide_all(entries.map(entry => entry.to_divide()), agreed, all_caps)
  List.filled_by(entries.size, at => Entry { ..entries[at], parts: divided[at].parts })
}

// ## Settling

// A voyage's terms.
data Charter is Row { id: Int, charterer_percent: json.AsText<Terms>, caps: json.AsText<Caps> }

fn Charter.divide(self, entries: [Entry]) -> List<Entry> {
  with_parts(entries, @charterer_percent.value, @caps.value)
}

// Brings the call's charges up to date, along with those that share a cap with them. It returns
// nothing, since its caller may be a captain.
pub fn settle(edit tx: Tx, port_call_id: Int, event: Event) {
  books = access.books_to_settle()
  charter = row.required(tx.one<Charter>("""
    select voyage.* from {books.port_calls} join {books.voyages} on voyage.id = port_call.voyage_id
    where port_call.id = {port_call_id}
    """))

  logs = tx.all<CaptainsLog>(
    "select * from {books.logs} where port_call_id = {port_call_id} order by id desc limit 2"
  )

  rows = tx.all<EntryToVet>("""
    select charge.*, bill.rate
    from {books.charges} join {books.bills} on bill.id = charge.bill_id
    where charge.port_call_id = {port_call_id} and bill.port_call_id = {port_call_id}
      and charge.status <> 'void'
    order by charge.id
    """)

  before = rows.map(one => one.charge())
  charges = standing.after(event, before, logs.first(), previous: logs.get(1))
  save_standings(edit tx, before, charges)

  others = sharing_room(edit tx, port_call_id, charter)
  saved = in_id_order(rows.map(one => one.entry) + others)
  vetted = in_id_order(with_outcomes(rows, charges, logs.first()) + others)
  save_entries(edit tx, saved, charter.divide(vetted))
}

fn in_id_order(take entries: List<Entry>) -> List<Entry> {
  entries.sort_by_int(entry => entry.id)
  entries
}

// Divides the voyage's costs again. Nothing is vetted, so no status or cost can change.
pub fn divide_again(edit tx: Tx, voyage_id: Int) {
  books = access.books_to_settle()
  charter = row.required(tx.find<Charter>(books.voyages, voyage_id))
  saved = accepted(edit tx, voyage_id, books.charges.read_only())
  save_entries(edit tx, saved, charter.divide(saved))
}

// Those of `rows` that are accepted on the voyage, in the order of their ids.
fn accepted(edit tx: Tx, voyage_id: Int, rows: sql.Rows<access.Charges>) -> List<Entry> {
  books = access.books_to_settle()
  tx.all<Entry>("""
    select charge.* from {rows} join {books.port_calls} on port_call.id = charge.port_call_id
    where port_call.voyage_id = {voyage_id} and charge.status = 'accepted'
    order by charge.id
    """)
}

// The charges on the voyage's other calls that may share a cap's room with this one's. Reading them
// makes the calls' writers conflict, so it's left out unless there's a cap on the voyage.
fn sharing_room(edit tx: Tx, port_call_id: Int, charter: Charter) -> List<Entry> {
  capped = charter.caps.value.filter(cap => cap.per == :voyage).flat_map(cap => cap.categories)
  if capped.is_empty() { return [] }
  others = access.books_to_settle().charges
    .read_only()
    .where("port_call_id <> {port_call_id} and category = any({capped})")

  accepted(edit tx, charter.id, others)
}

// ## Saving what has changed
// Each of these takes the same charges twice, in the same order.

// This goes before the outcomes, since the database lets only a held tug or pilot be reviewed.
fn save_standings(edit tx: Tx, before: [ChargeToVet], after: [ChargeToVet]) {
  var ids_by_change = Map<standing.Columns, List<Int>>()
  for at, charge in after {
    var change = charge.columns()
    if change == before[at].columns() { continue }

    // An amount that stays the same is left out, so all of a log's lapses share one statement.
    if charge.allowed_amount == before[at].allowed_amount { change.reviewed_amount = none }
    ids_by_change.get_or_insert(change, []).push(charge.id)
  }

  for change, ids in ids_by_change {
    tx.execute("""
      update {access.books_to_settle().charges}
      set reviewed_amount = coalesce({change.reviewed_amount}, reviewed_amount),
        is_only_corrected = {change.is_only_corrected}, was_beyond_log = {change.was_beyond_log}
      where id = any({ids})
      """)
  }
}

data EntryColumns is Json { outcome: Flat<Outcome>, parts: Flat<Parts> }

fn save_entries(edit tx: Tx, before: [Entry], after: [Entry]) {
  var changed = List<Entry>()
  for at, entry in after {
    if entry != before[at] { changed.push(entry) }
  }

  // A statement for each charge would prepare all of the table's rules each time, which is slow.
  for batch in changed.chunks(1000) {
    by_id = Map.of(
      batch,
      entry => (
        "{entry.id}",
        EntryColumns { outcome: Flat(entry.outcome), parts: Flat(entry.parts) },
      ),
    )

    tx.execute("""
      update {access.books_to_settle().charges}
      set (status, hold, accepted_amount, cost_usd, owner_usd, charterer_usd, moved_by_cap_usd) = (
        select * from jsonb_to_record({json.AsText(by_id)}::jsonb -> charge.id::text) as given (
          status text, hold text, accepted_amount numeric, cost_usd numeric, owner_usd numeric,
          charterer_usd numeric, moved_by_cap_usd numeric))
      where id = any({batch.map(entry => entry.id)})
      """)
  }
}
