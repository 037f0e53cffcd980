// What the books show. Nothing here is stored, so it can't fall out of step with the rows.
import error
import format
import json { Json }
import sql { Row }
import server/db { Page, Tx }
import server/http
import server/row
import server/verbs { Verbs }
import ./access { Identity, Office }
import ./caps { Cap }
import ./exchange
import ./inputs { Paging }
import ./money { Amount, Local, Usd }
import ./port_calls { PortCall }
import ./register { Agent }
import ./terms { Category }
import ./variance { Figures, Totals }
import ./voyages

pub fn add_routes(edit router: http.Router<Identity>) {
  router.query("GET /port-calls/:id/account", show_account)
  router.query("GET /agents/:id/statement", show_statement)
  router.query("GET /balances", list_balances)
}

data CallTotals is Row {
  id: Int,
  agent_id: Int,
  currency: Text,
  totals: Totals,
  owner_usd: Usd,
  charterer_usd: Usd,
}

// A charge that isn't accepted has no cost, which a constraint ensures.
fn call_totals(office: Office) -> sql.Rows<CallTotals> {
  """
    select port_call.id, port_call.agent_id, port_call.currency, port_call.estimate_rate,
      estimate.*, billed.*, paid.*
    from {access.port_calls(office)},
      lateral (
        select coalesce(sum(amount), 0) as estimated
        from {access.estimate_lines(office)} where port_call_id = port_call.id) estimate,
      lateral (
        select
          coalesce(sum(coalesce(reviewed_amount, amount)) filter (where status = 'held'), 0)
            as held,
          coalesce(sum(accepted_amount), 0) as accepted,
          coalesce(sum(cost_usd), 0) as cost_usd,
          coalesce(sum(owner_usd), 0) as owner_usd,
          coalesce(sum(charterer_usd), 0) as charterer_usd
        from {access.charges(office)} where port_call_id = port_call.id) billed,
      lateral (
        select coalesce(sum(amount) filter (where kind = 'advance'), 0) as advanced,
          coalesce(sum(amount) filter (where kind = 'settlement'), 0) as settled,
          coalesce(sum(amount_usd) filter (where kind <> 'refund'), 0) as paid_usd,
          coalesce(sum(amount) filter (where kind = 'refund'), 0) as refunded,
          coalesce(sum(amount_usd) filter (where kind = 'refund'), 0) as refunded_usd
        from {access.payments(office)}
        where port_call_id = port_call.id and voided_by is null) paid
    """
}

// All that a call's figures are worked out from.
data Workings is Row { call: CallTotals, lists: json.AsText<exchange.Lists>? }

fn Workings.figures(self) -> Figures { variance.figures(@call.totals, @lists?.value) }

// A square call's lists are null, since reading them is slow and `variance.figures` doesn't need
// them. It requires them of any other call, so a slip in this test of the balance would fail the
// request, and not show a wrong figure.
fn workings(office: Office) -> sql.Rows<Workings> {
  """
    select totals.*,
      case when accepted + refunded <> advanced + settled then json_build_object(
        'sent', array(
          select json_build_object('amount', amount, 'usd', amount_usd)
          from {access.payments(office)}
          where port_call_id = totals.id and voided_by is null and kind <> 'refund' order by id),
        'back', array(
          select json_build_object('amount', amount, 'usd', amount_usd)
          from {access.payments(office)}
          where port_call_id = totals.id and voided_by is null and kind = 'refund' order by id
        ) || array(
          select json_build_object('amount', accepted_amount, 'usd', cost_usd)
          from {access.charges(office)}
          where port_call_id = totals.id and status = 'accepted' order by id))
      end as lists
    from {call_totals(office)} totals
    """
}

// ## One call's account

// One category's estimate, beside its bills and receipts, in the port's currency.
data Match is Json {
  category: Category,
  estimated: Local,
  billed: Local,
  held: Local,
  rejected: Local,
  accepted: Local,
  overrun: Local,
  receipted: Local,
  without_receipt: Local,
}

data Sum is Row { category: Category, amount: Amount }

data Billed is Row {
  category: Category,
  billed: Amount = 0,
  held: Amount = 0,
  accepted: Amount = 0,
}

fn match_by_category(office: Office, edit tx: Tx, id: Int) -> List<Match> {
  estimates = tx.all<Sum>("""
    select category, sum(amount) as amount from {access.estimate_lines(office)}
    where port_call_id = {id} group by category
    """)

  receipts = tx.all<Sum>("""
    select category, sum(amount) as amount from {access.receipts(office)}
    where port_call_id = {id} group by category
    """)

  bills = tx.all<Billed>("""
    select category, sum(amount) as billed, sum(accepted_amount) as accepted,
      coalesce(sum(coalesce(reviewed_amount, amount)) filter (where status = 'held'), 0) as held
    from {access.charges(office)} where port_call_id = {id} and status <> 'void' group by category
    """)

  var matches = List<Match>()
  for category in Category.all {
    estimated: Amount = estimates.first_where(sum => sum.category == category)?.amount else 0
    receipted: Amount = receipts.first_where(sum => sum.category == category)?.amount else 0
    sums = bills.first_where(sum => sum.category == category) else Billed { category }
    Billed { billed, held, accepted, .. } = sums
    if estimated == 0 and billed == 0 and receipted == 0 { continue }
    matches.push(Match {
      category,
      estimated,
      billed,
      held,
      rejected: billed - held - accepted,
      accepted,
      overrun: variance.overrun(estimated, accepted),
      receipted,
      without_receipt: max(accepted - receipted, 0),
    })
  }

  matches
}

data CapInUse is Json { cap: format.Flat<Cap>, used_usd: Usd, left_usd: Usd }

data Borne is Row { owner_usd: Usd, charterer_usd: Usd }

// How much of its room is used at this call, or on the whole voyage, as the cap says.
fn usage_of(office: Office, edit tx: Tx, cap: Cap, call: PortCall) -> CapInUse {
  calls = access.port_calls(office).where(match cap.per {
    :call => "id = {call.id.value}"
    :voyage => "voyage_id = {call.voyage_id}"
  })

  borne = row.required(tx.one<Borne>("""
    select coalesce(sum(owner_usd), 0) as owner_usd, coalesce(sum(charterer_usd), 0) as charterer_usd
    from {access.charges(office)} join {calls} on port_call.id = charge.port_call_id
    where category = any({cap.categories}) and assigned_percent is null
    """))

  used_usd = if cap.party == :owner { borne.owner_usd } else { borne.charterer_usd }
  CapInUse { cap: format.Flat(cap), used_usd, left_usd: cap.limit_usd - used_usd }
}

data Account is Json {
  port_call: PortCall,
  has_final_account: Bool,
  categories: List<Match>,
  totals: Figures,
  owner_usd: Usd,
  charterer_usd: Usd,
  caps: List<CapInUse>,
}

fn show_account(office: Office, edit tx: Tx, id: Int) -> Account {
  port_call = port_calls.find_for_office(office, edit tx, id)
  found = row.required(tx.find<Workings>(workings(office), id))
  final_account = tx.one<Int>("""
    select id from {access.bills(office)}
    where port_call_id = {id} and kind = 'final' and voided_by is null
    """)

  voyage = voyages.find(office, edit tx, port_call.voyage_id)
  Account {
    port_call,
    has_final_account: final_account is not none,
    categories: match_by_category(office, edit tx, id),
    totals: found.figures(),
    owner_usd: found.call.owner_usd,
    charterer_usd: found.call.charterer_usd,
    caps: voyage.caps.value.map(cap => usage_of(office, edit tx, cap, port_call)),
  }
}

// ## Balances by agent

data StatementLine is Json { port_call_id: Int, currency: Text, totals: Figures }

// The calls that make up an agent's balances.
fn show_statement(office: Office, edit tx: Tx, id: Int, paging: Paging) -> Page<StatementLine> {
  _ = error.found(tx.find<Agent>(access.agents(office), id))
  calls = tx.page<Workings>(workings(office).where("agent_id = {id}"), "id", paging.page())
  items = calls.items.map(one => StatementLine {
    port_call_id: one.call.id,
    currency: one.call.currency,
    totals: one.figures(),
  })

  Page { items, next: calls.next }
}

// An agent may work in several countries, and their currencies are never added together. A
// currency whose totals are too large to add up is null, so that it can't fail the whole page.
data Balances is Json { agent: Agent, currencies: Map<Text, Figures?> }
data Filter is http.Query { agent_id: Int? = none }

fn list_balances(office: Office, edit tx: Tx, filter: Filter, paging: Paging) -> Page<Balances> {
  var rows = access.agents(office)
  if filter.agent_id is some(id) { rows = rows.where("id = {id}") }
  agents = tx.page<Agent>(rows, "id", paging.page())
  Page { items: agents.items.map(agent => balances_of(office, edit tx, agent)), next: agents.next }
}

fn balances_of(office: Office, edit tx: Tx, agent: Agent) -> Balances {
  calls = tx.all<Workings>(
    "select * from {workings(office)} calls where agent_id = {agent.id.value} order by currency"
  )

  var currencies = Map<Text, Figures?>()
  for one in calls {
    edit sum = currencies.get_or_insert(one.call.currency, Figures {})
    sum = sum?.plus(one.figures())
  }

  Balances { agent, currencies }
}
