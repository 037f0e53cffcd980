// The tables, as they were first made. All that's here is in force. vetting.stet and dividing.stet
// add columns to `charge` and `voyage`, and names.stet adds one to each table that has a name or a
// reference.
import server/db
import server/db_rules

pub const create_account = db.step(
  "create_account",
  """
    create table account (
      id bigserial primary key,
      name text not null,
      role text not null,
      token_hash bytea unique);
    insert into account (name, role) values ('admin', 'admin')
    """,
)

// ADMIN_TOKEN is the only way into the first account.
pub const first_admin_has_no_stored_token = db.step(
  "first_admin_has_no_stored_token",
  """
    update account set token_hash = null where id = 1;
    alter table account
      add constraint first_admin_has_no_stored_token check (id <> 1 or token_hash is null)
    """,
)

pub const create_agent = db.step(
  "create_agent",
  """
    create table agent (id bigserial primary key, name text not null);
    create unique index agent_name on agent (lower(name))
    """,
)

pub const create_vessel_and_charterer = db.step(
  "create_vessel_and_charterer",
  """
    create table vessel (id bigserial primary key, name text not null);
    create unique index vessel_name on vessel (lower(name));
    create table charterer (id bigserial primary key, name text not null);
    create unique index charterer_name on charterer (lower(name));
    alter table account
      add vessel_id bigint references vessel,
      add constraint captain_has_vessel check ((role = 'captain') = (vessel_id is not null))
    """,
)

pub const create_voyage = db.step(
  "create_voyage",
  """
    create table voyage (
      id bigserial primary key,
      vessel_id bigint not null references vessel,
      charterer_id bigint not null references charterer,
      reference text not null,
      charterer_percent jsonb not null);
    create unique index voyage_reference on voyage (vessel_id, lower(reference));
    create index voyage_by_charterer on voyage (charterer_id, id)
    """,
)

pub const create_port_call = db.step(
  "create_port_call",
  """
    create table port_call (
      id bigserial primary key,
      voyage_id bigint not null references voyage,
      agent_id bigint not null references agent,
      port text not null,
      arrives_on date not null,
      currency text not null,
      estimate_rate numeric(16, 8) not null check (estimate_rate > 0));
    create index port_call_by_voyage on port_call (voyage_id, id);
    create index port_call_by_agent on port_call (agent_id, id);
    create table estimate_line (
      id bigserial primary key,
      port_call_id bigint not null references port_call,
      category text not null,
      amount numeric(15, 3) not null check (amount >= 0),
      description text not null);
    create index estimate_line_by_call on estimate_line (port_call_id)
    """,
)

pub const create_payment = db.step(
  "create_payment",
  """
    create table payment (
      id bigserial primary key,
      port_call_id bigint not null references port_call,
      kind text not null check (kind in ('advance', 'settlement', 'refund')),
      reference text not null,
      paid_on date not null,
      amount numeric(15, 3) not null check (amount > 0),
      amount_usd numeric(16, 2) not null check (amount_usd >= 0),
      entered_by bigint not null references account,
      voided_by bigint references account,
      void_reason text);
    create index payment_by_call on payment (port_call_id, id);
    create unique index payment_entered_once on payment (port_call_id, lower(reference))
      where voided_by is null
    """,
)

pub const create_captains_log = db.step(
  "create_captains_log",
  """
    create table captains_log (
      id bigserial primary key,
      port_call_id bigint not null references port_call,
      pilot_jobs integer not null,
      pilot_hours numeric(7, 2) not null,
      tug_jobs integer not null,
      tug_hours numeric(7, 2) not null,
      filed_by bigint not null references account,
      filed_at timestamptz not null default now());
    create index captains_log_by_call on captains_log (port_call_id, id)
    """,
)

pub const create_bill_and_charge = db.step(
  "create_bill_and_charge",
  """
    create table bill (
      id bigserial primary key,
      port_call_id bigint not null references port_call,
      agent_id bigint not null references agent,
      kind text not null check (kind in ('final', 'late')),
      reference text not null,
      issued_on date not null,
      rate numeric(16, 8) not null check (rate > 0),
      entered_by bigint not null references account,
      voided_by bigint references account,
      void_reason text);
    create index bill_by_call on bill (port_call_id, id);
    create unique index bill_entered_once on bill (agent_id, lower(reference))
      where voided_by is null;
    create unique index one_final_account on bill (port_call_id)
      where kind = 'final' and voided_by is null;
    create table charge (
      id bigserial primary key,
      port_call_id bigint not null references port_call,
      bill_id bigint not null references bill,
      category text not null,
      description text not null,
      amount numeric(15, 3) not null check (amount > 0),
      jobs integer not null,
      hours numeric(7, 2) not null,
      reviewed_amount numeric(15, 3) check (reviewed_amount between 0 and amount),
      status text not null default 'held',
      hold text,
      accepted_amount numeric(15, 3) not null default 0,
      cost_usd numeric(16, 2) not null default 0,
      owner_usd numeric(16, 2) not null default 0,
      charterer_usd numeric(16, 2) not null default 0,
      constraint accepts_no_more_than_billed check (accepted_amount between 0 and amount),
      constraint divided_exactly
        check (owner_usd >= 0 and charterer_usd >= 0 and owner_usd + charterer_usd = cost_usd),
      constraint only_accepted_costs
        check (status = 'accepted' or (accepted_amount = 0 and cost_usd = 0)));
    create index charge_by_call on charge (port_call_id, id);
    create index charge_by_bill on charge (bill_id);
    create index charge_by_status on charge (status, id)
    """,
)

pub const create_review = db.step(
  "create_review",
  """
    create table review (
      id bigserial primary key,
      charge_id bigint not null references charge,
      accepted_amount numeric(15, 3) not null,
      reason text not null,
      decided_by bigint not null references account,
      decided_at timestamptz not null default now());
    create index review_by_charge on review (charge_id, id)
    """,
)

pub const create_receipt = db.step(
  "create_receipt",
  """
    create table receipt (
      id bigserial primary key,
      port_call_id bigint not null references port_call,
      category text not null,
      supplier text not null,
      reference text not null,
      amount numeric(15, 3) not null check (amount > 0));
    create unique index receipt_entered_once
      on receipt (port_call_id, category, lower(supplier), lower(reference))
    """,
)

pub const create_invoice = db.step(
  "create_invoice",
  """
    create table invoice (
      id bigserial primary key,
      voyage_id bigint not null references voyage,
      total_usd numeric(18, 2) not null,
      issued_by bigint not null references account,
      issued_at timestamptz not null default now());
    create index invoice_by_voyage on invoice (voyage_id, id);
    create table invoice_line (
      invoice_id bigint not null references invoice,
      charge_id bigint not null references charge,
      amount_usd numeric(16, 2) not null,
      primary key (invoice_id, charge_id));
    create index invoice_line_by_charge on invoice_line (charge_id);
    alter table charge add invoiced_usd numeric(16, 2) not null default 0;
    create index charge_unbilled on charge (port_call_id) where charterer_usd <> invoiced_usd
    """,
)

// ## Each of a call's totals is a `money.Amount`

pub const estimate_lines_fit = db_rules.always(
  "estimate_lines_fit",
  "port_call",
  "(select coalesce(sum(amount), 0) < 1e12 from estimate_line where port_call_id = port_call.id)",
  message: "An estimate has to total less than a trillion.",
)

pub const payments_fit = db_rules.always(
  "payments_fit",
  "port_call",
  """
    (select coalesce(sum(amount), 0) < 1e12 and coalesce(sum(amount_usd), 0) < 1e12
     from payment where port_call_id = port_call.id and voided_by is null)
    """,
  message: "A call's payments have to total less than a trillion.",
)

pub const receipts_fit = db_rules.always(
  "receipts_fit",
  "port_call",
  "(select coalesce(sum(amount), 0) < 1e12 from receipt where port_call_id = port_call.id)",
  message: "A call's receipts have to total less than a trillion.",
)
