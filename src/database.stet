// The tables. `stet test` checks every statement in the program against them.
import server/db
import server/db_rules
import server/idempotency_sql

pub type Migrations {}

// At startup the server runs any of these that it hasn't run before. To change a table, add a step
// at the end, and never edit one that has run. For a rule that spans rows, such as a total, add a
// step from server/db_rules (`stet doc SQL-RULES.checked`).
pub Migrations is db.Schema {
  steps = [
    // Another app has another id, so neither starts on the other's database. Only change it if you
    // copy this project to begin a new app.
    db.app_id("0fd76494ec92e4dc"),
    idempotency_sql.create_table,
    db.step(
      "create_account",
      """
        create table account (
          id bigserial primary key,
          name text not null,
          role text not null,
          token_hash bytea unique);
        insert into account (name, role) values ('admin', 'admin')
        """,
    ),
    db.step(
      "create_agent",
      """
        create table agent (id bigserial primary key, name text not null);
        create unique index agent_name on agent (lower(name))
        """,
    ),
    db.step(
      "create_vessel_and_charterer",
      """
        create table vessel (id bigserial primary key, name text not null);
        create unique index vessel_name on vessel (lower(name));
        create table charterer (id bigserial primary key, name text not null);
        create unique index charterer_name on charterer (lower(name));
        alter table account
          add vessel_id bigint references vessel,
          add constraint captain_has_vessel check ((role = 'captain') = (vessel_id is not null))
        """,
    ),
    db.step(
      "create_voyage",
      """
        create table voyage (
          id bigserial primary key,
          vessel_id bigint not null references vessel,
          charterer_id bigint not null references charterer,
          reference text not null,
          charterer_percent jsonb not null);
        create unique index voyage_reference on voyage (vessel_id, lower(reference));
        create index voyage_by_charterer on voyage (charterer_id, id)
        """,
    ),
    db.step(
      "create_port_call",
      """
        create table port_call (
          id bigserial primary key,
          voyage_id bigint not null references voyage,
          agent_id bigint not null references agent,
          port text not null,
          arrives_on date not null,
          currency text not null,
          estimate_rate numeric(16, 8) not null check (estimate_rate > 0));
        create index port_call_by_voyage on port_call (voyage_id, id);
        create index port_call_by_agent on port_call (agent_id, id);
        create table estimate_line (
          id bigserial primary key,
          port_call_id bigint not null references port_call,
          category text not null,
          amount numeric(15, 3) not null check (amount >= 0),
          description text not null);
        create index estimate_line_by_call on estimate_line (port_call_id)
        """,
    ),

    // This and the other rules that end in `_fit` keep each of a call's totals a `money.Amount`.
    db_rules.always(
      "estimate_lines_fit",
      "port_call",
      "(select coalesce(sum(amount), 0) < 1e12 from estimate_line where port_call_id = port_call.id)",
      message: "An estimate has to total less than a trillion.",
    ),
    db.step(
      "create_payment",
      """
        create table payment (
          id bigserial primary key,
          port_call_id bigint not null references port_call,
          kind text not null check (kind in ('advance', 'settlement', 'refund')),
          reference text not null,
          paid_on date not null,
          amount numeric(15, 3) not null check (amount > 0),
          amount_usd numeric(16, 2) not null check (amount_usd >= 0),
          entered_by bigint not null references account,
          voided_by bigint references account,
          void_reason text);
        create index payment_by_call on payment (port_call_id, id);
        create unique index payment_entered_once on payment (port_call_id, lower(reference))
          where voided_by is null
        """,
    ),
    db_rules.always(
      "payments_fit",
      "port_call",
      """
        (select coalesce(sum(amount), 0) < 1e12 and coalesce(sum(amount_usd), 0) < 1e12
         from payment where port_call_id = port_call.id and voided_by is null)
        """,
      message: "A call's payments have to total less than a trillion.",
    ),
    db.step(
      "create_captains_log",
      """
        create table captains_log (
          id bigserial primary key,
          port_call_id bigint not null references port_call,
          pilot_jobs integer not null,
          pilot_hours numeric(7, 2) not null,
          tug_jobs integer not null,
          tug_hours numeric(7, 2) not null,
          filed_by bigint not null references account,
          filed_at timestamptz not null default now());
        create index captains_log_by_call on captains_log (port_call_id, id)
        """,
    ),
    db.step(
      "create_bill_and_charge",
      """
        create table bill (
          id bigserial primary key,
          port_call_id bigint not null references port_call,
          agent_id bigint not null references agent,
          kind text not null check (kind in ('final', 'late')),
          reference text not null,
          issued_on date not null,
          rate numeric(16, 8) not null check (rate > 0),
          entered_by bigint not null references account,
          voided_by bigint references account,
          void_reason text);
        create index bill_by_call on bill (port_call_id, id);
        create unique index bill_entered_once on bill (agent_id, lower(reference))
          where voided_by is null;
        create unique index one_final_account on bill (port_call_id)
          where kind = 'final' and voided_by is null;
        create table charge (
          id bigserial primary key,
          port_call_id bigint not null references port_call,
          bill_id bigint not null references bill,
          category text not null,
          description text not null,
          amount numeric(15, 3) not null check (amount > 0),
          jobs integer not null,
          hours numeric(7, 2) not null,
          reviewed_amount numeric(15, 3) check (reviewed_amount between 0 and amount),
          status text not null default 'held',
          hold text,
          accepted_amount numeric(15, 3) not null default 0,
          cost_usd numeric(16, 2) not null default 0,
          owner_usd numeric(16, 2) not null default 0,
          charterer_usd numeric(16, 2) not null default 0,
          constraint accepts_no_more_than_billed check (accepted_amount between 0 and amount),
          constraint divided_exactly
            check (owner_usd >= 0 and charterer_usd >= 0 and owner_usd + charterer_usd = cost_usd),
          constraint only_accepted_costs
            check (status = 'accepted' or (accepted_amount = 0 and cost_usd = 0)));
        create index charge_by_call on charge (port_call_id, id);
        create index charge_by_bill on charge (bill_id);
        create index charge_by_status on charge (status, id)
        """,
    ),
    db.step(
      "create_review",
      """
        create table review (
          id bigserial primary key,
          charge_id bigint not null references charge,
          accepted_amount numeric(15, 3) not null,
          reason text not null,
          decided_by bigint not null references account,
          decided_at timestamptz not null default now());
        create index review_by_charge on review (charge_id, id)
        """,
    ),
    db.step(
      "create_receipt",
      """
        create table receipt (
          id bigserial primary key,
          port_call_id bigint not null references port_call,
          category text not null,
          supplier text not null,
          reference text not null,
          amount numeric(15, 3) not null check (amount > 0));
        create unique index receipt_entered_once
          on receipt (port_call_id, category, lower(supplier), lower(reference))
        """,
    ),
    db_rules.always(
      "receipts_fit",
      "port_call",
      "(select coalesce(sum(amount), 0) < 1e12 from receipt where port_call_id = port_call.id)",
      message: "A call's receipts have to total less than a trillion.",
    ),
    db.step(
      "create_invoice",
      """
        create table invoice (
          id bigserial primary key,
          voyage_id bigint not null references voyage,
          total_usd numeric(18, 2) not null,
          issued_by bigint not null references account,
          issued_at timestamptz not null default now());
        create index invoice_by_voyage on invoice (voyage_id, id);
        create table invoice_line (
          invoice_id bigint not null references invoice,
          charge_id bigint not null references charge,
          amount_usd numeric(16, 2) not null,
          primary key (invoice_id, charge_id));
        create index invoice_line_by_charge on invoice_line (charge_id);
        alter table charge add invoiced_usd numeric(16, 2) not null default 0;
        create index charge_unbilled on charge (port_call_id) where charterer_usd <> invoiced_usd
        """,
    ),
    db_rules.always(
      "invoiced_as_recorded",
      "charge",
      """
        invoiced_usd =
          (select coalesce(sum(amount_usd), 0) from invoice_line where charge_id = charge.id)
        """,
    ),
    db_rules.on_insert(
      "invoice_adds_up",
      "invoice",
      "new.total_usd = (select sum(amount_usd) from invoice_line where invoice_id = new.id)",
    ),

    // ## What settling a call has to leave behind
    // These say again, in their own way, what holds.stet and settlement.stet work out. So a write
    // that forgets `settlement.settle`, or gives it the wrong rows, isn't committed.
    //
    // Tie all of a rule's tables to one key. A rule that goes from a call to its charges, and on to
    // their reviews, has none, so every write in the office would have to take turns.
    db_rules.always(
      "charges_are_vetted",
      "port_call",
      """
        not exists (
          select 1
          from (
            select bill_id, category, status, amount, accepted_amount, reviewed_amount, jobs,
              sum(jobs) filter (where status <> 'rejected')
                over (partition by category order by id) as jobs_so_far,
              sum(hours) filter (where status <> 'rejected')
                over (partition by category order by id) as hours_so_far,
              first_value(bill_id) over (partition by category, amount order by id) as first_bill_id
            from charge where port_call_id = port_call.id and status <> 'void') line
          left join (
            select tug_jobs, tug_hours, pilot_jobs, pilot_hours from captains_log
            where port_call_id = port_call.id order by id desc limit 1) log on true
          where case
            when line.reviewed_amount = 0 then line.status = 'rejected'
            when line.reviewed_amount > 0 then line.accepted_amount = line.reviewed_amount
            when line.status = 'held' then true
            else line.accepted_amount = line.amount and case line.category
              when 'towage' then line.jobs > 0
                and line.jobs_so_far <= log.tug_jobs and line.hours_so_far <= log.tug_hours
              when 'pilotage' then line.jobs > 0
                and line.jobs_so_far <= log.pilot_jobs and line.hours_so_far <= log.pilot_hours
              else line.bill_id = line.first_bill_id
            end
          end is not true)
        """,
    ),
    db_rules.always(
      "reviewed_as_recorded",
      "charge",
      """
        reviewed_amount is not distinct from
          (select accepted_amount from review where charge_id = charge.id order by id desc limit 1)
        """,
    ),

    // A cost is the accepted amount at its bill's rate, and a charge is void just when its bill is.
    db_rules.always(
      "charges_follow_their_bill",
      "port_call",
      """
        not exists (
          select 1
          from charge left join bill on bill.id = charge.bill_id and bill.port_call_id = port_call.id
          where charge.port_call_id = port_call.id
            and (bill.agent_id = port_call.agent_id
              and (charge.status = 'void') = (bill.voided_by is not null)
              and charge.cost_usd * 100 = div(200 * charge.accepted_amount + bill.rate, 2 * bill.rate)
            ) is not true)
        """,
    ),

    // The terms are two keys away from a charge, so this rule is a pair of plain triggers. They
    // take no turns, and count on main's serializable transactions to keep writers apart.
    db.step(
      "divided_by_the_terms",
      """
        create function check_division() returns trigger language plpgsql as $$
        declare
          is_broken boolean;
        begin
          if tg_table_name = 'charge' then
            is_broken := exists (select 1 from misdivided where charge_id = new.id);
          else
            is_broken := exists (select 1 from misdivided where voyage_id = new.id);
          end if;
          if is_broken then
            raise check_violation using constraint = 'divided_by_the_terms';
          end if;
          return null;
        end $$;
        create view misdivided as
          select charge.id as charge_id, voyage.id as voyage_id
          from charge
            join port_call on port_call.id = charge.port_call_id
            join voyage on voyage.id = port_call.voyage_id
          where charge.owner_usd is distinct from round(charge.cost_usd * 0.01 * (100 - coalesce(
            voyage.charterer_percent ->> charge.category,
            voyage.charterer_percent ->> 'unless_listed')::numeric), 2);
        create constraint trigger divided_by_the_terms
          after insert or update of port_call_id, category, cost_usd, owner_usd on charge
          initially deferred for each row when (new.cost_usd <> 0) execute function check_division();
        create constraint trigger divided_by_the_terms
          after update of charterer_percent on voyage
          initially deferred for each row execute function check_division();
        do $$ begin
          if exists (select 1 from misdivided) then
            raise 'a stored cost is not divided by its terms';
          end if;
        end $$
        """,
    ),

    // Moving a call would put its costs under other terms, and on another charterer's invoices.
    db_rules.on_update("call_stays_on_its_voyage", "port_call", "new.voyage_id = old.voyage_id"),

    // ## What has been recorded stays as it is
    db_rules.on_update("invoice_is_final", "invoice", "false"),
    db_rules.on_delete("invoice_is_kept", "invoice", "false"),
    db_rules.on_update("invoice_line_is_final", "invoice_line", "false"),
    db_rules.on_delete("invoice_line_is_kept", "invoice_line", "false"),

    // `now()` is when the transaction began, so a line can't be added to an earlier invoice.
    db_rules.on_insert(
      "line_comes_with_its_invoice",
      "invoice_line",
      "(select issued_at = now() from invoice where id = new.invoice_id)",
    ),

    // An invoice is to its voyage's charterer.
    db_rules.on_update(
      "voyage_keeps_its_charterer",
      "voyage",
      "new.charterer_id = old.charterer_id",
    ),

    // With `invoiced_as_recorded`, this makes each line of an invoice just what was unbilled.
    db_rules.on_update(
      "invoiced_up_to_the_share",
      "charge",
      "new.invoiced_usd in (old.invoiced_usd, new.charterer_usd)",
    ),

    // ## A correction overrules no hold
    // Earlier decisions don't say which route made them, so they all count as reviews.
    db.step(
      "add_charge_is_only_corrected",
      "alter table charge add is_only_corrected boolean not null default false",
    ),
    db_rules.always(
      "charges_are_vetted_2",
      "port_call",
      """
        not exists (
          select 1
          from (
            select bill_id, category, status, amount, accepted_amount, reviewed_amount, jobs,
              is_only_corrected,
              sum(jobs) filter (where status <> 'rejected')
                over (partition by category order by id) as jobs_so_far,
              sum(hours) filter (where status <> 'rejected')
                over (partition by category order by id) as hours_so_far,
              first_value(bill_id) over (partition by category, amount order by id) as first_bill_id
            from charge where port_call_id = port_call.id and status <> 'void') line
          left join (
            select tug_jobs, tug_hours, pilot_jobs, pilot_hours from captains_log
            where port_call_id = port_call.id order by id desc limit 1) log on true
          where case
            when line.reviewed_amount = 0 then line.status = 'rejected'
            when line.reviewed_amount > 0 and not line.is_only_corrected
              then line.accepted_amount = line.reviewed_amount
            when line.status = 'held' then true
            when line.accepted_amount <> coalesce(line.reviewed_amount, line.amount) then false
            else case line.category
              when 'towage' then line.jobs > 0
                and line.jobs_so_far <= log.tug_jobs and line.hours_so_far <= log.tug_hours
              when 'pilotage' then line.jobs > 0
                and line.jobs_so_far <= log.pilot_jobs and line.hours_so_far <= log.pilot_hours
              else line.bill_id = line.first_bill_id
            end
          end is not true)
        """,
    ),
    db_rules.drop("charges_are_vetted"),

    // ## ADMIN_TOKEN is the only way into the first account
    db.step(
      "first_admin_has_no_stored_token",
      """
        update account set token_hash = null where id = 1;
        alter table account
          add constraint first_admin_has_no_stored_token check (id <> 1 or token_hash is null)
        """,
    ),

    // ## Names that read the same are the same
    // A name's key leaves out invisible characters, and has one form for each letter, for dashes
    // and for a run of spaces. A Greek capital that looks like a Latin one is that letter. The
    // collation keeps the database's locale out of it, and `left` keeps the key small enough for an
    // index.
    db.step(
      "create_name_key",
      """
        create function name_key(name text) returns text language plpgsql immutable as $$
        declare
          key text collate "und-x-icu" := regexp_replace(
            name, '[\\u00ad\\u061c\\u200b-\\u200f\\u202a-\\u202e\\u2060-\\u206f\\ufe00-\\ufe0f\\ufeff]', '', 'g');
        begin
          key := normalize(upper(normalize(key, nfkc)), nfkc);
          key := regexp_replace(key, '[\\u2010-\\u2015\\u2212]', '-', 'g');
          key := trim(regexp_replace(key, '\\s+', ' ', 'g'));
          return left(translate(key, 'ΑΒΕΖΗΙΚΜΝΟΡΤΥΧ', 'ABEZHIKMNOPTYX'), 300);
        end $$
        """,
    ),

    // Stored rows may already share a key, and only an accountant can say which to void. So each
    // index has the first of them, and leaves out the rest.
    db.step(
      "create_keep_unique",
      """
        create procedure keep_unique(rows_of text, key text, counts text = 'true')
        language plpgsql as $$
        declare
          repeats bigint[];
        begin
          execute format('lock table %I in share mode', rows_of);
          execute format(
            'select array(select id from (
               select id, min(id) over (partition by %s) as first_id from %I where %s) keyed
             where id <> first_id)',
            key, rows_of, counts) into repeats;
          execute format(
            'create unique index %I on %I (%s) where %s and id <> all(%L)',
            rows_of || '_name_key', rows_of, key, counts, repeats);
        end $$
        """,
    ),

    // That list of ids has no room for a few thousand. `index_first_copies` replaces these indexes,
    // so a database that doesn't have them yet gets empty ones. This step was added afterwards, and
    // changes nothing in one that does.
    db.step(
      "skip_keep_unique",
      """
        create or replace procedure keep_unique(rows_of text, key text, counts text = 'true')
        language plpgsql as $$
        begin
          execute format('create index %I on %I (id) where false', rows_of || '_name_key', rows_of);
        end $$
        """,
    ),
    db.step("agent_name_key", "call keep_unique('agent', 'name_key(name)')"),
    db.step("vessel_name_key", "call keep_unique('vessel', 'name_key(name)')"),
    db.step("charterer_name_key", "call keep_unique('charterer', 'name_key(name)')"),
    db.step("voyage_name_key", "call keep_unique('voyage', 'vessel_id, name_key(reference)')"),
    db.step(
      "bill_name_key",
      "call keep_unique('bill', 'agent_id, name_key(reference)', 'voided_by is null')",
    ),
    db.step(
      "payment_name_key",
      "call keep_unique('payment', 'port_call_id, name_key(reference)', 'voided_by is null')",
    ),
    db.step(
      "receipt_name_key",
      "call keep_unique('receipt', 'port_call_id, category, name_key(supplier), name_key(reference)')",
    ),
    db.step("drop_keep_unique", "drop procedure keep_unique"),

    // ## A first or a lower log leaves no jobs accepted beyond it, even by a review
    db_rules.on_insert(
      "lower_log_covers_accepted_jobs",
      "captains_log",
      """
        exists (select 1 from captains_log where port_call_id = new.port_call_id and id > new.id)
        or not exists (
          select 1
          from (
            select sum(jobs) filter (where category = 'towage') as tugs,
              sum(jobs) filter (where category = 'pilotage') as pilots
            from charge where port_call_id = new.port_call_id and status = 'accepted') accepted
          left join (
            select tug_jobs, tug_hours, pilot_jobs, pilot_hours from captains_log
            where port_call_id = new.port_call_id and id < new.id order by id desc limit 1) prior on true
          where (accepted.tugs > new.tug_jobs
              and (new.tug_jobs >= prior.tug_jobs and new.tug_hours >= prior.tug_hours) is not true)
            or (accepted.pilots > new.pilot_jobs
              and (new.pilot_jobs >= prior.pilot_jobs and new.pilot_hours >= prior.pilot_hours) is not true))
        """,
    ),

    // ## A charge may be assigned a percentage of its own
    db.step(
      "create_assignment",
      """
        create table assignment (
          id bigserial primary key,
          charge_id bigint not null references charge,
          charterer_percent numeric(5, 2) check (charterer_percent between 0 and 100),
          reason text not null,
          assigned_by bigint not null references account,
          assigned_at timestamptz not null default now());
        create index assignment_by_charge on assignment (charge_id, id);
        alter table charge add assigned_percent numeric(5, 2);
        create or replace view misdivided as
          select charge.id as charge_id, voyage.id as voyage_id
          from charge
            join port_call on port_call.id = charge.port_call_id
            join voyage on voyage.id = port_call.voyage_id
          where charge.owner_usd is distinct from round(charge.cost_usd * 0.01 * (100 - coalesce(
            charge.assigned_percent,
            (voyage.charterer_percent ->> charge.category)::numeric,
            (voyage.charterer_percent ->> 'unless_listed')::numeric)), 2);
        drop trigger divided_by_the_terms on charge;
        create constraint trigger divided_by_the_terms
          after insert or update of port_call_id, category, cost_usd, owner_usd, assigned_percent
          on charge
          initially deferred for each row when (new.cost_usd <> 0) execute function check_division()
        """,
    ),
    db_rules.always(
      "assigned_as_recorded",
      "charge",
      """
        assigned_percent is not distinct from
          (select charterer_percent from assignment where charge_id = charge.id order by id desc limit 1)
        """,
    ),

    // ## A voyage may cap what a party bears
    // The percentage now has to give a charge's parts as they were before a cap moved any.
    db.step(
      "add_caps",
      """
        alter table voyage add caps jsonb not null default '[]';
        alter table charge
          add moved_by_cap_usd numeric(16, 2) not null default 0,
          add constraint moves_part_of_the_cost
            check (charterer_usd - moved_by_cap_usd between 0 and cost_usd);
        create or replace view misdivided as
          select charge.id as charge_id, voyage.id as voyage_id
          from charge
            join port_call on port_call.id = charge.port_call_id
            join voyage on voyage.id = port_call.voyage_id
          where charge.owner_usd + charge.moved_by_cap_usd
              is distinct from round(charge.cost_usd * 0.01 * (100 - coalesce(
                charge.assigned_percent,
                (voyage.charterer_percent ->> charge.category)::numeric,
                (voyage.charterer_percent ->> 'unless_listed')::numeric)), 2)
            or (charge.moved_by_cap_usd <> 0 and (charge.assigned_percent is not null
              or not voyage.caps @> jsonb_build_array(
                jsonb_build_object('categories', jsonb_build_array(charge.category)))));
        drop trigger divided_by_the_terms on charge;
        create constraint trigger divided_by_the_terms
          after insert or update
            of port_call_id, category, cost_usd, owner_usd, assigned_percent, moved_by_cap_usd
          on charge
          initially deferred for each row when (new.cost_usd <> 0) execute function check_division();
        drop trigger divided_by_the_terms on voyage;
        create constraint trigger divided_by_the_terms
          after update of charterer_percent, caps on voyage
          initially deferred for each row execute function check_division()
        """,
    ),

    // Up to each charge, the capped party has borne the lesser of the limit and what was due from
    // them. These are plain triggers, as for the terms. They all fire at the commit, so a setting
    // that ends with the transaction keeps each from checking the same rows again. Only a cap on
    // the voyage makes a charge's trigger read other calls, whose writers would then conflict.
    db.step(
      "kept_to_the_caps",
      """
        create function check_caps() returns trigger language plpgsql as $$
        declare
          the_voyage voyage;
          calls bigint[];
          checked text := current_setting('port_calls.caps_checked', true);
        begin
          if tg_table_name = 'voyage' then
            select * into the_voyage from voyage where id = new.id;
          elsif checked = 'call ' || new.port_call_id then
            return null;
          else
            select voyage.* into the_voyage
            from port_call join voyage on voyage.id = port_call.voyage_id
            where port_call.id = new.port_call_id;
          end if;

          if checked = 'voyage ' || the_voyage.id then
            return null;
          elsif tg_table_name = 'voyage' or the_voyage.caps @> '[\{"per": "voyage"}]' then
            calls := array(select id from port_call where voyage_id = the_voyage.id);
            perform set_config('port_calls.caps_checked', 'voyage ' || the_voyage.id, true);
          else
            calls := array[new.port_call_id];
            perform set_config('port_calls.caps_checked', 'call ' || new.port_call_id, true);
          end if;

          if the_voyage.caps = '[]' then
            return null;
          end if;
          if exists (
            select 1
            from (
              select (cap ->> 'limit_usd')::numeric as limit_usd,
                sum(case cap ->> 'party' when 'owner' then owner_usd else charterer_usd end)
                  over room as borne,
                sum(case cap ->> 'party' when 'owner' then owner_usd + moved_by_cap_usd
                  else charterer_usd - moved_by_cap_usd end) over room as due
              from charge
                join jsonb_array_elements(the_voyage.caps) cap on cap -> 'categories' ? category
              where port_call_id = any(calls) and assigned_percent is null
              window room as (
                partition by cap, case cap ->> 'per' when 'call' then port_call_id end order by id)
            ) so_far
            where borne <> least(limit_usd, due))
          then
            raise check_violation using constraint = 'kept_to_the_caps';
          end if;
          return null;
        end $$;
        create constraint trigger kept_to_the_caps
          after insert or update
            of port_call_id, category, owner_usd, charterer_usd, assigned_percent, moved_by_cap_usd
          on charge
          initially deferred for each row execute function check_caps();
        create constraint trigger kept_to_the_caps
          after update of caps on voyage
          initially deferred for each row execute function check_caps()
        """,
    ),

    // ## A call may move to another of its vessel's voyages
    db_rules.on_update(
      "call_stays_with_its_vessel",
      "port_call",
      """
        (select vessel_id from voyage where id = new.voyage_id)
          = (select vessel_id from voyage where id = old.voyage_id)
        """,
    ),

    // Writing a voyage's caps has all of its costs checked at the commit, against its percentages
    // too. The voyage that a call leaves needs that as well, since it may have room to give out.
    db.step(
      "move_checks_both_voyages",
      """
        create function check_both_voyages() returns trigger language plpgsql as $$
        begin
          update voyage set caps = caps where id in (old.voyage_id, new.voyage_id);
          return null;
        end $$;
        create trigger move_checks_both_voyages after update of voyage_id on port_call
          for each row execute function check_both_voyages()
        """,
    ),
    db_rules.drop("call_stays_on_its_voyage"),

    // ## What was invoiced is counted for each voyage
    // `invoiced_usd` is now what a charge's own voyage was invoiced for it. What one that it has
    // left was invoiced is a credit that's due there.
    db.step(
      "create_credit_due",
      """
        create table credit_due (
          voyage_id bigint not null references voyage,
          charge_id bigint not null references charge,
          amount_usd numeric(16, 2) not null check (amount_usd > 0),
          primary key (voyage_id, charge_id));
        create index credit_due_by_charge on credit_due (charge_id)
        """,
    ),

    // These say what the two rules that they replace did, but for each voyage. That's two keys away
    // from a charge, so they're plain triggers, as for the terms. They have the settings that
    // db_rules gives its own, so that each row is checked by index, with a plan that's made once.
    db.step(
      "invoiced_by_voyage",
      """
        create view invoiced_on_record as
          select charge.id as charge_id, voyage_id, invoiced_usd, charterer_usd as share_usd
          from charge join port_call on port_call.id = charge.port_call_id
          union all
          select charge_id, voyage_id, amount_usd, 0::numeric(16, 2) from credit_due;
        create function check_record_of(the_charge bigint) returns void language plpgsql as $$
        begin
          if exists (
            select 1
            from (
              select voyage_id, invoiced_usd, true as is_record
              from invoiced_on_record where charge_id = the_charge
              union all
              select (select voyage_id from invoice where id = invoice_id), -amount_usd, false
              from invoice_line where charge_id = the_charge) entry
            group by voyage_id
            having sum(invoiced_usd) <> 0 or count(*) filter (where is_record) > 1)
          then
            raise check_violation using constraint = 'invoiced_as_recorded';
          end if;
        end $$;
        create function check_invoiced() returns trigger language plpgsql
        set enable_seqscan = off set jit = off set plan_cache_mode = force_generic_plan as $$
        begin
          if tg_table_name = 'charge' then
            perform check_record_of(new.id);
          elsif tg_table_name = 'port_call' then
            perform check_record_of(id) from charge where port_call_id = new.id;
          elsif tg_table_name = 'credit_due' then
            perform check_record_of(id) from charge where id in (old.charge_id, new.charge_id);
          else
            perform check_record_of(new.charge_id);
            if (select voyage_id from invoice where id = new.invoice_id) = any(array(
              select voyage_id from invoiced_on_record
              where charge_id = new.charge_id and invoiced_usd <> share_usd))
            then
              raise check_violation using constraint = 'invoiced_up_to_the_share';
            end if;
          end if;
          return null;
        end $$;
        create constraint trigger invoiced_as_recorded
          after insert or update of port_call_id, invoiced_usd on charge
          initially deferred for each row execute function check_invoiced();
        create constraint trigger invoiced_as_recorded after update of voyage_id on port_call
          initially deferred for each row execute function check_invoiced();
        create constraint trigger invoiced_as_recorded after insert or update or delete on credit_due
          initially deferred for each row execute function check_invoiced();
        create constraint trigger invoiced_up_to_the_share after insert on invoice_line
          initially deferred for each row execute function check_invoiced()
        """,
    ),
    db_rules.drop("invoiced_as_recorded"),
    db_rules.drop("invoiced_up_to_the_share"),

    // ## A tug or a pilot that a void would have released waits for a review
    db.step(
      "add_charge_was_beyond_log",
      """
        alter table charge
          add was_beyond_log boolean not null default false,
          add constraint waits_for_a_review check (not was_beyond_log or status <> 'accepted')
        """,
    ),

    // ## Only a tug or a pilot that's held can be let past the log
    db_rules.on_update(
      "reviewed_only_while_held",
      "charge",
      """
        old.status = 'held' or new.category not in ('towage', 'pilotage')
          or (old.reviewed_amount > 0 and not old.is_only_corrected) is true
          or (new.reviewed_amount > 0 and not new.is_only_corrected) is not true
        """,
    ),

    // ## A name's key sees through all of Unicode's invisible characters and dashes
    // The sets are Unicode 17's, and src/inputs.tests compares them with its tables. The controls
    // that are left are those that `\s` matches. The indexes keep the old key until they're
    // rebuilt.
    db.step(
      "widen_name_key",
      """
        alter function name_key rename to old_name_key;
        create function name_key(name text) returns text language plpgsql immutable as $$
        declare
          controls constant text := '\\u0001-\\u0008\\u000e-\\u001b\\u007f-\\u0084\\u0086-\\u009f';
          ignorable constant text := '\\u00ad\\u034f\\u061c\\u115f\\u1160\\u17b4\\u17b5\\u180b-\\u180f'
            '\\u200b-\\u200f\\u202a-\\u202e\\u2060-\\u206f\\u3164\\ufe00-\\ufe0f\\ufeff\\uffa0\\ufff0-\\ufff8'
            '\\U0001bca0-\\U0001bca3\\U0001d173-\\U0001d17a\\U000e0000-\\U000e0fff';
          dashes constant text := '\\u058a\\u05be\\u1400\\u1806\\u2010-\\u2015\\u2043\\u2053\\u207b\\u208b'
            '\\u2212\\u2e17\\u2e1a\\u2e3a\\u2e3b\\u2e40\\u2e5d\\u301c\\u3030\\u30a0\\ufe31\\ufe32\\ufe58\\ufe63'
            '\\uff0d\\U00010d6e\\U00010ead';
          key text collate "und-x-icu" := regexp_replace(name, '[' || controls || ignorable || ']', '', 'g');
        begin
          key := normalize(upper(normalize(key, nfkc)), nfkc);
          key := regexp_replace(key, '[' || dashes || ']', '-', 'g');
          key := trim(regexp_replace(key, '\\s+', ' ', 'g'));
          return left(translate(key, 'ΑΒΕΖΗΙΚΜΝΟΡΤΥΧ', 'ABEZHIKMNOPTYX'), 300);
        end $$
        """,
    ),

    // Each index again has the first of the stored rows that share a key, and the rest are marked.
    // An index can't be made while the rules have rows left to check, so they're checked at once.
    // `analyze` tells the planner how few are marked.
    db.step(
      "create_index_first_copies",
      """
        create procedure index_first_copies(rows_of text, key text, counts text = 'true')
        language plpgsql as $$
        begin
          execute format('alter table %I add is_later_copy boolean not null default false', rows_of);
          execute format('drop index %I', rows_of || '_name_key');
          execute format(
            'update %1$I set is_later_copy = true where id in (
               select id from (
                 select id, min(id) over (partition by %2$s) as first_id from %1$I where %3$s) keyed
               where id <> first_id)',
            rows_of, key, counts);
          set constraints all immediate;
          execute format('analyze %I', rows_of);
          execute format(
            'create unique index %I on %I (%s) where %s and not is_later_copy',
            rows_of || '_name_key', rows_of, key, counts);
        end $$
        """,
    ),
    db.step("agent_name_key_2", "call index_first_copies('agent', 'name_key(name)')"),
    db.step("vessel_name_key_2", "call index_first_copies('vessel', 'name_key(name)')"),
    db.step("charterer_name_key_2", "call index_first_copies('charterer', 'name_key(name)')"),
    db.step(
      "voyage_name_key_2",
      "call index_first_copies('voyage', 'vessel_id, name_key(reference)')",
    ),

    // When the copy that's in an index is voided or deleted, the next takes its place. So the index
    // refuses another while any stands. The search goes by an index of just the marked rows, since
    // a scan would conflict with every other write to the table.
    db.step(
      "create_index_next_copy",
      """
        create function index_next_copy() returns trigger language plpgsql
        set enable_seqscan = off set jit = off as $$
        begin
          if tg_table_name = 'bill' then
            update bill set is_later_copy = false where id = (
              select min(id) from bill
              where is_later_copy and voided_by is null and agent_id = old.agent_id
                and name_key(reference) = name_key(old.reference));
          elsif tg_table_name = 'payment' then
            update payment set is_later_copy = false where id = (
              select min(id) from payment
              where is_later_copy and voided_by is null and port_call_id = old.port_call_id
                and name_key(reference) = name_key(old.reference));
          else
            update receipt set is_later_copy = false where id = (
              select min(id) from receipt
              where is_later_copy and port_call_id = old.port_call_id and category = old.category
                and name_key(supplier) = name_key(old.supplier)
                and name_key(reference) = name_key(old.reference));
          end if;
          return null;
        end $$
        """,
    ),
    db.step(
      "bill_name_key_2",
      """
        call index_first_copies('bill', 'agent_id, name_key(reference)', 'voided_by is null');
        create index bill_later_copies on bill (agent_id) where is_later_copy;
        create trigger index_next_copy after update of voided_by on bill for each row
          when (old.voided_by is null and new.voided_by is not null and not old.is_later_copy)
          execute function index_next_copy()
        """,
    ),
    db.step(
      "payment_name_key_2",
      """
        call index_first_copies('payment', 'port_call_id, name_key(reference)', 'voided_by is null');
        create index payment_later_copies on payment (port_call_id) where is_later_copy;
        create trigger index_next_copy after update of voided_by on payment for each row
          when (old.voided_by is null and new.voided_by is not null and not old.is_later_copy)
          execute function index_next_copy()
        """,
    ),
    db.step(
      "receipt_name_key_2",
      """
        call index_first_copies(
          'receipt', 'port_call_id, category, name_key(supplier), name_key(reference)');
        create index receipt_later_copies on receipt (port_call_id) where is_later_copy;
        create trigger index_next_copy after delete on receipt for each row
          when (not old.is_later_copy) execute function index_next_copy()
        """,
    ),
    db.step("drop_old_name_key", "drop procedure index_first_copies; drop function old_name_key"),
    db.step("drop_skipped_keep_unique", "drop procedure if exists keep_unique"),
  ]
}
