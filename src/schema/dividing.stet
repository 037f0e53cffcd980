// The rules in force on who bears a cost, which say again what division.stet works out. The terms
// are two keys away from a charge, so most are plain triggers. Those take no turns, and count on
// main's serializable transactions to keep writers apart.
import server/db
import server/db_rules

// ## A cost is divided by its percentage

// This has the `misdivided` view and the `divided_by_the_terms` triggers that are in force. The
// assignment's percentage, or else the voyage's, has to give a charge's parts as they were before a
// cap moved any.
pub const add_caps = db.step(
  "add_caps",
  """
    alter table voyage add caps jsonb not null default '[]';
    alter table charge
      add moved_by_cap_usd numeric(16, 2) not null default 0,
      add constraint moves_part_of_the_cost
        check (charterer_usd - moved_by_cap_usd between 0 and cost_usd);
    create or replace view misdivided as
      select charge.id as charge_id, voyage.id as voyage_id
      from charge
        join port_call on port_call.id = charge.port_call_id
        join voyage on voyage.id = port_call.voyage_id
      where charge.owner_usd + charge.moved_by_cap_usd
          is distinct from round(charge.cost_usd * 0.01 * (100 - coalesce(
            charge.assigned_percent,
            (voyage.charterer_percent ->> charge.category)::numeric,
            (voyage.charterer_percent ->> 'unless_listed')::numeric)), 2)
        or (charge.moved_by_cap_usd <> 0 and (charge.assigned_percent is not null
          or not voyage.caps @> jsonb_build_array(
            jsonb_build_object('categories', jsonb_build_array(charge.category)))));
    drop trigger divided_by_the_terms on charge;
    create constraint trigger divided_by_the_terms
      after insert or update
        of port_call_id, category, cost_usd, owner_usd, assigned_percent, moved_by_cap_usd
      on charge
      initially deferred for each row when (new.cost_usd <> 0) execute function check_division();
    drop trigger divided_by_the_terms on voyage;
    create constraint trigger divided_by_the_terms
      after update of charterer_percent, caps on voyage
      initially deferred for each row execute function check_division()
    """,
)

// Only `check_division` is still in force from this step. `add_caps` replaced the view and both
// triggers.
pub const divided_by_the_terms = db.step(
  "divided_by_the_terms",
  """
    create function check_division() returns trigger language plpgsql as $$
    declare
      is_broken boolean;
    begin
      if tg_table_name = 'charge' then
        is_broken := exists (select 1 from misdivided where charge_id = new.id);
      else
        is_broken := exists (select 1 from misdivided where voyage_id = new.id);
      end if;
      if is_broken then
        raise check_violation using constraint = 'divided_by_the_terms';
      end if;
      return null;
    end $$;
    create view misdivided as
      select charge.id as charge_id, voyage.id as voyage_id
      from charge
        join port_call on port_call.id = charge.port_call_id
        join voyage on voyage.id = port_call.voyage_id
      where charge.owner_usd is distinct from round(charge.cost_usd * 0.01 * (100 - coalesce(
        voyage.charterer_percent ->> charge.category,
        voyage.charterer_percent ->> 'unless_listed')::numeric), 2);
    create constraint trigger divided_by_the_terms
      after insert or update of port_call_id, category, cost_usd, owner_usd on charge
      initially deferred for each row when (new.cost_usd <> 0) execute function check_division();
    create constraint trigger divided_by_the_terms
      after update of charterer_percent on voyage
      initially deferred for each row execute function check_division();
    do $$ begin
      if exists (select 1 from misdivided) then
        raise 'a stored cost is not divided by its terms';
      end if;
    end $$
    """,
)

// Only the table and the column are still in force from this step. `add_caps` replaced the view and
// the trigger.
pub const create_assignment = db.step(
  "create_assignment",
  """
    create table assignment (
      id bigserial primary key,
      charge_id bigint not null references charge,
      charterer_percent numeric(5, 2) check (charterer_percent between 0 and 100),
      reason text not null,
      assigned_by bigint not null references account,
      assigned_at timestamptz not null default now());
    create index assignment_by_charge on assignment (charge_id, id);
    alter table charge add assigned_percent numeric(5, 2);
    create or replace view misdivided as
      select charge.id as charge_id, voyage.id as voyage_id
      from charge
        join port_call on port_call.id = charge.port_call_id
        join voyage on voyage.id = port_call.voyage_id
      where charge.owner_usd is distinct from round(charge.cost_usd * 0.01 * (100 - coalesce(
        charge.assigned_percent,
        (voyage.charterer_percent ->> charge.category)::numeric,
        (voyage.charterer_percent ->> 'unless_listed')::numeric)), 2);
    drop trigger divided_by_the_terms on charge;
    create constraint trigger divided_by_the_terms
      after insert or update of port_call_id, category, cost_usd, owner_usd, assigned_percent
      on charge
      initially deferred for each row when (new.cost_usd <> 0) execute function check_division()
    """,
)

// A charge has the percentage of its newest assignment.
pub const assigned_as_recorded = db_rules.always(
  "assigned_as_recorded",
  "charge",
  """
    assigned_percent is not distinct from
      (select charterer_percent from assignment where charge_id = charge.id order by id desc limit 1)
    """,
)

// ## A cap is kept

// Up to each charge, the capped party has borne the lesser of the limit and what was due from them.
// The triggers all fire at the commit, so a setting that ends with the transaction keeps each from
// checking the same rows again. Only a cap on the voyage makes a charge's trigger read other calls,
// whose writers would then conflict.
pub const kept_to_the_caps = db.step(
  "kept_to_the_caps",
  """
    create function check_caps() returns trigger language plpgsql as $$
    declare
      the_voyage voyage;
      calls bigint[];
      checked text := current_setting('port_calls.caps_checked', true);
    begin
      if tg_table_name = 'voyage' then
        select * into the_voyage from voyage where id = new.id;
      elsif checked = 'call ' || new.port_call_id then
        return null;
      else
        select voyage.* into the_voyage
        from port_call join voyage on voyage.id = port_call.voyage_id
        where port_call.id = new.port_call_id;
      end if;

      if checked = 'voyage ' || the_voyage.id then
        return null;
      elsif tg_table_name = 'voyage' or the_voyage.caps @> '[\{"per": "voyage"}]' then
        calls := array(select id from port_call where voyage_id = the_voyage.id);
        perform set_config('port_calls.caps_checked', 'voyage ' || the_voyage.id, true);
      else
        calls := array[new.port_call_id];
        perform set_config('port_calls.caps_checked', 'call ' || new.port_call_id, true);
      end if;

      if the_voyage.caps = '[]' then
        return null;
      end if;
      if exists (
        select 1
        from (
          select (cap ->> 'limit_usd')::numeric as limit_usd,
            sum(case cap ->> 'party' when 'owner' then owner_usd else charterer_usd end)
              over room as borne,
            sum(case cap ->> 'party' when 'owner' then owner_usd + moved_by_cap_usd
              else charterer_usd - moved_by_cap_usd end) over room as due
          from charge
            join jsonb_array_elements(the_voyage.caps) cap on cap -> 'categories' ? category
          where port_call_id = any(calls) and assigned_percent is null
          window room as (
            partition by cap, case cap ->> 'per' when 'call' then port_call_id end order by id)
        ) so_far
        where borne <> least(limit_usd, due))
      then
        raise check_violation using constraint = 'kept_to_the_caps';
      end if;
      return null;
    end $$;
    create constraint trigger kept_to_the_caps
      after insert or update
        of port_call_id, category, owner_usd, charterer_usd, assigned_percent, moved_by_cap_usd
      on charge
      initially deferred for each row execute function check_caps();
    create constraint trigger kept_to_the_caps
      after update of caps on voyage
      initially deferred for each row execute function check_caps()
    """,
)

// ## A call may move to another of its vessel's voyages

pub const call_stays_with_its_vessel = db_rules.on_update(
  "call_stays_with_its_vessel",
  "port_call",
  """
    (select vessel_id from voyage where id = new.voyage_id)
      = (select vessel_id from voyage where id = old.voyage_id)
    """,
)

// Writing a voyage's caps has all of its costs checked at the commit, against its percentages
// too. The voyage that a call leaves needs that as well, since it may have room to give out.
pub const move_checks_both_voyages = db.step(
  "move_checks_both_voyages",
  """
    create function check_both_voyages() returns trigger language plpgsql as $$
    begin
      update voyage set caps = caps where id in (old.voyage_id, new.voyage_id);
      return null;
    end $$;
    create trigger move_checks_both_voyages after update of voyage_id on port_call
      for each row execute function check_both_voyages()
    """,
)
