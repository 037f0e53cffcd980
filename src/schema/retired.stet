// Nothing here is in force. A later step has dropped or replaced each of these, but they have
// shipped, so they have to stay as they are.
import server/db
import server/db_rules

// ## Rules that were dropped

// `vetting.charges_are_vetted_2` replaced this, which took any correction for a review.
pub const charges_are_vetted = db_rules.always(
  "charges_are_vetted",
  "port_call",
  """
    not exists (
      select 1
      from (
        select bill_id, category, status, amount, accepted_amount, reviewed_amount, jobs,
          sum(jobs) filter (where status <> 'rejected')
            over (partition by category order by id) as jobs_so_far,
          sum(hours) filter (where status <> 'rejected')
            over (partition by category order by id) as hours_so_far,
          first_value(bill_id) over (partition by category, amount order by id) as first_bill_id
        from charge where port_call_id = port_call.id and status <> 'void') line
      left join (
        select tug_jobs, tug_hours, pilot_jobs, pilot_hours from captains_log
        where port_call_id = port_call.id order by id desc limit 1) log on true
      where case
        when line.reviewed_amount = 0 then line.status = 'rejected'
        when line.reviewed_amount > 0 then line.accepted_amount = line.reviewed_amount
        when line.status = 'held' then true
        else line.accepted_amount = line.amount and case line.category
          when 'towage' then line.jobs > 0
            and line.jobs_so_far <= log.tug_jobs and line.hours_so_far <= log.tug_hours
          when 'pilotage' then line.jobs > 0
            and line.jobs_so_far <= log.pilot_jobs and line.hours_so_far <= log.pilot_hours
          else line.bill_id = line.first_bill_id
        end
      end is not true)
    """,
)

// `dividing.call_stays_with_its_vessel` replaced this, once calls could be moved.
pub const call_stays_on_its_voyage =
  db_rules.on_update("call_stays_on_its_voyage", "port_call", "new.voyage_id = old.voyage_id")

// `invoicing.invoiced_by_voyage` replaced these two, and took over their names.
pub const invoiced_as_recorded = db_rules.always(
  "invoiced_as_recorded",
  "charge",
  """
    invoiced_usd =
      (select coalesce(sum(amount_usd), 0) from invoice_line where charge_id = charge.id)
    """,
)

pub const invoiced_up_to_the_share = db_rules.on_update(
  "invoiced_up_to_the_share",
  "charge",
  "new.invoiced_usd in (old.invoiced_usd, new.charterer_usd)",
)

// ## The first key for names

// `names.widen_name_key` replaced this, which missed the rarer invisible characters and dashes.
pub const create_name_key = db.step(
  "create_name_key",
  """
    create function name_key(name text) returns text language plpgsql immutable as $$
    declare
      key text collate "und-x-icu" := regexp_replace(
        name, '[\\u00ad\\u061c\\u200b-\\u200f\\u202a-\\u202e\\u2060-\\u206f\\ufe00-\\ufe0f\\ufeff]', '', 'g');
    begin
      key := normalize(upper(normalize(key, nfkc)), nfkc);
      key := regexp_replace(key, '[\\u2010-\\u2015\\u2212]', '-', 'g');
      key := trim(regexp_replace(key, '\\s+', ' ', 'g'));
      return left(translate(key, 'ΑΒΕΖΗΙΚΜΝΟΡΤΥΧ', 'ABEZHIKMNOPTYX'), 300);
    end $$
    """,
)

// This made an index that left out stored copies by a list of their ids.
pub const create_keep_unique = db.step(
  "create_keep_unique",
  """
    create procedure keep_unique(rows_of text, key text, counts text = 'true')
    language plpgsql as $$
    declare
      repeats bigint[];
    begin
      execute format('lock table %I in share mode', rows_of);
      execute format(
        'select array(select id from (
           select id, min(id) over (partition by %s) as first_id from %I where %s) keyed
         where id <> first_id)',
        key, rows_of, counts) into repeats;
      execute format(
        'create unique index %I on %I (%s) where %s and id <> all(%L)',
        rows_of || '_name_key', rows_of, key, counts, repeats);
    end $$
    """,
)

// That list had no room for a few thousand, which stopped an upgrade. So this has a database that
// lacks those indexes get empty ones, which names.stet then replaces.
pub const skip_keep_unique = db.step(
  "skip_keep_unique",
  """
    create or replace procedure keep_unique(rows_of text, key text, counts text = 'true')
    language plpgsql as $$
    begin
      execute format('create index %I on %I (id) where false', rows_of || '_name_key', rows_of);
    end $$
    """,
)

// names.stet replaced each of these indexes.
pub const name_key_indexes: List<db.Step> = [
  db.step("agent_name_key", "call keep_unique('agent', 'name_key(name)')"),
  db.step("vessel_name_key", "call keep_unique('vessel', 'name_key(name)')"),
  db.step("charterer_name_key", "call keep_unique('charterer', 'name_key(name)')"),
  db.step("voyage_name_key", "call keep_unique('voyage', 'vessel_id, name_key(reference)')"),
  db.step(
    "bill_name_key",
    "call keep_unique('bill', 'agent_id, name_key(reference)', 'voided_by is null')",
  ),
  db.step(
    "payment_name_key",
    "call keep_unique('payment', 'port_call_id, name_key(reference)', 'voided_by is null')",
  ),
  db.step(
    "receipt_name_key",
    "call keep_unique('receipt', 'port_call_id, category, name_key(supplier), name_key(reference)')",
  ),
]

// ## Clearing up

pub const drop_keep_unique = db.step("drop_keep_unique", "drop procedure keep_unique")

pub const drop_old_name_key =
  db.step("drop_old_name_key", "drop procedure index_first_copies; drop function old_name_key")

// `skip_keep_unique` brings the procedure back in a database that had already dropped it.
pub const drop_skipped_keep_unique =
  db.step("drop_skipped_keep_unique", "drop procedure if exists keep_unique")
