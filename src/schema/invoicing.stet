// The rules in force on invoices.
import server/db
import server/db_rules

// ## What has been issued stays as it is

pub const invoice_adds_up = db_rules.on_insert(
  "invoice_adds_up",
  "invoice",
  "new.total_usd = (select sum(amount_usd) from invoice_line where invoice_id = new.id)",
)

pub const invoice_is_final = db_rules.on_update("invoice_is_final", "invoice", "false")

pub const invoice_is_kept = db_rules.on_delete("invoice_is_kept", "invoice", "false")

pub const invoice_line_is_final =
  db_rules.on_update("invoice_line_is_final", "invoice_line", "false")

pub const invoice_line_is_kept = db_rules.on_delete("invoice_line_is_kept", "invoice_line", "false")

// `now()` is when the transaction began, so a line can't be added to an earlier invoice.
pub const line_comes_with_its_invoice = db_rules.on_insert(
  "line_comes_with_its_invoice",
  "invoice_line",
  "(select issued_at = now() from invoice where id = new.invoice_id)",
)

// An invoice is to its voyage's charterer.
pub const voyage_keeps_its_charterer =
  db_rules.on_update("voyage_keeps_its_charterer", "voyage", "new.charterer_id = old.charterer_id")

// ## What was invoiced is counted for each voyage

// A charge's `invoiced_usd` is what its own voyage was invoiced for it. What one that it has left
// was invoiced is a credit that's due there.
pub const create_credit_due = db.step(
  "create_credit_due",
  """
    create table credit_due (
      voyage_id bigint not null references voyage,
      charge_id bigint not null references charge,
      amount_usd numeric(16, 2) not null check (amount_usd > 0),
      primary key (voyage_id, charge_id));
    create index credit_due_by_charge on credit_due (charge_id)
    """,
)

// This has the two rules that are now called `invoiced_as_recorded` and `invoiced_up_to_the_share`.
// Those records agree with each voyage's invoices, and each new line is just what was unbilled.
//
// A voyage is two keys away from a charge, so they're plain triggers, as in dividing.stet. They
// have the settings that db_rules gives its own, so that each row is checked by index, with a plan
// that's made once.
pub const invoiced_by_voyage = db.step(
  "invoiced_by_voyage",
  """
    create view invoiced_on_record as
      select charge.id as charge_id, voyage_id, invoiced_usd, charterer_usd as share_usd
      from charge join port_call on port_call.id = charge.port_call_id
      union all
      select charge_id, voyage_id, amount_usd, 0::numeric(16, 2) from credit_due;
    create function check_record_of(the_charge bigint) returns void language plpgsql as $$
    begin
      if exists (
        select 1
        from (
          select voyage_id, invoiced_usd, true as is_record
          from invoiced_on_record where charge_id = the_charge
          union all
          select (select voyage_id from invoice where id = invoice_id), -amount_usd, false
          from invoice_line where charge_id = the_charge) entry
        group by voyage_id
        having sum(invoiced_usd) <> 0 or count(*) filter (where is_record) > 1)
      then
        raise check_violation using constraint = 'invoiced_as_recorded';
      end if;
    end $$;
    create function check_invoiced() returns trigger language plpgsql
    set enable_seqscan = off set jit = off set plan_cache_mode = force_generic_plan as $$
    begin
      if tg_table_name = 'charge' then
        perform check_record_of(new.id);
      elsif tg_table_name = 'port_call' then
        perform check_record_of(id) from charge where port_call_id = new.id;
      elsif tg_table_name = 'credit_due' then
        perform check_record_of(id) from charge where id in (old.charge_id, new.charge_id);
      else
        perform check_record_of(new.charge_id);
        if (select voyage_id from invoice where id = new.invoice_id) = any(array(
          select voyage_id from invoiced_on_record
          where charge_id = new.charge_id and invoiced_usd <> share_usd))
        then
          raise check_violation using constraint = 'invoiced_up_to_the_share';
        end if;
      end if;
      return null;
    end $$;
    create constraint trigger invoiced_as_recorded
      after insert or update of port_call_id, invoiced_usd on charge
      initially deferred for each row execute function check_invoiced();
    create constraint trigger invoiced_as_recorded after update of voyage_id on port_call
      initially deferred for each row execute function check_invoiced();
    create constraint trigger invoiced_as_recorded after insert or update or delete on credit_due
      initially deferred for each row execute function check_invoiced();
    create constraint trigger invoiced_up_to_the_share after insert on invoice_line
      initially deferred for each row execute function check_invoiced()
    """,
)
