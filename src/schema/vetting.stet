// The rules in force on which charges are accepted. They say again, in their own way, what
// standing.stet, holds.stet and settlement.stet work out. So a write that forgets
// `settlement.settle`, or gives it the wrong rows, isn't committed.
//
// Tie all of a rule's tables to one key. A rule that goes from a call to its charges, and on to
// their reviews, has none, so every write in the office would have to take turns.
import server/db
import server/db_rules

// A charge that's rejected or let through stands as its decision says. Any other is accepted only
// if the newest log covers it, or for another category if it's no repeat.
pub const charges_are_vetted_2 = db_rules.always(
  "charges_are_vetted_2",
  "port_call",
  """
    not exists (
      select 1
      from (
        select bill_id, category, status, amount, accepted_amount, reviewed_amount, jobs,
          is_only_corrected,
          sum(jobs) filter (where status <> 'rejected')
            over (partition by category order by id) as jobs_so_far,
          sum(hours) filter (where status <> 'rejected')
            over (partition by category order by id) as hours_so_far,
          first_value(bill_id) over (partition by category, amount order by id) as first_bill_id
        from charge where port_call_id = port_call.id and status <> 'void') line
      left join (
        select tug_jobs, tug_hours, pilot_jobs, pilot_hours from captains_log
        where port_call_id = port_call.id order by id desc limit 1) log on true
      where case
        when line.reviewed_amount = 0 then line.status = 'rejected'
        when line.reviewed_amount > 0 and not line.is_only_corrected
          then line.accepted_amount = line.reviewed_amount
        when line.status = 'held' then true
        when line.accepted_amount <> coalesce(line.reviewed_amount, line.amount) then false
        else case line.category
          when 'towage' then line.jobs > 0
            and line.jobs_so_far <= log.tug_jobs and line.hours_so_far <= log.tug_hours
          when 'pilotage' then line.jobs > 0
            and line.jobs_so_far <= log.pilot_jobs and line.hours_so_far <= log.pilot_hours
          else line.bill_id = line.first_bill_id
        end
      end is not true)
    """,
)

// A charge has the amount of its newest review or correction.
pub const reviewed_as_recorded = db_rules.always(
  "reviewed_as_recorded",
  "charge",
  """
    reviewed_amount is not distinct from
      (select accepted_amount from review where charge_id = charge.id order by id desc limit 1)
    """,
)

// A cost is the accepted amount at its bill's rate, and a charge is void just when its bill is.
pub const charges_follow_their_bill = db_rules.always(
  "charges_follow_their_bill",
  "port_call",
  """
    not exists (
      select 1
      from charge left join bill on bill.id = charge.bill_id and bill.port_call_id = port_call.id
      where charge.port_call_id = port_call.id
        and (bill.agent_id = port_call.agent_id
          and (charge.status = 'void') = (bill.voided_by is not null)
          and charge.cost_usd * 100 = div(200 * charge.accepted_amount + bill.rate, 2 * bill.rate)
        ) is not true)
    """,
)

// A first or a lower log leaves no jobs accepted beyond it, even by a review.
pub const lower_log_covers_accepted_jobs = db_rules.on_insert(
  "lower_log_covers_accepted_jobs",
  "captains_log",
  """
    exists (select 1 from captains_log where port_call_id = new.port_call_id and id > new.id)
    or not exists (
      select 1
      from (
        select sum(jobs) filter (where category = 'towage') as tugs,
          sum(jobs) filter (where category = 'pilotage') as pilots
        from charge where port_call_id = new.port_call_id and status = 'accepted') accepted
      left join (
        select tug_jobs, tug_hours, pilot_jobs, pilot_hours from captains_log
        where port_call_id = new.port_call_id and id < new.id order by id desc limit 1) prior on true
      where (accepted.tugs > new.tug_jobs
          and (new.tug_jobs >= prior.tug_jobs and new.tug_hours >= prior.tug_hours) is not true)
        or (accepted.pilots > new.pilot_jobs
          and (new.pilot_jobs >= prior.pilot_jobs and new.pilot_hours >= prior.pilot_hours) is not true))
    """,
)

// Only a tug or a pilot that's held can be let past the log.
pub const reviewed_only_while_held = db_rules.on_update(
  "reviewed_only_while_held",
  "charge",
  """
    old.status = 'held' or new.category not in ('towage', 'pilotage')
      or (old.reviewed_amount > 0 and not old.is_only_corrected) is true
      or (new.reviewed_amount > 0 and not new.is_only_corrected) is not true
    """,
)

// ## The columns for what a charge needs
// `standing.Columns` says what they mean now.

// Earlier decisions don't say which route made them, so they all count as reviews.
pub const add_charge_is_only_corrected = db.step(
  "add_charge_is_only_corrected",
  "alter table charge add is_only_corrected boolean not null default false",
)

// A tug or a pilot that a void would have released isn't accepted until it's reviewed.
pub const add_charge_was_beyond_log = db.step(
  "add_charge_was_beyond_log",
  """
    alter table charge
      add was_beyond_log boolean not null default false,
      add constraint waits_for_a_review check (not was_beyond_log or status <> 'accepted')
    """,
)
