// The order of the migrations. `stet test` checks every statement in the program against them.
//
// The steps themselves are in schema/, by subject, so what's in force can be read there:
//
//   tables.stet     the tables and their constraints
//   vetting.stet    which charges may be accepted, and what they cost
//   dividing.stet   who bears a cost: `misdivided`, assignments, caps and moves
//   invoicing.stet  invoices and credits
//   names.stet      `name_key`, and the indexes that refuse a copy
//   retired.stet    steps that are no longer in force
import server/db
import server/db_rules
import server/idempotency_sql
import ./schema/dividing
import ./schema/invoicing
import ./schema/names
import ./schema/retired
import ./schema/tables
import ./schema/vetting

// Each build that has shipped migrations, oldest first. A test can start from any one's database.
pub type Build =
  | first
  | with_settling_rules
  | with_name_keys
  | with_lapses
  | with_caps
  | with_moves
  | with_wider_name_keys

pub type Migrations {}

pub Migrations is db.Schema { steps = history.flat_map(((_, shipped)) => shipped) }

// The steps in the order that a new database runs them, with the build that shipped each. At
// startup the server runs any that it hasn't run before.
//
// To change the database, add a Build, and list its steps at the end. Never edit one that has
// shipped, and once it's no longer in force, move it to retired.stet. For a rule that spans rows,
// such as a total, use server/db_rules (`stet doc SQL-RULES.checked`).
pub const history: List<(Build, List<db.Step>)> = [
  (
    :first,
    [
      // Another app has another id, so neither starts on the other's database. Only change it if
      // you copy this project to begin a new app.
      db.app_id("0fd76494ec92e4dc"),
      idempotency_sql.create_table,
      tables.create_account,
      tables.create_agent,
      tables.create_vessel_and_charterer,
      tables.create_voyage,
      tables.create_port_call,
      tables.estimate_lines_fit,
      tables.create_payment,
      tables.payments_fit,
      tables.create_captains_log,
      tables.create_bill_and_charge,
      tables.create_review,
      tables.create_receipt,
      tables.receipts_fit,
      tables.create_invoice,
      retired.invoiced_as_recorded,
      invoicing.invoice_adds_up,
    ],
  ),
  (
    :with_settling_rules,
    [
      retired.charges_are_vetted,
      vetting.reviewed_as_recorded,
      vetting.charges_follow_their_bill,
      dividing.divided_by_the_terms,
      retired.call_stays_on_its_voyage,
      invoicing.invoice_is_final,
      invoicing.invoice_is_kept,
      invoicing.invoice_line_is_final,
      invoicing.invoice_line_is_kept,
      invoicing.line_comes_with_its_invoice,
      invoicing.voyage_keeps_its_charterer,
      retired.invoiced_up_to_the_share,
    ],
  ),
  (
    :with_name_keys,
    [
      vetting.add_charge_is_only_corrected,
      vetting.charges_are_vetted_2,
      db_rules.drop("charges_are_vetted"),
      tables.first_admin_has_no_stored_token,
      retired.create_name_key,
      retired.create_keep_unique,
    ],
  ),

  // This is the one step that's out of turn. It had to go before those that it mends.
  (:with_wider_name_keys, [retired.skip_keep_unique]),
  (:with_name_keys, retired.name_key_indexes + [retired.drop_keep_unique]),
  (:with_lapses, [vetting.lower_log_covers_accepted_jobs]),
  (
    :with_caps,
    [
      dividing.create_assignment,
      dividing.assigned_as_recorded,
      dividing.add_caps,
      dividing.kept_to_the_caps,
    ],
  ),
  (
    :with_moves,
    [
      dividing.call_stays_with_its_vessel,
      dividing.move_checks_both_voyages,
      db_rules.drop("call_stays_on_its_voyage"),
      invoicing.create_credit_due,
      invoicing.invoiced_by_voyage,
      db_rules.drop("invoiced_as_recorded"),
      db_rules.drop("invoiced_up_to_the_share"),
    ],
  ),
  (
    :with_wider_name_keys,
    [
      vetting.add_charge_was_beyond_log,
      vetting.reviewed_only_while_held,
      names.widen_name_key,
      names.create_index_first_copies,
      names.agent_name_key_2,
      names.vessel_name_key_2,
      names.charterer_name_key_2,
      names.voyage_name_key_2,
      names.create_index_next_copy,
      names.bill_name_key_2,
      names.payment_name_key_2,
      names.receipt_name_key_2,
      retired.drop_old_name_key,
      retired.drop_skipped_keep_unique,
    ],
  ),
]
