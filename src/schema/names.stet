// The rules in force on names and references: those that read the same are the same. Each table has
// a unique index on `name_key`, which is called TABLE_name_key.
import server/db

// This has the `name_key` that's in force. A key leaves out invisible characters, and has one form
// for each letter, for dashes and for a run of spaces. A Greek capital that looks like a Latin one
// is that letter. The collation keeps the database's locale out of it, and `left` keeps the key
// small enough for an index.
//
// The sets are Unicode 17's, and src/inputs.tests compares them with its tables. The controls that
// are left are those that `\s` matches.
pub const widen_name_key = db.step(
  "widen_name_key",
  """
    alter function name_key rename to old_name_key;
    create function name_key(name text) returns text language plpgsql immutable as $$
    declare
      controls constant text := '\\u0001-\\u0008\\u000e-\\u001b\\u007f-\\u0084\\u0086-\\u009f';
      ignorable constant text := '\\u00ad\\u034f\\u061c\\u115f\\u1160\\u17b4\\u17b5\\u180b-\\u180f'
        '\\u200b-\\u200f\\u202a-\\u202e\\u2060-\\u206f\\u3164\\ufe00-\\ufe0f\\ufeff\\uffa0\\ufff0-\\ufff8'
        '\\U0001bca0-\\U0001bca3\\U0001d173-\\U0001d17a\\U000e0000-\\U000e0fff';
      dashes constant text := '\\u058a\\u05be\\u1400\\u1806\\u2010-\\u2015\\u2043\\u2053\\u207b\\u208b'
        '\\u2212\\u2e17\\u2e1a\\u2e3a\\u2e3b\\u2e40\\u2e5d\\u301c\\u3030\\u30a0\\ufe31\\ufe32\\ufe58\\ufe63'
        '\\uff0d\\U00010d6e\\U00010ead';
      key text collate "und-x-icu" := regexp_replace(name, '[' || controls || ignorable || ']', '', 'g');
    begin
      key := normalize(upper(normalize(key, nfkc)), nfkc);
      key := regexp_replace(key, '[' || dashes || ']', '-', 'g');
      key := trim(regexp_replace(key, '\\s+', ' ', 'g'));
      return left(translate(key, 'ΑΒΕΖΗΙΚΜΝΟΡΤΥΧ', 'ABEZHIKMNOPTYX'), 300);
    end $$
    """,
)

// The steps below make their indexes with this procedure, which is then dropped. Stored rows may
// already share a key, and only an accountant can say which to void. So an index has the first of
// them, and the rest are marked. An index can't be made while the rules have rows left to check, so
// they're checked at once. `analyze` tells the planner how few are marked.
pub const create_index_first_copies = db.step(
  "create_index_first_copies",
  """
    create procedure index_first_copies(rows_of text, key text, counts text = 'true')
    language plpgsql as $$
    begin
      execute format('alter table %I add is_later_copy boolean not null default false', rows_of);
      execute format('drop index %I', rows_of || '_name_key');
      execute format(
        'update %1$I set is_later_copy = true where id in (
           select id from (
             select id, min(id) over (partition by %2$s) as first_id from %1$I where %3$s) keyed
           where id <> first_id)',
        rows_of, key, counts);
      set constraints all immediate;
      execute format('analyze %I', rows_of);
      execute format(
        'create unique index %I on %I (%s) where %s and not is_later_copy',
        rows_of || '_name_key', rows_of, key, counts);
    end $$
    """,
)

pub const agent_name_key_2 =
  db.step("agent_name_key_2", "call index_first_copies('agent', 'name_key(name)')")

pub const vessel_name_key_2 =
  db.step("vessel_name_key_2", "call index_first_copies('vessel', 'name_key(name)')")

pub const charterer_name_key_2 =
  db.step("charterer_name_key_2", "call index_first_copies('charterer', 'name_key(name)')")

pub const voyage_name_key_2 = db.step(
  "voyage_name_key_2",
  "call index_first_copies('voyage', 'vessel_id, name_key(reference)')",
)

// When the copy that's in an index is voided or deleted, the next takes its place. So the index
// refuses another while any stands. The search goes by an index of just the marked rows, since
// a scan would conflict with every other write to the table.
pub const create_index_next_copy = db.step(
  "create_index_next_copy",
  """
    create function index_next_copy() returns trigger language plpgsql
    set enable_seqscan = off set jit = off as $$
    begin
      if tg_table_name = 'bill' then
        update bill set is_later_copy = false where id = (
          select min(id) from bill
          where is_later_copy and voided_by is null and agent_id = old.agent_id
            and name_key(reference) = name_key(old.reference));
      elsif tg_table_name = 'payment' then
        update payment set is_later_copy = false where id = (
          select min(id) from payment
          where is_later_copy and voided_by is null and port_call_id = old.port_call_id
            and name_key(reference) = name_key(old.reference));
      else
        update receipt set is_later_copy = false where id = (
          select min(id) from receipt
          where is_later_copy and port_call_id = old.port_call_id and category = old.category
            and name_key(supplier) = name_key(old.supplier)
            and name_key(reference) = name_key(old.reference));
      end if;
      return null;
    end $$
    """,
)

pub const bill_name_key_2 = db.step(
  "bill_name_key_2",
  """
    call index_first_copies('bill', 'agent_id, name_key(reference)', 'voided_by is null');
    create index bill_later_copies on bill (agent_id) where is_later_copy;
    create trigger index_next_copy after update of voided_by on bill for each row
      when (old.voided_by is null and new.voided_by is not null and not old.is_later_copy)
      execute function index_next_copy()
    """,
)

pub const payment_name_key_2 = db.step(
  "payment_name_key_2",
  """
    call index_first_copies('payment', 'port_call_id, name_key(reference)', 'voided_by is null');
    create index payment_later_copies on payment (port_call_id) where is_later_copy;
    create trigger index_next_copy after update of voided_by on payment for each row
      when (old.voided_by is null and new.voided_by is not null and not old.is_later_copy)
      execute function index_next_copy()
    """,
)

pub const receipt_name_key_2 = db.step(
  "receipt_name_key_2",
  """
    call index_first_copies(
      'receipt', 'port_call_id, category, name_key(supplier), name_key(reference)');
    create index receipt_later_copies on receipt (port_call_id) where is_later_copy;
    create trigger index_next_copy after delete on receipt for each row
      when (not old.is_later_copy) execute function index_next_copy()
    """,
)
