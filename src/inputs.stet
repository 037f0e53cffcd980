// Inputs that many routes take.
import error
import json { Json }
import sql
import unicode
import server/db { Tx }
import server/owned
import ./money { Rate }

// Reads a list's `after` and `limit` from the query string.
pub type Paging = owned.Wanted<100>

// A name, or the number on a document. The database finds duplicates by its `name_key`.
pub type Name = Text where is_name(it), "must have 1 to 100 characters, and no space at either end"

fn is_name(text: Str) -> Bool { 1 <= text.char_count() <= 100 and unicode.trim(text) == text }

pub type Note = Text where it.char_count() <= 500, "must have at most 500 characters"

pub type Reason = Note where not it.is_blank(), "can't be blank"

pub data Voiding is Json { reason: Reason }

pub fn already_void() -> error.Error { error.conflict("That has been voided.", code: "void") }

// The most lines that one estimate or bill may have.
pub const max_lines = 200

// A 400 that names the field at fault.
pub fn invalid(field: Str, take why: error.Sentence) -> error.Error {
  error.with_field(error.bad_request(why), field)
}

// Fails with 400 unless the id that a request gave in `field` is that of one of `rows`.
pub fn check_exists(edit tx: Tx, rows: any sql.Readable, field: Str, id: Int) {
  _ = error.check_field(field, tx.find<Found>(rows, id), "doesn't exist")
}

data Found is sql.Row { id: Int }

// Any other rate for dollars would invent an exchange difference.
pub fn check_rate(currency: Str, rate: Rate, field: Str) {
  if currency == "USD" and rate != 1 { fail invalid(field, "must be 1 for a call in USD") }
}

// A slip in typing a rate, or a payment's dollars, would pass as an exchange difference. Takes what
// was given and what the estimate's rate makes it, in the same units.
pub fn check_is_usual(given: Int, expected: Int) {
  if 10 * (given - expected).abs() > expected {
    fail error.conflict(
      "That's over a tenth away from the estimate's rate. If it's right, send it with rate_confirmed.",
      code: "unusual_rate",
    )
  }
}
