// Inputs that many routes take.
import unicode
import server/owned

// Reads a list's `after` and `limit` from the query string.
pub type Paging = owned.Wanted<100>

// A name, or the number on a document. Duplicates are found by comparing these, so a stray space
// mustn't make one look new.
pub type Name = Text where is_name(it), "must have 1 to 100 characters, and no space at either end"

fn is_name(text: Str) -> Bool { 1 <= text.char_count() <= 100 and unicode.trim(text) == text }
