// What the routes share.
import error
import time { Date }
import server/db
import server/http
import server/owned

pub type Name = Text
  where not it.is_blank() and it.char_count() <= 200, "must be 1 to 200 characters"

pub type Sentence = Text
  where not it.is_blank() and it.char_count() <= 500, "must be 1 to 500 characters"

pub type Day = Date where 2000 <= it.year <= 9999, "must be a date from the year 2000 on"

// The id of the row that a change saved. It's all that is kept under an idempotency key, and the
// reply is made from it, so a repeat works however large the document is.
pub type Saved = http.Noted<db.NoNote, Int>

pub fn saved(id: Int) -> Saved { http.Noted { note: (), reply: id } }

// Reads a list's `after` and `limit` from the query string.
pub type Paging = owned.Wanted<100>

// For a request that is well formed, but asks for something that can't be done.
pub fn refusal(code: error.Sentence, reason: error.Sentence) -> error.Error {
  error.new(422, reason, code)
}
