// Refusing a line, or a change to one. Each `line` here is what the sender knows it by, which is
// its id, or its position on an invoice that isn't saved yet.
import error
import ./api
import ./chain { State }
import ./pricing { PriceError, Terms }

// Fails if two of a correction's changes are to the same line.
pub fn sorted_by_line<T: Copy>(changes: [T], line_of: fn(T) -> Int) -> List<T> {
  sorted = changes.sorted_by(line_of)
  for at in 1..sorted.size {
    line = line_of(sorted[at])
    if line == line_of(sorted[at - 1]) {
      fail api.refusal("repeated_line", "line {line} is named twice")
    }
  }

  sorted
}

// `seen` is the version that the sender was looking at, if they gave one.
pub fn check_change(line: Int, latest: State, seen: Int?, terms: Terms) {
  if seen is some(version) and version != latest.version { fail stale(line) }
  if terms == latest.terms {
    fail api.refusal("no_change", "line {line} has those terms already")
  }
}

pub fn unknown(line: Int) -> error.Error { api.refusal("unknown_line", "there is no line {line}") }

pub fn stale(line: Int) -> error.Error {
  error.conflict("line {line} has been corrected since, so request this again", code: "stale")
}

pub fn unpriced(line: Int, why: PriceError) -> error.Error {
  match why {
    :too_large => api.refusal("too_large", "line {line} would be worth over 10,000,000,000")
    :discount_too_large =>
      api.refusal("discount_too_large", "line {line} would be worth less than its discount")
    :fraction_of_coin => api.refusal(
      "fraction_of_coin",
      "line {line} has a discount in cents, and its currency has none",
    )
  }
}
