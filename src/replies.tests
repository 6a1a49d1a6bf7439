// Reading the server's replies.
import server/scenarios { Reply }

pub fn created(reply: Reply) -> Int {
  expect reply.status() == 201
  reply.int_at("id")
}

// The status, with the code of a 409 or a 422, as in "204" or "409 stale".
pub fn outcome(reply: Reply) -> Text {
  status = reply.status()
  if status is 409 | 422 { "{status} {reply.text_at("code")}" } else { "{status}" }
}

// The new document's number, or why it was refused.
pub fn number_or_refusal(reply: Reply) -> Text {
  if reply.status() == 201 { reply.text_at("number") } else { outcome(reply) }
}

pub fn refused_field(reply: Reply) -> Text {
  expect reply.status() == 400
  reply.text_at("field")
}

// The named fields of the object at this path, or of the whole reply if that's empty. Each is JSON,
// so a text keeps its quotes. Spaces separate both the names and the fields.
pub fn fields_at(reply: Reply, path: Str, names: Str) -> Text {
  prefix = if path.is_empty() { "" } else { "{path}." }
  names.words().map(name => reply.json_at("{prefix}{name}")).join(" ")
}

pub fn amounts_at(reply: Reply, path: Str) -> Text {
  fields_at(reply, path, "net vat net_pln vat_pln")
}
