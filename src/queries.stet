// The fields that each route takes in its query. The library ignores any other, so a misspelt
// filter would give the wrong report, and a misplaced series the wrong number.
import error
import url
import server/http

// These have to be the fields that the route's handler reads.
table fields_of(method: Str, route: Str) -> Str {
  "GET"  | "/accounts"               => "after limit"
  "GET"  | "/clients"                => "after limit"
  "GET"  | "/projects"               => "after limit"
  "GET"  | "/series"                 => "after limit"
  "GET"  | "/invoices"               => "after limit project_id"
  "GET"  | "/lines/:id/history"      => "after limit"
  "GET"  | "/drafts"                 => "after limit status"
  "GET"  | "/corrections"            => "after limit invoice_id draft_id"
  "GET"  | "/reports/billing"        => "after limit from to client_id"
  "GET"  | "/reports/unacknowledged" => "after limit client_id"
  "POST" | "/drafts/:id/issue"       => "series"
  _      | _                         => ""
}

pub fn check_fields(request: http.Request) {
  method: Str = if request.method == "HEAD" { "GET" } else { request.method }
  known = fields_of(method, request.route())
  for field in url.parse_query(request.target().cut('?').1 else return) {
    if not known.words().has(field.name) {
      unknown = error.bad_request("isn't a query field of this route", code: "unknown_name")
      fail error.with_field(unknown, field.name)
    }
  }
}
