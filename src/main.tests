// These tests run the real server beside an empty database, on a simulated network and clock.
import server/access_test { Customer }
import server/request_search
import server/scenarios { anonymous }
import server/test_db
import ./firm { Firm, OldInvoice, admin, fake_keys, hire, hours, with_server }
import ./replies { created, refused_field }

with scenarios, Keys, KeyChecks = fake_keys()

const acme: Str = `{"name":"Acme GmbH","address":"Berlin","currency":"EUR"}`

test "only an admin hands out tokens, and a new token ends the last one" {
  with_server(() => {
    (id, ola) = hire("ola", "accountant")
    expect ola.post("/clients", acme).status() == 201
    expect ola.post("/accounts/{id}/token", "").status() == 403
    expect admin().post("/accounts/{id}/token", "").status() == 201
    expect ola.post("/clients", acme).status() == 401
  })
}

test "only an admin adds an account" {
  with_server(() => {
    (_, caller) = hire("ola", each("manager", "accountant"))
    expect caller.post("/accounts", `{"name":"jan","role":"admin"}`).status() == 403
  })
}

test "only an accountant adds a client" {
  with_server(() => {
    ((_, ola), (_, piotr)) = (hire("ola", "accountant"), hire("piotr", "manager"))
    expect ola.post("/clients", acme).text_at("currency") == "EUR"
    expect ola.post("/clients", acme.replace("EUR", "XXX")).status() == 400
    expect piotr.post("/clients", acme).status() == 403
    expect admin().post("/clients", acme).status() == 403
    expect anonymous().post("/clients", acme).status() == 401
  })
}

test "someone whose token is revoked is shut out, and stays on the list" {
  with_server(() => {
    (id, ola) = hire("ola", "accountant")
    expect ola.delete("/accounts/{id}/token").status() == 403
    expect admin().delete("/accounts/{id}/token").status() == 204
    expect ola.get("/accounts").status() == 401
    expect admin().get("/accounts").json_at("items.1")
      == `{"id":2,"name":"ola","role":"accountant"}`
  })
}

// Sends each route a request that works, and leaves a draft pending.
fn set_up_firm(name: Str) -> Customer {
  books = Firm()
  Firm { accountant, manager, manager_id, project_id } = books
  invoice = books.invoice("4.3", [hours("10", "100")])
  (invoice_id, line_id) = (created(invoice), invoice.int_at("lines.0.line_id"))
  _ = accountant.post("/series", firm.quoted("\{'code':'{name.upper_ascii()}','kind':'invoice'}"))
  _ = accountant.put("/projects/{project_id}/manager", firm.quoted("\{'manager_id':{manager_id}}"))

  correction_id = created(books.correct("\{'line_id':{line_id},'version':1,'tax':'exempt'}"))
  _ = accountant.put(
    "/corrections/{correction_id}/acknowledgement",
    `{"acknowledged_on":"2027-03-01"}`,
  )
  rebate_id = created(books.request_discount("10", [invoice_id]))
  _ = created(accountant.post("/drafts/{rebate_id}/issue?series=KOR", ""))
  _ = created(books.request("\{'line_id':{line_id},'quantity':7}"))
  paper = OldInvoice { project_id, number: "FS {project_id}/2026", lines: [hours("10", "100")] }
  expect books.remove(created(books.bring_in(paper))).status() == 204
  _ = created(books.bring_in(paper))

  Customer {
    people: [accountant, manager],
    refused: [
      (manager, "POST PUT DELETE /* except /drafts /drafts/discount /drafts/:id/withdraw"),
      (accountant, "POST /drafts"),
      (accountant, "POST /drafts/discount"),
      (accountant, "POST /drafts/:id/withdraw"),
    ],
  }
}

// This finds each route by itself, including any that's added later.
test "each route refuses the roles that it isn't for" {
  set_time_limit(5m)
  access_test.run(with_server, set_up_firm, [
    :shared("/*"),             // Everyone works for one firm.
    :untested("/accounts/*"),  // The scenes above test the admin's routes.
  ])
}

// Each seed takes a minute or two, so this tries 8 of the 128.
test "no generated request breaks a rule of the database or gets a 500" {
  set_time_limit(10m)
  seed = request_search.Seed(each(0..8))
  admins_routes = ["POST /accounts", "POST /accounts/:id/token", "DELETE /accounts/:id/token"]
  request_search.run(with_server, seed, set_up_firm, except: admins_routes, requests: 250)
}

// ## Queries

test "a misspelt filter is refused by name" {
  with_server(() => {
    books = Firm()
    _ = created(books.invoice("4.3", [hours("10", "100")]))
    _ = created(books.request(`{'line_id':1,'quantity':8}`))

    piotr = books.manager
    expect refused_field(piotr.get("/reports/billing?form=2027-01-01")) == "form"
    expect refused_field(piotr.get("/invoices?client_id=1")) == "client_id"
    expect refused_field(piotr.post("/drafts/1/withdraw?x=1", "")) == "x"
    expect piotr.get("/drafts/1").text_at("status") == "pending"
    expect piotr.get("/reports/billing?from=2027-01-01&limit=1").status() == 200
    expect anonymous().get("/healthz?x=1").status() == 200
  })
}

// From README.md. Each list also takes `after` and `limit`.
const list_filters: List<(Text, Text)> = [
  ("/accounts", ""),
  ("/clients", ""),
  ("/projects", ""),
  ("/series", ""),
  ("/invoices", "project_id"),
  ("/lines/:id/history", ""),
  ("/drafts", "status"),
  ("/corrections", "invoice_id draft_id"),
  ("/reports/billing", "from to client_id"),
  ("/reports/unacknowledged", "client_id"),
]

fn takes(method: Str, pattern: Str, field: Str) -> Bool {
  if method != "GET" { return pattern == "/drafts/:id/issue" and field == "series" }
  list_filters.any(list => list.0 == pattern and "{list.1} after limit".words().has(field))
}

fn all_rows() -> List<List<Text?>> {
  test_db.rows("""
    select query_to_xml(format('table %I', tablename), true, false, '')::text
    from pg_tables where schemaname = current_schema() order by tablename
    """)
}

// This finds each route by itself, including any that's added later.
test "every route either reads a query's field, or refuses it and changes nothing" {
  set_time_limit(2m)
  fields = "x Limit id after limit project_id client_id invoice_id draft_id status from to series"
  with_server(() => {
    callers = set_up_firm("exp").people + [admin()]
    before = all_rows()
    for (method, pattern) in scenarios.served_routes() {
      if pattern == "/healthz" { continue }
      path = pattern.replace(":id", "3")  // An account, a correction and the pending draft.
      for field in fields.words() {
        // A field that's sent twice is refused when it's read, and so shows that it is.
        is_taken = takes(method, pattern, field)
        query = if is_taken { "{field}=1&{field}=2" } else { "{field}=1" }
        replies = callers.map(caller => caller.call(method, "{path}?{query}", ""))

        // A write is for one role, and the others still get 403.
        admitted = replies.filter(reply => reply.status() != 403)
        expect admitted.size == if method == "GET" { 3 } else { 1 }
        for reply in admitted {
          expect refused_field(reply) == field
          expect reply.contains("unknown_name") != is_taken
        }
      }
    }

    expect all_rows() == before
  })
}

test "an unknown field is found however the query is written, once the caller is known" {
  with_server(() => {
    ola = Firm().accountant
    for query in ["form", "form=", "limit=1&form=1&too=2", "&&form=1", "%66orm=1"] {
      expect refused_field(ola.get("/reports/billing?{query}")) == "form"
      expect ola.call("HEAD", "/reports/billing?{query}", "").status() == 400
    }

    for query in ["", "&", "from=", "%6cimit=1"] {
      expect ola.get("/reports/billing?{query}").status() == 200
      expect ola.call("HEAD", "/reports/billing?{query}", "").status() == 200
    }

    expect ola.get("/accounts?%6cimit=1").int_at("items.size") == 1
    expect anonymous().get("/reports/billing?form=1").status() == 401
    expect ola.get("/reports/biling?form=1").status() == 404
    expect ola.delete("/reports/billing?form=1").status() == 405
  })
}
