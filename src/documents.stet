// What invoices and corrections share: a number from a series, a date and a buyer.
//
// A series has no counter that could drift from its documents. The next number follows from the
// last one stored, and each document has a foreign key to the one before it.
import error
import json { Json }
import sql { Row }
import time { Date }
import server/db { Page, Tx }
import server/http
import server/row
import server/verbs { Verbs }
import ./access { Accountant, Reader }
import ./api { Paging }
import ./clients { Client }
import ./money { Currency }

pub fn add_routes(edit router: access.Router) {
  router.change("POST /series", add_series)
  router.read("GET /series", list_series)
}

pub type Kind = invoice | correction
pub Kind is Json
pub Kind is Row

// It has no slash, so two series can't spell the same number.
pub type SeriesCode = Text
  where 1 <= it.size <= 20 and it.bytes.all(byte => byte is 'A'..='Z' | '0'..='9' | '-'),
    "must be 1 to 20 capital letters, digits or hyphens"

data Series is Json, Row { code: SeriesCode, kind: Kind }

fn add_series(accountant: Accountant, edit tx: Tx, new: Series) -> http.Response {
  _ = tx.execute_one<Text>("""
    insert into {access.series_for(accountant)} (code, kind) values ({new.code}, {new.kind})
    on conflict (code) do nothing returning code
    """)
    else fail error.conflict("that series exists already", code: "series_exists")

  http.empty(201)
}

fn list_series(_: Reader, paging: Paging) -> Page<Series> {
  db.page<Series>(access.series(), "code", paging.page())
}

// By the database's clock, which all copies of the server share, as the transaction began.
pub fn today(edit tx: Tx) -> Date {
  row.required(tx.one<Date>("select (now() at time zone 'Europe/Warsaw')::date"))
}

// The number and the date that a series' next document gets.
pub type Place { series: Text, sequence: Int, pub readonly issued_on: Date }

data Last is Row { sequence: Int, issued_on: Date }

// It's dated today, unless the last one is dated later. A transaction that began just before
// midnight can find that one which began just after has overtaken it.
pub fn next_place(edit tx: Tx, series: Str) -> Place {
  day = today(edit tx)
  last = tx.one<Last>("""
    select sequence, issued_on from {access.documents_with_removed()}
    where series = {series} and year = {day.year} and sequence is not null
    order by sequence desc limit 1
    """)
    else return Place { series, sequence: 1, issued_on: day }

  Place { series, sequence: last.sequence + 1, issued_on: max(day, last.issued_on) }
}

// Returns its id. The client's details are copied, so that it doesn't change when they do.
pub fn add(edit tx: Tx, accountant: Accountant, kind: Kind, place: Place, client_id: Int) -> Int {
  Place { series, sequence, issued_on } = place
  if tx.one<Kind>("select kind from {access.series()} where code = {series}") != kind {
    fail api.refusal("unknown_series", "there is no such {kind} series")
  }

  client = row.required(tx.find<Client>(access.clients(), client_id))

  // Once a series has issued in a year, imports are kept out of it.
  if sequence == 1 and has_imports_under(edit tx, "{series}/{issued_on.year}/") {
    fail error.conflict(
      "that series has imported numbers this year, so use another",
      code: "series_in_use",
    )
  }

  row.required(tx.execute_one<Int>("""
    insert into {access.documents_for(accountant)} (
      kind, series, year, sequence, issued_on, issued_by,
      client_id, buyer_name, buyer_address, buyer_tax_id, currency)
    values (
      {kind}, {series}, {issued_on.year}, {sequence}, {issued_on}, {accountant.id},
      {client.id}, {client.name}, {client.address}, {client.tax_id}, {client.currency})
    returning id
    """))
}

fn has_imports_under(edit tx: Tx, prefix: Str) -> Bool {
  tx.one<Int>(
    "select id from {access.documents()} where imported and starts_with(number, {prefix}) limit 1"
  ) is not none
}

// A document from before the service. It's in no series, and keeps its own number and date.
pub data Paper is Row { kind: Kind, number: Text, issued_on: Date }

data Imported is Row { paper: Paper, client_id: Int }

// Fails unless the documents of one import, for this client, may have their numbers.
pub fn check_numbers(edit tx: Tx, papers: [Paper], client_id: Int) {
  numbers = papers.map(paper => paper.number)
  in_use = tx.one<Int>("""
    select year from unnest({numbers}::text[]) sent (number)
    join {access.documents()} on series = split_part(sent.number, '/', 1) and sequence = 1
      and year = substring(sent.number from '^[^/]*/([0-9]\{4})/')::bigint
    limit 1
    """)
  if in_use is some(year) {
    fail error.conflict("a number's series has issued in {year}", code: "series_in_use")
  }

  // That has ruled out every number that the service gave. An earlier correction may have covered
  // several invoices, and then comes with each of them.
  known = tx.all<Imported>("""
    select distinct kind, number, issued_on, client_id from {access.documents()}
    where imported and number = any({numbers})
    """)
  are_the_same = known.all(other => {
    other.paper.kind == :correction and other.client_id == client_id and papers.has(other.paper)
  })

  if not are_the_same or Set.of(numbers).size < numbers.size {
    fail error.conflict("another document has one of those numbers", code: "number_exists")
  }
}

// Returns its id. `buyer` is the client, with the details that the paper gives.
pub fn add_imported(edit tx: Tx, accountant: Accountant, paper: Paper, buyer: Client) -> Int {
  row.required(tx.execute_one<Int>("""
    insert into {access.documents_for(accountant)} (
      kind, imported, number, year, issued_on, issued_by,
      client_id, buyer_name, buyer_address, buyer_tax_id, currency)
    values (
      {paper.kind}, true, {paper.number}, {paper.issued_on.year}, {paper.issued_on}, {accountant.id},
      {buyer.id}, {buyer.name}, {buyer.address}, {buyer.tax_id}, {buyer.currency})
    returning id
    """))
}

pub data Header is Json, Row {
  id: Int,
  number: Text,
  issued_on: Date,
  issued_by: Int,
  client_id: Int,
  buyer_name: Text,
  buyer_address: Text,
  buyer_tax_id: Text?,
  currency: Currency,
}
