// The tables, and the rules that Postgres checks. `stet test` checks every statement in the program
// against them.
//
// The steps are a history. All that a step adds is in force, except what a comment above it marks
// as "Replaced" or "Dropped". Four functions are defined twice, and these steps have the ones in
// force:
//
//   check_new_document   "check_earlier_corrections"
//   check_amounts        "check_printed_amounts"
//   check_number         "free_removed_numbers"
//   check_draft          "check_drafts_by_key"
import server/db
import server/db_rules
import server/idempotency_sql

pub type Migrations {}

// At startup the server runs any of these that it hasn't run before. To change a table, add a step
// at the end, and never edit one that has run. For a rule that spans rows, such as a total, add a
// step from server/db_rules (`stet doc SQL-RULES.checked`).
pub Migrations is db.Schema {
  steps = [
    // Another app has another id, so neither starts on the other's database. Only change it if you
    // copy this project to begin a new app.
    db.app_id("00084329548c64a9"),
    idempotency_sql.create_table,
    db.step(
      "create_account",
      """
        create table account (
          id bigserial primary key,
          name text not null,
          role text not null,
          token_hash bytea unique);
        insert into account (name, role) values ('admin', 'admin')
        """,
    ),
    db.step(
      "create_client",
      """
        create table client (
          id bigserial primary key,
          name text not null,
          address text not null,
          tax_id text,
          currency text not null)
        """,
    ),
    db.step(
      "create_project",
      """
        create table project (
          id bigserial primary key,
          name text not null,
          client_id bigint not null references client,
          manager_id bigint not null references account)
        """,
    ),
    db.step(
      "create_document",
      """
        create table series (code text primary key, kind text not null, unique (code, kind));
        insert into series (code, kind) values ('FV', 'invoice'), ('KOR', 'correction');

        create table document (
          id bigserial primary key,
          kind text not null,
          series text not null,
          year bigint not null check (year = extract(year from issued_on)),
          sequence bigint not null check (sequence >= 1),
          previous_sequence bigint generated always as (nullif(sequence - 1, 0)) stored,
          number text not null
            generated always as (series || '/' || year::text || '/' || sequence::text) stored,
          issued_on date not null,
          issued_by bigint not null references account,
          client_id bigint not null references client,
          buyer_name text not null,
          buyer_address text not null,
          buyer_tax_id text,
          currency text not null,
          foreign key (series, kind) references series (code, kind),
          constraint no_repeats unique (series, year, sequence),
          constraint no_gaps foreign key (series, year, previous_sequence)
            references document (series, year, sequence))
        """,
    ),
    db_rules.on_update("document_is_final", "document", "false"),
    db_rules.on_delete("document_is_kept", "document", "false"),
    db.step(
      "create_invoice",
      """
        create table invoice (
          id bigint primary key references document,
          project_id bigint not null references project,
          sold_on date not null,
          exchange_rate numeric(11, 8) not null check (exchange_rate > 0),
          rate_date date not null);
        create index invoice_by_project on invoice (project_id, id);

        create table line (
          id bigserial primary key,
          invoice_id bigint not null references invoice,
          position bigint not null,
          description text not null,
          unit text not null,
          unique (invoice_id, position));

        create table line_state (
          line_id bigint not null references line,
          version bigint not null check (version >= 1),
          previous_version bigint generated always as (nullif(version - 1, 0)) stored,
          document_id bigint not null references document,
          quantity numeric(10, 3) not null,
          unit_price numeric(13, 2) not null,
          discount numeric(13, 2) not null,
          tax text not null,
          net numeric(15, 2) not null check (net >= 0),
          vat numeric(15, 2) not null,
          net_pln numeric(15, 2) not null,
          vat_pln numeric(15, 2) not null,
          unique (document_id, line_id),
          constraint no_forks primary key (line_id, version),
          constraint no_missing_link foreign key (line_id, previous_version) references line_state,
          constraint nothing_left check (net <> 0 or (vat = 0 and net_pln = 0 and vat_pln = 0)))
        """,
    ),

    // Dropped: check_amounts, in "check_printed_amounts", checks the rate under the same name.
    db_rules.on_insert(
      "state_keeps_original_rate",
      "line_state",
      """
        new.net_pln = (
          select round(new.net * invoice.exchange_rate, 2)
          from line join invoice on invoice.id = line.invoice_id where line.id = new.line_id)
        """,
    ),
    db_rules.on_update("invoice_is_final", "invoice", "false"),
    db_rules.on_delete("invoice_is_kept", "invoice", "false"),
    db_rules.on_update("line_is_final", "line", "false"),
    db_rules.on_delete("line_is_kept", "line", "false"),
    db_rules.on_update("state_is_final", "line_state", "false"),
    db_rules.on_delete("state_is_kept", "line_state", "false"),
    db.step(
      "create_draft",
      """
        create table draft (
          id bigserial primary key,
          status text not null default 'pending',
          client_id bigint not null references client,
          reason text not null,
          requested_by bigint not null references account,
          requested_at timestamptz not null default now());
        create index draft_by_status on draft (status, id);

        create table draft_line (
          draft_id bigint not null references draft,
          line_id bigint not null,
          base_version bigint not null,
          quantity numeric(10, 3) not null,
          unit_price numeric(13, 2) not null,
          discount numeric(13, 2) not null,
          tax text not null,
          primary key (draft_id, line_id),
          foreign key (line_id, base_version) references line_state)
        """,
    ),
    db_rules.on_update("draft_line_is_final", "draft_line", "false"),
    db_rules.on_delete("draft_line_is_kept", "draft_line", "false"),
    db.step(
      "create_correction",
      """
        create table correction (
          id bigint primary key references document,
          draft_id bigint not null references draft,
          constraint issued_once unique (draft_id))
        """,
    ),

    // Dropped: "state_follows_its_draft_or_is_imported" takes its place.
    db_rules.on_insert(
      "state_follows_its_draft",
      "line_state",
      """
        new.version = 1 or exists (
          select 1 from correction join draft_line on draft_line.draft_id = correction.draft_id
          where correction.id = new.document_id
            and draft_line.line_id = new.line_id
            and draft_line.base_version = new.version - 1)
        """,
    ),
    db_rules.on_update("closed_draft_is_final", "draft", "old.status = 'pending'"),
    db_rules.on_update("correction_is_final", "correction", "false"),
    db_rules.on_delete("correction_is_kept", "correction", "false"),
    db.step(
      "add_rejection",
      """
        alter table draft
          add column rejected_by bigint references account,
          add column rejection_reason text
        """,
    ),
    db.step(
      "create_acknowledgement",
      """
        create table acknowledgement (
          correction_id bigint primary key references correction,
          acknowledged_on date not null,
          recorded_by bigint not null references account)
        """,
    ),

    // A document or a draft takes lines only in the transaction that saves it, whose id is its
    // `saved_in`. Older rows have none, so they take no more. These are plain triggers because a
    // step from db_rules can't ask which transaction it's in.
    db.step(
      "create_sealing_functions",
      """
        create function stamp_row() returns trigger language plpgsql as $$
        begin
          new.saved_in := pg_current_xact_id();
          return new;
        end $$;

        -- Its arguments are the parent's table, and the column that refers to it.
        create function refuse_late_rows() returns trigger language plpgsql as $$
        declare is_late boolean;
        begin
          execute format(
            'select exists (select 1 from (select distinct %I as id from added) given
              where (select saved_in from %I.%I where id = given.id)
                is distinct from pg_current_xact_id())',
            tg_argv[1], tg_table_schema, tg_argv[0]) into is_late;
          if is_late then raise check_violation using constraint = tg_name; end if;
          return null;
        end $$
        """,
    ),
    db.step(
      "seal_documents",
      """
        alter table document add column saved_in xid8;
        create trigger stamp before insert on document for each row execute function stamp_row();
        create trigger line_comes_with_its_invoice after insert on line
          referencing new table as added
          for each statement execute function refuse_late_rows('document', 'invoice_id');
        create trigger state_comes_with_its_document after insert on line_state
          referencing new table as added
          for each statement execute function refuse_late_rows('document', 'document_id')
        """,
    ),
    db.step(
      "seal_drafts",
      """
        alter table draft add column saved_in xid8;
        create trigger stamp before insert on draft for each row execute function stamp_row();
        create trigger draft_line_comes_with_its_draft after insert on draft_line
          referencing new table as added
          for each statement execute function refuse_late_rows('draft', 'draft_id')
        """,
    ),
    db_rules.on_update(
      "draft_keeps_its_request",
      "draft",
      """
        new.client_id = old.client_id and new.reason = old.reason
          and new.requested_by = old.requested_by and new.requested_at = old.requested_at
          and new.saved_in is not distinct from old.saved_in
        """,
    ),

    db.step(
      "seal_document_kinds",
      """
        create trigger invoice_comes_with_its_number after insert on invoice
          referencing new table as added
          for each statement execute function refuse_late_rows('document', 'id');
        create trigger correction_comes_with_its_number after insert on correction
          referencing new table as added
          for each statement execute function refuse_late_rows('document', 'id')
        """,
    ),

    // So at its commit, a new document or draft has all the rows that it ever will, and is checked
    // once, as a whole. These rules don't need the lock that each step from db_rules takes against
    // overlapping writes, and issuing is quicker without it.
    db.step(
      "create_require_rule",
      """
        create function require_rule(name text, holds boolean) returns void language plpgsql as $$
        begin
          if holds is not true then raise check_violation using constraint = name; end if;
        end $$
        """,
    ),

    // Dropped: check_amounts, in "check_printed_amounts", takes its place.
    db.step(
      "create_is_priced",
      """
        create function is_priced(state line_state, currency text) returns boolean
        language plpgsql immutable as $$
        declare
          places int := case when currency in ('ISK', 'JPY', 'KRW') then 0 else 2 end;
          share numeric := case
            when state.tax = 'vat_23' then 0.23
            when state.tax = 'vat_8' then 0.08
            when state.tax = 'vat_5' then 0.05
            when state.tax in ('vat_0', 'exempt', 'not_subject', 'reverse_charge') then 0
          end;
        begin
          return state.quantity >= 0 and state.unit_price >= 0 and state.discount >= 0
            and state.discount = round(state.discount, places)
            and state.net = round(state.quantity * state.unit_price, places) - state.discount
            and state.vat = round(state.net * share, places)
            and state.vat_pln = round(state.net_pln * share, 2);
        end $$
        """,
    ),

    // Replaced: check_new_document, by "check_earlier_corrections". Its trigger is in force.
    db.step(
      "check_new_documents",
      """
        create function check_new_document() returns trigger
        language plpgsql set enable_seqscan = off as $$
        declare
          billed project;  -- of an invoice
          issued draft;    -- of a correction
        begin
          select project.* into billed
          from invoice join project on project.id = invoice.project_id where invoice.id = new.id;
          select draft.* into issued
          from correction join draft on draft.id = correction.draft_id where correction.id = new.id;

          perform require_rule('document_is_whole',
            (billed.id is not null) = (new.kind = 'invoice')
              and (issued.id is not null) = (new.kind = 'correction')
              and exists (select 1 from line_state where document_id = new.id)
              and not exists (
                select 1 from line
                where invoice_id = new.id and new.id is distinct from (
                  select document_id from line_state where line_id = line.id and version = 1)));

          perform require_rule('issued_by_an_accountant',
            (select role from account where id = new.issued_by) = 'accountant');

          perform require_rule('document_is_for_its_client',
            new.client_id = coalesce(billed.client_id, issued.client_id)
              and new.currency = (select currency from client where id = new.client_id));

          perform require_rule('amounts_follow_their_terms', (
            select every(is_priced(line_state, new.currency) is true)
            from line_state where document_id = new.id));

          if new.kind = 'correction' then
            perform require_rule('correction_closes_its_draft', issued.status = 'issued');
            perform require_rule('states_are_as_requested', not exists (
              select 1 from line_state state
              where document_id = new.id and (quantity, unit_price, discount, tax) not in (
                select asked.quantity, asked.unit_price, asked.discount, asked.tax
                from draft_line asked
                where asked.draft_id = issued.id and asked.line_id = state.line_id)));
          end if;

          return null;
        end $$;

        create constraint trigger check_new_document after insert on document
          initially deferred for each row execute function check_new_document()
        """,
    ),

    // Replaced: check_draft, by "check_drafts_by_key". Its trigger is in force.
    db.step(
      "check_drafts",
      """
        create function check_draft() returns trigger
        language plpgsql set enable_seqscan = off as $$
        begin
          perform require_rule('issued_draft_has_its_correction',
            new.status <> 'issued' or exists (select 1 from correction where draft_id = new.id));

          if tg_op = 'INSERT' then
            perform require_rule('requested_by_its_manager',
              (select role from account where id = new.requested_by) = 'manager' and not exists (
                select 1 from draft_line asked
                where draft_id = new.id and (
                  select project.manager_id = new.requested_by and project.client_id = new.client_id
                  from line
                  join invoice on invoice.id = line.invoice_id
                  join project on project.id = invoice.project_id
                  where line.id = asked.line_id) is not true));
          end if;

          return null;
        end $$;

        create constraint trigger check_draft after insert or update on draft
          initially deferred for each row execute function check_draft()
        """,
    ),

    // A line of the draft that gets no new state has to stand at the draft's version still, and
    // have the draft's terms already. Another transaction may be correcting it, so this does lock.
    db_rules.on_insert(
      "correction_leaves_nothing_out",
      "correction",
      """
        not exists (
          select 1 from draft_line asked
          where asked.draft_id = new.draft_id and (
            select latest.document_id = new.id or (
              latest.version = asked.base_version
                and (latest.quantity, latest.unit_price, latest.discount, latest.tax)
                  = (asked.quantity, asked.unit_price, asked.discount, asked.tax))
            from line_state latest where latest.line_id = asked.line_id
            order by latest.version desc limit 1) is not true)
        """,
    ),
    db_rules.on_insert("draft_starts_pending", "draft", "new.status = 'pending'"),
    db_rules.on_update("client_keeps_its_currency", "client", "new.currency = old.currency"),
    db_rules.on_update("project_keeps_its_client", "project", "new.client_id = old.client_id"),

    // A stored token for ADMIN_TOKEN's account would outlast a change of that setting.
    db.step(
      "first_admin_has_no_stored_token",
      """
        update account set token_hash = null where id = 1;
        alter table account
          add constraint first_admin_has_no_stored_token check (id <> 1 or token_hash is null)
        """,
    ),

    // These values can't be mended once they're saved, so each has to fit the server's type for it.
    // Postgres sorts NaN above every number, so an upper limit keeps that out too.
    db.step(
      "client_is_readable",
      """
        alter table client add constraint client_is_readable check (currency in (
          'AUD', 'BRL', 'CAD', 'CHF', 'CNY', 'CZK', 'DKK', 'EUR', 'GBP', 'HKD', 'HUF', 'ILS', 'INR',
          'ISK', 'JPY', 'KRW', 'MXN', 'NOK', 'NZD', 'PLN', 'RON', 'SEK', 'SGD', 'UAH', 'USD', 'ZAR'
        )) not valid
        """,
    ),
    db.step(
      "document_is_readable",
      """
        alter table document add constraint document_is_readable
          check (year between 2000 and 9999) not valid
        """,
    ),
    db.step(
      "invoice_is_readable",
      """
        alter table invoice add constraint invoice_is_readable check (
          exchange_rate <= 100
            and sold_on between '2000-01-01' and '9999-12-31'
            and rate_date between '2000-01-01' and '9999-12-31') not valid
        """,
    ),
    db.step(
      "state_is_readable",
      """
        alter table line_state add constraint state_is_readable check (
          quantity <= 1e6 and unit_price <= 1e10 and net + discount <= 1e10) not valid
        """,
    ),
    db.step(
      "draft_is_readable",
      """
        alter table draft add constraint draft_is_readable check (
          status in ('pending', 'issued', 'rejected', 'withdrawn')
            and requested_at between '2000-01-01Z' and '9999-12-31Z') not valid
        """,
    ),
    db.step(
      "draft_line_is_readable",
      """
        alter table draft_line add constraint draft_line_is_readable check (
          quantity between 0 and 1e6 and unit_price between 0 and 1e10
            and discount between 0 and 1e10
            and tax in (
              'vat_23', 'vat_8', 'vat_5', 'vat_0', 'exempt', 'not_subject', 'reverse_charge')
        ) not valid
        """,
    ),
    db.step(
      "index_invoices_by_currency",
      """
        create index concurrently if not exists invoice_by_currency
        on document (currency, issued_on, id) where kind = 'invoice'
        """,
    ),

    // An imported document is in no series, and brings its own number.
    db.step(
      "add_imported_documents",
      """
        alter table document
          add column imported boolean not null default false,
          alter column series drop not null,
          alter column sequence drop not null,
          alter column number drop expression,
          add constraint imported_or_in_a_series check (
            (series is null) = imported and (sequence is null) = imported) not valid;

        create function spell_number() returns trigger language plpgsql as $$
        begin
          new.number := new.series || '/' || new.year::text || '/' || new.sequence::text;
          return new;
        end $$;

        create trigger spell_number before insert on document
          for each row when (not new.imported) execute function spell_number()
        """,
    ),
    db.step(
      "index_imported_numbers",
      "create index concurrently if not exists imported_number on document (number) where imported",
    ),

    // Replaced: check_number, by "free_removed_numbers". Its trigger is in force. A series has no
    // gaps, so its first number of a year stands for them all.
    db.step(
      "check_numbers",
      """
        create function check_number() returns trigger
        language plpgsql set enable_seqscan = off as $$
        begin
          if new.imported then
            perform require_rule('series_has_its_year_to_itself', not exists (
              select 1 from document
              where series = split_part(new.number, '/', 1) and sequence = 1
                and year = substring(new.number from '^[^/]*/([0-9]\{4})/')::bigint));
            perform require_rule('number_has_one_document', not exists (
              select 1 from document
              where imported and number = new.number and id <> new.id and not (
                kind = 'correction' and new.kind = 'correction'
                  and client_id = new.client_id and issued_on = new.issued_on)));
          else
            perform require_rule('series_has_its_year_to_itself', not exists (
              select 1 from document
              where imported and starts_with(number, new.series || '/' || new.year::text || '/')));
          end if;

          return null;
        end $$;

        create constraint trigger check_number after insert on document initially deferred
          for each row when (new.imported or new.sequence = 1) execute function check_number()
        """,
    ),

    // Replaced: check_amounts, by "check_printed_amounts". This check_new_document is in force.
    //
    // An earlier correction has no draft, and so no row in `correction`. It's saved with its
    // invoice. A function keeps its plans, so it mustn't choose to scan a table while that's still
    // small.
    db.step(
      "check_earlier_corrections",
      """
        create function check_amounts(saved document) returns void language plpgsql as $$
        begin
          perform require_rule('amounts_follow_their_terms', (
            select every(is_priced(line_state, saved.currency) is true)
            from line_state where document_id = saved.id));
        end $$;

        create or replace function check_new_document() returns trigger
        language plpgsql set enable_seqscan = off as $$
        declare
          billed project;  -- of an invoice
          issued draft;    -- of a correction
        begin
          select project.* into billed
          from invoice join project on project.id = invoice.project_id where invoice.id = new.id;
          select draft.* into issued
          from correction join draft on draft.id = correction.draft_id where correction.id = new.id;

          perform require_rule('document_is_whole',
            (billed.id is not null) = (new.kind = 'invoice')
              and (issued.id is not null) = (new.kind = 'correction' and not new.imported)
              and exists (select 1 from line_state where document_id = new.id)
              and not exists (
                select 1 from line
                where invoice_id = new.id and new.id is distinct from (
                  select document_id from line_state where line_id = line.id and version = 1)));

          perform require_rule('issued_by_an_accountant',
            (select role from account where id = new.issued_by) = 'accountant');

          perform require_rule('document_is_for_its_client',
            new.client_id = coalesce(billed.client_id, issued.client_id, new.client_id)
              and new.currency = (select currency from client where id = new.client_id));

          perform check_amounts(new);

          if new.kind = 'correction' and new.imported then
            perform require_rule('earlier_correction_follows_its_import', not exists (
              select 1 from line_state state
              where document_id = new.id and (
                select imported and saved_in = new.saved_in
                  and client_id = new.client_id and issued_on <= new.issued_on
                from document where id = (
                  select document_id from line_state
                  where line_id = state.line_id and version = state.previous_version)
              ) is not true));
          elsif new.kind = 'correction' then
            perform require_rule('correction_closes_its_draft', issued.status = 'issued');
            perform require_rule('states_are_as_requested', not exists (
              select 1 from line_state state
              where document_id = new.id and (quantity, unit_price, discount, tax) not in (
                select asked.quantity, asked.unit_price, asked.discount, asked.tax
                from draft_line asked
                where asked.draft_id = issued.id and asked.line_id = state.line_id)));
          end if;

          return null;
        end $$
        """,
    ),
    db_rules.on_insert(
      "state_follows_its_draft_or_is_imported",
      "line_state",
      """
        new.version = 1 or exists (
          select 1 from correction join draft_line on draft_line.draft_id = correction.draft_id
          where correction.id = new.document_id
            and draft_line.line_id = new.line_id
            and draft_line.base_version = new.version - 1)
        or exists (
          select 1 from document
          where document.id = new.document_id and document.imported and document.kind = 'correction')
        """,
    ),
    db_rules.drop("state_follows_its_draft"),
    db.step(
      "add_odd_coins",
      """
        alter table line
          add column odd_tax text,
          add column odd_vat numeric(4, 2) not null default 0,
          add column odd_net_pln numeric(4, 2) not null default 0,
          add column odd_vat_pln numeric(4, 2) not null default 0,
          add constraint odd_coins_have_a_tax check (
            odd_tax is not null or (odd_vat = 0 and odd_net_pln = 0 and odd_vat_pln = 0)) not valid
        """,
    ),

    // This check_amounts is in force. It repeats pricing.price and printed.stet, so a new tax
    // treatment, or a new currency that has no cents, needs a step that replaces it.
    db.step(
      "check_printed_amounts",
      """
        create function is_due(
          amount numeric, usual numeric, odd numeric, coin numeric, imported boolean
        ) returns boolean language sql immutable as $$
          select case
            when usual is null then false
            when usual = 0 then amount = 0
            when not imported then amount = greatest(usual + odd, 0)
            else amount >= 0 and amount % coin = 0 and abs(amount - usual) <= 10 * coin
          end
        $$;

        create or replace function check_amounts(saved document) returns void
        language plpgsql set enable_seqscan = off as $$
        declare
          places int := case when saved.currency in ('ISK', 'JPY', 'KRW') then 0 else 2 end;
          coin numeric := case when places = 0 then 1 else 0.01 end;
          state line_state;
          its_line record;
          share numeric;
          usual_vat numeric;
          usual_net_pln numeric;
          usual_vat_pln numeric;
          last_printed bigint;  -- the version that gives a line its odd coins
        begin
          for state in select * from line_state where document_id = saved.id loop
            select odd_tax, odd_vat, odd_net_pln, odd_vat_pln,
              case when odd_tax = state.tax then odd_vat else 0 end as carried_vat,
              case when odd_tax = state.tax then odd_vat_pln else 0 end as carried_vat_pln,
              (select exchange_rate from invoice where id = line.invoice_id) as rate
            into its_line from line where id = state.line_id;

            share := case
              when state.tax = 'vat_23' then 0.23
              when state.tax = 'vat_8' then 0.08
              when state.tax = 'vat_5' then 0.05
              when state.tax in ('vat_0', 'exempt', 'not_subject', 'reverse_charge') then 0
            end;
            usual_vat := round(state.net * share, places);
            usual_net_pln := round(state.net * its_line.rate, 2);
            usual_vat_pln := round(usual_net_pln * share, 2);

            perform
              require_rule('state_keeps_original_rate',
                is_due(state.net_pln, usual_net_pln, its_line.odd_net_pln, 0.01, saved.imported)),
              require_rule('amounts_follow_their_terms',
                state.quantity >= 0 and state.unit_price >= 0 and state.discount >= 0
                  and state.discount = round(state.discount, places)
                  and state.net = round(state.quantity * state.unit_price, places) - state.discount
                  and is_due(state.vat, usual_vat, its_line.carried_vat, coin, saved.imported)
                  and is_due(
                    state.vat_pln, usual_vat_pln, its_line.carried_vat_pln, 0.01, saved.imported));
            continue when not saved.imported and (state.version > 1 or its_line.odd_tax is null);

            perform require_rule('printed_zloty_agree',
              saved.currency <> 'PLN' or (state.net_pln, state.vat_pln) = (state.net, state.vat));

            select version into last_printed from line_state
            where line_id = state.line_id and quantity > 0 and unit_price > 0
              and (select imported from document where id = document_id)
            order by version desc limit 1;

            perform require_rule('odd_coins_are_as_printed', case
              when last_printed is null then its_line.odd_tax is null
              when last_printed <> state.version then true
              else its_line.odd_tax = state.tax
                and its_line.odd_vat = state.vat - usual_vat
                and its_line.odd_net_pln = state.net_pln - usual_net_pln
                and its_line.odd_vat_pln = state.vat_pln - usual_vat_pln
            end);
          end loop;
        end $$;

        drop function is_priced
        """,
    ),
    db_rules.drop("state_keeps_original_rate"),

    // A removed import keeps its rows, since drafts may have been worked out from them. Its invoice
    // and each of its earlier corrections get a row here. An older build would show them again.
    db.step(
      "create_removal",
      """
        create table removal (
          document_id bigint primary key references document,
          removed_by bigint not null references account)
        """,
    ).block_rollback(),
    db_rules.on_update("removal_is_final", "removal", "false"),
    db_rules.on_delete("removal_is_kept", "removal", "false"),

    // A link of a chain is only removed with those on either side of it. So an import goes whole,
    // and can't go once the service has corrected it. This step and the next take no lock, so for a
    // removal and a correction that overlap, they hold only if both are serializable.
    db.step(
      "check_removals",
      """
        create function check_removal() returns trigger
        language plpgsql set enable_seqscan = off as $$
        begin
          perform require_rule('only_imports_are_removed',
            (select imported from document where id = new.document_id));

          perform require_rule('removed_by_an_accountant',
            (select role from account where id = new.removed_by) = 'accountant');

          perform require_rule('removal_takes_whole_chains', not exists (
            select 1 from line_state own
            where document_id = new.document_id and not (
              select every(exists (select 1 from removal where document_id = beside.document_id))
              from line_state beside
              where line_id = own.line_id and version in (own.version - 1, own.version + 1))));

          return null;
        end $$;

        create constraint trigger check_removal after insert on removal
          initially deferred for each row execute function check_removal()
        """,
    ),
    db.step(
      "check_removed_lines",
      """
        create function refuse_removed_lines() returns trigger
        language plpgsql set enable_seqscan = off as $$
        begin
          perform require_rule('issued_draft_has_no_removed_line', not exists (
            select 1 from removal where document_id = any(array(
              select (select invoice_id from line where id = asked.line_id)
              from draft_line asked where draft_id = new.draft_id))));

          return null;
        end $$;

        create constraint trigger refuse_removed_lines after insert on correction
          initially deferred for each row execute function refuse_removed_lines()
        """,
    ),

    // This check_number is in force. An earlier correction that covered several invoices has a row
    // for each, so that no saved document has to grow.
    db.step(
      "free_removed_numbers",
      """
        create or replace function check_number() returns trigger
        language plpgsql set enable_seqscan = off as $$
        begin
          if new.imported then
            perform require_rule('series_has_its_year_to_itself', not exists (
              select 1 from document
              where series = split_part(new.number, '/', 1) and sequence = 1
                and year = substring(new.number from '^[^/]*/([0-9]\{4})/')::bigint));
            perform require_rule('number_has_one_document', not exists (
              select 1 from document
              where imported and number = new.number and id <> new.id
                and not exists (select 1 from removal where document_id = document.id)
                and not (
                  kind = 'correction' and new.kind = 'correction'
                    and client_id = new.client_id and issued_on = new.issued_on)));
          else
            perform require_rule('series_has_its_year_to_itself', not exists (
              select 1 from document
              where imported and starts_with(number, new.series || '/' || new.year::text || '/')
                and not exists (select 1 from removal where document_id = document.id)));
          end if;

          return null;
        end $$
        """,
    ),

    // This check_draft is in force. It checks the manager when a draft is requested, so its project
    // can pass to another later. Each row is looked up by its key, since given a join, Postgres may
    // read every invoice for each line.
    db.step(
      "check_drafts_by_key",
      """
        create or replace function check_draft() returns trigger
        language plpgsql set enable_seqscan = off as $$
        begin
          perform require_rule('issued_draft_has_its_correction',
            new.status <> 'issued' or exists (select 1 from correction where draft_id = new.id));

          if tg_op = 'INSERT' then
            perform require_rule('requested_by_its_manager',
              (select role from account where id = new.requested_by) = 'manager' and not exists (
                select 1 from draft_line asked
                where draft_id = new.id and (
                  select manager_id = new.requested_by and client_id = new.client_id
                  from project where id = (
                    select project_id from invoice where id = (
                      select invoice_id from line where id = asked.line_id))) is not true));
          end if;

          return null;
        end $$
        """,
    ),

    // The preceding document is there already, by `no_gaps`, and never changes. So this needs no
    // lock.
    db.step(
      "check_dates",
      """
        create function check_date() returns trigger
        language plpgsql set enable_seqscan = off as $$
        begin
          perform require_rule('dates_never_fall', new.issued_on >= (
            select issued_on from document
            where series = new.series and year = new.year and sequence = new.previous_sequence));

          return null;
        end $$;

        create constraint trigger check_date after insert on document initially deferred
          for each row when (new.sequence > 1) execute function check_date()
        """,
    ),

    // It has one row, which access.take_turn updates.
    db.step(
      "create_turn",
      "create table turn (taken bigint not null); insert into turn (taken) values (0)",
    ),
  ]
}
