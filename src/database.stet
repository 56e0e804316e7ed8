// The tables.
import server/db
import server/db_rules
import server/idempotency_sql

pub type Migrations {}

// At startup the server runs any of these that it hasn't run before. To change a table, add a step
// at the end, and never edit one that has run.
pub Migrations is db.Schema {
  steps = [
    // Another app has another id, so neither starts on the other's database.
    db.app_id("a812d93608440f87"),
    idempotency_sql.create_table,
    db.step(
      "create_account",
      """
        create table account (
          id bigserial primary key,
          name text not null,
          role text not null,
          token_hash bytea unique);
        insert into account (name, role) values ('admin', 'admin')
        """,
    ),
    db.step(
      "create_customer",
      "create table customer (id bigserial primary key, name text not null unique)",
    ),
    db.step(
      "create_contracts",
      """
        create table contract (
          id bigserial primary key,
          customer_id bigint not null references customer,
          name text not null,
          rule text not null,
          price_per_part numeric not null check (price_per_part >= 0),
          unique (customer_id, name));
        create table carrier (id bigserial primary key, name text not null unique);
        create table route (
          id bigserial primary key,
          carrier_id bigint not null references carrier,
          name text not null unique,
          rule text not null,
          price_per_part numeric not null check (price_per_part >= 0))
        """,
    ),
    db.step(
      "create_attempts",
      """
        create table campaign (
          id bigserial primary key,
          contract_id bigint not null references contract,
          name text not null,
          unique (contract_id, name));
        create table message (
          id bigserial primary key,
          campaign_id bigint not null references campaign,
          reference text collate "C" not null,
          parts smallint not null check (parts between 1 and 255),
          unique (campaign_id, reference));
        alter table route add unique (carrier_id, id);
        create table attempt (
          carrier_id bigint not null,
          reference text collate "C" not null,
          message_id bigint not null references message,
          route_id bigint not null,
          sent_at timestamptz not null,
          primary key (carrier_id, reference),
          foreign key (carrier_id, route_id) references route (carrier_id, id));
        create index attempt_by_message on attempt (message_id)
        """,
    ),
    db.step(
      "create_receipts",
      """
        create table receipt (
          carrier_id bigint not null references carrier,
          reference text collate "C" not null,
          part smallint not null check (part between 1 and 255),
          status text collate "C" not null,
          reported_at timestamptz not null,
          primary key (carrier_id, reference, part, status, reported_at));
        create table assessment (
          message_id bigint primary key references message,
          campaign_id bigint not null,
          outcome text not null,
          price numeric not null,
          credit_due numeric not null check (credit_due in (0, price)),
          accepted numeric not null,
          disputed numeric not null,
          not_invoiced numeric not null);
        create index assessment_by_campaign on assessment (campaign_id)
        """,
    ),
    db.step(
      "create_invoices",
      """
        create table invoice (
          id bigserial primary key,
          carrier_id bigint not null references carrier,
          number text not null,
          constraint one_invoice_per_number unique (carrier_id, number),
          unique (carrier_id, id));
        create table invoice_line (
          invoice_id bigint not null,
          item bigint not null,
          carrier_id bigint not null,
          reference text collate "C" not null,
          parts bigint not null,
          amount numeric not null,
          disputed numeric not null check (disputed between 0 and amount),
          reason text check ((reason is null) = (disputed = 0)),
          primary key (invoice_id, item),
          foreign key (carrier_id, invoice_id) references invoice (carrier_id, id));
        create index invoice_line_by_attempt on invoice_line (carrier_id, reference)
        """,
    ),
    db.step(
      "create_credit_notes",
      """
        create table credit_note (
          id bigserial primary key,
          campaign_id bigint not null references campaign,
          customer_id bigint not null references customer,
          lines bigint not null,
          amount numeric not null,
          issued_by bigint not null references account,
          issued_at timestamptz not null default now());
        create index credit_note_by_campaign on credit_note (campaign_id, id);
        create index credit_note_by_customer on credit_note (customer_id, id);
        create table credit_line (
          message_id bigint not null references message,
          note_id bigint not null references credit_note,
          outcome text not null,
          amount numeric not null,
          primary key (message_id, note_id))
        """,
    ),
    db_rules.on_insert(
      "credits_stay_within_price",
      "credit_line",
      """
        (select sum(amount) from credit_line where message_id = new.message_id)
          in (0, (select price from assessment where message_id = new.message_id))
        """,
    ),
    db_rules.on_update("credit_line_is_final", "credit_line", "false"),
    db_rules.on_delete("credit_line_is_kept", "credit_line", "false"),
    db.step(
      "create_disputes",
      """
        create table dispute (
          id bigserial primary key,
          invoice_id bigint not null references invoice,
          carrier_id bigint not null references carrier,
          lines bigint not null,
          amount numeric not null,
          issued_by bigint not null references account,
          issued_at timestamptz not null default now());
        create index dispute_by_invoice on dispute (invoice_id, id);
        create index dispute_by_carrier on dispute (carrier_id, id);
        create table dispute_line (
          invoice_id bigint not null,
          item bigint not null,
          dispute_id bigint not null references dispute,
          reason text,
          amount numeric not null,
          primary key (invoice_id, item, dispute_id),
          foreign key (invoice_id, item) references invoice_line)
        """,
    ),
    db.step(
      "cancel_invoices",
      """
        alter table invoice add is_canceled boolean not null default false;
        alter table invoice drop constraint one_invoice_per_number;
        create unique index one_invoice_per_number on invoice (carrier_id, number) where not is_canceled
        """,
    ),
    // A constraint keeps `disputed` between 0 and what the line billed.
    db_rules.on_insert(
      "notices_raise_what_is_disputed",
      "dispute_line",
      """
        (select sum(amount) from dispute_line where invoice_id = new.invoice_id and item = new.item)
          = (select disputed from invoice_line where invoice_id = new.invoice_id and item = new.item)
        """,
    ),
    db_rules.on_update("dispute_line_is_final", "dispute_line", "false"),
    db_rules.on_delete("dispute_line_is_kept", "dispute_line", "false"),
    db.step("key_disputes_by_invoice", "alter table dispute add unique (invoice_id, id)"),
    db.step(
      "keep_notices_to_their_invoice",
      """
        alter table dispute_line
          drop constraint dispute_line_dispute_id_fkey,
          add constraint dispute_line_dispute_id_fkey
            foreign key (invoice_id, dispute_id) references dispute (invoice_id, id)
        """,
    ),
    // A sum of no lines is null, which breaks a rule, so a notice can't be empty.
    db_rules.always(
      "dispute_adds_up",
      "dispute",
      """
        lines = (
          select count(*) from dispute_line
          where invoice_id = dispute.invoice_id and dispute_id = dispute.id)
        and amount = (
          select sum(amount) from dispute_line
          where invoice_id = dispute.invoice_id and dispute_id = dispute.id)
        """,
    ),
    db_rules.on_update("dispute_is_final", "dispute", "false"),
    db.step(
      "index_credit_lines",
      "create index concurrently if not exists credit_line_by_note on credit_line (note_id)",
    ),
    db_rules.always(
      "credit_note_adds_up",
      "credit_note",
      """
        lines = (select count(*) from credit_line where note_id = credit_note.id)
          and amount = (select sum(amount) from credit_line where note_id = credit_note.id)
        """,
    ),
    db_rules.on_update("credit_note_is_final", "credit_note", "false"),
    // When a rule changes, a step lists the messages that it affects here, for
    // `reconcile.catch_up`.
    db.step(
      "create_stale_message",
      "create table stale_message (message_id bigint primary key references message)",
    ),
    db.step(
      "reassess_free_lines",
      """
        insert into stale_message
        select message_id from attempt join invoice_line using (carrier_id, reference)
        where amount = 0
        on conflict do nothing
        """,
    ),
    // Ids and times are taken during a turn, so they're in the order of the withdrawals. `now()`
    // would be from before the wait for it.
    db.step(
      "create_withdrawn_attempt",
      """
        create table withdrawn_attempt (
          campaign_id bigint not null references campaign,
          id bigserial,
          message text not null,
          parts smallint not null,
          route text not null,
          reference text not null,
          sent_at timestamptz not null,
          withdrawn_by bigint not null references account,
          withdrawn_at timestamptz not null default statement_timestamp(),
          primary key (campaign_id, id))
        """,
    ),
    // A message is gone while all of its attempts are withdrawn.
    db.step("mark_gone_messages", "alter table message add is_gone boolean not null default false"),
    db.step(
      "index_gone_messages",
      "create index concurrently if not exists gone_message_by_campaign on message (campaign_id) where is_gone",
    ),
    db.step(
      "reassess_early_receipts",
      """
        insert into stale_message
        select message_id from attempt join receipt using (carrier_id, reference)
        where sent_at - reported_at > interval '24 hours'
        on conflict do nothing
        """,
    ),
    // Nothing has been credited or written off yet, so all that's disputed is open. An older build
    // would change a dispute without its shares, and leave write-offs out of its margins.
    db.step(
      "split_line_disputes",
      """
        alter table invoice_line
          add credits numeric not null default 0,
          add write_offs numeric not null default 0,
          add recovered numeric not null default 0,
          add written_off numeric not null default 0,
          add open numeric not null default 0,
          add overcredited numeric not null default 0;
        update invoice_line set open = disputed where disputed > 0;
        alter table invoice_line
          add constraint credits_stay_within_line check (credits between 0 and amount),
          add constraint line_shares_add_up check (
            least(recovered, written_off, open) >= 0 and recovered + written_off + open = disputed)
        """,
    ).block_rollback(),
    db.step(
      "split_message_disputes",
      """
        alter table assessment
          add recovered numeric not null default 0,
          add written_off numeric not null default 0,
          add open numeric not null default 0;
        update assessment set open = disputed where disputed > 0;
        alter table assessment add constraint message_shares_add_up check (
          least(recovered, written_off, open) >= 0 and recovered + written_off + open = disputed)
        """,
    ),
    db.step(
      "create_carrier_credit",
      """
        create table carrier_credit (
          invoice_id bigint not null,
          item bigint not null,
          note text collate "C" not null,
          amount numeric not null,
          primary key (invoice_id, item, note),
          foreign key (invoice_id, item) references invoice_line)
        """,
    ),
    // As for a withdrawal, the time is taken during the turn.
    db.step(
      "create_write_offs",
      """
        create table write_off (
          id bigserial primary key,
          invoice_id bigint not null references invoice,
          lines bigint not null,
          amount numeric not null,
          issued_by bigint not null references account,
          issued_at timestamptz not null default statement_timestamp(),
          unique (invoice_id, id));
        create table write_off_line (
          invoice_id bigint not null,
          item bigint not null,
          write_off_id bigint not null,
          reason text not null,
          amount numeric not null check (amount > 0),
          primary key (invoice_id, item, write_off_id),
          foreign key (invoice_id, item) references invoice_line,
          foreign key (invoice_id, write_off_id) references write_off (invoice_id, id))
        """,
    ),
    // A write-off settles a line up to what's both disputed and raised, and no further. As one of
    // db_rules, this would slow every write to invoice_line, to order writers who take turns
    // anyway.
    db.step(
      "write_offs_take_what_is_open_and_raised",
      """
        create function check_write_off_line() returns trigger language plpgsql as $$
        begin
          if (select sum(amount) from write_off_line where invoice_id = new.invoice_id and item = new.item)
            is distinct from (
              select least(disputed, raised) - recovered
              from invoice_line, (
                select coalesce(sum(amount), 0) as raised from dispute_line
                where invoice_id = new.invoice_id and item = new.item) told
              where invoice_id = new.invoice_id and item = new.item)
          then
            raise 'a write-off has to take just what is both open and raised';
          end if;
          return null;
        end $$;
        create trigger write_offs_take_what_is_open_and_raised after insert on write_off_line
          for each row execute function check_write_off_line()
        """,
    ),
    db_rules.on_update("write_off_line_is_final", "write_off_line", "false"),
    db_rules.on_delete("write_off_line_is_kept", "write_off_line", "false"),
    db_rules.always(
      "write_off_adds_up",
      "write_off",
      """
        lines = (
          select count(*) from write_off_line
          where invoice_id = write_off.invoice_id and write_off_id = write_off.id)
        and amount = (
          select sum(amount) from write_off_line
          where invoice_id = write_off.invoice_id and write_off_id = write_off.id)
        """,
    ),
    db_rules.on_update("write_off_is_final", "write_off", "false"),
    db.step(
      "index_withdrawn_attempts",
      "create index concurrently if not exists withdrawn_attempt_by_reference on withdrawn_attempt (reference)",
    ),
    // As for a write-off, the time is taken during the turn.
    db.step(
      "date_notes_when_issued",
      "alter table credit_note alter issued_at set default statement_timestamp()",
    ),
    db.step(
      "date_notices_when_issued",
      "alter table dispute alter issued_at set default statement_timestamp()",
    ),
  ]
}
