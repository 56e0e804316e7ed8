// Who is calling, and which rows they may change. Everyone with an account works for the provider
// and may read everything. A statement takes each table from one of these functions.

import json { Json }
import keys
import sql { Everyone, Row, Rows, Writable }
import server/auth
import server/db { Tx }
import server/http { Staff }
import server/row_ids
import server/tables

// ## Callers

// In order of rank, since the library knows a role by its number. An admin is its `Staff`.
pub type Role = operator | admin
pub Role is Json
pub Role is Row

// The first migration adds this account, which is an admin.
const admin_id: Str = "1"

data TokenOwner is Row { id: Int, role: Role }

// The first admin's token is a setting. Every other is stored, as its hash.
pub fn sign_in(request: http.SignInRequest, admin_token: keys.Key) -> auth.SignIn<Text> {
  proof = auth.verify_key("ADMIN_TOKEN", request.bearer(), admin_token) catch e {
    return auth.key_unavailable(e)
  }

  if proof is not none {
    return auth.by_proof_lookup(proof, _ => :found(copy admin_id, Int(Role.admin)))
  }

  auth.by_hash(request.bearer(), hash => {
    owner = Accounts.whole().find_by_token<TokenOwner>("token_hash", hash) else return :unknown
    :found("{owner.id}", Int(owner.role))
  })
}

pub fn account_of(caller_id: Str) -> Int {
  caller_id.to_int() else panic("sign_in gives an account's number as its id")
}

// ## Tables that only an admin changes

pub type Accounts {}

Accounts is tables.OfMember {
  name = "account"
  member_column = "id"
}

pub fn accounts_for(admin: Staff<Text>) -> Writable<Accounts, Everyone> {
  Accounts.whole().for_staff(admin)
}

pub type Customers {}
Customers is tables.Shared { name = "customer" }

pub Customers is row_ids.Table {
  Key = Int
  fn column() -> row_ids.Column { Customers.whole().ids_in("id") }
}

pub fn customers() -> Rows<Customers> { Customers.rows().read_only() }
pub fn customers_for(_: Staff<Text>) -> Writable<Customers, Everyone> { Customers.rows() }

pub type Contracts {}
Contracts is tables.Shared { name = "contract" }

pub Contracts is row_ids.Table {
  Key = Int
  fn column() -> row_ids.Column { Contracts.whole().ids_in("id") }
}

pub fn contracts() -> Rows<Contracts> { Contracts.rows().read_only() }
pub fn contracts_for(_: Staff<Text>) -> Writable<Contracts, Everyone> { Contracts.rows() }

pub type Carriers {}
Carriers is tables.Shared { name = "carrier" }

pub Carriers is row_ids.Table {
  Key = Int
  fn column() -> row_ids.Column { Carriers.whole().ids_in("id") }
}

pub fn carriers() -> Rows<Carriers> { Carriers.rows().read_only() }
pub fn carriers_for(_: Staff<Text>) -> Writable<Carriers, Everyone> { Carriers.rows() }

pub type Routes {}
Routes is tables.Shared { name = "route" }

pub Routes is row_ids.Table {
  Key = Int
  fn column() -> row_ids.Column { Routes.whole().ids_in("id") }
}

pub fn routes() -> Rows<Routes> { Routes.rows().read_only() }
pub fn routes_for(_: Staff<Text>) -> Writable<Routes, Everyone> { Routes.rows() }

// ## Tables that any operator changes

pub type Campaigns {}

Campaigns is tables.Shared {
  name = "campaign"
  fixed = ["contract_id"]
}

pub Campaigns is row_ids.Table {
  Key = Int
  fn column() -> row_ids.Column { Campaigns.whole().ids_in("id") }
}

pub fn campaigns() -> Writable<Campaigns, Everyone> { Campaigns.rows() }

pub type Invoices {}
Invoices is tables.Shared { name = "invoice" }

pub Invoices is row_ids.Table {
  Key = Int
  fn column() -> row_ids.Column { Invoices.whole().ids_in("id") }
}

pub fn invoices() -> Writable<Invoices, Everyone> { Invoices.rows() }

// ## The records
// A message's figures depend on rows in several tables, from several carriers. So transactions take
// turns to change any of them, and only a Turn gives these tables for writing.

pub check Turn {}

// Any number will do that no other user of the database locks.
const turn_lock = 0x5e771e

// Waits for the turn, across all copies of the server, and keeps it until the transaction ends.
// Read what the change depends on after this call.
pub fn take_turn(edit tx: Tx) -> Turn {
  _ = tx.execute_and_count("select pg_advisory_xact_lock({turn_lock})")

  // One upload can make a table many times the size that Postgres has planned for.
  tx.execute("select set_config('enable_seqscan', 'off', true), set_config('jit', 'off', true)")
  Turn {}
}

pub type Messages {}
Messages is tables.Shared { name = "message" }

pub fn messages() -> Rows<Messages> { Messages.rows().read_only() }
pub fn Turn.messages(self) -> Writable<Messages, Everyone> { Messages.rows() }

pub type Attempts {}
Attempts is tables.Shared { name = "attempt" }

pub fn attempts() -> Rows<Attempts> { Attempts.rows().read_only() }
pub fn Turn.attempts(self) -> Writable<Attempts, Everyone> { Attempts.rows() }

pub type WithdrawnAttempts {}
WithdrawnAttempts is tables.Shared { name = "withdrawn_attempt" }

pub fn withdrawn_attempts() -> Rows<WithdrawnAttempts> { WithdrawnAttempts.rows().read_only() }

pub fn Turn.withdrawn_attempts(self, _: Staff<Text>) -> Writable<WithdrawnAttempts, Everyone> {
  WithdrawnAttempts.rows()
}

pub type Receipts {}
Receipts is tables.Shared { name = "receipt" }

pub fn receipts() -> Rows<Receipts> { Receipts.rows().read_only() }
pub fn Turn.receipts(self) -> Writable<Receipts, Everyone> { Receipts.rows() }

pub type Assessments {}
Assessments is tables.Shared { name = "assessment" }

pub fn assessments() -> Rows<Assessments> { Assessments.rows().read_only() }
pub fn Turn.assessments(self) -> Writable<Assessments, Everyone> { Assessments.rows() }

pub type StaleMessages {}
StaleMessages is tables.Shared { name = "stale_message" }

pub fn stale_messages() -> Rows<StaleMessages> { StaleMessages.rows().read_only() }
pub fn Turn.stale_messages(self) -> Writable<StaleMessages, Everyone> { StaleMessages.rows() }

pub type Lines {}

Lines is tables.Shared {
  name = "invoice_line"
  fixed = ["invoice_id", "item", "carrier_id", "reference", "parts", "amount"]
}

pub fn lines() -> Rows<Lines> { Lines.rows().read_only() }
pub fn Turn.lines(self) -> Writable<Lines, Everyone> { Lines.rows() }

pub fn lines_that_count() -> Rows<Lines> {
  lines().where("invoice_id not in (select invoice.id from {invoices()} where invoice.is_canceled)")
}

pub type CreditNotes {}
CreditNotes is tables.Shared { name = "credit_note" }

pub CreditNotes is row_ids.Table {
  Key = Int
  fn column() -> row_ids.Column { CreditNotes.whole().ids_in("id") }
}

pub fn credit_notes() -> Rows<CreditNotes> { CreditNotes.rows().read_only() }
pub fn Turn.credit_notes(self) -> Writable<CreditNotes, Everyone> { CreditNotes.rows() }

pub type CreditNoteLines {}
CreditNoteLines is tables.Shared { name = "credit_line" }

pub fn credit_note_lines() -> Rows<CreditNoteLines> { CreditNoteLines.rows().read_only() }

pub fn Turn.credit_note_lines(self) -> Writable<CreditNoteLines, Everyone> {
  CreditNoteLines.rows()
}

pub type Notices {}
Notices is tables.Shared { name = "dispute" }

pub Notices is row_ids.Table {
  Key = Int
  fn column() -> row_ids.Column { Notices.whole().ids_in("id") }
}

pub fn notices() -> Rows<Notices> { Notices.rows().read_only() }
pub fn Turn.notices(self) -> Writable<Notices, Everyone> { Notices.rows() }

pub type NoticeLines {}
NoticeLines is tables.Shared { name = "dispute_line" }

pub fn notice_lines() -> Rows<NoticeLines> { NoticeLines.rows().read_only() }
pub fn Turn.notice_lines(self) -> Writable<NoticeLines, Everyone> { NoticeLines.rows() }

pub type CarrierCredits {}
CarrierCredits is tables.Shared { name = "carrier_credit" }

pub fn carrier_credits() -> Rows<CarrierCredits> { CarrierCredits.rows().read_only() }
pub fn Turn.carrier_credits(self) -> Writable<CarrierCredits, Everyone> { CarrierCredits.rows() }

pub type WriteOffs {}
WriteOffs is tables.Shared { name = "write_off" }

pub WriteOffs is row_ids.Table {
  Key = Int
  fn column() -> row_ids.Column { WriteOffs.whole().ids_in("id") }
}

pub fn write_offs() -> Rows<WriteOffs> { WriteOffs.rows().read_only() }
pub fn Turn.write_offs(self, _: Staff<Text>) -> Writable<WriteOffs, Everyone> { WriteOffs.rows() }

pub type WriteOffLines {}
WriteOffLines is tables.Shared { name = "write_off_line" }

pub fn write_off_lines() -> Rows<WriteOffLines> { WriteOffLines.rows().read_only() }

pub fn Turn.write_off_lines(self, _: Staff<Text>) -> Writable<WriteOffLines, Everyone> {
  WriteOffLines.rows()
}
