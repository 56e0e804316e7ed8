# Bulk message settlement

This is an HTTP service for a company that sells text campaigns and sends them through several carriers. Its operators upload what was sent, the carriers' delivery receipts and the carriers' invoices, in any order. From those records it works out whether each message arrived, what to refund each customer, which of a carrier's charges to dispute, and what each campaign earned. It keeps its data in Postgres.

SPEC.md is the owner's brief, and NOTES.md has the rules that must always hold, with the finer points that this page leaves out. AGENTS.md is for someone who changes the code.

## The words that it uses
- A **message** is one text of a campaign, and a long one is sent in several **parts**.
- An **attempt** is one try at sending a message by one of a carrier's **routes**. The carrier knows it by a **reference**, which its receipts and invoice lines quote.
- A **receipt** is a carrier's report on one part of an attempt.
- A **note** is a credit note that we issue to a customer, to refund messages.
- An invoice line is **disputed** for whatever it asks beyond the route's terms, and the rest is **accepted**.
- A **notice** tells a carrier what we dispute on an invoice, and an amount is **raised** once a notice has told them of it. In the routes' paths, notices are called `disputes`.
- A carrier gives way on a dispute with a **carrier's credit**, and we give way with a **write-off**. The rest of the dispute is **open**.
- A **withdrawal** takes back attempts that were uploaded by mistake.

## An example
You need Stet, Postgres 14 or later, openssl, and curl 7.82 or later. From the top of the project, this builds the server, starts it on a new development database, and waits until it answers.

```sh
stet build
export ADMIN_TOKEN=$(openssl rand -hex 16)
DATA=$(mktemp -d) kit/bin/with-database tmp/main &
until curl -s -o /dev/null 127.0.0.1:8080/healthz; do sleep 1; done
api() { curl -s -w '\n' -H "Authorization: Bearer $ADMIN_TOKEN" "127.0.0.1:8080$@"; }
```

First add a customer who pays ₦6 a part for each message that's delivered, a carrier with two routes, and a campaign.

```sh
api /customers --json '{"name": "Eko Bank"}'
api /customers/1/contracts --json '{"name": "2027", "rule": "delivered", "price_per_part": 6}'
api /carriers --json '{"name": "MTN"}'
api /carriers/1/routes --json '{"name": "mtn-bulk", "rule": "delivered", "price_per_part": 2.5}'
api /carriers/1/routes --json '{"name": "mtn-direct", "rule": "sent", "price_per_part": 4}'
api /campaigns --json '{"name": "March", "contract_id": 1}'
```

Then upload the records of two messages. The long one only arrives whole on a retry, and the short one is lost. The carrier bills both of the long one's attempts.

```sh
api /campaigns/1/attempts --data-binary 'message,parts,route,reference,sent_at
long,2,mtn-bulk,A1,2027-03-01T09:00:00+01:00
long,2,mtn-direct,A2,2027-03-01T09:10:00+01:00
short,1,mtn-bulk,A3,2027-03-01T09:00:00+01:00'
api /carriers/1/receipts --data-binary 'reference,part,status,reported_at
A1,1,delivered,2027-03-01T09:01:00+01:00
A2,1,delivered,2027-03-01T09:11:00+01:00
A2,2,delivered,2027-03-01T09:11:00+01:00
A3,1,expired,2027-03-02T09:00:00+01:00'
api /carriers/1/invoices --json '{"number": "MTN-0327"}'
api /invoices/1/lines --data-binary 'item,reference,parts,amount
1,A1,2,5.00
2,A2,2,8.00'
```

Now issue a note and a notice, and read the margin. The note refunds 6 for the short message, and the notice raises 5 for the attempt that half arrived. The campaign has `revenue` 12, `cost` 8 and `margin` 4.

```sh
api /campaigns/1/credit-notes -X POST
api /invoices/1/disputes -X POST
api /campaigns/1/margin
```

The carrier credits 3 of those 5, and an admin writes off the other 2. The invoice then has `recovered` 3, `written_off` 2, `open` 0 and `payable` 10, and the margin falls to 2. The last line stops the server.

```sh
api /invoices/1/carrier-credits --data-binary 'note,item,amount
CN-0401,1,3.00'
api /invoices/1/write-offs -X POST
api /invoices/1
api /campaigns/1/margin
kill $!
```

## Routes
Every route but `GET /healthz` needs a bearer token. Only an admin may use /accounts, add customers, contracts, carriers and routes, withdraw or restore attempts, or issue write-offs. An operator may do all the rest. Lists take `limit` and `after`, and return `items` and `next`. Amounts are in naira, to four places.

| Route | What it does |
|-|-|
| `POST`, `GET /accounts` | Accounts, with a `name` and a `role` of `operator` or `admin` |
| `POST /accounts/:id/token` | Makes a token, and ends the account's last one |
| `POST`, `GET /customers`, `/customers/:id/contracts` | Customers, and the terms that they buy on |
| `POST`, `GET /carriers`, `/carriers/:id/routes` | Carriers, and the terms of each route |
| `POST`, `GET /campaigns`, `/carriers/:id/invoices` | Campaigns and invoices |
| `POST /campaigns/:id/attempts?restore=` | Uploads attempts. Rows with the same `message` are tries of one message |
| `POST /campaigns/:id/withdrawn-attempts` | Takes back the attempts in a file of the same form, as if they had never been uploaded |
| `GET /campaigns/:id/withdrawn-attempts` | What was withdrawn, by whom and when, oldest withdrawal first |
| `POST /carriers/:id/receipts` | Uploads receipts: `delivered`, `failed`, `expired`, `rejected`, `enroute` or `reversed` |
| `POST /invoices/:id/lines` | Uploads invoice lines. `item` is a line's number on its invoice |
| `GET /campaigns/:id/messages?outcome=` | Each message's outcome (`delivered`, `failed` or `pending`) and money |
| `GET /campaigns/:id/messages/:message` | One message, with its attempts, receipts and invoice lines |
| `GET /carriers/:id/unmatched-receipts` | Receipts that match no part of any attempt, or are dated too early |
| `GET /invoices/:id`, `/invoices/:id/lines?disputed=&open=` | What's accepted and disputed, and why, how much is settled, and what's payable |
| `POST /invoices/:id/cancel` | Stops an invoice's lines from counting |
| `POST /campaigns/:id/credit-notes` | Issues a note, for the difference between the refunds that are due and those that were given |
| `GET /credit-notes?customer_id=&campaign_id=`, `/credit-notes/:id/lines` | The notes that were issued |
| `POST /invoices/:id/disputes` | Issues a notice, for the difference between what's disputed and what has been raised, and any reason that has changed |
| `GET /disputes?carrier_id=&invoice_id=`, `/disputes/:id/lines` | The notices that were issued |
| `POST`, `GET /invoices/:id/carrier-credits` | Uploads what a carrier credits, or lists it by item and then note. `note` is its credit note's number, and a negative amount takes credit back |
| `POST /invoices/:id/write-offs?reason=` | Issues a write-off, for what's both open and raised, on every line or on those disputed for one reason |
| `GET /invoices/:id/write-offs`, `/write-offs/:id/lines` | The write-offs that were issued |
| `GET /campaigns/:id/margin`, `/margins` | Revenue, cost and margin, for one campaign or for all |

## Rules

### What is billable
Each customer's contract and each route has a price for one part, and one of these rules.

| Rule | A customer pays for a message | A carrier is paid for an attempt's |
|-|-|-|
| `sent` | Always | Parts, always |
| `not_failed` | Unless every attempt lost a part | Parts, unless one was lost |
| `delivered` | If all its parts arrived on one attempt | Parts, if they all arrived |
| `delivered_parts` | (Not for customers) | Parts that arrived |

### Uploads
An upload is a CSV file of up to 8 MiB, so send more rows than that in several files. It needs the columns that the example shows, and any others are ignored. A file is saved whole or not at all, and is safe to send again. Its answer counts the rows that were `added`, and those that were `repeated`.

### Receipts
A receipt that's dated more than 24 hours before its attempt's `sent_at` counts for nothing, for customer or carrier, whatever its status. Exactly 24 hours still counts, since clocks differ. One that's too early is kept, and is listed as unmatched instead of being shown with the message.

A `reversed` receipt takes back every delivery of that part of that attempt that's dated no later than it, whichever was uploaded first. The part is then lost, as if it had failed, until it has a `delivered` receipt with a later date. With nothing to take back, it's a plain failure. No other status undoes a delivery, and the message's page still shows one that was taken back.

### Withdrawing and restoring attempts
A withdrawal is an upload with the same columns as the attempts, and answers as in `{"withdrawn": 1, "skipped": 0}`.

A file that would put back an attempt that was withdrawn from that campaign, matching it in all five columns, gets 409 `attempt_withdrawn`, which names the first such line. An admin may send it with `?restore=true`, and the withdrawal is still listed afterward. A corrected row, one for another campaign, or a repeat of an attempt that's now stored needs no `restore`. A withdrawal file that's sent again does withdraw what has since been restored.

### Notes, notices and write-offs
Each of these is final. If a late record changes a refund or a dispute, the next note or notice has the difference, which may be negative.

Each has at most 2,000,000 lines. Its answer also gives `remaining`, the number of lines that were due and that it left out. Ask again until that's 0, and each is issued from the records as they then are. Notices and write-offs take the lowest items first, and a note may take any messages.

A write-off takes only `?reason=`, and a note, a notice and a cancel take no options. Any other name in the query gets 400 `unknown_option`, and so does any body but an empty one or `{}`.

To make one of those four requests safe to send again, give it an `Idempotency-Key` header. A repeated key gets the first answer, so asking for the next note, notice or write-off needs a new key.

### Settling a dispute
Receipts, attempts and withdrawals go on changing a dispute after it's settled, so a line's four figures always follow from what it's disputed for now. All four are 0 on a canceled invoice.

| Figure | What it is |
|-|-|
| `recovered` | The line's credits, up to `disputed` |
| `written_off` | Its write-offs, up to what `recovered` leaves of `disputed` |
| `open` | The rest of `disputed` |
| `overcredited` | Its credits beyond `disputed`. The carrier may ask for this back, so it lowers no cost |

An invoice's totals have all four, and `payable`, which is `accepted` plus `written_off`. A message's figures and a margin's totals have the first three.

### Margins
A campaign's `revenue` is the price of its messages, less the refunds that are due, whether or not a note has been issued. Its `cost` is what's accepted, what carriers are owed but haven't invoiced (`not_invoiced`), and what's written off. The `margin` is the difference. That leaves out what's open, which `margin_if_disputes_fail` also takes off.

## Known limits
- **Two equal rows on one carrier's credit note count once,** since the second looks like a repeat. Add them up in one row, or send the second under another number, such as `CN1b`.
- **A carrier's credit counts only for the line that it names.** One on the other of two duplicate lines, or on a line that the carrier then bills again, is `overcredited` while the later line's dispute stays open. Move it before you write anything off, with a negative row for the first line and a positive one for the second, under a new number such as `FIX1`.
- **A free part has to be on its own line.** A line that asks for any money uses up all the parts that it names, so if one of them was meant to be free, a later line for a billable part is disputed as `already_billed`. Upload the free part as a line of 0, or write that dispute off.
- **A reversal that's dated before its delivery does nothing,** even by a fraction of a second, and it isn't listed as unmatched unless it's over 24 hours before the attempt. The message's page shows both dates. Upload the reversal again, dated no earlier than the delivery. Likewise, a reversal that's wrongly dated years ahead outlasts every real delivery, and only a delivery with a still later date undoes it.
- **Only a cancel mends a wrong invoice line.** Cancel the invoice, add it again, and upload its lines and credits again. Any operator may cancel, even after a write-off, which then counts for nothing. A cancel can't be undone, and the invoice doesn't show who did it.
- **A request has 1 GiB of memory, which is shared by the messages that its file touches.** Their records are loaded together, and one message can have over a million invoice lines. A file that needs more gets 500, and nothing is saved. Split it, so that each file touches fewer of the large messages.
- **With millions of rows, two lists take seconds.** They are a carrier's unmatched receipts, and the messages of a campaign whose messages are gone, since each reads past every row that it leaves out. Neither holds up an upload. To look at one message, ask for its own page.

## Running it in production
`stet build` writes tmp/main, and a TLS helper that has to stay beside it. The program needs ADMIN_TOKEN, of 16 bytes or more, and the DATABASE_URL of Postgres 14 or later, whose tables it creates. It listens on HOST and PORT, or on 127.0.0.1:8080. Several copies may share one database.

### Speed
Uploads, withdrawals, notes, notices, write-offs and cancels are saved one at a time, across all copies of the server. Each waits for its **turn**, and reads don't wait for any of them.

These speeds are for a campaign of 200,000 messages, with the server and Postgres on four shared cores. They are rough, and were up to twice as high when the machine was quiet. Uploading that campaign's attempts, receipts and invoice lines took about a minute.

| What was saved | Rows or lines a second |
|-|-|
| Receipts | 16,000 |
| Attempts | 10,000 |
| Invoice lines, carriers' credits and withdrawals | 7,000 |
| Restored attempts | 5,000 |
| A note, a notice or a cancel | 10,000 |
| A write-off | 6,000 |

On an invoice of 10,000,000 lines, each notice or write-off of 2,000,000 took about five minutes. Most writers wait no longer than that, so they may get 503 meanwhile, and can be sent again.

### Upgrading
Stop the older copies first, since a new build starts by working out again any figures whose rule has changed. Notes, notices and write-offs are final, so one from an older build may have over 2,000,000 lines, or be dated from before it waited for its turn.

Going back isn't always possible. A build from before write-offs won't start on an upgraded database, and one from before reversals fails any request that reads a `reversed` receipt.

## How it's checked
`stet prove` checks the proofs, and `stet test --scripts` runs the tests, apart from those in slow/. The proofs cover the rules, and stop at the database. Finding a message's records, picking each part's latest receipt of each status, putting invoice lines in order, totaling a line's credits and write-offs, and saving, updating and adding up the answers are only tested.

### Proved
The compiler proves these for any one message, given its records:
- The customer pays its price once or not at all, however many attempts it had, and is due a refund just when the contract's rule says.
- A receipt counts unless it's dated more than 24 hours before its attempt, or is for a part that the message doesn't have. Reordering or repeating receipts changes no outcome, refund, cost or dispute.
- A part has arrived if it has a delivery that's dated after all of its reversals. The message is delivered just when all its parts arrived on one attempt. No further attempt undoes that, and no receipt but a reversal.
- A part that's reversed, and has no later delivery, is lost, and its carrier isn't owed for it unless the route's rule is `sent`. If every attempt has such a part, the message has failed, and is due a refund unless the customer's rule is `sent`.
- A receipt changes what became of no other part, and no dispute on another attempt's lines. A message that arrived whole on another attempt stays delivered, with no refund due.
- All that a carrier billed is either accepted or disputed.
- `accepted` plus `not_invoiced` never exceeds what the carriers' contracts allow. It's exactly that, unless a line asks less than the price of the parts that it names. A free line for parts that aren't billable doesn't lower it.
- A line is disputed for just what it asks beyond the price of the billable parts that are left, and with the reason that NOTES.md gives. An earlier line uses up all the parts that it names, however little it asks, unless it's free.
- Nothing is disputed if the lines that ask for money name no more parts than are billable, at no more than their price. A carrier may list other parts for free, but only on lines of their own.
- A line's `recovered`, `written_off`, `open` and `overcredited` are as the table under "Settling a dispute" says. The first three are never negative, and add up to `disputed`, for each line and for the message. No more is written off than an admin gave up.
- Carriers' credits and write-offs change no outcome, refund, `accepted`, `not_invoiced`, `disputed` or reason.

It also proves these:
- A line that matches no attempt is disputed in full, as `unknown_attempt`. How later credits and write-offs settle such a line is only tested.
- Given a campaign's totals, revenue is the price less the refunds that are due, whether or not they've been issued. Cost is `accepted` plus `not_invoiced` plus `written_off`, and the margin is revenue less cost. `margin_if_disputes_fail` also takes off what's open. A total of over ₦900 trillion fails the request.
- Every upload, withdrawal, note, notice, write-off and cancel queues in the server before it waits for its turn in the database. That reads then don't wait is only tested.

### Checked at run time
The database checks these at each commit:
- A message's refunds add up to nothing or to its price, whenever a note adds one.
- No line is disputed for less than nothing, or for more than it billed. A notice brings what's been raised on each of its lines to just what's then disputed.
- On each line and each message, `recovered`, `written_off` and `open` add up to `disputed`, and none is negative. The total that's kept of a line's credits is between nothing and what it billed.
- A write-off's line is for more than nothing, and takes just what's then both open and raised.
- The amount and count of a note, a notice or a write-off are those of its lines. Once it's issued, neither it nor its lines are changed or removed.

### Only tested
Besides the database work named above, these are only tested: reading the files, withdrawing and restoring attempts, refusing unknown options, which receipts are listed as unmatched, which credits are refused, clearing a canceled invoice's figures, which lines go in a note, a notice or a write-off, how many remain, when it's dated, `payable`, and who may use each route.
- The server is compared with a plain model on 32 random histories, with two campaigns, four routes, prices to four places and files of several rows. They have misfiled attempts, withdrawals, restores, carriers' credits, write-offs, reversals, and receipts on both sides of the 24 hours. That compares each message's outcome and money, each invoice line's dispute, reason and four figures, the invoices' totals, the margins, the unmatched receipts, and the lines of every note, notice and write-off. In eight histories those may have only one or two lines. Each history ends by asking until none remain, and then all that's due has to have been told.
- Each kind of upload, a withdrawal, a note, a notice, a write-off and a cancel are tried with a sample of crashes and lost replies, and then sent again.
- Uploads, withdrawals, notes, notices and write-offs each race their own kind. A cancel also races an upload of lines, one of credits and a notice. A note, a withdrawal and a write-off each race an upload, and a reversal races a delivery. A withdrawal also races its own file being sent again.
- A part's deliveries and reversals are uploaded in every order, with a tie and a repeat.
- Notes, notices, write-offs and cancels are sent drawn options, in the query and in the body, and have to change nothing.
- A hundred drawn rows, with odd names and dates from 4714 BC to AD 20236, are each uploaded, withdrawn and then refused.
- A note, a notice, a write-off and a withdrawal each wait behind a slow upload, and have to be dated after it.
- Files of more than one batch (2,000 rows) are saved whole, or refused whole for their last row.
- The server is started on rows that older builds left, and on their idempotency keys.
- test/waiting_writers.py reads while more writers are waiting than there are connections.
- test/new_rows.py limits how many rows the database reads for a campaign, carrier or invoice that it has no statistics for yet.
- test/largest_files.py sends the largest files through two real copies, slow/million_messages.sh does so for a million messages, slow/one_message.py sends files whose rows are all about one message, slow/reversals.py sends the largest files of reversals, and slow/huge_documents.py issues notes, notices and write-offs of 2,000,000 lines.
