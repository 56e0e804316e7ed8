# Notes

## Open questions for the owner
None.

## Rules that must always hold
1. A customer pays at most once for a message, however many routes were tried.
2. A long message counts as delivered only when all its parts arrived on one attempt.
3. The order in which receipts are uploaded never changes the outcome, and nor does uploading one again. No receipt dated more than 24 hours before its attempt changes any figure.
4. A customer is refunded for exactly the messages that their contract doesn't bill, and no note leaves them with more back than a message's price.
5. We never accept more from a carrier than its contract allows for an attempt, however many lines or invoices bill it, and we dispute only a line's excess. So nothing is disputed if the lines that ask for money name no more parts than are billable, at no more than their price. A free part has to be on a line of its own.
6. Credits, disputes and margins always agree with the same records. An upload is saved whole, with all that follows from it, or not at all.
7. A note, a notice or a write-off is final, and its amount is the sum of its lines. It's dated when it's issued, after any wait, so never before a withdrawal that it reports.
   - However many lines are due, asking for notes or notices until `remaining` is 0 tells the customer or carrier just what now holds, with nothing left out or counted twice. That's each message's credit, and each invoice line's dispute and its reason.
   - What's been raised on an invoice line stays between nothing and what it billed, and a write-off takes only what was both open and raised when it was issued.
8. Any attempt can be withdrawn by the row that uploaded it. Every outcome, refund due, cost, dispute and margin is then what it would be had that attempt never been uploaded, given the same carriers' credits and write-offs. No upload puts it back in its campaign unless an admin asks for that.
9. Only a `reversed` receipt takes a delivery back. That part is then lost, for customer and carrier alike, until it's delivered again. No other part or attempt is touched, so a message that arrived whole on another attempt is still delivered.
10. Every disputed naira is just one of recovered, written off or open, on each line and in every total, whatever arrives later, and none of the three is ever negative. Carriers' credits and write-offs change no outcome, refund, notice, `accepted`, `not_invoiced`, `disputed` or reason. Only a write-off takes a cost above what the carriers' contracts allow.
11. A write-off, note, notice or cancel with an option that we don't understand changes nothing.

## Other rules

### Contracts and messages
- Contracts and routes never change, so a new price or rule is a new contract, or a route with a new name. There are no volume tiers, taxes or prices by network.
- A message is taken to be sold at its parts times the contract's price. The service issues credits against that, and doesn't invoice customers or record payments.
- A message that isn't billable is refunded in full, even if some of its parts arrived. Under the `delivered` rule that includes a pending one, so the operator chooses how long to wait before issuing a note.
- A message is split once, so a retry with another number of parts is refused.
- A message is failed once every attempt has lost a part. A retry that's uploaded later makes it pending again.
- All the parts of an attempt share one reference, which its carrier never uses for another attempt.
- Among the receipts that count, a delivery beats `failed`, `expired` and `rejected`, whichever is dated or uploaded later. No receipt comes too late, so a refund can be taken back, or fall due, at any time. Receipts can't be changed or removed.

### Withdrawals
- A row of a withdrawal takes back the attempt of that campaign that it matches in all five columns, with times compared as instants. Any other row is skipped, even one that names an unknown route, and so is a repeat.
- A withdrawn attempt's receipts and invoice lines are kept, and are unmatched until its reference is uploaded again, to any campaign.
- A withdrawn attempt can't be put back while another attempt has its reference. Its row then gets 409 `reference_taken`, with or without `restore`. An operator gets 403 for `?restore=true` even if the file has nothing to restore.
- A message with no attempts left is gone. It isn't sold, listed or counted, its page is 404, and its name may be used again, with any number of parts.
- What was credited for a message that's gone stays in `credited` until a note takes it back, in a line whose outcome is `withdrawn`. If the name is in use again by then, the note brings that credit to what the new message is due.

### Invoices and carriers' credits
- Each attempt is judged by its own route's terms, so two carriers may both be owed for one message.
- Invoice lines use up an attempt's billable parts in the order that their invoices were added, and then by item. A line that asks less than the contract's price is accepted as a discount, and still uses up the parts that it names. So a later line for them is disputed, even if the two together are within that price.
- A line at no charge uses up no parts. The margin takes it to be for parts that aren't billable, and any beyond those to be waived, though a later line may still bill them.
- A dispute's reason is the first that fits of `unknown_attempt`, `not_billable`, `already_billed` or `too_many_parts`, and `wrong_price`.
- A line that matches no attempt is disputed in full and stays out of every margin, even once it's written off, until its attempt is uploaded.
- Lines can't be negative, so a carrier's correction is a credit, or a canceled invoice and a new one.
- When an invoice is canceled, its next notices withdraw all that was raised on it. Its credits and write-offs are still listed, but count for nothing, and don't pass to an invoice that replaces it.
- A carrier's credit needs no notice, and may be for a line that isn't disputed. One of its credit notes may cover several lines and invoices.
- A row of credits may be for any amount, even 0 or less. The file gets 409 if it gives a note and item another amount (`credit_taken`), names a line that the invoice doesn't have (`unknown_item`), or is for a canceled invoice (`invoice_canceled`). So it does if, after all of it, a line's credits would add up to less than nothing or more than it billed (`credit_out_of_range`).

### Notes, notices and write-offs
- A note has no line when only a message's outcome has changed, as when a refunded one goes from `pending` to `failed`, or one that was never refunded is withdrawn.
- A line that's still disputed for just what's been raised, but not for the reason that its latest notice gave, is in the next notice with amount 0 and the new reason. A notice of only such lines is issued too.
- A write-off takes from each line what's open, less any of its dispute beyond what stands raised by notices. Its lines keep the reason that each then had. An empty `?reason=` gets 400, as an unknown one does, and isn't taken to mean every reason.
- A write-off never lapses. It's what an admin gave up on that line, whatever the line is disputed for later, even for another reason or before a notice has raised it.
- A write-off's `remaining` counts only the lines that it could have taken, so none that has another reason or isn't raised yet.
- Asking for a note or a notice when nothing has changed, or a write-off when there's nothing to take, gets 409 `nothing_to_issue`.

### Requests
- References, messages, route names and the numbers of carriers' credit notes are matched exactly, case included, once spaces around them are trimmed.
- A message has at most 255 parts, a part costs at most ₦10,000, and an invoice line at most ₦10,000,000. A reference, a route's name, or the number of an invoice or of a carrier's credit note has up to 200 bytes, and any other name up to 200 characters. Times need an offset.
- An upload, withdrawal, note, notice, write-off or cancel that has been queued behind others for 5 minutes gets 503, and can be sent again. In each copy of the server, the first two uploads or withdrawals and the first two of the rest have left the queue, and wait for as long as a request may take, which is 15 minutes.
- ADMIN_TOKEN always signs in as account 1, even after that account is given a token. It ends only when the setting is changed.
