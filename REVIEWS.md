# Reviews

## 2027-01-07, of e86ccdd
Tried through the built server: odd CSV (a byte-order mark, CR LF, stray quotes, repeated columns, thousands separators), odd references, amounts and times, paging one row at a time, a reused idempotency key, 2,000 messages of 255 parts, a campaign of 450,000 messages, a new carrier and campaign beside that one, and 40 notes at once during an upload. Each gap that README.md, NOTES.md or a claim names was tried too, but for the limit of 1 GiB on a message.

### Bugs, all since fixed
1. **A line at no charge gets an honest one disputed, and hides a cost.** A route pays 2.00 for each delivered part, and a message loses the first of its two. The carrier lists one part at 0.00, and then one at 2.00. That's just what it's owed, so by rule 5 it should be accepted. All of it was disputed as `already_billed`, and the margin counted no cost. With the free line alone, the 2.00 that's still owed was missing from the margin too.
2. **A list of new rows takes minutes.** With 750,000 receipts stored, add a carrier and upload 15,000 attempts and their receipts. Its unmatched receipts should be listed in under a second, and took 178 s. Likewise, reading the 40,000 lines of a new campaign's note took 57 s, and 0.2 s some minutes later.
3. **Reads wait for writers.** While a notice of 450,000 lines is being issued, ask for 20 campaigns' notes at once, and then read. README.md says that reads don't wait. A margin took 39 s, and a list of one message got 504.
4. **A file with a space after each comma is refused.** Its first line is `message, parts, route, reference, sent_at`. Spaces around cells are trimmed, so it should be saved. It got 400 `missing_column`, though it names every column.

### For the owner to decide, all since decided
Each was as NOTES.md or README.md then said, or was left open by them, but could cost someone money. They have today's rules.
- **Attempts that are uploaded to the wrong campaign stay there.** The right campaign then refuses them with 409, and the wrong customer is charged or credited for good. If only a retry goes to another of the customer's campaigns, it's a second message, and they pay twice. An admin could be allowed to withdraw an upload.
- **A wrong `delivered` receipt can't be taken back.** One dated seven years before its attempt, and followed by `failed`, still made the customer pay. That could come from a carrier that reuses references, or a file that's sent to the wrong carrier. Receipts from before their attempt could be set aside.
- **A cheap line uses up a part, as a full one does.** With one billable part at 2.00, lines of 1.00 and then 2.00 get 1.00 accepted, and the other way round 2.00. Lines don't say which part they bill, so a reduced fee for a lost part looks like a discount and a duplicate. The dearest lines could count first.
- **A refund can be taken back at any time.** A receipt dated four years on did so. There could be a closing date.
- **One retry with another number of parts has its whole file refused.** If it's left out, its delivery never counts and its invoice line is disputed.
- **A line that matches no attempt is in no margin,** not even `margin_if_disputes_fail`. One of 1,000.00 showed only on its invoice.
- **A carrier isn't told when only a dispute's reason changes.** A line that was raised as `unknown_attempt` became `not_billable`, and there was nothing to issue.

## 2027-01-07, of 3d0f291
Tried through the built server: 150 random histories against a model of my own, sent six requests at a time to two copies, with reversals, ties, both sides of the 24 hours, credits, write-offs, withdrawals and cancels. All agreed. Also odd CSV, references, amounts and times, paging one row at a time, strangers and operators on admins' routes, a repeated key, a body cut short, and a kill during an upload and during a note. For size: every kind of write and long list with 100,000 messages, on stale and on fresh statistics, 2,000 messages of 255 parts with reversals, and the limit of 1 GiB. Nothing was slow. Not tried: an upgrade from an older build, and the 503 after 5 minutes in the queue.

### Bugs, both since fixed
1. **A write-off whose filter isn't understood gives up the whole invoice, for good.** An invoice has 1.00 disputed as `wrong_price` and 1,000.00 as `unknown_attempt`, both raised. An admin sends `POST /invoices/:id/write-offs` with the body `{"reason": "wrong_price"}`, as other routes take their options. It should take 1.00 or get 400, as an unknown name in other JSON does: a write-off is final, and NOTES.md refuses even an empty `?reason=` so that it isn't taken for every reason. It got 201 and wrote off 1,001.00. So did `?Reason=wrong_price`, `?reasons=wrong_price`, `?item=1`, and `reason=wrong_price` as a form, which is what `curl -d` sends.
2. **An attempt with a placeholder date can be uploaded, but never withdrawn.** Upload `x,1,d,X,9999-12-31T23:59:59-05:00` and an ordinary row, which gets 200, and then send the same file as a withdrawal. Both rows match in all five columns, so both should be withdrawn. It got 400 `a value is invalid`, with no line named, and withdrew neither. The time as the message's page shows it gets 400 too, and the attempt with its right date gets 409 `reference_taken`. So the message stays sold, and no real receipt can count for it. `9999-12-31T23:59:59-01:00` and `0000-01-01T00:00:00+01:00` can't be withdrawn either, though `9999-12-31T23:59:59.9999999Z` can.

### For the owner to decide
Each is as NOTES.md or README.md says, or is left open by them, but could cost someone money.
- **A reversal that's dated before its delivery does nothing, and nobody is told.** With a delivery at 09:01:30.250 and a reversal at 09:01:30, as from a report that drops fractions, the customer still paid. So they did with a delivery misdated 2072. The reversal counts as `added`, and isn't listed as unmatched. Such reversals could be listed.
- **One misdated reversal outlasts every real delivery.** With one dated 2072, a delivered message stayed `failed` and was due a refund. The only cure is to upload a made-up delivery with a later date. Receipts from the future could be refused, or an admin could withdraw receipts.
- **A credit on the other of two duplicate lines leaves both payable.** Items 1 and 2 each bill the same part for 2.00, so item 2 is disputed. The carrier credits item 1. Item 2 stays open, and after a write-off `payable` was 4.00, though the carrier now asks only 2.00. Only `overcredited` shows it. A credit could count for any line of its attempt.
- **An honest carrier is disputed if a free part shares a line with a paid one.** A route pays 2.00 for each delivered part, and a message loses one of three. The lines are 2 parts for 2.00 and 1 part for 2.00, just the 4.00 that's owed. The second was disputed as `already_billed`, and the cost was 2.00. That follows the rule on cheap lines, but rule 5 reads as if nothing should be disputed.
- **Any operator can void an admin's write-off, by canceling its invoice.** `payable` went from 4.00 to 0. A cancel can't be undone, and the invoice doesn't show who did it.
- **A write-off of a line that matches no attempt is in no margin.** One of 1,000.00 is to be paid, but changed no campaign's cost, so the margins add up to more than was earned.
- **The 1 GiB is shared by the messages that a file touches.** NOTES.md reads as if each had its own. Messages with 2,000,000 and 1,000,000 invoice lines each loaded alone, but three rows of receipts that named both got 500. So did a fourth try of 2,000 messages of 255 parts, with three receipts for each part. Splitting the file gets round it, but the error doesn't say so. Only a faulty export is likely to get there.

## 2027-01-07, of d5b793c
The code is as it was at 3d0f291, so that review's two bugs still stand. This one looked where it didn't, through the built server. All of these were right, but for the bugs below:
- **Upgrades** from e86ccdd, 0744a4b and ee71ffc, with 5,000 messages, three kills during startup, and then two copies starting at once. Every figure matched a fresh database's.
- **Faults:** the turn held for 400 s with both queues full, a copy frozen or stopped during an upload, a lost database connection, a client that left, and a token that was replaced while its request was being sent.
- **Load:** a message's page read during 500 deliveries and reversals, 30 files of 8 MB at once, a large campaign after twelve tiny ones, and 10,000 canceled invoices.
- **Odd input:** 34 odd message names, paging over odd dates, the largest items and credits, and files in other encodings.
- **Size:** a note, a notice, a write-off and a cancel of 5,000,000 lines each, and a note, a notice and a cancel of 10,000,000.

Not tried: a write-off of more than 5,000,000 lines, Postgres other than 15, a collation other than C, and a pooler.

### Bugs
The first two have since been fixed. NOTES.md now gives the third as the rule.
1. **An invoice with 10,000,000 disputed lines can't be given a notice.** A route on `sent` costs 2.00 a part, and ten campaigns have 1,000,000 one-part messages each. One invoice bills each at 2.05, as after a price rise that we didn't agree to. Every file gets 200, and the invoice shows 500,000.00 disputed. `POST /invoices/1/disputes` should raise that: neither README.md nor NOTES.md limits an invoice, and a notice can't be asked for in pieces. It held the turn for 8 minutes, well within the route's 15, and got 503 `it may have been done, so check before you try again`. Nothing was issued, and a second try ended the same way. The log says that the database rejected the commit with 54000. With nothing raised, a write-off gets 409 too. A notice of 4,999,999 lines was issued in 291 s, and I tried no size in between.
2. **A note or a notice is dated before it was issued, and before the records that it goes by.** During a long upload, withdraw a message that has been refunded and invoiced, and then ask for a note and a notice. They report the withdrawal, as `withdrawn` and `unknown_attempt`, so they should be dated after it. Both had `issued_at` 13:30:10, and the withdrawal had `withdrawn_at` 13:30:17. Behind a turn that was held for 400 s, a note was dated that much too early. Both are final, so one that's issued just after midnight can stay in the wrong day or month. No amount is wrong.
3. **Some writers don't get their 503 after 5 minutes.** Hold the turn for 400 s, and send 13 uploads and 12 notes. NOTES.md says that one that's been queued for 5 minutes gets 503, so all 25 should. 21 did, but two uploads and two notes waited 399 s and were then saved. No figure was wrong, so it may be NOTES.md that should change.

### For the owner to decide
Each is as NOTES.md or README.md says, or is left open by them, but could cost someone money.
- **Sending a file again undoes an admin's withdrawal.** README.md says that an upload is safe to send again. An admin withdrew one of a file's two attempts, and an operator then sent the file again. The customer was charged for it once more, and it's still listed as withdrawn. Only `added` being 1 shows it. A row that matches a withdrawal from the same campaign could need an admin, and now does.
- **A credit note with two equal rows for one line counts just one.** A line bills two lost parts for 4.00, and the carrier credits 2.00 for each, on one note. The second row was counted as `repeated`, and after a write-off `payable` was 2.00, though the carrier asks for nothing. Such a file could be refused.
- **A carrier that credits a whole line and bills it again is disputed.** It bills 3.00 where 2.00 is owed, credits all 3.00, and bills 2.00 on its next invoice. That line was disputed as `already_billed`, and the 2.00 stayed payable on the line that it had credited.
- **One wrong invoice line can only be mended by canceling the invoice.** A file that was cut short in its last amount saved 12.50 as 1.00, and the whole file then got 409 `item_taken`. A cancel also drops the invoice's credits and write-offs. An admin could be allowed to withdraw lines.
- **The largest writes shut out the others, and come near their own limit.** A write-off of 5,000,000 lines held the turn for 442 s, which is longer than most writers will queue. A note of 10,000,000 lines took 802 s of the route's 900, on a busy machine, and can't be asked for in pieces. README.md could give the largest campaign and invoice that are supported. Notes, notices and write-offs now come in pieces of 2,000,000 lines.
