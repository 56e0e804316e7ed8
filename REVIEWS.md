# Reviews

## 2027-01-07, of e86ccdd
Tried through the built server: odd CSV (a byte-order mark, CR LF, stray quotes, repeated columns, thousands separators), odd references, amounts and times, paging one row at a time, a reused idempotency key, 2,000 messages of 255 parts, a campaign of 450,000 messages, a new carrier and campaign beside that one, and 40 notes at once during an upload. Each gap that README.md, NOTES.md or a claim names was tried too, but for the limit of 1 GiB on a message.

### Bugs, all since fixed
1. **A line at no charge gets an honest one disputed, and hides a cost.** A route pays 2.00 for each delivered part, and a message loses the first of its two. The carrier lists one part at 0.00, and then one at 2.00. That's just what it's owed, so by rule 5 it should be accepted. All of it was disputed as `already_billed`, and the margin counted no cost. With the free line alone, the 2.00 that's still owed was missing from the margin too.
2. **A list of new rows takes minutes.** With 750,000 receipts stored, add a carrier and upload 15,000 attempts and their receipts. Its unmatched receipts should be listed in under a second, and took 178 s. Likewise, reading the 40,000 lines of a new campaign's note took 57 s, and 0.2 s some minutes later.
3. **Reads wait for writers.** While a notice of 450,000 lines is being issued, ask for 20 campaigns' notes at once, and then read. README.md says that reads don't wait. A margin took 39 s, and a list of one message got 504.
4. **A file with a space after each comma is refused.** Its first line is `message, parts, route, reference, sent_at`. Spaces around cells are trimmed, so it should be saved. It got 400 `missing_column`, though it names every column.

### For the owner to decide, all since decided
Each was as NOTES.md or README.md then said, or was left open by them, but could cost someone money. They have today's rules.
- **Attempts that are uploaded to the wrong campaign stay there.** The right campaign then refuses them with 409, and the wrong customer is charged or credited for good. If only a retry goes to another of the customer's campaigns, it's a second message, and they pay twice. An admin could be allowed to withdraw an upload.
- **A wrong `delivered` receipt can't be taken back.** One dated seven years before its attempt, and followed by `failed`, still made the customer pay. That could come from a carrier that reuses references, or a file that's sent to the wrong carrier. Receipts from before their attempt could be set aside.
- **A cheap line uses up a part, as a full one does.** With one billable part at 2.00, lines of 1.00 and then 2.00 get 1.00 accepted, and the other way round 2.00. Lines don't say which part they bill, so a reduced fee for a lost part looks like a discount and a duplicate. The dearest lines could count first.
- **A refund can be taken back at any time.** A receipt dated four years on did so. There could be a closing date.
- **One retry with another number of parts has its whole file refused.** If it's left out, its delivery never counts and its invoice line is disputed.
- **A line that matches no attempt is in no margin,** not even `margin_if_disputes_fail`. One of 1,000.00 showed only on its invoice.
- **A carrier isn't told when only a dispute's reason changes.** A line that was raised as `unknown_attempt` became `not_billable`, and there was nothing to issue.
