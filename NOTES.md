# Notes

## Open questions for the owner
SPEC.md is silent on these. Each says what the program does until someone decides otherwise.

- **What if receipts for one part disagree?** A `delivered` receipt wins over any failure, whichever is dated or uploaded later. So a carrier can't take a delivery back.
- **Does a receipt ever come too late?** No. If one shows that a refunded message was delivered after all, the next credit note takes that refund back. Otherwise what a customer pays would depend on when the receipts were uploaded.
- **Which rules do the real contracts have?** Customers pay for messages that were sent, that weren't reported failed, or that were delivered. Carriers are paid by the same three rules, or for each delivered part. There are no volume tiers, taxes or prices by network.
- **Can a retry split a message into a different number of parts?** It's assumed not, and such an upload is refused, since the message would have two prices.
- **How is a mistaken upload undone?** An invoice can be canceled. Attempts and receipts are evidence, and can't be changed or removed.

## Rules that must always hold
1. A customer pays at most once for a message, however many routes were tried.
2. A long message counts as delivered only when all its parts arrived on one attempt.
3. The order in which receipts are uploaded never changes the outcome, and nor does uploading one again.
4. A customer is refunded for exactly the messages that their contract doesn't bill, and never gets back more than a message's price.
5. We never accept more from a carrier than its contract allows for an attempt, however many lines or invoices bill it, and we don't dispute an honest charge.
6. Credits, disputes and margins always agree with the same records. An upload is saved whole, with all that follows from it, or not at all.
