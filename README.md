# Bulk message settlement

An HTTP service on Postgres that matches text campaigns to delivery receipts and carrier invoices. SPEC.md has the brief, and NOTES.md the rules.
