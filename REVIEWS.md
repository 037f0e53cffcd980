# Reviews

## 2027-01-07, at 1f56aed

Two bugs, both small. Each was seen on the running server.

### 1. A refund makes an unpaid bill show an exchange difference on payments
Open a EUR call with an estimate of 8,000 for port dues, at 0.8. Then:

1. Record an `advance` of 8,000 for $10,000.
2. Record a `refund` of 8,000 for $10,000, as when a transfer comes back.
3. Enter a bill of 8,000 for port dues, at 0.75. Pay nothing of it.

**Right:** `exchange_on_payments_usd` is 0. README.md says that it's "for the part that's been paid". The whole bill is still owed, with a `balance` of 8,000, and the advance came back at the same dollars.

**Seen:** -333.34, a gain that nobody made, in the call's account and in /balances. It went back to 0 once the bill was settled for its cost.

A real loss is hidden in the same way. If the refund is for $9,200, the figure is rightly 800. An unpaid bill of 8,000 at 0.8 then makes it 400.

### 2. Some invisible characters and dashes get a bill or a payment counted twice
Record an advance of 8,000 for $10,000 with the reference `"TT-1"`. Record it again on the same call as `"TT-1\u034f"`, which ends in an invisible character.

**Right:** 409 `duplicate_payment`. NOTES.md says that references are compared without regard to invisible characters or the kind of dash, and its rule 5 is that nothing is counted twice.

**Seen:** 201, and `advanced` is 16,000.

- A reference also passes as new with U+180E, U+E0100 or a control character such as U+0002 inside it, or with U+2043, U+2E3A or U+058A for its hyphen.
- So does a bill's. One agent's `"F-71"`, sent to a second call as `"F-7\u034f1"`, was accepted on both.
- These characters are rare. The usual ones, such as a zero-width space, a soft hyphen and an en dash, are caught.

### For the owner to decide
These follow from README.md or NOTES.md, so they aren't counted as bugs. Each was tried, and can cost money without a warning.

- **Should a bill that's sent again be held more often?** With 4 tugs logged, two copies of a bill for 2 tugs, under different references, are both accepted. So is a bill for 800 after one for 1,000 was corrected to 800, and so is the same line twice on one bill.
- **Should a tug line have to give its hours?** With 2 jobs and 3 hours logged, a line of 40,000 for 2 jobs and no hours is accepted. A third tug entered as `other`, with no jobs, is accepted too.
- **Should a review of a tug line with no jobs lapse?** One for 9 hours stays accepted after the captain logs no tugs and no hours.
- **Should the office be able to raise the captain's log?** An accountant's higher log released a held tug charge with no review or reason. Only the log's `filed_by` shows it.
- **Should a credit note outlast a voided bill?** Port dues of 1,000 were corrected to 800. When the bill was voided and entered again, they were accepted at 1,000.
- **Should one payment be refused on a second call?** `TT-1` for 8,000 was taken on two of an agent's calls, and the agent showed 16,000 advanced. One transfer can also fairly cover two calls.
- **Should an accountant be able to hide an overrun?** Voiding a bill that was 2,000 over, and entering it on a new call with a higher estimate, left the agent with no overrun.
- **Is a tenth too much room for a rate?** A bill of 8,000 at 0.72, against an estimate at 0.8, is taken unconfirmed, and adds $1,111.11 to the cost that's divided.
- **Should an assignment follow a call to another charterer, and should a move be recorded?** A charge assigned wholly to one charterer became $5,000 unbilled to the next, whose terms give them 0%. The ticket asks for that, but nothing says who moved the call.

### What else was tried, with nothing found
- 65 random histories of 128 writes, on four calls and three voyages, 25 of them with eight callers at once. A separate calculation checked each cost, its parts under caps and assignments, each voyage's invoices and credits, and unreviewed jobs and hours against the log.
- Every route as a stranger and as a captain, /accounts as an accountant, and a revoked admin's token.
- One bill from twelve callers at once, with and without an `Idempotency-Key`, and the longest bill retried under its key.
- Killing the server during bills, moves and invoices, and sending them all again. Nothing was lost or repeated.
- Odd numbers, dates, text, JSON fields and paging.
- A call of 2,000 charges under two caps, where no request took a second. With about 20,000 calls and 400,000 charges, the slowest read was a page of /balances, at 1 s.

Not tried: upgrading an older database, and two copies of the server.
