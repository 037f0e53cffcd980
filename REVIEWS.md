# Reviews

Each describes the commit that it names. Their three bugs have since been mended. So has what they ask about a void that releases a tug, an unpaid late bill, and undoing a correction to 0. The owner lets the other questions stand as built.

## 2027-01-07, at 1f56aed

Two bugs, both small. Each was seen on the running server.

### 1. A refund makes an unpaid bill show an exchange difference on payments
Open a EUR call with an estimate of 8,000 for port dues, at 0.8. Then:

1. Record an `advance` of 8,000 for $10,000.
2. Record a `refund` of 8,000 for $10,000, as when a transfer comes back.
3. Enter a bill of 8,000 for port dues, at 0.75. Pay nothing of it.

**Right:** `exchange_on_payments_usd` is 0. README.md says that it's "for the part that's been paid". The whole bill is still owed, with a `balance` of 8,000, and the advance came back at the same dollars.

**Seen:** -333.34, a gain that nobody made, in the call's account and in /balances. It went back to 0 once the bill was settled for its cost.

A real loss is hidden in the same way. If the refund is for $9,200, the figure is rightly 800. An unpaid bill of 8,000 at 0.8 then makes it 400.

### 2. Some invisible characters and dashes get a bill or a payment counted twice
Record an advance of 8,000 for $10,000 with the reference `"TT-1"`. Record it again on the same call as `"TT-1\u034f"`, which ends in an invisible character.

**Right:** 409 `duplicate_payment`. NOTES.md says that references are compared without regard to invisible characters or the kind of dash, and its rule 5 is that nothing is counted twice.

**Seen:** 201, and `advanced` is 16,000.

- A reference also passes as new with U+180E, U+E0100 or a control character such as U+0002 inside it, or with U+2043, U+2E3A or U+058A for its hyphen.
- So does a bill's. One agent's `"F-71"`, sent to a second call as `"F-7\u034f1"`, was accepted on both.
- These characters are rare. The usual ones, such as a zero-width space, a soft hyphen and an en dash, are caught.

### For the owner to decide
These follow from README.md or NOTES.md, so they aren't counted as bugs. Each was tried, and can cost money without a warning.

- **Should a bill that's sent again be held more often?** With 4 tugs logged, two copies of a bill for 2 tugs, under different references, are both accepted. So is a bill for 800 after one for 1,000 was corrected to 800, and so is the same line twice on one bill.
- **Should a tug line have to give its hours?** With 2 jobs and 3 hours logged, a line of 40,000 for 2 jobs and no hours is accepted. A third tug entered as `other`, with no jobs, is accepted too.
- **Should a review of a tug line with no jobs lapse?** One for 9 hours stays accepted after the captain logs no tugs and no hours.
- **Should the office be able to raise the captain's log?** An accountant's higher log released a held tug charge with no review or reason. Only the log's `filed_by` shows it.
- **Should a credit note outlast a voided bill?** Port dues of 1,000 were corrected to 800. When the bill was voided and entered again, they were accepted at 1,000.
- **Should one payment be refused on a second call?** `TT-1` for 8,000 was taken on two of an agent's calls, and the agent showed 16,000 advanced. One transfer can also fairly cover two calls.
- **Should an accountant be able to hide an overrun?** Voiding a bill that was 2,000 over, and entering it on a new call with a higher estimate, left the agent with no overrun.
- **Is a tenth too much room for a rate?** A bill of 8,000 at 0.72, against an estimate at 0.8, is taken unconfirmed, and adds $1,111.11 to the cost that's divided.
- **Should an assignment follow a call to another charterer, and should a move be recorded?** A charge assigned wholly to one charterer became $5,000 unbilled to the next, whose terms give them 0%. The ticket asks for that, but nothing says who moved the call.

### What else was tried, with nothing found
- 65 random histories of 128 writes, on four calls and three voyages, 25 of them with eight callers at once. A separate calculation checked each cost, its parts under caps and assignments, each voyage's invoices and credits, and unreviewed jobs and hours against the log.
- Every route as a stranger and as a captain, /accounts as an accountant, and a revoked admin's token.
- One bill from twelve callers at once, with and without an `Idempotency-Key`, and the longest bill retried under its key.
- Killing the server during bills, moves and invoices, and sending them all again. Nothing was lost or repeated.
- Odd numbers, dates, text, JSON fields and paging.
- A call of 2,000 charges under two caps, where no request took a second. With about 20,000 calls and 400,000 charges, the slowest read was a page of /balances, at 1 s.

Not tried: upgrading an older database, and two copies of the server.

## 2027-01-07, at 378a763

A second review of the same code, which looked where the first didn't. One small bug, seen on the running server. The two above still stand.

### 1. After an upgrade, voiding the first of two copies lets a third be counted
This needs a database from before dcaef46 that has one reference in two spellings. With the build of aea4534, open a EUR call at 0.8, and record two advances of 8,000 for $10,000: `"TT-1"`, and then `"TT–1"`, with an en dash. Then start today's build on that database.

1. Record `"TT-1"` again. That rightly gets 409.
2. Void the first payment, to mend the double entry. `advanced` is rightly 8,000.
3. Record `"TT-1"` again.

**Right:** 409 `duplicate_payment`, since `"TT–1"` still stands. That's the answer on a call where `"TT–1"` was entered after the upgrade. NOTES.md lets old copies stay only "until someone voids one", and its rule 5 is that nothing is counted twice.

**Seen:** 201, and `advanced` is 16,000.

Bills do the same. One agent had `"F-71"` on one call and `"F–71"` on another. Once the first was voided, `"F-71"` was taken again, and its 1,000 was accepted on both calls.

### For the owner to decide
These follow from README.md or NOTES.md, so they aren't counted as bugs. Each was tried.

- **Should voiding a bill release a held tug charge?** With 4 tugs logged, a final account has 4 for 4,000, and a stray fifth for 3,000 is held. Void the final account to mend a typo, and enter it again. The stray is now accepted with no review, and the four real tugs are held instead. Accepting those, which the log bears out, leaves nothing held, and all five were invoiced, for $8,750.
- **Should an unpaid late bill change `exchange_on_payments_usd`?** A final account of 8,000 at 0.8 is paid with $10,000, and the figure is 0. An unpaid late bill of 8,000 at 0.75 makes it -333.34. That's the false gain of the first review's bug 1, with no refund, but here it follows from README.md's "at average rates".
- **Should a correction say which amount it replaces?** It gives the new total, so one that's worked out from a stale figure undoes a colleague's. Credit notes of 200 and 100 on a charge of 1,000, entered as 800 and 900, left 900 accepted.
- **Should undoing a correction to 0 overrule the log?** Two accepted tugs were corrected to 0, the log was lowered to none, and they were corrected back. They were accepted without ever showing as held.
- **Should a refund be limited to what was paid?** One of 80,000 for $100,000, against an advance of 8,000, was taken unconfirmed. The owner was then shown as owing 72,000 on a call with no bills.
- **Should a repeat be found if it's split, or under another category?** After port dues of 1,000, a bill for 600 and 400 of port dues was accepted, and so was one for 1,000 as `other`.
- **May an agent use a bill's number again in a later year?** A different bill numbered `1001`, on another call and dated 2029, got 409 `duplicate_bill`.
- **Should Cyrillic letters count as the Latin ones that they look like, as Greek ones do?** `A-5` and `А-5`, with U+0410, were taken as two payments on one call.

### What else was tried, with nothing found
- Upgrading databases that the builds of aea4534, 8c51da5 and 349140b had each filled with about 600 charges, with two new copies starting together. No charge, account, balance or invoice changed. About 1,900 more random steps on each got no 5xx, and each voyage's invoices then came to its charterer's parts.
- Two copies of the server: a token revoked on one and used on the other, two admins replacing each other's tokens at once, one invoice's key sent twelve times at once and then by other users, and a page's `next` passed between them. With 32 callers on separate voyages, none got 503.
- Cutting the connection to the database 286 times, including in place of a commit's reply, while bills, moves and invoices were retried under their keys. Nothing was lost or repeated.
- A dump and restore, after which the books were the same and took more writes.
- A token revoked while a body trickled in for up to 45 s, including to a percent-encoded /accounts.
- One voyage of 1,000 calls and 50,000 charges under a `voyage` cap, where the slowest request was its invoice, at 6 s. On a smaller one, new terms and invoices all got through while four callers entered bills.

Not tried: an old build that keeps running during an upgrade, a pooler, and any Postgres but 15.
