# Notes

No question about the spec is open. README.md explains the words that are used here.

## What must always hold
README.md says what checks each of these, by its number.

1. No tug or pilot charge beyond the captain's log is accepted, unless an accountant has reviewed it. Nor does the service release one whose jobs a review has already accepted on another bill. After a first or lower log, no tug or pilot jobs beyond it stay accepted until someone reviews them against it.
2. Voiding a bill never releases a tug or pilot charge that's held.
3. A charge that's held or rejected is neither owed to the agent nor passed to the charterer.
4. No bill or payment is counted twice.
5. The owner's part and the charterer's part of a cost add up to it exactly, and neither is negative. They follow the charge's assignment if it has one, and otherwise the percentages and caps of the voyage that its call is now on.
6. Of the unassigned charges under a cap, the capped party bears exactly the lesser of the limit and what the percentages give them, even when bills for several calls arrive at once.
7. No cap, assignment or move changes a charge's status or cost, or any of an agent's totals.
8. A call never leaves its vessel.
9. A charterer is billed their part of each cost once: nothing is missed, and nothing is repeated. That holds for each voyage, however its calls are moved.
10. An agent is never shown as over their estimate because an exchange rate moved, whether or not that rate was confirmed.
11. A bill that's wholly unpaid, or an advance that's wholly unused, adds nothing to the exchange difference on payments.
12. A captain sees no money, and writes only their own ship's log.
13. A revoked token can't be used to get another.

## Other rules

### Holds
- The log checks only the jobs and hours of `towage` and `pilotage` lines, and no price. Any line may have `hours`, and none has to. A bill gets 400 if any other line has `jobs` above 0, though those that were saved before stay.
- Tug and pilot charges use up the newest log in the order that they were entered. One that's held, or accepted in part, uses all that it billed, and one that's rejected or void uses nothing. One that isn't yet accepted also has to leave room for the later ones that stay accepted. Accepting a later one never holds a charge that's already accepted.
- All of an excessive charge is held, and not only the excess. A missing receipt holds nothing.
- Each log, bill and decision has the call's charges checked again, which can release one or hold one that was accepted. A void can release only a repeat.
- A `beyond_log` charge that voiding a bill would release is held as `was_beyond_log`, whatever is then logged, entered or rejected. That ends only when a review accepts it, and it's then like any reviewed charge. If it's rejected and a correction restores it, it's `was_beyond_log` again. A charge that the void leaves beyond the log stays `beyond_log`.
- A repeat is a charge, other than for a tug or a pilot, with the same category and billed amount as one on an earlier bill for the call. It's held even if the earlier one was rejected, but not if that's void. No other copy is held: a copied bill for two tugs is accepted if the log has four, and so is a bill that's sent again for its amount after a credit note.

### Reviews and corrections
- A charge keeps the amount of its newest review or correction, even while it's held again. Nobody can accept more than was billed.
- A charge that a review accepts is held again only if that review lapses. A correction is never a review, so it leaves an accepted charge as open to a hold as it was.
- A rejected charge stays rejected until a correction restores it. A tug or pilot charge is then unreviewed, however it was rejected. It takes back its place in the log, so it may be held, and so may a later one that was accepted without a review. Any other is accepted, even if it's a repeat.
- A tug charge's review lapses only as a log is filed that's the call's first, or has fewer tug jobs or tug hours than the one before. It lapses if the charge is accepted and names a job, and its jobs or hours, with those of the earlier tug charges that were accepted until then, exceed the new log. The same goes for pilots. The charge is then held as `beyond_log`, and is checked like any unreviewed one, though it keeps its list of reviews.
- Some decisions from earlier builds count for more. A correction from before the migration `add_charge_is_only_corrected` counts as a review, and so does one that restored a tug or pilot before `reviewed_only_while_held`. A review that a stored log contradicted before reviews could lapse stands until its call gets a lower log.

### Dividing costs
- A cost is divided at its bill's rate, so the charterer shares in the move between the estimate and the bill. What is gained or lost in paying the agent stays with the owner.
- Half a cent is rounded up in a conversion, and goes to the owner in a division. Each charge is rounded by itself, so `exchange_on_bills_usd` can be a few cents when the rate hasn't moved, even in a USD call. Rounding isn't shown apart.
- Terms have no lump sums or off-hire periods. An amendment always needs `charterer_percent`. A list of `caps` replaces them all, they stay if it's left out, and `"caps": null` gets 400.
- A cap has at least one category, and no category may appear twice in a voyage's caps. Its limit is in whole cents, from 0 to under a trillion dollars.
- Charges use up a cap's room in the order of their ids, whenever they were accepted and whichever voyage they came from. A held, rejected, void or assigned charge uses none, and a corrected one only what its corrected cost needs. Any write that changes how the room is used divides again every charge that it affects, on any call.
- Two calls at the same port don't share a `call` cap. A visit with two agents is two calls, and each has the whole limit.
- The newest assignment counts. It outlasts amended terms, moves, holds, reviews and corrections, and isn't a review. A held or rejected charge may be assigned, and has no parts until it's accepted. The list is oldest first, and has even an assignment that repeats the last.
- A void charge can't be assigned, and gets 409, but still shows the assignment that it had. If its bill is entered again, the charges are new, so they have no assignment, review or correction.

### Invoices and moves
- An invoice never changes, and stays with its voyage. If a billed cost changes, the difference is unbilled, and may be a credit.
- When a call is moved, what the old voyage was invoiced for it is credited there, and the new voyage is billed its whole part, even if both have the same charterer. If the call comes back before its credit is invoiced, the credit is dropped, and the earlier invoices count again. A charge's `invoiced_usd` is what its call's present voyage has been invoiced for it.
- Nothing records who moved a call, or when.

### Estimates, bills and payments
- A call has one agent and one currency, and all of its bills are settled through that agent. A call in USD has a rate of 1.
- A call's overrun is measured on its total, so a saving in one category offsets another. A saving on one call doesn't offset another call.
- Once a call has had a bill, even a void one, an accountant who revises its estimate gets 409 `billed`. An admin can revise it while all of its bills are void. The old estimate isn't kept.
- An accountant may void a bill and enter it on another call, even a new one with a higher estimate, which hides its overrun. The first call then shows its void bill and its unspent estimate.
- A call has one final account. A late bill may come before it, or at any time after. A bill has no negative lines.
- A bill gets 409 `unusual_rate` if its rate is over a tenth of the estimate's rate away from that. So does a payment of any kind whose `amount_usd` is over a tenth away from its amount's worth at the estimate's rate, rounded to the cent. `"rate_confirmed": true` skips this check alone, and isn't recorded. A smaller slip shows as an exchange difference. What's saved isn't checked again if the estimate's rate is revised.
- A payment is recorded whatever the balance is, since it has already been made.
- Payments aren't tied to bills. For `exchange_on_payments_usd`, one list has the call's advances and settlements, in the order that they were entered. A second has its refunds in that order, and then its accepted charges by id, whenever they were accepted. Void payments are left out, and `paid_on` plays no part. Both lists are counted, in the port's currency, as far as the smaller total goes, and the figure is the first's counted dollars less the second's. An item that's counted in part gives that share of its dollars, with half a cent rounded up.

### Names and references
- A bill's reference is used once for each agent, and a payment's once for each call, unless it's voided. A receipt's is used once for each call, category and supplier. Copies that were saved before they counted as the same stay, and each counts until someone voids or deletes it. Another is refused while any of them stands.
- Names and references are shown as they were typed. They're compared without regard to case, Unicode form, the kind of space or a doubled space. Every character that Unicode calls default-ignorable is ignored, and so is every control character but U+0009 to U+000D, U+001C to U+001F and U+0085, which count as spaces. Every character that Unicode calls a dash, and U+2043, counts as a hyphen. A Greek letter whose capital looks like a Latin one counts as that letter. Cyrillic letters stay distinct from Latin ones, even where they look the same, and accents count.

### Accounts
- The office may file a log for the captain. Each version is kept, with who filed it, and the newest is listed first.
- A write under /accounts gets 401, and changes nothing, if its token has been revoked or replaced by the time its body arrives. None is saved after that revocation has been answered. Other writes that have begun may still finish.
- Revoking an admin's token doesn't undo what they had already done, so accounts and tokens that they gave out stay.
- Revoking or replacing account 1's token gets 409, since that token is `ADMIN_TOKEN`.

### Limits
- An amount has up to 3 decimal places, a percentage 2, and a rate 8. One with more is refused, and not rounded. A rate is from 0.1 to 10,000,000.
- A name or a reference has up to 100 characters, and a description or a reason up to 500.
- An estimate or a bill has up to 200 lines, and a call up to 2,000 charges. A call's estimate, bills, payments and receipts each total less than a trillion.
- If an agent's totals in one currency pass about 9 quadrillion, /balances shows null for that currency. /unbilled does the same for a voyage's total of $90 quadrillion or more.
- No other program writes to the database.
