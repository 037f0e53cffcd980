# Notes

## Open questions
The service does as each answer says, until the owner says otherwise.

- **When does `was_beyond_log` end?** When a review accepts the charge. If a review rejects it and a correction restores it, it's held as `was_beyond_log` again, or the log could let the stray through after all. Once a review has accepted it, it's like any reviewed charge, so it's `beyond_log` if that review lapses.

## What must always hold
1. No tug or pilot charge beyond the captain's log is accepted, unless an accountant has reviewed it. Nor does the service release one whose jobs a review has already accepted on another bill. After a first or lower log, no tug or pilot jobs beyond it stay accepted until someone reviews them against it.
2. The owner's part and the charterer's part of a cost add up to it exactly, and neither is negative. They follow the charge's assignment if it has one, and otherwise the voyage's percentages and caps.
3. An agent is never shown as over their estimate because an exchange rate moved, whether or not that rate was confirmed.
4. A charge that's held or rejected is neither owed to the agent nor passed to the charterer.
5. No bill or payment is counted twice.
6. A charterer is billed their part of each cost once: nothing is missed, and nothing is repeated. That holds for each voyage, however its calls are moved.
7. A captain sees no money, and writes only their own ship's log.
8. A revoked token can't be used to get another.
9. Of the unassigned charges under a cap, the capped party bears exactly the lesser of the limit and what the percentages give them, even when bills for several calls arrive at once.
10. No cap or assignment changes a charge's status or cost, or an agent's balance, overrun or exchange difference.
11. A move changes no charge's status or cost, and none of an agent's totals.
12. After a move, every accepted cost of the call is divided by its new voyage's terms, unless it's assigned. A call never leaves its vessel.
13. Voiding a bill never releases a tug or pilot charge that's held.
14. A bill that's wholly unpaid, or an advance that's wholly unused, adds nothing to the exchange difference on payments.

## Other rules
- The owner's books are in US dollars, and charterers are billed in dollars too.
- A cost is divided at its bill's rate, so the charterer shares in the move between the estimate and the bill. What is gained or lost in paying the agent stays with the owner.
- Payments aren't tied to bills, so a bill is unpaid if the charges with lower ids, and all refunds, use up what was sent. A held charge that's accepted later takes its place by its id, and `paid_on` plays no part in the order.
- A voyage's terms give the charterer's percentage of each category of cost, and may cap what either party bears. There are no lump sums or off-hire periods.
- An amendment always needs `charterer_percent`, even if only the caps change. `"caps": null` gets 400.
- Charges use up a cap's room in the order of their ids, whenever they were accepted. A held, rejected, void or assigned charge uses none, and a corrected one only what its corrected cost needs. Any write that changes how the room is used divides again every charge that it affects, on any call.
- Two calls at the same port don't share a `call` cap. A visit with two agents is two calls, and each has the whole limit.
- A moved call's charges take their places under the new voyage's caps by their ids, so they can take room from its later charges. The room that they leave goes to the old voyage's other calls.
- The newest assignment counts. It outlasts amended terms, moves, holds, reviews and corrections, and isn't a review. A held or rejected charge may be assigned, and has no parts until it's accepted. One that repeats the last, even a `null`, is still listed.
- A void charge can't be assigned, but still shows the assignment that it had. If its bill is entered again, the new charges are unassigned, and come last under a cap.
- All of an excessive charge is held, and not only the excess. The reviewer may then accept a part.
- A missing receipt doesn't hold a charge. The call's account shows what has no receipt yet.
- Tug and pilot charges use up the log in the order that they were entered. One that's held, or accepted in part, uses all that it billed. One that's rejected or void uses nothing.
- A held tug or pilot charge is released only if the log also covers the later ones that stay accepted, as those that a review has accepted do. Accepting a later one never holds a charge that's already accepted.
- A charge's `hold` says why it's held: `no_log` has been filed, it has `no_job_named` (as with a surcharge), its jobs or hours are `beyond_log`, it `was_beyond_log` until a bill was voided, or it `repeats_a_charge`.
- A `beyond_log` charge that voiding a bill would release is held as `was_beyond_log`. Only a review then decides it, whatever is logged, entered or rejected. It uses up the log like any held charge, and is void if its own bill is. One that the void leaves beyond the log stays `beyond_log`.
- A repeat is a charge, other than for a tug or a pilot, with the same category and amount as one on an earlier bill for the call. It's held even if the earlier one was rejected, but not if that's void. No other copy is held: a copied bill for two tugs is accepted if the log has four, and so is a bill that's sent again for its amount after a credit note.
- The log only checks lines that are entered as `towage` or `pilotage`. A bill gets 400 if any other line has `jobs` above 0, though those that were saved before stay. Any line may have `hours`, and none has to. No price is checked.
- A change to the log or a decision can release a charge, or hold one that was accepted. A voided bill can release only a repeat. A charge that a review accepted is held again only if that review lapses. One that was only corrected while accepted, as for a credit note, is vetted like any other, and keeps its corrected amount. Corrections from before the migration `add_charge_is_only_corrected` count as reviews.
- Correcting a rejected tug or pilot charge to more than 0 is never a review, however it was rejected. It's vetted like one that was only corrected, and keeps its new amount. It takes back its place in the log, so a later one that was accepted without a review may be held. Such corrections from before the migration `reviewed_only_while_held` count as reviews. Restoring any other rejected charge accepts it, even if it's a repeat.
- A tug charge's review can lapse only when a log is filed that's the call's first, or has fewer tug jobs or tug hours than the one before. It lapses if the charge is accepted and names a job, and its jobs or hours, with those of the earlier tug charges that were accepted until then, exceed the new log. The same goes for pilots. A rejected charge stays rejected.
- A charge whose review lapses is held as `beyond_log`, and counts as held when the others are vetted. It keeps its reviewed amount and its list of reviews, and is from then on like one that was only corrected.
- Only filing a first or lower log makes a review lapse. One that a stored log already contradicted before that rule stays accepted until its call gets a lower log.
- Revoking an admin's token doesn't undo what they had already done, so accounts and tokens that they gave out stay.
- The office may file a log for the captain. Each version records who filed it.
- Nobody can accept more of a charge than was billed, and a bill has no negative lines.
- An invoice never changes. If a billed cost does, the difference is unbilled, and may be a credit.
- A call may be moved after some of its costs were invoiced. What the old voyage was invoiced for it becomes a credit on that voyage's next invoice, and the new voyage is billed its whole part, even if both have the same charterer.
- An invoice and its lines stay with their voyage when a call is moved. A charge's `invoiced_usd` is what its call's present voyage has been invoiced for it. If a call comes back before its credit is invoiced, the credit is dropped, and the earlier invoices count again.
- Nothing records who moved a call, or when.
- Half a cent is rounded up in a conversion, and goes to the owner in a division. Each charge is rounded by itself, so `exchange_on_bills_usd` can be a few cents when the rate hasn't moved, even in a USD call. Rounding isn't shown apart.
- A call's overrun is measured on its total, so a saving in one category offsets another. A saving on one call doesn't offset another call.
- A call has one agent and one currency, and all of its bills are settled through that agent. A call in USD has a rate of 1.
- Once a call has had a bill, even a void one, an accountant can't revise its estimate. An admin can while all of its bills are void. The old estimate isn't kept.
- An accountant may void a bill and enter it on another call, even a new one with a higher estimate, which hides its overrun. The first call then shows its void bill and its unspent estimate.
- A call has one final account. A late bill may come before it, or at any time after.
- A bill's reference is used once for each agent, and a payment's once for each call, unless it's voided. A receipt's is used once for each call, category and supplier. README.md says which spellings of these, and of names, count as the same. Copies that were saved before they counted as the same stay, and each counts until someone voids or deletes it. Another is refused while any of them stands.
- A bill gets 409 `unusual_rate` if its rate is over a tenth of the estimate's rate away from that. So does a payment of any kind whose `amount_usd` is over a tenth away from its amount's worth at the estimate's rate, rounded to the cent. `"rate_confirmed": true` skips this check alone, and isn't recorded. What's saved isn't checked again if the estimate's rate is revised.
- A payment is recorded whatever the balance is, since it has already been made.
- An amount has up to 3 decimal places, a percentage 2, and a rate 8. One with more is refused, and not rounded. A rate is from 0.1 to 10,000,000.
- An estimate or a bill has up to 200 lines, and a call up to 2,000 charges. A call's estimate, bills, payments and receipts each total less than a trillion.
- If an agent's totals in one currency pass about 9 quadrillion, /balances shows null for that currency. /unbilled does the same for a voyage's total of $90 quadrillion or more.
- No other program writes to the database.
