# Notes

## Open questions
SPEC.md is silent on each of these. This is what the service does until the owner says otherwise.

- **Which currency are the owner's books in?** US dollars, as is usual in shipping. Charterers are billed in dollars too.
- **Who bears an exchange difference?** A cost is divided at its bill's rate, so the charterer shares in the move between the estimate and the bill. What is gained or lost in paying the agent stays with the owner.
- **What can a voyage's terms say?** The charterer's percentage of each category of cost. There are no caps, lump sums or off-hire periods.
- **Is all of an excessive charge held, or only the excess?** All of it. The reviewer may then accept a part.
- **Should a stray bill that repeats a charge be held too?** Yes, though SPEC.md only asks to hold tugs and pilots. Otherwise a copy of a bill would be paid and passed on.
- **Does a missing receipt hold a charge?** No. The call's account shows what has no receipt yet.

## What must always hold
1. No tug or pilot charge beyond the captain's log is accepted, unless an accountant has reviewed it.
2. The owner's part and the charterer's part of a cost add up to it exactly, and follow the voyage's terms.
3. An agent is never shown as over their estimate because an exchange rate moved.
4. A charge that's held or rejected is neither owed to the agent nor passed to the charterer.
5. No bill or payment is counted twice.
6. A charterer is billed their part of each cost once: nothing is missed, and nothing is repeated.
7. A captain sees no money, and writes only their own ship's log.
