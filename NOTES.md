# Notes

## Rules that always hold

**Who may do what**
- An owner sees only their own houses. Only they can approve or decline a quote for one, or request a payout from it. They or a manager can cancel a payout that hasn't been sent.
- A manager sees every house, and invites owners. Only a manager can add or change a house, record or void a receipt or a cost, get the list of fees, take a repair's other steps, or mark a payout as sent or its transfer as made. A manager who owns a house is both, for that house.
- Only an admin gives out roles, and nobody joins without an invitation.

**Money**
- A payout is never more than the rent and top-ups left after fees, running costs, bills, earlier payouts, the reserve and approved quotes, even if two requests arrive together. That holds when it's requested, and again when it's sent. An owner can request all that the app says they can draw, in up to ten requests a day for each house.
- A payout that's marked as sent is listed as a transfer to make, until a manager says that it's made. While its house has a shortfall, it has a warning there with that amount, and can still be marked as made.
- A rent receipt's fee is its amount times the house's rate at the moment that it's saved, rounded down to a cent. The fee never changes, and counts exactly as long as the receipt does. A top-up bears none.
- No top-up over the shortfall, and no rent that takes its month above the house's present monthly rent, is saved unless a manager confirmed it. Voided receipts don't count.
- A house's statement lines, over all years, add up to its money in hand.

**Repairs**
- A repair counts as its quote or its bill, never both. It counts as nothing until it's approved, or once it's declined or withdrawn.
- No repair is billed unless its owner approved it. Taking back a bill leaves the repair counting as its quote, and never makes or reads as an approval.
- Nobody approves a repair without being shown what it does to this month's payout, and any shortfall. If those figures have changed since, the approval is refused.
- A repair has one deposit at a time, which is only recorded or taken back while the repair is approved and not billed. It's a part of the quote and then of the bill, so it's never more than either, and is never counted on top. After a deposit, no bill or correction under the quote is saved unless a manager confirmed it.
- Each step of a repair is added to its history, under the name that whoever took it had then.

**The record**
- A house never changes owner, an owner never gets two books for one address, and a call about one house leaves every other as it was.
- No entry is erased from a book, and no step of a history is erased or rewritten. The amount of a receipt, a cost, a quote or a payout never changes, and a payout that was sent stays sent.
- Nothing is recorded twice because a reply was lost, even if the very same entry is typed again.
- Signing in again never lets through a press that someone else's change would have stopped, even if that change has been undone since. If nothing changed, the first press works.
- What someone typed never reverses or reorders anything outside itself, on any screen, whenever it was saved. Anyone can take any name, so wherever a manager is told whom to pay, the owner's real email address can be read beside it.

## Other rules

**Every entry**
- Amounts are US dollars, from $0.01 to $1,000,000, and a reserve or a monthly rent may be 0. A name, an address or a payee has up to 100 characters.
- A receipt, a cost, a deposit or a bill can't be dated in the future, or more than ten calendar years back. An open form keeps the month and the date that it showed.
- A repeat is refused, even if it's confirmed, and capitals and spaces at the ends make no difference. A receipt repeats one that isn't voided and has the same kind, month, amount, date and note. A cost does likewise, with its payee in place of a month. A repair repeats one that's waiting for an answer or a bill, with the same title, contractor and quote. A house repeats its owner's other house at that address.
- A receipt or a cost that's voided stays listed, and no longer counts.
- A house can be removed, with its book, if it has no payouts, and all its other entries are voided, declined or withdrawn. An invitation can't be deleted while that person has a house.

**Rent, fees and costs**
- Rent can be for a month up to ten calendar years back, or up to the end of next year. "Rent for" offers all of those, and starts at the present one.
- If someone else records or voids any of a house's receipts while a form for its rent or a top-up is open, the first press is stopped, in case it's the same payment.
- Before confirming, a manager is told how far a top-up is over the shortfall, or how much rent the month has already. If that changes before they answer, they're asked again.
- A fee rate is from 0% to 50%, with two decimals at most. A new house's form starts at 0%. Houses from before there were fees start there too, and their earlier receipts bear none.
- A fee is listed with its receipt, and is taken even if the house is short. Rent collected, rent due and the question about too much rent are before fees.
- A month's list of fees goes by the day received. It has each house with rent in that month, even at 0%, with its owner, and the totals.
- A running cost needs no approval, and can only be of the four kinds in README.md.

**Repairs**
- An owner may approve a repair that the house can't afford yet, and a bill may be more than its quote. Either can leave a shortfall, which includes refilling the reserve.
- An owner can't take back an approval, since the work may have begun. A manager can withdraw a repair until it's billed, and changes a quote by withdrawing it and proposing it again.
- A bill can be corrected or taken back. Taking it back leaves the repair approved, with any deposit. That's allowed even if it leaves a shortfall, puts a payout on hold, or the same repair has been proposed again since.
- Recording a deposit or taking it back doesn't change what can be drawn, and one that's taken back stays only in the history, with its note. On a repair with a deposit, "Withdraw" says as it opens that it can't be done yet.
- A bill is for the whole job, and may be dated before its deposit. One under the deposit is refused with no question, and says to take back any bill, and then the deposit. Before confirming one under the quote, a manager is told what the whole job would cost, what that leaves to pay, and what to enter if it's only the balance.

**Payouts**
- "This month's payout" is what has been sent in this calendar month, plus all that could be sent now. Rent that hasn't come in isn't counted, and what isn't drawn carries over.
- The forecasts of what could be drawn once this month's rent is in, and of how many months' rent would cover a shortfall, use the rent after its fee at the present rate. A new rate or monthly rent moves only those, so it doesn't stop an approval.
- A request for the same amount as a payout that's waiting, or that was sent less than seven days ago, is asked about.
- A waiting payout that no longer fits is on hold. If two wait and only one fits, either may go first.
- Marking a payout as sent leaves a reminder, until it's dismissed or the tab is closed or reloaded. Every manager's first screen lists the transfers in the order that they were marked as sent, and one that the bank rejects just stays there. "Transfer made" changes no figure, and does nothing the second time. Payouts from before transfers were tracked count as made.

**What's shown**
- A house's sum has a line for fees, and one for running costs, unless that's $0. A deposit counts under "Repair bills" there and in the statement, and "Approved quotes" is what's still held.
- The bar's key says "$600.00 of $1,400.00" for a reserve or repairs that are partly covered, and leaves out any that aren't covered at all.
- A quote opens at its top, however long it is. A step in its history says "(owner)" if it approved or declined, and otherwise "(manager)".
- A statement goes by each entry's own date, so voiding, correcting or taking back an entry changes the statement for that year. It shows rent in full, each fee above $0 on its receipt's date, and each cost with its kind and payee. A bill's line has what was left to pay after any deposit, even if that's $0. It totals the year's fees, even at $0, and each kind of cost that the year has.
- Each line of Hebrew, Arabic or the like reads in the direction of its first letter. Invisible codes that force a direction, such as U+202E, are saved as they were typed, but left out of screens and the statement's download.
- An owner is mailed a link when a manager proposes a repair, records or takes back its deposit or bill, sends or cancels a payout, changes the fee rate or records a cost, and at no other change to their house. Managers find what's waiting on their first screen, and get no mail about it.
