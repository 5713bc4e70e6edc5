# Notes

## Open questions
There are none.

## Rules that always hold
Who may do what:
- An **owner** sees only their own houses, and only those houses' rates, fees and costs. Only they can approve or decline a quote for one, or request a payout from it.
- A **manager** sees every house. Only a manager can add or change a house, set its reserve or its fee rate, record or void money that came in or a running cost, get the list of fees, propose or withdraw a repair, record or take back a deposit, enter or take back a bill, or mark a payout as sent or its transfer as made. Managers invite owners.
- An **admin** is a manager who also gives out roles.
- A manager who owns a house is both, for that house, and may keep its book.
- The owner or a manager can cancel a payout that hasn't been sent.

The money:
- A payout is never more than the rent (and top-ups) left after fees, running costs, bills, earlier payouts, the reserve and approved quotes, even if two requests arrive together. That holds when it's requested, and again when it's sent.
- A rent receipt's fee is its amount times the house's rate at the moment that it's saved, rounded down to a cent. The fee never changes, and counts exactly as long as the receipt does. A top-up bears none.
- An owner can request all that the app says they can draw, in up to ten requests a day for each house.
- No top-up over the shortfall, and no rent that takes its month above the house's present monthly rent, is saved unless a manager confirmed it. Voided receipts don't count.
- A payout that's marked as sent is listed as a transfer to make, until a manager says that it's made. While its house has a shortfall, it has a warning there with that amount, and can still be marked as made.
- A repair counts as its quote or its bill, never both. It counts as nothing until it's approved, or once it's declined or withdrawn.
- A deposit is a part of its repair's quote, and then of its bill, so it's never more than either, and is never counted on top. It comes off the money in hand, and the rest of the quote stays held.
- On a repair with a deposit, no bill or correction under the quote is saved unless a manager confirmed it.
- A repair has one deposit at a time, which is only recorded or taken back while the repair is approved and not billed.
- A house's statement lines, over all years, add up to its money in hand.
- No repair is billed unless its owner approved it.
- Taking back a bill leaves the repair counting as just its quote, and never lets a manager approve a repair that its owner didn't. It never reads as an approval.
- Nobody approves a repair without being shown what it does to this month's payout, and any shortfall. If those figures have changed since, the approval is refused.
- Each step of a repair is added to its history, under the name that whoever took it had then. No step is ever erased or rewritten.
- Signing in again never lets through a press that someone else's change would have stopped, even if that change has been undone since. If nothing changed, the first press works.
- Nothing is recorded twice because a reply was lost, even if the very same entry is typed again.
- What someone typed never reverses or reorders anything outside itself, on any screen, whenever it was saved. So wherever a manager is told whom to pay, the owner's real email address can be read.
- An owner never gets two books for one address.
- A call about one house leaves every other house as it was.
- A house never changes owner, no entry is erased from its book, and the amount of a receipt, a cost, a quote or a payout never changes. A payout that was sent stays sent.

## Other rules
- Amounts are US dollars, from $0.01 to $1,000,000. A reserve or a monthly rent may be 0.
- "This month's payout" is what has been sent in this calendar month, plus all that could be sent now. Rent that hasn't come in isn't counted. What isn't drawn carries over.
- A house's fee rate is from 0% to 50%, with two decimals at most. The form for a new house starts at 0%. Houses from before there were fees start at 0% too, and their earlier receipts bear none.
- A fee is listed with its receipt, and is taken even if the house is short. Rent that's entered late, or voided and entered again, bears the rate of the day that it's entered.
- Rent collected, rent due and the question about too much rent go by what the tenant paid. The money in hand, and every figure that follows from it, is after fees and costs. Each of those has a line in the house's sum, unless it's $0.
- The two forecasts use the rent after its fee, at the present rate. They are what could be drawn once this month's rent is in, and how many months' rent would cover a shortfall. A change to the rate or the monthly rent moves only those, so it doesn't stop an approval.
- The list of fees for a month has each house with rent received in it, even at 0%, with its owner, that rent and its fees, and the totals. It goes by the day received and leaves out voided receipts, so a past month's list changes if its rent is voided or entered late.
- A running cost is something that the office has paid for a house: property tax, insurance, utilities or association dues, and nothing else. It needs no approval, and is accepted even if it leaves a shortfall or puts a payout on hold. Its payee has up to 100 characters.
- A cost is never edited. One that's voided stays listed, and no longer counts. A cost is refused if one that isn't voided has the same kind, payee, amount, date and note, whatever their capitals or the spaces at their ends.
- The bar's key says "$600.00 of $1,400.00" for a reserve or repairs that are partly covered. One that isn't covered at all has no part in the bar or its key.
- A top-up is the owner's money, so it counts toward "the rent left", and may be paid out.
- Money is counted for each house, so one's shortfall holds back nothing in another.
- A waiting payout that no longer fits is on hold. If two wait and only one fits, either may go first.
- An owner may approve a repair that the house can't afford yet, and a bill may be more than its quote. Either can leave a shortfall, which includes refilling the reserve.
- To change a quote, a manager withdraws the repair and proposes it again. An owner can't take back an approval, since the work may have begun, but a manager can withdraw the repair until it's billed, unless it has a deposit. After that, the bill can be corrected or taken back.
- A repair whose bill is taken back is approved again, with any deposit that it had, and can be billed or withdrawn as before. That's allowed even if it leaves a shortfall, puts a payout on hold, or the same repair has been proposed again since.
- A deposit over the quote, a bill under the deposit, and withdrawing a repair that has a deposit are each refused. "Withdraw" says so as it opens. A bill under the deposit is refused with no question, and says what to take back first: any bill, and then the deposit.
- A deposit is accepted even if the house is short. Neither recording one nor taking it back changes what can be drawn. One that's taken back stays only in the repair's history, which also has its note.
- A bill is for the whole job, including any deposit. It may be dated before the deposit. Before confirming one that's under the quote, a manager is told what the whole job would cost, what that leaves to pay, and what to enter if it's only the balance.
- A receipt that was a mistake, or that bounced, is voided. It stays listed, and no longer counts.
- A receipt, a cost, a deposit or a bill can't be dated in the future, or more than ten calendar years back. Rent can be for a month as far back as that, or up to the end of next year. "Rent for" offers all of those, and starts at the present one.
- If someone else records or voids any of a house's receipts while a manager's form for its rent or a top-up is open, their first press is stopped, in case it's the same payment.
- A receipt is refused if one that isn't voided has the same kind, month, amount, date and note. So a second, equal payment on one day needs a note of its own. Confirming doesn't get past this.
- Before confirming, a manager is told how far a top-up is over the shortfall, or how much rent the month has already. If that changes before they answer, they're asked again.
- Receipts, costs and payouts name no manager.
- A repair is refused if one with the same title, contractor and quote is waiting for an answer or a bill. So is a house whose owner has another at that address. In these, and in a receipt's note, capitals and spaces at the ends make no difference. A repair or an address that differs in any other way is a new one.
- If an owner requests the same amount as a payout that's waiting, or that was sent less than seven days ago, they're told so, and asked whether they want another.
- A house that was added by mistake can be removed, with its book, if it has no payouts, and all its other entries are voided, declined or withdrawn. An invitation can't be deleted while that person has a house.
- A sold house is added again for its buyer, and only the seller can draw from the old book.
- Days and months go by the server's time zone. An open form keeps the month and the date that it showed.
- A quote opens at its top, however long it is.
- The app moves no money. A manager marks a payout as sent, and makes the transfer at their bank. A reminder stays until they dismiss it, or close or reload the tab.
- "Transfers to make" is on every manager's first screen while there are any, in the order that they were marked as sent. "Transfer made" changes no figure or statement, sends no mail, does nothing the second time, and can't be undone. A transfer that the bank rejects just stays listed. Payouts that were sent before transfers were tracked count as made.
- Anyone can take any name. So wherever a manager is told whom to pay, the owner's email address is beside their name. A step in a repair's history says "(owner)" if it approved or declined, and otherwise "(manager)".
- Hebrew, Arabic and the like are accepted, and each line of them reads in the direction of its first letter. Invisible codes that force a direction, such as U+202E, are saved as they were typed, but left out of what's shown and of the statement's download.
- A statement and its download show rent in full. Each fee above $0 has a line on its receipt's date, and each cost has one with its kind and payee. The statement totals the year's fees, even at $0, and each kind of cost that the year has.
- A deposit has a line in the statement on the day that it was paid, and the bill's line has what was left to pay, even if that's $0. Both count as "Repair bills", there and in the house's sum, where "Approved quotes" is what's still held.
- A statement goes by each entry's own date, so voiding a receipt or a cost, taking back a deposit, or correcting or taking back a bill, changes the statement for that entry's year.
- An owner is mailed a link when a manager proposes or bills a repair, takes back a bill, records or takes back a deposit, sends or cancels a payout, changes the fee rate or records a cost. Adding a house or voiding an entry sends no mail. Managers get no mail, and find what's waiting on their first screen.
