# Reviews

## 2027-01-08, after deposits (5dbf9c7)

One small bug. I found no way to overdraw a house, count a repair twice, lose a saved entry or see someone else's house.

### The bug: rent can't be recorded for most of the months that the rules allow

- **Input.** On March 1, 2027, the tenant of a $2,000 house pays for April to September in advance. A manager opens "Record rent" to enter July's $2,000.
- **Right answer.** It's saved as July's rent. NOTES.md says that rent can be for a month up to ten calendar years back, or up to the end of next year.
- **What happened.** "Rent for" offers only March 2026 to June 2027, so July can't be chosen. Nor can arrears for February 2026 or earlier. Called directly, the server accepts January 2017 and December 2028.
- **What follows.** I put $6,000 under June, the last month offered, and confirmed it. In July the manager's first screen showed $2,000 of rent due, and the owner read "$2,000.00 of July's rent hasn't come in". The button "Record $2,000.00" then saved July's rent again with no question, which took what she could draw from $7,500 to $9,500.

### For the owner to decide

These follow the rules as they're written, but could hurt someone. The figures are for the ticket's house: $1,840 in hand, a $1,000 roof approved, and $340 to draw.

1. **Should a bill that's exactly the quote less the deposit be asked about?** A contractor's last invoice often shows just the balance. After a $400 deposit, a bill of $600 is saved with no question, as "$400.00 under the quote". The owner can then draw $740, and the book has $400 more than the bank. The form's sentence about the whole job is the only guard.
2. **Should a refunded deposit stay in the statement?** A $400 deposit that's paid on December 20, 2026 and refunded in March leaves both years. The statement for 2026, which the owner may have used for taxes, no longer matches the bank, and 2027's has no refund. If that was the year's only entry, a statement that's open on it shows zeros under a blank "Year".
3. **Is one deposit at a time enough?** A second payment to the roofer is refused. Leaving it out overstates the money in hand, and merging the two gives them one date. NOTES.md's three open questions are still open too, and each of those cases is refused as it says.
4. **Should "Transfer made" be possible to undo?** A double click is ignored, but the next owner's button moves under the pointer, so a separate click 0.7 s later marked their transfer too. No screen then shows that they're unpaid. Every manager also sees the same transfer until it's marked, so two could each make it at the bank.
5. **Should a bill far over its quote be asked about?** A bill of $1,000,000 for the $1,000 roof is saved with no question.
6. **Should a near repeat be asked about?** Half a month's rent entered as "Check 7" and as "Check #7" counts twice, since the month isn't over its rent. So does one $300 tax bill paid to "Lake County" and to "Lake Co.".
7. **How is a disabled owner paid what's left?** Only they can request a payout, so it stays in the book until they can sign in again.

### What I tried

- **The built server.** A visitor and another owner against a house's queries, its approval and its payouts. Invitations to addresses that are taken or outrank the sender. Sixteen deposits, requests and sendings at once. 2,500 random steps of rent and repairs, against sums of my own. A kill during writes, which lost no entry that had been answered. A data file cut short, on which it refuses to start. A mail relay that refuses one owner, which held up nobody else's mail. 2,000 repairs of the longest texts in one house, where the calls that I timed took under 0.3 s.
- **The page, in scenes and in Chromium.** Odd amounts, other languages and another time zone. Forms that went out of date, an approval made offline, and a bill whose reply was lost. Double clicks, and a row that moved just before a click. Going back to another house with a form open, and a manager demoted with a house open. A statement of 130 lines, and the longest texts on a phone.
- **The proofs.** In a copy, I made four slips at once: a wrong running balance in the statement, each transfer listed twice and with the wrong person's email address, payouts on hold left off the list, and a month's whole rent always due. `stet prove` still passed, and tests failed. README.md now says that those are only tested.
