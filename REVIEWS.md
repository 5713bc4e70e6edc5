# Reviews

## 2027-01-08, after deposits (5dbf9c7)

One small bug. I found no way to overdraw a house, count a repair twice, lose a saved entry or see someone else's house.

### The bug: rent can't be recorded for most of the months that the rules allow

- **Input.** On March 1, 2027, the tenant of a $2,000 house pays for April to September in advance. A manager opens "Record rent" to enter July's $2,000.
- **Right answer.** It's saved as July's rent. NOTES.md says that rent can be for a month up to ten calendar years back, or up to the end of next year.
- **What happened.** "Rent for" offers only March 2026 to June 2027, so July can't be chosen. Nor can arrears for February 2026 or earlier. Called directly, the server accepts January 2017 and December 2028.
- **What follows.** I put $6,000 under June, the last month offered, and confirmed it. In July the manager's first screen showed $2,000 of rent due, and the owner read "$2,000.00 of July's rent hasn't come in". The button "Record $2,000.00" then saved July's rent again with no question, which took what she could draw from $7,500 to $9,500.

### For the owner to decide

These follow the rules as they're written, but could hurt someone. The figures are for the ticket's house: $1,840 in hand, a $1,000 roof approved, and $340 to draw.

1. **Should a bill that's exactly the quote less the deposit be asked about?** A contractor's last invoice often shows just the balance. After a $400 deposit, a bill of $600 is saved with no question, as "$400.00 under the quote". The owner can then draw $740, and the book has $400 more than the bank. The form's sentence about the whole job is the only guard.
2. **Should a refunded deposit stay in the statement?** A $400 deposit that's paid on December 20, 2026 and refunded in March leaves both years. The statement for 2026, which the owner may have used for taxes, no longer matches the bank, and 2027's has no refund. If that was the year's only entry, a statement that's open on it shows zeros under a blank "Year".
3. **Is one deposit at a time enough?** A second payment to the roofer is refused. Leaving it out overstates the money in hand, and merging the two gives them one date. NOTES.md's three open questions are still open too, and each of those cases is refused as it says.
4. **Should "Transfer made" be possible to undo?** A double click is ignored, but the next owner's button moves under the pointer, so a separate click 0.7 s later marked their transfer too. No screen then shows that they're unpaid. Every manager also sees the same transfer until it's marked, so two could each make it at the bank.
5. **Should a bill far over its quote be asked about?** A bill of $1,000,000 for the $1,000 roof is saved with no question.
6. **Should a near repeat be asked about?** Half a month's rent entered as "Check 7" and as "Check #7" counts twice, since the month isn't over its rent. So does one $300 tax bill paid to "Lake County" and to "Lake Co.".
7. **How is a disabled owner paid what's left?** Only they can request a payout, so it stays in the book until they can sign in again.

### What I tried

- **The built server.** A visitor and another owner against a house's queries, its approval and its payouts. Invitations to addresses that are taken or outrank the sender. Sixteen deposits, requests and sendings at once. 2,500 random steps of rent and repairs, against sums of my own. A kill during writes, which lost no entry that had been answered. A data file cut short, on which it refuses to start. A mail relay that refuses one owner, which held up nobody else's mail. 2,000 repairs of the longest texts in one house, where the calls that I timed took under 0.3 s.
- **The page, in scenes and in Chromium.** Odd amounts, other languages and another time zone. Forms that went out of date, an approval made offline, and a bill whose reply was lost. Double clicks, and a row that moved just before a click. Going back to another house with a form open, and a manager demoted with a house open. A statement of 130 lines, and the longest texts on a phone.
- **The proofs.** In a copy, I made four slips at once: a wrong running balance in the statement, each transfer listed twice and with the wrong person's email address, payouts on hold left off the list, and a month's whole rent always due. `stet prove` still passed, and tests failed. README.md now says that those are only tested.

## 2027-01-08, a second look (8c6533e)

Three bugs, of which the first can count a check twice. I looked where the review above didn't, and its bug is still there. The figures are for a house with $2,000 of rent, a $500 reserve and a fee of 8%.

### Bug 1: after signing in again, an open form isn't stopped by someone else's change

- **Input.** Meg opens "Record rent" and types $1,000, with the note "Check 55". Her session ends, as each does after 30 days, or when she changes her password on another device. Another manager records the same $1,000 with no note. Meg signs in at "Your session has ended", gets her form back, and presses Record.
- **Right answer.** Her first press is stopped. NOTES.md says so for any receipt that someone else records while the form is open, and it is stopped if her session doesn't end. The house has $1,000 of rent, and $420 to draw.
- **What happened.** It was saved with no question. The house has $2,000 of rent, so $1,340 can be drawn, though only $920 is really in hand. I saw this in Chromium after a change of password, and in a scene after the 30 days.
- **Approving and billing do the same.** Ann opens a $1,000 quote that "leaves no shortfall", and a $1,200 cost is recorded while she's signed out. Once she has signed in, the dialog says "$860.00 short", but her first press approves it, which she can't take back. Meg's open form for a $1,000 bill likewise replaced the $1,300 bill that another manager had just entered. Both presses are stopped if the session doesn't end.

### Bug 2: an owner's name can scramble the email address that says whom to pay

- **Input.** Under Account, Ann changes her name to `Bob Ray (bob@example.com), since Jan 8` followed by U+202E, an invisible character that reverses text. She requests $300, and a manager presses Send.
- **Right answer.** The manager can read `ann@example.com`. NOTES.md lets anyone take any name, and relies on the address beside it.
- **What happened.** The title reads "Send $300.00 to Bob Ray (bob@example.com), since Jan 8(moc.elpmaxe@nna)". The only address that can be read is the one that she made up.

### Bug 3: a name in Hebrew or Arabic jumbles the words after it

- **Input.** An owner is named שרה לוי or محمد حسن. Open their house.
- **Right answer.** The heading reads "Owned by NAME · $2,000.00 a month".
- **What happened.** It reads "Owned by $2,000.00 · NAME a month", with "2,000.00$" for the Arabic name. A contractor with a Hebrew name, and the details "3 rows of tiles", shows as "3 · NAME rows of tiles".

### For the owner to decide

These follow the rules as they're written, but could hurt someone.

1. **Should rent be asked about if another book has the same address?** After a sale, the seller's book still offers "Record $2,000.00" until its rent is set to 0, and the form names no owner. I saved one check in both books with no question, and each owner could draw $1,340.
2. **Should a transfer be flagged if its rent bounces first?** I marked $728 as sent, and then voided the rent. "Transfers to make" still listed all of it with no warning, with −$728 in hand. It can't be canceled.
3. **How is an invitation to a mistyped address put right?** Once that owner has a house, the invitation can't be deleted, and neither its address nor the house's owner can be changed. Whoever got the mail signed in and requested $1,340. A manager can disable them and cancel that, but the house can then never be removed.
4. **Should correcting old rent change its fee?** I voided December's rent and entered it again to mend its note, after the rate had gone to 10%. December's fee went from $160 to $200, with no question.
5. **Should unpaid rent show once its month is over?** With November and January recorded and December missed, the manager's list says "Paid".
6. **Should a statement's download say what was brought forward?** For a year with no entries and $1,800 in hand, it has only its headings. Printing a statement of 104 lines gives just the page of 100 that's showing.

### What I tried

- **Accounts and mail, on the built server.** Odd email addresses and names. Links and sessions after an account is disabled and enabled. Two admins demoting each other at once, 200 times, which always left one. Mail that waited through a relay's outage and a restart, and then arrived.
- **Running it.** A second server on the same data, and a misspelled TZ, on both of which it refuses to start. A file that could grow no more, which lost no entry that had been answered. 1,500 houses with five years of rent each, where the first screen's query took 0.05 s. I didn't try `stet release`, Docker or a backup.
- **The page, in Chromium.** Signing in again as someone else, and Back after signing out. Markup in a name, and formulas in the download. Sorting, searching and paging, and a form open in a row that moves. Two managers editing one house, and a house removed while its owner looked at it. A held Enter, and double taps on a phone, where Approve can open under "Review quote" and "Mark as sent" under Send. A second tap after 0.4 s is dropped, and one after 0.6 s counts. 1,500 random steps.
- **In scenes.** A quote left open over a month's end, lost replies to sending and approving, and a rent form left open through an outage, which is stopped as it should be.
