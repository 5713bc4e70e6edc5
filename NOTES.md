# Notes

## Open questions
Each says what the app does today. All but the last allow a harm that no proof rules out, so they need an answer before a release.

- **May a top-up be paid out?** A shortfall is covered by later rent, or by a *top-up* that the owner sends and a manager records. It counts as rent does, though SPEC.md limits a payout to "the rent left". So an owner who tops up $3,000 for a repair that's then withdrawn can draw $3,000 from a house that has had no rent. The alternative is to leave top-ups out of the limit, and refund them as an entry of their own.
- **What if a top-up arrives after rent has covered the shortfall?** It's refused, so the manager has money that's in no book, and has to return it. The alternative is to accept it, and let it be drawn.
- **Is money counted for each house, or for each owner?** For each house. An owner can draw $1,500 from one while the manager is $9,000 out of pocket on another. The alternative is to hold back each shortfall from the owner's other houses.
- **Can a bill that's entered on the wrong repair be taken back?** No, only its amount and date can change. A $50 bill on a $1,400 roof frees $1,350 to draw, until a manager corrects it to $1,400 as a stand-in. The alternative is a step from billed back to approved.
- **Should the app track the transfer itself?** It doesn't. The owner is told that a payout is sent once it's marked, which can't be taken back, and the manager makes the transfer afterward. If that fails, or the manager's reply is lost or their tab is closed, no screen lists it as owed. The alternative is a further step, in which the manager confirms the transfer or reports that it failed.
- **What if the money goes between a request and the transfer,** as when a check bounces or a repair is approved? A payout that no longer fits is put on hold. Only sent payouts count as earlier ones here, so if $900 and then $600 were requested, and $1,000 is left, either may be sent. The alternative is to send the oldest first.
- **Does the book have to show who did what?** It only partly does. Anyone can take any name, so an owner can approve a repair as "Admin", or have a manager told to send her payout to another owner's name. Receipts and payouts name no manager, and one who owns a house can record its rent and pay themselves. The alternative is that only managers set names, each entry keeps its author's account, and a manager's own house needs another manager.
- **Is a payment that's typed a little differently a new one?** Yes, so "Check 7" and "Check #7" both count, as does one that's entered again with the next day's date. The same goes for a repair or an address. The alternative is to ask the manager, as when a month's rent would be more than is due.
- **What happens when a house is sold, or its owner loses their mailbox?** Neither a house's owner nor an email address can change. A manager adds the house again for the new account. The old book stays listed, and only the old account can request what's in it. The alternative is to let a manager close a book, with a last payout.
- **Is there a management fee?** The brief names none, so none is taken.

## Rules that always hold
Who may do what:
- An **owner** sees only their own houses. Only they can approve or decline a quote for one, or request a payout from it.
- A **manager** sees every house. Only a manager can add or change a house, set its reserve, record or void money that came in, propose or withdraw a repair, enter a bill, or mark a payout as sent. Managers invite owners.
- An **admin** is a manager who also gives out roles.
- A manager who owns a house is both, for that house.
- The owner or a manager can cancel a payout that hasn't been sent.

The money:
- A payout is never more than the rent (and top-ups) left after bills, earlier payouts, the reserve and approved quotes, even if two requests arrive together. That holds when it's requested, and again when it's sent.
- An owner can request all that the app says they can draw, in up to ten requests a day for each house.
- A top-up is never more than the shortfall, so it never makes money to draw by itself.
- A repair counts as its quote or its bill, never both. It counts as nothing until it's approved, or once it's declined or withdrawn.
- No repair is billed unless its owner approved it.
- Nobody approves a repair without being shown what it does to this month's payout, and any shortfall. If those figures have changed since, the approval is refused.
- Each step of a repair is added to its history, under the name that whoever took it had then. No step is ever erased or rewritten.
- Nothing is recorded twice because a reply was lost, even if the very same entry is typed again.
- An owner never gets two books for one address.
- A call about one house leaves every other house as it was.
- A house never changes owner, no entry is erased from its book, and the amount of a receipt, a quote or a payout never changes. A payout that was sent stays sent.

## Other rules
- Amounts are US dollars, from $0.01 to $1,000,000. A reserve or a monthly rent may be 0.
- "This month's payout" is what has been sent in this calendar month, plus all that could be sent now. Rent that hasn't come in isn't counted. What isn't drawn carries over.
- An owner may approve a repair that the house can't afford yet, and a bill may be more than its quote. Either can leave a shortfall, which includes refilling the reserve.
- To change a quote, a manager withdraws the repair and proposes it again. An owner can't take back an approval, since the work may have begun, but a manager can withdraw the repair until it's billed. After that, the bill can be corrected, but not removed.
- A receipt that was a mistake, or that bounced, is voided. It stays listed, and no longer counts.
- A receipt or a bill can't be dated in the future, or more than ten calendar years back. Rent can be for a month as far back as that, or up to the end of next year.
- If someone else records or voids any of a house's receipts while a manager's form for its rent or a top-up is open, their first press is stopped, in case it's the same payment.
- A receipt is refused if one that isn't voided has the same kind, month, amount, date and note. So a second, equal payment on one day needs a note of its own.
- A repair is refused if one with the same title, contractor and quote is waiting for an answer or a bill. So is a house whose owner has another at that address. In these, and in a receipt's note, capitals and spaces at the ends make no difference.
- If an owner requests the same amount as a payout that's waiting, or that was sent less than seven days ago, they're told so, and asked whether they want another.
- A house that was added by mistake can be removed, with its book, if it has no payouts, and all its other entries are voided, declined or withdrawn. An invitation can't be deleted while that person has a house.
- Days and months go by the server's time zone.
- The app moves no money. A manager marks a payout as sent, and makes the transfer at their bank. A reminder stays until they dismiss it, or close or reload the tab.
- A statement goes by each entry's own date, so voiding a receipt or correcting a bill changes the statement for that entry's year.
- An owner is mailed a link when a manager proposes or bills a repair, or sends or cancels a payout. Managers get no mail, and find what's waiting on their first screen.
