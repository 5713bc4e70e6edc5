# What the Owner Can Draw

A property manager's portal. Managers record each house's rent and running costs, and propose repairs. Its owner sees what a quote would do to this month's payout, approves or declines it, and draws what's left:

    rent and top-ups − fees − running costs − bills − earlier payouts − the reserve − approved quotes

A top-up is money that the owner sends, usually to cover a shortfall. The fee is the office's share of each rent receipt, at a rate that's set for each house, and managers find each month's under Fees. Running costs are the property tax, insurance, utilities and association dues that the office has paid. A deposit is the part of an approved quote that a contractor has been paid before the bill, so it counts with the bills, and just the rest of the quote is held. Owners get a mail when something happens, and a statement for each year. The app keeps the books, and moves no money, so a payout that's marked as sent stays under "Transfers to make" until a manager has made it at the bank. NOTES.md has the rules.

## Limits

- Money is counted for each house, so one's shortfall holds back nothing in another.
- A sold house is added again for its buyer, and only the seller can draw from the old book.
- A repair has one deposit at a time, which can't be more than its quote or its bill. It has to be taken back before the repair is withdrawn.
- The app doesn't track which fees the office has paid itself. A past month's list changes if its rent is voided or entered late.

## Starting it

    ADMIN_EMAIL=you@example.com ADMIN_PASSWORD=a-long-password stet run --watch

Sign in at http://127.0.0.1:8081. Invite an owner under People, add their house, and record its rent. To see the owner's side, open their invitation's link, which `stet run` prints, in a private window. That command and `stet test` need Node 22.15 or later, and the tests of layout and of choosing a month need Chromium.

People join only by invitation. Admins give out roles, and any admin can demote or disable the others.

## What's proved

**For every mutation, including any that's added later.** These rules are in src/state.stet, and are also checked on each change as it runs.
- A payout is never more than what the sum above leaves, both when it's requested and when it's sent. Other payouts that are waiting count against a request, but not against sending.
- A top-up that's over the shortfall, or rent that takes its month above the monthly rent, is only saved if it's marked as confirmed. This rule and the one above are proved against sums that go straight to the entries, and share no code with the app's totals.
- New rent bears a fee of its amount times the house's rate at that moment, rounded down to a cent. A top-up bears none.
- A payout that's marked as sent gets a transfer to make, and no other does.
- A repair is only billed after it was approved. Only a billed repair can go back to approved, and its history has that as a bill taken back, and not as an approval.
- A deposit is only recorded or taken back while its repair is approved and not billed, and one never replaces another.
- Each move of a repair, including recording or taking back a deposit, adds one step to its history, with that move and the caller's name. No earlier step changes. That a step gets the right date and note is only tested.
- Only a house's owner approves or declines its quotes, or requests its payouts.
- Only a manager changes its terms, including its fee rate, records or voids a receipt or a cost, proposes, withdraws or bills a repair, takes back a bill, records or takes back a deposit, sends a payout or says that its transfer is made.
- A house never changes owner, the amount of a quote or a payout never changes, and a sent payout stays sent. Nothing about a receipt, its fee or a cost ever changes, except that it can be voided. No entry is erased, unless its whole house is removed.
- No change touches two houses.

**For today's exports.** A new one has to be added to these proofs by hand.
- No reply to an owner about houses depends on someone else's house, or on whether it exists. That covers the first screen, a house's six queries, and requesting, canceling, approving and declining, with their refusals and the rows that they save (src/privacy.stet). It says nothing of mail, of how long a reply takes, or of what a house's id shows about when it was added.
- A call changes no house but the one that it names, a rate changes only when its house is edited, and a transfer stays due through every call but "Transfer made" for that very payout (src/house_calls.stet).
- A call that succeeds saves the terms, the amount, the cost, the deposit, the bill or the answer that it was given, in the house or the entry that it names (src/promises.stet, as are the next eleven).
- A request is accepted exactly when it's the owner's, is within what's free to draw, is among the first ten that day, and either matches no payout that's waiting or was sent in the last week, or is confirmed as another. That the page asks before it confirms is only tested.
- Rent or a top-up that's more than is due is refused unless the call brings a confirmation. That this has to be the warning with today's figures, that the page shows it first, and that a confirmed one is accepted, are only tested.
- Recording rent leaves just the totals that a forecast for that amount gives. That the page gives the forecast the rent that's due and the present rate, and its count of months, are only tested.
- A manager's cost for a house is accepted exactly when its date is allowed and it repeats none that still counts, whatever money the house has.
- A manager's deposit is accepted exactly when its repair is approved, has no bill or deposit, and hasn't moved since their screen showed it, its date is allowed, and it's within the quote. They can take back any deposit on a repair that isn't billed, unless their screen is behind. Each moves the money in hand by the deposit's amount, and leaves what's free to draw as it was. Withdrawing a repair never changes the money in hand.
- A house's statement for a year that no entry comes after ends at its money in hand.
- The query for a month's fees has each house with rent received in that month once, and no other, with that rent and its fees, and without voided receipts. Its addresses, owners and totals, and that an owner is refused it, are only tested.
- The query for a manager's first screen has every transfer that's due, with its amount. Their order, and that the page shows them, are only tested.
- A manager can send any waiting payout that's covered, mark any sent one's transfer as made, which changes nothing else in the book, and void any receipt or cost. They can take back any bill, unless their screen is behind. They or the owner can cancel any waiting payout. That the other mutations accept a valid call is only tested.
- An approval goes through only if the figures that came with it are the real ones: the totals before and after, and what's been sent this month. That the page showed those is only tested.
- A house is only removed if it has no payouts, and its other entries are all voided, declined or withdrawn.

**Of the functions that those call.**
- The money in hand, what's free to draw, what can be sent and the shortfall are just what the entries add up to, in which a fee counts exactly as long as its receipt does. A waiting payout is listed as on hold exactly when it can't be sent.
- A house's statement lines, over all years, add up to its money in hand. Each year's lines add up to that year's part of them, and the earlier years' are brought forward. Each line's own date, words and amount, the totals by kind, and that the page offers every year, are only tested.
- A fee is never more than half of its rent.
- Managers and admins have the rank that sees every house, and owners don't.
- A repair counts as its quote while it's approved, as its bill once it's billed, and otherwise as nothing. A deposit is a part of that, and is never counted on top.
- Proposing and declining move no total. Every cent of an approved quote shows as less payout or more shortfall. Withdrawing frees the quote if it was held. A deposit moves its amount from what's held to what's paid, and taking it back undoes that. A first bill frees what was still held and takes the place of any deposit, and a corrected one replaces the bill before it. Taking a bill back removes it, leaves any deposit paid, and holds the rest of the quote again. None of these moves another total.
- A bill that's less than its deposit is refused, and so is withdrawing a repair that has one.
- A repair can't be proposed while the very same one is waiting for an answer or a bill. Catching one that's typed a little differently, or a repeated receipt, is only tested.

The proofs take Stet's store and accounts on trust, including who the caller is, and that changes happen one at a time. They say nothing of a call that panics, which saves nothing. The rules are about changes, so they don't check rows that an earlier release saved.

## What's only checked or tested

Two rules are checked on each change, and aren't proved: only a manager sets someone else's name, and an owner never gets a second house with the same address.

A repair's type also checks, whenever one is changed, that its deposit is within its quote and any bill, and that it's approved or billed.

Nothing about the page, the statement's download, the mail or the dates is proved. `stet test --thorough --scripts` covers:
- the screens' figures, lists and bars, against answers that were worked out by hand;
- that each dialog about one house opens at its top on a phone, and keeps its dates past midnight (src/dialogs.tests);
- that a manager sees the email address of whom to pay, and an owner gets nobody else's;
- requests that arrive together, screens that are out of date, crashes and restarts;
- that a lost reply or a second press doesn't repeat rent, a top-up, a cost, a repair, a payout request or a house, and that each is stopped if it's typed again after a reload (src/lost_replies.tests), and that neither repeats a deposit (src/deposits.tests);
- that no export, including those for accounts, tells an owner anything about another's house, or that there is one (src/access.tests);
- that each of the store's rules refuses a bad change (src/state.tests);
- random histories, against a plain model (src/model.tests);
- the built server with ten years of rent, costs and repairs for 40 houses (test/ten_years.py), and on data that was saved before there were fees or deposits (test/before_fees.py and test/before_deposits.py).

## The code

Start at src/book.stet, which has a house's entries, and share/totals.stet, which has the sum. A house and its whole book are one private row. src/book_rules.stet says how a book may change, and src/access.stet who may open one. Most other files in src/ export what the screens in site/src/ call. Run `stet accept` after changing a saved type.

The page uses Stet's look, data_table, dialog, toasts, tabs, menus, combobox and icons. Repairs are a list and not a data_table, since each has a description and a history of several lines. The bar is drawn by hand, since there's no part for charts.

## Putting it online
Stet's pages are experimental, and `stet doc KNOWN.pages` lists their known bugs.

For a hosting service, run `stet release --verify --target x86_64-linux-gnu` and then `stet deploy docker`, which adds a Dockerfile and out/backup. Ship everything in out/, and give it these settings. `stet doc DEPLOY BACKUPS` has the rest.
- HOST=0.0.0.0 serves other machines, and PORT is 8080 by default. HOSTS lists the names that people call it by, separated by commas, such as notes.example.com or a router's nas.lan or nas.fritz.box. The server refuses any other, apart from an address or a local name such as localhost.
- STET_BEHIND_PROXY=https says that a proxy in front of it handles TLS. With no proxy, as on a local network, set it to `none`. Passwords and cookies then travel unencrypted.
- DATA is the folder that it saves in, which has to be on a disk that lasts. After the first start, set DATA_THERE=1, so that it won't start empty if that disk is missing. Back it up with `out/backup --from FOLDER --to NEW_FOLDER`, and never with cp.
- ADMIN_EMAIL and ADMIN_PASSWORD add an admin. Use an address that's yours, since its mail can reset the password. If no admin can sign in, a new address adds another.
- TZ is the office's time zone, such as America/Chicago, which decides when a day and a month begin.
- SMTP is the mail relay's HOST:PORT, and SMTP_LOGIN is user:password@HOST if it needs a login. MAIL_FROM is the sender's address, and SITE_URL is where a mail's links lead.
