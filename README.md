# What the Owner Can Draw

A property manager's portal. Managers record each house's rent and running costs, and propose repairs. Its owner sees what a quote would do to this month's payout, approves or declines it, and draws what's left:

    rent and top-ups − fees − running costs − bills − earlier payouts − the reserve − approved quotes

A top-up is money that the owner sends, usually to cover a shortfall. The fee is the office's share of each rent receipt, at a rate that's set for each house, and managers find each month's under Fees. Running costs are the property tax, insurance, utilities and association dues that the office has paid. A deposit is the part of an approved quote that a contractor has been paid before the bill, so it counts with the bills, and just the rest of the quote is held. Owners get a mail when something happens, and a statement for each year. The app keeps the books, and moves no money, so a payout that's marked as sent stays under "Transfers to make" until a manager has made it at the bank, with a warning while its house is short. NOTES.md has the rules.

## Limits

- Money is counted for each house, so one's shortfall holds back nothing in another.
- A sold house is added again for its buyer, and only the seller can draw from the old book. Nothing stops one check from being recorded in both, so set the old book's rent to 0.
- A repair has one deposit at a time, which can't be more than its quote or its bill. It has to be taken back before the repair is withdrawn, and one that's taken back leaves its year's statement. A second payment before the bill has to be merged with the first.
- After a deposit, only a bill under the quote is asked about. One at or over the quote is saved with no question, even if it's only the balance, or is far too large.
- A payment or a cost that's entered again with another note or payee, such as "Check #7" for "Check 7", counts twice. It's only asked about if it's more than is due, which a cost never is.
- Rent that's voided and entered again bears the present fee rate, and not the one that it had.
- Only this month's rent shows as due, so an earlier month that was missed isn't flagged.
- Every manager sees a transfer until it's marked as made, so two could each make it. "Transfer made" can't be undone, and nor can sending a payout whose rent then bounces.
- Check an owner's email address before adding their house. It can't be changed, and whoever gets the invitation can request the house's money.
- Only an owner can request a payout, so a disabled owner's money stays in the book until they can sign in again.
- The app doesn't track which fees the office has paid itself. A past month's list changes if its rent is voided or entered late.

## Starting it

    ADMIN_EMAIL=you@example.com ADMIN_PASSWORD=a-long-password stet run --watch

Sign in at http://127.0.0.1:8081. Invite an owner under People, add their house, and record its rent. To see the owner's side, open their invitation's link, which `stet run` prints, in a private window. That command and `stet test` need Node 22.15 or later, and the tests of layout, of choosing a month and of the order that names are drawn in need Chromium.

People join only by invitation. Admins give out roles, and any admin can demote or disable the others.

## What's proved

The proofs are about what the server saves and answers. That a screen shows those answers, or asks before it confirms something, is only tested. So is that a valid call is accepted, unless a rule below says that it is.

### For every change, including any that a later feature makes

These rules are in src/state.stet, and are also checked on each change as it runs.
- A payout is never more than the sum at the top of this page leaves, both when it's requested and when it's sent. Other waiting payouts count against a request, but not against sending.
- A top-up that's over the shortfall, or rent that takes its month above the monthly rent, is only saved if it's marked as confirmed.
- New rent bears a fee at the house's rate at that moment, rounded down to a cent. A top-up bears none.
- A payout that's marked as sent gets a transfer to make, and no other does.
- A repair is only billed after it was approved. Only a billed repair can go back to approved, and its history shows that as a bill taken back.
- A deposit is only recorded or taken back while its repair is approved and not billed. One deposit never replaces another.
- On a repair with a deposit, a bill or a correction that's under the quote is only saved if it's marked as confirmed.
- Each thing that's done to a repair, or to its deposit, adds one step to its history, saying what was done and by whom. No earlier step changes. A step's date and note are only tested.
- Only a house's owner approves or declines its quotes, or requests its payouts.
- Only a manager changes a house's address, rent, reserve or fee rate, or records or voids a receipt or a cost. Only a manager proposes or withdraws a repair, records or takes back a deposit or a bill, sends a payout or marks its transfer as made.
- A house never changes owner, the amount of a quote or a payout never changes, and a sent payout stays sent. A receipt, its fee or a cost can be voided, but never edited. No entry is erased, unless its whole house is removed.
- No change touches two houses.

### For what the app does today

A new query or mutation has to be added by hand to these proofs, in src/privacy.stet, src/house_calls.stet and src/promises.stet. Other claims are beside the functions that they're about.

**Houses**
- Managers and admins can open every house, and an owner only their own.
- Nothing that an owner is told about houses, even in a refusal, depends on someone else's house, or on whether it exists. Nor does anything that they save. This leaves out mail, how long a reply takes, and what a house's id shows about when it was added.
- A call that succeeds saves the terms, amount, cost, deposit, bill or answer that it was given, in the house or the entry that it names. It changes no other house.
- Of the things that only a manager can do, just editing a house changes its fee rate.
- A house is only removed if it has no payouts, and its other entries are all voided, declined or withdrawn.

**The figures**
- The money in hand, what's free to draw, what can be sent and the shortfall are just what the entries add up to.
- A fee counts exactly as long as its receipt does, and is never more than half of the rent.
- A house's statement lines, over all years, add up to its money in hand. Each year starts from what the earlier years left, and the latest ends at the money in hand. Each line's own date, words, amount and running balance are only tested, as are the totals by kind.
- A month's list of fees has each house that received rent in that month, once, with that rent and its fees. It leaves out voided receipts. Its addresses, owners and totals, and that an owner is refused it, are only tested.

**Rent and costs**
- Rent or a top-up that's more than is due is refused unless it comes with a confirmation. That the confirmation has to match the present figures is only tested, as is refusing a repeated receipt.
- Recording an amount of rent leaves just the totals that were forecast for that amount. How much rent is still due, and how many months' rent would cover a shortfall, are only tested.
- A manager's cost is accepted exactly when its date is allowed and it repeats none that still counts, however little money the house has.
- A manager can void any receipt or cost.

**Repairs**
- A repair counts as its quote while it's approved, as its bill once it's billed, and otherwise as nothing. A deposit is a part of that, and is never counted on top.
- A repair can't be proposed while the very same one is waiting for an answer or a bill. Catching one that differs in capitals or in spaces at the ends is only tested.
- An approval goes through only if the figures that came with it are the real ones: the totals before and after, and what's been sent this month.
- Proposing or declining a repair changes no total. Every cent of an approved quote shows as less payout or more shortfall.
- Withdrawing a repair frees its quote, if that was held, and changes no other total. It's refused if the repair has a deposit.
- A deposit is accepted exactly when its repair is approved and has no bill or deposit, its date is allowed, and it's within the quote. It moves its amount from what's held to what's paid, and taking it back undoes that. Neither changes what's free to draw.
- A bill takes the place of the quote and any deposit, or of the bill that it corrects. It's refused if it's less than the deposit. Taking it back leaves any deposit paid, and holds the rest of the quote again. No other total changes.
- With no confirmation, a manager's bill is accepted exactly when its repair is approved or billed and hasn't changed since their screen showed it, its date is allowed, and it isn't under the quote after a deposit. So the first bill after a deposit never adds to what's free to draw, unless it's confirmed. The figures in the question are only tested.
- A manager can take back any bill, or any deposit on a repair that isn't billed. Those, and a new deposit, are refused if the repair has changed since their screen showed it.

**Payouts**
- A request is accepted exactly when it's the owner's, is within what's free to draw, and is among the house's first ten that day. If it equals a payout that's waiting or was sent in the last week, it also has to be confirmed as another.
- A manager can send any waiting payout that's covered. They or the owner can cancel any waiting payout.
- In the list of payouts, a waiting one is marked as on hold exactly when it can't be sent. That the list has every payout is only tested.
- A transfer stays due until a manager marks that very one as made. They always can, and it changes nothing else in the book.
- A manager's list of transfers has every one that's due, with its amount. Whom it says to pay, that it has each just once, and their order, are only tested.

The proofs take Stet's store and accounts on trust, including who the caller is, and that changes happen one at a time. They say nothing of a call that panics, which saves nothing. The rules are about changes, so they don't check rows that an earlier release saved.

## What's only checked or tested

Two rules are checked on each change, and aren't proved: only a manager sets someone else's name, and an owner never gets a second house with the same address.

A repair's type also checks, whenever one is changed, that its deposit is within its quote and any bill, and that it's approved or billed.

Nothing about the page, the statement's download, the mail or the dates is proved. `stet test --thorough --scripts` covers:
- the screens' figures, lists and bars, against answers that were worked out by hand;
- that each dialog about one house opens at its top on a phone, and keeps its dates past midnight (src/dialogs.tests);
- that after signing in again, each of those dialogs is stopped by someone else's change just as if the session had lasted (src/dialogs.tests and src/sessions.tests);
- that a manager sees the email address of whom to pay, and an owner gets nobody else's;
- that nothing typed reorders the words around it, on each screen and in each of those dialogs (src/typed_text.tests), and as Chromium draws a name (test/drawn_order.py);
- that each transfer says how short its house is, and that the rent form offers just the months that the server takes;
- requests that arrive together, screens that are out of date, crashes and restarts;
- that a lost reply or a second press doesn't repeat rent, a top-up, a cost, a repair, a payout request or a house, and that each is stopped if it's typed again after a reload (src/lost_replies.tests), and that neither repeats a deposit (src/deposits.tests);
- that no export, including those for accounts, tells an owner anything about another's house, or that there is one (src/access.tests);
- that each of the store's rules refuses a bad change (src/state.tests);
- random histories, against a plain model (src/model.tests);
- the built server with ten years of rent, costs and repairs for 40 houses (test/ten_years.py), and on data that was saved before there were fees or deposits (test/before_fees.py and test/before_deposits.py).

## The code

Start at src/book.stet, which has a house's entries, and share/totals.stet, which has the sum. A house and its whole book are one private row. src/book_rules.stet says how a book may change, and src/access.stet who may open one. Most other files in src/ export what the screens in site/src/ call. site/src/decisions.stet stops a press that follows someone else's change, and share/direction.stet keeps typed text to itself. Run `stet accept` after changing a saved type.

The page uses Stet's look, data_table, dialog, toasts, tabs, menus, combobox and icons. Repairs are a list and not a data_table, since each has a description and a history of several lines. The bar is drawn by hand, since there's no part for charts.

## Putting it online
Stet's pages are experimental, and `stet doc KNOWN.pages` lists their known bugs.

For a hosting service, run `stet release --verify --target x86_64-linux-gnu` and then `stet deploy docker`, which adds a Dockerfile and out/backup. Ship everything in out/, and give it these settings. `stet doc DEPLOY BACKUPS` has the rest.
- HOST=0.0.0.0 serves other machines, and PORT is 8080 by default. HOSTS lists the names that people call it by, separated by commas, such as notes.example.com or a router's nas.lan or nas.fritz.box. The server refuses any other, apart from an address or a local name such as localhost.
- STET_BEHIND_PROXY=https says that a proxy in front of it handles TLS. With no proxy, as on a local network, set it to `none`. Passwords and cookies then travel unencrypted.
- DATA is the folder that it saves in, which has to be on a disk that lasts. After the first start, set DATA_THERE=1, so that it won't start empty if that disk is missing. Back it up with `out/backup --from FOLDER --to NEW_FOLDER`, and never with cp.
- ADMIN_EMAIL and ADMIN_PASSWORD add an admin. Use an address that's yours, since its mail can reset the password. If no admin can sign in, a new address adds another.
- TZ is the office's time zone, such as America/Chicago, which decides when a day and a month begin.
- SMTP is the mail relay's HOST:PORT, and SMTP_LOGIN is user:password@HOST if it needs a login. MAIL_FROM is the sender's address, and SITE_URL is where a mail's links lead.
