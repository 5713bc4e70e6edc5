# What the Owner Can Draw

This is a property manager's portal. It shows each rental owner how much rent can be paid out, once money is set aside for the repairs that they've approved. Managers record each house's rent and costs, and propose repairs. The owner sees what a quote would do to this month's payout, approves or declines it, and draws what's left:

    rent and top-ups − fees − running costs − bills − earlier payouts − the reserve − approved quotes

A top-up is money that the owner sends, usually to cover a shortfall. The fee is the office's share of the rent, at a rate that's set for each house. Running costs are the property tax, insurance, utilities and association dues that the office has paid. A deposit is the part of an approved quote that a contractor is paid before the bill, so it counts with the bills, and just the rest of the quote is held.

The app keeps the books and moves no money, so a manager makes each transfer at the bank. Owners get mail about their houses, and a statement for each year. NOTES.md has the rules.

## From rent to a payout

You need Stet, and Node 22.15 or later. Start the server from this folder. It saves its data in data/, and prints each mail in place of sending it.

    ADMIN_EMAIL=you@example.com ADMIN_PASSWORD=a-long-password stet run

1. Open http://127.0.0.1:8080, and sign in with that address and password. You're an admin, which is a manager who also gives out roles.
2. Under People, press **Invite someone**, and invite Ann at ann@example.com. People join only by invitation. Open the link that the server prints in a private window, choose a password, and sign in there as Ann.
3. In your own window, press **Add a house** under Houses. Add 12 Elm Street for Ann, with a monthly rent of $2,000, a reserve of $500 and a fee of 8%.
4. Press **Record rent**, and record the $2,000. After the fee of $160 there's $1,840 in hand, and Ann can draw **$1,340**.
5. Press **Propose a repair**, and propose a roof from Ace Repairs for $1,000.
6. As Ann, press **Review quote**. It says that approving takes $1,000 off this month's payout, and leaves no shortfall. Press **Approve**, and she can draw **$340**.
7. As yourself, press **Enter bill**, and save a bill of $900. It takes the quote's place, so Ann can draw **$440**.
8. As Ann, press **Request a payout**, and request the $440.
9. As yourself, go to Houses, press **Send**, and then **Mark as sent**. That leaves the reserve of **$500** in hand. The $440 stays under "Transfers to make" until you've paid it at the bank and pressed **Transfer made**.

## What's proved, and what's only tested

`stet prove --thorough` checks the proofs, which are about what the server saves and answers. `stet test --thorough --scripts` runs the tests, some of which need Chromium.

### The three promises of SPEC.md are proved

1. **A payout never exceeds what's left** by the sum above, both when it's requested and when it's sent. Other waiting payouts count against a request, but not against sending. This holds for requests that arrive together, given that Stet's store makes one change at a time.
2. **A repair counts as its quote or its bill, never both.** It counts as its quote while it's approved, as its bill once it's billed, and otherwise as nothing. A deposit is a part of that, and is never counted on top.
3. **Owners see only their own houses.** Nothing that today's calls tell an owner about houses, even in a refusal, depends on someone else's house or on whether it exists. This leaves out mail, how long a reply takes, and what a house's id shows about when it was added.

### These are proved of every change, even one that a later feature makes

They're in src/state.stet with the first promise, and are also checked as each change runs.

- **Who may act.** Only a house's owner answers its quotes or requests its payouts. Only a manager changes its terms, records or voids a receipt or a cost, takes a repair's other steps, sends a payout or marks its transfer as made.
- **What stays.** No change touches two houses, and a house never changes owner. No entry is erased unless its house is removed. A receipt or a cost can be voided but never edited, a quote's or a payout's amount never changes, and a sent payout stays sent.
- **Money.** New rent bears a fee at the house's rate, and a top-up bears none. Rent or a top-up that's more than is due is only saved if it's marked as confirmed. A payout gets a transfer to make exactly when it's marked as sent.
- **Repairs.** A repair is only billed after it was approved, and a deposit is only recorded or taken back while it's approved and not billed. After a deposit, a bill under the quote is only saved if it's marked as confirmed. Each step is added to the history with who took it, and no earlier step changes.

### These are proved of today's calls

- **The figures.** The money in hand, what's free to draw and the shortfall are just what the entries add up to. A house's statement lines, over all years, add up to its money in hand. A month's list of fees has each house that received rent, once, with that rent and its fees.
- **What a call saves.** A call that succeeds saves the terms, amount or answer that it was given, in the house or entry that it names. An approval goes through only if the figures that came with it are the real ones.
- **What's accepted.** An owner can request all that's free to draw, in up to ten requests a day for each house, though one that repeats a recent amount has to be confirmed. A manager can send any payout that's covered, and void any receipt or cost. Having too little money never stops a cost or a deposit from being recorded.
- **Payouts and transfers.** A waiting payout is marked as on hold exactly when it can't be sent. A transfer stays in the managers' list until that very one is marked as made.

The proofs take Stet's store and accounts on trust, including who the caller is. They say nothing of a call that panics, which saves nothing, and they don't check rows that an earlier release saved.

### These are checked on each change, but aren't proved

Only a manager sets someone else's name. An owner never gets a second house with the same address. A repair's deposit is within its quote and any bill.

### The rest is only tested

- **The page.** Nothing is proved about what a screen shows or asks. Tests compare its figures with answers that were worked out by hand. They also try each dialog about a house on a phone, past midnight, after signing in again and with right-to-left text.
- **The details of an answer.** These include each statement line's date, words and running balance, the download, the mail, and today's date. So are the rent that's still due, the figures in a warning, whom a transfer says to pay, and that the lists have each payout and transfer just once.
- **Mishaps.** Tests try calls that arrive together, screens that are out of date, lost replies, a receipt that's typed twice, crashes and restarts.
- **The whole server.** Tests compare random histories with a plain model, and try every export, including those for accounts, for leaks between owners. The scripts in test/ run the built server with ten years of entries for 40 houses, and on data that earlier builds saved.

## Limits

**Rent and costs**
- Money is counted for each house, so one's shortfall holds back nothing in another.
- A payment or a cost that's entered again with another note or payee, such as "Check #7" for "Check 7", counts twice. It's only asked about if it's more than is due, which a cost never is.
- Only this month's rent shows as due, so an earlier month that was missed isn't flagged.
- Rent that's voided and entered again bears the present fee rate, and not the one that it had.
- The app doesn't track which fees the office has paid itself. A past month's list, under Fees, changes if its rent is voided or entered late.

**Repairs**
- A repair has one deposit at a time, which can't be more than its quote or its bill. A second payment before the bill has to be merged with the first. A deposit has to be taken back before its repair is withdrawn, and one that's taken back leaves its year's statement.
- A bill is only asked about if it's under the quote after a deposit. One at or over the quote is saved with no question, even if it's only the balance, or is far too large.

**Payouts and owners**
- Every manager sees a transfer until it's marked as made, so two could each make it. "Transfer made" can't be undone, and nor can sending a payout whose rent then bounces.
- Only an owner can request a payout, so a disabled owner's money stays in the book until they can sign in again. Any admin can demote or disable the other admins.
- Check an owner's email address before adding their house. It can't be changed, and whoever gets the invitation can request the house's money.
- A sold house is added again for its buyer, and only the seller can draw from the old book. Nothing stops one check from being recorded in both, so set the old book's rent to 0.
- A statement's download doesn't say what was brought forward, and printing a statement gives just the 100 lines that are showing.

## The code

The server is in src/, the page is in site/, and share/ has what both use. AGENTS.md says what a change has to keep up to date.

- Start at src/book.stet, which has a house's entries, and share/totals.stet, which has the sum. A house and its whole book are one private row.
- src/state.stet lists the rules for every change, src/book_rules.stet spells them out, and src/access.stet says who may open a house.
- Most other files in src/ export what the screens in site/src/ call, and have their tests beside them. src/promises/, src/privacy.stet and src/house_calls.stet never run, and only hold proofs about those calls.
- On the page, site/src/decisions.stet stops a press that follows someone else's change, and site/src/questions.stet asks before a likely mistake is saved. share/direction.stet keeps typed text from reordering the words around it.

While you edit, `stet run --watch` serves the latest page at port 8081. Mailed links still say 8080, so change the port in one before you open it. Run `stet accept` after changing a saved type.

The page uses Stet's look, data_table, dialog, toasts, tabs, menus, combobox and icons. Repairs are a list and not a data_table, since each has a description and a history of several lines. The bar is drawn by hand, since there's no part for charts. Stet's pages are experimental, and have been tried mostly in Chromium.

## Putting it online

Run `stet release --target x86_64-linux-gnu`, copy everything in out/ to the host, and start out/main there with these settings.

- HOST=0.0.0.0 serves other machines, and PORT is 8080 by default. HOSTS lists the names that people call it by, separated by commas, such as portal.example.com. The server refuses any other, apart from an address or a local name such as localhost.
- STET_BEHIND_PROXY=https says that a proxy in front of it handles TLS. With no proxy, as on a local network, set it to `none`. Passwords and cookies then travel unencrypted.
- DATA is the folder that it saves in, which has to be on a disk that lasts. After the first start, set DATA_THERE=1, so that it won't start empty if that disk is missing.
- ADMIN_EMAIL and ADMIN_PASSWORD add an admin. Use an address that's yours, since its mail can reset the password. If no admin can sign in, a new address adds another.
- TZ is the office's time zone, such as America/Chicago, which decides when a day and a month begin.
- SMTP is the mail relay's HOST:PORT, and SMTP_LOGIN is user:password@HOST if it needs a login. MAIL_FROM is the sender's address, and SITE_URL is where a mail's links lead.

To back up, stop the server, copy the whole DATA folder, and start it again. Never copy that folder while the server is running. To restore, stop the server and point DATA at a copy. Back up before each new release, since an earlier one may not open what a later one has saved.

If you have Stet's extra tools, which are a separate download, add `--verify` to the release and then run `stet deploy docker`. That adds a Dockerfile for a hosting service, and out/backup, which you run as `out/backup --from FOLDER --to NEW_FOLDER` in place of copying.
