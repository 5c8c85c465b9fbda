# The Middle Budget

A web app for one club. A treasurer enters a pot and the categories that it can go to, and each member divides the whole pot their own way, in secret. At the close, each category's middle amount is scaled to the pot and becomes the plan. Members then see a chart of it beside their own division and the range of everyone's answers, and the arithmetic behind it.

    ADMIN_EMAIL=you@example.com ADMIN_PASSWORD=a-long-password stet run --watch

Open http://127.0.0.1:8081 and sign in with those. An admin is a treasurer too, so you can open a budget at once. On the People screen you can invite members, let in those who have joined, and make someone a treasurer. With no mail relay set, each mail is printed. The server also starts with no settings, but then there's nobody to let people in.

`stet run --watch` and the tests need Node 22.15 or later. To check a change, run `stet prove --thorough` and `stet test --thorough --scripts`, which also needs Chromium and Python. After changing a saved type, run `stet accept`.

## What's proved
- **The arithmetic.** For any divisions, each category gets its true lowest, middle and highest amount, and the plan totals the pot exactly. Spare dollars go to the largest remainders, one each, and the split is equal if every middle is zero.
- **The close** saves a plan that totals the pot, and that follows from the middles saved with it.
- **No change to the saved data breaks these rules,** which are also checked on every change:
  - Only a member hands in or withdraws a division, only their own, and never after the close or the deadline.
  - A division covers every category and totals the pot when it's handed in.
  - A new pot or new categories make a new revision, and a division that's sent for any other revision is refused.
  - Only a treasurer opens, changes, closes or deletes a budget, apart from the close at its deadline.
  - A closed budget never changes.

The proofs take Stet's store on trust.

## What's only tested
- That the close gathers just the divisions of that budget's current revision, and that a deadline brings it about.
- That no reply gives away another member's amounts before the close, or whose they were after it. Tests play the same scene with different secrets, and compare all that the others are sent. The compiler also checks that only three functions can open a saved division: one for its owner, the close, and the rule that it's complete.
- Who may see what, accounts and roles, mail, races, crashes, and everything on the page.

Divisions aren't hidden from whoever can read the server's files. A result that's made from very few can give them away. Treasurers decide who is let in, so it's up to them to keep each person to one account.

## The code
NOTES.md has the rules, and the questions that the brief leaves open.

- share/ has the arithmetic, in tally.stet and scaling.stet, which the page uses too.
- src/ is the server. Start at budget.stet and state.stet for the data and its rules, and access.stet for who may do what.
- site/ is the page, which starts in site/src/app.stet.

The page uses Stet's look, data table, sortable list, dialogs, menus, toasts and tooltips. Stet has no part for charts, so those are drawn here. No part that might fit was left out.

## Putting it online
Stet's pages are experimental, and `stet doc KNOWN.pages` lists their known bugs.

For a hosting service, run `stet release --verify --target x86_64-linux-gnu` and then `stet deploy docker`, which adds a Dockerfile and out/backup. Ship everything in out/, and give it these settings. `stet doc DEPLOY BACKUPS` has the rest.
- HOST=0.0.0.0 serves other machines, and PORT is 8080 by default. HOSTS lists the names that people call it by, separated by commas, such as notes.example.com or a router's nas.lan or nas.fritz.box. The server refuses any other, apart from an address or a local name such as localhost.
- STET_BEHIND_PROXY=https says that a proxy in front of it handles TLS. With no proxy, as on a local network, set it to `none`. Passwords and cookies then travel unencrypted.
- DATA is the folder that it saves in, which has to be on a disk that lasts. After the first start, set DATA_THERE=1, so that it won't start empty if that disk is missing. Back it up with `out/backup --from FOLDER --to NEW_FOLDER`, and never with cp.
- ADMIN_EMAIL and ADMIN_PASSWORD add an admin. Use an address that's yours, since its mail can reset the password. If no admin can sign in, a new address adds another.
- SMTP is the mail relay's HOST:PORT, and SMTP_LOGIN is user:password@HOST if it needs a login. MAIL_FROM is the sender's address, and SITE_URL is where a mail's links lead.
