# The Middle Budget

A web app for one club. A treasurer enters a pot and the categories that it can go to, and each member divides the whole pot their own way, in secret. At the close, each category's middle amount is scaled to the pot and becomes the plan. Members then see a chart of it beside their own division and the range of everyone's answers, and the arithmetic behind it.

A treasurer may give a category a least, a most or a fixed cost. Every division has to keep to those, and a category that scaling would take past one is held there while the others share the rest.

A club needs at least three members, since a budget can't close with fewer than three divisions. If its deadline comes with fewer, it lapses, and a treasurer can open it again. Some edits set divisions aside, and give their members up to 48 hours to hand in again.

Treasurers are otherwise trusted. They may close early, bring a deadline forward, and let people in while a budget is open, so it's up to them to keep each person to one account.

    ADMIN_EMAIL=you@example.com ADMIN_PASSWORD=a-long-password stet run --watch

Open http://127.0.0.1:8081 and sign in with those. An admin is a treasurer too, so you can open a budget at once. On the People screen you can invite members, let in those who have joined, and make someone a treasurer. With no mail relay set, each mail is printed. The server also starts with no settings, but then there's nobody to let people in.

`stet run --watch` and the tests need Node 22.15 or later. To check a change, run `stet prove --thorough` and `stet test --thorough --scripts`, which also needs Chromium and Python. After changing a saved type, run `stet accept`.

## Which edits set divisions aside
| Edit | Divisions that are in |
|-|-|
| A new pot, or adding, removing, renaming or reordering a category | All are set aside. |
| Limits that rule out a division that was allowed, such as a higher least or a lower most | Those that were handed in while it was allowed are set aside, even if their own amounts fit. |
| Limits that rule nothing out, such as a lower least, a higher most, a limit that's removed, or one that the pot and the other limits already implied | All still count, and their members are mailed that they do. |
| A new title, note or deadline | All still count. |

So if a most goes from $200 to $2,500 by mistake, and is put right to $250, the divisions from before the mistake still count. One that's set aside never counts again, even if the edit is undone.

Only the limits decide, and never the amounts. A treasurer sees whose division is set aside, and could otherwise find out a member's figures by trying limits on them.

## What's proved
- **The arithmetic.** For any divisions, each category gets its true lowest, middle and highest amount, and the plan totals the pot exactly and keeps each category within its limits. It's the middles times one common factor, held at the limits, and middles of zero share equally, within their own limits, whatever the others can't take. Spare dollars go to the largest remainders, one each.
- **With no limits,** the plan follows the rule from before there were any: plain scaling, or an equal split if every middle is zero.
- **There's always a plan.** Every saved budget can be divided within its limits, and for such a budget the arithmetic always finishes, and never panics, on any divisions that count. The test of a budget's limits passes any that some division could keep to, unless it gives a category's limits twice.
- **Handing in.** A division is accepted exactly when it's a member's, is complete, keeps to the limits, and is sent for an open budget's current revision, or an earlier one whose divisions still count. It's saved as it was sent, and changes nobody else's. A member can withdraw theirs while the budget is open, but only by that division's receipt. That each gets a new receipt is only tested.
- **A new or edited budget** that's accepted is saved as its treasurer sent it, and changes no other. An edit leaves it open, and changes nobody's amounts. Handing in, withdrawing and reminding set nobody's division aside.
- **A change of limits alone** keeps a division counting exactly when the new limits allow every division of the pot that was allowed when it was handed in. If it sets none aside, it doesn't start or move the wait.
- **The close,** whether by a treasurer or at the deadline, does that arithmetic on every division of that budget that counts, once each, and on no other, with the limits as they are then. A treasurer's close is accepted exactly when the budget is open, has at least three divisions that count, has no wait running, and still has the revision and the count that they saw. A deadline with fewer than three marks the budget as lapsed, and changes nothing else in the tables.
- **What a member is sent** is every budget and result as it's saved, the true count of divisions, and their own amounts. Someone who hasn't been let in is refused.
- **Secrecy.** No reply or refusal about a budget depends on the amounts in anyone else's division, even for a treasurer, apart from the result that a close publishes. A close changes nothing in the tables but that result, and nothing else that's done to a budget or a division saves a trace of them where others could read it. src/secrecy.stet proves this of each of today's twelve such queries and mutations.
- **No change to the saved data breaks these rules,** which are also checked on every change:
  - Only a member hands in or withdraws a division, only their own, and never after the close or the deadline.
  - A budget's pot can be divided within its limits.
  - A division covers every category, keeps to its limits and totals the pot when it's handed in.
  - A new pot, new categories or new limits make a new revision, and a division is saved under the revision that it was checked against. No division outlasts a new pot or new categories.
  - Only a treasurer opens, changes, closes or deletes a budget, apart from the close or lapse at its deadline. A deleted budget's divisions go with it.
  - A budget can only close with the result of the divisions that count. Its plan has a share for each category, within its limits, none negative, and totals the pot.
  - No budget closes with fewer than three divisions that count. One only lapses once its deadline has come, with fewer than three and no result.
  - While a division is set aside, no budget closes within 48 hours of its latest new pot, change of categories, or change of limits that set one aside.
  - A closed budget never changes.
- **A division that counts always divides the pot as it is now, within the limits as they are now,** and one that was set aside never counts again. A new title, note or deadline sets nothing aside.
- **A newcomer's renames.** Each change of name by someone who's waiting adds one to their count, which never falls or passes five. That they get all five is only tested.

Where the proofs stop:
- They take Stet's store on trust, and that sign-in finds the right person and role.
- They cover this build's changes, starting from an empty store. Rows that another release saved aren't checked again, beyond each plan's total.
- Apart from the arithmetic, they say nothing of a call that panics, of a save that the disk refuses, or of how long a reply takes.
- The proofs of secrecy leave out mail, the exports for accounts and people, and the line of `turnout.list` that fetches its data. A new export needs a proof of its own, and a script in test/ fails until it has one or is listed as exempt.

## What's only checked or tested
The compiler checks that only three functions can open a saved division: one for its owner, the close, and the rules above. It doesn't stop code from comparing one with a guess, which is left to the proofs of secrecy. That only a treasurer sets someone else's name is checked on every change, and isn't proved.

These are only tested:
- That a deadline brings the close or the lapse about, even after a restart.
- That the whole server keeps secrets. Tests play the same scene with different secrets, and compare all that the others are sent. They cover amounts before the close, after a change of limits and after a lapse, whose they were after the close, divisions that were set aside, replaced or withdrawn, and whether a newcomer can tell that a budget exists. Another looks for amounts in the mail.
- That the page sends a division with the revision that it was written for, and keeps a member's figures. Generated steps in the editor are compared with a plain model.
- That a newcomer can't fill the server's memory. A test repeats their calls on every route, and counts the stored rows. Only Stet's limits for each network address bound how many accounts strangers can make.
- That stores from before waits and lapses, from before limits, and from before divisions were kept still open with their results, and that a form that was half written before limits comes back.
- That the parts work together. Generated seasons and generated limits are compared with plain models, and the built server is given the largest budget, with limits and without, and with limits that are loosened a hundred times.
- Which new or edited budgets are accepted, apart from their limits, and the words of each refusal.
- Who may see the turnout, accounts and roles, mail, races, crashes, and everything on the page, including the chart, the edit form's warning, the editor's limits, and which categories the working marks as held.

Divisions aren't hidden from whoever can read the server's files. A result that's made from just three shows every amount that was given, and one from four can give them away too.

## The code
NOTES.md has the rules.

- share/ has the arithmetic, in tally.stet, scaling.stet, factor.stet and limits.stet, which the page uses too.
- src/ is the server. Start at budget.stet and state.stet for the data and its rules, and access.stet for who may do what.
- site/ is the page, which starts in site/src/app.stet.

The page uses Stet's look, data table, sortable list, dialogs, menus, toasts and tooltips. Stet has no part for charts, so those are drawn here. No part that might fit was left out.

## Putting it online
Stet's pages are experimental, and `stet doc KNOWN.pages` lists their known bugs.

For a hosting service, run `stet release --verify --target x86_64-linux-gnu` and then `stet deploy docker`, which adds a Dockerfile and out/backup. Ship everything in out/, and give it these settings. `stet doc DEPLOY BACKUPS` has the rest.
- HOST=0.0.0.0 serves other machines, and PORT is 8080 by default. HOSTS lists the names that people call it by, separated by commas, such as notes.example.com or a router's nas.lan or nas.fritz.box. The server refuses any other, apart from an address or a local name such as localhost.
- STET_BEHIND_PROXY=https says that a proxy in front of it handles TLS. With no proxy, as on a local network, set it to `none`. Passwords and cookies then travel unencrypted.
- DATA is the folder that it saves in, which has to be on a disk that lasts. After the first start, set DATA_THERE=1, so that it won't start empty if that disk is missing. Back it up with `out/backup --from FOLDER --to NEW_FOLDER`, and never with cp.
- ADMIN_EMAIL and ADMIN_PASSWORD add an admin. Use an address that's yours, since its mail can reset the password. If no admin can sign in, a new address adds another.
- SMTP is the mail relay's HOST:PORT, and SMTP_LOGIN is user:password@HOST if it needs a login. MAIL_FROM is the sender's address, and SITE_URL is where a mail's links lead.
