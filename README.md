# The Middle Budget

A web app for one club. A treasurer enters a pot and the categories that it can go to, and each member divides the whole pot their own way, in secret. At the close, each category's middle amount is scaled to the pot and becomes the plan. Members then see a chart of it beside their own division and the range of everyone's answers, and the arithmetic behind it.

A treasurer may give a category a least, a most or a fixed cost. Every division has to keep to those, and a category that scaling would take past one is held there while the others share the rest.

A club needs at least three members, since a budget can't close with fewer than three divisions. If its deadline comes with fewer, it lapses, and a treasurer can open it again. Some edits set divisions aside, and give their members up to 48 hours to hand in again.

Treasurers are otherwise trusted. They may close early, bring a deadline forward, and let people in while a budget is open, so it's up to them to keep each person to one account. That trust also allows two things:
- Loosening a limit and closing at once can move the plan far. The divisions still count, so there's no wait, and members have no time to answer.
- Disabling a member before an edit that sets divisions aside leaves that member out, since they can't hand in again.

    ADMIN_EMAIL=you@example.com ADMIN_PASSWORD=a-long-password stet run --watch

Open http://127.0.0.1:8081 and sign in with those. An admin is a treasurer too, so you can open a budget at once. On the People screen you can invite members, let in those who have joined, and make someone a treasurer. With no mail relay set, each mail is printed. The server also starts with no settings, but then there's nobody to let people in.

`stet run --watch` and the tests need Node 22.15 or later. To check a change, run `stet prove --thorough` and `stet test --thorough --scripts`, which also needs Chromium and Python. After changing a saved type, run `stet accept`.

## Which edits set divisions aside
| Edit | Divisions that are in |
|-|-|
| A new pot, or adding, removing, renaming or reordering a category | All are set aside. |
| Limits that rule out a division that was allowed, such as a higher least or a lower most | Those that were handed in while it was allowed are set aside, even if their own amounts fit. |
| Limits that rule nothing out, such as a lower least, a higher most, a limit that's removed, or one that the pot and the other limits already implied | All still count, and their members are mailed that they do. |
| A new title, note or deadline | All still count. |

So if a most goes from $200 to $2,500 by mistake, and is put right to $250, the divisions from before the mistake still count. One that's set aside never counts again, even if the edit is undone.

Only the limits decide, and never the amounts. A treasurer sees whose division is set aside, and could otherwise find out a member's figures by trying limits on them.

## What's proved
These are proved of the server. All that the page shows or sends is only tested. A division *counts* unless an edit has set it aside, and *the wait* is the 48 hours that its member then has to hand in again.

- **The arithmetic.** For any divisions, each category gets its true lowest, middle and highest amount. The plan is the middles times one common factor, with a category held at any limit that it would pass, and it totals the pot exactly. If the others can't take it all, categories with a middle of zero share the rest as equally as their limits allow. Spare dollars go to the largest remainders, one each.
- **With no limits,** that's plain scaling, or an equal split if every middle is zero.
- **There's always a plan.** Every saved budget can be divided within its limits, and the arithmetic always finishes, without a panic, on any divisions that count.
- **Handing in.** A division is accepted exactly when it's a member's, the budget is open, it gives each category an amount within its limits, it totals the pot, and no edit since it was written would have set it aside. It's saved as it was sent, and changes nobody else's.
- **Withdrawing.** While the budget is open, a member can withdraw their division by sending back the receipt that came with it. That each division gets a new receipt, so that a late withdrawal can't remove a newer one, is only tested.
- **A new or edited budget,** if it's accepted, is saved as its treasurer sent it, and changes no other. An edit leaves it open, and changes nobody's amounts. That a good one is accepted is only tested.
- **What sets divisions aside.** A new pot or new categories set them all aside. A change of limits alone keeps a division counting exactly when the new limits allow every division that was allowed when it was handed in. If it sets none aside, it doesn't start or move the wait. A new title, note or deadline sets nothing aside, and nor does handing in, withdrawing or reminding.
- **A suggested deadline** is worked out to leave the full 48 hours after any save within the hour. That a refusal names it, and that the edit is then accepted, is only tested.
- **A division that counts** always totals the pot and keeps to the limits, as they are now. One that was set aside never counts again.
- **The close,** by a treasurer or at the deadline, does the arithmetic on each of that budget's divisions that count, once each, and on no other, with the limits as they are then. A deadline with fewer than three only marks the budget as lapsed.
- **A treasurer's close** is accepted exactly when the budget is open, at least three divisions count, no wait is running, the number that count is what the treasurer saw, and nobody has changed the pot, the categories or the limits since they looked.
- **What a member is sent** is every budget and result as it's saved, the true number of divisions that count, and their own amounts. Someone who hasn't been let in is refused.
- **Secrecy.** No reply or refusal about a budget depends on anyone else's amounts, even for a treasurer, and nothing saves a trace of them where others could read it. The one exception is the result, and a close saves nothing else. But a result from just three divisions shows every amount that was given, and one from four can give them away too.
- **No change to the saved data breaks these rules,** which are also checked on every change:
  - Only a member hands in or withdraws a division, only their own, and never after the close or the deadline.
  - Only a treasurer opens, changes, closes or deletes a budget, apart from the close or lapse at its deadline. A deleted budget's divisions go with it.
  - A budget can only close with the result of the divisions that count. Its plan has a share for each category, within its limits, none negative, and totals the pot.
  - No budget closes with fewer than three divisions that count. One only lapses once its deadline has come, with fewer than three and no result.
  - While one of its divisions is set aside, a budget doesn't close within 48 hours of its latest new pot, change of categories, or change of limits that set one aside.
  - A closed budget never changes.
- **Mail about a budget** is only sent to a member who has accepted their invitation, has been let in and isn't disabled. That those members do get it, and get nothing from before they accepted, is only tested.
- **A newcomer's count of renames** never falls or passes five, and the function that saves a rename adds one to it. That every rename goes through that function, and that they get all five, is only tested.

Where the proofs stop:
- They take Stet's store on trust, and that sign-in finds the right person and role.
- They cover this build's changes, starting from an empty store. Rows that another release saved aren't checked again, beyond each plan's total.
- Apart from the arithmetic, they say nothing of a call that panics, of a save that the disk refuses, or of how long a reply takes.
- Secrecy is proved of today's twelve calls about budgets and divisions, in src/secrecy.stet. That leaves out mail, the calls for accounts and people, and the line that fetches the data for a treasurer's list of who has handed in. A script in test/ fails until a new call has a proof of its own or is listed as exempt.

## What's only checked or tested
The compiler checks that only three functions can open a saved division: one for its owner, the close, and the rules above. It doesn't stop code from comparing one with a guess, which is left to the proofs of secrecy. It also checks that the library call which sends the mail is only used for codes to join or to choose a password, and by the one function that the proof about mail covers. That only a treasurer sets someone else's name is checked on every change, and isn't proved.

These are only tested:
- That a deadline brings the close or the lapse about, even after a restart.
- That the whole server keeps secrets. Tests play the same scene with different secrets, and compare all that the others are sent. They cover amounts before the close, after a change of limits and after a lapse, whose they were after the close, divisions that were set aside, replaced or withdrawn, and whether a newcomer can tell that a budget exists. Another looks for amounts in the mail.
- That the page tells the server which version of the budget a division was written for, and keeps a member's figures. Generated steps in the editor are compared with a plain model, and withdrawals are tried on slow and lossy connections.
- That a newcomer can't fill the server's memory. A test repeats their calls on every route, and counts the stored rows. Only Stet's limits for each network address bound how many accounts strangers can make.
- That stores from before waits and lapses, from before limits, and from before divisions were kept still open with their results, and that a form that was half written before limits comes back.
- That the parts work together. Generated seasons and generated limits are compared with plain models, and the built server is given the largest budget, with limits and without, and with limits that are loosened a hundred times.
- Which new or edited budgets are accepted, and the words of each refusal. The check of their limits is proved to pass just those that can be divided and that give no category's limits twice, but not that a budget which passes it is then accepted.
- Who may see the turnout, accounts and roles, the rest of the mail, races, crashes, and everything on the page, including the chart, the edit form's warning, the editor's limits, and which categories the working marks as held.

Divisions aren't hidden from whoever can read the server's files.

## The code
NOTES.md has the rules.

- share/ has the arithmetic, in tally.stet, scaling.stet, factor.stet and limits.stet, which the page uses too.
- src/ is the server. Start at budget.stet and state.stet for the data and its rules, and access.stet for who may do what.
- site/ is the page, which starts in site/src/app.stet.

The page uses Stet's look, data table, sortable list, dialogs, menus, toasts and tooltips. Stet has no part for charts, so those are drawn here. No part that might fit was left out.

## Putting it online
Stet's pages are experimental, and `stet doc KNOWN.pages` lists their known bugs.

For a hosting service, run `stet release --verify --target x86_64-linux-gnu` and then `stet deploy docker`, which adds a Dockerfile and out/backup. Ship everything in out/, and give it these settings. `stet doc DEPLOY BACKUPS` has the rest.
- HOST=0.0.0.0 serves other machines, and PORT is 8080 by default. HOSTS lists the names that people call it by, separated by commas, such as notes.example.com or a router's nas.lan or nas.fritz.box. The server refuses any other, apart from an address or a local name such as localhost.
- STET_BEHIND_PROXY=https says that a proxy in front of it handles TLS. With no proxy, as on a local network, set it to `none`. Passwords and cookies then travel unencrypted.
- DATA is the folder that it saves in, which has to be on a disk that lasts. After the first start, set DATA_THERE=1, so that it won't start empty if that disk is missing. Back it up with `out/backup --from FOLDER --to NEW_FOLDER`, and never with cp.
- ADMIN_EMAIL and ADMIN_PASSWORD add an admin. Use an address that's yours, since its mail can reset the password. If no admin can sign in, a new address adds another.
- SMTP is the mail relay's HOST:PORT, and SMTP_LOGIN is user:password@HOST if it needs a login. MAIL_FROM is the sender's address, and SITE_URL is where a mail's links lead.
