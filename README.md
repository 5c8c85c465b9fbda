# The Middle Budget

The Middle Budget is a web app with which one club decides how to spend its money. A treasurer enters a pot and the categories that it can go to, and each member divides the whole pot their own way, in secret. When the budget closes, each category's middle amount is scaled to the pot and becomes the plan. Members then see a chart of the plan beside their own division and the range of everyone's answers, with the arithmetic behind it.

A treasurer may give a category a least, a most or a fixed cost. Every division has to keep to those, and a category that scaling would take past one is held there while the others share the rest.

A budget can't close with fewer than three divisions. If its deadline comes with fewer, it lapses, and a treasurer can open it again. Some edits *set aside* the divisions that are in, which then no longer *count*. Their members get up to 48 hours to hand in again, which is called *the wait*.

## From a new server to a plan
You need Stet, and Node 22.15 or later. Start the server from this folder, and leave it running:

    ADMIN_EMAIL=you@example.com ADMIN_PASSWORD=a-long-password stet run

It saves everything in the folder data/. With no mail relay set, it prints each mail instead of sending it, so you can play all three people in one browser.

1. Open http://127.0.0.1:8080, and sign in with that address and password. You're the admin, who is also a treasurer and a member.
2. Press **New budget**. Enter the title `Next season` and a pot of `1000`, and press **Open the budget**. Its categories are Trips, Equipment and Parties.
3. Give them `600`, `300` and `100`, and press **Hand in**.
4. Go to **People**. Enter the name `Ann` and the address `ann@example.com`, and press **Invite**. Do the same for `Bo` and `bo@example.com`. The server prints a mail to each, with a link that begins `http://127.0.0.1:8080/reset#`.
5. Open Ann's link. Enter `a-long-password`, press **Set password** and then **Sign in with it**, and sign in as her. Press **Divide the pot**, and hand in `200`, `300` and `500`.
6. Do the same with Bo's link, and hand in `500`, `450` and `50`.
7. Press **Sign out**, and sign in as yourself again. Press **Review your division**, then **Close and show the result**, and then **Close it**.

The closed budget shows these figures:

| Category | Yours | Range | Middle | Plan |
|-|-|-|-|-|
| Trips | $600 | $200 – $600 | $500 | $556 |
| Equipment | $300 | $300 – $450 | $300 | $333 |
| Parties | $100 | $50 – $500 | $100 | $111 |

The middles come to $900, so they're scaled up to $1,000. Dropping the cents leaves $1 spare, which goes to Trips because it has the largest remainder.

People can also join by themselves, and a treasurer then lets them in on the People screen. An admin can make someone a treasurer there too.

## Which edits set divisions aside
| Edit | Divisions that are in |
|-|-|
| A new pot, or adding, removing, renaming or reordering a category | All are set aside. |
| Limits that rule out a division that was allowed, such as a higher least or a lower most | Those that were handed in while it was allowed are set aside, even if their own amounts fit. |
| Limits that rule nothing out, such as a lower least, a higher most, a limit that's removed, or one that the pot and the other limits already implied | All still count, and their members are mailed that they do. |
| A new title, note or deadline | All still count. |

So if a most goes from $200 to $2,500 by mistake, and is put right to $250, the divisions from before the mistake still count. One that's set aside never counts again, even if the edit is undone.

Only the limits decide, and never the amounts. A treasurer sees whose division is set aside, and could otherwise find out a member's figures by trying limits on them.

## What's proved
The compiler proves these of the server, for every input.

- **The arithmetic is right.** For any divisions, each category gets its true lowest, middle and highest amount. The plan is the middles times one common factor, with a category held at any limit that it would pass, and it totals the pot exactly. If the others can't take it all, categories with a middle of zero share the rest as equally as their limits allow. Spare dollars go to the largest remainders, one each. With no limits, that's plain scaling, or an equal split if every middle is zero.
- **There's always a plan.** Every saved budget can be divided within its limits, and the arithmetic always finishes, without a panic, on any divisions that count.
- **A division is accepted** exactly when it's a member's, the budget is open, it gives each category an amount within its limits, it totals the pot, and no edit since it was written would have set it aside. It's saved as it was sent, and changes nobody else's.
- **A member can withdraw** their division while the budget is open, by sending back the receipt that came with it.
- **A new or edited budget** that's accepted is saved as its treasurer sent it, and changes no other. An edit leaves it open, and changes nobody's amounts. Its limits pass their check exactly when they can be divided and give no category's limits twice.
- **A new pot or new categories set every division aside.** A change of limits alone keeps a division counting exactly when the new limits allow every division that was allowed when it was handed in. If it sets none aside, it doesn't start or move the wait. A new title, note or deadline sets nothing aside, and nor does handing in, withdrawing or reminding.
- **A division that counts** always totals the pot and keeps to the limits, as they are now. One that was set aside never counts again.
- **A suggested deadline** is worked out to leave the full 48 hours after any save within the hour.
- **A close,** by a treasurer or at the deadline, does the arithmetic on each of that budget's divisions that count, once each, and on no other, with the limits as they are then. A deadline with fewer than three only marks the budget as lapsed.
- **A treasurer's close is accepted** exactly when the budget is open, at least three divisions count, no wait is running, the number that count is what the treasurer saw, and nobody has changed the pot, the categories or the limits since they looked.
- **A member is sent** every budget and result as it's saved, the true number of divisions that count, and their own amounts. Someone who hasn't been let in is refused.
- **Amounts stay secret.** No reply or refusal about a budget depends on anyone else's amounts, even for a treasurer, and nothing saves a trace of them where others could read it. The one exception is the result, and a close saves nothing else.
- **Mail about a budget** is only sent to a member who has accepted their invitation, has been let in and isn't disabled.
- **A newcomer's count of renames** never falls or passes five, and the function that saves a rename adds one to it.
- **No change to the saved data breaks these rules,** which are also checked on every change:
  - Only a member hands in or withdraws a division, only their own, and never after the close or the deadline.
  - Only a treasurer opens, changes, closes or deletes a budget, apart from the close or lapse at its deadline. A deleted budget's divisions go with it.
  - A budget can only close with the result of the divisions that count. Its plan has a share for each category, within its limits, none negative, and totals the pot.
  - No budget closes with fewer than three divisions that count. One only lapses once its deadline has come, with fewer than three and no result.
  - While one of its divisions is set aside, a budget doesn't close within 48 hours of its latest new pot, change of categories, or change of limits that set one aside.
  - A closed budget never changes.

The compiler also checks that only three functions can open a saved division: one for its owner, the close, and the rules above. That doesn't stop code from comparing one with a guess, which is left to the proofs of secrecy. The compiler checks that the library call which sends mail is only used for codes to join or to choose a password, and by the one function that the proof about mail covers.

The proofs stop in these places:
- They take Stet's store on trust, and that sign-in finds the right person and role.
- They cover this build's changes, starting from an empty store. Rows that another release saved aren't checked again, beyond each plan's total.
- Apart from the arithmetic, they say nothing of a call that panics, of a save that the disk refuses, or of how long a reply takes.
- Secrecy is proved of today's twelve calls about budgets and divisions, in src/secrecy.stet. That leaves out mail, the calls for accounts and people, and the line that fetches the data for a treasurer's list of who has handed in. A script in test/ fails until a new call has a proof of its own or is listed as exempt.

## What's only tested
- **Everything on the page** is only tested. That includes the chart, the edit form's warning, the editor's limits, the times that it shows, and which categories the working marks as held. Generated steps in the editor are compared with a plain model, to see that it keeps a member's figures and tells the server which version of the budget they were written for. Withdrawals are tried on slow and lossy connections, and a test plays the example above.
- **Each division gets a new receipt,** so that a late withdrawal can't remove a newer one.
- **A good budget or edit is accepted,** and each refusal has the right words. One that's refused for a wait that it would start names the suggested deadline, and is then accepted with it.
- **A deadline brings the close or the lapse about,** even after a restart.
- **The right members get each mail,** and an invitee gets nothing from before they accepted.
- **The whole server keeps secrets.** Tests play the same scene with different secrets, and compare all that the others are sent. They cover amounts before the close, after a change of limits and after a lapse, whose they were after the close, divisions that were set aside, replaced or withdrawn, and whether a newcomer can tell that a budget exists. Another looks for amounts in the mail.
- **A newcomer gets five renames and no more,** and can't fill the server's memory. A test repeats their calls on every route, and counts the stored rows.
- **What earlier releases saved comes back.** Stores from before waits, from before limits and from before divisions were kept still open, and so do half-written forms and a tab's figures. A budget that closed before three divisions were needed keeps its result, and a change from before there were waits starts none.
- **The parts work together.** Generated seasons and generated limits are compared with plain models, and there are tests of races and crashes. The built server is given the largest budget, with limits and without, and with limits that are loosened a hundred times.
- **Accounts and roles work,** and only a treasurer sees the turnout. That only a treasurer sets someone else's name is also checked on every change.

## Known limits
- A result from three divisions shows every amount that was given, and one from four can too. A result from three can even give away whole divisions, since a member can work out which of the other amounts add up to the pot, though not whose they are.
- Divisions aren't hidden from whoever can read the server's files or a backup.
- Treasurers are trusted. They may close early, bring a deadline forward, and let people in while a budget is open, so it's up to them to keep each person to one account.
- A treasurer who loosens a limit and closes at once can move the plan far. The divisions still count, so there's no wait, and members have no time to answer.
- A treasurer who disables a member before an edit that sets divisions aside leaves that member out, since they can't hand in again.
- If a limit is loosened and then tightened again, who is set aside shows a treasurer who handed in between the two edits.
- After a mail outage, mail can come out of order, so a treasurer can be mailed about a lapse after the budget has been opened again and closed.
- Only Stet's limits for each network address bound how many accounts strangers can make.
- Stet's pages are still experimental.

## Changing the code
NOTES.md has the rules, and AGENTS.md has what to watch for.

- share/ has what the server and the page both use. The arithmetic is in tally.stet, scaling.stet, factor.stet and limits.stet.
- src/ is the server, and has the tests of the whole app. Start at budget.stet and state.stet for the data and its rules, and access.stet for who may do what.
- site/ is the page, which starts in site/src/app.stet.

`stet run --watch` rebuilds the app as you edit it. It serves the page at http://127.0.0.1:8081, so change the port in any link that it prints. To try a scene without writing a test, give `stet eval src/main.stet` a line such as `member("ann").open_tab("/")`.

To check a change, run `stet prove --thorough` and `stet test --thorough --scripts`, which also needs Chromium and Python. After changing a saved type, run `stet accept`.

The page uses Stet's look, data table, sortable list, dialogs, menus, toasts and tooltips. Stet has no part for charts, so those are drawn here. No part that might fit was left out.

## Putting it online
For a hosting service, run `stet release --verify --target x86_64-linux-gnu` and then `stet deploy docker`, which adds a Dockerfile and out/backup. Ship everything in out/, and give it these settings. `stet doc DEPLOY BACKUPS` has the rest.
- HOST=0.0.0.0 serves other machines, and PORT is 8080 by default. HOSTS lists the names that people call it by, separated by commas, such as notes.example.com or a router's nas.lan or nas.fritz.box. The server refuses any other, apart from an address or a local name such as localhost.
- STET_BEHIND_PROXY=https says that a proxy in front of it handles TLS. With no proxy, as on a local network, set it to `none`. Passwords and cookies then travel unencrypted.
- DATA is the folder that it saves in, which has to be on a disk that lasts. After the first start, set DATA_THERE=1, so that it won't start empty if that disk is missing. Back it up with `out/backup --from FOLDER --to NEW_FOLDER`, and never with cp.
- ADMIN_EMAIL and ADMIN_PASSWORD add an admin. Use an address that's yours, since its mail can reset the password. If no admin can sign in, a new address adds another.
- SMTP is the mail relay's HOST:PORT, and SMTP_LOGIN is user:password@HOST if it needs a login. MAIL_FROM is the sender's address, and SITE_URL is where a mail's links lead.
