# Reviews

## 2027-01-08, at 589bacd
One small bug, in what the page says. I found no wrong plan, no lost division, no panic, and no way to see another member's amounts before the close.

### The bug: a member is told of "an earlier pot" when the pot never changed
**Input.** The pot is $1,000, Trips has a least of 500, and Equipment has a most of 200. Ann hands in 600, 100, 300, and leaves the budget's screen open. A treasurer lowers Equipment's most to 150, and changes nothing else. Ann presses Hand in once. Three others hand in, and the budget is closed 49 hours later.

**Right answer.** Both the refusal and the result should say that the limits changed, or just that the budget did. The pot and the categories are the same as ever, and her amounts fit the new limits, so she can't otherwise tell why she lost her say. The last ticket asked for the same mend in the form's warning and the wait's notice.

**What it did.**
- The refusal begins "Your division was written for an earlier pot or other categories." A member gets it too if they typed every figure after the edit, on a screen that was open during it.
- Her result says, for good, "Your division was written for an earlier pot, so it wasn't counted." It says the same if a category was only renamed.

### For the owner to decide
These follow README.md and NOTES.md, but could hurt a member. I tried each.

1. **A looser limit can move the plan far from what anyone gave, with no wait.** In the ticket's case 3, everyone gave the first category its fixed $399. A treasurer removed its most and closed at once, and the plan was 1,000, 0, 0, 0. The form doesn't warn of such an edit, and members have no time to act on its mail.
2. **A treasurer can strike out one member's division.** They disable Ann, and give Trips a least of $1, which sets everyone aside. The others hand in the same figures, and after 48 hours the budget closes without her. She gets no mail, and the turnout no longer lists her. NOTES.md only rules out doing it by disabling alone.
3. **A result from three gives away whole divisions.** One who gave 500, 200, 300 sees lowest, middle and highest amounts of 500/620/710, 130/180/200 and 110/250/300. Only one pairing of the rest totals the pot: 620, 130, 250 and 710, 180, 110. That doesn't say which is whose, unless a treasurer has invited a second address of their own as one of the three.
4. **A tighter limit sets aside divisions that fit it,** as Ann's above. That's the open question in NOTES.md.
5. **A slider can stop short of the pot.** With a pot of $12,345, and no most or one above the pot, it ends at $12,300.

### What I tried
- **The built server, against a model of my own** that lists every possible division: 386 small budgets and 2,657 edits of limits, comparing who counts, the wait and the plan, with a few kills and restarts.
- **Callers:** a visitor, a newcomer and a member on calls that aren't theirs; repeated and replayed calls; 150 races of a close, a withdrawal, a hand-in and an edit; and deadlines that passed while the server was down.
- **Odd input:** negative, fractional and too many amounts; blank-looking and near-duplicate names; markup and formulas, on the page and in the download; pots such as "12.500"; and deadlines past the year 9999 and at a change of the clocks.
- **The page:** 24 categories with the largest pot; "Scale to fit the pot" on large figures, against the server's arithmetic; two treasurers editing the same limits; a restored form; a second member signing in over another's unsent figures; long text on a phone; and random clicks.

I didn't try a real mail relay, a damaged store, or a club of more than a few members.

## 2027-01-08, at 042c8bc
A second look, at what the review above left out. One more small bug, on the page. I found no wrong plan, no lost division that was in, and no panic. The code hasn't changed, so the bug above still stands.

### The bug: a withdrawn division's figures are lost if the reply doesn't come
**Input.** Ann has handed in 500, 300, 200, and has typed nothing since. She presses "Withdraw my division". The server gets that, but its reply doesn't reach her page, in either of two ways:
- The reply takes three seconds. She reloads halfway, and agrees when the browser asks whether to leave. I saw this in Chromium, on the built server.
- Its replies keep being lost until the page stops trying, though the page's other calls work. I saw this in a scene, with `:lost_reply(50), only: "withdraw"`.

**Right answer.** The editor still has 500, 300, 200, as it does after any other withdrawal and reload. NOTES.md says that a division that "has been withdrawn, is kept in its browser tab, until that's closed or its member signs out".

**What it did.** The division was withdrawn, and every field was blank, so her figures were gone from both the server and the tab. One lost reply, a spell offline, or going to another screen meanwhile lost nothing.

### For the owner to decide
These follow README.md and NOTES.md, or aren't covered there, but could hurt someone. I tried each.

1. **A deadline at the time that a refusal names is refused again.** A treasurer changes the pot a day before the deadline, with divisions in, and is told that the budget can't close until Wednesday at 9:00:01. A minute later they enter 9:01, and are told 9:01:03. They enter 9:02, and are told 9:02:05. The 48 hours run from each try, and the refusal doesn't say so.
2. **An address that never accepted its invitation gets the club's mail.** Ten days after an invitation to a mistyped address, and so after it had expired, that address was mailed a new budget's title and pot. An invitee who hasn't accepted is also in the turnout as "Not yet".
3. **Whoever has the data folder or a backup can read a division, with no trace.** I started the server on a copy with SMTP=log, reset Ann's password there, and read her amounts before the close. README.md names this gap, but members are told "Nobody else can see your amounts, not even a treasurer", and in a small club the treasurer may run the server.
4. **A late mail can tell of a lapse that's over.** While the relay was down, a budget lapsed, was opened again and closed. Afterward, a treasurer got "The club's plan is ready" and then "A budget has lapsed".

### What I tried
- **Mail, through an SMTP relay of my own:** an outage with a restart, full mailboxes among good ones, international and odd addresses, titles with line breaks and SMTP commands, and several forms of SITE_URL.
- **The store:** its log cut short, with a bit flipped, and with each file missing; reached through a link; replaced while in use; and opened by two servers. It either kept the result, or refused to start or to save.
- **A large club:** 600 members and 12 budgets of 24 categories. Each plan matched exact fractions, each member got one mail for each close, and a close took 31 ms.
- **Accounts:** joining with an invited address, inviting one that's taken or outranks the inviter, withdrawing an accepted invitation, a disabled invitee's link, and a member's address as ADMIN_EMAIL.
- **The treasurer's forms:** 32 pairings of two treasurers' changes to categories and limits; limits removed and set again; figures such as "3,000" and "4.000" in four languages; a half-typed deadline; a lapse during an edit; and a lost reply to a new budget.
- **The other screens:** double clicks on Let in, Turn away and Remove; a withdrawal while the close is being confirmed; a sign-out in another tab; a screen left open through an outage; and the result in dark mode and with print styles.

I didn't try a relay with TLS or a login, a proxy, `stet deploy` and its backups, or any browser but Chromium.
