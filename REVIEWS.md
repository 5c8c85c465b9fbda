# Reviews

## 2027-01-08, at 589bacd
One small bug, in what the page says. I found no wrong plan, no lost division, no panic, and no way to see another member's amounts before the close.

### The bug: a member is told of "an earlier pot" when the pot never changed
**Input.** The pot is $1,000, Trips has a least of 500, and Equipment has a most of 200. Ann hands in 600, 100, 300, and leaves the budget's screen open. A treasurer lowers Equipment's most to 150, and changes nothing else. Ann presses Hand in once. Three others hand in, and the budget is closed 49 hours later.

**Right answer.** Both the refusal and the result should say that the limits changed, or just that the budget did. The pot and the categories are the same as ever, and her amounts fit the new limits, so she can't otherwise tell why she lost her say. The last ticket asked for the same mend in the form's warning and the wait's notice.

**What it did.**
- The refusal begins "Your division was written for an earlier pot or other categories." A member gets it too if they typed every figure after the edit, on a screen that was open during it.
- Her result says, for good, "Your division was written for an earlier pot, so it wasn't counted." It says the same if a category was only renamed.

### For the owner to decide
These follow README.md and NOTES.md, but could hurt a member. I tried each.

1. **A looser limit can move the plan far from what anyone gave, with no wait.** In the ticket's case 3, everyone gave the first category its fixed $399. A treasurer removed its most and closed at once, and the plan was 1,000, 0, 0, 0. The form doesn't warn of such an edit, and members have no time to act on its mail.
2. **A treasurer can strike out one member's division.** They disable Ann, and give Trips a least of $1, which sets everyone aside. The others hand in the same figures, and after 48 hours the budget closes without her. She gets no mail, and the turnout no longer lists her. NOTES.md only rules out doing it by disabling alone.
3. **A result from three gives away whole divisions.** One who gave 500, 200, 300 sees lowest, middle and highest amounts of 500/620/710, 130/180/200 and 110/250/300. Only one pairing of the rest totals the pot: 620, 130, 250 and 710, 180, 110. That doesn't say which is whose, unless a treasurer has invited a second address of their own as one of the three.
4. **A tighter limit sets aside divisions that fit it,** as Ann's above. That's the open question in NOTES.md.
5. **A slider can stop short of the pot.** With a pot of $12,345, and no most or one above the pot, it ends at $12,300.

### What I tried
- **The built server, against a model of my own** that lists every possible division: 386 small budgets and 2,657 edits of limits, comparing who counts, the wait and the plan, with a few kills and restarts.
- **Callers:** a visitor, a newcomer and a member on calls that aren't theirs; repeated and replayed calls; 150 races of a close, a withdrawal, a hand-in and an edit; and deadlines that passed while the server was down.
- **Odd input:** negative, fractional and too many amounts; blank-looking and near-duplicate names; markup and formulas, on the page and in the download; pots such as "12.500"; and deadlines past the year 9999 and at a change of the clocks.
- **The page:** 24 categories with the largest pot; "Scale to fit the pot" on large figures, against the server's arithmetic; two treasurers editing the same limits; a restored form; a second member signing in over another's unsent figures; long text on a phone; and random clicks.

I didn't try a real mail relay, a damaged store, or a club of more than a few members.
