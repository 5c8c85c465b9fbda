# Notes

## Open questions
The brief leaves these open. Each says what the app does today.

- **Should members be sure of time to answer?** They aren't. A treasurer can set every division aside a minute before the deadline, even by adding a space to a category's name, and then hand in the only one that counts. They can also close early, or bring a deadline forward with no mail. The result is final. The alternative is a quorum, or a least time between a change and the close.
- **Should the range be hidden when few divisions are in?** It's always shown, as the brief says. With one division it's that division, with two each member can work out the other's, and a treasurer knows whose they are. Even with four, a member can often work out every amount from their own. A treasurer is warned before closing with three or fewer, but a deadline closes with no warning. The alternative is a least number of divisions for a close, since with one or two the plan alone gives them away.
- **Should a new note on a category set divisions aside?** It doesn't, and nobody is mailed, though it can change what the money is for. The alternative is to treat it as a new name.
- **What is the middle of an even number of amounts?** Halfway between the two middle ones. A half dollar is kept until the scaling is done.
- **Who gets a spare dollar when remainders tie?** The category that's listed first.
- **What happens to a division that was already handed in when the pot changes?** It's set aside, and doesn't count until its member hands in a new one. Scaling it for them would put words in their mouth.
- **Does changing the categories count as a new pot?** Yes: adding, removing, renaming or reordering one does. Going back to an earlier figure doesn't bring earlier divisions back.
- **Can members see each other's divisions after the close?** No, only each category's lowest, middle and highest amount.
- **May a category get more than anyone gave it, or less?** Yes. Scaling the middles, as the brief says to, can take a share outside the range of answers, and nothing caps it.
- **What if nobody hands in a division?** A treasurer can't close such a budget. If its deadline closes it, every middle counts as zero, so the pot is split equally.
- **Who keeps each person to one vote?** Any one treasurer can invite or let in any address, including their own others, even while a budget is open. The alternative is to need an admin, or to fix the roll when a budget opens.
- **Should strangers be able to join and wait?** They can, with only Stet's default limits. By changing their name over and over, each such account can hold about 70 MB of the server's memory for a day. The alternative is to set `anyone_may_join` to false, or to limit each account's calls.

## Rules that always hold
Who may see and do what:

- A visitor sees only the sign-in form and how the method works. Someone who has joined sees nothing of the club until a treasurer lets them in.
- A member sees every budget, how many divisions are in, their own division, and each result.
- A treasurer is a member who can also open, change, close and delete a budget, see who has handed in a division, and let in, invite or disable members.
- An admin is a treasurer who can also give out roles.

Divisions:

- Nobody sees anything of another member's amounts before the close, not even a treasurer or an admin.
- Only a member hands in a division, only their own, and at most one for each budget.
- A division gives an amount to every category, and totals the pot exactly.
- A division written for an earlier pot is refused, and one that's already in never counts toward the new pot.
- A withdrawal only removes the division that its member was looking at.
- No division is handed in, changed or withdrawn after the close or the deadline.
- A deleted budget's divisions are deleted with it.

Results:

- The result is made from every division of the budget's current pot and categories, once each, and from no other.
- The result is each category's middle amount, scaled to total the pot exactly. No share is negative.
- Spare dollars go to the largest remainders, one each.
- If every middle amount is zero, the pot is split equally.
- A closed budget is never changed, reopened or deleted.

## Other rules that a user would notice
- Amounts are whole dollars. A pot is from $1 to $1,000,000,000, and has 2 to 24 categories with different names.
- A division still counts if its member is later disabled, so a treasurer can't strike one out that way.
- If a member hands in from two devices, the division that reaches the server last is the one that counts. A withdrawal is refused if they've handed in again since they saw it.
- Members are mailed when a budget opens, when their division is set aside, and when it closes, unless they did that themselves. Someone whose division is still set aside is mailed again at each new pot or change of categories. A treasurer can mail a reminder to those who haven't handed in, at most once an hour for each budget.
- If one treasurer lets a newcomer in and another turns them away, the first to reach the server stands.
- A new budget's form starts from the newest budget's categories. A half-written budget or edit stays on its device, for that account alone, until it's saved or canceled.
- A division that hasn't been handed in, or has been withdrawn, is kept in its browser tab, until that's closed or its member signs out. If the pot or the categories change meanwhile, it's refused once, so that its member checks it.
