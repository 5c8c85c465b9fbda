# Notes

## Rules that always hold
Who may see and do what:

- A visitor sees only the sign-in form and how the method works. Someone who has joined sees nothing of the club until a treasurer lets them in.
- A member sees every budget, how many divisions are in, their own division, and each result.
- A treasurer is a member who can also open, change, close and delete a budget, see who has handed in a division, and let in, invite or disable members.
- An admin is a treasurer who can also give out roles.
- Someone who's waiting to be let in may change their name five times in all, and no other call of theirs keeps adding to what the server holds. Members aren't limited.

Limits:

- A category may have a least, a most, both or neither. No least means 0, and if the two are equal it's a fixed cost.
- A budget is refused if a least is above its most, if the leasts total more than the pot, or if every category has a most and those total less than the pot. So one that's accepted can always be divided, and any three or more divisions that count give it a plan.
- Every division that counts, and every plan, keeps each category within its limits.

Divisions:

- Nobody sees anything of another member's amounts before the close, not even a treasurer or an admin. A lapsed budget shows nothing of them either.
- After the close, members see only each category's lowest, middle and highest amount. That range is always shown.
- Only a member hands in a division, only their own, and at most one for each budget.
- A division gives an amount to every category, and totals the pot exactly.
- A division written for an earlier pot is refused, and one that's already in never counts toward the new pot.
- A withdrawal only removes the division that its member was looking at.
- No division is handed in, changed or withdrawn after the close or the deadline.
- A deleted budget's divisions are deleted with it.

Closing:

- No budget closes, by a treasurer or at its deadline, with fewer than three divisions that count. If its deadline comes with fewer, it lapses.
- No budget closes within 48 hours of its latest change of pot, categories or limits while a division is still set aside. An edit that would leave the deadline before the end of that wait is refused, and changes nothing.
- A lapsed budget has no result, and keeps its divisions. Nobody can hand in, withdraw, remind or close. A treasurer can delete it, or open it again by an edit that gives it a future deadline or none.

Results:

- The result is made from every division of the budget's current pot, categories and limits, once each, and from no other.
- The result is each category's middle amount, multiplied by one common factor so that the shares total the pot exactly. A category that would pass one of its limits is held there instead. No share is negative.
- If money is left even with every category whose middle is above zero at its most, those are held there. The others share the rest in the same way, as if their middles were equal.
- Spare dollars go to the largest remainders, one each, and never to an exact share with no remainder.
- With no limits, that's plain scaling of the middles, or an equal split if they're all zero.
- A closed budget is never changed, reopened or deleted.

## Other rules that a user would notice
- Amounts are whole dollars. A pot is from $1 to $1,000,000,000, and has 2 to 24 categories with different names.
- The middle of an even number of amounts is halfway between the two middle ones. A half dollar is kept until the scaling is done.
- When remainders tie, the spare dollar goes to the category that's listed first.
- Scaling can give a category more than anyone gave it, or less, and only its limits cap that.
- A limit is from $0 to $1,000,000,000, and a most may exceed the pot. A most of $0 is a fixed cost of $0.
- A least of $0 is the same as none. Adding or removing one sets nothing aside, and only the form and the download show it.
- The working always marks a fixed cost as held. Any other category whose share lands exactly on a limit, without passing it, isn't marked.
- A division with an amount outside its limits is refused, naming the first such category and its limit.
- The editor starts each category that has no figure at its least, and fills in a fixed cost whatever the member had there. Any other figure outside its limits stays, is marked, and stops Hand in.
- A slider runs from its category's least to its most, and "Give it the rest" stops at those too. "Scale to fit the pot" and "Split equally" follow the plan's rule, with the member's figures or with equal ones as the middles.
- A new pot sets aside every division that's in, until its member hands in a new one. So does adding, removing, renaming or reordering a category, or adding, changing or removing a limit, even one that every division keeps to. Going back to an earlier figure doesn't bring them back.
- A new title, note or deadline sets nothing aside, and mails nobody unless it opens a lapsed budget again.
- Treasurers may close early, bring a deadline forward, and let people in while a budget is open. They're warned before a close with just three divisions.
- A budget's screen says while it has fewer than three divisions. It and each refusal say when a wait ends, in the reader's time zone, rounded up to the second. A deadline may be exactly at the wait's end.
- A member can withdraw a division that's set aside. One that a disabled member left keeps the wait going for its full 48 hours.
- A budget that closed before three were needed keeps its result. A change of pot or categories from before there were waits starts none.
- A division still counts if its member is later disabled, so a treasurer can't strike one out that way.
- If a member hands in from two devices, the division that reaches the server last is the one that counts. A withdrawal is refused if they've handed in again since they saw it.
- Members are mailed when a budget opens, when their division is set aside, and when it closes, unless they did that themselves. Someone whose division is still set aside is mailed again at each new pot or change of categories. A treasurer can mail a reminder to those who haven't handed in, at most once an hour for each budget.
- Each treasurer, including each admin, is mailed once for each lapse. When a budget opens again, the other members with no division that counts are mailed as at an opening. If that edit sets their division aside, they're mailed about that too.
- Saving a name as it already is doesn't count toward a newcomer's five changes.
- If one treasurer lets a newcomer in and another turns them away, the first to reach the server stands.
- A new budget's form starts from the newest budget's categories and their limits. A category only has fields for limits if it has some, or once a treasurer asks for them. Removing a category removes its limits. A half-written budget or edit stays on its device, for that account alone, until it's saved or canceled.
- A division that hasn't been handed in, or has been withdrawn, is kept in its browser tab, until that's closed or its member signs out. If the pot or the categories change meanwhile, it's refused once, so that its member checks it.
