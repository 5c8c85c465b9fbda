# Notes

## Rules that always hold
Who may see and do what:

- A visitor sees only the sign-in form and how the method works. Someone who has joined sees nothing of the club until a treasurer lets them in. Until then they may change their name five times in all, and no other call of theirs keeps adding to what the server holds.
- A member sees every budget, how many divisions are in, their own division, and each result.
- A treasurer is a member who can also open, change, close and delete a budget, see who has handed in a division, and let in, invite or disable members. An admin is a treasurer who can also give out roles.
- Nobody sees anything of another member's amounts, not even a treasurer or an admin, apart from each category's lowest, middle and highest amount once the budget has closed.
- No mail about a budget goes to an address whose invitation hasn't been accepted, whatever its role.

Limits:

- A category may have a least, a most, both or neither. No least means 0, and if the two are equal it's a fixed cost.
- A budget is refused if a least is above its most, if the leasts total more than the pot, or if every category has a most and those total less than the pot. So one that's accepted can always be divided, and any three or more divisions that count give it a plan.

Divisions:

- Only a member hands in or withdraws a division, only their own, and never after the close or the deadline. They have at most one for each budget, and it's deleted with the budget.
- Every division that counts gives each category an amount within its limits as they are now, and totals the pot exactly.
- A new pot sets aside every division that's in, and so does adding, removing, renaming or reordering a category. A change of limits alone sets one aside exactly if it rules out some division of the pot that was allowed when that one was handed in. No other edit sets any aside, and no edit changes anyone's amounts or depends on them.
- A division that was set aside never counts again, even if the edit is undone. One that was written before an edit that would have set it aside is refused.
- A withdrawal only removes the division that its member was looking at, which may be one that's set aside. It never loses their figures while they stay signed in with the tab open, whatever the connection does.

Closing:

- No budget closes with fewer than three divisions that count. If its deadline comes with fewer, it lapses: it has no result, it keeps its divisions, and nobody can hand in, withdraw, remind or close. A treasurer can delete it, or open it again by an edit that gives it a future deadline or none.
- The wait is the 48 hours after a budget's latest new pot, change of categories, or change of limits that set a division aside. No other edit starts, lengthens or ends it. While any division is set aside, even a disabled member's, the budget can't close before the wait's end, and an edit that would leave the deadline before that moment is refused and changes nothing.
- If a refused edit would itself have started the wait, or started it again, the refusal suggests a deadline. The same edit with that deadline is never refused for the wait, if it's saved within the hour.
- A closed budget is never changed, reopened or deleted.

Results:

- The result is made from every division that counts, once each, and from no other. It follows the limits as they are at the close.
- The plan is each category's middle amount, multiplied by one common factor so that the shares total the pot exactly. A category that would pass one of its limits is held there instead. No share is negative.
- If money is left even with every category whose middle is above zero at its most, those are held there. The others share the rest in the same way, as if their middles were equal.
- Spare dollars go to the largest remainders, one each, and never to an exact share with no remainder.

## Other rules that a user would notice
Budgets and their forms:

- Amounts are whole dollars. A pot is from $1 to $1,000,000,000, and has 2 to 24 categories with different names.
- A limit is from $0 to $1,000,000,000, and a most may exceed the pot. A most of $0 is a fixed cost of $0. Limits for a category that isn't listed are ignored.
- A least of $0 is the same as none. Adding or removing one sets nothing aside and mails nobody, and only the form and the download show it.
- A new budget's form starts from the newest budget's categories and their limits. A category only has fields for limits if it has some, or once a treasurer asks for them. Removing a category removes its limits.
- A half-written budget or edit stays on its device, for that account alone, until it's saved or canceled.
- The edit form warns of a new pot, a change of categories, or limits that rule out a division that's allowed now. It does so even if there's none to set aside yet, since one may come in before the edit is saved.

Dividing the pot:

- A division with an amount outside its limits is refused, naming the first such category and its limit.
- The editor starts each category that has no figure at its least, and fills in a fixed cost whatever the member had there. Any other figure outside its limits stays, is marked, and stops Hand in.
- A slider's ends give exactly its category's least, and the smaller of its most and the pot. "Give it the rest" stops at the limits too. "Scale to fit the pot" and "Split equally" follow the plan's rule, with the member's figures or with equal ones as the middles.
- Figures that haven't been handed in, or have been withdrawn, are kept in their browser tab until that's closed or their member signs out. If an edit meanwhile would have set them aside, they're refused once, so that their member checks them.
- That refusal, and the result's note on a division that wasn't counted, say that the pot, the categories or their limits changed, whichever it was.
- If a member hands in from two devices, the division that reaches the server last is the one that counts.
- The editor shows the division that's in after a withdrawal that's refused or never arrives. It also does after one with no reply, if a newer division comes from another device before the tab learns that it went through.

Closing and the result:

- A budget's screen says while it has fewer than three divisions, and a treasurer is warned before a close with just three.
- The screen and each refusal give the end of a running wait in the reader's time zone, rounded up to the second. A close that's both too soon and short of divisions is told of the wait first.
- An edit that's refused for a wait that it would start is told instead that the 48 hours run from when it's saved. The suggested deadline is 49 hours after that try, rounded up to a whole minute, in the reader's time zone. If that falls in the second pass of an hour that their clocks repeat, which the form can't take, it's the end of that hour.
- A close or a deletion is refused if the pot, the categories, their limits or the number of divisions that count has changed since its treasurer looked.
- The middle of an even number of amounts is halfway between the two middle ones. A half dollar is kept until the scaling is done.
- When remainders tie, the spare dollar goes to the category that's listed first.
- Scaling can give a category more than anyone gave it, or less, and only its limits cap that.
- A range whose ends are equal gives its figure once.
- The working always marks a fixed cost as held. Any other category whose share lands exactly on a limit, without passing it, isn't marked.

Mail:

- Members are mailed when a budget opens, when their division is set aside, when it still counts after a change of limits, and when the budget closes, unless they did that themselves. Someone whose division is still set aside is mailed again whenever the wait starts again.
- A treasurer can mail a reminder to those who haven't handed in, at most once an hour for each budget.
- Each treasurer, including each admin, is mailed once for each lapse. When a budget opens again, the other members with no division that counts are mailed as at an opening. If that edit sets their division aside, they're mailed about that too.
- No other edit mails anyone.

People:

- Once an invitation is accepted, its member is mailed like any other, but not what they missed. Until then the turnout lists them as "Invited" and counts them in its total, and a reminder doesn't count them. If only they are left, it says that there's nobody to remind.
- Withdrawing an invitation ends its link and frees its address.
- A division still counts if its member is later disabled. The turnout only lists a disabled member whose division counts.
- Saving a name as it already is doesn't count toward a newcomer's five changes.
- If one treasurer lets a newcomer in and another turns them away, the first to reach the server stands.
