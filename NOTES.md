# Notes

## Rules that always hold
Who may see and do what:

- A visitor sees only the sign-in form and how the method works. Someone who has joined sees nothing of the club until a treasurer lets them in.
- A member sees every budget, how many divisions are in, their own division, and each result.
- A treasurer is a member who can also open, change, close and delete a budget, see who has handed in a division, and let in, invite or disable members.
- An admin is a treasurer who can also give out roles.
- No mail about a budget goes to an address whose invitation hasn't been accepted, whatever its role.
- Someone who's waiting to be let in may change their name five times in all, and no other call of theirs keeps adding to what the server holds. Members aren't limited.

Limits:

- A category may have a least, a most, both or neither. No least means 0, and if the two are equal it's a fixed cost.
- A budget is refused if a least is above its most, if the leasts total more than the pot, or if every category has a most and those total less than the pot. So one that's accepted can always be divided, and any three or more divisions that count give it a plan.
- Every division that counts, and every plan, keeps each category within its limits.

Divisions:

- Nobody sees anything of another member's amounts before the close, not even a treasurer or an admin. A lapsed budget shows nothing of them either.
- After the close, members see only each category's lowest, middle and highest amount. That range is always shown.
- Only a member hands in a division, only their own, and at most one for each budget.
- A division gives an amount to every category, and totals the pot exactly.
- A division written for an earlier pot is refused, and one that's already in never counts toward the new pot.
- A withdrawal only removes the division that its member was looking at.
- Withdrawing never loses a member's figures while they stay signed in with the tab open, whatever the connection does.
- No division is handed in, changed or withdrawn after the close or the deadline.
- A deleted budget's divisions are deleted with it.

Edits:

- A new pot sets aside every division that's in. So does adding, removing, renaming or reordering a category.
- Any other change of limits keeps a division counting exactly if the new limits allow every division of the pot that was allowed when it was handed in. Otherwise it's set aside, even if its own amounts are within them. What an edit does never depends on anyone's amounts, since secrecy comes first.
- Every division that counts totals the pot, and is within the limits as they are now.
- An edit never changes anyone's amounts, and a division that was set aside never counts again, even if the budget goes back to what it was.

Closing:

- No budget closes, by a treasurer or at its deadline, with fewer than three divisions that count. If its deadline comes with fewer, it lapses.
- While a division is still set aside, no budget closes within 48 hours of its latest new pot, change of categories, or change of limits that set a division aside. No other edit starts, lengthens or ends that wait. An edit that would leave the deadline before its end is refused, and changes nothing.
- If that edit would itself start the wait, or start it again, its refusal suggests a deadline. The same edit with that deadline is never refused for the wait, if it's saved within the hour.
- A lapsed budget has no result, and keeps its divisions. Nobody can hand in, withdraw, remind or close. A treasurer can delete it, or open it again by an edit that gives it a future deadline or none.

Results:

- The result is made from every division that counts, once each, and from no other. It follows the limits as they are at the close.
- The result is each category's middle amount, multiplied by one common factor so that the shares total the pot exactly. A category that would pass one of its limits is held there instead. No share is negative.
- If money is left even with every category whose middle is above zero at its most, those are held there. The others share the rest in the same way, as if their middles were equal.
- Spare dollars go to the largest remainders, one each, and never to an exact share with no remainder.
- With no limits, that's plain scaling of the middles, or an equal split if they're all zero.
- A closed budget is never changed, reopened or deleted.

## Other rules that a user would notice
- Amounts are whole dollars. A pot is from $1 to $1,000,000,000, and has 2 to 24 categories with different names.
- The middle of an even number of amounts is halfway between the two middle ones. A half dollar is kept until the scaling is done.
- When remainders tie, the spare dollar goes to the category that's listed first.
- Scaling can give a category more than anyone gave it, or less, and only its limits cap that.
- A limit is from $0 to $1,000,000,000, and a most may exceed the pot. A most of $0 is a fixed cost of $0.
- A least of $0 is the same as none. Adding or removing one sets nothing aside and mails nobody, and only the form and the download show it.
- Limits for a category that isn't listed are ignored.
- The working always marks a fixed cost as held. Any other category whose share lands exactly on a limit, without passing it, isn't marked.
- A division with an amount outside its limits is refused, naming the first such category and its limit.
- The editor starts each category that has no figure at its least, and fills in a fixed cost whatever the member had there. Any other figure outside its limits stays, is marked, and stops Hand in.
- A slider's ends give exactly its category's least, and the smaller of its most and the pot. "Give it the rest" stops at the limits too. "Scale to fit the pot" and "Split equally" follow the plan's rule, with the member's figures or with equal ones as the middles.
- The edit form warns of a new pot, a change of categories, or limits that rule out a division that's allowed now. It does so even if there's none to set aside yet, since one may come in before the edit is saved.
- If a limit is loosened and then tightened again, who is set aside shows a treasurer who handed in between the two edits.
- A range whose ends are equal gives its figure once.
- A new title, note or deadline sets nothing aside, and mails nobody unless it opens a lapsed budget again.
- Treasurers may close early, bring a deadline forward, and let people in while a budget is open. They're warned before a close with just three divisions.
- A budget's screen says while it has fewer than three divisions. It and each refusal say when a wait that's already running ends, in the reader's time zone, rounded up to the second. A deadline may be exactly at the wait's end.
- A refused edit that would start the wait, or start it again, is told instead that the 48 hours run from when it's saved. The suggested deadline is 49 hours after that try, rounded up to a whole minute, in the reader's time zone. If that falls in the second pass of an hour that their clocks repeat, which the form can't take, it's the end of that hour.
- A member can withdraw a division that's set aside. One that a disabled member left keeps the wait going for its full 48 hours.
- A budget that closed before three were needed keeps its result. A change of pot or categories from before there were waits starts none.
- A division still counts if its member is later disabled, so disabling alone doesn't strike one out.
- If a member hands in from two devices, the division that reaches the server last is the one that counts. A withdrawal is refused if they've handed in again since they saw it.
- Members are mailed when a budget opens, when their division is set aside, and when it closes, unless they did that themselves. Someone whose division is still set aside is mailed again whenever the wait starts again. A treasurer can mail a reminder to those who haven't handed in, at most once an hour for each budget.
- A member whose division still counts after a change of limits gets one mail that says so, unless they made the edit.
- Each treasurer, including each admin, is mailed once for each lapse. When a budget opens again, the other members with no division that counts are mailed as at an opening. If that edit sets their division aside, they're mailed about that too.
- Once an invitation is accepted, its member is mailed like any other, but not what they missed. Until then the turnout lists them as "Invited" and counts them in its total, and a reminder doesn't count them. If only they are left, it says that there's nobody to remind.
- Saving a name as it already is doesn't count toward a newcomer's five changes.
- If one treasurer lets a newcomer in and another turns them away, the first to reach the server stands.
- A new budget's form starts from the newest budget's categories and their limits. A category only has fields for limits if it has some, or once a treasurer asks for them. Removing a category removes its limits. A half-written budget or edit stays on its device, for that account alone, until it's saved or canceled.
- A division that hasn't been handed in, or has been withdrawn, is kept in its browser tab, until that's closed or its member signs out. If an edit meanwhile would have set it aside, it's refused once, so that its member checks it.
- That refusal, and the result's note on a division that wasn't counted, say that the pot, the categories or their limits changed, whichever it was.
- A withdrawal that's refused, or never arrives, leaves the editor showing the division that's in. So does one with no reply, if a newer division comes from another device before the tab learns that it went through.
- A close or a deletion is refused if the limits have changed since its treasurer looked, even if every division was kept.
