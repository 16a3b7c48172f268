# Notes

## Open questions
There are none.

## Rules that must always hold
Who may see and do what:

| Person | Sees | Does |
|-|-|-|
| A visitor, or a member with no building | Nothing about the campus | Joins and signs in |
| A steward | Events, and each building's stewards, totals and credit. Items, limits, instructions and reasons only for their own buildings | Lists their building's items and their limits, marks them essential, and confirms, declines and restores them |
| An operator | Everything | Adds buildings and names their stewards, declares and ends events, asks for cuts, withdraws requests, releases cuts, and invites or disables members |
| An admin | Everything | What an operator does, and gives out roles |

1. Only confirmed cuts count toward the target, and only until they're restored.
2. Only confirmed cuts earn a building credit, and credit ends when the item is restored.
3. An item that's marked essential today is never proposed, and can't be asked for by hand either.
4. Only a building's own steward can confirm, decline or restore for it, or change its list.
5. Proposals start with the buildings that have given up the fewest kilowatt-hours in past events.
6. No item counts twice at the same time.
7. Only one event runs at a time. Nothing is asked for or confirmed once it has ended.
8. The record isn't rewritten. A request keeps the kilowatts and the limit that it was made with, an answer or a release keeps its author and its time, and an event that has ended stays as it was.
9. Only an operator runs events, asks for cuts, releases them, and says who a building's stewards are.
10. An event starts and ends at the time that it's declared and ended, and is never removed.
11. An item stays in its building, and can't be resized or removed while it's asked for or off in the running event.
12. A building can only be removed while it has no items and has never been asked for a cut.
13. No item becomes essential while it counts toward the target.
14. Nobody makes themselves a steward while an event runs.
15. Changing the target never changes what a report says of the time before the change.
16. No release leaves the unreleased cuts below the target, even when two operators act at once.
17. Releasing a cut, or its falling due, never changes the savings or anyone's credit.
18. No mail tells a steward to switch on an item that's off in the running event, unless that cut is released or due.
19. Only operators and admins get the list of what's still off, and a reminder names only its reader's own items.
20. Neither that list nor a reminder changes any request, credit or report.
21. A steward's page confirms only the request that its question named.
22. While an event runs, no mail tells a steward to switch an item on, unless its cut is released or due, or its request was called off.
23. No release of a cut that isn't leaving takes the cuts that aren't leaving below the target.
24. An item isn't removed while its cut is listed as left off.

## Other rules
- A building may have several stewards, and a person may look after several buildings.
- An operator or an admin may be a steward, but their role is never enough to answer. During an event, a change that would add its own author to a building's stewards is refused whole, and another operator has to name them. They may still edit a building that's theirs already, or step down.
- Who named a steward, or took a mark off, isn't shown. The app can't tell that two accounts are one person's, so an operator may name a second account of their own.
- In the log, a restored request shows who confirmed it and when, as well as who restored it and when. A released one shows who released it and when, even once it's restored.
- No two buildings have the same name, whatever its capitals.
- Someone is a steward from when they're named, even if they haven't accepted their invitation, or it has expired.
- Disabling an account takes that person off their buildings. Enabling it doesn't put them back.
- Kilowatts are entered to a tenth, from 0.1 to 500,000. Nobody checks an item's listed size, which counts in full once it's confirmed.
- A "promised" cut is the size that a steward listed for an item, once that item has been asked for. An item is confirmed whole or not at all.
- "Essential today" lasts until midnight in the campus's time zone, or for 24 hours if no zone has been chosen. Changing the zone doesn't move marks that have been made.
- Declining a request marks its item essential today, and marking an item essential declines a request that's waiting for it. An item that's off in the running event has to be restored before it can be marked. The steward can always take a mark off, and confirming an item clears an old one, so that setting the clock back can't revive it.
- If one item in a batch can no longer be asked for, or has had its name, size or limit changed since the operator was shown it, none of the batch is sent. A building with no steward can't be asked.
- When an event ends, its unanswered requests lapse.
- During an event, a cut that was left off is on its steward's page under "Still off from an earlier event". It counts for nothing in the running event. Restoring it is logged under its own event, as it is between events, and starts no rest. It can't be released and isn't leaving, but it's flagged once it's overdue.
- Such a cut is hidden while a new request for its item waits, and is listed again if that's withdrawn or lapses. Once the new one is confirmed or declined, the old cut is never listed or mailed again, though its event's log still has it as Confirmed, and its credit stands. While it isn't listed, it can't be restored, and isn't flagged as overdue.
- Between events, an operator's first screen has "Still off", unless nothing is. It has the total, and each cut that a steward's page lists as left off, or would if its building had a steward. Overdue cuts are flagged and come first, earliest due first, and the rest follow, longest off first. Ties go to the earlier request. A cut has the name and size that it was asked for with.
- A steward who tries to remove an item that's listed as left off is told to restore it first, but may edit it. A cut whose item was removed under an older version stays listed, and can be restored.
- Credit ends when the item is restored or the event ends, whichever is first. The running event doesn't count toward whose turn it is to be asked.
- Credit is an item's kilowatts times the whole seconds that it was off. Buildings with exactly the same credit take turns in alphabetical order, whatever their capitals and accents, with Hall 2 before Hall 10, and a new building starts with none.
- A proposal uses up one building before it goes on to the next, largest item first. Its last item is the smallest in that building that closes the gap. The operator may also ask for any item out of turn, unless it's essential.
- Proposals of whom to ask cover the target, less the unanswered requests and the cuts that aren't leaving. An unanswered request doesn't reduce the shortfall, but it's counted here even if its building has lost its last steward, which the operator is shown.
- An item that was withdrawn in the running event rests for an hour. One that was restored in it rests for as long as it was off, and for an hour at least. A resting item isn't proposed, even if the campus is short without it. It can be asked for by hand, which doesn't cut its rest short.
- "It's off" asks first, naming the item and its building, and nothing is confirmed until the steward accepts. If that request is answered, withdrawn or lapses meanwhile, the question closes and the page says so. Accepting before the page has heard confirms nothing.
- A steward's page has the waiting requests first, and then any overdue cuts. A released cut is under "You can switch back on" instead, even if it's overdue.
- An item may have a limit, which is its longest time off, in whole hours from 1 to 72. Its steward can change that at any time, and it then applies to later requests. A cut is due that long after it's confirmed, and is overdue from that moment until it's restored. Time off doesn't carry over between events, so if an item was left off and is confirmed again, its limit and its "off since" run from the latest confirmation.
- A cut is leaving once it's released, or from 30 minutes before it's due. A released or overdue cut counts and earns credit until its steward restores it, which needs no release. Every steward sees how much is leaving, even though that can give a limit away when few cuts are off.
- An operator can release one cut or several, and can't take that back, so the page asks first, unless it's the proposal that's being sent. It's refused whole if any of them is already released, is named twice or isn't off in the running event, or if the unreleased cuts would then be below the target. If any of them isn't leaving, it's also refused whole if the cuts that aren't leaving would then be below the target. Each refusal for falling short gives both figures, and if both apply, it's the first that's given. Unanswered requests never help, and a leaving cut that isn't released helps only a release of other leaving cuts. The target can still be raised afterward.
- Proposed releases go through the unreleased cuts, taking each that passes, given those already taken. First come those that are leaving, earliest due first, and one passes if the unreleased cuts would still meet the target. Then come the others that have been off for at least an hour, and one passes if the cuts that aren't leaving would still meet it. Among those, the building that has given up the most goes first, counting this event so far, with ties in alphabetical order, and within a building the largest goes first. Any other tie goes to the earlier request.
- If the server's clock is set back during a cut, the cut loses that much credit and that much of the report's chart, up to all of it.
- If the server's clock is set back between two cuts of one item, the report's chart and peak count the second from the end of the first. Each still earns its own credit.
- Each time a building is asked, its stewards are mailed all that they have yet to answer. When an event ends, every steward is mailed what they still have off, from that event or an earlier one. Someone who is added to a building's stewards is mailed whichever of those lists applies. An empty list isn't sent.
- Two hours after an event ends, or as soon after that as the server is up, whoever is a steward by then gets one mail, "Reminder: still switched off", with the cuts from that event that their page lists as left off. An empty list isn't sent, and there's no second reminder. If the mail is held up, it has what's listed when it goes. It's dropped if an event is running at any try to send it, even a try that the relay wouldn't have taken, since that event's closing mail lists those cuts. An event that ended before there were reminders brings none.
- When a request is withdrawn or lapses, its building's stewards are mailed that the item is no longer needed, and can stay on or be switched back on. The same mail has what they have yet to answer, or at an event's end what they still have off. A mail that was held up never says this of an item that's asked for or off in the running event.
- A release is mailed once to each of its stewards, naming their own cuts in it. A cut that's still off when it falls due in the running event gets a mail of its own, even if it's been released. Someone who is added to a building's stewards is mailed its released and overdue cuts. If such a mail is held up, it leaves out a cut that has been restored or whose event has ended, and if the clock is set back, it waits until its cuts are due again.
- A cut that's listed as left off when it falls due brings its stewards that same mail, once, whether or not an event is running, or as soon after that as the server is up. One that's hidden or replaced at the time brings none, even if it's listed again, and a mail that's held up leaves out one that's no longer listed. A cut that fell due under a version without this mail brings none, but one that fell due while the server was stopped for the upgrade does.
- The roll call counts each item once, by its latest request that wasn't withdrawn. A report's "Confirmed" has every item that was confirmed at some point. If an item was resized in between, that's its largest cut, and the report's "Promised" counts it at no less.
- Each change of target is kept, with its time. A report and the list of past events say for how long the savings were below the target then in force, or that they never were, and the chart's target line follows the changes. The wait for the first confirmations counts as short. The report's heading and the list's "Target" have the last target. An event that was saved without its changes had its saved target from its start.
- If the server's clock is set back between two changes of target, a report counts the second from the time of the first.
