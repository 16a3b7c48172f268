# Notes

## Open questions
There are none.

## Rules that must always hold
README.md says what the words mean, such as "cut", "leaving" and "left off".

### Who may see and do what
| Person | Sees | Does |
|-|-|-|
| A visitor, or a member with no building | Nothing about the campus | Joins and signs in |
| A steward | Events, and each building's stewards, totals and credit. Items, limits, instructions and reasons only for their own buildings | Lists their building's items and their limits, marks them essential, and confirms, declines and restores them |
| An operator | Everything | Adds buildings and names their stewards, declares and ends events, asks for cuts, withdraws requests, releases cuts, and invites or disables members |
| An admin | Everything | What an operator does, and gives out roles |

1. Only a building's own steward can confirm, decline or restore for it, or change its list.
2. Only an operator runs events, asks for cuts, releases them, and says who a building's stewards are.
3. Nobody makes themselves a steward while an event runs.
4. Only operators and admins get the Still off list, and a reminder names only its reader's own items.
5. A steward's page confirms only the request that its question named.

### Savings and turns
6. Only confirmed cuts count toward the target or earn a building credit, and only until they're restored.
7. No item counts twice at the same time.
8. An item that's marked essential today is never proposed, and can't be asked for by hand either. No item becomes essential while it counts toward the target.
9. Proposals start with the buildings that have given up the fewest kilowatt-hours in past events.

### Switching back on
10. No release leaves the unreleased cuts below the target, even when two operators act at once. Nor does a release of a cut that isn't leaving take the cuts that aren't leaving below the target.
11. While an event runs, no mail tells a steward to switch an item on unless its cut is released or due, or its request was called off. If the item is off in the running event, that very cut has to be released or due.

### The record
12. The record isn't rewritten. A request keeps the kilowatts and the limit that it was made with, an answer or a release keeps its author and its time, and an event that has ended stays as it was.
13. Only one event runs at a time. It starts and ends at the time that it's declared and ended, and is never removed. Nothing is asked for or confirmed once it has ended.
14. Changing the target never changes what a report says of the time before the change.
15. A release, a cut's falling due, the Still off list and a reminder never change the savings or anyone's credit. The last two change no request or report either.
16. An item stays in its building. It can't be resized or removed while it's asked for or off in the running event, nor removed while its cut is left off.
17. A building can only be removed while it has no items and has never been asked for a cut.

## Other rules

### Buildings and stewards
- No two buildings have the same name, whatever its capitals.
- A building may have several stewards, and a person may look after several buildings.
- Someone is a steward from when they're named, even if they haven't accepted their invitation, or it has expired. Deleting the invitation or disabling the account takes them off their buildings, and enabling it doesn't put them back.
- An operator or an admin may be a steward, but their role is never enough to answer. During an event, a change that would add its own author to a building's stewards is refused whole, and another operator has to name them. They may edit a building that's theirs already, or step down.

### Items
- Kilowatts are entered to a tenth, from 0.1 to 500,000. An item is confirmed whole or not at all, and counts at its listed size, which nobody checks.
- "Essential today" lasts until midnight in the campus's time zone, or for 24 hours if no zone has been chosen. Changing the zone doesn't move marks that have been made.
- Declining a request marks its item essential today, and marking an item declines a request that's waiting for it. The steward can always take a mark off.
- A limit is in whole hours from 1 to 72. Its steward can change it at any time, and it then applies to later requests.

### Whom to ask
- Credit is an item's kilowatts times the whole seconds that it was off, until it was restored or the event ended. A new building starts with none, and the running event doesn't count toward whose turn it is to be asked.
- Buildings with exactly the same credit take turns in alphabetical order, whatever their capitals and accents, with Hall 2 before Hall 10.
- A proposal covers the target, less the unanswered requests and the cuts that aren't leaving. An unanswered request is counted here even if its building has lost its last steward, which the operator is shown.
- A proposal uses up one building before it goes on to the next, largest item first. Its last item is the smallest in that building that closes the gap. The operator may also ask for an item out of turn.
- An item that was withdrawn in the running event rests for an hour. One that was restored in it rests for as long as it was off, and for an hour at least. A resting item isn't proposed, even if the campus is short without it. It can be asked for by hand, which doesn't cut its rest short.
- A building with no steward can't be asked. If one item in a batch can no longer be asked for, or has had its name, size or limit changed since the operator was shown it, none of the batch is sent.

### Answering
- A steward's page has the waiting requests first, and then any overdue cuts. A released cut is under "You can switch back on" instead, even if it's overdue.
- If a request is answered, withdrawn or lapses while the question after "It's off" is open, the question closes and the page says so. Accepting before the page has heard confirms nothing.
- When an event ends, its unanswered requests lapse.

### Releases
- A released or overdue cut counts and earns credit until its steward restores it, which needs no release.
- An operator can release one cut or several, and can't take that back, so the page asks first, unless it's the proposal that's being sent.
- A release is refused whole if any of its cuts is already released, is named twice or isn't off in the running event, or if it would break rule 10. A refusal for falling short gives what would be left and the target, and is about the unreleased cuts if both halves of that rule apply. Unanswered requests never help, and a leaving cut that isn't released helps only a release of other leaving cuts. The target can be raised afterward.
- Proposed releases go through the unreleased cuts, taking each that passes, given those already taken. First come those that are leaving, earliest due first, and one passes if the unreleased cuts would still meet the target. Then come the others that have been off for at least an hour, and one passes if the cuts that aren't leaving would still meet it. Among those, the building that has given up the most goes first, counting this event so far, with ties in alphabetical order, and within a building the largest goes first. Any other tie goes to the earlier request.

### Cuts that are left off
- During an event, such a cut is on its steward's page under "Still off from an earlier event". It counts for nothing in the running event, can't be released and isn't leaving, but it's flagged once it's overdue. Restoring it is logged under its own event, and starts no rest.
- A new request for its item replaces it while that waits, and it's left off again if that's withdrawn or lapses. Once the new one is confirmed or declined, the old cut is replaced for good, though its event's log still has it as Confirmed, and its credit stands. A replaced cut isn't listed, mailed or flagged as overdue, and can't be restored.
- Time off doesn't carry over between events. If the item is confirmed again, its limit and its "off since" run from the latest confirmation.
- A steward who tries to remove its item is told to restore it first, but may edit it. A cut whose item was removed under an older version stays listed, and can be restored.
- The Still off list is shown between events, unless it's empty. It has the total, and each cut that's left off, even if its building has no steward, with the name and size that it was asked for with. Overdue cuts are flagged and come first, earliest due first, and the rest follow, longest off first. Ties go to the earlier request.

### Mail
- A mail has what's true when it goes, and isn't sent if it would name nothing.
- **Duty mail.** Each time a building is asked, its stewards are mailed all that they have yet to answer. An event's closing mail tells every steward what they still have off, from that event or an earlier one.
  - When a request is withdrawn or lapses, its building's stewards get that mail too, which first says that the item is no longer needed, and can stay on or be switched back on. One that was held up never says this of an item that's asked for or off in the running event.
- **Switch-on mail.** A release is mailed once to each of its stewards, naming their own cuts in it. A cut that's off in the running event when it falls due gets a mail of its own, even if it's been released. If either is held up, it leaves out a cut that has been restored or whose event has ended.
  - A cut that's left off when it falls due brings that same mail, once, whether or not an event is running, or as soon after that as the server is up. If it's held up, it leaves out a cut that's no longer left off. One that's replaced when it falls due brings none, even if it's left off again.
  - A left-off cut that fell due under a version without this mail brings none, but one that fell due while the server was stopped for the upgrade does.
- **The reminder.** Two hours after an event ends, or as soon after that as the server is up, whoever is a steward by then gets one mail, "Reminder: still switched off", with their cuts that are left off from that event. There's no second reminder, and none for an event that ended before there were reminders.
  - It's dropped if an event is running at any try to send it, even a try that the relay wouldn't have taken, since that event's closing mail lists those cuts.
- **A new steward.** Someone who is added to a building's stewards during an event is mailed what they have yet to answer, and the building's released and overdue cuts. Those are the running event's only, so a cut that's left off from an earlier one isn't among them, even if it's overdue. Between events, they're mailed what they have left off.

### The roll call and reports
- A "promised" cut is the size that a steward listed for an item, once that item has been asked for.
- The roll call counts each item once, by its latest request that wasn't withdrawn. A report's "Confirmed" has every item that was confirmed at some point. If an item was resized in between, that's its largest cut, and the report's "Promised" counts it at no less.
- A report and the list of past events say for how long the savings were below the target then in force, or that they never were, and the chart's target line follows the changes. The wait for the first confirmations counts as short. The report's heading and the list's "Target" have the last target. An event that was saved without its changes of target had its saved target from its start.
- In the log, a restored request shows who confirmed it and when, as well as who restored it and when. A released one shows who released it and when, even once it's restored.

### If the server's clock is set back
- A cut that's off at the time loses that much credit and that much of the report's chart, up to all of it.
- Between two cuts of one item, the report's chart and peak count the second from the end of the first. Each still earns its own credit.
- Between two changes of target, a report counts the second from the time of the first.
- A mail about cuts that fell due waits until they're due again.
- An essential mark that had run out doesn't come back on an item that's been confirmed since.
