# Notes

## Open questions
Each says what the app does for now.

- **Should a report allow stewards some time to answer?** It doesn't. An event begins with nothing off, so the wait for the first confirmations counts as short, and in practice no report says "Never short of the target".
- **May an operator name a second account of their own as a steward?** Nothing stops them. They can invite another address during an event, and the app can't tell that it's the same person. Who named a steward, or took a mark off, isn't shown anywhere.
- **Should an old cut be restorable once a new request has taken its place?** It is, but only from a page that's out of date. That restores the old cut alone, so a new one goes on counting until it's restored too. The alternative is to refuse it.

## Rules that must always hold
Who may see and do what:

| Person | Sees | Does |
|-|-|-|
| A visitor, or a member with no building | Nothing about the campus | Joins and signs in |
| A steward | Events, and each building's stewards, totals and credit. Items, instructions and reasons only for their own buildings | Lists their building's items, marks them essential, and confirms, declines and restores them |
| An operator | Everything | Adds buildings and names their stewards, declares and ends events, asks for cuts and withdraws requests, and invites or disables members |
| An admin | Everything | What an operator does, and gives out roles |

1. Only confirmed cuts count toward the target, and only until they're restored.
2. Only confirmed cuts earn a building credit, and credit ends when the item is restored.
3. An item that's marked essential today is never proposed, and can't be asked for by hand either.
4. Only a building's own steward can confirm, decline or restore for it, or change its list.
5. Proposals start with the buildings that have given up the fewest kilowatt-hours in past events.
6. No item counts twice at the same time.
7. Only one event runs at a time. Nothing is asked for or confirmed once it has ended.
8. The record isn't rewritten. A request keeps the kilowatts that it was made for, an answer keeps its author and its time, and an event that has ended stays as it was.
9. Only an operator runs events, asks for cuts, and says who a building's stewards are.
10. An event starts and ends at the time that it's declared and ended, and is never removed.
11. An item stays in its building, and can't be resized or removed while it's asked for or off in the running event.
12. A building can only be removed while it has no items and has never been asked for a cut.
13. No item becomes essential while it counts toward the target.
14. Nobody makes themselves a steward while an event runs.
15. Changing the target never changes what a report says of the time before the change.

## Other rules
- A building may have several stewards, and a person may look after several buildings.
- An operator or an admin may be a steward, but their role is never enough to answer. During an event, a change that would add its own author to a building's stewards is refused whole, and another operator has to name them. They may still edit a building that's theirs already, or step down.
- In the log, a restored request shows who confirmed it and when, as well as who restored it and when.
- No two buildings have the same name, whatever its capitals.
- Someone is a steward from when they're named, even if they haven't accepted their invitation, or it has expired.
- Disabling an account takes that person off their buildings. Enabling it doesn't put them back.
- Kilowatts are entered to a tenth, from 0.1 to 500,000. Nobody checks an item's listed size, which counts in full once it's confirmed.
- A "promised" cut is the size that a steward listed for an item, once that item has been asked for. An item is confirmed whole or not at all.
- "Essential today" lasts until midnight in the campus's time zone, or for 24 hours if no zone has been chosen. Changing the zone doesn't move marks that have been made.
- Declining a request marks its item essential today, and marking an item essential declines a request that's waiting for it. An item that's off in the running event has to be restored before it can be marked. The steward can always take a mark off, and confirming an item clears an old one, so that setting the clock back can't revive it.
- If one item in a batch can no longer be asked for, or has been renamed or resized since the operator was shown it, none of the batch is sent. A building with no steward can't be asked.
- When an event ends, its unanswered requests lapse.
- During an event, a cut that was left off is on its steward's page under "Still off from an earlier event". It counts for nothing in the running event. Restoring it is logged under its own event, as it is between events, and starts no hour's rest.
- Such a cut is hidden while a new request for its item waits, and is listed again if that's withdrawn or lapses. Once the new one is confirmed or declined, the old cut is never listed or mailed again, though its event's log still has it as Confirmed, and its credit stands.
- Credit ends when the item is restored or the event ends, whichever is first. The running event doesn't count toward whose turn it is.
- Credit is an item's kilowatts times the whole seconds that it was off. Buildings with exactly the same credit take turns in alphabetical order, whatever their capitals and accents, with Hall 2 before Hall 10, and a new building starts with none.
- A proposal uses up one building before it goes on to the next, largest item first. Its last item is the smallest in that building that closes the gap. The operator may also ask for any item out of turn, unless it's essential.
- An unanswered request doesn't reduce the shortfall, but the app only proposes enough for what nobody has been asked for yet. That holds even if its building has lost its last steward, which the operator is shown.
- An item that was withdrawn or restored in the running event isn't proposed for an hour, even if the campus is short without it. It can be asked for by hand.
- If the server's clock is set back during a cut, the cut loses that much credit and that much of the report's chart, up to all of it.
- If the server's clock is set back between two cuts of one item, the report's chart and peak count the second from the end of the first. Each still earns its own credit.
- Each time a building is asked, its stewards are mailed all that they have yet to answer. When an event ends, every steward is mailed what they still have off, from that event or an earlier one. Someone who is added to a building's stewards is mailed whichever of those lists applies. An empty list isn't sent.
- When a request is withdrawn or lapses, its building's stewards are mailed that the item is no longer needed, and can stay on or be switched back on. The same mail has what they have yet to answer, or at an event's end what they still have off. A mail that was held up never says this of an item that's asked for or off in the running event.
- The roll call counts each item once, by its latest request that wasn't withdrawn. A report's "Confirmed" has every item that was confirmed at some point. If an item was resized in between, that's its largest cut, and the report's "Promised" counts it at no less.
- Each change of target is kept, with its time. A report and the list of past events say for how long the savings were below the target then in force, or that they never were, and the chart's target line follows the changes. The report's heading and the list's "Target" have the last target. An event that was saved without its changes had its saved target from its start.
- If the server's clock is set back between two changes of target, a report counts the second from the time of the first.
