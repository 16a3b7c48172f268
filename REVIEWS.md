# Reviews

## 2027-01-08, of b968ec7
**No bug was found.** Six cases that could hurt someone are listed below, for the owner to decide.

### What was tried
- **The built server, with 300 buildings and 4,500 items.** Three events, each with everything asked for in one batch and confirmed by 16 callers at once. No query took over 30 ms, and the Still off total was right. Each of 301 stewards got one mail at each end, even with a restart in the middle of sending.
- **Mail.** A relay that refused, deferred or hung on three stewards didn't hold up the others. Names with accents, emoji and a line with just a dot arrived whole. The reminder came once after six hours without a relay and a power cut, after five days without a server, and with the clock set back or forward.
- **Who may do what.** A steward, a visitor and a demoted operator's open page got no Still off list. An operator couldn't take over an account or an operator's invitation by inviting it again. A steward who was disabled got no reminder.
- **The page.** Numbers such as 1,200, 1,5 and 1.25; double presses; a dialog or a selection that's overtaken by a release, a restoring or an event's end; a building's form whose steward is disabled meanwhile; ten minutes offline, which the page says; a report of 35 hours; and tables of 300 rows, wide and on a phone.

### For the owner to decide
Each was seen, on the ticket's campus: Ann has Library's Chiller (40 kW) and Lights (5 kW), and Bo has Gym's Pump (10 kW). Cases 1 to 3 start with all three left off by an event that ended at 1:00.

1. **A reminder adds load during the next event.** A second event begins at 2:00, and its 5 kW target is met by the Lights. At 3:00 Ann and Bo are told "Please switch on" the Chiller and the Pump. The mail doesn't say that the campus is on its generators, and the roll call has no shortfall and nothing of those 50 kW. This is the open question in NOTES.md.
2. **An overdue cut can go unchased.** NOTES.md allows the first two of these, and promises no mail in the third.
   - The Chiller is overdue, and the next event asks for it. Ann declines, giving "already off" as her reason. It's never listed or mailed again, though nobody restored it.
   - The Chiller has a limit of 4 hours, and falls due at 4:30, during a second event that hasn't asked for it. Nobody is mailed, and the operator's first screen doesn't flag it. Only Ann's does.
   - With no second event, it's flagged in Still off at 4:30, but the last mail that Ann gets is the reminder at 3:00.
3. **An item that's removed and listed again counts as two.** Ann removes the Chiller and adds it again, which is also the only way to move one to another building. It's confirmed in a second event at 2:00. At 3:00 she's told to switch on "Chiller in Library, 40 kW", while the campus is counting on it. After that event, Still off has the Chiller twice, for 95 kW where 55 kW is off. Should removing an item be refused until it's restored?
4. **A release can rest on a cut that's overdue.** All three are off, the target is 15 kW, and the Chiller is an hour overdue. Releasing the Lights and the Pump by hand is accepted. When the stewards do as they've been told, nothing is off, and all three are resting, so none is proposed. NOTES.md allows this.
5. **One operator can answer for any building.** During an event, an admin invited a second address of their own, made it Library's steward, confirmed the Chiller and put Ann back. The savings went to 40 kW. NOTES.md names this gap.
6. **Mail that the relay refuses is dropped, and only the server's log says so.** With a 550 for a steward's address, both the request and the mail at the event's end were given up after one try. No screen shows that a steward can't be reached.

## 2027-01-08, of 4ab4b1e
**No bug was found.** This review looked where the one above didn't. It adds five cases for the owner, and the six above still stand.

### What was tried
- **Many open pages.** 300 stewards' pages followed an event of 3,750 requests, with two confirmations a second. Their polls were replayed from a real page's. That kept over four cores busy, but even on one core a confirmation took 10 ms at most, and a roll call 0.2 s.
- **A long history.** After 100 events and 99,700 requests, the slowest query took 0.1 s, and a restart took 0.6 s.
- **Upgrades.** Data from 190196a, 159c9a4 and 6595b4d was carried over in the middle of an event, after a kill and with mail waiting. The credit, the cuts, the notes and the mail all came through. Each old build then refused to start on the newer data.
- **Damage.** The server refused a journal that was cut short, had a bit flipped or was in use, and a missing one with DATA_THERE set. A cut's due mail and an event's reminder each went once, though the disk was full when they fell due.
- **Accounts and settings.** Addresses with capitals, accents and apostrophes; joining with an address that's invited or taken; ADMIN_EMAIL set to a member's address; each mail setting left out; and building names that look alike.
- **The page, in Chromium.** Two people editing one item, and one building's stewards; a reload with text typed; sorting, searching and filtering the running event's tables, and releasing a filtered selection; a mark running out on an open page; a steward taken off with their page open; and 600 random steps.
- **Not tried:** out/backup and the Dockerfile, since this copy of Stet lacks the tool that `stet deploy docker` needs. `stet release --verify` passed, but couldn't verify, for want of another.

### For the owner to decide
Each was seen, on the same campus, and they're numbered on from those above.

7. **A second tap confirms the next item, and can't be taken back.** The target is 45 kW, and Ann is asked for the Chiller and the Lights. On a phone she taps "It's off" for the Chiller, and taps the same spot 0.6 seconds later. The Lights have moved there, so they're confirmed too, and the operator has no shortfall. A second tap within 0.4 seconds was ignored. The same thing happens if another steward confirms the top item a second before her tap. Her only remedy is Restore, after which the Lights are resting and aren't proposed, and the report has 45 kW confirmed. Should an answered row keep its place, or a confirmation have an undo?
8. **A steward who can't sign in looks ready.** Library's only steward is Dee, whose invitation expired unused. The operator's first screen has "Buildings ready: 1 of 1". Dee is mailed "Please power down", but "Forgot your password?" sends her nothing, and an invited address can't join. The operator reads "The unanswered requests would cover the shortfall", with no warning beside her name. NOTES.md allows this.
9. **A mistyped size earns credit for good.** Ann lists a 1.5 kW heater as 1500, and it's confirmed for four hours. Library's credit is 6,000 kWh in place of 6, and correcting the item leaves that as it is. So Library goes last until the others have given up as much, and nobody can mend it. NOTES.md says that nobody checks a size, and that the record isn't rewritten.
10. **Mail is slow after a relay's outage, and lost after a long one.** When the relay came back from outages of 10 minutes to 12 hours, "Please power down" took another 3 to 10 minutes. After 80 hours, neither the mail at the event's end nor the reminder ever went, though the Chiller and the Lights were still off. NOTES.md gives no limit to how long a mail may be held up.
11. **Still off gives no year.** On 2028-03-01, a cut that has been off since 2027-03-01 reads "Mar 1, 9:00 AM", as if it were that morning's.
