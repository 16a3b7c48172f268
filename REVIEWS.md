# Reviews

## 2027-01-08, of b968ec7
**No bug was found.** Six cases that could hurt someone are listed below, for the owner to decide.

### What was tried
- **The built server, with 300 buildings and 4,500 items.** Three events, each with everything asked for in one batch and confirmed by 16 callers at once. No query took over 30 ms, and the Still off total was right. Each of 301 stewards got one mail at each end, even with a restart in the middle of sending.
- **Mail.** A relay that refused, deferred or hung on three stewards didn't hold up the others. Names with accents, emoji and a line with just a dot arrived whole. The reminder came once after six hours without a relay and a power cut, after five days without a server, and with the clock set back or forward.
- **Who may do what.** A steward, a visitor and a demoted operator's open page got no Still off list. An operator couldn't take over an account or an operator's invitation by inviting it again. A steward who was disabled got no reminder.
- **The page.** Numbers such as 1,200, 1,5 and 1.25; double presses; a dialog or a selection that's overtaken by a release, a restoring or an event's end; a building's form whose steward is disabled meanwhile; ten minutes offline, which the page says; a report of 35 hours; and tables of 300 rows, wide and on a phone.

### For the owner to decide
Each was seen, on the ticket's campus: Ann has Library's Chiller (40 kW) and Lights (5 kW), and Bo has Gym's Pump (10 kW). Cases 1 to 3 start with all three left off by an event that ended at 1:00.

1. **A reminder adds load during the next event.** A second event begins at 2:00, and its 5 kW target is met by the Lights. At 3:00 Ann and Bo are told "Please switch on" the Chiller and the Pump. The mail doesn't say that the campus is on its generators, and the roll call has no shortfall and nothing of those 50 kW. This is the open question in NOTES.md.
2. **An overdue cut can go unchased.** NOTES.md allows the first two of these, and promises no mail in the third.
   - The Chiller is overdue, and the next event asks for it. Ann declines, giving "already off" as her reason. It's never listed or mailed again, though nobody restored it.
   - The Chiller has a limit of 4 hours, and falls due at 4:30, during a second event that hasn't asked for it. Nobody is mailed, and the operator's first screen doesn't flag it. Only Ann's does.
   - With no second event, it's flagged in Still off at 4:30, but the last mail that Ann gets is the reminder at 3:00.
3. **An item that's removed and listed again counts as two.** Ann removes the Chiller and adds it again, which is also the only way to move one to another building. It's confirmed in a second event at 2:00. At 3:00 she's told to switch on "Chiller in Library, 40 kW", while the campus is counting on it. After that event, Still off has the Chiller twice, for 95 kW where 55 kW is off. Should removing an item be refused until it's restored?
4. **A release can rest on a cut that's overdue.** All three are off, the target is 15 kW, and the Chiller is an hour overdue. Releasing the Lights and the Pump by hand is accepted. When the stewards do as they've been told, nothing is off, and all three are resting, so none is proposed. NOTES.md allows this.
5. **One operator can answer for any building.** During an event, an admin invited a second address of their own, made it Library's steward, confirmed the Chiller and put Ann back. The savings went to 40 kW. NOTES.md names this gap.
6. **Mail that the relay refuses is dropped, and only the server's log says so.** With a 550 for a steward's address, both the request and the mail at the event's end were given up after one try. No screen shows that a steward can't be reached.
