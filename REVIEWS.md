# Reviews

## 2027-01-09, of 9c8a60f
I found three small bugs. None loses data, shows the design to an outsider, or lets a range be agreed outside someone's limits.

**What I tried,** on the built server with a real relay, and in Chromium:
- Strangers and waiting accounts, one request sent six times at once, 150 races between two leads and a specialist, and killing the server just after a save.
- Mail with odd names and reasons, with wrong settings, and with one address that the relay refuses or hangs on.
- Values at and past their limits, and numbers typed in English, German and French browsers.
- Double clicks, reloads, going offline, a shared browser, and screens that were open during someone else's step, rewording, archiving or change of role.
- 70 random stack-ups, whose span, overlap, gap and room on the screen all matched exact arithmetic. A history of 500 comments, and 2,000 dimensions with 500 stack-ups, for which the server answered in under 0.1 s.

Below, "the gear" is TICKET.md's leg, tire and Stowed length, with nothing agreed.

### Bugs
1. **The board names two specialists in conflict beside a gap that isn't theirs.**
   - Input: in the gear, Tom has 2905 to 3200 on Stowed length, and Sam has 2800 to 2900.
   - Right: the gap between them is 5 mm. SPEC.md says that the app "names the specialists whose limits conflict and the gap between them". If the row gives another gap, it should say which.
   - Seen: the row says "Sam (Structures) conflicts with Tom (Stowage)" and "gap of 75 mm". That's Sam's gap to the span, which the row doesn't mention. On the same board, Sam's turn says "Close a gap of 5 mm with Tom". The stack-up's own screen has both gaps right.
2. **A reopening that's saved with no SMTP can be mailed later.**
   - Input: with no mail settings, reopen a dimension, and kill the server as soon as the reply comes. Start it with SMTP set.
   - Right: no mail. NOTES.md says "While SMTP isn't set, reopenings aren't mailed, then or later."
   - Seen: ten tries with two recipients each sent 15 mails. Ten clean stops sent none.
3. **Some line breaks and control characters stay in a mail's subject.**
   - Input: paste a name with U+2028 (line separator) or U+0085 (next line) into "New dimension", agree a range, and reopen it.
   - Right: NOTES.md says "In the subject, a line break or any other control character becomes a space."
   - Seen: the mail arrives with those characters still in its subject. U+009B stays too.

### For the owner to decide
I saw each of these. They fit NOTES.md or a ticket, but could hurt a user.
1. **Should "Room left" count a stack-up before its other parts are agreed?** In the gear, give Tom 3000 to 3050 on Stowed length. The leg can't be settled above 2475, so 75 mm is usable. Its screen says 250 mm and "Choose from 2400 to 2650 mm", and offers "Upper half" and "Midpoint". Both are refused on saving, with no warning before.
2. **Should limits that were typed before a rewording come back after it, with no warning?** Tom types his first limits on "Axle diameter", 140 to 160, and doesn't save. The lead renames it "Axle radius". Tom reloads, or leaves and comes back. His figures are back in the form, with only the new heading to tell him, and one click saves them as confirmed. Had he stayed on the screen, that save would have been stopped.
3. **Should a reworded stack-up keep its agreed span?** Settle both parts, and rename Stowed length "Stowed width". It's "Waiting for limits", but its screen still has an "Agreed span", the spreadsheet still fills its agreed columns, and nobody is mailed. The ticket for stack-ups asks for this, but rule 16 reads as if it couldn't happen.
4. **Should someone whose limits are only on a stack-up be mailed?** Tia has limits on Stowed length alone. When the leg is reopened, Stowed length becomes Reopened too, and she gets no mail.
5. **Should someone who was disabled be told once they're back?** Disable Sam, reopen the leg, and enable him. His limits were in force throughout, and he never gets the mail. This bears on the open question in NOTES.md.
6. **Does "spacing" cover a space that's added or removed?** Editing "At 20°C" to "At 20 °C" counts as a rewording, so it reopens a settled dimension and mails the team. "Wheel base" and "Wheelbase" can both be in use. Rules 13 and 16 say that spacing doesn't count.
7. **Will parts have Hebrew or Arabic names?** With two Hebrew names, 1 × A - 0.5 × B is drawn from left to right as "1 × B × 0.5 - A", which looks like the opposite sum. The arithmetic isn't affected.
