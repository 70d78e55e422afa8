# Reviews

## 2027-01-09, of 9c8a60f
I found three small bugs. None loses data, shows the design to an outsider, or lets a range be agreed outside someone's limits.

**What I tried,** on the built server with a real relay, and in Chromium:
- Strangers and waiting accounts, one request sent six times at once, 150 races between two leads and a specialist, and killing the server just after a save.
- Mail with odd names and reasons, with wrong settings, and with one address that the relay refuses or hangs on.
- Values at and past their limits, and numbers typed in English, German and French browsers.
- Double clicks, reloads, going offline, a shared browser, and screens that were open during someone else's step, rewording, archiving or change of role.
- 70 random stack-ups, whose span, overlap, gap and room on the screen all matched exact arithmetic. A history of 500 comments, and 2,000 dimensions with 500 stack-ups, for which the server answered in under 0.1 s.

Below, "the gear" is TICKET.md's leg, tire and Stowed length, with nothing agreed.

### Bugs
1. **The board names two specialists in conflict beside a gap that isn't theirs.**
   - Input: in the gear, Tom has 2905 to 3200 on Stowed length, and Sam has 2800 to 2900.
   - Right: the gap between them is 5 mm. SPEC.md says that the app "names the specialists whose limits conflict and the gap between them". If the row gives another gap, it should say which.
   - Seen: the row says "Sam (Structures) conflicts with Tom (Stowage)" and "gap of 75 mm". That's Sam's gap to the span, which the row doesn't mention. On the same board, Sam's turn says "Close a gap of 5 mm with Tom". The stack-up's own screen has both gaps right.
2. **A reopening that's saved with no SMTP can be mailed later.**
   - Input: with no mail settings, reopen a dimension, and kill the server as soon as the reply comes. Start it with SMTP set.
   - Right: no mail. NOTES.md says "While SMTP isn't set, reopenings aren't mailed, then or later."
   - Seen: ten tries with two recipients each sent 15 mails. Ten clean stops sent none.
3. **Some line breaks and control characters stay in a mail's subject.**
   - Input: paste a name with U+2028 (line separator) or U+0085 (next line) into "New dimension", agree a range, and reopen it.
   - Right: NOTES.md says "In the subject, a line break or any other control character becomes a space."
   - Seen: the mail arrives with those characters still in its subject. U+009B stays too.

### For the owner to decide
I saw each of these. They fit NOTES.md or a ticket, but could hurt a user.
1. **Should "Room left" count a stack-up before its other parts are agreed?** In the gear, give Tom 3000 to 3050 on Stowed length. The leg can't be settled above 2475, so 75 mm is usable. Its screen says 250 mm and "Choose from 2400 to 2650 mm", and offers "Upper half" and "Midpoint". Both are refused on saving, with no warning before.
2. **Should limits that were typed before a rewording come back after it, with no warning?** Tom types his first limits on "Axle diameter", 140 to 160, and doesn't save. The lead renames it "Axle radius". Tom reloads, or leaves and comes back. His figures are back in the form, with only the new heading to tell him, and one click saves them as confirmed. Had he stayed on the screen, that save would have been stopped.
3. **Should a reworded stack-up keep its agreed span?** Settle both parts, and rename Stowed length "Stowed width". It's "Waiting for limits", but its screen still has an "Agreed span", the spreadsheet still fills its agreed columns, and nobody is mailed. The ticket for stack-ups asks for this, but rule 16 reads as if it couldn't happen.
4. **Should someone whose limits are only on a stack-up be mailed?** Tia has limits on Stowed length alone. When the leg is reopened, Stowed length becomes Reopened too, and she gets no mail.
5. **Should someone who was disabled be told once they're back?** Disable Sam, reopen the leg, and enable him. His limits were in force throughout, and he never gets the mail. This bears on the open question in NOTES.md.
6. **Does "spacing" cover a space that's added or removed?** Editing "At 20°C" to "At 20 °C" counts as a rewording, so it reopens a settled dimension and mails the team. "Wheel base" and "Wheelbase" can both be in use. Rules 13 and 16 say that spacing doesn't count.
7. **Will parts have Hebrew or Arabic names?** With two Hebrew names, 1 × A - 0.5 × B is drawn from left to right as "1 × B × 0.5 - A", which looks like the opposite sum. The arithmetic isn't affected.

## 2027-01-09, a second review, of b26274a
I found one bug that matters and two small ones. None loses data, shows the design to an outsider, or lets a range be agreed outside someone's saved limits. The code is as the first review had it, so its bugs still stand.

**What I tried,** on the built server and in Chromium, where the first review didn't look:
- Upgrading the first release's data, both directly and through four later releases. Statuses, limits and the number of history entries were kept, and no old reopening was mailed.
- A relay with STARTTLS and a login, then a wrong password, an untrusted certificate and no STARTTLS. No password went unencrypted, and the mail that had waited all came. One full mailbox held up nobody else's mail.
- Inviting twice, inviting a member, joining with an invited address, used links, restarting with a demoted or disabled ADMIN_EMAIL, and 60 races between two leads who demote each other.
- A log that's cut short, emptied or has a bit flipped, a missing data folder, and two servers on one folder. The server refused to start, or said that it had removed a torn end.
- Sessions that end under an open screen, hidden tabs, one person in two places, moving between a stack-up and its parts with text typed, the slider by keyboard, the board's search and sorting, and an 18-digit span.
- The 64 MB limit on one save. Enabling someone whose limits come back on 6,000 dimensions, with every description and reason at 500 emoji, is refused with 413. No real design comes near that.

I couldn't try `stet deploy docker` or out/backup, since this copy of Stet lacks the tool that writes them.

### Bugs
1. **A rewording or a reopening doesn't stop the next save, if it reaches the screen as the person signs in again.**
   - Input: Tom opens "Axle diameter", and types 140 to 160 and a reason. His session ends, as when he changes his password in another browser, and the screen asks him to sign in. The lead renames it "Axle radius". Tom signs in there, with no reload, and clicks "Save limits".
   - Right: that save is stopped. NOTES.md says "If a rewording reaches a specialist's open screen, their next save is stopped once, so that they look again." It is stopped if his session doesn't end.
   - Seen: the first click saves his figures for the diameter as confirmed limits on the radius. The form has no warning, and only the heading and the history have changed. It also happens if he already had limits, and on a stack-up whose part was reworded.
   - The same for a lead: 120 to 180 is agreed, and Lee has chosen 150 when his session ends. Another lead reopens it with "New loads". Lee signs in, the reopening shows, and his first click settles it at 150. With no sign-in that click is stopped, as "A step is refused if the agreed range has changed or been reopened since the lead saw it" asks.
   - The same with no sign-in: Tom has typed those limits and a comment. Stop the server for 12 s, start it, and rename the dimension. Tom posts the comment before his screen has caught up. That brings the new name, and "Save limits" then isn't stopped.
2. **A hidden character in a part's name turns a sentence of its history backwards.**
   - Input: add "Bay depth" with U+202E pasted at its end, and make it a part of a stack-up. Edit it to wait for only stowage and brakes.
   - Right: NOTES.md says that such characters are dropped "from the name of a stack-up or a part in a formula or a sentence".
   - Seen: the entry is drawn as "edited it: Bay depthsekarB dna egawotS rof gnitiaw ,".
3. **The history records an edit when the lead changed nothing.**
   - Input: on a dimension that asks all three disciplines, click "Edit", untick Structures, tick it again, and save.
   - Right: no entry, since it asks the same three. By rule 11, an entry "says just what was done".
   - Seen: a lasting entry says that the lead "edited it", "waiting for Brakes, Stowage, and Structures", and adds "It waited for Structures, Brakes, and Stowage."

### For the owner to decide
I saw each of these. They fit NOTES.md or a ticket, but could hurt a user.
1. **Should the mail about a renaming give the old name?** In case 4 of TICKET.md, it says "Tire radius was agreed at 1150 to 1200 mm." That range was agreed for the diameter. "Tire diameter" is nowhere in the mail, so someone who has designed to it for weeks may not see that it's theirs.
2. **Should a change of case count as a rewording?** On a bearing's drawing, d is the bore and D is the outside. Renaming a settled "Wheel bearing d" to "Wheel bearing D" leaves it Settled, with its limits confirmed, and mails nobody. The two also can't both be in use. Rules 13 and 16 ask for this.
3. **Should a lead be warned before restoring a stack-up that will reopen its parts?** Archive one, and settle its parts outside its limits. One click on "Restore" then reopens them all and mails the team, with no question first. A rewording and new limits both have a warning.
4. **Should disabling a lead end the invitations that they sent?** A lead invites a second address of their own as a lead, and is then disabled. The link still works, and gives that address a lead's account. Team shows the invitation, but not who sent it.
5. **Should dimensions that shared a name before rule 13 be pointed out?** The first release allowed both "Twin A" and the same name with two spaces. Both are still in use after upgrading, and an edit of who is asked is refused on either, with "There's already a dimension called Twin A."
