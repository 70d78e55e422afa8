# Notes

## Open questions
None. README.md lists the known limits, where the app falls short of a rule below.

## Rules that always hold
Limits are *in force* unless a successor has set them aside, and only those bind anyone. A discipline is *heard* once it has limits in force that were saved since the last rewording. Two texts *read the same* if they differ only in case, hidden characters or the amount of space between words, so "Wheel base" and "Wheelbase" don't.

1. **Roles.** Each person has one role, which they can't change, and may do only what this table says. Someone who is waiting learns nothing about the design.

   | | Waiting | Observer | Specialist | Lead engineer |
   |-|-|-|-|-|
   | See dimensions, limits and history | | yes | yes | yes |
   | Comment | | | yes | yes |
   | State, change and withdraw their own limits | | | yes | |
   | Add, edit, archive and restore dimensions and stack-ups | | | | yes |
   | Narrow the agreed range, or reopen it by hand | | | | yes |
   | Let people in, give roles, and see email addresses | | | | yes |

2. **Steps.** A range is agreed only once every discipline that was asked is heard, and only if all of it is inside every specialist's limits, asked or not, at the moment of saving. Each step is narrower than the last and inside it, unless the dimension has been reopened.
3. **Reopening.** A dimension's own limits reopen it just if they exclude an agreed value, and do so in the same save. Otherwise it's reopened only by a rewording, by a stack-up, or by a lead who gives a reason that everyone sees. It stays reopened until a lead agrees a range again, even if the limits are put back or confirmed.
4. **Limits.** They have a reason, and their lowest value is never above their highest. Nobody but their holder sets, changes or removes them, except as the next rule says.
5. **Leaving and returning.** A leaver's limits stay in force until a specialist of that discipline, with limits of their own, replaces them, which only sets them aside. They come back unchanged, beside the successor's, in the save that has their holder enabled and in that discipline again, or that then restores the dimension. They never come back once their holder has stated others there.
6. **Dimensions.** A dimension is never deleted, and its unit never changes. An archived one doesn't change, and takes no comments, until it's restored. No two that aren't archived have names that read the same.
7. **Rewording.** An edit rewords a dimension if its name or how it's measured no longer reads the same, even if it puts older words back. That reopens its agreed range, and its limits, including any that are set aside, bind as before but aren't heard until their holders save them again. Rewording a part rewords its stack-ups in the same save, or an archived one as it's restored. A stack-up has no range of its own, so rewording it reopens no part.
8. **Screens that are out of date.** Limits and steps are refused if the dimension has been reworded since the person saw it, and so is a step or a reopening if the agreed range has changed or been reopened. However such a change reaches an open form, the next save is stopped once, and what's typed stays. A lead's own reopening stops only a step that they had already chosen. After a reload or a return to the screen, figures from before the change are quoted in a notice, and aren't put back.
9. **The history.** Every change to a dimension is in its history once, under the name of whoever made it, and the history is never edited. An entry says just what was done, including what it replaced, brought back or reopened. The order in which disciplines are ticked isn't a change. Every entry can be read, once and in order, however many there are.
10. **Stack-ups.** A stack-up is the sum of two to six different parts, each times a factor, and those never change. No part is a stack-up, and nobody narrows or reopens a stack-up itself. An archived one binds nothing, and one that isn't has no archived part.
11. **Sums.** While every part of a stack-up that isn't archived is agreed, and not reopened, every combination of their agreed values is inside everyone's limits on it.
    - It refuses a step on a part just if the step would break that, its span would be wholly outside someone's limits, or a discipline that it asks is unheard.
    - It reopens its parts just if all were agreed before a save whose new limits, returning limits or restoring of it would break that. It reopens them all in that save, and each part's history names a stack-up that did so.
12. **Suggestions.** A step that the screen suggests is accepted, unless something has changed since.
13. **Mail.** While mail is set up, every reopening that's saved is mailed to each lead and to everyone whose limits are in force on that dimension after the save, except whoever made it. Nothing else is, so a stack-up has no such mail of its own, and nor has a change to a dimension that's already reopened.
    - Who may get a mail is checked each time that it's tried. It's dropped if its recipient is then disabled, isn't let in, or hasn't accepted their invitation.
    - A mail gives the range under the name that it had while it was agreed.
    - Trouble with mail never stops or holds up a save.

## Other rules
### Values and limits
- A value is exact, has up to three decimal places, and is within a billion either way. Both ends of a range count, so 400 to 420 and 420 to 450 overlap at 420.
- The lead chooses which disciplines are asked, and one specialist can speak for a discipline. Any other may add limits at any time. Withdrawing limits, or asking another discipline, reopens nothing, though the next step may have to wait.
- If a specialist moves to another discipline, their limits count for the old one until they next save them, changed or not.
- Limits from before a rewording show as "To be confirmed". Their holder's turn says "Confirm your limits" until they save them, changed or not, and the history records that.
- A lead is warned before rewording a part, or a dimension that has limits or an agreed range. A specialist is warned before saving limits that would reopen anything.
- A dimension that's archived and added again starts with no limits.

### Stack-ups
- A factor is between -100 and 100, isn't zero, and has up to three decimal places. Parts may have different units.
- The span runs from the lowest sum to the highest, with no rounding. Each part gives its agreed range, or else the overlap of its limits. If one has neither, there's no span.
- A stack-up's status is the first that applies: Reopened if a part is; In conflict if its limits conflict, or the span is wholly outside someone's; Waiting for limits if an asked discipline is unheard, or there's no span; Settled if every part is; Narrowing if any part is agreed; or else Ready to narrow.
- If several stack-ups refuse a step, the refusal names the oldest. Of several specialists, it names the one whose limits are missed by most.
- A stack-up leaves a part the values at which its span wouldn't be wholly outside anyone's limits, or, once the other parts are agreed, those at which all of it is inside everyone's. They're rounded inward to three decimals, and stop at a billion. It takes nothing while it has no limits, or another part has no range.
  - The part's screen lists and draws what's left. Its "Room left" counts only that, even before it has limits of its own, and is "None" if there's nothing.
  - The lead's turn, the suggested steps and the slider stay inside it, and "All that's left" is offered unless that's the agreed range. A typed step may be wider while another part isn't agreed, and then gets a warning only if it has none of what's left.
- A part offers no step, and isn't the lead's turn, while its stack-ups leave it no value, or one has an asked discipline unheard or a span that's wholly outside someone's limits. Such a span is that specialist's turn. If nothing else stops the step, the part's row keeps its status and says "Held up by", with the stack-ups that the lead's panel names. When they only leave it no value between them, those are the ones that take any of its room.
- If a reopened part's old range is inside its own limits, its screen says so, and that its stack-ups also count, unless they're all archived.

### Screens and the spreadsheet
- A row of the board names the widest conflict between two specialists, or else the limits that the span is furthest outside, and gives that one's gap. "Gap to close", on the screen, is the widest of either kind.
- While a dimension is Narrowing or Settled, the board and its screen name each discipline that's unheard, whether asked or not.
- A screen opens with the newest 100 entries of the history, and "Show earlier" adds 100. If more than 100 then arrive at once, there's another "Show earlier" where some are missing. The drawing has the last six steps, and the screen has the cause of a reopening, however old those are.
- A history names people, stack-ups and parts as they're called now. Two people may have the same name, and anyone can change their own, with no record.
- If one save both brings back a part's own limits and reopens it by a stack-up, one entry tells both, and the stack-up is the cause.
- A field shows a value as the rest of the screen does, without the zeros that end a fraction. Long words and figures are shown in full, even on a phone, apart from a very long name of one's own in the top bar.
- Hidden characters that set the direction of text are dropped from a person's name when it's saved, from a unit when it follows a figure, and from the name of a stack-up or a part in a formula or a sentence.
- The spreadsheet leaves out archived dimensions, and an agreed range that has been reopened. A stack-up's agreed columns have its span only while every part is agreed. The last three columns are "To be confirmed", for that row's limits, "Not heard from", with each unheard discipline, asked or not and in any status, and "Formula". Words that would be read as a formula, a date or a number, such as 32-11, get a ' before them.

### Mail
- Each person gets a mail of their own for each reopening. Its subject is "Reopened: " and the dimension's current name, with a space for any line break or other control character. It has the range that was agreed, the current name if that differs, who reopened it, the cause as the screen gives it, the figures of any new limits of its own that caused it, and a link to that screen.
- Mail that the relay doesn't take is tried again for as long as it takes, at least every ten minutes or so, and may arrive twice or out of order. It's sent even if the dimension has been agreed again or archived since, and names people and stack-ups as they're called when it's sent.
- While SMTP isn't set, reopenings aren't mailed, then or later. If it's set and another mail setting is missing or wrong, they wait until that's mended. Mail that was already waiting is kept either way.

### What earlier releases saved
- Their edits don't count as rewordings, their reopenings aren't newly mailed, and limits that they replaced without keeping never come back. Mail that they left waiting may have only the dimension's current name.
- Their entries may not say what an edit replaced, or that limits moved to another discipline. One may tell of a new order of disciplines as an edit, or have a leaver's name as it was then.
