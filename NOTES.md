# Notes

## Open questions
None. README.md lists the known limits, where the app falls short of a rule below.

## Who may do what
| | Waiting | Observer | Specialist | Lead engineer |
|-|-|-|-|-|
| See dimensions, limits and history | | yes | yes | yes |
| Comment | | | yes | yes |
| State, change and withdraw their own limits | | | yes | |
| Add, edit, archive and restore dimensions and stack-ups | | | | yes |
| Narrow the agreed range, or reopen it by hand | | | | yes |
| Let people in, give roles, and see email addresses | | | | yes |

A specialist is in structures, brakes or stowage. Each person has one role, and nobody can change their own. Whoever joins without an invitation is waiting.

## Rules that always hold
1. A range is agreed only if all of it is inside every specialist's limits, as they are at the moment of saving.
2. A range is agreed only once every discipline that was asked is heard, which means that it has limits in force that were saved since the last rewording.
3. Only a lead engineer agrees a range.
4. Each step is narrower than the last and inside it, unless the dimension has been reopened.
5. If anyone's limits exclude any agreed value, the dimension is marked as reopened, by the same save.
6. A dimension's own limits never reopen it while they hold the whole agreed range.
7. A dimension stays reopened until a lead engineer agrees a range again. Putting limits back, or confirming them, doesn't end that.
8. Nobody but a specialist sets or changes their limits, not even a lead engineer. Nobody else removes them either. The exceptions are that another specialist of the discipline, with limits of their own, may replace those of someone who has left it, which only sets them aside, and that they come back as they were by rule 15.
9. Limits always have a reason, and their lowest value is never above their highest.
10. A dimension's unit never changes, and a dimension is never deleted. Only a lead engineer adds, edits or archives one, and an archived one doesn't change until it's restored.
11. Every change to a dimension is in its history, once, under the name of whoever made it. An entry says just what was done, and an edit's entry keeps the details that it replaced. The order in which disciplines are ticked isn't a change, though an old entry may tell of it as one. The history is never edited.
12. Someone who hasn't been let in learns nothing about the design.
13. Two dimensions that aren't archived never have the same name, whatever its case, spacing or hidden characters. Here and in rule 16, "spacing" means the amount of space between words, and not whether there is any, so "Wheel base" and "Wheelbase" differ.
14. Only a specialist or a lead engineer comments, and not on an archived dimension.
15. While a specialist is enabled and in the discipline that they stated limits for, those limits are in force on every dimension that isn't archived, unless they changed or withdrew them. So the save that brings the specialist back, or that restores a dimension once they're back, also brings back any that were set aside.
16. No range stays agreed through a rewording. That's an edit of the name or of how it's measured, other than in case, spacing or hidden characters. Edits that an earlier release saved don't count.
17. Neither limits nor a step is saved if the dimension has been reworded since the screen had it. Figures that were typed before a rewording, or a step that was chosen before a reopening, are never saved by the first click after it.
18. Every entry of a history can be read, once and in order, however long it is. There's no limit on comments.
19. A stack-up is a dimension that's the sum of two to six different parts, each times a factor. No part is a stack-up. Parts and factors never change, and nobody narrows or reopens a stack-up itself.
20. While every part of a stack-up that isn't archived is agreed, every combination of their agreed values is inside everyone's limits on it. A reopened part isn't agreed.
21. A stack-up refuses a step on a part just if a discipline that it asks is unheard, its span would be wholly outside someone's limits, or the step would break rule 20.
22. A stack-up reopens its parts just if all were agreed before a save, and that save's new limits, returning limits or restoring of it would break rule 20. It reopens them all, in that save, and each part's history names a stack-up that did so.
23. Rewording a part rewords its stack-ups, in the same save, or for an archived one, in the save that restores it. A stack-up's rewording reopens no part.
24. An archived stack-up binds nothing. One that isn't archived has no archived part.
25. While mail is set up, every reopening of a dimension is mailed, whatever its cause, to each lead engineer and everyone whose limits are in force on it after that save, except whoever made it. Rule 12 outranks this, so someone with limits whose role is now "Not let in" gets none. Nor does a disabled account, or a lead who hasn't accepted their invitation, then or later.
26. No mail tells of a reopening that wasn't saved. A stack-up has none of its own, and nor has a change to a dimension that's already reopened, or a reopening that an earlier release saved.
27. Trouble with mail never stops or holds up a save.
28. A step that the screen suggests is accepted, unless something has changed since.
29. A mail gives a range under the name that it had while it was agreed. Mail that an earlier release left waiting has only the current name.

## Other rules
- Both ends of a range count. Limits of 400 to 420 and 420 to 450 overlap at 420.
- A value is exact, has up to three decimal places, and is between minus and plus a billion.
- A factor is between -100 and 100, isn't zero, and has up to three decimal places. Parts may have different units.
- A stack-up's span runs from the lowest sum to the highest, with no rounding. Each part gives its agreed range, or else the overlap of its limits. If one has neither, there's no span.
- A stack-up's status is the first that applies: Reopened if a part is; In conflict if its limits conflict, or the span is wholly outside someone's; Waiting for limits if an asked discipline is unheard, or there's no span; Settled if every part is; Narrowing if any part is agreed; or else Ready to narrow.
- A row of the board names the widest conflict between two specialists, or else the limits that the span is furthest outside, and gives that one's gap. "Gap to close", on the screen, is the widest of either kind.
- If several stack-ups refuse a step, the refusal names the oldest. Of several specialists, it names the one whose limits are missed by most.
- While another part isn't agreed, a stack-up that has limits leaves a part the values at which its span wouldn't be wholly outside anyone's limits. Once the other parts are agreed, it leaves those at which its whole span is inside them all. Either is rounded inward to three decimals, and like any value stops at a billion. The part's screen lists and draws it.
- The lead's turn, the suggested steps and the slider stay inside what's left, and "All that's left" is offered unless that's the agreed range. A typed step may be wider while another part isn't agreed, and gets a warning only if it has none of what's left.
- A part isn't the lead's turn, and offers no step, while its stack-ups leave it no value, or one has an asked discipline unheard or a span that's wholly outside someone's limits. Such a span is that specialist's turn.
- When only that keeps a part from offering a step, its line on the board also says "Held up by", with the stack-ups that the lead's panel names. If they only leave it no value between them, those are the ones that take any of its room. Its status doesn't change.
- A part's "Room left" counts only the values that its stack-ups leave it, even before it has limits of its own, and is "None" if there are none. A stack-up that has no limits, or another part with no range, takes nothing from it, even while it holds the part up.
- If a reopened part's old range is inside its own limits, its screen says so, and that its stack-ups also count, unless they're all archived.
- A history names a stack-up or a part as it's called now. If one save both brings back a part's own limits and reopens it by a stack-up, one entry tells both, and the stack-up is the cause.
- A specialist is warned before saving limits that would reopen a stack-up's parts, and a lead before rewording a part.
- A leaver's limits stay in force until a successor replaces them. When they come back, the successor's stay too, and the history says whose came back and what they reopened, under the name of the lead who acted.
- Limits that were set aside never come back once their holder has stated others on that dimension. Nor do those that an earlier release replaced, since it didn't keep them.
- Limits from before a rewording, including any that were set aside, bind as they did, but show as "To be confirmed". Their holder's turn says "Confirm your limits" until they save them, changed or not, and the history records that. Putting the old words back is another rewording.
- If a dimension has limits or an agreed range, the edit dialog warns the lead before they save a rewording. If a rewording reopens a range, the history and the screen give that as the cause.
- However a rewording reaches an open form for limits or for a step, its next save is stopped once, so that the person looks again, and what they've typed stays. Another lead's step, or a reopening, stops a lead's next step or reopening in the same way. A lead's own reopening only stops a step that they had already chosen.
- After a reload or a return to the screen, figures that were typed before such a change are quoted in a notice, and aren't put back in the form.
- The lead chooses which disciplines are asked, and one specialist can speak for a discipline. Any other may add limits at any time, asked or not, and those bind just as much. A dimension that's archived and added again starts with no limits.
- While a dimension is Narrowing or Settled, the board and its screen name each discipline that's unheard, whether asked or not.
- The lead takes back a step only by reopening the dimension, with a reason that everyone sees. After any reopening, the new range needn't be inside the old one.
- If a specialist moves to another discipline, their limits count for the old one until they next save them, changed or not.
- The spreadsheet leaves out archived dimensions, and an agreed range that has been reopened. A stack-up's agreed columns have its span only while every part is agreed. The last three columns are "To be confirmed", for that row's limits, "Not heard from", with each unheard discipline, asked or not and in any status, and "Formula".
- A field shows a value as the rest of the screen does, without the zeros that end a fraction. Long words and figures are shown in full, even on a phone, apart from a very long name of one's own in the top bar.
- Withdrawing limits, or asking another discipline, never reopens a dimension. But the next step waits if that leaves a discipline unheard.
- A dimension's screen opens with the newest 100 entries of its history, and "Show earlier" adds 100. If more than 100 then arrive at once, there's another "Show earlier" where some are missing.
- The drawing has the last six steps, and the screen has the cause of a reopening, however old those are.
- Two people may have the same name. People can change their own at any time, with no record, and the history then shows the new one. The exception is an old entry about replacing a leaver's limits that saved only the leaver's name, and not their id.
- The oldest entries may not say what an edit replaced, or that limits moved to another discipline.
- Hidden characters that set the direction of text are dropped from a person's name when it's saved, from a unit when it follows a figure, and from the name of a stack-up or a part in a formula or a sentence.
- In the spreadsheet, words that would be read as a formula, a date or a number, such as 32-11, get a ' before them.
- A step is refused if the agreed range has changed or been reopened since the lead saw it.
- Each person gets a mail of their own for each reopening, with the subject "Reopened: " and the dimension's current name. It has the range that was agreed, under the name from just before the reopening, the current name if that differs, who reopened it, the cause as the screen gives it, the figures of any new limits of its own that caused it, and a link to that screen. In the subject, a line break or any other control character becomes a space.
- Mail that the relay doesn't take is tried again for as long as it takes, at least every ten minutes or so, and may arrive twice or out of order. It's sent even if the dimension has been agreed again or archived since, and names people and stack-ups as they're called when it's sent.
- A mail is dropped if, at any try to send it, its recipient is disabled, isn't let in, or hasn't accepted their invitation.
- While SMTP isn't set, reopenings aren't mailed, then or later. If it's set and another mail setting is missing or wrong, they wait until that's mended. Mail that was already waiting is kept either way.
