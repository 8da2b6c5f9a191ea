# Notes

## Open questions
- **How should a mark of wrong end if the label was right all along?** Say two swapped discs are simply swapped back, or the finding was a mistake that nobody saw until the doubt was cleared. Only a change to the label ends the mark, so someone has to make one. Before the clearing, the manager can withdraw the finding or change it to right.
- **Is any change to a label a correction?** We take it to be, even if it's only to the preparation, is made by the member who registered the grid, or is later changed back.
- **What if a corrected label turns out to be wrong too, in the same doubt?** Pressing "Wrong specimen" again records nothing, since that's already the finding, so the mark would go at the clearing. The manager has to withdraw the finding and make it afresh.

## Rules that must always hold
Who may see and do what:
- A visitor sees only the forms for signing in, and changes nothing.
- A member sees every box, grid, doubt and line of history, with people's names but not their email addresses. They register grids, take them out, put them back, add notes and raise doubts.
- A manager can do all that. Only a manager adds and edits boxes, records what an inspection found, withdraws a finding, clears doubts, loads the sample and manages people.

The register:
- A grid is always in exactly one slot, of a box that exists, or with one person.
- No slot holds two grids. A move into an occupied slot is refused, and changes nothing.
- People record only their own moves: a grid is taken by the person who then has it, and put back by the person who had it.
- No grid moves or is relabeled without a line in the history that says who did it and when.
- History is added to at its end, and is never rewritten, even by a manager.
- The history agrees with which grids are out, and since when. A new release doesn't start on saved data where it doesn't.
- The history knows people by name, so nobody is given one that another account has, even a disabled one. Case, spacing and invisible characters don't make a name different.
- Nobody writes history in another's name, or backdates it. The one exception is the sample, whose people are made up, and which only a manager can load, into an empty register.
- A new name, specimen, reason or note has words. Spaces, control characters, Unicode's default-ignorable characters and U+2800 don't count. Such text that's already saved still opens, and such a specimen or box name has to be replaced when it's next edited.

Doubts:
- Anyone who is signed in may raise a doubt, about any grid.
- A doubt's short list has every other grid that was out during the suspect's last outing, up to the report. If the suspect was out at the report, it also has those of the outing before, if there was one. It has no others, and it never changes afterward, so a doubt that was saved when only the last outing counted keeps that list.
- An open doubt marks its suspect, and each listed grid that hasn't been found right. Nothing else marks a grid but a finding of wrong.
- A grid whose finding of wrong stands is marked while that doubt is open. Once it's cleared, the grid stays marked until its label has been corrected since that finding.
- Every report, finding, withdrawal and clearing has its line in the history, and no line tells of one that didn't happen. A finding can be changed or withdrawn only while its doubt is open, and its own line stays.
- Only a manager clears a doubt, and never without a note. With one, she can clear any open doubt, once she has seen its latest findings. A cleared doubt stays on record, and stays cleared.

## Other rules that a user would notice
- An outing runs from when a grid leaves a slot until it's next in one. Passing it to someone else doesn't end it.
- A new grid is in the hands of whoever registers it, so that begins its first outing, even if it goes straight into a slot.
- Whether two grids were out together goes by the order of the history's lines, and not by the clock. One that was put back just before the other came out isn't listed, even in the same second.
- A grid that came out only after a report isn't on that short list, since it can't explain what had already been seen.
- Anyone can take over a grid that someone else has out, as when it's handed to them or its holder has left. The history names both.
- A take or a put is refused if the grid has been moved or relabeled since the person's screen was drawn, even if it's back where it was.
- A grid can't be retired. One that's left out for good is on every later short list.
- A grid can go back into any empty slot of any box. The slot that it came from isn't reserved.
- A suspect or short-listed grid can still be moved, since it has to be to inspect it.
- A grid that the manager has inspected and found right is no longer highlighted for that doubt. Her latest finding counts, but one is refused if her screen didn't show that grid's current finding.
- A grid whose finding is withdrawn counts as not inspected in that doubt, whatever was found before. A withdrawal is refused if her screen didn't show the current finding, even if it showed an earlier one that said the same.
- The clearing form names each grid that the doubt will leave marked wrong, and the manager may still clear it. That grid's page then names the doubt, and says how to end the mark. Being found right in another doubt doesn't end it.
- A grid can have several open doubts, and each is cleared by itself. It has the most serious of their marks: suspect, then wrong, then to inspect.
- A grid's label can be corrected by whoever registered it, or by a manager. The history keeps the old one.
- A box's code and kind never change, and a box is never removed.
- The sample can't be removed once it's loaded, since it's history too.
- A person's name can't be changed once they've joined. Two accounts that already share a name keep it, and a name that's spelled with lookalike letters of another alphabet counts as different.
- A doubt's page opens with its whole short list, each grid once. If that covers two outings, each has a chart, and each grid says which it shared. A clue that both give counts once, and the times are added up.
- A doubt's page puts first the grids with the most clues: someone handled both, or one went into the slot that the other came out of, before the report. Ties go to the grid that was out with the suspect longest.
- A doubt's headings and hints describe the chart and the list that are shown. After "Earlier outing" or "Later outing", they all stay until the other outing has come.
- The manager can record a finding for a grid from an earlier outing too, and one that's wrong is then marked. A doubt's notice and its page show all of its findings, whichever outing they came from.
- The boxes screen shows the two newest open doubts, and links to the rest. The plates are marked for all of them.
