# Notes

## Open questions
- **Which is the "last outing" of a grid that is reported while it's still out?** That's the usual case, since the wrong thing is found under the beam. We take the outing that is under way, up to the moment of the report. But the swap may well have happened the time before, and then the grid that it was swapped with isn't highlighted and the short list may be empty. A doubt's page says so, and can step back through the earlier outings. Should the outing before be highlighted too?
- **Can a grid ever be thrown away?** The brief says that a grid is always in a slot or with a person, so here it can't. A spent grid keeps its slot, and can be given a note. If people free the slot by taking it out for good, it's on every later short list. With 300 such grids and 300 doubts, the Doubts screen also downloads 20 MB. Should a manager be able to retire a grid?
- **Should a doubt be cleared while a grid is still known to be wrong?** Here it can be, and that grid then loses its mark and keeps its label, so it looks safe unless the manager has corrected that. Should the mark stay until she has?
- **Should a finding be withdrawable?** Here it isn't. If the manager presses "Right specimen" on a grid that she hasn't inspected, she can only change that to wrong, or raise a new doubt to have it marked again.
- **Does "anyone" include strangers?** We take it to mean anyone who is signed in. What's written in the history stays for good, so people get an account only by the manager's invitation.

## Rules that must always hold
Who may see and do what:
- A visitor sees only the forms for signing in, and changes nothing.
- A member sees every box, grid, doubt and line of history, with people's names but not their email addresses. They register grids, take them out, put them back, add notes and raise doubts.
- A manager can do all that. Only a manager adds and edits boxes, records what an inspection found, clears doubts, loads the sample and manages people.

The register:
- A grid is always in exactly one slot, of a box that exists, or with one person.
- No slot holds two grids. A move into an occupied slot is refused, and changes nothing.
- People record only their own moves: a grid is taken by the person who then has it, and put back by the person who had it.
- No grid moves or is relabeled without a line in the history that says who did it and when.
- History is added to at its end, and is never rewritten, even by a manager.
- The history agrees with which grids are out, and since when. A new release doesn't start on saved data where it doesn't.
- The history knows people by name, so nobody is given one that another account has, even a disabled one. Case, spacing and invisible characters don't make a name different.
- Nobody writes history in another's name, or backdates it. The one exception is the sample, whose people are made up, and which only a manager can load, into an empty register.

Doubts:
- Anyone who is signed in may raise a doubt, about any grid.
- A doubt's short list has every other grid that was out during the suspect's last outing, and no more. It never changes afterward.
- An open doubt marks its suspect, and each listed grid that hasn't been found right. Nothing else marks a grid but a finding of wrong in an open doubt.
- Every report, finding and clearing has its line in the history, and no line tells of one that didn't happen. A finding can be changed, but not withdrawn.
- Only a manager clears a doubt, and never without a note. With one, she can clear any open doubt, once she has seen its latest findings. A cleared doubt stays on record, and stays cleared.

## Other rules that a user would notice
- An outing runs from when a grid leaves a slot until it's next in one. Passing it to someone else doesn't end it.
- A new grid is in the hands of whoever registers it, so that begins its first outing, even if it goes straight into a slot.
- Whether two grids were out together goes by the order of the history's lines, and not by the clock. One that was put back just before the other came out isn't listed, even in the same second.
- A grid that came out only after a report isn't on that short list, since it can't explain what had already been seen.
- Anyone can take over a grid that someone else has out, as when it's handed to them or its holder has left. The history names both.
- A take or a put is refused if the grid has been moved or relabeled since the person's screen was drawn, even if it's back where it was.
- A grid can go back into any empty slot of any box. The slot that it came from isn't reserved.
- A suspect or short-listed grid can still be moved, since it has to be to inspect it.
- A grid that the manager has inspected and found right is no longer highlighted for that doubt. One that she has found wrong stays marked until the doubt is cleared. Her latest finding counts, but one is refused if her screen didn't show that grid's current finding.
- A grid can have several open doubts, and each is cleared by itself. It has the most serious of their marks: suspect, then wrong, then to inspect.
- A grid's label can be corrected by whoever registered it, or by a manager. The history keeps the old one.
- A box's code and kind never change, and a box is never removed.
- The sample can't be removed once it's loaded, since it's history too.
- A person's name can't be changed once they've joined. Two accounts that already share a name keep it, and a name that's spelled with lookalike letters of another alphabet counts as different.
- A doubt's page puts first the grids with the most clues: someone handled both, or one went into the slot that the other came out of, before the report. Ties go to the grid that was out with the suspect longest.
- The manager can record a finding for a grid from an earlier outing too, and one that's wrong is then marked. A doubt's notice and its page show all of its findings, whichever outing they came from.
- The boxes screen shows the two newest open doubts, and links to the rest. The plates are marked for all of them.
