# Notes

## Open questions
There are none.

## Rules that must always hold
README.md explains outing, finding, settled and ring.

### Who may do what
- A visitor sees only the forms for signing in, and changes nothing.
- A member sees every box, grid, doubt and line of history, with people's names but not their email addresses. They may register grids, take them out, put them back, throw them away, add notes, raise a doubt about any grid and widen any open doubt. They may correct the label of a grid that they registered.
- A manager may do all that, and correct any label. Only a manager adds and edits boxes, records or withdraws a finding, renames a grid that has an unsettled finding of wrong, puts a ring right, clears a doubt, loads the sample and manages people.

### Names and words
- The history knows people by name, so nobody is given one that another account has, even a disabled one. Case, spacing and blank characters don't make a name different, wherever they come, so "Jo Ann" and "Joann" are the same.
- A new name, specimen, reason or note isn't blank. The blank characters are spaces, control characters, Unicode's default-ignorable characters and U+2800.
- A callout stays inside the plate's frame, and has either the whole name, or its start and then "…".

### Grids
- A grid is always in exactly one slot, of a box that exists, or with one person, until it's thrown away. No slot holds two grids. A move into an occupied slot is refused, and changes nothing.
- People record only their own moves: a grid is taken by the person who then has it, and put back by the person who had it. Only putting a ring right records a grid in another slot without a move.
- Only the person who has a grid throws it away, and a manager is no exception. It stays on record against them, with their reason. It never moves again, and its number is never reused.

### History
- Every move, throwing away, putting right and relabeling has its line, which says who did it and when. So does every report, widening, finding, withdrawal and clearing. No line tells of one that didn't happen.
- History is added to at its end, and is never rewritten, even by a manager.
- Nobody writes history in another's name, or backdates it. The one exception is the sample, whose people are made up, and which can only be loaded into an empty register.
- The history agrees with which grids are out, and since when. A new release doesn't start on saved data where it doesn't.

### Doubts
- A doubt's short list has just the other grids that were out during the suspect's last outing, up to the report. If the suspect was out at the report, it also has those of the outing before, if there was one. It never changes afterward, so a doubt that was saved when only the last outing counted keeps that list.
- A doubt is widened back to an outing of its suspect that it doesn't cover yet. That adds every other grid from that outing, and from the later ones up to the report, and can't be undone.
- A doubt is never cleared without a note. With one, a manager can clear any open doubt, once she has seen its latest findings and widening. It then stays on record, and neither it nor its findings ever change.

### Findings and marks
- A finding of wrong may name the grid whose specimen was found: any other grid that no other unsettled finding in the doubt names.
- A finding of wrong is settled once its grid has since been put right, or had its specimen's name changed by a manager, or been found right in another doubt by a finding that still stands. A name that's changed back still counts, and a change to the preparation alone doesn't.
- Nothing that a member does settles a finding, then or later. What counts is their role when they did it. A finding that a member's new name settled before this was a rule stays settled.
- A grid with an unsettled finding of wrong is always marked, even if it was the suspect and the doubt has been cleared.
- An open doubt marks its suspect, whatever is found on it, and each grid from its short list or a widening that has no finding. It also marks each grid that one of its unsettled findings names, even if that was found right. Nothing else marks a grid.

### Rings
- A ring is put right only while its doubt is open and its grids are all in slots. That changes the whole ring or nothing, fills just the same slots, and leaves each grid where its specimen was found. It isn't an outing.
- No finding is used to put a grid right twice.

## Other rules that a user would notice

### People and boxes
- A person's name can't be changed once they've joined. A name that's spelled with lookalike letters of another alphabet counts as different. Two accounts that already share a name keep it, even if one is invited again.
- A blank specimen or box name that's already saved has to be replaced when it's next edited.
- A box's code and kind never change, and a box is never removed.

### Moves and outings
- A new grid is in the hands of whoever registers it, so that begins its first outing, even if it goes straight into a slot.
- Anyone can take over a grid that someone else has out, and the history names both. A marked grid moves like any other, and any grid can go back into any empty slot of any box, since the slot that it came from isn't reserved.
- Whether two grids were out together goes by the order of the history's lines, and not by the clock. One that was put back just before the other came out isn't listed, even in the same second.

### Throwing away
- A grid is thrown away from its page or from "With you". The form asks for a reason, which follows the rules for a note, and warns that it can't be undone.
- The form gives the grid's mark, and each unsettled finding of wrong on it, with whose specimen was found. It shows any that arrive while it's open, and none stops the throwing away. For a marked grid, it can't be sent until its findings have been fetched.
- Throwing a grid away writes one line, which is in no slot's history. The grid leaves the lists of grids that are out, and the plate. Its place reads "thrown away by Ann" everywhere, even to Ann, and the Grids screen counts such grids apart. If the disc turns up, it's registered as a new grid.
- Taking it, putting it back or throwing it away again is refused, saying who threw it away, even from an old screen. It can still be given notes, relabeled, reported and inspected. It's listed and marked for an outing that it shared, since the wrong disc may have been thrown away.

### Findings and marks
- The manager can record a finding for any grid, from whichever outing, and her latest in that doubt counts. Recording the one that a grid already has adds nothing, unless that's settled. So to settle a later finding of wrong in another doubt, a finding of right has to be withdrawn and made afresh. Naming another grid, or no longer naming one, is a new finding.
- A grid whose finding is settled still counts as inspected, and the finding is shown as settled. One whose finding is withdrawn counts as not inspected in that doubt, whatever was found before.
- Withdrawing a finding of right revives any that it had settled, so two unsettled findings may name the same grid. Both stand, and a ring that has either is still offered.
- A member's change to the specimen's name of a grid that has an unsettled finding of wrong is refused, with the reason, and changes nothing. They can still change its preparation alone. Their form says so, and a manager's says that a new name will settle the finding. The history keeps the old label.
- A member may rename a grid while a finding of right has settled its finding of wrong. If that's then withdrawn, the grid is marked wrong again, under its new name.
- A grid can be in several open doubts, and each is cleared by itself. It has the most serious of their marks: suspect, then wrong, then to inspect.
- The clearing form names each grid that the doubt will leave marked wrong. That grid's page then names the doubt, and says whose specimen was found and how to end the mark.

### Rings
- A ring's offer names each of its grids that has been taken out of a slot since its latest finding in that doubt, says who last did that, and asks the manager to check the discs first. An outing that was under way at the finding doesn't count, and nor does taking a grid over. She may still put it right.
- If one of its grids is out, the refusal says who has it. If one has been thrown away, the doubt's page says that the ring can't be put right, and to correct the other grids' labels instead.
- A grid that's put right keeps its number, its label, who registered it and its past outings. It gets one line, which the histories of both slots show, and the doubt stays open.

### Out-of-date screens
- A take, a put or a throwing away is refused if the grid has been moved, put right or relabeled since the screen was drawn, even if it's back where it was. The form for throwing away then has to be closed and opened again.
- A finding is refused if the screen didn't show that grid's current finding, or whether that's settled, or if the grid has been put right since. A withdrawal is refused if the screen didn't show the current finding, even if it showed an earlier one that said the same.
- Putting a ring right is refused if its grids' places, labels or findings in that doubt have changed since the screen was drawn.
- A doubt's headings and hints, and History's count, page number and order, describe what's shown. They stay until the outing or the rows that were asked for have come.

### A doubt's notice and page
- The boxes screen shows the notices of the two newest open doubts, and links to the rest. The plates are marked for all of them.
- Both the notice and the page show all of a doubt's findings, and the grids that a widening or an unsettled finding has added. The page has one row for each grid, where the manager can change or withdraw its finding. An added grid's row says why: the latest outing that it shared, or each grid that its specimen was found on.
- The page opens with the suspect's row, and then the whole short list. First come the grids with the most clues: someone handled both, or one went into the slot that the other came out of, before the report. Ties go to the grid that was out with the suspect longest.
- If the short list covers two outings, each has a chart, and each grid says which it shared. A clue that both give counts once, and the times are added up. A chart says so if its outing ended with the suspect being thrown away.
- On a phone, the page begins with what was reported, and "Earlier outing" stays beside "Later outing".
