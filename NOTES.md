# Notes

## Open questions
- **Are "Jo Ann" and "Joann" the same name?** We say so, and refuse the second, since they differ only in case and spacing. A tab or U+2800 may stand for a space or for nothing, so it has to match both.
- **May a member rename a grid whose finding of wrong is settled only by a finding of right that can still be withdrawn?** We allow it, since the grid has no unsettled finding. If the finding of right is withdrawn, the grid is marked wrong again, under its new name.

## Rules that must always hold
Who may see and do what:
- A visitor sees only the forms for signing in, and changes nothing.
- A member sees every box, grid, doubt and line of history, with people's names but not their email addresses. They register grids, take them out, put them back, throw them away, add notes, and raise and widen doubts.
- A manager can do all that. Only a manager adds and edits boxes, records what an inspection found, withdraws a finding, renames a grid that has an unsettled finding of wrong, puts a ring right, clears doubts, loads the sample and manages people.

The register:
- A grid is always in exactly one slot, of a box that exists, or with one person, until it's thrown away. It then stays on record against whoever did that.
- No slot holds two grids. A move into an occupied slot is refused, and changes nothing.
- People record only their own moves: a grid is taken by the person who then has it, and put back by the person who had it. Only putting a ring right records a grid in another slot without a move.
- Only the person who has a grid throws it away, and the history says who, when and why. A manager is no exception.
- A grid that's been thrown away never moves again, and its number is never reused.
- No grid moves, is put right or is relabeled without a line in the history that says who did it and when.
- History is added to at its end, and is never rewritten, even by a manager.
- The history agrees with which grids are out, and since when. A new release doesn't start on saved data where it doesn't.
- The history knows people by name, so nobody is given one that another account has, even a disabled one. Case, spacing and invisible characters don't make a name different, wherever they come. Those include U+2800 and control characters.
- A callout stays inside the plate's frame, and never drops part of a name without showing "…". It has the whole name, or its start.
- Nobody writes history in another's name, or backdates it. The one exception is the sample, whose people are made up, and which only a manager can load, into an empty register.
- A new name, specimen, reason or note has words. Spaces, control characters, Unicode's default-ignorable characters and U+2800 don't count. Such text that's already saved still opens, and such a specimen or box name has to be replaced when it's next edited.

Doubts:
- Anyone who is signed in may raise a doubt, about any grid.
- A doubt's short list has every other grid that was out during the suspect's last outing, up to the report. If the suspect was out at the report, it also has those of the outing before, if there was one. It has no others, and it never changes afterward, so a doubt that was saved when only the last outing counted keeps that list.
- Anyone who is signed in may widen an open doubt, back to an outing of its suspect that it doesn't cover yet. That adds every other grid from that outing, and from the later ones up to the report. It can't be undone, and the short list doesn't change.
- An open doubt marks its suspect, whatever is found on it, and each grid from its short list or a widening that has no finding. It also marks each grid that one of its unsettled findings names, even if that was found right. Nothing else marks a grid but an unsettled finding of wrong.
- A grid with an unsettled finding of wrong is never unmarked, even if it was the suspect and the doubt has been cleared.
- A finding of wrong is settled once its grid has since been put right, or had its specimen's name changed by a manager, or been found right in another doubt by a finding that still stands. It then marks nothing. That goes for saved doubts too.
- Nothing that a member does settles a finding of wrong. One that a member's new name settled in an earlier release stays settled.
- A finding of wrong may name the grid whose specimen was found: any other grid that no other unsettled finding in the doubt names.
- Only a manager puts a ring right, and only while its doubt is open and its grids are all in slots. That changes the whole ring or nothing, fills just the same slots, and leaves each grid where its specimen was found. It isn't an outing.
- No finding is used to put a grid right twice.
- Every report, widening, finding, withdrawal and clearing has its line in the history, and no line tells of one that didn't happen. A finding can be changed or withdrawn only while its doubt is open, and its own line stays.
- Only a manager clears a doubt, and never without a note. With one, she can clear any open doubt, once she has seen its latest findings and widening. A cleared doubt stays on record, and stays cleared.

## Other rules that a user would notice
- An outing runs from when a grid leaves a slot until it's next in one, or is thrown away. Passing it to someone else doesn't end it.
- A new grid is in the hands of whoever registers it, so that begins its first outing, even if it goes straight into a slot.
- Whether two grids were out together goes by the order of the history's lines, and not by the clock. One that was put back just before the other came out isn't listed, even in the same second.
- A grid that came out only after a report isn't on that short list, since it can't explain what had already been seen.
- Anyone can take over a grid that someone else has out, as when it's handed to them or its holder has left. The history names both.
- A take, a put or a throwing away is refused if the grid has been moved, put right or relabeled since the person's screen was drawn, even if it's back where it was.
- Whoever has a grid can throw it away, from its page or from "With you". The form asks for a reason, which follows the rules for a note, and warns that it can't be undone. If the grid is moved or relabeled while the form is open, it's refused until it has been closed and opened again.
- That form gives the grid's mark, if it has one, and each unsettled finding of wrong on it, with whose specimen was found if that's named. Any that arrive while it's open are shown too, and none stops the throwing away. For a marked grid, it can't be sent until its findings have been fetched.
- Throwing a grid away writes one line, which is in no slot's history. The grid leaves "With you" and "With others", and the plate no longer shows it as out of its old slot. Taking it, putting it back or throwing it away again is refused, saying who threw it away, even from an old screen.
- Wherever a thrown-away grid's place is given, it reads "thrown away by Ann", even to Ann. The Grids screen counts such grids apart. It keeps its number, its label and its history, and can be given notes. If the disc turns up, it's registered as a new grid.
- A grid that was out with a suspect, and was then thrown away, is still listed and marked, since the wrong disc may have been thrown away. It's on no list for an outing that began afterward.
- A thrown-away grid can still be reported, given a finding or relabeled, since none of those is a move. Throwing it away settles no finding and ends no mark.
- A grid can go back into any empty slot of any box. The slot that it came from isn't reserved.
- A suspect or short-listed grid can still be moved, since it has to be to inspect it.
- The manager's latest finding on a grid counts. One is refused if her screen didn't show that grid's current finding, or whether that's settled, or if the grid has been put right since.
- Recording the finding that a grid already has adds nothing, unless that one is settled. So to settle a later finding of wrong in another doubt, a finding of right has to be withdrawn and made afresh. Naming another grid, or no longer naming one, is a new finding.
- A settled finding is shown as such, and its grid still counts as inspected. Any change that a manager makes to the specimen's name settles one, even if it's changed back, but a change to the preparation alone doesn't.
- Withdrawing a finding of right revives any that it had settled, so two unsettled findings may name the same grid. Both stand, and a ring that has either is still offered.
- A ring is two or more grids whose unsettled findings in one open doubt each name the next, with the last naming the first. Putting it right is refused if one of them is out, saying who has it, or if their places, labels or findings in that doubt have changed since the screen was drawn. The doubt stays open.
- A ring's offer names each of its grids that has been taken out of a slot since its latest finding in that doubt, says who last did that, and asks the manager to check the discs first. An outing that was under way at the finding doesn't count, and nor does taking a grid over. She may still put it right.
- A ring that has a thrown-away grid can't be put right, and the doubt's page says so. The manager can correct the other grids' names, which settles their findings.
- A finding in another doubt stops a ring only if it's one of right, which settles. Putting the ring right settles those of wrong, whichever grids they name.
- A grid that's put right keeps its number, its label, who registered it and its past outings. It gets one line, which the histories of both slots show.
- A grid whose finding is withdrawn counts as not inspected in that doubt, whatever was found before. A withdrawal is refused if her screen didn't show the current finding, even if it showed an earlier one that said the same.
- The clearing form names each grid that the doubt will leave marked wrong, and the manager may still clear it. That grid's page then names the doubt, and says whose specimen was found and how to end the mark.
- A grid can have several open doubts, and each is cleared by itself. It has the most serious of their marks: suspect, then wrong, then to inspect.
- A grid's label can be corrected by whoever registered it, or by a manager. The history keeps the old one.
- While a grid has an unsettled finding of wrong, in an open or a cleared doubt, a member's change to its specimen's name is refused, with the reason, and changes nothing. Whoever registered it can still change its preparation alone. Their form says so, and a manager's says that a new name will settle the finding.
- A box's code and kind never change, and a box is never removed.
- The sample can't be removed once it's loaded, since it's history too.
- A person's name can't be changed once they've joined. Two accounts that already share a name keep it, even if one is invited again. A name that's spelled with lookalike letters of another alphabet counts as different.
- A doubt's page opens with its whole short list, each grid once. If that covers two outings, each has a chart, and each grid says which it shared. A clue that both give counts once, and the times are added up.
- A chart of an outing that ended with the suspect being thrown away says so, in place of "Put back".
- A doubt's page has the suspect's row above the short list, since it's inspected first.
- A doubt's page puts first the grids with the most clues: someone handled both, or one went into the slot that the other came out of, before the report. Ties go to the grid that was out with the suspect longest.
- A doubt's headings and hints describe the chart and the list that are shown. After "Earlier outing" or "Later outing", they all stay until the other outing has come.
- History's count, page number and order describe the rows that are shown. They stay until the rows that were asked for have come.
- The manager can record a finding for a grid from an earlier outing too, and one that's wrong is then marked. A doubt's notice and its page show all of its findings, whichever outing they came from, and she can change or withdraw any of them on that page.
- A doubt's notice and its page show the grids that a widening or an unsettled finding has added. The page has one row for each grid, which says why: the latest outing that it shared, or the grid that its specimen was found on.
- On a phone, a doubt's page begins with what was reported, and "Earlier outing" stays beside "Later outing".
- The boxes screen shows the two newest open doubts, and links to the rest. The plates are marked for all of them.
