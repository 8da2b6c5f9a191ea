# Reviews

## 2027-01-09, after throwing a grid away (3370373)

One small bug was found. No grid was lost or doubled, no history changed, and every short list that was checked followed NOTES.md.

Maren is a manager, and Ann is a member. Each case starts afresh, with G-001 to G-004 (Liver, Lung, Kidney and Heart) registered by Ann into A1 to A4.

### What I tried
I read the server and the screens, and ran the built server, with its page in Chromium, and some scenes.
- **Callers:** a stranger, a manager throwing away Ann's grid, an account disabled with the form open, a throw repeated across a restart, 100 races of two throws and two takings over, and 40 of two managers demoting each other.
- **The page:** double clicks on taking and putting back, a form sent offline or with its reply lost, a restart under an open page, two people editing a label, findings arriving in a notice, half-typed grid names, bad addresses, and random clicks on the sample.
- **Text:** blank, invisible and overlong reasons, 1,000 emoji, and names that look alike.
- **Size:** 5,000 grids thrown away during one outing, and 300 open doubts.

### Bugs
**1. A second account can be given a name that reads as "Ann".**
- **Input:** on People, Maren invites twin@example.com as "Ann" followed by U+2800, the blank braille character. That person joins, takes G-004 and throws it away.
- **Right answer:** the invitation is refused with "Someone already has that name", as it is for "Ann" followed by U+200B. NOTES.md says that invisible characters don't make a name different, and it counts U+2800 and control characters among those that aren't words.
- **What it did:** it accepted the invitation. People lists two Anns, and G-004's page reads "It was thrown away by Ann", for good, though Ann didn't do that. "Ann" followed by U+0001 is accepted too. Only a manager can invite, so it takes one who pastes such a name, or means to.

### For the owner to decide
The program follows NOTES.md or README.md in each of these, but a user could be hurt.
1. **A member can end a finding of wrong by typing a space.** Ann has G-001 and G-002 out together, puts them back and reports G-001. Maren finds G-003's specimen on G-002, which marks both. Ann corrects "Lung" to "Lung ". Both are now unmarked, though G-002 still reads "Lung" and has the kidney. Mending a typo would do the same. Should only a manager's correction settle a finding?
2. **Nothing warns someone who throws away a grid that's known to be swapped.** Maren finds that G-001 and G-002 each have the other's specimen. Ann takes G-001 and opens the form, which says "Throw away G-001 Liver", with no word of the doubt. The disc that she throws away is the lung, and the ring can never be put right. Should the form say what was found?
3. **The advice for such a ring fails if its grids have the same specimen name.** "Liver (control)" and "Liver (fasted)" are found swapped, and the first is thrown away. The page says "Correct the label of any that's left instead". Maren changes "fasted" to "control", which makes the label true, but the grid stays marked wrong and the advice stays up. The second open question in NOTES.md says that correcting the labels settles the findings, but a change to the preparation alone doesn't.
4. **After a ring is put right, a short list follows the number, and not the disc.** G-001 and G-002 are out together, and get swapped. Later the disc in A1, still recorded as G-001, is out with G-003. Maren puts the swap right, so that disc is now G-002. Ann reports it. The short list is G-001 alone, and misses G-003, which shared that disc's last outing. Widening goes by G-002's outings too.
5. **A thrown-away grid is still marked "to inspect"** if it was out with the suspect, which is the first open question in NOTES.md. The ticket says that it "stops turning up on short lists". The clearing form counts it as not yet inspected, and such grids pile up behind a grid that's left out. With 5,000, the notice pushed the plate 34,000 pixels down the Boxes screen, and the doubt's page took 4 seconds to draw.
6. **Hundreds of open doubts slow a grid's own page too.** With 300 grids out and 300 open doubts, the Doubts screen took 9 seconds to draw, and the page of one of those grids took 10. README.md names only the first.

## 2027-01-09, a second look at the same code (46ed919)

Three small bugs were found, all in what the page shows. None changes what's saved. The cases start as in the review above, whose findings aren't repeated.

### What I tried
I read the server and the screens, and ran the built server, with its page in Chromium and a local mail relay.
- **Upgrades:** data saved by three earlier releases (67fc20f, a84614e and abf7468), with open and cleared doubts and a tab left open, and then going back. The history and the marks were kept.
- **The data folder:** a second server on it, and each file cut short, damaged or removed. A damaged journal is refused. So is one that's cut short after a clean stop, but after a kill the server logs a line and starts with what's left.
- **Accounts:** inviting someone who has joined, links of disabled and deleted people, an old reset link, a restart with the mail relay down, changed ADMIN settings, and a demotion under an open page.
- **The page:** two people sharing a browser, a change arriving under the forms for taking over, naming a specimen, clearing and editing a box, double clicks on rings, findings, reports and registering, a slow network, the keyboard alone, searching and sorting, and wide or right-to-left labels.
- **Size:** 6,000 grids, 105 boxes, a grid with 3,000 outings, and a search of 120,000 words. Boxes, Grids, History and that grid's page each opened in under a second.

### Bugs
**1. The plate cuts off part of a specimen's name, with no "…".**
- **Input:** Maren adds a 24-slot tray, B. Ann registers "NON-INFECTED MOUSE LIVER, DAY 14" into B1, "HEK293T WT MEMBRANE PREP NO. 12" into B3, "HEK293T WT MEMBRANE PREP NO. 1" into B4, and "MDA-MB-231 WT + DMSO, 24H, Rep 1" into B7.
- **Right answer:** each callout has the whole name, or ends in "…", as it does for a name of over 32 characters. People pick a disc by its callout, so they need to know when some is missing.
- **What it did:** the names run under the plate's frame. B1 loses its start, and reads "N-INFECTED MOUSE LIVER, DAY 14". B3 and B4 both read "HEK293T WT MEMBRANE PREP NO", and B7 ends at "Rep". It's the same at 1,280 and 1,920 pixels wide. The slot's panel has the whole name.

**2. A search of the Grids screen misses places that it shows.**
- **Input:** Ann takes G-001 and opens Grids, where it's "with you" and G-003 is "in A3". She searches for "with you", and then for "in A3".
- **Right answer:** G-001, and then G-003, since their rows say just that.
- **What it did:** it found no grid, both times. "with Ann" and "A3" do find them.

**3. An invisible character in a label turns the rest of a notice backward, including the slot.**
- **Input:** Ann registers "Skin" followed by U+202E, the right-to-left override, into A12, and reports it.
- **Right answer:** the label is refused, or the notice reads "G-005 Skin, in A12, is suspect". One member's label shouldn't change how everyone else reads the words around it.
- **What it did:** Maren's Boxes screen gives the place as "21A ni", with "is suspect" and "Reported by Ann" backward too. It takes someone who pastes such text, or means to. A plain Hebrew label is drawn properly.

### For the owner to decide
The program follows NOTES.md in each of these, but a user could be hurt.
1. **A ring is still offered after its grids have been out together again.** Maren finds that G-001 and G-002 each have the other's specimen. Ann takes both out to swap the discs back by hand, and records G-001 in A1 and G-002 in A2, which is now true. The page still offers "Put this swap right", with no word of that outing, and pressing it records each in the other's slot. Should the offer say that they've been out since the findings?
2. **A finding still names a grid after that grid's label has changed.** With the same findings, Ann corrects G-002 from "Lung" to "Liver", which is what it has. G-001 has the lung, but still reads "found with G-002's specimen". If Maren records G-002's finding again, the ring is offered. Once she has put it right and cleared the doubt, both grids read "Liver", unmarked, and no grid reads "Lung". Should renaming a grid settle the findings that name it, or should they keep the old name?
3. **Clearing unmarks a grid whose specimen was found on another.** Ann has G-001 and G-003 out together, puts them back and reports G-001. Maren finds G-003's specimen on G-001, so the disc in A3 is unlikely to be the kidney, and clears the doubt. The form only counts G-003 as not yet inspected. It's then unmarked, and neither its page nor its history mentions the doubt.
4. **The form for saying whose specimen it is leaves out the preparation.** With "Liver" and "Liver (fasted)" registered, it offers "G-001 Liver" and "G-005 Liver", and typing "fasted" finds neither. The doubt's rows leave it out too. A wrong choice there decides which grids a ring has.
5. **A disabled manager's invitations still work.** Di, a manager, invites Ed as a manager, and Maren then disables Di. Ed's link still lets him join as a manager. People lists him as invited, but not by whom.
