# Reviews

## 2027-01-09, after throwing a grid away (3370373)

One small bug was found. No grid was lost or doubled, no history changed, and every short list that was checked followed NOTES.md.

Maren is a manager, and Ann is a member. Each case starts afresh, with G-001 to G-004 (Liver, Lung, Kidney and Heart) registered by Ann into A1 to A4.

### What I tried
I read the server and the screens, and ran the built server, with its page in Chromium, and some scenes.
- **Callers:** a stranger, a manager throwing away Ann's grid, an account disabled with the form open, a throw repeated across a restart, 100 races of two throws and two takings over, and 40 of two managers demoting each other.
- **The page:** double clicks on taking and putting back, a form sent offline or with its reply lost, a restart under an open page, two people editing a label, findings arriving in a notice, half-typed grid names, bad addresses, and random clicks on the sample.
- **Text:** blank, invisible and overlong reasons, 1,000 emoji, and names that look alike.
- **Size:** 5,000 grids thrown away during one outing, and 300 open doubts.

### Bugs
**1. A second account can be given a name that reads as "Ann".**
- **Input:** on People, Maren invites twin@example.com as "Ann" followed by U+2800, the blank braille character. That person joins, takes G-004 and throws it away.
- **Right answer:** the invitation is refused with "Someone already has that name", as it is for "Ann" followed by U+200B. NOTES.md says that invisible characters don't make a name different, and it counts U+2800 and control characters among those that aren't words.
- **What it did:** it accepted the invitation. People lists two Anns, and G-004's page reads "It was thrown away by Ann", for good, though Ann didn't do that. "Ann" followed by U+0001 is accepted too. Only a manager can invite, so it takes one who pastes such a name, or means to.

### For the owner to decide
The program follows NOTES.md or README.md in each of these, but a user could be hurt.
1. **A member can end a finding of wrong by typing a space.** Ann has G-001 and G-002 out together, puts them back and reports G-001. Maren finds G-003's specimen on G-002, which marks both. Ann corrects "Lung" to "Lung ". Both are now unmarked, though G-002 still reads "Lung" and has the kidney. Mending a typo would do the same. Should only a manager's correction settle a finding?
2. **Nothing warns someone who throws away a grid that's known to be swapped.** Maren finds that G-001 and G-002 each have the other's specimen. Ann takes G-001 and opens the form, which says "Throw away G-001 Liver", with no word of the doubt. The disc that she throws away is the lung, and the ring can never be put right. Should the form say what was found?
3. **The advice for such a ring fails if its grids have the same specimen name.** "Liver (control)" and "Liver (fasted)" are found swapped, and the first is thrown away. The page says "Correct the label of any that's left instead". Maren changes "fasted" to "control", which makes the label true, but the grid stays marked wrong and the advice stays up. The second open question in NOTES.md says that correcting the labels settles the findings, but a change to the preparation alone doesn't.
4. **After a ring is put right, a short list follows the number, and not the disc.** G-001 and G-002 are out together, and get swapped. Later the disc in A1, still recorded as G-001, is out with G-003. Maren puts the swap right, so that disc is now G-002. Ann reports it. The short list is G-001 alone, and misses G-003, which shared that disc's last outing. Widening goes by G-002's outings too.
5. **A thrown-away grid is still marked "to inspect"** if it was out with the suspect, which is the first open question in NOTES.md. The ticket says that it "stops turning up on short lists". The clearing form counts it as not yet inspected, and such grids pile up behind a grid that's left out. With 5,000, the notice pushed the plate 34,000 pixels down the Boxes screen, and the doubt's page took 4 seconds to draw.
6. **Hundreds of open doubts slow a grid's own page too.** With 300 grids out and 300 open doubts, the Doubts screen took 9 seconds to draw, and the page of one of those grids took 10. README.md names only the first.
