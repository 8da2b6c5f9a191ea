# Grid Box Register

A shared record of which electron microscope grid sits in which slot. People record each grid that they take out or put back on a drawing of the box, and whoever has a spent grid can throw it away. When someone finds the wrong thing under the beam and reports it, the grids that were out at the same time are highlighted, and the facility manager gets a short list to inspect, with a chart of who had what. Anyone can widen the doubt to an earlier outing. The manager records whose specimen she finds on each grid, and once those findings make a ring, she puts it right: each grid is recorded in the slot where its specimen sits.

The register can't tell whether discs were swapped by hand. If someone has swapped them back, putting the ring right would record them in the wrong slots. So the offer names each grid that has been taken out since its finding, and asks her to check the discs first.

SPEC.md is the brief. NOTES.md has the rules, and the questions that it leaves open.

## Trying it

    ADMIN_NAME=Maren ADMIN_EMAIL=maren@example.com ADMIN_PASSWORD=a-long-password stet run --watch

Open http://127.0.0.1:8081, sign in with that address and password, and press **Load the sample**. Doubt 2 is the tangle to unpick: say that G-005 and G-009 each have the other's specimen. It needs Node 22.15 or later.

Everyone else joins by invitation, from **People**. `stet run` prints the mail with their link. Managers can demote or disable each other. To let anyone create an account, change share/joining.stet.

## What's proved, and what's only tested

The proofs are about the server. All of the page is only tested, including what it sends and what it draws. They take the store's own code on trust, and are about calls that don't panic. A call that panics saves nothing.

### Proved of every change
`stet prove --thorough` proves these of every change but loading the sample, which calls `skip_proof`. They're also checked as each change is saved, including the sample, which alone may write backdated lines by made-up people. Rows that an earlier release saved aren't checked again.
- A grid never leaves the register, has just one place, and goes only into a slot that exists and holds no other. When a ring is put right, its slots are checked for that on every call.
- Only the person who has a grid throws it away, with one line of history that says who, when and why. It never moves again, and it keeps its number. Anyone can take a grid over first, and the history then says so.
- No grid moves, is put right or is relabeled without a line of history that says so. A new line is in its author's name, at the server's time, and people record only their own moves.
- Only whoever registered a grid, or a manager, corrects its label.
- History is only added to, at its end.
- A new name, specimen, reason or note isn't blank. Which characters count as blank is only tested.
- A new doubt's short list has just the other grids that were out during the suspect's last outing before the report. If the suspect was still out, it has those of the outing before too. This goes by the order of the history's lines, and a grid is out until it's put in a slot or thrown away.
- Every report, widening, finding, withdrawal and clearing has its line of history, and no line tells of one that didn't happen.
- Only a manager puts a grid right, and only on an unsettled finding in an open doubt. The rest of its ring is put right with it, each grid into the slot where its specimen was found.
- Only a manager clears a doubt, or records or withdraws a finding, and a cleared doubt has its note.
- Nothing that a member does settles a finding of wrong, and no line that a member writes can settle one later.
- A doubt is never removed, its short list never changes, and a widening is never undone. A cleared doubt never changes.
- Only a manager changes a box, and none is removed or resized.

The proofs about short lists, widening, clearing and using a finding only once rest on two facts: that the history agrees with which grids are out and since when, and that each doubt's grid exists. Every change but the sample is proved to keep them true. They're checked when the sample is loaded, and when a release first starts on data that was saved without those checks. It won't start if they're false.

### Proved of each action
These are proved of the function that makes the change. That a call from an up-to-date screen reaches that function, with the grid and the words that the person gave, is only tested.
- Taking a grid succeeds unless it doesn't exist, has been thrown away or the person already has it.
- Putting a grid back succeeds exactly when the person has it, and the slot exists and is empty. It moves no other grid, and a refusal changes nothing.
- Throwing a grid away succeeds exactly when the person has it. It adds one line, with their reason, and changes no other grid. A refusal changes nothing.
- A member's correction never changes the specimen's name of a grid that has an unsettled finding of wrong. That the other corrections are accepted is only tested.
- A doubt can be raised about any grid.
- While a doubt is open, a finding can be recorded for any grid. It's refused only if the grid that it names is the same one, doesn't exist or is named by another unsettled finding in that doubt.
- While a doubt is open, a finding can be withdrawn. That leaves its grid with none in that doubt, and the other grids with theirs.
- Widening succeeds exactly when the doubt is open, and the suspect had that outing, earlier than those that are covered. It adds just the grids that were out with the suspect from that outing up to the report, apart from those on the short list. Which outings count as covered is only tested.
- A ring in an open doubt is put right exactly when its grids are all in slots, and a refusal changes nothing. Each gets a line and ends up where its specimen was found, no other grid changes, and just the same slots are filled. Every finding of wrong on those grids is then settled, in every doubt, so none is used twice. That every ring is found and offered is only tested.

### Proved about out-of-date screens
- A take, a put or a throwing away is refused if the grid has been moved, put right or relabeled since the screen was drawn.
- A finding is refused unless the screen had that grid's current finding, or its lack of one. That it's also refused if the screen missed a settling or a putting right is only tested.
- A withdrawal is refused unless the screen had the current finding itself, and not an earlier one that said the same.
- Putting a ring right changes only grids that the manager's screen had, and only if their places, labels and findings in that doubt haven't changed.
- Clearing a doubt succeeds exactly when a manager asks, the doubt is open, and her screen had its latest findings and widening. It saves her note, and changes no other doubt. The screen is sent every finding that she'll be taken to have seen.

### Proved of what the page is sent
- An open doubt marks its suspect, each grid from its short list or a widening that has no finding, and each grid that an unsettled finding names. Any doubt, open or cleared, marks each grid that has an unsettled finding of wrong. NOTES.md says what settles one. Nothing else marks a grid, and it has the most serious of its marks.
- Those marks are the ones that are sent for a box, the list of grids, one grid and the grids that are out. The marks that are sent with a doubt are only tested, as is a box's count of grids in doubt. So are which grids and doubts each list has, and where it says that a grid is.
- The form for throwing a grid away is sent the grid's mark, and just its unsettled findings of wrong.
- For each grid in a ring's offer, the page is sent who last took it out of a slot since its finding, or that nobody has. That the offer has all of the ring's grids is only tested.
- A doubt's notice has its saved short list, and its page opens with just those grids, whichever release saved it. The list for an earlier outing is only tested.
- The server finds just the grids that a doubt will leave marked, for the clearing form, and just the cleared doubts that keep a grid marked, for its page. That it sends them is only tested.
- The server finds just the lines that filled or emptied a slot, in order. Turning them into pages of sentences is only tested.

### Only checked or tested
Two rules are checked on every call, and aren't otherwise proved: a new grid's number is unused, and nobody is given a name that's in use. Which names count as the same is only tested, with every character that counts as blank.

`stet test --thorough --scripts` covers the rest: the order of a short list, its clues, that it has each grid once, which outings are charted and which each listed or added grid shared, the added grids that a doubt shows and their reasons, a grid's own history, what a refusal says, the wording and searching of the history, that visitors see nothing and members see no email addresses, and everything on the page. src/register.tests has three people make generated calls to the real server, and compares every answer, place, mark, short list and history with a plain model. Other tests have people acting at once, stale screens, lost replies and restarts. test/busy_register.py times the screens' queries on a long history, throws 1,900 grids away, weighs the Doubts screen's replies, and puts a huge ring right. test/callouts.py asks Chromium whether each callout is inside the frame, and is whole or ends in "…". No other browser has been tried. src/phone.tests tries each screen at 390 pixels with the longest unbroken texts. Nothing can tell whether people record what they really did.

By hand, with 1,900 grids and 50,000 lines of history, the server used under 80 MB, and started in half a second with its check of the rows. Raising a doubt took 5 ms, and the slowest call that was timed, a search of the history, took 40 to 60 ms. That was before a short list could cover two outings. With 1,900 grids out at once, raising such a doubt takes about 25 ms. Widening one over 3,000 outings takes about 10 ms, offering a ring of 1,900 grids about 15 ms, and putting it right about 50 ms. Throwing 1,900 grids away, one call after another, takes under a second in all.

## Limits

**Hundreds of open doubts are heavy.** Every screen downloads the open doubts, and the Doubts screen draws each one's whole short list. With 300 grids out and 300 open doubts, that's 0.7 MB with long labels, and 90,000 entries to draw.

A cleared doubt costs only its row of the table, which is mostly its reason and its note. With 300 grids out, 20 open doubts and 280 cleared, the Doubts screen downloads about 1 MB if the labels are as long as they may be, and every reason and note is 1,000 ASCII letters. If those were all 1,000 Chinese characters, it would be 2.2 MB.

## Finding your way round

- src/records.stet has the saved rows, and src/state.stet lists the rules, which src/rules.stet and src/replay.stet spell out. src/access.stet says who may do what.
- src/ledger.stet, src/doubt_ledger.stet and src/ring_ledger.stet make the changes. src/outings.stet works out a short list, and src/evidence.stet ranks it. src/inspections.stet says which findings are settled, and src/rings.stet offers the rings.
- src/bench.stet and src/highlights.stet say what a short list and a mark should be, for the proofs. src/model.tests says it again for the tests.
- site/ is the page, which starts in site/src/app.stet. The box is drawn by site/src/plate.stet. share/ is what both sides use.
- After changing a saved type, run `stet accept`. `stet release` writes a release to out/.

The page uses Stet's look, data table, combobox, dialogs, tabs, toasts, tooltips, relative times, avatars and icons. Two parts that might fit were left out. extra/zoomable would take the drags that scroll a phone, so there the plate is cropped to the box, with a parts list in place of its callouts. A `dialog.Sheet` is modal, so it would stop people from going from slot to slot while one is open.

## Putting it online
Stet's pages are experimental, and `stet doc KNOWN.pages` lists their known bugs.

For a hosting service, run `stet release --verify --target x86_64-linux-gnu` and then `stet deploy docker`, which adds a Dockerfile and out/backup. Ship everything in out/, and give it these settings. `stet doc DEPLOY BACKUPS` has the rest.
- HOST=0.0.0.0 serves other machines, and PORT is 8080 by default. HOSTS lists the names that people call it by, separated by commas, such as notes.example.com or a router's nas.lan or nas.fritz.box. The server refuses any other, apart from an address or a local name such as localhost.
- STET_BEHIND_PROXY=https says that a proxy in front of it handles TLS. With no proxy, as on a local network, set it to `none`. Passwords and cookies then travel unencrypted.
- DATA is the folder that it saves in, which has to be on a disk that lasts. After the first start, set DATA_THERE=1, so that it won't start empty if that disk is missing. Back it up with `out/backup --from FOLDER --to NEW_FOLDER`, and never with cp.
- ADMIN_EMAIL and ADMIN_PASSWORD add the first manager, and ADMIN_NAME is what the history calls her, for good. Use an address that's hers, since its mail can reset the password. If no manager can sign in, a new address adds another, who gets a number after her name if that name is in use, as in "Maren (2)".
- SMTP is the mail relay's HOST:PORT, and SMTP_LOGIN is user:password@HOST if it needs a login. MAIL_FROM is the sender's address, and SITE_URL is where a mail's links lead.
