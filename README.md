# Grid Box Register

Electron microscope grids are tiny metal discs that all look alike, so a specimen is known only by the slot that it sits in. This web app is a facility's shared record of which grid is in which slot, and of who moved it and when. When someone finds the wrong thing under the beam, the register tells the facility manager which other grids could have been mixed up with it, and helps her to put the record right.

SPEC.md is the owner's brief, and NOTES.md has the rules in full.

## How it's used

Everyone signs in, and is either a member or a manager. They register each new grid with a label, which gives its specimen's name and its preparation. They then record it on a drawing of the box whenever they take it out or put it back. Whoever has a spent grid can throw it away.

An **outing** is the time from when a grid leaves a slot, or is registered, until it's next put in a slot or thrown away. Passing the grid to someone else doesn't end it. Grids whose outings overlapped are the ones that may have been swapped.

Tracing a mix-up takes four steps.

1. **Someone reports the grid.** That opens a **doubt**, with that grid as its suspect. The doubt has a **short list** of the other grids that were out during the suspect's last outing. They and the suspect are **marked** on everyone's screen. If the mix-up may be older, anyone can **widen** the doubt to an earlier outing, which marks that outing's grids too.
2. **The manager inspects those grids.** What she records for each is a **finding**: it has the right specimen, or the wrong one. A finding of wrong can also name the grid whose specimen she saw.
3. **She settles the findings of wrong.** Such a finding keeps its grid marked until it's **settled**, which means that something has since dealt with it. She can correct the specimen's name, or find the grid right in another doubt, or put a ring right. A **ring** is two or more grids whose unsettled findings in one open doubt each name the next, with the last naming the first, as in a simple swap. **Putting it right** moves no disc, but records each grid in the slot where its specimen was found.
4. **She clears the doubt, with a note.** That ends its marks, except on a grid whose finding of wrong is still unsettled.

## Trying it

You need Stet, and Node 22.15 or later. Start the server from this folder:

    ADMIN_NAME=Maren ADMIN_EMAIL=maren@example.com ADMIN_PASSWORD=a-long-password stet run --watch

1. Open http://127.0.0.1:8081, and sign in with that address and password. You're Maren, the manager.
2. Press **Load the sample**, and then **Load it**. This works only in an empty register, and can't be undone. A notice says that G-005, a mouse liver, is suspect, and that four other grids were out at the same time.
3. Press **Look into doubt 2**. G-009, a mouse kidney, heads the short list, because Priya handled both and each went into the other's slot.
4. Suppose that you see the kidney on G-005. In its row, press **Say whose specimen it has**, type `G-009`, choose that grid and press **Record the finding**.
5. Suppose that you see the liver on G-009. Do the same in its row, and choose `G-005`.
6. The two findings make a ring, so the page offers to put the swap right. Press **Put it right**. G-005 is now recorded in A5 and G-009 in A10, and both findings are shown as settled.
7. Press **Right specimen** in the rows of G-006, G-020 and G-014.
8. Type `They had changed places.` under **Your note**, and press **Clear the doubt**. On **Boxes**, the notice and all of the marks have gone, and **History** has a line for each thing that you recorded.

Everyone else joins by an invitation, which a manager sends from **People**. `stet run` prints the mail that has their link. Managers can demote or disable each other. To let anyone create an account, change share/joining.stet.

## What's proved, and what's only tested

`stet prove --thorough` checks the proofs, and `stet test --thorough --scripts` runs the tests. A proof covers every input, and a test only those that it tries.

The proofs are all about the server. The page is only tested, including what it sends and what it draws. The proofs take the store's own code on trust, and say nothing of a call that panics, though such a call saves nothing.

### What no change can break
The rules in this list are proved of every change but one, which is loading the sample (it calls `skip_proof`). They're also checked as each change is saved, and that does include the sample, which alone may write backdated lines by made-up people. Rows that were saved before a rule was added aren't checked against it.

**Grids and boxes**
- A grid never leaves the register, and has just one place. It goes only into a slot that exists and holds no other grid. For a ring's slots, that's checked on every call.
- Only the person who has a grid can throw it away, though anyone can take it over first. One line of history says who did it, when and why. The grid keeps its number, and never moves again.
- Only the person who registered a grid, or a manager, can correct its label.
- Only a manager can change a box, and no box is ever removed or resized.

**History**
- History is only added to, at its end.
- A new line is in its author's name, at the server's time. People record only their own moves.
- No grid is moved, put right or relabeled without a line that says so.
- Every report, widening, finding, withdrawal of a finding and clearing has its line, and no line tells of one that didn't happen.
- A new name, specimen, reason or note isn't blank. Which characters count as blank is only tested.

**Doubts**
- A new doubt's short list has just the other grids that were out during the suspect's last outing before the report. If the suspect was still out, the list has those of the outing before too. This goes by the order of the history's lines.
- A doubt is never removed, its short list never changes, and a widening is never undone.
- Only a manager can record a finding, withdraw one or clear a doubt. A cleared doubt has its note, and never changes again.
- Nothing that a member does settles a finding of wrong, either at the time or later.
- Only a manager can put a grid right, and only on an unsettled finding in an open doubt. The rest of its ring is put right with it, each grid into the slot where its specimen was found.

Two more facts hold up the proofs about short lists, widening, clearing and using a finding only once. One is that the history agrees with which grids are out, and since when. The other is that each doubt's suspect exists. Every change but the sample is proved to keep both true. They're checked when the sample is loaded, and when a release first starts on data that was saved without those checks. It won't start if either is false.

### What each action does
A server that refused everything would keep all of those rules, so these proofs say what it accepts. Each is about the function that makes the change. It's only tested that a call from an up-to-date screen reaches that function, with the grid and the words that the person gave.
- **Taking a grid** succeeds unless the grid doesn't exist, has been thrown away or is already with that person.
- **Putting a grid back** succeeds exactly when the person has it, and the slot exists and is empty. It moves no other grid, and a refusal changes nothing.
- **Throwing a grid away** succeeds exactly when the person has it. It adds one line, with their reason, and changes no other grid. A refusal changes nothing.
- **Correcting a label** never lets a member rename the specimen of a grid that has an unsettled finding of wrong. That the other corrections are accepted is only tested.
- **Reporting** succeeds for any grid.
- **Widening** succeeds exactly when the doubt is open, and the suspect had that outing before those that are already covered. It adds just the grids that were out with the suspect from that outing up to the report, apart from those on the short list. Which outings count as covered is only tested.
- **Recording a finding** succeeds for any grid while the doubt is open, unless it names a grid that it may not. It may not name its own grid, one that doesn't exist, or one that another unsettled finding in that doubt names.
- **Withdrawing a finding** succeeds while its doubt is open. That leaves its grid with no finding in that doubt, and the other grids with theirs.
- **Putting a ring right** succeeds in an open doubt exactly when its grids are all in slots, and a refusal changes nothing. Each grid gets a line, and ends up where its specimen was found. No other grid changes, and just the same slots are filled. Every finding of wrong on those grids is then settled, in every doubt, so none is used twice. That every ring is found and offered is only tested.

### What an out-of-date screen can't do
- It can't take a grid, put it back or throw it away if that grid has since been moved, put right or relabeled.
- It can't record a finding unless it had the grid's current finding, or its lack of one. That it's also refused if it missed a settling or a putting right is only tested.
- It can't withdraw a finding unless it had that very one. An earlier finding that said the same won't do.
- It can't put a grid right unless it had that grid, and the grid's place, label and finding in that doubt haven't changed since.
- It can't clear a doubt unless it had the latest findings and widening, and it's sent each finding that it will be taken to have had. A manager whose screen did have them can always clear an open doubt. That saves her note, and changes no other doubt.

### What the page is told
- **The marks are right.** An open doubt marks its suspect, each grid from its short list or a widening that has no finding, and each grid that one of its unsettled findings names. Any doubt, open or cleared, marks each grid on which it has an unsettled finding of wrong. Nothing else marks a grid, and a grid has the most serious of its marks. This is proved of the marks that are sent for a box, the list of grids, one grid and the grids that are out. The marks that are sent with a doubt are only tested, and so is a box's count of grids in doubt.
- A doubt's notice has its saved short list, and its page opens with just those grids, whichever release saved it. The list for an earlier outing is only tested.
- The form for throwing a grid away is sent the grid's mark, and just its unsettled findings of wrong.
- For each grid in a ring's offer, the page is told who last took it out of a slot since its finding, or that nobody has. That the offer has all of the ring's grids is only tested.
- For the clearing form, the server finds just the grids that the doubt will leave marked. For a grid's page, it finds just the cleared doubts that keep it marked. That it then sends them is only tested.
- For a slot's history, the server finds just the lines that filled or emptied that slot, in order. Turning them into pages of sentences is only tested.

### What isn't proved
Two rules are checked on every call, and aren't otherwise proved. A new grid's number is unused, and nobody is given a name that's in use. Which names count as the same is only tested, with every character that counts as blank.

These things are only tested too:
- Visitors see nothing, and members see no email addresses.
- Each screen's list has the right grids and doubts, and says truly where each grid is.
- A short list has each grid once, in the right order and with the right clues.
- A doubt's page charts the right outings, shows the grids that were added and why, and says which outing each grid shared.
- A grid's own history, the wording and searching of the history, and the words of each refusal are right.

In src/register.tests, three people make generated calls to the real server, and every answer, place, mark, short list and history is compared with a plain model. Other tests have people acting at once, out-of-date screens, lost replies and restarts. src/phone.tests tries each screen at 390 pixels, with the longest unbroken texts. test/busy_register.py times the built server on a long history, hundreds of doubts and a ring of 1,900 grids, and weighs what the Doubts screen downloads. test/callouts.py asks Chromium whether each name on the drawing is inside its frame, and is whole or ends in "…". No other browser has been tried.

## Limits

**The register knows only what people record.** It can't tell whether they really did that, or whether discs were swapped by hand. If someone has swapped a ring's discs back, putting it right would record them in the wrong slots, which is why its offer says which of them have been out since their findings.

**Earlier releases can't open today's data.** That goes for any release from before the history recorded whether a line's author was a member (saved/0006). Going back to one takes a backup from that time.

**Findings have some gaps.**
- The form for naming a specimen, and a doubt's rows, leave out the preparation, so two grids that differ only in that look alike there. Correcting only the preparation settles nothing, even where it makes the label true.
- Clearing a doubt unmarks a grid whose specimen was found on another, unless it has been found wrong itself.
- A finding still names a grid that has since been renamed, so putting a ring right can leave two grids with one label.
- After a ring is put right, short lists follow the grid's number, and not the disc. They can therefore miss a grid that was out with the disc under its other number.

**Long lists are slow.**
- Thrown-away grids pile up on the short list of a grid that's left out, since each of them shared its outing.
- Every screen downloads the open doubts, and the Doubts screen draws each one's whole short list. With 300 grids out and 300 open doubts, that's 0.7 MB with long labels, and 90,000 entries to draw. Hundreds of open doubts slow a grid's own page too.
- A cleared doubt costs only its row of the table, which is mostly its reason and its note. With 300 grids out, 20 open doubts and 280 cleared, the Doubts screen downloads about 1 MB if the labels are as long as they may be, and every reason and note is 1,000 ASCII letters. If those were all 1,000 Chinese characters, it would be 2.2 MB.

**There are three smaller faults.**
- A disabled manager's pending invitations still work.
- U+202E, the right-to-left override, in a label turns the rest of a notice backward.
- Searching Grids finds "A3" and "with Ann", but not "in A3" or "with you".

## Finding your way round

- src/records.stet has the saved rows. src/state.stet lists the rules that every change must keep, and src/rules.stet and src/replay.stet spell them out. src/access.stet says who may do what.
- src/routes.stet lists the files that the page calls, such as src/moves.stet and src/doubts.stet. They make their changes through src/ledger.stet, src/doubt_ledger.stet and src/ring_ledger.stet.
- src/outings.stet works out a short list, and src/evidence.stet ranks it. src/inspections.stet says which findings are settled, and src/rings.stet offers the rings.
- src/cards.stet builds what the page is told about a grid. src/notices.stet, src/summaries.stet and src/standings.stet do that for the lists of doubts, one doubt and its findings.
- src/bench.stet and src/highlights.stet say what a short list and a mark should be, for the proofs. src/model.tests says it again for the tests, whose shared helpers are in src/helpers.tests and src/bare_state.tests.
- site/ is the page, which starts in site/src/app.stet. The box is drawn by site/src/plate.stet. share/ has what both sides use.
- After changing a saved type, run `stet accept`. `stet release` writes a release to out/.

The page uses Stet's look, data table, combobox, dialogs, tabs, toasts, tooltips, relative times, avatars and icons. Two parts that might fit were left out. extra/zoomable would take the drags that scroll a phone, so there the plate is cropped to the box, with a parts list in place of its callouts. A `dialog.Sheet` is modal, so it would stop people from going from slot to slot while one is open.

## Putting it online
Stet's pages are experimental, and `stet doc KNOWN.pages` lists their known bugs.

For a hosting service, run `stet release --verify --target x86_64-linux-gnu` and then `stet deploy docker`, which adds a Dockerfile and out/backup. Ship everything in out/, and give it these settings. `stet doc DEPLOY BACKUPS` has the rest.
- HOST=0.0.0.0 serves other machines, and PORT is 8080 by default. HOSTS lists the names that people call it by, separated by commas, such as notes.example.com or a router's nas.lan or nas.fritz.box. The server refuses any other, apart from an address or a local name such as localhost.
- STET_BEHIND_PROXY=https says that a proxy in front of it handles TLS. With no proxy, as on a local network, set it to `none`. Passwords and cookies then travel unencrypted.
- DATA is the folder that it saves in, which has to be on a disk that lasts. After the first start, set DATA_THERE=1, so that it won't start empty if that disk is missing. Back it up with `out/backup --from FOLDER --to NEW_FOLDER`, and never with cp.
- ADMIN_EMAIL and ADMIN_PASSWORD add the first manager, and ADMIN_NAME is what the history calls her, for good. Use an address that's hers, since its mail can reset the password. If no manager can sign in, a new address adds another, who gets a number after her name if that name is in use, as in "Maren (2)".
- SMTP is the mail relay's HOST:PORT, and SMTP_LOGIN is user:password@HOST if it needs a login. MAIL_FROM is the sender's address, and SITE_URL is where a mail's links lead.
