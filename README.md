# Wall Signal Loss Register

This is a survey team's register of how much wireless signal each kind of wall absorbs. It keeps who changed each figure and why, so that when a client asks why a design now needs more access points, you can show them.

Surveyors enter pairs of readings, taken on the two sides of a wall. A lead looks at their spread, sets aside odd pairs, splits off walls that prove different, and adopts a figure for each wall type at 2.4, 5 and 6 GHz. The lead also records each design, with its number of access points and the figures that it used. Every such change is a numbered *entry* in its building's history.

## Try it: why does Harbour House need six more access points?

1. With Stet and Node 22.15 or later installed, start the server from this folder. The first build can take a few minutes, and the data goes in data/.

       ADMIN_NAME="Ann Lee" ADMIN_EMAIL=ann@example.com ADMIN_PASSWORD=a-long-password stet run

2. Open http://127.0.0.1:8080, and sign in with that address and password.
3. Press "Load sample buildings", and open Harbour House. Its register has five wall types, each with its adopted figures beside the spread of its readings. Under that are two designs, "Desk study" and "Post-survey".
4. Press Compare, under the designs. You'll see that the access points went from 18 to 24, and then the nine figures that changed, largest first, each with its author and reason.

The first rows answer the client. "Acoustic partition" was taken for part of "Office partition", and loses 14.5 dB at 6 GHz where the desk study allowed 5. "Meeting room glass" went from 4 to 11 dB, because "The glass has a metallic privacy film that isn't on the drawings." Marta Okafor adopted both figures. Print gives you this page for the client, and a wall's name leads to its readings.

Back on the register, choose a date under "As it stood on" to see it as it was then, with who has changed what since. Extract gives a copy of the register to print. To bring in a colleague, invite them under Team, where you can also correct someone's name. Until mail is set up, `stet run` prints each invitation's link.

## What's proved, and what's only tested

[NOTES.md](NOTES.md) has the rules. `stet prove` checks the proofs, and `stet test --scripts` runs the tests, which also need Python 3.9 and Chromium.

**These are proved of every save.**
- No entry, and no correction of a name, is ever edited or erased.
- In a building, anyone who isn't a lead can only add a wall type, add a pair or correct a pair. So only a lead adopts a figure or touches a design. Only a lead records a correction of a name, too.
- Each new entry bears its author's name and the server's time. Its reason, place or name isn't blank. A sample's made-up history is the exception to both.
- An edit to a building is saved only if what it relies on hasn't changed since the version that it was sent from, even if the change was then undone.
- No edit is about something that doesn't exist, changes a withdrawn design, or gives a wall type or a design a name that's in use. A design can only use a date that has ended and carries no warning about the clock.
- Correcting a name changes nobody else's, and nobody else has the new one. Only an invitation's sender can make its invitee a lead.

**These are proved of how a register is worked out from its entries.**
- Only an adoption adds a figure, and no entry alters an earlier figure or the readings that it rested on. The newest is the one in force.
- No pair, wall type or design is lost, and each changes only by an entry that's meant to change it.
- The pairs that count are just those of that wall and band that aren't set aside. Their losses, and their spread's count, lowest, highest and median, are right.
- A design has just the figures that were in force at its point. A comparison lists every figure that differs in the bands that both designs have, and calls no other one changed.
- A past date has just the entries that are dated by its end, or else carries a warning. Entries and corrections of names that are dated later don't alter it.
- Showing corrected names changes nothing else in an entry.
- An edit from an up-to-date view is never refused as outdated.

**These aren't proved, but the server checks them on every save.** Entries are numbered in order, which the proofs about outdated views rest on. A figure rests on exactly the pairs that count, and a surveyor corrects only their own. A name that a lead gives someone can be seen and isn't another's, and a correction of it bears its real author and time. An open invitation's recorded sender is still a lead.

**Everything else is only tested.** That includes all that the screens show, whether the queries and forms use the proved parts correctly, keeping out visitors, managing the team, accepting valid changes and keeping what was typed. It also includes which names count as the same, which text counts as blank, when a date ends for its reader, which entry a design's point is, a comparison's order, reasons and change in access points, which designs are out of date, and that a save reads the right entries from the store. The tests compare the server with plain models, and try people acting at once, crashes, lost replies and data from earlier releases.

The proofs trust Stet's store, and don't cover rows that another release saved, or a call that panics. New code could get round the checks on an edit by writing with `put`, which only test/no_put.sh looks for.

## Limits

- **A wall with many readings is slow.** With 500 pairs and 20 adoptions in one band, it takes 6 to 9 seconds to open in a browser.
- **The server slows as a history grows,** since it replays the entries for each screen. It answers in under a tenth of a second for a building with 2,250 pairs and 500 designs, but that leaves out the browser's time.
- **Team doesn't say that an invitation's mail failed.** The server's log does.
- **Escape closes a form and drops its typing.**
- **Between two Hebrew names, the history's arrow points backwards.** The old name is still the one that's struck out.
- **Look-alike letters count as different,** so "Ѕam" with a Cyrillic "Ѕ" can stand beside "Sam".
- **Past dates rest on the server's clock,** and nobody can redate an entry, so putting the clock right doesn't mend those that were made meanwhile.
  - A fast clock hides an entry, and all that follow it, from every date before the one that it was given. Such a date only carries a warning once it lacks an entry that's dated in time for it.
  - A slow clock can add an entry to a date that had already ended, with no warning. If the building has had an entry since that date, the date stays as it was, and carries the warning.
  - Either can show a corrected name too early or too late, with no warning, even when you look back by entry number. Otherwise entry numbers stay right, and so do a design's figures.

## Putting it online

Run `stet release --verify --target x86_64-linux-gnu` and then `stet deploy docker`, which adds a Dockerfile and out/backup. Ship everything in out/, and give it these settings. `stet doc DEPLOY BACKUPS` has the rest.
- HOST=0.0.0.0 serves other machines, and PORT is 8080 by default. HOSTS lists the names that people call it by, separated by commas. The server refuses any other, apart from an address or a local name such as localhost.
- STET_BEHIND_PROXY=https says that a proxy in front of it handles TLS. With no proxy, set it to `none`. Passwords and cookies then travel unencrypted.
- DATA is the folder that it saves in, which has to be on a disk that lasts. After the first start, set DATA_THERE=1, so that it won't start empty if that disk is missing.
- ADMIN_NAME, ADMIN_EMAIL and ADMIN_PASSWORD add the first lead, and without them nobody can sign in. The name is "Lead surveyor" by default, and can later only be changed on Team. Use an address that's theirs, since its mail can reset the password. If no lead can sign in, start with a new address to add another, and change ADMIN_NAME with it unless it's the same person.
- SMTP is the mail relay's HOST:PORT, and SMTP_LOGIN is user:password@HOST if it needs a login. MAIL_FROM is the sender's address, and SITE_URL is where a mail's links lead.

**Keep the clock right,** as with NTP, and check it before starting on a new or restored machine.

**Back up** with `out/backup --from FOLDER --to NEW_FOLDER`, and never with cp.

**Take a backup before you upgrade.** An earlier release won't start once the data has something that it didn't know of: an invitation's sender, a design (even a sample's) or a corrected name. A page that's left open over an upgrade may ask to be reloaded. Then check Team if the earlier release did either of these:
- If it didn't record who sent an invitation, look for those with no inviter, and delete any that you don't recognise. One from a lead who had already been removed still works, until the next is.
- If it let any lead make an invitee a lead, those invitations still admit a lead, even if whoever raised them has been removed. Ask the inviter of each "lead, invited" whether they meant that, and otherwise make the person a surveyor or delete the invitation. Check the leads who have already joined too.

## The code

The server is in src/, the page is in site/, and share/ has what both use. [AGENTS.md](AGENTS.md) says where to find things and how to change them.

The page uses Stet's look, data tables, dialogs, tabs, menus, toasts, avatars and icons. Three parts that might fit are left out:
- extra/diff_view is for documents, and a change here is a few short values.
- widgets/combobox hides its options until it's opened, and a lead who splits a wall has to compare all its pairs.
- widgets/tooltips would be no help on a phone or on paper, so each plot has its numbers beside it.
