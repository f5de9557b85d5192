# Wall Signal Loss Register

A survey team's register of how much wireless signal each kind of wall absorbs, with who changed each figure and why.

Surveyors enter pairs of readings from the two sides of a wall, and see their spread beside the adopted figure at 2.4, 5 and 6 GHz. The lead sets aside odd pairs, splits off walls that prove different, and adopts figures. A lead also records each design, on today's figures or those of a past date or entry. When a client asks why a design has grown, compare it with the earlier one. That gives the change in access points, and then the figures that moved between the two, largest first, with their authors and reasons. A design can be compared with the present too, and any past date shows the register as it stood and what has changed since. The register, a design and a comparison each print as an extract.

On Team, a lead can correct anyone's name once they've joined. Their earlier work then bears the new name, except in a view of the past, which has the names of its time, and says which date or entry it's of.

## Starting it

    ADMIN_NAME="Ann Lee" ADMIN_EMAIL=ann@example.com ADMIN_PASSWORD=a-long-password stet run

Open http://127.0.0.1:8080 and sign in as that lead. Press "Load sample buildings", open Harbour House, and press Compare under its two designs, or choose one of the dates above its register. Invite surveyors under Team. Until mail is set up, `stet run` prints their links.

To check it, run `stet prove` and `stet test --scripts`. The tests need Node 22.15 or later, Python 3.9, and Chromium for the printed and phone layouts.

## How sure its rules are

[NOTES.md](NOTES.md) has the rules and the open questions.

An entry is one change in a building's history. A form's view is the register as it stood when the form was opened, or when its user last pressed "I've read this".

**Proved of every save**
- No entry is edited or erased, and nor is a correction of a name.
- Anyone who isn't a lead can only record a new wall type, a new pair or a correction of a pair. So only a lead adopts a figure, or records, corrects or withdraws a design.
- Only a lead records a correction of a name, and that adds no entry to any building.
- Each entry is saved with its author's name and the server's time, apart from a sample's made-up history.
- An edit to a building is saved only if what it relies on hasn't changed since its view, even if the change was then undone. src/as_seen.stet says what each edit relies on. A view of entries that a restored backup has lost is refused too. That a form sends the view that its values came from is only tested.
- No edit gives a wall type another's name, or a design the name of one that isn't withdrawn. None changes a withdrawn design.
- No edit is about a wall type, a pair, a design or an entry that doesn't exist. A split only takes pairs that are on its wall.
- A new entry's reason, place, or name for a building, a wall type or a design isn't blank, and a wall type's or a design's name has no direction control, apart from a sample's made-up history.
- A design can use a past date only if that date has ended and carries no clock warning.
- An invitee is only made a lead by the invitation's recorded sender.
- Correcting a name gives that person the name, and changes nobody else's. Nobody else on the team has it at that moment.

**Proved of how a register is worked out from its entries**
- Only an adoption adds a figure, and no entry alters an earlier one or the readings that it rested on. The figure in force is the newest for its wall and band.
- No pair is lost, or credited to someone else. Only a correction changes its reading, and only a move or a split changes its wall. Only setting it aside or counting it again changes whether it counts, so a correction can't bring it back.
- The pairs that count are just those of that wall and band that aren't set aside, each once and as it now reads.
- A pair's loss is its near reading less its far one. A spread's count, lowest, highest and median are right.
- No wall type is lost, and only an edit of it changes its details.
- No design is lost, and its bands and the point whose figures it uses never change. Only a correction changes its details, and a withdrawal is never undone.
- A design has the wall types of its point, with just the figures that were then in force in its bands, and their readings. What it says had become of each pair is only tested.
- A comparison has the two that were chosen, with the earlier figures first. It lists every figure that differs in their shared bands, with both values, and calls no other one changed. A wall that was split off meanwhile is compared with the one that it was part of. The rest is only tested: the rows' order, names and adoptions, that no unchanged figure is left out, and the change in access points. So are the order of a building's designs, and which are out of date.
- A past date has just the entries that are dated by its end, or else carries a warning. Entries and corrections of names that are dated later don't alter it.
- Showing corrected names changes nothing else in an entry, and reaches the readings under a figure too. In the present, a person goes by their last correction.
- An edit from an up-to-date view is never refused as outdated. Nor is one whose user has read the newer changes that its form listed. That unrelated changes don't stop it is only tested.
- The check for an outdated correction of a name passes just if the form has seen that person's latest correction, if any.

**Where those proofs stop**
- That the queries, forms and screens use the second list's rules correctly is only tested. That includes showing each person under the name of the right time, and running the check on a correction of a name.
- Which names count as the same, which text counts as blank, and which characters are direction controls, are only tested. Look-alike letters from other alphabets are accepted, so "Ѕam" with a Cyrillic "Ѕ" can stand beside "Sam". Names that an earlier release saved aren't checked until they're edited.
- When a date ends for its reader, and which entry a design's point is, are only tested. Dates also rest on the server's clock (see below).
- The rules on outdated views rest on entries and corrections being numbered in order, which is checked at each save. That a save reads the right entries from the store is only tested.
- The proofs trust Stet's store, and don't cover rows that another release saved, or a call that panics. New code in src/access.stet could get round the checks on an edit by writing with `put`, which only test/no_put.sh looks for.

**Checked as each change is saved:** a figure rests on exactly the pairs that count, a surveyor corrects only their own pairs, only a lead names people, a person's new name isn't blank and has no direction control, no invitation or correction gives anyone a name that's another's, or that only others have had, and entries are numbered in order. Once someone has joined, their name only changes with a correction, which is numbered in order and bears both names, its real author and its time. An invitation's recorded sender is the lead who saved it, can't be changed once it's accepted, and until then is a lead who isn't disabled. That each new invitation has one is only tested.

**Only tested:** keeping what was typed, keeping out visitors, managing the team, accepting valid changes, refusing a design's band that has no figure, and everything that the screens show. Besides examples, people acting at once, lost replies and crashes:
- src/model.tests compares the server with a plain model while three people work from views of various ages and have their names corrected, and then looks back at every past point, opens every design and compares every two.
- src/register.tests tries every kind of edit against generated runs of unseen entries.
- src/forms.tests tries each of the twelve editing forms against twelve newer changes, on a page that has fallen behind, and with Back to a past date.
- src/team_model.tests compares Team, every mailed link and the list of withdrawn invitations with a plain model, while leads invite, promote and remove one another and correct names. src/invitations.tests has someone accept as their sender is disabled, with crashes.
- src/naming.tests has two leads give out one name at once, src/name_forms.tests tries the form on Team, and src/corrected_work.tests reads a corrected name back from the screens, present and past.
- src/old_data.tests starts the server on data from before senders and designs were recorded, which also has text that can't be seen. src/old_names.tests does so with names that no longer pass.
- src/poor_connection.tests looks back by dates, links and Back on a slow or dead connection, and checks each screen against its own label. src/past_labels.tests has each screen name its point, with no entry since.
- src/long_words.tests puts the longest word in every field, and measures the screens at widths of 1280 and 390, and with their print styles at A4's width.
- src/sessions.tests has a sign-in run out under a form with typing in it, and src/restores.tests restores a backup under one.

## The code

A building is saved as a list of entries (src/entry.stet), and each screen is worked out by replaying them (src/register.stet). The rules are in src/state.stet, every read and write goes through src/access.stet, and src/subjects.stet says which changes make a view outdated. A design names the entry whose figures it uses, and src/comparison.stet replays up to that. Saved entries keep the names that they were made under, and src/naming.stet puts the corrected ones on them as they're read. The page is in site/, and share/ has the arithmetic that both sides use.

Replaying takes longer as the history grows. For a building with 2,250 pairs, the queries that were timed took up to 35 ms. With 500 designs, its register took 23 ms, a design 12 ms and a comparison 4 ms. The list of buildings replays them all, which took 45 ms for 200 buildings of 150 pairs each, and it replays a building with designs once more, up to the last. After 1,000 corrections of the name on all its entries, the large building's history took about 20 ms more, and a correction 28 ms. Each save also goes through the team's accounts. With 8,500 invitations out, a save took 6 ms, and disabling their sender took 170 ms.

The page uses Stet's look, data tables, dialogs, tabs, menus, toasts, avatars and icons. Three parts that might fit are left out:
- extra/diff_view is for documents, and a change here is a few short values.
- widgets/combobox hides its options until it's opened, and a lead who splits a wall has to compare all its pairs.
- widgets/tooltips would be no help on a phone or on paper, so each plot has its numbers beside it.

## Putting it online

For a hosting service, run `stet release --verify --target x86_64-linux-gnu` and then `stet deploy docker`, which adds a Dockerfile and out/backup. Ship everything in out/, and give it these settings. `stet doc DEPLOY BACKUPS` has the rest.
- HOST=0.0.0.0 serves other machines, and PORT is 8080 by default. HOSTS lists the names that people call it by, separated by commas, such as notes.example.com or a router's nas.lan or nas.fritz.box. The server refuses any other, apart from an address or a local name such as localhost.
- STET_BEHIND_PROXY=https says that a proxy in front of it handles TLS. With no proxy, as on a local network, set it to `none`. Passwords and cookies then travel unencrypted.
- DATA is the folder that it saves in, which has to be on a disk that lasts. After the first start, set DATA_THERE=1, so that it won't start empty if that disk is missing. Back it up with `out/backup --from FOLDER --to NEW_FOLDER`, and never with cp.
- ADMIN_NAME, ADMIN_EMAIL and ADMIN_PASSWORD add the first lead. Without them the server starts, but nobody can sign in. The name goes on their entries, and is "Lead surveyor" by default. Once they've been added, it can only be changed on Team. Use an address that's theirs, since its mail can reset the password. Starting with a new address adds another lead, which is the way back in if none can sign in. Change ADMIN_NAME with it, unless it's the same person. Leads can demote or disable each other.
- SMTP is the mail relay's HOST:PORT, and SMTP_LOGIN is user:password@HOST if it needs a login. MAIL_FROM is the sender's address, and SITE_URL is where a mail's links lead.

**After upgrading from a release that didn't record who sent an invitation,** look on Team for invitations with no inviter, and delete any that you don't recognise. One from a lead who had already been removed still works, until the next is. Take a backup first, since the earlier release won't start once a new invitation is saved.

**After upgrading from a release that let any lead make an invitee a lead,** check the invitations that were raised before then. Nothing recorded who raised one, so it still admits a lead, even if they've been removed. On Team, ask the inviter of each "lead, invited" whether they meant that, and otherwise make the person a surveyor or delete the invitation. Check the leads who have already joined too.

**Take a backup before upgrading from a release without designs,** since that release won't start once one is saved, even a sample's. The same goes for a release that can't correct names, once one is corrected.

**Keep the server's clock right,** as with NTP, and check it before starting on a new or restored machine. Each entry bears that clock's time, and nobody can redate one, so putting the clock right doesn't mend the entries that were made meanwhile.
- **A fast clock** dates an entry too late. A past date stops at a building's first entry that's dated after it, so that entry and all that follow it are missing from every date before its own. Such a date carries a warning once it lacks an entry that's dated in time for it.
- **A slow clock** dates an entry too early, so it can appear in a date that had already ended, and change what that date shows, with no warning. If the building has had an entry since that date, the date stays as it was, and carries the warning.

Either way the entries keep their order, and looking back by entry number, from a building's history, still works. A design keeps the figures that it was recorded with, and can be recorded on an entry if a date carries the warning. The names in a view of the past do go by the clock, even by entry number, so a wrong one can show a correction too early or too late, with no warning.
