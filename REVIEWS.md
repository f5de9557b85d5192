# Reviews

## 8 January 2027, of a43f257

I ran the built server, by HTTP and in Chromium, and used `stet eval` for lost replies and a wrong clock. I tried:
- a visitor and a surveyor on a lead's calls, and a lead who's demoted under an open form;
- two leads giving out one name or adopting at once, a double click, a save repeated after a lost reply and a restart, and typing ahead of a slow save;
- a restart, a second server on the same data, a data file cut short, and the settings naming an invitee or a former name;
- odd names, reasons and numbers, in English and German, extreme dates and entry numbers, and designs on a date at UTC+14, -8 and -12;
- forms left open while others edit, Back and Forward, and the phone and print layouts;
- a building with about 4,000 pairs, and 1,200 invitations.

I found one bug. Nothing that I tried through the app lost an entry or gave a wrong figure.

### Bug: a lead can make their work read as someone else's, or as nobody's

**Input.** Lena and Lou are leads. Lou changes Brick from 14 to 20 dB. On Team, he then corrects his own name to "Lena" followed by U+2800 (blank braille), with any reason.

**Right answer.** It's refused at Name, as "Lena" and "Lena" with U+200B are. The ticket says that a correction never gives anyone another person's name. NOTES.md says that a name can't be anyone else's, whatever its spacing or invisible characters, and that it has something to see.

**What it did.** It saved the name. The history then shows "Lena" on all of Lou's entries, including the earlier ones, and they look just like hers. The comparison for the client credits the 20 dB to "Lena". Team lists the correction, but surveyors and clients don't see Team. These were saved too:
- U+202E, "aneL", U+202C, which is drawn as "Lena" and looks the same in the history.
- U+2800 alone. The comparison then says "20.0 dB, by  , Jan 8, 2027".
- An invitation for "Sue" with U+2800, while Sue is on the team.

### For the owner to decide

These are gaps that the project names, or choices that it has made. I saw each happen.

- **An extract can have a mistyped name, and no sign that it's of the past.** Correct "Sam Pirce" to "Sam Price", open the building's latest entry from its history, and press Extract. It has the same heading as the present extract, with no "As the register stood", but its readings say "Sam Pirce". An extract of an earlier entry can call one person both "Lena" and "Lena Ortiz", with nothing to link the two. This belongs to the first open question in NOTES.md.
- **A wall with many pairs and adoptions is slow in the browser.** README.md's times are only the server's, which answered each of these in under 0.2 s. The pairs were on one wall in one band, with the adoptions spread evenly among them. A design's page with 4,000 readings took 7.5 s.

  | Pairs | Adoptions | Opening the wall | Splitting off one pair |
  |-|-|-|-|
  | 100 | 5 | 1 s | 0.3 s |
  | 500 | 20 | 9 s | 9 s |
  | 1,200 | 30 | 23 s | 61 s |
- **Other names that look alike are accepted.** One was a colleague's name with a Cyrillic "Ѕ" for its "S". Another was the wall type "Brick" with U+2800, beside "Brick". A real person can also be renamed "Marta Okafor", like the samples' made-up lead.
- **A slow clock lets a correction change the names on a date that has ended,** with no warning. On 3 March, with the clock 40 hours slow, I corrected Sam's name, and 1 March then showed the new one. README.md says that this can happen.
- **Already settled, but still able to mislead.** A lead whom the settings add can take a colleague's former name, so that a past extract's "Lena" is someone other than today's. And after a split, a past extract says "No figure has changed since then", though the split-off wall has lost its figure and a comparison says so.

## 8 January 2027, a second review, of 52ea8a6

I looked where the first review didn't. I ran the built server, by HTTP and in Chromium, and used scenes for a fast clock and old data. I tried:
- choosing a date, previewing a design, and saving or closing a form, on a slow or dead connection;
- a mail relay that refuses, defers or hangs on one address among good ones, a restart with mail waiting, odd addresses, a disabled invitee, and a disabled first lead who's still in the settings;
- a second person signing in under an open form, Back after signing out, a changed password, calls from another site, and double clicks on Team;
- typing a date key by key, zones whose clocks change at midnight, seven more browser languages, Hebrew names, sorting the pairs and searching the history;
- printing to A4, in dark mode, with long text and a table over several pages;
- 100 wall types with 1,500 pairs and 20 designs, whose slowest screen took 6 s, and figures on 3,000 pairs of the longest text, across a restart.

I found two bugs, and neither alters what's saved. I couldn't try `out/backup` or the Dockerfile, since this toolchain lacks the tool that writes them. I didn't retry the first review's bug, as no code has changed since.

### Bug: on a poor connection, the register shows one date's figures as another's

**Input.** Load the samples on 8 January 2027, and open Harbour House. Stop the server, or go offline. Then press "Dec 18, 2026", after "or before the figures of".

**Right answer.** On 17 December, Meeting room glass was 2, 3 and 4 dB, and there have been 13 entries since. SPEC.md and NOTES.md say that a past date shows the register as it stood. Until the page has that, it shouldn't say anything about that date. The extract and a wall's screen get this right, by keeping the old date with the old figures.

**What it did.** It showed today's 6.5, 9.5 and 11 dB under the chosen date, and said "No entry is later than that, so this is also the register as it stands now." A lead who's tracing a change would take it that nothing had changed. A notice at the bottom says "This page couldn't be brought up to date", but once that was dismissed, the false sentence stood alone until the server came back, 40 s later. Also:
- On a connection that's only slow, the same happens with no notice, just the thin loading bar. With replies taking 6 s, it lasted that long.
- Going from 30 October to 30 December in the date field, it said "As it stood at the end of December 30, 2026. The register has had 53 entries since", over October's 2, 3 and 4 dB. The right answer is 6.5, 9.5 and 11 dB, and 2 entries.
- Clearing the date takes the banner away, and leaves the past's figures where the present's should be.

### Small bug: a link in a wall type's construction prints across its plots

**Input.** Give Brick figures at 2.4 and 5 GHz, and the construction "Datasheet: https://www.example.com/documents/technical/WhiteBook_C04_S02_GypWall_Single_Frame_2026.pdf". Print the extract on A4.

**Right answer.** The text stays in its column and can be read, as a link in a figure's reason does. It's a third of the allowed length, and the extract goes to a client.

**What it did.** It printed the link in one line through both bands' plots. On screen, the link is cut off at "technical/W". A wall type's name of 80 letters with no space printed over the figure itself.

### For the owner to decide

I saw each of these happen.

- **Someone can join as a lead on a removed lead's say.** Lena invites Eve as a surveyor, Lou presses "Make lead" on the invitation, and Lena disables Lou. She's told of no invitation. Eve then joins as a lead, and Team says only "Invited by Lena". The rule covers who sent an invitation, and not who raised its role.
- **Team doesn't say that an invitation's mail failed.** If the relay refuses the address or is down, inviting succeeds, and the person is listed as invited like any other.
- **Escape closes a form and drops its typing,** with no question or notice, though a click outside is ignored so as to keep it.
- **A change between two Hebrew names reads backwards.** In the history, the arrow points from the new name to the old one. The old one is still struck out.
- **A fast clock can put a wrong figure on an extract, with no warning.** On 1 March, with the clock ten days fast, I changed Brick from 8 to 12 dB. With the clock right again and no entry since, the extract for 3 March said 8 dB. A name that was corrected under the fast clock also hid its next, rightly dated correction from the past. README.md says that a wrong clock can do this.
- **Already settled.** On the earlier release's data, an invitation with no recorded sender still let its holder join as a lead.
