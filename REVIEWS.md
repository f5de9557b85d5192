# Reviews

## 8 January 2027, of a43f257

I ran the built server, by HTTP and in Chromium, and used `stet eval` for lost replies and a wrong clock. I tried:
- a visitor and a surveyor on a lead's calls, and a lead who's demoted under an open form;
- two leads giving out one name or adopting at once, a double click, a save repeated after a lost reply and a restart, and typing ahead of a slow save;
- a restart, a second server on the same data, a data file cut short, and the settings naming an invitee or a former name;
- odd names, reasons and numbers, in English and German, extreme dates and entry numbers, and designs on a date at UTC+14, -8 and -12;
- forms left open while others edit, Back and Forward, and the phone and print layouts;
- a building with about 4,000 pairs, and 1,200 invitations.

I found one bug. Nothing that I tried through the app lost an entry or gave a wrong figure.

### Bug: a lead can make their work read as someone else's, or as nobody's

**Input.** Lena and Lou are leads. Lou changes Brick from 14 to 20 dB. On Team, he then corrects his own name to "Lena" followed by U+2800 (blank braille), with any reason.

**Right answer.** It's refused at Name, as "Lena" and "Lena" with U+200B are. The ticket says that a correction never gives anyone another person's name. NOTES.md says that a name can't be anyone else's, whatever its spacing or invisible characters, and that it has something to see.

**What it did.** It saved the name. The history then shows "Lena" on all of Lou's entries, including the earlier ones, and they look just like hers. The comparison for the client credits the 20 dB to "Lena". Team lists the correction, but surveyors and clients don't see Team. These were saved too:
- U+202E, "aneL", U+202C, which is drawn as "Lena" and looks the same in the history.
- U+2800 alone. The comparison then says "20.0 dB, by  , Jan 8, 2027".
- An invitation for "Sue" with U+2800, while Sue is on the team.

### For the owner to decide

These are gaps that the project names, or choices that it has made. I saw each happen.

- **An extract can have a mistyped name, and no sign that it's of the past.** Correct "Sam Pirce" to "Sam Price", open the building's latest entry from its history, and press Extract. It has the same heading as the present extract, with no "As the register stood", but its readings say "Sam Pirce". An extract of an earlier entry can call one person both "Lena" and "Lena Ortiz", with nothing to link the two. This belongs to the first open question in NOTES.md.
- **A wall with many pairs and adoptions is slow in the browser.** README.md's times are only the server's, which answered each of these in under 0.2 s. The pairs were on one wall in one band, with the adoptions spread evenly among them. A design's page with 4,000 readings took 7.5 s.

  | Pairs | Adoptions | Opening the wall | Splitting off one pair |
  |-|-|-|-|
  | 100 | 5 | 1 s | 0.3 s |
  | 500 | 20 | 9 s | 9 s |
  | 1,200 | 30 | 23 s | 61 s |
- **Other names that look alike are accepted.** One was a colleague's name with a Cyrillic "Ѕ" for its "S". Another was the wall type "Brick" with U+2800, beside "Brick". A real person can also be renamed "Marta Okafor", like the samples' made-up lead.
- **A slow clock lets a correction change the names on a date that has ended,** with no warning. On 3 March, with the clock 40 hours slow, I corrected Sam's name, and 1 March then showed the new one. README.md says that this can happen.
- **Already settled, but still able to mislead.** A lead whom the settings add can take a colleague's former name, so that a past extract's "Lena" is someone other than today's. And after a split, a past extract says "No figure has changed since then", though the split-off wall has lost its figure and a comparison says so.
