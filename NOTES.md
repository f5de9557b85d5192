# Notes

## Open questions
None.

## Rules that always hold
Who may do what:
- A visitor sees nothing and changes nothing.
- Nobody joins without a lead's invitation, and nobody but its sender raises its role. Nobody joins on the invitation of someone who has stopped being a lead, or been disabled, since sending it. The one exception is an invitation from a lead who was removed before senders were recorded, which works until the next lead is removed or its week is up.
- A surveyor sees every building and all of its history. They add wall types and pairs of readings, and correct the pairs that they took.
- Only a lead adopts a figure, sets a pair aside or counts it again, splits off a wall, moves a pair, corrects someone else's pair, edits a wall type, adds or edits a building, records, corrects or withdraws a design, corrects a name, or manages the team.

What's recorded:
- An adopted figure changes only when a lead adopts another, and gives a reason. It keeps the exact readings that it rested on, even if they're later corrected, set aside or moved.
- Nothing is erased. A correction is added to what's there, and the earlier value and its author stay.
- Each entry bears the name of whoever made it, and the server's time, which nobody can change. The only exception is the made-up history that a sample building comes with, and such a building is labelled as a sample in the list, on its register and on each of its extracts.
- An edit made from an outdated view is refused. The person is shown the newer change, and what they typed stays.
- Once the characters that can't be seen are discounted, no reason or name that's typed in is blank, and nobody can give a person, a wall type or a design another's name.
- Correcting a name changes no figure or reading, and nobody gains or loses the right to correct a pair. Nothing that's done to a design changes a figure or a past date.
- Whatever an earlier release saved still opens, and its past dates show what they showed then.

What's shown:
- A past date shows the register as it stood then, and nothing that's done later alters it. This rests on the server's clock (see README.md).
- No screen shows one point's figures or names as another's, whatever the connection.
- A design shows exactly the figures that were in force at its point, with their readings, whatever is done later.
- A comparison of two designs lists every figure that differs in their shared bands, and calls no other one changed.

## Other rules
Readings and figures:
- A pair's loss is its near reading less its far one. Readings are from -120 to 0 dBm, and figures from 0 to 100 dB, both in tenths.
- A pair looks odd if its loss is negative, or over 5 dB from the median of three or more. It's saved, and counts until a lead sets it aside. A pair that's set aside can be corrected, and stays aside.
- A figure rests on all the pairs that count for its wall and band when it's adopted. If there are none, it's labelled as an estimate.
- A figure is marked for review while the levels of the pairs that count differ from those that it rested on. Adopting it again, even at the same value, clears that.
- A split takes at least one pair with it. The new wall inherits no figure, and the old one keeps its own.
- Everything but an addition needs a reason. There's no limit on what one person adds. A building or a wall type that was added by mistake can be renamed, but not removed.
- A lead can load the sample buildings once. They then stay, as any building does. Harbour House has no designs if it was loaded before there were any.

Typed text:
- In comparing names, case, spacing and invisible characters such as U+200B make no difference. Blank braille (U+2800) counts as a space, and any control character that isn't a space counts as invisible. A name, a reason or a pair's place with only spaces and invisible characters is refused as empty.
- The name of a person, a wall type or a design is refused if it has a direction control, U+202A to U+202E or U+2066 to U+2069. Any other text is saved as it was typed.
- Two wall types in a building can't have the same name. Nor can two of its designs, leaving out withdrawn ones.
- Text that's already saved only has to pass when it's next edited. So a pair with a blank place can still be set aside, moved or adopted on. Two wall types whose names now count as the same both take pairs and figures, but neither can be edited until one is renamed.
- Typed text wraps within its own column or heading, in the middle of a word if it has to, on screen and on paper. Only a closed drop-down shortens a long name.

Forms and outdated views:
- A form's view dates from when it was opened, until the person says that they've read the newer changes. They can only say so once the form's own values have caught up with those.
- A view is outdated only by a newer change to what the edit relies on:
  - A new pair is outdated by an edit or a split of its wall type.
  - A move is outdated by a change to the pair or to the chosen wall type, though its form shows those to any that it offers.
  - A design on today's figures is outdated by an adoption in its bands, and by a wall type that's added, edited or split. Nothing outdates one on a past point.
  - A design's correction or withdrawal is outdated by another of the same design.
  - A correction of a name is outdated by another of the same person's. It isn't an entry, and outdates none of a building's forms.
- If several things are wrong with a change to a building, the person is told first of their role, then of an outdated view, then of text that's blank or has a direction control, and then of a name that's taken. For a person's name, that it's taken comes before a blank reason.
- A correction changes only the fields that were typed in. The rest follow anyone else's correction, even if the pair has left the wall meanwhile.
- Going Back to a past date closes an open form, as leaving the screen does. After Forward, a notice quotes what had been typed.
- If a backup is restored, a form that had seen any of the lost changes can't be saved. It asks for a reload.
- A sign-in lasts 30 days. If it runs out under an open form, the screen is hidden until the same person signs in again, and the form then has its typing and its old view.

Looking back:
- A past date means the end of that day in the reader's time zone. It goes by when entries were made, and not by when readings were taken. If an address has both a date and an entry, the date counts.
- The last five days on which a figure was adopted each have a button, for the end of the day before.
- Every view of a past entry, or of a date that has ended, names that point in its banner or printed heading, even with no entry since. Only a date that hasn't ended, by the server's clock, is said to be the register as it stands now. Until a chosen point's figures arrive, a notice that can't be dismissed says so, whether it was chosen by a date, a link, Back or the form for a design. What's still shown keeps its own label, links and buttons, and the page catches up by itself.
- A view of the past, and its extract, has the names that people had at its date's end or when its entry was made, even a mistyped one. What it lists as changed since has today's names, and so do comparisons and the designs that are opened from the present.
- A view of the past doesn't list a design that was recorded later, or label one as withdrawn before it was. "Who has changed what since" has every later entry, including those.
- Among the figures changed since, a wall that was split off later is compared with the wall that it was then part of, and is left out if it has no figure. One that's been renamed has both its names. A figure that was adopted meanwhile but ends at the same value is listed apart, as unchanged.

The team:
- Lead is a role for the whole team. There can be several, and each can demote or disable the others.
- An invitation belongs to the lead who sent it last. Team shows who invited each person, by name and address, before and after they join. It shows nobody for a lead whom the settings added, or for an account from before inviters were recorded.
- A lead who tries to make an invitee a lead, and isn't their recorded sender, is told to invite them again as one. Any lead can make an invitee a surveyor, or promote someone who has joined.
- Disabling a lead who has joined, or making them a surveyor, withdraws their open invitations and all that have no recorded sender, in the same step and just as Delete does. Enabling or promoting them brings none back, and people who have joined stay. The lead who did it is shown the invitees' names and addresses on Team, until they dismiss the list or reload the page.

People's names:
- A person's name is set when they're invited, and has up to 100 characters. It can't be anyone else's, even if they've left or are only invited. An invitee's name is free again once their invitation is withdrawn, or sent under another.
- A name that someone has had since joining can be given back to them, but to nobody else. If two people have had it, it can go back to either, unless the other has it now. That only arises if the settings added a lead under it, or if an earlier release saved two names that now count as the same.
- A lead whom the settings add may share someone's name, but it can't be blank or have a direction control. A lead who has already been added under such a name doesn't stop the server from starting.
- A lead can correct the name of anyone who has joined, including their own and a disabled person's, with a reason. The new name follows the same rules, and has to differ from the current one, if only in case or spacing. Team lists each person's corrections under them, oldest first, with both names, who made it, when and why.
- The person then goes by the corrected name, also on their earlier work, and stays signed in. The made-up people in the samples keep their names, and so does text that someone typed, such as a reason.

Designs:
- A design has a name, at least one band, 1 to 9,999 access points and an optional note of up to 300 characters. Recording one is an addition.
- Its point is its own entry if it uses today's figures, or else a past entry or date, and it then says when it was recorded. A date has to have ended in the lead's time zone, and is fixed to the entries that it had. The design's wall types have the names that they had at its point, and its pairs the standing that they had then.
- The form starts with 5 GHz ticked. It shows the figures, and points out estimates and missing ones, which don't stop it. A band with no figure at all is refused.
- A lead can correct a design's name, number or note, or withdraw it. Its bands and its point never change. A withdrawn design stays listed, opens and compares, is labelled, and can't be corrected or withdrawn again. In the history, the entries that recorded or corrected it say that it has since been withdrawn.
- Designs are listed in the order of their points, and then as recorded. Points are in order of time even if no entry lies between them, so a design on 3 March comes before one on 4 March.
- A design is compared with another, or with the present, which covers every band. That's only offered in the present. A comparison puts the earlier first, compares only shared bands, and names the others.
- A comparison gives every adoption between the two beside its figure. Splits, renamings and unchanged figures go as among the figures changed since a date. Last come first figures, and split-off walls that have no figure where their old wall had one. A wall's link opens it in that band, at the later point.
- In a comparison, designs bear their corrected details and any withdrawal. Apart from those and people's names, nothing from after the later one's point appears, so even the building has its name of then.
- A design, even a withdrawn one, is out of date while comparing it with the present shows a changed figure. A past view judges that as at its own date. The list of buildings marks a building if the last in its list of designs, leaving out withdrawn ones, is out of date.
