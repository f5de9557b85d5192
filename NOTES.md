# Notes

## Open questions
None.

## Settled by the owner
- A wall has a figure for each band: 2.4, 5 and 6 GHz.
- Lead is a role for the whole team. There can be several, and each can demote or disable the others.
- A figure may be adopted with no readings, and is labelled as an estimate.
- A wall that's split off inherits no figure.
- A pair with a negative loss is saved, and flagged as odd.
- Nothing is removed. A building or a wall type that was added by mistake can be renamed.
- There's no limit on what one person adds.
- A lead whom the server's settings add may share a name with someone else.
- Entries go by the server's clock, and nobody can redate one.
- An invitation from a lead who was removed before senders were recorded works until the next lead is removed, or until its week is up. That's the one exception to the rule below that nobody joins on a removed lead's invitation.
- Disabling or demoting a lead who hasn't joined yet doesn't withdraw the invitations that have no sender.
- A past date's "Who has changed what since" names a design that was recorded later, as it does every later entry. The date's list of designs leaves it out.
- A design isn't labelled as withdrawn on a date before it was.
- "Figures changed since" doesn't list a split-off wall that has no figure, though a comparison does.
- A view of a past date or entry, and its extract, has the names that people had then, even a mistyped one, and even if its building has had no entry since. What it lists as changed since has today's names, and so do all designs and comparisons that are opened from the present.
- A name that two people have had can be given back to either, unless the other has it now. This only arises if the settings add a lead under someone's present or former name, or if an earlier release saved two names that now count as the same.

## Rules that always hold
Who may do what:
- A visitor sees nothing and changes nothing. Nobody joins without a lead's invitation.
- Nobody joins on the invitation of someone who has stopped being a lead, or been disabled, since sending it.
- Nobody but an invitation's sender raises its role.
- A surveyor sees every building and all of its history. They add wall types and pairs of readings, and correct the pairs that they took.
- Only a lead adopts a figure, sets a pair aside or counts it again, splits off a wall, moves a pair, corrects someone else's pair, edits a wall type, adds or edits a building, or manages the team.
- Only a lead records, corrects or withdraws a design, and none of that changes a figure or a past date.
- Only a lead corrects a name, and a correction never gives anyone another person's.
- No name that's typed in is blank, or another's, once the characters that can't be seen are discounted.
- Correcting a name changes no figure or reading, and nobody gains or loses the right to correct a pair.

What's recorded:
- An adopted figure changes only when a lead adopts another, and gives a reason.
- Every reason that's saved from now on has something in it that can be read.
- Each figure keeps the exact readings that it rested on, even if they're later corrected, set aside or moved.
- Nothing is erased. A correction is a new entry, and the earlier value and its author stay.
- Each entry bears the name of whoever made it, and the time when they did. The only exception is the made-up history that a sample building comes with, and such a building is labelled as a sample in the list, on its register and on each of its extracts.
- Whatever an earlier release saved still opens, and its past dates show what they showed then.
- A past date shows the register as it stood then. Nothing that's done later alters it. This rests on the server's clock (see README.md).
- No screen shows one point's figures or names as another's, whatever the connection.
- An edit made from an outdated view is refused. The person is shown the newer change, and what they typed stays.
- A design shows exactly the figures that were in force at its point, with their readings, whatever is done later.
- A comparison of two designs lists every figure that differs in their shared bands, and calls no other one changed.

## Other rules
- A pair's loss is its near reading less its far one. Readings are from -120 to 0 dBm, and figures from 0 to 100 dB, both in tenths.
- A figure rests on all the pairs that count for its wall and band when it's adopted. To leave one out, the lead sets it aside first.
- Everything but an addition needs a reason.
- A reason, a pair's place, or the name of a building, a wall type or a design is refused as empty if it has only spaces and invisible characters, such as U+200B. There and in comparing names, blank braille (U+2800) counts as a space, and a control character that isn't a space counts as invisible.
- The name of a person, a wall type or a design is refused if it has a direction control, U+202A to U+202E or U+2066 to U+2069. Any other text is saved as it was typed, and so is an optional field.
- Such text that's already saved reads as it did, and only has to pass when it's next edited. So a pair with such a place can still be set aside, moved or adopted on, but its next correction has to give it a place. If two wall types' saved names count as the same, both take pairs and figures, but neither can be edited until one is renamed.
- Two wall types in a building can't have the same name, whatever its case, spacing or invisible characters. Nor can two of its designs, leaving out withdrawn ones.
- Typed text wraps within its own column or heading, in the middle of a word if it has to, on screen and on paper. Only a closed drop-down shortens a long name.
- A pair looks odd if its loss is negative, or over 5 dB from the median of three or more. It counts until the lead sets it aside.
- A figure is marked for review while the levels of the pairs that count differ from those that it rested on. Adopting it again, even at the same value, clears that.
- A view is outdated only if a newer entry touches what the edit relies on. A form's view dates from when it was opened, until the person says that they've read the newer changes. They can only say so once the form's own values have caught up with those.
- The form for moving a pair shows newer changes to any wall type that it offers, but only those to the chosen one, or to the pair, stop its save.
- A correction changes only the fields that were typed in. The rest follow anyone else's correction, even if the pair has left the wall meanwhile.
- Going Back to a past date closes an open form, as leaving the screen does. After Forward, a notice quotes what had been typed.
- If a backup is restored, a form that had seen any of the lost entries can't be saved. It asks for a reload.
- A sign-in lasts 30 days. If it runs out under an open form, the screen is hidden until the same person signs in again, and the form then has its typing and its old view.
- A pair that's set aside can be corrected, and stays aside.
- A split takes at least one pair with it. The old wall keeps its figures.
- A new pair is refused as outdated only if its wall type has been edited or split meanwhile.
- A past date means the end of that day in the reader's time zone. It goes by when entries were made, and not by when readings were taken.
- Every view of a past entry, or of a date that has ended, names that point in its banner or printed heading, even with no entry since. Only a date that hasn't ended, by the server's clock, is said to be the register as it stands now.
- Until a chosen point's figures arrive, a notice that can't be dismissed says so, whether it was chosen by a date, a link, Back or the form for a design. What's still shown keeps its own label, links and buttons. The page catches up by itself.
- Among the figures changed since a date, a wall that was split off later is compared with the wall that it was then part of, and one that's been renamed has both its names. A figure that was adopted meanwhile but ends at the same value is listed apart, as unchanged.
- A lead can load the sample buildings once. They then stay, as any building does. Harbour House comes with two designs, unless it was loaded before there were any.
- Disabling a lead, or making them a surveyor, withdraws each of their invitations that hasn't been accepted, in the same step and just as Delete does. It also withdraws every invitation that has no recorded sender. Enabling or promoting them brings none back, and people who have joined stay.
- The lead who did that is shown those people's names and addresses on Team, until they dismiss the list or reload the page.
- Any other lead who tries to make an invitee a lead is refused, and told to invite them again as one. So is every lead if the invitation has no recorded sender. Any lead can make an invitee a surveyor, or promote someone who has joined.
- Team shows who invited each person, by name and address, before and after they join. An invitation belongs to the lead who sent it last. Team shows nobody for a lead whom the settings added, or for an account from before inviters were recorded.

Names:
- A person's name is set when they're invited. It has up to 100 characters and something to see. It can't be anyone else's, whatever its case, spacing or invisible characters, even if they've left or are only invited.
- The settings add no lead whose name has nothing to see, or has a direction control. A lead who has already been added under one doesn't stop the server from starting.
- On Team, a lead can correct the name of anyone who has joined, including their own and a disabled person's, with a reason. The new name follows the same rules, and has to differ from the current one, if only in case or spacing.
- The person then goes by the corrected name, also on their earlier work, and stays signed in. The made-up people in the samples keep their names, and so does text that someone typed, such as a reason.
- A view of a past date has the names that people had at its end, and a view of a past entry those that they had when it was made.
- Team lists each person's corrections under them, oldest first, with both names, who made it, when and why.
- A name that someone has had since joining can be given back to them, but to nobody else, by a correction or an invitation. An invitee's name is free again once their invitation is withdrawn, or sent under another.
- A correction of a name is outdated by another of the same person's, and by nothing else. It adds no entry to a building's history, and outdates none of a building's forms.

Designs:
- A design has a name, at least one band, 1 to 9,999 access points and an optional note of up to 300 characters. Recording one is an addition.
- Its point is its own entry if it uses today's figures, or else a past entry or date. A date has to have ended, in the lead's time zone, and carry no clock warning. It's then fixed to the entries that it had.
- A design on a past point says when it was recorded, and no view from before then lists it.
- The form starts with 5 GHz ticked. It shows the figures, and points out estimates and missing ones, which don't stop it. A band with no figure at all is refused.
- A design on today's figures is outdated by an adoption in its bands, and by a wall type that's added, edited or split. Nothing outdates one on a past point. A correction or a withdrawal is outdated by another of the same design.
- A lead can correct a design's name, number or note, or withdraw it. Its bands and its point never change. A withdrawn design stays listed, opens and compares, is labelled, and can't be corrected or withdrawn again.
- Designs are listed in the order of their points, and then as recorded. Points are in order of time even if no entry lies between them, so a design on 3 March comes before one on 4 March.
- A design's wall types have the names that they had at its point, and its pairs the standing that they had then.
- In the history, the entries that recorded or corrected a withdrawn design say that it has since been withdrawn.
- A comparison puts the earlier design first, compares only shared bands, and names the others. The present covers every band. Comparisons are offered from the present register.
- It gives the change in access points, and then the changed figures, largest first, each with every adoption between the two. Splits, renamings and unchanged figures go as among the figures changed since a date. Last come first figures, and split-off walls that have no figure where their old wall had one.
- In a comparison, designs bear their corrected details and any withdrawal. People go by their present names. Nothing else from after the later one's point appears, so even the building has its name of then.
- A design, even a withdrawn one, is out of date while comparing it with the present shows a changed figure. A past view judges that as at its own date. The list of buildings marks a building if the last in its list of designs, leaving out withdrawn ones, is out of date.
