# Notes

## Open questions
- Should a person's name lose any spaces at its start? If it begins with two, their entry in the spreadsheet's "Field notes" looks like a later line of the entry above. For now names are given as they were written, since anyone can already call themselves by another person's name.

## Rules that always hold
Who may do what:
- A visitor who hasn't signed in sees nothing of the survey.
- A volunteer sees the habitats, the species, the estimates and everyone's lists. They send lists, and move, correct or delete their own.
- Only a leader names the park, and adds, changes or removes a habitat.
- Only a leader combines two outings.
- Only a leader merges two names, undoes a merge, renames a species or gives it a group.
- Nobody sends a list from someone else's account. Only its author or a leader moves, corrects or deletes it.
- Field notes may say where a nest or a rare plant is, so only their list's author and the leaders read them, on a screen or in the spreadsheet.
- Sharing an outing gives nobody a right to move, correct or delete another's list, or to see their notes or address.
- Only a leader sees another person's email address, invites people, gives roles and disables accounts.
- No invitation works once its sender has been demoted or disabled, unless it's from before senders were recorded.
- Only a leader clears an account of its lists. That removes all of them or none, and never anyone else's.

The survey:
- A list sent from an old screen follows the merge. No name is ever forgotten, and a merged name always leads to one that's in use.
- Renaming a species never undoes another species' merge.
- Every list is in exactly one outing, and all of an outing's lists have the same habitat and day.
- A species counts once per outing, however many of its lists have it, under whatever names.
- The estimated total is never below the number already found.
- A habitat's curve never falls, and it ends at the number found.
- A closed habitat is never suggested.
- Every outing is in a habitat that exists, and none is dated in the future.
- Enter in an empty species field never adds a name that the person didn't choose, and never sends their list.

The spreadsheet:
- A volunteer's never has other people's notes.
- A note only appears on a row for its own list's outing, and for a species on that list, under its sender's name.
- Nothing in one person's notes can begin another entry.
- Whatever the notes say, and whoever downloads it, it has the same rows in the same order, with the same values in its first six columns.

## Other rules
- A server holds one park, with any number of leaders. Anyone may join, and then sees every list and may send any number.
- Demoting or disabling a leader deletes the invitations that they sent and nobody has accepted, for good. The sender is whoever invited that address last.
- Two people may show the same name, so a leader sees the sender's email address on a list's own screen.
- People shows how many of each account's lists are still there. Disabling an account deletes nothing, and its lists go on counting.
- For a disabled account that has lists, People offers "Delete their lists", and asks first, giving the number. They go with their notes, and no name or merge is forgotten. It's refused if the account isn't disabled, or if the number is no longer the one that was shown.
- Names that differ only in capitals, extra spaces, invisible marks or the kind of apostrophe or hyphen are the same name. The okina, and an accent typed by itself, count as apostrophes, and U+2010 to U+2014 and U+2212 as hyphens. A name has a letter in it, and at most 80 characters.
- Two such spellings that an earlier release saved as two species stay so until a leader merges them. New lists count toward one of them, which is the plainly spelled one if there is one.
- In the form, a comma, a semicolon, a tab or a new line ends a name, unless it's in double quotes. So "Gull, Herring" pasted without them is two names.
- While "Species found" is empty or has only spaces, its suggestions begin with a prompt that adds nothing, so Enter only adds one that the arrow keys have moved to. Enter in a chip whose text has been erased takes that name off.
- Any kind of hyphen will do as a pasted line's marker. A line that's only a marker and a count adds nothing.
- A list has from 1 to 500 names. An outing has every species on any of its lists, with no limit. Someone may have two lists in one outing.
- If the send form's habitat and day already have outings, the sender must choose one, or "A separate outing". Changing either asks afresh, and a half-made list keeps its choice. A list that arrives without one is separate, and so is each list from before outings were shared.
- A choice stands for the lists that the outing had when it was chosen. The new list joins the outing of the earliest sent of those that's still on that habitat and day. If there's none, it's saved as separate, and its sender is told.
- On a list's screen, it can be moved to another outing with its habitat and day, or made separate. A move doesn't count as a correction.
- On an outing's screen, a leader can combine it with another that has its habitat and day. Anyone can narrow Outings to those that share both with another.
- A move or a combining is refused, with the reason, unless each outing has just the lists that it was shown with. A list that has come and gone again meanwhile doesn't stop it.
- Correcting a list's habitat or day makes it separate, even if that's corrected back. The form warns of it first, if the outing has another list. Other corrections leave it where it is.
- When a list leaves or is deleted, the rest stay together. An outing ends with its last list.
- Whatever counts outings counts a shared one once. People counts lists.
- A list's species is new if no earlier outing had it. A sighting or a first find credits everyone on the outing who listed that species, and so does the spreadsheet's "Sent by", joined by "; ".
- Senders are named in the order of sending, each account once. For a species, that goes by the lists that have it.
- Beside "Download the records", at any width, a leader is told that it has everyone's field notes and to check them before passing it on, and a volunteer that it has only their own.
- The spreadsheet's seventh and last column is "Field notes". A row's cell has an entry for each list in that outing that has the species, under any of its names, if the person downloading may read its notes. Blank notes give no entry.
- An entry is the sender's name, a colon, a space and the notes as they are now, even if a leader corrected them. Entries go in the order of sending, with a line break between them.
- Two spaces go after each line break inside an entry, even one at its end or in the sender's name, so that only entries begin at the left edge. A line break is a line feed, a carriage return, the two as a pair, U+2028 or U+2029.
- Notes are given whole. As in any cell, a ' then goes before what could be read as a formula, at the start or straight after a comma, a semicolon, a tab or a line break. So "Frost,-2C" comes as "Frost,'-2C", while a later line "- two chicks" has its two spaces and no '.
- The park has no time zone, so a day is in the future if it hasn't begun anywhere on Earth. Days before 1900 are refused as slips.
- Curves and "first finds" go by the outings' days, and within a day by the earliest sent of the lists that each now has.
- The estimate has the small-sample factor: unseen = (m − 1)/m × Q1(Q1 − 1) / (2(Q2 + 1)), for m outings, Q1 species seen on just one, and Q2 on just two.
- Estimates are rounded to the nearest tenth, with halves going up. If two are level, the habitat with fewer outings is suggested, and then the one that was listed first.
- A habitat with fewer than two outings is suggested first, and shows no estimate. The share found is rounded down.
- An estimate from fewer than five outings is marked as rough.
- Lists keep the names that were written, so undoing a merge restores the counts, even for lists sent meanwhile.
- After an undo the leader stays on that species' page, or goes to the freed name's if the species is now on no list.
- Renaming a species merges its old name into the new one. It's refused if another species on someone's list has that name, or if the name is merged into another species, even one that's on no list. The message names that species.
- A species may take the name of one that's on no list. Any names that were merged into that one stay so, and then count as the renamed species.
- A merge from an old screen is refused, with the reason, if either name has been merged since.
- If two people change a list's names at once, the second Save is refused. That form says which names the other added and took off, and offers "Keep mine" or "Use theirs". Respelling, renaming or merging a name changes no list, so it stops no correction or deletion.
- A list that a leader has corrected for someone else says so.
- A new name counts at once, and waits for a leader to merge it or give it a group.
- Of equally alike names, Tidy names offers the one on most outings, and then the first in the alphabet, leaving accents aside. Where two unchecked names would offer each other, only the rarer one does, or on a tie the later in the alphabet.
- A dashed circle marks a name that no leader has checked. It's left off the forms, and any other screen that shows one has a key to it.
- A species that's no longer on any list isn't shown or offered.
- A closed habitat still takes lists, since they may be from before it closed. A habitat with outings can't be removed, and no two have the same name.
