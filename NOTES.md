# Notes

## Rules that always hold
Who may do what:
- A visitor who hasn't signed in sees nothing of the survey. Everyone who has sees the habitats, the species, the estimates and all the lists.
- Nobody sends a list from someone else's account. Only its author or a leader moves, corrects or deletes it, even in a shared outing.
- Field notes may say where a nest or a rare plant is, so only their list's author and the leaders read them, on a screen or in the spreadsheet, even in a shared outing.
- Only a leader sets up the park and its habitats, combines outings, merges names, undoes a merge, renames a species or gives it a group.
- Only a leader sees another person's email address, invites people, gives roles and disables accounts.
- Only a leader clears an account of its lists. That removes all of them or none, and never anyone else's.
- No invitation works once its sender has been demoted or disabled, unless it's from before senders were recorded.

The survey:
- A list sent from an old screen follows the merge. No name is ever forgotten, and a merged name always leads to one that's in use.
- Renaming a species never undoes another species' merge.
- Every list is in exactly one outing, and all of an outing's lists have the same habitat and day. That habitat exists, and that day isn't in the future.
- A species counts once per outing, however many of its lists have it, under whatever names.
- The estimated total is never below the number already found.
- A habitat's curve never falls, and it ends at the number found.
- A closed habitat is never suggested.
- Enter in an empty species field never adds a name that the person didn't choose, and never sends their list.

The spreadsheet:
- A list's notes only appear under its sender's name, on rows for its own outing and its own species. Nothing in them can pass for the start of another list's notes.
- Whatever the notes say, and whoever downloads it, it has the same rows in the same order, with the same values in its first six columns.
- Merging a name doesn't slow the download of an outing whose lists don't have that name.

## Other rules
People:
- A server holds one park, with any number of leaders. Anyone who joins may send any number of lists.
- Demoting or disabling a leader deletes the invitations that they sent and nobody has accepted, for good. The sender is whoever invited that address last.
- A person's name is shown as they wrote it, with any spaces at its start. Two people may show the same name, so a leader sees the sender's email address on a list's own screen.
- People shows how many of each account's lists are still there. They go on counting if the account is disabled.
- For a disabled account that has lists, People offers "Delete their lists", and asks first, giving the number. They go with their notes. It's refused if the account isn't disabled, or if the number is no longer the one that was shown.

Lists:
- A list has from 1 to 500 names. A name has a letter in it, and at most 80 characters.
- The park has no time zone, so a day is in the future if it hasn't begun anywhere on Earth. Days before 1900 are refused as slips.
- While "Species found" is empty or has only spaces, its suggestions begin with a prompt that adds nothing, so Enter only adds one that the arrow keys have moved to. Enter in a chip whose text has been erased takes that name off.
- If two people change a list's names at once, the second Save is refused. That form says which names the other added and took off, and offers "Keep mine" or "Use theirs".
- A list that a leader has corrected for someone else says so. A move doesn't count as a correction.

Outings:
- An outing has every species on any of its lists, with no limit, and counts as one outing everywhere. Someone may have two lists in it. When a list leaves or is deleted the rest stay together, and the outing ends with its last list.
- If the send form's habitat and day already have outings, the sender must choose one, or "A separate outing". Changing either asks afresh, and a half-made list keeps its choice. A list that arrives without one is separate, and so is each list from before outings were shared.
- A choice stands for the lists that the outing had when it was chosen. The new list joins the outing of the earliest sent of those that's still on that habitat and day. If there's none, it's saved as separate, and its sender is told.
- On a list's screen, it can be made separate or moved to another outing, and on an outing's screen, that can be combined with another. The two need the same habitat and day, and anyone can narrow Outings to those that share both.
- A move or a combining is refused, with the reason, unless each outing has just the lists that it was shown with. A list that has come and gone again meanwhile doesn't stop it.
- A correction takes a list out of its outing only if it changes the habitat or day, and changing that back doesn't return it. The form warns of it first, if the outing has another list.
- Curves and "first finds" go by the outings' days, and within a day by the earliest sent of the lists that each now has. A list's species is new if no earlier outing had it.
- Senders are named in the order of sending, each account once. A sighting, a first find and the spreadsheet's "Sent by" go by just the outing's lists that have that species, and the spreadsheet joins the names with "; ".

Species names:
- Names that differ only in capitals, extra spaces, invisible marks or the kind of apostrophe or hyphen are the same name. The okina, and an accent typed by itself, count as apostrophes, and U+2010 to U+2014 and U+2212 as hyphens.
- Two such spellings that an earlier release saved as two species stay so until a leader merges them. New lists count toward one of them, which is the plainly spelled one if there is one.
- A new name counts at once, and waits for a leader to merge it or give it a group. Until then a dashed circle marks it. That's left off the forms, and any other screen that shows one has a key to it.
- Of equally alike names, Tidy names offers the one on most outings, and then the first in the alphabet, leaving accents aside. Where two unchecked names would offer each other, only the rarer one does, or on a tie the later in the alphabet.
- Lists keep the names that were written. So respelling, renaming or merging a name stops no correction or deletion, and undoing a merge restores the counts, even for lists sent meanwhile.
- A merge from an old screen is refused, with the reason, if either name has been merged since.
- After an undo the leader stays on that species' page, or goes to the freed name's if the species is now on no list.
- Renaming a species merges its old name into the new one. It's refused if another species on someone's list has that name, or if the name is merged into another species, even one that's on no list. The message names that species.
- A species that's on no list isn't shown or offered. Another may take its name, along with the names that are merged into it.

Habitats and estimates:
- A closed habitat still takes lists, since they may be from before it closed. A habitat with outings can't be removed, and no two have the same name.
- The estimate has the small-sample factor: unseen = (m − 1)/m × Q1(Q1 − 1) / (2(Q2 + 1)), for m outings, Q1 species seen on just one, and Q2 on just two. It's rounded to the nearest tenth, with halves going up, and the share found is rounded down.
- A habitat with fewer than two outings shows no estimate, and is suggested first. An estimate from fewer than five is marked as rough.
- If two habitats are level, the one with fewer outings is suggested, and then the one that was listed first.

The spreadsheet's notes:
- Beside "Download the records", at any width, a leader is told that it has everyone's field notes and to check them before passing it on, and a volunteer that it has only their own.
- The seventh and last column is "Field notes". A cell has a signed note for each of the outing's lists that has the species, under any of its names, and whose notes aren't blank and may be read by the person downloading. They go in the order of sending, with a line break between them.
- A signed note is the sender's name, a colon, a space and the whole notes as they are now, even if a leader corrected them. Two spaces go after each line break in it, even one at its end or in the name. A line break is a line feed, a carriage return, the two as a pair, U+2028 or U+2029.
- As in any cell, a ' then goes before what could be read as a formula, at the start or straight after a comma, a semicolon, a tab or a line break. So a later line "- two chicks" has its two spaces and no '.
