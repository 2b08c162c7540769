# Notes

## Open questions
There are none.

## Rules that always hold
Who may do what:
- A visitor who hasn't signed in sees nothing of the survey.
- A volunteer sees the habitats, the species, the estimates and everyone's lists. They send lists, and correct or delete their own.
- Only a leader names the park, and adds, changes or removes a habitat.
- Only a leader merges two names, undoes a merge, renames a species or gives it a group.
- Nobody sends a list from someone else's account. Only its author or a leader corrects or deletes it.
- Field notes may say where a nest or a rare plant is, so only their outing's author and the leaders read them.
- Only a leader sees another person's email address, invites people, gives roles and disables accounts.
- No invitation works once its sender has been demoted or disabled, unless it's from before senders were recorded.
- Only a leader clears an account of its lists. That removes all of them or none, and never anyone else's.

The survey:
- A list sent from an old screen follows the merge. No name is ever forgotten, and a merged name always leads to one that's in use.
- A species counts once per outing, even after merging.
- The estimated total is never below the number already found.
- A habitat's curve never falls, and it ends at the number found.
- A closed habitat is never suggested.
- Every outing is in a habitat that exists, and none is dated in the future.

## Other rules
- A server holds one park, with any number of leaders. Anyone may join, and then sees every list and may send any number.
- Demoting or disabling a leader deletes the invitations that they sent and nobody has accepted, for good. The sender is whoever invited that address last.
- Two people may show the same name, so a leader sees the sender's email address on a list's own screen.
- People shows how many of each account's lists are still there. Disabling an account deletes nothing, and its lists go on counting.
- For a disabled account that has lists, People offers "Delete their lists", and asks first, giving the number. They go with their notes, and no name or merge is forgotten. It's refused if the account isn't disabled, or if the number is no longer the one that was shown.
- Names that differ only in capitals, extra spaces, invisible marks or the kind of apostrophe or hyphen are the same name. The okina, and an accent typed by itself, count as apostrophes, and U+2010 to U+2014 and U+2212 as hyphens. A name has a letter in it, and at most 80 characters.
- Two such spellings that an earlier release saved as two species stay so until a leader merges them. New lists count toward one of them, which is the plainly spelled one if there is one.
- In the form, a comma, a semicolon, a tab or a new line ends a name, unless it's in double quotes. So "Gull, Herring" pasted without them is two names.
- Any kind of hyphen will do as a pasted line's marker. A line that's only a marker and a count adds nothing. A known name that's ticked or picked keeps any marker or count that it has.
- A list has from 1 to 500 names. Each list is one outing, even if another has the same day and habitat.
- The park has no time zone, so a day is in the future if it hasn't begun anywhere on Earth. Days before 1900 are refused as slips.
- Curves and "first finds" go by the outings' days, and within a day by the order in which the lists were sent.
- The estimate has the small-sample factor: unseen = (m − 1)/m × Q1(Q1 − 1) / (2(Q2 + 1)), for m outings, Q1 species seen on just one, and Q2 on just two.
- Estimates are rounded to the nearest tenth, with halves going up. If two are level, the habitat with fewer outings is suggested, and then the one that was listed first.
- A habitat with fewer than two outings is suggested first, and shows no estimate. The share found is rounded down.
- An estimate from fewer than five outings is marked as rough.
- Lists keep the names that were written, so undoing a merge restores the counts, even for lists sent meanwhile.
- After an undo the leader stays on that species' page, or goes to the freed name's if the species is now on no list.
- Renaming a species merges its old name into the new one. It's refused if another species on someone's list has that name.
- A merge from an old screen is refused, with the reason, if either name has been merged since.
- If two people change a list's names at once, the second Save is refused. That form says which names the other added and took off, and offers "Keep mine" or "Use theirs". Respelling, renaming or merging a name changes no list, so it stops no correction or deletion.
- A list that a leader has corrected for someone else says so.
- A new name counts at once, and waits for a leader to merge it or give it a group.
- A species that's no longer on any list isn't shown or offered.
- A closed habitat still takes lists, since they may be from before it closed. A habitat with outings can't be removed, and no two have the same name.
