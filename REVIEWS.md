# Reviews

## 2027-01-08, at f8167a7
One small bug, and no lost data, leak, panic or miscount of saved lists.

### Bug: a name that's pasted in double quotes becomes another species
- **Input.** Pond has one outing, with Herring gull, which a leader has renamed to `Gull, Herring`. For another day, Ann pastes the line `"Gull, Herring"`, with its quotes, and sends the list.
- **Right answer.** Her list has the known species, so Pond has 1 found, 0 seen once, 1 seen twice and 0.0 unseen, as it does if she ticks the name. NOTES.md gives quotes as the way to keep a comma from ending a name, and without them it's two names.
- **What it did.** It marked the name as new, and saved it with the quotes as part of its spelling. Her list says "New to the park", and Pond has 2 found, 2 seen once, 0 seen twice and 0.5 unseen, until a leader merges the two. So there's no way to paste a known name that has a comma. Pasting `"Coot"` beside a known Coot makes a second species too.

### For the owner to decide
Each of these follows README.md or NOTES.md, and could still hurt someone.
1. **One stranger can stop everyone from sending lists.** An account sent 600 lists, each of 500 made-up names of about 70 characters, in under 7 seconds. The query that Send a list, Correct and Species wait for then failed with 507, for lack of memory. Tidy names failed from 300 lists, and Outings and the habitat's screen from 1,200. People still worked, and clearing the account mended it, but they can join again. Should there be a limit for each account?
2. **An old invitation still lets a removed leader back in.** On the build of b7cd23a, Rex invited Sam as a leader. After the upgrade and Rex's disabling, Sam's link made him a leader. Such links last a week, so delete any that are open on People when you upgrade.
3. **A note can pass for someone else's.** Ann and Bo share an outing, and only Ann has notes: "Windy", a line break and "Bo: I took the eggs". The spreadsheet's cell is just what it would be if Bo had written the second line.
4. **The download doesn't say whose notes it has.** A leader's has everyone's, which may say where nests are, and the button gives no warning. In a volunteer's, other people's cells are empty, as if they'd written none. See the open question in NOTES.md.
5. **The spreadsheet alters some notes, and a cell has no limit.** "Frost,-2C" comes as "Frost,'-2C", and a later line "- chicks" as "'- chicks". Seventeen full-length notes on one row made a cell of 34,101 characters, and Excel holds 32,767. I couldn't try Excel.
6. **A tab parts a name from its marker or count.** Pasting "Wren", a tab and "x3" saves a species called x3. A word processor's list, with a tab after each "1." or "•", is refused until those are taken off by hand.

### What I tried
- **The built server, against a separate model:** 2,500 random sends, joins, corrections, deletions, moves, combinings, merges and undos, with five kills and restarts. The counts, the curves and four people's spreadsheets all matched, leaving aside the ' of item 5. The notes were full of quotes, separators and formula signs.
- **Accounts and repeats:** one request 16 times at once, its key from another account, two leaders disabling each other at once, an invitee who is disabled or named in ADMIN_EMAIL, and downloads by a visitor and a disabled account.
- **Size and storage:** 20,000 lists, where each screen's query that I timed took under half a second and the spreadsheet 1.6 s. A download read over 80 seconds, one cut off by a kill, 200 left unread, and data saved by an earlier release.
- **The page:** half-made lists on another day, habitat or account, a reply that's lost for a minute, corrections that cross in each field, a merge under an open dialog, odd pastes, names with `/`, `%`, `?` and `#`, and the tables' searches. The estimates and the suggestion agreed with sums by hand.
