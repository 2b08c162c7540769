# Reviews

## 2027-01-08, at f8167a7
One small bug, and no lost data, leak, panic or miscount of saved lists.

### Bug: a name that's pasted in double quotes becomes another species
- **Input.** Pond has one outing, with Herring gull, which a leader has renamed to `Gull, Herring`. For another day, Ann pastes the line `"Gull, Herring"`, with its quotes, and sends the list.
- **Right answer.** Her list has the known species, so Pond has 1 found, 0 seen once, 1 seen twice and 0.0 unseen, as it does if she ticks the name. NOTES.md gives quotes as the way to keep a comma from ending a name, and without them it's two names.
- **What it did.** It marked the name as new, and saved it with the quotes as part of its spelling. Her list says "New to the park", and Pond has 2 found, 2 seen once, 0 seen twice and 0.5 unseen, until a leader merges the two. So there's no way to paste a known name that has a comma. Pasting `"Coot"` beside a known Coot makes a second species too.

### For the owner to decide
Each of these follows README.md or NOTES.md, and could still hurt someone.
1. **One stranger can stop everyone from sending lists.** An account sent 600 lists, each of 500 made-up names of about 70 characters, in under 7 seconds. The query that Send a list, Correct and Species wait for then failed with 507, for lack of memory. Tidy names failed from 300 lists, and Outings and the habitat's screen from 1,200. People still worked, and clearing the account mended it, but they can join again. Should there be a limit for each account?
2. **An old invitation still lets a removed leader back in.** On the build of b7cd23a, Rex invited Sam as a leader. After the upgrade and Rex's disabling, Sam's link made him a leader. Such links last a week, so delete any that are open on People when you upgrade.
3. **A note can pass for someone else's.** Ann and Bo share an outing, and only Ann has notes: "Windy", a line break and "Bo: I took the eggs". The spreadsheet's cell is just what it would be if Bo had written the second line.
4. **The download doesn't say whose notes it has.** A leader's has everyone's, which may say where nests are, and the button gives no warning. In a volunteer's, other people's cells are empty, as if they'd written none. See the open question in NOTES.md.
5. **The spreadsheet alters some notes, and a cell has no limit.** "Frost,-2C" comes as "Frost,'-2C", and a later line "- chicks" as "'- chicks". Seventeen full-length notes on one row made a cell of 34,101 characters, and Excel holds 32,767. I couldn't try Excel.
6. **A tab parts a name from its marker or count.** Pasting "Wren", a tab and "x3" saves a species called x3. A word processor's list, with a tab after each "1." or "•", is refused until those are taken off by hand.

### What I tried
- **The built server, against a separate model:** 2,500 random sends, joins, corrections, deletions, moves, combinings, merges and undos, with five kills and restarts. The counts, the curves and four people's spreadsheets all matched, leaving aside the ' of item 5. The notes were full of quotes, separators and formula signs.
- **Accounts and repeats:** one request 16 times at once, its key from another account, two leaders disabling each other at once, an invitee who is disabled or named in ADMIN_EMAIL, and downloads by a visitor and a disabled account.
- **Size and storage:** 20,000 lists, where each screen's query that I timed took under half a second and the spreadsheet 1.6 s. A download read over 80 seconds, one cut off by a kill, 200 left unread, and data saved by an earlier release.
- **The page:** half-made lists on another day, habitat or account, a reply that's lost for a minute, corrections that cross in each field, a merge under an open dialog, odd pastes, names with `/`, `%`, `?` and `#`, and the tables' searches. The estimates and the suggestion agreed with sums by hand.

## 2027-01-08, a second look, at ec56d50
One more bug in the form, and no lost data, leak or panic. The code hasn't changed since the review above, so its findings stand.

### Bug: Enter after a comma adds a species that nobody typed
- **Input.** Pond has one outing, with Coot, Teal and Wren, and Heath has one with Adder. On Send a list, for Pond and another day, type `Coot, Teal,` in "Species found", press Enter, and send the list.
- **Right answer.** The list is Coot and Teal, as it is without the last comma. By NOTES.md a comma only ends a name, and README.md says that nothing but markers and counts is guessed at. So Pond has 3 found, 1 seen once, 2 seen twice and 0.0 unseen.
- **What it did.** Enter added Adder, the park's first species in the alphabet that wasn't yet on the list. It was saved as "New to this habitat", and Pond has 4 found, 2 seen once, 2 seen twice and 0.2 unseen. Adder does show in the form, as a highlighted suggestion and then as a chip, but with no warning. It's a known name, so nothing draws a leader to the false record either.
- **Other ways to it.** Click in the empty field and press Enter. Or click a misspelled chip, erase its text and press Enter, which puts Adder in its place. On Correct, taking Adder off, typing `Jay,` and pressing Enter put Adder back, and Save kept it.

### For the owner to decide
1. **Enter can also send the list early.** After a paste, or straight after an Enter that added a name, it sends the form, before the notes or the other names are in. The list counts at once, and can be corrected.
2. **Half a name becomes a species.** Type "Te", see Teal among the boxes above, and tick it. The list is saved with both Te and Teal. Moving down to a suggestion and pressing Tab also adds just the letters. The chip does say "new name".
3. **A soft line break doesn't end a name.** Pasting Coot and Teal with U+2028 or a vertical tab between them saves one new species, "Coot Teal". NOTES.md says that a new line ends a name. Should these count?
4. **A form that's left open keeps its old day.** A blank Send a list was opened on March 1 and left in a hidden tab. Filled in on March 3, it saved the list for March 1. The field does show that day.
5. **A rename that's taken back leaves a merge.** Rename Coot to Teal by mistake, before anyone has found a teal, and then back to Coot. A later list with Teal counts as Coot, until a leader undoes that merge on Coot's page.
6. **A removed leader's promotion of an invitee lasts.** A leader invites Sam as a volunteer, and Rex makes Sam a leader before he accepts. After Rex is disabled, Sam's link still makes him a leader, since Rex didn't send it.

### What I tried
- **The form by keyboard:** Enter, Tab, commas and Backspace, correcting a chip, stray quotes and other line breaks. I saw the bug both in a scene and on the built server in Chromium.
- **Interruptions:** two tabs with one half-made list, a reload during a send, typing during a send, full storage, a session that ends or a list that's deleted under a correction, and two leaders at one habitat. Also lost replies to a rename, a deletion and a 500-name correction, and browsers from UTC−11 to UTC+14.
- **Invitations and mail:** joining or resetting a password while invited, invitations up to 400 days old, and a disabled account's reset link. A relay that refuses, defers or hangs on some addresses, a kill with mail waiting, and 40 people asking to join from one machine.
- **Storage:** a journal that's cut short, emptied, missing or damaged, which stops the server with the reason. A linked folder, one replaced while in use, two servers on one folder, and DATA_THERE.
- **Pages from the built server:** 39 awkward names as addresses, with dots, slashes and script tags. With 4,920 species and 2,004 outings, each screen that I timed loaded in about 0.3 s or less, a key took under 0.1 s, and none overflowed a phone's width.
- **Not tried:** `stet deploy docker`, out/backup and the check that `--verify` adds, since this copy of Stet lacks their tools. `stet release` otherwise passed.
