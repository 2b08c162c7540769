# What We Haven't Found Yet

This is a web app for surveying the wildlife of a park. Volunteers pool the species that they find, and the app estimates which habitat has the most left to discover, so that the next outing can go there.

- **Volunteers** tick, type or paste a list of what they found, and see at once what was new. People who walked together put their lists in one outing, so that nothing counts twice. A half-made list or correction is kept on the device.
- **Everyone** sees each habitat's curve of discoveries, its estimate, and where to go next. The estimate uses the bias-corrected Chao2 formula: the more species have turned up on just one outing, the more are probably still unseen. The records download as a spreadsheet. A volunteer's has their own field notes, and a leader's has everyone's, so look through that column before passing it on.
- **Survey leaders** list the habitats, and work through the new names, with likely duplicates first. They merge names that mean one species, and any merge can be undone. They also combine outings that were really one walk.

## From starting it to a first estimate
You need Stet, and Node 22.15 or later. Run this in the project's folder:

    ADMIN_EMAIL=you@example.com ADMIN_PASSWORD=choose-a-password stet run --watch

1. Open http://127.0.0.1:8081, and sign in with that address and password. You're the first leader.
2. Choose **List the habitats**, and then **Add a habitat**. Name it Pond, and choose **Save**.
3. Choose **Send a list**. Pick Pond, and set the day to yesterday. Type `Coot, Heron, Teal` under "Species found", and choose **Send this list**.
4. Send another list for Pond in the same way, but leave the day as today, and type `Coot, Wren`.
5. Choose **Park**. Pond has 4 species found, of which 3 were seen once and 1 twice, and an estimated **0.8** are still unseen. Choose **Pond** to see the working, which is 1/2 × (3 × 2) / (2 × 2), to the nearest tenth.

Volunteers create their own accounts, and `stet run` prints the codes that it would mail them. On People, a leader can make other leaders, and can demote or disable the rest. If someone sends junk, a leader finds their address on one of the lists, disables them on People, and deletes all their lists there.

## Typing and pasting names
A comma, a semicolon, a tab or a new line ends a name, unless it's in double quotes.

As a name is typed or pasted, it loses one opening marker that has a space after it (any kind of hyphen, `*`, `•`, or digits and then `.`, `)` or `]`), and one closing count that has a space before it (`x` or `×`, and then digits). So "1. Coot x3" is Coot, and a line that's only a marker and a count adds nothing. No other marker or count is guessed at: "1.Coot", "a) Coot", "Coot 3" and "Coot (x3)" are new names until a leader merges them.

If the name then begins and ends with a straight double quote, and has no other, it loses those two as well. That's how to enter a name that has a comma: `"Gull, Herring"` and `1. "Gull, Herring" x3` are both `Gull, Herring`. Nothing more is taken off, so `"2. Jay"` is `2. Jay`, and if only spaces are left, nothing is added. Curly quotes are ordinary characters, and `Rosa "Peace"` and `""Coot""` keep theirs. A chip doesn't have the quotes, so to change one that has a comma, type the name again in quotes.

Names that are already on a list stay as they are, and a known name that's ticked or picked keeps any marker, count or quotes that it has.

## Limits
- One account can exhaust the server's memory, by sending a few hundred long lists of made-up names. Several screens then fail for everyone, including Send a list, until a leader disables that account and deletes its lists.
- A form that's left open keeps its day, so check that before sending.
- Half a name that's left in the field is added. If you type "Co" and then tick Coot, the list has both.
- A tab parts a name from its marker or count. Pasting "Teal", a tab and "x3" gives the two names Teal and x3.
- A rename that's taken back leaves a merge to undo. If Coot is renamed to Teal and back, Teal counts as Coot until a leader undoes that on Coot's page.
- Removing a leader doesn't take back the roles that they gave. Nor does it end their invitations from before the app recorded senders. So look through People afterward.
- The spreadsheet puts a ' in some notes, so that they aren't read as formulas: "Frost,-2C" comes as "Frost,'-2C". A cell with many long notes can be longer than the 32,767 characters that Excel holds.

NOTES.md has the other rules.

## What's proved, and what's only tested
`stet prove --thorough` checks the proofs, and `stet test --thorough --scripts` runs the tests, which need Chromium and Python.

These are the main things that are proved, and the claims in the code give the details:
- Only a leader sets up the park, merges or renames species, undoes a merge, combines outings or clears an account. Only a list's author or a leader changes, moves or deletes it, and nobody sends one from another's account.
- A valid new list is accepted, whatever has been merged meanwhile, and its names follow the merge. Sending or correcting a list saves what reached the server, and changes no other list.
- No species name is forgotten. A merge joins just the two species, and an undo frees just that name and those merged into it. A rename undoes no other species' merge.
- Every list is in exactly one outing. In a habitat's figures and curve, each of its outings counts once, and a species counts once for each outing that has it under any name.
- The estimate is Chao2 to the nearest tenth, and the total is never below the number found. The suggestion is the open habitat with the most unseen, except that one with fewer than two outings comes first.
- Saved field notes are read only for their author or a leader. For the spreadsheet, an outing's notes are picked for just the species on their own list, and every later line of a note is indented.

The proofs are about requests that finish, so they don't rule out a crash or a lack of memory. They trust Stet's store, the order of its ids, and sign-in. The server also checks the rules in src/state.stet on every change. Two of those are checked but not proved: that only a leader sets another person's name, and that an invitation ends when its recorded sender is removed.

These things aren't proved:
- The page is only tested, apart from the formula. That includes turning typed or pasted text into names.
- Which names are valid, which spellings are the same name, and what today's date is are only tested. So is whether a correction, a deletion or a rename is accepted or refused as out of date.
- The Species, Outings and Tidy names screens are only tested, as are who is credited with a species and which species are shown as new. So is the rest of the spreadsheet, including putting the notes in their cells.
- Accounts, invitations and the privacy of email addresses are only tested. So is the rule that no reply gives notes away indirectly, though src/privacy.stet proves part of that. Timing isn't checked.

The tests include old screens, people acting at once, lost replies and crashes. src/routes.tests compares the server with a plain model, src/access.tests tries the routes for leaks and panics, src/spreadsheet.tests checks that a merge adds no work to the download of other outings, and the scripts in test/ run the built server on thousands of lists.

## Reading the code
The code uses each of these words for one thing:
- A **list** is what one person sends. It keeps the names that were written, and a merge changes only the table of names (src/naming.stet).
- An **outing** is the lists that have one habitat, day and **party**, which is an id that tells it from that day's others. It isn't saved as a row.
- An **entry** is the logbook's line about an outing.
- A **signed note** is a list's field notes under its sender's name, in the spreadsheet.

Each list was once a whole outing, so a few old names say "outings" and mean lists. They are src/outings.stet, the address /outings/ID and the saved table's name, and they stay so that old pages, links and data still work.

Begin with src/rows.stet and src/state.stet, for what's saved and its rules. src/survey.stet groups the lists into outings and applies the merges, and every figure starts from there. The screens are in site/src/, and share/ has what both sides use. src/old_screens.stet, src/privacy.stet and src/proofs/ only hold proofs, and never run. AGENTS.md says where the tests and their helpers are.

The page uses Stet's look, data table, combobox, dialogs, menus, toasts, tooltips, avatars and icons. The curves are drawn by hand, since there's no part for charts. Tabs are left out, so that a habitat's lists of species can be read together. The queue of names, the habitats, the people, an outing's lists and a day's other outings are lists of things to act on, with no columns to sort, so they aren't data tables.

## Putting it online
For a hosting service, run `stet release --verify --target x86_64-linux-gnu` and then `stet deploy docker`, which adds a Dockerfile and out/backup. Ship everything in out/, and give it these settings. `stet doc DEPLOY BACKUPS` has the rest.
- HOST=0.0.0.0 serves other machines, and PORT is 8080 by default. HOSTS lists the names that people call it by, separated by commas, such as notes.example.com or a router's nas.lan or nas.fritz.box. The server refuses any other, apart from an address or a local name such as localhost.
- STET_BEHIND_PROXY=https says that a proxy in front of it handles TLS. With no proxy, as on a local network, set it to `none`. Passwords and cookies then travel unencrypted.
- DATA is the folder that it saves in, which has to be on a disk that lasts. After the first start, set DATA_THERE=1, so that it won't start empty if that disk is missing. Back it up with `out/backup --from FOLDER --to NEW_FOLDER`, and never with cp.
- ADMIN_EMAIL and ADMIN_PASSWORD add a leader. Use an address that's yours, since its mail can reset the password. If no leader can sign in, a new address adds another.
- SMTP is the mail relay's HOST:PORT, and SMTP_LOGIN is user:password@HOST if it needs a login. MAIL_FROM is the sender's address, and SITE_URL is where a mail's links lead.
