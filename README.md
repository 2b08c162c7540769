# What We Haven't Found Yet

Volunteers pool the species that they find in a park, and the app estimates which habitat has the most left to discover.

- **Volunteers** tick, type or paste each outing's list, and see at once what was new. People who walked together put their lists in one outing, so that nothing counts twice. A half-made list or correction is kept on the device.
- **Everyone** sees each habitat's curve of discoveries, the species seen just once or twice, the bias-corrected Chao2 estimate with its working, and where to go next. The records download as a spreadsheet. A volunteer's has their own field notes, and a leader's has everyone's, so look through that column before passing it on.
- **Survey leaders** list the habitats and work through the new names, with likely duplicates first. Any merge can be undone. They combine outings that were really one walk, which Outings helps them find. If someone sends junk, a leader finds their address on one of the lists, disables them on People, and deletes all their lists there.

As a name is typed or pasted, it loses one opening marker that has a space after it (`-`, `*`, `•`, or digits and then `.`, `)` or `]`), and one closing count that has a space before it (`x` or `×`, and then digits). So "1. Coot x3" is Coot. No other marker or count is guessed at: "1.Coot", "a) Coot", "Coot 3" and "Coot (x3)" are new names until a leader merges them.

If the name then begins and ends with a straight double quote, and has no other, it loses those two as well. That's how to enter a name that has a comma: `"Gull, Herring"` and `1. "Gull, Herring" x3` are both `Gull, Herring`. Nothing more is taken off, so `"2. Jay"` is `2. Jay`, and if only spaces are left, nothing is added. Curly quotes are ordinary characters, and `Rosa "Peace"` and `""Coot""` keep theirs. A chip doesn't have the quotes, so to change one that has a comma, type the name again in quotes.

Names that are already on a list stay as they are, and a known name that's ticked or picked keeps any marker, count or quotes that it has.

NOTES.md has the other rules.

## Starting it

    ADMIN_EMAIL=you@example.com ADMIN_PASSWORD=choose-a-password stet run --watch

Open http://127.0.0.1:8081, sign in with those details as the first leader, and list the habitats. Volunteers create their own accounts, and `stet run` prints the codes that it would mail them. A leader can make other leaders, and any leader can demote or disable the rest, which ends their open invitations. This needs Node 22.15 or later.

## What's proved, and what's tested
`stet prove --thorough` and `stet test --thorough --scripts` check all of this. The tests need Chromium and Python.

**Proved for every change to the saved data** (src/state.stet):
- Only a leader merges names, undoes a merge, renames a species, gives it a group or sets up the park.
- No species name is ever forgotten, and a merged name leads to one that's in use.
- Nobody sends a list from someone else's account, and only its author or a leader changes, moves or deletes it. This is about accounts: anyone may call themselves by another person's name.
- Every outing is in a habitat that exists, and none is dated after today. Today is the date in the time zone that's furthest ahead, so it may be tomorrow in the park. Working out that date is only tested.

**Proved of lists and names** (src/outings.stet, src/tidying.stet, src/old_screens.stet):
- A new list is accepted if it has from 1 to 500 valid names, a listed habitat and a day from 1900 to today. No merge, and no change to the outing that was chosen, can stop it.
- Sending or correcting a list saves just the names, habitat, day and notes that reach the server. Deleting one removes its notes too. None of these changes another list or a known name.
- A correction that changes nothing saves nothing. That the server describes the saved list rightly, for the correction to start from, is only tested.
- Deleting all of an account's lists is accepted just when a leader asks, the account is disabled, and the request has the right number of lists. They all go, with their notes, and nothing else changes. A refusal changes nothing.
- A leader's merge of two different names in use is accepted. Every name that counted as the one then counts as the other, and no other name changes.
- If a list is written before a merge and arrives after it, its names follow the merge.
- Undoing a merge frees that name, along with any that had been merged into it, and no others. If only a new list comes between a merge and its undo, every name then counts as it did before.
- A renamed species keeps all its names, no other species on a list is joined to it, and no other species' merge is undone, even if that species is on no list.

**Proved of shared outings** (src/sharing.stet, src/survey.stet):
- Every list is counted in exactly one outing, which has its habitat and day.
- A new list joins the outing that its sender chose. If that has since split, it goes with the earliest sent of those lists that's still on that habitat and day. If none is left, the reply says so.
- Only a list's author or a leader can move it or make it separate, and only a leader can combine two outings. Their request is accepted just when each outing still has the lists that it names. To move or combine, the two outings also have to be different ones with the same habitat and day.
- A move puts that list in the chosen outing, and a combining puts all of one outing's lists in the other. Nothing else changes, and a refusal changes nothing.
- A correction that keeps the habitat and day leaves the list in its outing.

**Proved of the figures that the server gives the Park screen and a habitat's screen** (src/progress.stet, src/survey.stet, src/tally.stet, src/suggestion.stet):
- A habitat's figures come from all of its outings, each once, and no others. They go by day, and within a day by their earliest sent list.
- A species counts once for each outing that has any of its names on any of its lists. The numbers found, seen once and seen twice count just those species, and the habitat's screen lists the same ones.
- Each point of a curve is the number found by then, so it never falls, and ends at the number found.
- Every habitat is shown once, and an open one is suggested whenever there is one. Those with fewer than two outings come first, and otherwise the one with the most unseen. Ties go to the fewest outings, and then to the habitat that was listed first.
- The estimate that the page works out from those counts is Chao2 to the nearest tenth, and the total is never below the number found (share/chao2.stet).

**Proved of field notes** (src/access.stet, src/privacy.stet, src/records.stet):
- The server reads saved notes only for their author or a leader, and only to show, correct or delete their list, or for the spreadsheet.
- What a list's notes say makes no difference to the answer that another volunteer gets if they try to see, correct or delete that list. Nor does it change the entries for that volunteer's spreadsheet. That nothing else gives notes away is only tested, and whether timing does isn't checked.
- For its author or a leader, a list's entry for the spreadsheet is a name, a colon and all of its notes, with only spaces added. Each line break in it is followed by two spaces, so none of its later lines begins at the left edge. That spaces are added nowhere else is only tested. Blank notes give no entry. That the name is the sender's rests on looking up their account's name, which is only tested.
- The lists that are picked for a row are just those in its outing that have its species and give an entry, in the order of sending. Putting their entries in the right cell, and writing the file, are only tested. The file adds a ' before anything in the notes that could be read as a formula.

**Where the proofs stop.**
- Apart from the formula, they don't cover the page. So turning typed or pasted text into names is only tested, as is sending what the screen showed.
- Which names are valid, and which spellings are the same name, are only tested.
- They're about requests that finish. That none crashes is only tested, and one can still run out of memory or time, as several screens do if someone sends a few hundred thousand made-up names.
- They trust Stet's store, that its ids sort in the order they were made, and that sign-in finds the right person.

**Checked as it runs:** each rule in src/state.stet is also checked on every change. Two of them aren't proved: that only a leader sets another person's name, and that no open invitation's recorded sender has been demoted or disabled. When the server starts, it checks that any rows which another release saved agree with each other (`State.invariants`).

**Only tested:**
- That a fair correction, deletion or rename is accepted, and that one from an out-of-date screen is refused.
- That a list ends up in an outing of its own when it's sent as separate, made separate, or given another habitat or day.
- That the form makes a sender choose an outing, asks afresh and keeps the choice, and that a correction warns before a list leaves its outing.
- Who is named on an outing or credited with a species, in what order, and which species are new.
- That removing a leader ends their open invitations and no others, and that those links then fail.
- That Enter in the empty field adds nothing and sends nothing, that a typed or pasted name loses just its marker, count and quotes, that a clash names what the other person changed, that a respelling is no clash, and which page an undo leads to.
- That only a leader can tell a member's email address, and that a visitor sees nothing.
- That notes change none of the spreadsheet's rows or other cells, and aren't read as formulas, and that the words beside its button say whose notes it has.
- The Species, Outings and Tidy names screens, the newest finds, the order of the habitats, the rest of the spreadsheet, and accounts.

The tests include old screens, leaders merging at once, lost replies and crashes. src/routes.tests compares the server with a plain model over generated runs of lists, joins, moves, combinings, merges, undos, renames and clearings, and src/people.tests does so for invitations. src/access.tests tries every route for leaks, panics and broken rules, though its search never gets a move or a combining to save. test/large_survey.py checks the built server against a separate calculation on 2,000 outings, of which 500 have two lists. Each screen counts afresh from all the lists, which at that size takes about a tenth of a second. test/many_names.py checks that no screen slows down much faster than the names grow, and opens the queue with 100,000 of them. test/many_lists.py clears an account of 5,000 lists, test/large_outing.py combines two outings of 2,000 lists each, and test/many_notes.py downloads a spreadsheet with 400 MB of notes. A spreadsheet that has notes is sent a row at a time, and isn't compressed.

## Reading the code
Begin with src/rows.stet and src/state.stet, for what's saved and its rules. An outing isn't a row, but the lists that have one habitat, day and party (src/sharing.stet). A list keeps the names that were written, and a merge changes only the table of names (src/naming.stet). src/survey.stet groups the lists and applies the merges as they're read, and every figure starts from there. The screens are in site/src/, and share/ has what both sides use. src/old_screens.stet, src/privacy.stet and src/proofs/ only hold proofs, and never run.

The page uses Stet's look, data table, combobox, dialogs, menus, toasts, tooltips, avatars and icons. The curves are drawn by hand, since there's no part for charts. Tabs are left out, so that a habitat's lists of species can be read together. The queue of names, the habitats, the people, an outing's lists and a day's other outings are lists of things to act on, with no columns to sort, so they aren't data tables.

## Putting it online
For a hosting service, run `stet release --verify --target x86_64-linux-gnu` and then `stet deploy docker`, which adds a Dockerfile and out/backup. Ship everything in out/, and give it these settings. `stet doc DEPLOY BACKUPS` has the rest.
- HOST=0.0.0.0 serves other machines, and PORT is 8080 by default. HOSTS lists the names that people call it by, separated by commas, such as notes.example.com or a router's nas.lan or nas.fritz.box. The server refuses any other, apart from an address or a local name such as localhost.
- STET_BEHIND_PROXY=https says that a proxy in front of it handles TLS. With no proxy, as on a local network, set it to `none`. Passwords and cookies then travel unencrypted.
- DATA is the folder that it saves in, which has to be on a disk that lasts. After the first start, set DATA_THERE=1, so that it won't start empty if that disk is missing. Back it up with `out/backup --from FOLDER --to NEW_FOLDER`, and never with cp.
- ADMIN_EMAIL and ADMIN_PASSWORD add a leader. Use an address that's yours, since its mail can reset the password. If no leader can sign in, a new address adds another.
- SMTP is the mail relay's HOST:PORT, and SMTP_LOGIN is user:password@HOST if it needs a login. MAIL_FROM is the sender's address, and SITE_URL is where a mail's links lead.
