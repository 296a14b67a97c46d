# Louder Costs More

A poll for improving an office. Everyone suggests ideas, and then gets the same credits to vote for or against them. One vote on an idea costs one credit, two cost four and three cost nine. At the close, the ideas are ranked by net votes, and a chart tells those that nobody cares about from those with strong feeling on both sides. NOTES.md has the rules, and who may do what.

    ADMIN_EMAIL=you@example.com ADMIN_PASSWORD=a-long-password stet run --watch

Open http://127.0.0.1:8081, sign in with those, and invite your colleagues under People. Nobody can join uninvited. With no mail settings, each invitation's link is printed. That command and `stet test` need Node 22.15 or later.

## What's proved
For every change that the server can make (src/state.stet):
- A saved ballot never costs more than its poll's allowance, at each idea's votes squared, and only has votes on that poll's ideas.
- Only I can save my ballot, and only between the opening and the deadline or an early close. It's only removed with its poll.
- Once voting opens, the question, the allowance and the ideas don't change. A closed poll is never changed or deleted.
- Only a manager starts, changes or deletes a poll, apart from its closing once the deadline has come.
- Only its author or a manager changes an idea, and nobody suggests one in someone else's name.

For particular functions:
- After a save, my ballot has just the votes that I sent, and nobody else's has changed. The test of its cost passes every ballot that's within the allowance. That the rest of the save accepts it is only tested.
- The results query gives totals for a closed poll, and for no other, whoever asks.
- Changing what someone else's saved ballot says changes no reply from the five queries about polls, even to an admin (src/secrecy.stet). The compiler also checks that a ballot is only opened for its owner, by the close, or by the rules above.
- An idea's votes for and against are the sums of those on the ballots that the count is given. Gathering the ballots, and counting the people on each side, is only tested.
- The ranking has each idea that it's given once, in order of net votes, and ties share a rank.
- An idea with no votes is always "Nobody cares", and an even split that isn't below the quiet limit is always "Divisive". Where the lines between the four feelings fall is only tested.

The proofs take Stet's store and sign-in on trust.

## What's only tested
Everything on the page, including the credits left, the ranking, the chart and the spreadsheet. So is closing on time, accounts and invitations, and what happens with a screen that's out of date, a race, a lost reply or a crash.

Ballots are secret from the app's users, but not from whoever can read the server's data folder or its backups. With very few voters, the published totals can show how someone voted. Any admin can demote or disable the others.

## Reading the code
Start with share/credits.stet, and then src/rows.stet, src/state.stet and src/access.stet. The other files in src/ export what the screens in site/src/ call. The .tests files open the page for several people at once, with the helpers in src/office.tests.

The page uses Stet's look, data table, dialogs, menus, toasts, tooltips and icons. The chart is drawn by hand, since there's no part for one. Two parts that might fit were left: tabs, since the chart and the ranking are read and printed together, and MultiSelect, since a pasted invitation is a whole line with a name and an address, and not a chip.

## Putting it online
Stet's pages are experimental. Run `stet accept` whenever the saved types change.

For a hosting service, run `stet release --verify --target x86_64-linux-gnu` and then `stet deploy docker`, which adds a Dockerfile and out/backup. Ship everything in out/, and give it these settings. `stet doc DEPLOY BACKUPS` has the rest.
- HOST=0.0.0.0 serves other machines, and PORT is 8080 by default. HOSTS lists the names that people call it by, separated by commas, such as notes.example.com or a router's nas.lan or nas.fritz.box. The server refuses any other, apart from an address or a local name such as localhost.
- STET_BEHIND_PROXY=https says that a proxy in front of it handles TLS. With no proxy, as on a local network, set it to `none`. Passwords and cookies then travel unencrypted.
- DATA is the folder that it saves in, which has to be on a disk that lasts. After the first start, set DATA_THERE=1, so that it won't start empty if that disk is missing. Back it up with `out/backup --from FOLDER --to NEW_FOLDER`, and never with cp.
- ADMIN_EMAIL and ADMIN_PASSWORD add an admin. Use an address that's yours, since its mail can reset the password. If no admin can sign in, a new address adds another.
- SMTP is the mail relay's HOST:PORT, and SMTP_LOGIN is user:password@HOST if it needs a login. MAIL_FROM is the sender's address, and SITE_URL is where a mail's links lead.
