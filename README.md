# Louder Costs More

A poll for improving an office. Everyone suggests ideas, and then gets the same credits to vote for or against them. One vote on an idea costs one credit, two cost four and three cost nine. At the close, the ideas are ranked by net votes, and a chart tells those that nobody cares about from those with strong feeling on both sides. A poll may have a budget and prices, and then the vote picks the ideas that fit. Managers record what they decide about each idea, for everyone to see. NOTES.md has the rules, and who may do what.

    ADMIN_EMAIL=you@example.com ADMIN_PASSWORD=a-long-password stet run --watch

Open http://127.0.0.1:8081, sign in with those, and invite your colleagues under People. Nobody can join uninvited. With no mail settings, each invitation's link is printed. That command and `stet test` need Node 22.15 or later.

An invitation's address has to be ASCII, so `josé@example.com` can't be invited. For an accented domain such as `jo@müller.example`, use "Invite someone", where the browser respells it as `jo@xn--mller-kva.example`, as it does at sign-in. A pasted list needs that spelling. An earlier release may have saved an account at an address outside ASCII. Its owner can't sign in by the form, so disable it or withdraw its invitation under People, and then invite them afresh.

## What's proved
"A manager" includes an admin. Several rules speak of blank text, or of two titles being the same. Those rules are proved, but telling what's blank or the same is only tested, apart from ignoring case. "What it can't prevent" lists the titles that get past.

**For every change that the server can make** (src/rules.stet). Each of these is also checked as a change is saved.
- A saved ballot never costs more than its poll's allowance, at each idea's votes squared, and only has votes on that poll's ideas.
- Only I can save my ballot, and only between the opening and the deadline or an early close. It's only removed with its poll, and a deleted poll leaves no ideas or ballots.
- No idea is added beyond a poll's 40th, and voting doesn't open with fewer than two.
- No idea is given the same title as another in its poll, and no new title, question or name is blank.
- No idea is given a new title that has a direction control. That those are just the nine characters in NOTES.md is only tested.
- Once voting opens, the question, the allowance, the budget, the ideas and their prices don't change.
- A new deadline is ahead, by at most 366 days. Once it has passed, the poll can only close. A poll only closes after voting has opened, and is then never changed or deleted.
- While a poll has one or two ballots, blank or not, it isn't closed before its deadline, and its deadline isn't made earlier.
- A closed poll has one total for each of its ideas. That counts each of the poll's ballots once and no others, for both the votes and the people on each side (src/recount.stet).
- Only a manager starts, changes or deletes a poll, apart from its closing once the deadline has come. Only a manager sets someone else's name.
- Only its author or a manager changes an idea, and nobody adds one in someone else's name. That an idea keeps its author when a manager rewords it is only tested.
- A reworded idea names whoever last changed its title or description: as its editor, unless they're its author. A save that changes neither leaves the idea as it was, apart from its price. Edits from before editors were recorded aren't known.
- Only a manager sets a price, and only in a poll with a budget. An idea that an employee rewords has no price, and nor has any whose poll's budget is removed. With a budget, voting doesn't open unless every idea has a price within it.
- Only a manager records a decision, and only on an idea in a closed poll. It's saved with who made it and when, differs from the idea's last, and is never altered or removed.
- The amounts of a poll's latest decisions, one for each idea, never add up to more than its budget.

**Voting and suggesting**
- While voting is open, every ballot that's within the allowance and on that poll's ideas is accepted, unless I've saved another since my screen last heard. My ballot then has just the votes that I sent, which is what I get back, and no other ballot, poll or idea has changed.
- While ideas are collected, a suggestion is accepted and saved if there's room, and its title is new, isn't blank and has no direction control.
- While ideas are collected, each is listed with its author's name, and any editor's. After that, the list has neither.
- Each idea that's sent for the ballot has its own saved words and price. That none is left out, and that the screen is sent the right allowance, budget and deadline, is only tested.
- The sums behind the ballot on the screen are right (site/src/spending.stet): the credits left, and those spent for and against. A vote is on offer just when the ballot would stay within the allowance. Taking it moves that idea alone, by one vote, at the price that was offered. Drawing those figures, and tying the buttons to them, is only tested.

**Results**
- The results query gives totals for a closed poll, and for no other, whoever asks. They're the ones that were saved at the close, each once and beside its own idea.
- They're in order of net votes. Ties share a rank, as in 1, 2, 2, 4, and keep the order of the poll's ideas.
- An idea has few votes if it has none, or fewer than half as many as the average idea. It's then "A few care a lot" if one side's average votes, squared, are at least a quarter of the allowance, and otherwise "Nobody cares".
- An idea with more votes is "Divisive" just when neither side has over twice the other's votes, and otherwise "Wanted" or "Unwanted", as its larger side says.
- The chart's layout puts each idea in exactly one dot, and no two dots touch, at any width (site/src/chart_layout.stet). That only close ideas share a dot, its color, and the drawing itself are only tested.
- The number of ballots that's sent for a poll's screen, or for the list of polls, is how many are saved, whoever asks.

**Still to vote** (share/turnout.stet)
- The number is never below zero.
- It's how many people have no ballot and aren't disabled, but it can be one too low for each person who voted and is now disabled. Only the subtraction is proved. Counting the accounts, and showing everyone the same live number, are only tested.
- The server never goes by it in accepting a ballot or counting the votes. Only the page works it out, and the compiler checks that the server never calls that code.

**Picks and decisions** (src/picks.stet, src/decisions.stet)
- Only a closed poll with a budget has picks. They go by its saved nets and prices, and never add up to more than its budget. The results have each idea's own price and pick, and the picks' total.
- An idea is "Not backed" just when its net isn't above zero. Any other is "Picked" just when its price fits what the earlier picks left, and one that "Doesn't fit" costs more than all the picks leave.
- The picking takes the highest net first, and the cheaper among equal nets. That it starts from all the poll's ideas, and settles any remaining tie by which was suggested first, is only tested.
- After the close, a manager's new decision is refused if they haven't seen the last one, its amount is missing or doesn't apply, it goes over the budget, or it lacks a note that it needs. Any other is accepted, and becomes the idea's latest.
- Recording a decision changes no poll, idea or ballot, and so nothing that the prices, totals, ranks or picks come from.
- The money that's sent as committed is the sum of the latest amounts, and what's left is the rest of the budget. Listing the decisions, with their names and times, is only tested.

**Invitations** (src/main.stet)
- Nobody is invited at an address that has a character outside ASCII. That other addresses are accepted, and that their owners get a link and can sign in, is only tested.

**Secrecy** (src/secrecy.stet)
- Apart from a closed poll's totals and the number of ballots, reading about a poll tells me nothing of what anyone else's ballot says, or of who has voted. That holds even for an admin, and for every reply or refusal of the six queries about polls.
- The replies to changes, the queries about accounts, and any query that's added later and isn't listed in that file are only tested, by playing a scene twice and comparing every route's replies (src/access.tests).
- The compiler checks that a ballot is only opened for its owner, by the close, or by the rules above, and that the close is only reached through a manager's early close or the deadline's job.

The proofs take Stet's store, its sign-in and its way of ignoring case on trust. They say nothing of a call that panics, or that the store can't save. Of the rows that another release saved, only the ballots, the closed polls' totals and the money committed are checked, when the server starts.

## What's only tested
All that the page draws, including the ranking, the chart, the decisions and the spreadsheet. The ballot's screen is compared with a plain list over generated presses. The spreadsheet is read back by a CSV reader, with titles and notes that have commas, quotes, line breaks and formulas, but no test opens it in a spreadsheet program.

So are these:
- Closing on time, and accepting an author's edits and a manager's other valid requests.
- That a manager's rewording or a changed budget keeps a price, and which ideas a refusal to open names.
- That my votes are hidden whenever I arrive at the results, over generated runs of reloads, links, Back and Forward. test/back_cache.mjs tries a page that Chromium has frozen for Back.
- That typed text doesn't reorder the app's own words and numbers. src/direction.tests checks each screen's text against Unicode's rules for isolates, and doesn't measure what's drawn.
- Reading a pasted list, and that each of its lines invites one person or stays with a reason, over generated rows and lists.
- The rest of accounts and invitations. People shows an employee every account, but no address, role or sign of who voted, and disabling someone doesn't show whether they voted.
- That no other route gives away an idea's author or editor once voting opens.
- Opening the data of an earlier release, and what happens with a screen that's out of date, a race, a lost reply or a crash.

## What it can't prevent
- Ballots are secret from the app's users, but not from whoever can read the server's data folder or its backups, and its log shows which accounts voted.
- The results can show how someone voted, though nobody can hurry those of one or two ballots:
  - A poll shows its full results at its deadline, however few have voted. A manager can set a near one before the first ballot, or disable employees who have yet to vote.
  - Three ballots are enough to close early. Anyone who knows all but one of them can work out the last, as can a manager who adds blank ballots from their own account and a second one.
  - At any turnout, "8 from 1 person" is one person's votes.
- A manager can invite their own second address and vote twice, since the app can't tell that two addresses are one person. Everyone can see each account's name under People, so a colleague may notice, but the manager chooses that name. The list doesn't say who invited it or whether it voted, and its ballot still counts if it's disabled.
- The app can't know which part of a pasted line is the name. It takes the one piece of text beside the address, and whatever is in that piece is shown to everyone, as in `Eve Lee 52000, eve@example.com`.
- The turnout is live, so someone who sees it rise as a colleague saves can tell that they voted. And once there are as many ballots as accounts, anyone can tell that everyone has.
- "0 still to vote" may not mean everyone, if someone who voted has been disabled. An exact number would show whether they had voted.
- Two titles can still read the same, by look-alike letters, Turkish capitals ("IŞIK" and "Işık") or a right-to-left mark that reorders their numbers or punctuation. Those that an earlier release saved stay as they are. A title can also look blank, as the blank Braille cell does.
- Typed text can imitate the app's words, as the name "Ann, edited by Mo" does. And when a notice quotes back my own unsaved text, a direction control in that can move the closing quotation mark.
- A decision's note can't be taken back, even if it says something private. A decision also shows that whoever made it was a manager or an admin, which People doesn't tell an employee.
- The app only knows the money that managers enter. Moving an idea from "Done" to "Declined" frees its amount, even if that was spent.
- Any admin can demote or disable the others.

## Reading the code
Start with share/credits.stet, and then src/rows.stet, src/state.stet, src/rules.stet and src/access.stet. The other files in src/ export what the screens in site/src/ call. The .tests files open the page for several people at once, with the helpers in src/office.tests.

The page uses Stet's look, data table, dialogs, menus, toasts, tooltips and icons. The chart is drawn by hand, since there's no part for one. The decisions are cards and not a data table, since each has a note and a history that folds. Two parts that might fit were left: tabs, since the chart and the ranking are read and printed together, and MultiSelect, since a pasted invitation is a whole line with a name and an address, and not a chip.

## Putting it online
Stet's pages are experimental. Run `stet accept` whenever the saved types change. Once the data has an editor, a budget or a decision, a release from before those were recorded won't start on it, so take a backup before you upgrade.

For a hosting service, run `stet release --verify --target x86_64-linux-gnu` and then `stet deploy docker`, which adds a Dockerfile and out/backup. Ship everything in out/, and give it these settings. `stet doc DEPLOY BACKUPS` has the rest.
- HOST=0.0.0.0 serves other machines, and PORT is 8080 by default. HOSTS lists the names that people call it by, separated by commas, such as notes.example.com or a router's nas.lan or nas.fritz.box. The server refuses any other, apart from an address or a local name such as localhost.
- STET_BEHIND_PROXY=https says that a proxy in front of it handles TLS. With no proxy, as on a local network, set it to `none`. Passwords and cookies then travel unencrypted.
- DATA is the folder that it saves in, which has to be on a disk that lasts. After the first start, set DATA_THERE=1, so that it won't start empty if that disk is missing. Back it up with `out/backup --from FOLDER --to NEW_FOLDER`, and never with cp.
- ADMIN_EMAIL and ADMIN_PASSWORD add an admin. Use an ASCII address that's yours, since its mail can reset the password. If no admin can sign in, a new address adds another.
- SMTP is the mail relay's HOST:PORT, and SMTP_LOGIN is user:password@HOST if it needs a login. MAIL_FROM is the sender's address, and SITE_URL is where a mail's links lead.
