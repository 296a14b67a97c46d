# Louder Costs More

A poll for improving an office. Everyone suggests ideas, and then gets the same credits to vote for or against them. One vote on an idea costs one credit, two cost four and three cost nine. At the close, the ideas are ranked by net votes, and a chart tells those that nobody cares about from those with strong feeling on both sides. A poll may have a budget and prices, and then the vote picks the ideas that fit. Managers record what they decide about each idea, for everyone to see. NOTES.md has the rules, and who may do what.

    ADMIN_EMAIL=you@example.com ADMIN_PASSWORD=a-long-password stet run --watch

Open http://127.0.0.1:8081, sign in with those, and invite your colleagues under People. Nobody can join uninvited. With no mail settings, each invitation's link is printed. That command and `stet test` need Node 22.15 or later.

## What's proved
**For every change that the server can make** (src/state.stet). Each of these is also checked as a change is saved.
- A saved ballot never costs more than its poll's allowance, at each idea's votes squared, and only has votes on that poll's ideas.
- Only I can save my ballot, and only between the opening and the deadline or an early close. It's only removed with its poll, and a deleted poll leaves no ideas or ballots.
- No idea is added beyond a poll's 40th, or given the title of another in that poll, whatever its case. Seeing through extra spaces and invisible characters is only tested, and look-alike letters aren't caught. Voting doesn't open with fewer than two.
- No new title, question or name has only spaces and invisible characters. That those are the ones ignored in comparing titles is only tested, on every character. Others that draw nothing, such as the blank Braille cell, aren't caught.
- Once voting opens, the question, the allowance, the budget, the ideas and their prices don't change.
- A new deadline is ahead, by at most 366 days. Once it has passed, the poll can only close. A poll only closes after voting has opened, and is then never changed or deleted.
- While a poll has one or two ballots, blank or not, it isn't closed before its deadline, and its deadline isn't made earlier.
- A closed poll has one total for each of its ideas. That counts each of the poll's ballots once and no others, for both the votes and the people on each side (src/recount.stet).
- Only a manager starts, changes or deletes a poll, apart from its closing once the deadline has come. Only a manager sets someone else's name.
- Only its author or a manager changes an idea, and nobody adds one in someone else's name. One that a manager rewords keeps its author's name.
- A change to an idea's title or description records who made it as the editor, or no editor if its author did. A save that changes neither leaves the idea as it was, apart from its price. Edits from before editors were recorded aren't known.
- Only a manager sets a price, and only in a poll with a budget. An idea that an employee rewords has no price, and nor has any whose poll's budget is removed. With a budget, voting doesn't open unless every idea has a price within it.
- Only a manager records a decision, and only on an idea in a closed poll. It's saved with who made it and when, differs from the idea's last, and is never altered or removed.
- The amounts of a poll's latest decisions, one for each idea, never add up to more than its budget.

**Voting and suggesting**
- While voting is open, every ballot that's within the allowance and on that poll's ideas is accepted, unless I've saved another since my screen last heard. My ballot then has just the votes that I sent, which is what I get back, and no other ballot, poll or idea has changed.
- While ideas are collected, one with a new title that isn't blank is accepted and saved if there's room.
- While ideas are collected, each that's listed has its author's saved name, and any editor's. After that, the list has neither.
- Each idea that's sent for the ballot has its own saved words and price. That none is left out, and that the screen is sent the right allowance, budget and deadline, is only tested.
- The sums behind the ballot on the screen are right (site/src/spending.stet): the credits left, and those spent for and against. A vote is on offer just when the ballot would stay within the allowance. Taking it moves that idea alone, by one vote, at the price that was offered. Drawing those figures, and tying the buttons to them, is only tested.

**Results**
- The results query gives totals for a closed poll, and for no other, whoever asks. They're the ones that were saved at the close, each once and beside its own idea.
- They're in order of net votes. Ties share a rank, as in 1, 2, 2, 4, and keep the order of the poll's ideas.
- An idea with no votes, or fewer than half as many as the average idea, is "A few care a lot" if one side's average votes, squared, are at least a quarter of the poll's allowance, and otherwise "Nobody cares". Any other is "Divisive" just when neither side has over twice the other's votes, and otherwise "Wanted" or "Unwanted", as its larger side says.
- The chart's layout puts each idea in exactly one dot, and no two dots touch, at any width (site/src/chart_layout.stet). That only close ideas share a dot, its color, and the drawing itself are only tested.
- The turnout that's sent for a poll's screen, or for the list of polls, is the number of its saved ballots, whoever asks.

**Still to vote** (share/turnout.stet)
- The number is never below zero. Given the right counts of accounts and ballots, it's just the people who aren't disabled and have no ballot, unless someone who voted is disabled. Then it's too low by at most one for each of them. Counting the accounts, and showing everyone the same live number, are only tested.
- The compiler checks that the server never calls the function that works it out. The proofs above of who closes a poll, which ballots are accepted and what the totals are hold whatever it is.

**Picks and decisions** (src/picks.stet, src/decisions.stet)
- Only a closed poll with a budget has picks. They go by its saved nets and prices, and never add up to more than its budget. The results have each idea's own price and pick, and the picks' total.
- An idea is "Not backed" just when its net isn't above zero. Any other is "Picked" just when its price fits what the earlier picks left, and one that "Doesn't fit" costs more than all the picks leave.
- The picking considers each idea that it's given once: the highest net first, then the cheaper, then in the order given. That it's given all the poll's ideas, in the order that they were suggested, is only tested.
- A manager's changed decision on a closed poll's idea is accepted just when they've seen the idea's latest, it has an amount if and only if it needs one, it keeps within the budget, and it has any note that it needs. It's then the idea's latest.
- Recording a decision changes no poll, idea or ballot, and so nothing that the prices, totals, ranks or picks come from.
- The money that's sent as committed is the sum of the latest amounts, and what's left is the rest of the budget. Listing the decisions, with their names and times, is only tested.

**Secrecy** (src/secrecy.stet)
- No reply or refusal from the six queries about polls changes if someone else's saved ballot says something different, or if a different person cast it. That holds even for an admin. The totals of a closed poll are public, and these proofs hold them fixed.
- They don't cover the mutations, the queries about accounts, or a query that's added later and isn't listed there. Those are only tested, by playing a scene twice and comparing every route's replies (src/access.tests).
- The compiler checks that a ballot is only opened for its owner, by the close, or by the rules above, and that the close is only reached through a manager's early close or the deadline's job.

The proofs take Stet's store, its sign-in and its way of ignoring case on trust. They say nothing of a call that panics, or that the store can't save. Of the rows that another release saved, only the ballots, the closed polls' totals and the money committed are checked, when the server starts.

## What's only tested
All that the page draws, including the ranking, the chart, the decisions and the spreadsheet. The ballot's screen is compared with a plain list over generated presses. The spreadsheet is read back by a CSV reader, with titles and notes that have commas, quotes, line breaks and formulas, but no test opens it in a spreadsheet program.

So is closing on time, accepting a manager's other valid requests and an author's edits, that a manager's rewording or a changed budget keeps a price, which ideas a refusal to open names, accounts and invitations, that People shows an employee every account but no address, role or sign of who voted, that disabling someone doesn't show whether they voted, that no other route gives away an idea's author or editor once voting opens, opening the data of an earlier release, and what happens with a screen that's out of date, a race, a lost reply or a crash.

## What it can't prevent
- Ballots are secret from the app's users, but not from whoever can read the server's data folder or its backups, and its log shows which accounts voted.
- The results can show how someone voted, though nobody can hurry those of one or two ballots:
  - A poll shows its full results at its deadline, however few have voted. A manager can set a near one before the first ballot, or disable employees who have yet to vote.
  - Three ballots are enough to close early. Anyone who knows all but one of them can work out the last, as can a manager who adds blank ballots from their own account and a second one.
  - At any turnout, "8 from 1 person" is one person's votes.
- A manager can invite their own second address and vote twice, since the app can't tell that two addresses are one person. Everyone can see each account's name under People, so a colleague may notice, but the manager chooses that name. The list doesn't say who invited it or whether it voted, and its ballot still counts if it's disabled.
- The turnout is live, so someone who sees it rise as a colleague saves can tell that they voted. And once there are as many ballots as accounts, anyone can tell that everyone has.
- "0 still to vote" may not mean everyone, if someone who voted has been disabled. An exact number would show whether they had voted. NOTES.md has more.
- A decision's note can't be taken back, even if it says something private. A decision also shows that whoever made it was a manager or an admin, which People doesn't tell an employee.
- The app only knows the money that managers enter. Moving an idea from "Done" to "Declined" frees its amount, even if that was spent.
- Any admin can demote or disable the others.

## Reading the code
Start with share/credits.stet, and then src/rows.stet, src/state.stet and src/access.stet. The other files in src/ export what the screens in site/src/ call. The .tests files open the page for several people at once, with the helpers in src/office.tests.

The page uses Stet's look, data table, dialogs, menus, toasts, tooltips and icons. The chart is drawn by hand, since there's no part for one. The decisions are cards and not a data table, since each has a note and a history that folds. Two parts that might fit were left: tabs, since the chart and the ranking are read and printed together, and MultiSelect, since a pasted invitation is a whole line with a name and an address, and not a chip.

## Putting it online
Stet's pages are experimental. Run `stet accept` whenever the saved types change. Once the data has an editor, a budget or a decision, a release from before those were recorded won't start on it, so take a backup before you upgrade.

For a hosting service, run `stet release --verify --target x86_64-linux-gnu` and then `stet deploy docker`, which adds a Dockerfile and out/backup. Ship everything in out/, and give it these settings. `stet doc DEPLOY BACKUPS` has the rest.
- HOST=0.0.0.0 serves other machines, and PORT is 8080 by default. HOSTS lists the names that people call it by, separated by commas, such as notes.example.com or a router's nas.lan or nas.fritz.box. The server refuses any other, apart from an address or a local name such as localhost.
- STET_BEHIND_PROXY=https says that a proxy in front of it handles TLS. With no proxy, as on a local network, set it to `none`. Passwords and cookies then travel unencrypted.
- DATA is the folder that it saves in, which has to be on a disk that lasts. After the first start, set DATA_THERE=1, so that it won't start empty if that disk is missing. Back it up with `out/backup --from FOLDER --to NEW_FOLDER`, and never with cp.
- ADMIN_EMAIL and ADMIN_PASSWORD add an admin. Use an address that's yours, since its mail can reset the password. If no admin can sign in, a new address adds another.
- SMTP is the mail relay's HOST:PORT, and SMTP_LOGIN is user:password@HOST if it needs a login. MAIL_FROM is the sender's address, and SITE_URL is where a mail's links lead.
