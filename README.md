# Louder Costs More

This is a poll for improving an office. Everyone suggests ideas, and then gets the same credits to vote for or against them. One vote on an idea costs one credit, two cost four and three cost nine, so people only shout about what matters to them. At the close, the ideas are ranked by net votes, which are those for, less those against. A chart tells the ideas that nobody cares about from those with strong feeling on both sides.

A poll may also have a budget, and then the vote picks the ideas that fit it. Afterwards, managers record what they decide about each idea, for everyone to see. NOTES.md has the detailed rules, and says who may do what.

## Running a poll
A poll collects ideas, then takes votes, and then is closed. In this example you run one for yourself, Ann and Bo. To play all three parts in one browser, sign out and take turns.

1. **Start the server** from this folder. You need Stet, and Node 22.15 or later.

       ADMIN_EMAIL=you@example.com ADMIN_PASSWORD=a-long-password stet run --watch

   Open http://127.0.0.1:8081, and sign in with that address and password. You're the admin, who can do all that a manager can, and you get a vote too.
2. **Invite people,** since nobody can join uninvited. Under People, choose "Invite a list", paste these lines, and press "Invite them".

       Ann, ann@example.com
       Bo, bo@example.com

   With no mail settings, the server prints each invitation in its terminal. Ann and Bo each open their link, which has `/reset#` in it, choose a password, and sign in.
3. **Collect ideas.** Under Polls, choose "New poll". Ask "What next?", give each person 25 credits, and press "Start collecting ideas". Anyone can now suggest one, so add "Quiet room", "Dog day" and "Plants".
4. **Open voting.** Press "Open voting", keep the deadline of a week from today, and press "Open it". The app sends no mail when a poll opens or closes, so tell your colleagues yourself.
5. **Vote.** Each person chooses "Cast your votes" under Polls, presses a thumb up or down once for each vote, and then presses "Save ballot". Votes only count once they're saved, and unspent credits are lost.

   | | Quiet room | Dog day | Plants | Credits spent |
   |-|-|-|-|-|
   | You | 3 for | 4 for | | 9 + 16 = 25 |
   | Ann | 2 for | 4 against | 1 for | 4 + 16 + 1 = 21 |
   | Bo | 4 for | | | 16 |

6. **Close the poll.** It now says "3 ballots" and "0 still to vote". It would close by itself at its deadline, but you can choose "Manage", "Close now" and "Close voting".

Everyone then sees the heading "“Quiet room” comes first, at +9", the chart, and this ranking.

| Idea | Net votes | Against | For | Feeling |
|-|-|-|-|-|
| 1 Quiet room | +9 | 0 | 9 from 3 people | Wanted |
| 2 Plants | +1 | 0 | 1 from 1 person | Nobody cares |
| 3 Dog day | 0 | 4 from 1 person | 4 from 1 person | Divisive |

Plants and Dog day have nearly the same net, but one drew a shrug and the other a fight. From here, anyone can download the results as a spreadsheet, and a manager can press "Decide" to record what becomes of an idea.

## What's proved and what's only tested
A proof covers every input, and a test only those that it tries. `stet prove --thorough` checks the proofs, and `stet test --thorough --scripts` runs the tests, which include the example above.

### The brief's rules
- **Votes cost their number squared, whichever way they point, and no saved ballot exceeds its allowance.** That's proved, and so is that a valid ballot is accepted while voting is open, unless you've saved another since your screen last heard. The sums behind the ballot's screen are proved too. Drawing them, and sending that screen the right allowance and every idea, are only tested.
- **Saving a ballot replaces the whole of your earlier one.** It's proved that your ballot then has just the votes that you sent, and that nobody else's has changed.
- **Nobody sees totals before the close, not even an admin.** It's proved that the six queries about polls give away nothing of anyone else's ballot, or of who has voted, apart from the number of ballots and a closed poll's totals. The replies to changes and the queries about accounts are only tested, by playing a scene twice with different secrets and comparing the replies.
- **Ideas are ranked by net votes.** It's proved that the totals count each ballot once, and that the results are sent in order of net votes, with ties sharing a rank.
- **The chart separates indifference from strong feeling.** It's proved that each idea's feeling follows the rule in NOTES.md, that each idea is in exactly one dot, and that no dots touch. Where the dots go, and the drawing itself, are only tested.

### What else is proved
The rules in src/rules.stet are proved for every change that the server can make, and are also checked as each is saved. They come to this:
- Only a manager runs a poll, apart from its closing at the deadline. Its terms, ideas and prices are fixed once voting opens, and it's final once it closes. Nobody can hurry the results of one or two ballots.
- Only you can save your ballot, only while voting is open, and only on that poll's ideas.
- Only its author or a manager changes an idea, and it names whoever last reworded it. A poll has at most 40 ideas, and needs two before voting opens.
- No new title, question or name is blank, and no new title repeats another in its poll or has a direction control. Telling which text is blank, the same or a control is only tested, apart from ignoring case.
- Only a manager sets a price or records a decision. With a budget, voting doesn't open until every price is within it, and the committed money never exceeds it. No decision is ever altered or removed.

These are proved as well:
- A valid suggestion or decision is accepted, and a decision changes no poll, idea or ballot.
- The picks never exceed the budget, and each follows the rule in NOTES.md. That they start from all of the poll's ideas, and settle a last tie by which was suggested first, is only tested.
- The list of ideas names no author or editor once voting opens. That no other route does is only tested.
- The number of ballots that's sent is how many are saved. The number still to vote is never below zero, and the server never goes by it. Counting the accounts for it is only tested.
- Nobody is invited at an address outside ASCII.

The proofs take Stet's store, its sign-in and its way of ignoring case on trust. They say nothing of a call that panics, or that the store can't save. Of the rows that another release saved, only the ballots, the closed polls' totals and the committed money are checked, when the server starts.

### What else is only tested
- All that the page draws is only tested. That includes hiding your votes whenever you arrive at the results, and keeping typed text from reordering the app's words, which is checked against Unicode's rules and not by measuring what's drawn. The spreadsheet is read back by a CSV reader, but never opened in a spreadsheet program.
- So are accounts, invitations, mail and the reading of a pasted list.
- So are closing on time, accepting an author's edits and a manager's other valid requests, and keeping an idea's author and price when a manager rewords it.
- So are opening an earlier release's data, and what happens with a screen that's out of date, a race, a lost reply or a crash.

## Putting it online
Stet's pages are experimental. Run `stet accept` whenever the saved types change. Once the data has an editor, a budget or a decision, a release from before those were recorded won't start on it, so take a backup before you upgrade.

For a hosting service, run `stet release --verify --target x86_64-linux-gnu` and then `stet deploy docker`, which adds a Dockerfile and out/backup. Ship everything in out/, and give it these settings. `stet doc DEPLOY BACKUPS` has the rest.
- HOST=0.0.0.0 serves other machines, and PORT is 8080 by default. HOSTS lists the names that people call it by, separated by commas, such as notes.example.com or a router's nas.lan or nas.fritz.box. The server refuses any other, apart from an address or a local name such as localhost.
- STET_BEHIND_PROXY=https says that a proxy in front of it handles TLS. With no proxy, as on a local network, set it to `none`. Passwords and cookies then travel unencrypted.
- DATA is the folder that it saves in, which has to be on a disk that lasts. After the first start, set DATA_THERE=1, so that it won't start empty if that disk is missing. Back it up with `out/backup --from FOLDER --to NEW_FOLDER`, and never with cp.
- ADMIN_EMAIL and ADMIN_PASSWORD add an admin. Use an ASCII address that's yours, since its mail can reset the password. If no admin can sign in, a new address adds another.
- SMTP is the mail relay's HOST:PORT, and SMTP_LOGIN is user:password@HOST if it needs a login. MAIL_FROM is the sender's address, and SITE_URL is where a mail's links lead.

## Limits
### Secrecy
- Ballots are secret from the app's users, but not from whoever can read the server's data folder or its backups. Its log has the account id and the time of each signed-in change, so it shows which accounts voted.
- The results can show how someone voted, though nobody can hurry those of one or two ballots:
  - A poll shows its full results at its deadline, however few have voted. A manager can set a near one before the first ballot, or disable employees who have yet to vote.
  - Three ballots are enough to close early. Anyone who knows all but one of them can work out the last, as can a manager who adds blank ballots from their own account and a second one.
  - The results give the number of people on each side, so at any turnout, "8 from 1 person" is one person's votes.
- The turnout is live, so someone who sees it rise as a colleague saves can tell that they voted. And once there are as many ballots as accounts, anyone can tell that everyone has.
- "0 still to vote" may not mean everyone, if someone who voted has been disabled. An exact number would show whether they had voted.

### Accounts and invitations
- A manager can invite their own second address and vote twice, since the app can't tell that two addresses are one person. Everyone can see each account's name under People, so a colleague may notice, but the manager chooses that name. The list doesn't say who invited it or whether it voted, and its ballot still counts if it's disabled.
- Any admin can demote or disable the others.
- An address has to be ASCII, so `josé@example.com` can't be invited. For an accented domain such as `jo@müller.example`, use "Invite someone", where the browser respells it as `jo@xn--mller-kva.example`, as it does at sign-in. A pasted list needs that spelling.
- An earlier release may have saved an account at an address outside ASCII. Its owner can't sign in by the form, so disable it or withdraw its invitation under People, and then invite them afresh.
- A manager isn't told when an invitation's mail is refused. Only the server's log says so.
- A name can't be changed once its owner has accepted.
- The app can't know which part of a pasted line is the name. It takes the one piece of text beside the address, and whatever is in that piece is shown to everyone, as in `Eve Lee 52000, eve@example.com`.
- When the server refuses a pasted line, the page also warns, wrongly, that the text may not have been saved. In an outage, each line waits about 30 seconds.

### Typed text
- Two titles can still read the same, by look-alike letters, Turkish capitals ("IŞIK" and "Işık") or a right-to-left mark that reorders their numbers or punctuation. Those that an earlier release saved stay as they are. A title can also look blank, as the blank Braille cell does.
- Typed text can imitate the app's words, as the name "Ann, edited by Mo" does. And when a notice quotes back your own unsaved text, a direction control in that can move the closing quotation mark.

### Results and decisions
- A winner can be "Nobody cares", if other ideas drew far more votes. Mild support can also turn "A few care a lot" into that, since it lowers the average.
- The chart's axis loses its signs from about 10,000 votes on one idea, and a very low window leaves little room for the ballot.
- The decision form starts with the last note, even another manager's, so read it before you save.
- A decision's note can't be taken back, even if it says something private. A decision also shows that whoever made it was a manager or an admin, which People doesn't tell an employee.
- The app only knows the money that managers enter. Moving an idea from "Done" to "Declined" frees its amount, even if that was spent.

## Reading the code
Start with share/credits.stet, and then read rows.stet, state.stet, rules.stet and access.stet in src/. Most other files there export what the screens in site/src/ call. AGENTS.md says what to keep in mind as you change them.

The page uses Stet's look, data table, dialogs, menus, toasts, tooltips and icons. The chart is drawn by hand, since there's no part for one. The decisions are cards and not a data table, since each has a note and a history that folds. Two parts that might fit were left: tabs, since the chart and the ranking are read and printed together, and MultiSelect, since a pasted invitation is a whole line with a name and an address, and not a chip.
