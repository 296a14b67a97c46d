# Reviews

## 2027-01-08, at 6ed5ea6
Three bugs, none of them in what votes cost, the allowance, the count, the picks or the money.

### Bugs, worst first
**1. Someone whose pasted address has an accented letter can't sign in, and inviting them again gives them a second account.**
- Input: under People, "Invite a list", a manager pastes `Jo, jo@müller.example`. Jo opens the mailed link, sets a password, and signs in with that address in Chromium.
- Right answer: Jo gets in, and can vote. An address that can't be signed in with should be refused when it's invited. One address has one account, and so one allowance.
- What it did: it said "Invited 1 person." and "Your password has been set.", and then "Those details don't match an account." "Forgot your password?" sent no mail. Jo still counts as one who can vote.
- The manager then typed the same address into "Invite someone". That wasn't refused as taken, and People listed both `jo@müller.example` and `jo@xn--mller-kva.example`. Both invitations were mailed to the same address. Signed in by direct calls, each account saved 10 votes on one idea, in a poll with an allowance of 100.
- `Jo, josé@example.com` is also invited and sets a password, and then the sign-in form won't take the address at all.

**2. One invisible character in a title turns the announcement of the winner backwards, and gets an idea onto the ballot twice.**
- Input: a poll has "Dog day". An employee suggests U+202E (right-to-left override) followed by `yad goD`, which the form accepts. It wins with a net of 12.
- Right answer: the heading reads "“Dog day” comes first, at +12", whatever is in the title. And NOTES.md says that no invisible characters let two ideas have the same title.
- What it did: the heading read `“21+ ta ,tsrif semoc ”Dog day`, which can't be mended, since a closed poll is final. The ballot and the chart each had two ideas that read "Dog day", one "Wanted" and the other "Nobody cares".

**3. A pasted list that has one address twice reports two people, and loses the first.**
- Input: paste `Dan Fox, dan@example.com` and, on the next line, `Dana Fox, Dan@example.com`.
- Right answer: one person was invited, so it says 1, or leaves the second line as a problem. Otherwise nothing tells the manager that a colleague has no invitation.
- What it did: it closed with "Invited 2 people." There was one new account, "Dana Fox" at Dan's address, and two mails to it.

### For the owner to decide
README.md or NOTES.md names each of the first five. I tried them, and each could hurt someone.
1. **"0 still to vote" while someone has yet to.** Of five accounts, all but Cy voted. Disabling Ann took it from 1 to 0, and "Close now" gave no warning, so Cy could be shut out. The ticket's rule gives 1. This is the open question in NOTES.md.
2. **A manager can read one colleague's ballot.** Ann voted +7 and −5. Mo saved a blank ballot, and another from `mo+2@example.com` under the name "Max", and closed early. The nets were +7 and −5. That second account is also a second allowance. A poll that reaches its deadline with one ballot shows it too.
3. **Titles that look alike can split a vote.** "Dog day" with a Cyrillic o was accepted beside "Dog day", and so was a title of only the blank Braille cell.
4. **So can Turkish capitals.** "IŞIK" was accepted beside "Işık", though NOTES.md says "whatever their case". It's Stet's way of ignoring case, which the proofs take on trust.
5. **Spent money can be committed again.** With a budget of 1,000, one idea was "Done" at 1,000 and then "Declined", and a second was then "Done" at 1,000.
6. **In an outage, a pasted list waits about 30 seconds on each line.** Five lines took 147 seconds to fail. "Close" works after the first wait, but doesn't stop it. When the network came back, the other four were invited, and the page only said that the text may not have been saved.

### What I tried
All of it was on the built server, by direct calls and in Chromium. Apart from the above, it held.
- **Voting:** 1,600 random presses at allowances of 1, 2, 30 and 1,000, against a separate sum. A second device, a session that ends with unsaved votes, and a deadline that passes with them.
- **Results:** 25 random polls of 2 to 40 ideas with many ties, against a separate ranking and picking. In both charts, every idea was counted in a dot and no dots touched. The largest poll, from 320 to 1,280 pixels wide. The spreadsheet, with formulas, dates, Hebrew and Arabic.
- **Odd input:** amounts such as `1.000`, `7,5` and 20 digits, deadlines from the year 27 to 20277 and at both clock changes, 29 odd titles, 17 odd addresses, and a pasted list of 1,000 people (21 seconds).
- **Callers:** a visitor, a repeated save, 20 saves at once, two decisions for the last of a budget, and two admins demoting each other. Pricing, opening, closing, deleting and deciding from a screen that's out of date.
- **Restarts:** killed before a deadline and started after it, with the first admin disabled, and with an employee's address as ADMIN_EMAIL.

Not tried: another browser, a real mail relay or spreadsheet program, or hundreds of open tabs.

## 2027-01-08, second review, at 80ccbc1
This looked where the review above didn't. The code is the same, so its findings stand. There are four more bugs, and again none is in what votes cost, the allowance, the count, the picks or the money.

### Bugs, worst first
**1. The results can open with my secret ballot showing, though I haven't asked on that visit.**
- Input: on a closed poll, Ann turns on "Show my votes", and then goes to another site in that tab. Later (I waited 90 seconds) she follows a link to the poll, as from a meeting's agenda.
- Right answer: her votes are hidden, as they are if she comes back by the list of polls. NOTES.md says that they show "only while I ask, since they may be on a shared screen".
- What it did: the ranking had her whole ballot, "2 for", "1 for", "5 for" and "1 against", with no notice. The switch is below the chart, so she wouldn't see that it's on until the room saw her votes. Typing the poll's address after leaving the app, a reload, and Back from People did the same. Closing the tab or signing out did hide them.

**2. The invisible character U+FFFC gets an idea onto the ballot twice, and passes for a title or a reason.**
- Input: a poll has "Dog day". An employee suggests "Dog day" followed by U+FFFC, which stands for a picture in copied text. Or they suggest that character alone. Or a manager declines a picked idea, with it as the whole note.
- Right answer: all three are refused. NOTES.md says that "any invisible characters" don't make a title new, and that a title or a needed note has to have more than those.
- What it did: the forms took all three. Chromium draws nothing for it, so there were two cards that read "Dog day", one with no title, and a "Declined" with no reason. With the two at +3 each, "Plants" came first at +4. U+FFF9 gets into titles in the same way. Unlike bug 2 above, no text is reversed.

**3. A pasted list warns that it may not have been saved, when it was.**
- Input: Ann has an account. A manager pastes `Flo Yu, flo@example.com` and, on the next line, `Ann, ann@example.com`.
- Right answer: "Invited 1 person.", and Ann's line is left with its reason. Nothing is in doubt.
- What it did: it showed those, and also "This page has changed, and your text may not have been saved", quoting both lines. Flo had been invited. It did so in four tries of four, but not when the bad line had no address.

**4. The chart's axis loses its signs once an idea has about 10,000 votes.**
- Input: with an allowance of 1,000, each of 400 people puts 28 votes against one idea.
- Right answer: the net axis runs from "+11400" down to "−11400".
- What it did: both ends read "11400", at 1,280 pixels wide. The dots and the ranking were right.

### For the owner to decide
1. **A spreadsheet's other columns become part of a name, which everyone sees and nobody can mend.** A manager pasted a row with `Eve Lee`, her address, `07700 900123` and `52,000`. An employee's list of people then had "Eve Lee 07700 900123 52 000". Once she had accepted, inviting her again and withdrawing were both refused, and nothing else changes a name.
2. **The winner can be listed under "Nobody cares", though everyone voted for it.** Ten people with 100 credits each gave "Plants" +2 and "Hot desks" −6, and split +7 and −7 on "Dog day". "Plants" came first at +20, and was "Picked" and "Nobody cares". That follows the rule in NOTES.md.
3. **More support can turn "A few care a lot" into "Nobody cares".** One person spent all 100 credits on "Quiet room", and nine gave two other ideas +7 and −7. It was "A few care a lot". When two of the nine also gave it +1, it was "Nobody cares". That follows the rule too, which goes by the average.
4. **A reason against an idea can be recorded as the reason for it, in another manager's name.** Mo declined an idea that didn't fit, with "Too dear, and nobody would water them". The admin chose "Going ahead" and saved. "Note (say why)" began with Mo's words, so those are now the admin's reason for good.
5. **A manager isn't told when an invitation's mail is refused.** The relay answered 550, and People listed the person as invited, like any other. Only the server's log said so.
6. **The ballot is almost hidden in a low window.** At 320 by 256 pixels, which is a laptop at 400% zoom, the header, the Save card and the bottom bar leave about 30 pixels for the ideas. A phone on its side leaves about 95.

### What I tried
All of it was on the built server, by direct calls and in Chromium. Apart from the above, it held.
- **A shared browser:** signing out with unsaved votes, Back after signing out, another person signing in over an ended session or in a second tab, and ten tabs on one ballot.
- **Changes under an open screen:** another manager's price, budget or decision, voting that opens under "Delete this poll?" or a half-typed idea, and a poll that's deleted under a voter.
- **The page:** double clicks, voting by keyboard, jumping between polls in the history, typing during a slow save, sorting the ranking and People, and printing.
- **Mail, through a small SMTP relay of my own:** refused, deferred and hanging addresses among good ones, an outage with a restart, a withdrawn or disabled invitee, and 300 invitations at once. A deferred mail held up no others, but I didn't wait long enough to see it arrive.
- **A large office:** 400 people saved ballots on 40 ideas in 9 seconds, while 400 sessions asked for live changes. The nets matched a separate sum.
- **Hostile calls:** an idea listed twice in a ballot, huge and fractional votes, another poll's idea, someone else's idempotency key, a save from another site, and HTML in titles.
- **The data folder:** a second server on it, and a log that was emptied or had a byte changed, were refused. With a log cut short, it started without the lost changes, and said so in its own log.

Not tried: another browser, a screen reader, a spreadsheet program, a relay with TLS, a proxy, or out/backup.
