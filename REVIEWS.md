# Reviews

## 2027-01-08, at 6ed5ea6
Three bugs, none of them in what votes cost, the allowance, the count, the picks or the money.

### Bugs, worst first
**1. Someone whose pasted address has an accented letter can't sign in, and inviting them again gives them a second account.**
- Input: under People, "Invite a list", a manager pastes `Jo, jo@müller.example`. Jo opens the mailed link, sets a password, and signs in with that address in Chromium.
- Right answer: Jo gets in, and can vote. An address that can't be signed in with should be refused when it's invited. One address has one account, and so one allowance.
- What it did: it said "Invited 1 person." and "Your password has been set.", and then "Those details don't match an account." "Forgot your password?" sent no mail. Jo still counts as one who can vote.
- The manager then typed the same address into "Invite someone". That wasn't refused as taken, and People listed both `jo@müller.example` and `jo@xn--mller-kva.example`. Both invitations were mailed to the same address. Signed in by direct calls, each account saved 10 votes on one idea, in a poll with an allowance of 100.
- `Jo, josé@example.com` is also invited and sets a password, and then the sign-in form won't take the address at all.

**2. One invisible character in a title turns the announcement of the winner backwards, and gets an idea onto the ballot twice.**
- Input: a poll has "Dog day". An employee suggests U+202E (right-to-left override) followed by `yad goD`, which the form accepts. It wins with a net of 12.
- Right answer: the heading reads "“Dog day” comes first, at +12", whatever is in the title. And NOTES.md says that no invisible characters let two ideas have the same title.
- What it did: the heading read `“21+ ta ,tsrif semoc ”Dog day`, which can't be mended, since a closed poll is final. The ballot and the chart each had two ideas that read "Dog day", one "Wanted" and the other "Nobody cares".

**3. A pasted list that has one address twice reports two people, and loses the first.**
- Input: paste `Dan Fox, dan@example.com` and, on the next line, `Dana Fox, Dan@example.com`.
- Right answer: one person was invited, so it says 1, or leaves the second line as a problem. Otherwise nothing tells the manager that a colleague has no invitation.
- What it did: it closed with "Invited 2 people." There was one new account, "Dana Fox" at Dan's address, and two mails to it.

### For the owner to decide
README.md or NOTES.md names each of the first five. I tried them, and each could hurt someone.
1. **"0 still to vote" while someone has yet to.** Of five accounts, all but Cy voted. Disabling Ann took it from 1 to 0, and "Close now" gave no warning, so Cy could be shut out. The ticket's rule gives 1. This is the open question in NOTES.md.
2. **A manager can read one colleague's ballot.** Ann voted +7 and −5. Mo saved a blank ballot, and another from `mo+2@example.com` under the name "Max", and closed early. The nets were +7 and −5. That second account is also a second allowance. A poll that reaches its deadline with one ballot shows it too.
3. **Titles that look alike can split a vote.** "Dog day" with a Cyrillic o was accepted beside "Dog day", and so was a title of only the blank Braille cell.
4. **So can Turkish capitals.** "IŞIK" was accepted beside "Işık", though NOTES.md says "whatever their case". It's Stet's way of ignoring case, which the proofs take on trust.
5. **Spent money can be committed again.** With a budget of 1,000, one idea was "Done" at 1,000 and then "Declined", and a second was then "Done" at 1,000.
6. **In an outage, a pasted list waits about 30 seconds on each line.** Five lines took 147 seconds to fail. "Close" works after the first wait, but doesn't stop it. When the network came back, the other four were invited, and the page only said that the text may not have been saved.

### What I tried
All of it was on the built server, by direct calls and in Chromium. Apart from the above, it held.
- **Voting:** 1,600 random presses at allowances of 1, 2, 30 and 1,000, against a separate sum. A second device, a session that ends with unsaved votes, and a deadline that passes with them.
- **Results:** 25 random polls of 2 to 40 ideas with many ties, against a separate ranking and picking. In both charts, every idea was counted in a dot and no dots touched. The largest poll, from 320 to 1,280 pixels wide. The spreadsheet, with formulas, dates, Hebrew and Arabic.
- **Odd input:** amounts such as `1.000`, `7,5` and 20 digits, deadlines from the year 27 to 20277 and at both clock changes, 29 odd titles, 17 odd addresses, and a pasted list of 1,000 people (21 seconds).
- **Callers:** a visitor, a repeated save, 20 saves at once, two decisions for the last of a budget, and two admins demoting each other. Pricing, opening, closing, deleting and deciding from a screen that's out of date.
- **Restarts:** killed before a deadline and started after it, with the first admin disabled, and with an employee's address as ADMIN_EMAIL.

Not tried: another browser, a real mail relay or spreadsheet program, or hundreds of open tabs.
