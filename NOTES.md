# Notes

## Open questions
- **Is turnout one of the "totals" that stay hidden?** We take "totals" to mean votes. Everyone sees how many ballots are in, since a manager needs that to choose when to close. Nobody sees whose they are, though the number is live, so watching it rise can suggest who has just voted.
- **Should a poll with very few ballots show its results?** It does, since the brief ranks the ideas at every close. But the totals of one or two ballots can give away how someone voted, so a manager who closes early with fewer than three is warned.
- **Who counts as an employee?** Whoever a manager has invited, including managers and admins. Nobody can join by themselves, since a second account would be a second allowance. Managers are trusted to invite each person once.

## Rules that always hold
From the brief:
- My votes on an idea cost their number squared, whether they're for it or against it.
- My ballot never costs more than the allowance, which is the same for everyone in the poll.
- When I save a ballot, it replaces the whole of my earlier one. I'm never counted twice.
- Nobody sees any totals before the close, not even a manager or an admin.
- At the close, ideas are ranked by net votes: those for, less those against.

So that those can't be got round:
- Only I can see or save my ballot, even after the close. Nobody else is told whether I voted.
- The totals count each of the poll's ballots once, on each of its ideas.
- A ballot is only saved while voting is open, and only has votes on that poll's ideas.
- Once voting opens, the question, the ideas and the allowance don't change.
- A closed poll is final. Nobody can reopen it, change it or delete it.
- Only a manager runs a poll, though it closes by itself at its deadline.
- Only its author or a manager can change an idea, and nobody can suggest one in someone else's name.

Who may see and do what:

| | Sees | Does |
|-|-|-|
| A visitor | The sign-in screen | Signs in, or resets a password |
| An employee | Every poll and its ideas, how many ballots are in, their own ballot, and the results of closed polls | Suggests ideas, edits or removes their own, and votes |
| A manager | The same, and everyone's name, address and role | The same. Also starts, edits, opens, closes and deletes any poll, moves its deadline, edits or removes any idea, and invites or disables employees |
| An admin | The same as a manager | The same as a manager. Also gives roles, and can demote or disable another admin |

## Other rules
- A poll collects ideas, then takes votes, and then is closed.
- An allowance is from 1 to 1,000 credits. Credits that aren't spent are lost.
- A poll has at most 40 ideas, and needs two before voting opens. No two may have the same title, whatever their case.
- Voting has a deadline, at most a year away. Until it passes, a manager may move it, close early, or delete the poll with its ballots uncounted. After that the poll can only close, even if the count is late.
- Votes count only once they're saved. If I've saved another ballot on a second device meanwhile, I'm told before it's replaced.
- An idea's author is named while ideas are collected, but not on the ballot or in the results.
- The results show my own votes only when I ask, since they may be on a shared screen. An idea is only announced as the winner if its net is above zero.
- In the spreadsheet, a title loses the spaces around it, and gets a ' before anything that could run as a formula or turn into a date.
- The app sends no mail when a poll opens or closes.
- A ballot with no votes is an abstention, and counts toward turnout.
- Someone who is invited while voting is open may vote. A ballot still counts if its owner is disabled later.
- Ideas with the same net votes share a rank, as in 1, 2, 2, 4, and are listed in the order that they were suggested.
- "Nobody cares" is an idea with no votes, or with fewer than half as many as the poll's average idea, counting both ways. Any other is "Divisive" if its smaller side has at least a third of its votes, and otherwise "Wanted" or "Unwanted".
