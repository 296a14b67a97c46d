# Notes

"A manager" includes an admin.

## Rules that always hold
From the brief:
- My votes on an idea cost their number squared, whether they're for it or against it.
- My ballot never costs more than the allowance, which is the same for everyone in the poll.
- When I save a ballot, it replaces the whole of my earlier one.
- Nobody sees any totals or picks before the close, not even a manager.
- At the close, ideas are ranked by net votes. The totals count each of the poll's ballots once, on each of its ideas.

Ballots and secrecy:
- Only I can see or save my ballot, even after the close. No other user is told whether I voted.
- A ballot is only saved while voting is open, only has votes on that poll's ideas, and is only removed with its poll.
- The results never show my votes, or sort by them, unless I've asked since I last arrived at that screen, since it may be a shared one. Looking at another tab isn't leaving, but the end of my session is.
- While a poll has one or two ballots, nobody can make its results come sooner. An early close or an earlier deadline is refused with the reason, even if that would only undo a later deadline. Blank ballots count, so a refusal tells nothing of what any ballot says. Until three are in, the ballot's screen warns that the results could show how someone voted.
- The number still to vote is the accounts that aren't disabled, of any role and invited or not, less the poll's ballots, and never below zero. So disabling anyone takes one off, whether or not they've voted. Everyone sees the same live number while voting is open, even at zero, on the poll's screen and in the list of polls. "Close now" gives it as of that moment, unless it's zero. It never closes a poll, stops a ballot or changes a result.

Polls and ideas:
- Only a manager runs a poll, though it closes by itself at its deadline. It can't close before voting has opened.
- Once voting opens, the question, the ideas, the allowance, the budget and the prices don't change.
- A closed poll is final. Nobody can reopen it, change it or delete it, and no decision changes its prices, totals, ranks or picks.
- Only its author or a manager can change an idea, and nobody can suggest one in someone else's name.
- A reworded idea never shows its author's name alone, unless they made the last change.
- Nothing that someone types changes how the app's own words and numbers read.
- On the chart, each idea is in exactly one dot, and no two dots overlap.

Money and decisions:
- Neither a poll's picks nor its committed amounts ever add up to more than its budget.
- Only a manager sets a price, and only in a poll with a budget. A price never stays on words that an employee has changed since.
- With a budget, voting only opens when every idea has a price within it.
- Only a manager records a decision, only after the close, and no recorded one is ever altered or removed.

Accounts:
- Nobody joins without an invitation, and only a manager sets someone else's name.
- Each line of a pasted list either invites one person, at an address that they can sign in with, or stays in the box with a reason.

Who may see and do what:

| | Sees | Does |
|-|-|-|
| A visitor | The sign-in screen | Signs in, or resets a password |
| An employee | Every poll with its ideas, budget and prices, how many ballots are in and how many people are still to vote, their own ballot, the results and picks of closed polls, every decision with who made it and when, and each account's name and whether it's invited or disabled | Suggests ideas, edits or removes their own, and votes |
| A manager | The same, and everyone's address and role | The same. Also starts, edits, opens, closes and deletes any poll, moves its deadline, edits or removes any idea, sets budgets and prices, records decisions, and invites or disables employees |
| An admin | The same as a manager | The same as a manager. Also gives roles, and can demote or disable another admin |

## Other rules
Polls and voting:
- An allowance is from 1 to 1,000 credits.
- A deadline is ahead, by at most 366 days. Until it passes, a manager may move it, close early, or delete the poll with its ideas and ballots, which then go uncounted. After that the poll can only close, even if the count is late.
- If I've saved another ballot on a second device meanwhile, I'm told before it's replaced.
- A ballot with no votes is an abstention, and counts toward turnout.
- Someone who is invited while voting is open may vote, and any ballot still counts if its owner is disabled later.

Ideas and typed text:
- One person may suggest any number of a poll's ideas.
- While ideas are collected, each names its author, and anyone else who last changed its title or description, as in "Suggested by Ann, edited by Mo". Pricing it, or a save that changes nothing, isn't a change. One that was saved before editors were recorded counts as unedited.
- A title or a question has up to 80 characters, a name up to 100, and a description or a note up to 500.
- Invisible characters count for nothing. They're those that Unicode calls default ignorable, and U+FFF9 to U+FFFC. A title, a question, a name or a needed note is blank if it has only those and spaces. Two titles are the same if they differ only in those, in case, or in the kind or amount of space between their words. Saved text that breaks this stays, but editing that idea or poll takes a new title or question.
- The direction controls, which an idea's new title can't have, are U+202A to U+202E and U+2066 to U+2069. Its writer is told to retype it. A saved title keeps them, even through an edit of its description.

Results:
- Ideas with the same net votes share a rank, as in 1, 2, 2, 4, and are listed in the order that they were suggested. One is only announced as the winner if its net is above zero.
- An idea has few votes if it has none, or fewer than half as many as the poll's average idea, counting both ways. That's the chart's gray area, "Few votes". Such an idea is "A few care a lot" if, on a side that has voters, their average votes, squared and not rounded, are at least a quarter of the allowance. Otherwise it's "Nobody cares".
- Any other idea is "Divisive" if its smaller side has at least a third of its votes, and otherwise "Wanted" or "Unwanted", as its larger side says.
- Ideas whose dots would overlap share one, which is drawn where the best ranked of them belongs. It shows their number, as in "×2", and a note under the chart then explains that. It's a neutral color if their feelings differ, though each keeps its own in the lists and the ranking. A phone's chart is smaller, so it may have more shared dots.
- The spreadsheet ends with each idea's price, pick, and latest decision, amount and note, which are empty where they don't apply. A title or a note loses the spaces around it, and any between a separator, such as a comma, and one of = @ + -. It gets a ' before anything that could run as a formula or turn into a date.

Money:
- Money is in whole units, with no currency, and has no bearing on credits. A budget is from 1 to 10,000,000, and a price is from 0 to 10,000,000.
- Until voting opens, a price may be missing, cleared or over the budget. A refusal to open names those ideas.
- A manager who prices an idea is told first if its words or its price have changed since they looked. One who opens voting is stopped if the poll's terms, ideas or prices have.
- A price stays when a manager rewords its idea or changes the budget. Removing the budget removes all of the poll's prices.
- With a budget, the picks go down the whole ranking, taking the cheaper first among equal nets, and then the earlier suggested. An idea whose net isn't above zero is "Not backed". Any other is "Picked" if its price fits what the earlier picks left, and otherwise "Doesn't fit".

Decisions:
- After the close, each idea is "Undecided". A manager may change it, any number of times, among that, "Going ahead", "Done" and "Declined", with a note.
- With a budget, each card under "Decisions" shows its idea's price and pick, and any amount that's committed.
- With a budget, "Going ahead" and "Done" commit an amount of zero or more, and nothing else has one. The form starts with the amount that the idea has committed, or else its price. Only each idea's latest decision counts, and one that would go over the budget is refused, saying by how much.
- Declining a picked idea needs a note, and so does "Going ahead" or "Done" on one that wasn't picked. A poll with no budget has no picks or amounts, and its notes are optional.
- If an idea's decision has changed since I looked, even if it was changed back, I'm told before mine is saved. A save with the same status, amount and note isn't recorded.

Invitations:
- An invitation is refused, with the reason, if its address isn't ASCII or can't be mailed, as jo@-example.com can't.
- A pasted line has one address and a name. The name is one piece of text, wholly before or wholly after the address, with no tab, comma or semicolon inside it unless that's within a pair of double quotes. Columns that are empty or look blank don't count. Those marks, quotes and angle brackets are left out of the saved name.
- If lines in one pasted list share an address, whatever its case, none of them invites anyone, even if all but one have another fault. The list's other lines go ahead.
- Inviting someone again before they've accepted, as in a later list, sends a new link. It's refused if it would lower their role.
