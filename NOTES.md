# Notes

## Rules that always hold
From the brief:
- My votes on an idea cost their number squared, whether they're for it or against it.
- My ballot never costs more than the allowance, which is the same for everyone in the poll.
- When I save a ballot, it replaces the whole of my earlier one. I'm never counted twice.
- Nobody sees any totals before the close, not even a manager or an admin.
- At the close, ideas are ranked by net votes: those for, less those against.

So that those can't be got round:
- Only I can see or save my ballot, even after the close. No other user is told whether I voted.
- The results never show my votes, or sort by them, unless I've asked since I last arrived at that screen, since it may be a shared one.
- While a poll has one or two ballots, nobody can make its results come sooner, not even an admin.
- The totals count each of the poll's ballots once, on each of its ideas.
- A ballot is only saved while voting is open, and only has votes on that poll's ideas.
- Once voting opens, the question, the ideas, the allowance, the budget and the prices don't change.
- A closed poll is final. Nobody can reopen it, change it or delete it. Decisions are recorded beside it.
- Only a manager runs a poll, though it closes by itself at its deadline.
- Only its author or a manager can change an idea, and nobody can suggest one in someone else's name.
- An idea that's reworded never shows its author's name alone, unless they made the last change.
- Nothing that someone types changes how the app's own words and numbers read.
- On the chart, each idea is in exactly one dot, and no two dots overlap.

About the number still to vote:
- Everyone who looks sees the same number, and it's never below zero.
- Secrecy comes first: disabling anyone takes one off, whether or not they've voted, since an exact number would show which. So it may be one too low for each person who voted and was then disabled.
- It never closes a poll, stops a ballot or changes a result.

About money and decisions:
- Neither a poll's picks nor its committed amounts ever add up to more than its budget.
- Only a manager sets a price, and only in a poll with a budget. A price never stays on words that an employee has changed since.
- With a budget, voting only opens when every idea has a price within it.
- Only a manager records a decision, only after the close, and no recorded one is ever altered or removed.
- No decision changes a closed poll's prices, totals, ranks or picks, and nobody sees a pick before the close.

About invitations:
- Each line of a pasted list either invites one person, at an address that they can sign in with, or stays in the box with a reason.

Who may see and do what:

| | Sees | Does |
|-|-|-|
| A visitor | The sign-in screen | Signs in, or resets a password |
| An employee | Every poll with its ideas, budget and prices, how many ballots are in and how many people are still to vote, their own ballot, the results and picks of closed polls, every decision with who made it and when, and each account's name and whether it's invited or disabled | Suggests ideas, edits or removes their own, and votes |
| A manager | The same, and everyone's address and role | The same. Also starts, edits, opens, closes and deletes any poll, moves its deadline, edits or removes any idea, sets budgets and prices, records decisions, and invites or disables employees |
| An admin | The same as a manager | The same as a manager. Also gives roles, and can demote or disable another admin |

## Other rules
- A poll collects ideas, then takes votes, and then is closed.
- An allowance is from 1 to 1,000 credits. Credits that aren't spent are lost.
- A poll has at most 40 ideas, and needs two before voting opens. One person may suggest any number of them. No two may have the same title, whatever their case, the kind or amount of space between their words, or any invisible characters.
- In all of these rules, the invisible characters are those that Unicode calls default ignorable, and U+FFF9 to U+FFFC.
- An idea's title, a poll's question or a person's name is refused as blank if it has only spaces and invisible characters. One that's already saved stays, but editing that idea or poll takes a new title or question. So does editing an idea whose saved title is the same as another's.
- An idea's new title is refused if it has any of U+202A to U+202E or U+2066 to U+2069, which set the direction of text, and its writer is told to retype it. A saved one stays, even through an edit of its description. Other text may have them, including a poll's question.
- Money is in whole units, with no currency, and has no bearing on credits. A budget is optional, from 1 to 10,000,000, and a price is from 0 to 10,000,000.
- Until voting opens, a price may be missing, cleared or over the budget. A refusal to open names those ideas. Opening is also stopped if the budget or a price has changed since the manager looked.
- Pricing an idea leaves "edited by" alone. If its words or its price have changed since the manager looked, they're told before the price is saved.
- An idea loses its price when an employee changes its title or description, but not when a manager does. Removing the budget removes all of the poll's prices, and changing it removes none.
- Voting has a deadline, at most a year away. Until it passes, a manager may move it, close early, or delete the poll, even if it has ballots, which then go uncounted. After that the poll can only close, even if the count is late.
- With one or two ballots, an early close or an earlier deadline is refused with the reason, even if that would only undo a later deadline. Blank ballots count, so a refusal tells nothing of what any ballot says.
- At its deadline a poll shows its full results, at any turnout. So while fewer than three ballots are in, the ballot's screen warns that they could show how someone voted.
- Votes count only once they're saved. If I've saved another ballot on a second device meanwhile, I'm told before it's replaced.
- If someone else last changed an idea's title or description, it says "Suggested by Ann, edited by Mo". A save that changes nothing isn't a change. An idea that was saved before editors were recorded counts as unedited.
- An idea's author and editor are named while ideas are collected, and after that the server sends neither name with it.
- "Show my votes" stays on while I stay on the results, even if I look at another tab. It goes off if my session ends.
- An idea is only announced as the winner if its net is above zero.
- With a budget, the picks go down the whole ranking, taking the cheaper first among equal nets, and then the earlier suggested. An idea whose net isn't above zero is "Not backed". Any other is "Picked" if its price fits what the earlier picks left, and otherwise "Doesn't fit". The ranking keeps its own order.
- After the close, each idea is "Undecided". A manager may change it, any number of times, among that, "Going ahead", "Done" and "Declined", with a note of up to 500 characters.
- With a budget, each card under "Decisions" shows its idea's price and pick, as well as any amount that's committed.
- With a budget, "Going ahead" and "Done" commit an amount of zero or more, and nothing else has one. The form starts with the amount that the idea has committed, or else its price. Only each idea's latest decision counts, and one that would go over the budget is refused, saying by how much.
- Declining a picked idea needs a note with more than spaces and invisible characters. So does "Going ahead" or "Done" on one that wasn't picked. A poll with no budget has no picks or amounts, and its notes are optional.
- If an idea's decision has changed since I looked, even if it was changed back, I'm told before mine is saved. A save with the same status, amount and note isn't recorded.
- The spreadsheet ends with each idea's price, pick, and latest decision, amount and note, which are empty where they don't apply.
- In the spreadsheet, a title or a note loses the spaces around it, and any between a separator, such as a comma, and one of = @ + -. It gets a ' before anything that could run as a formula or turn into a date.
- The app sends no mail when a poll opens or closes.
- Everyone sees the live number of ballots, which isn't one of the hidden totals. The results give the number of people on each side of an idea.
- While voting is open, a poll's screen and the list of polls show the live number still to vote, even at zero. It's the accounts that aren't disabled, of any role and invited or not, less the poll's ballots, or zero if there are more ballots than that.
- The "Close now" question says how many have yet to vote as it's asked, unless that's zero.
- The server's log has the account id and the time of each signed-in change, including a ballot's save.
- A ballot with no votes is an abstention, and counts toward turnout.
- An invitation is refused, with the reason, if its address has any character outside ASCII or can't be mailed, as jo@-example.com can't.
- A pasted line has one address and a name. The name is one piece of text, wholly before or wholly after the address, with no tab, comma or semicolon inside it unless that's within a pair of double quotes. Columns that are empty or look blank don't count. Those marks, quotes and angle brackets are left out of the saved name.
- If lines in one pasted list share an address, whatever its case, none of them invites anyone, even if all but one have another fault. The list's other lines go ahead.
- Inviting someone again before they've accepted, as in a later list, sends a new link. It's refused if it would lower their role.
- Joining is by invitation only, and managers and admins vote too. Someone who is invited while voting is open may vote. A ballot still counts if its owner is disabled later.
- Ideas with the same net votes share a rank, as in 1, 2, 2, 4, and are listed in the order that they were suggested.
- An idea has few votes if it has none, or fewer than half as many as the poll's average idea, counting both ways. That's the chart's gray area, "Few votes". Such an idea is "A few care a lot" if, on a side that has voters, their average votes, squared and not rounded, are at least a quarter of the allowance. Otherwise it's "Nobody cares". That goes for every closed poll, however old.
- Any other idea is "Divisive" if its smaller side has at least a third of its votes, and otherwise "Wanted" or "Unwanted".
- Ideas whose dots would overlap share one, which is drawn where the best ranked of them belongs. It shows their number, as in "×2", and a note under the chart then explains that. It's a neutral color if their feelings differ, though each keeps its own in the lists and the ranking. A phone's chart is smaller, so it may have more shared dots.
