// Who may see and do what. Queries and mutations get their rows from these functions, and don't
// test the user themselves. An export that takes `Staff` is only for managers and admins.
import server/backend { User }
import ./rows { Poll }
import ./state { State }

// ## Polls
// Everyone who is signed in may see every poll.

// Gives the newest first, each with its id.
pub fn polls(db: State, _user: User) -> List<(Text, Poll)> { db.polls.all().reversed().to_list() }
