// Who may see and do what. Queries and mutations get their rows from these functions, and don't
// test the user themselves. An export that takes `Staff` is only for managers and admins.
import calls
import server/backend { Staff, User }
import ./roles { Role }
import ./rows { Poll }
import ./state { State }

pub fn is_manager(user: User) -> Bool { user.role >= Role.manager.rank() }

// ## Polls
// Everyone who is signed in may see every poll.

// Gives the newest first, each with its id.
pub fn polls(db: State, _user: User) -> List<(Text, Poll)> { db.polls.all().reversed().to_list() }

pub fn poll(db: State, _user: User, id: Str) -> Poll { find_poll(db, id) }

pub fn poll_to_manage(db: State, _manager: Staff, id: Str) -> Poll { find_poll(db, id) }

fn find_poll(db: State, id: Str) -> Poll {
  db.polls.get(id) else fail calls.not_found("There's no such poll. It may have been deleted.")
}
