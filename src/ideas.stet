// Suggesting ideas for a poll.
import calls { Edit, Seen }
import unicode
import server/backend { Tx, User }
import ./access
import ./account
import ./rows { Idea, Wording }
import ./state { State }

// Everyone has to read the whole ballot, and find each idea on the chart.
const max_ideas = 40

pub data Suggestion { key id: Text, wording: Wording }
pub data ListedIdea { idea: Suggestion, author: Text, may_change: Bool }

export query list(user: User, db: State, poll_id: Text) -> List<ListedIdea> {
  access.ideas(db, user, poll_id).map(((id, idea)) => ListedIdea {
    idea: Suggestion { id, wording: idea.wording },
    author: account.name_of(db, idea.author_id),
    may_change: access.may_change_idea(user, idea),
  })
}

export mutation add(
  user: User,
  edit db: State,
  edit tx: Tx,
  poll_id: Text,
  wording: Wording,
) -> Text {
  access.check_collecting(access.poll(db, user, poll_id))
  if db.ideas.count_under(poll_id) >= max_ideas {
    fail calls.invalid("This poll is full, with {max_ideas} ideas. A manager can remove some.")
  }

  id = tx.new_id()
  check_title_is_free(db, poll_id, id, wording.title)
  db.ideas.insert((poll_id, id), Idea { wording, author_id: user.id })
  id
}

export mutation update(
  user: User,
  edit db: State,
  poll_id: Text,
  id: Text,
  change: Edit<Wording>,
) -> Wording {
  var idea = access.idea_to_change(db, user, poll_id, id)
  idea.wording = change.over(idea.wording)
  check_title_is_free(db, poll_id, id, idea.wording.title)
  db.ideas.put((poll_id, id), idea)
  idea.wording
}

export mutation remove(user: User, edit db: State, poll_id: Text, seen: Seen<Suggestion>) {
  id = seen.value.id
  idea = access.idea_to_change(db, user, poll_id, id)
  seen.check_unchanged(Suggestion { id, wording: idea.wording })
  db.ideas.remove((poll_id, id))
}

// An idea that was on the ballot twice would have its votes split.
fn check_title_is_free(db: State, poll_id: Str, id: Str, title: Str) {
  for (other_id, other) in db.ideas_in(poll_id) {
    if other_id != id and unicode.name_key(other.wording.title) == unicode.name_key(title) {
      fail calls.invalid("That idea has already been suggested.", field: "title")
    }
  }
}
