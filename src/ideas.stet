// Suggesting ideas for a poll, and pricing them.
import calls { Edit, Seen }
import server/backend { Staff, Tx, User }
import ../share/blanks { looks_blank }
import ../share/direction
import ../share/money { Price }
import ../share/typed_text { check_shows, check_title_direction }
import ./access
import ./account
import ./rows { Idea, Wording }
import ./state { max_ideas, State }

pub data Suggestion { key id: Text, wording: Wording, price: Price? }

pub fn Suggestion.new(id: Str, idea: Idea) -> Suggestion {
  Suggestion { id, wording: idea.wording, price: idea.price }
}

pub data ListedIdea { idea: Suggestion, author: Text?, editor: Text?, may_change: Bool }

export query list(user: User, db: State, poll_id: Text) -> List<ListedIdea> {
  // Nobody votes on one idea while reading another's words or price.
  claim if succeeds {
    every listed in result {
      db.ideas.row((poll_id, listed.idea.id)) is some(saved)
        and saved.wording == listed.idea.wording
        and saved.price == listed.idea.price
    }
  }

  // An author's name never goes without the editor's, and once voting opens, neither is sent.
  claim if succeeds {
    every listed in result {
      if db.polls.row(poll_id)?.stage is some(:collecting) {
        db.ideas.row((poll_id, listed.idea.id)) is some(saved)
          and listed.author == account.name_of(db, saved.author_id)
          and listed.editor == saved.editor_id.map(id => account.name_of(db, id))
      } else {
        listed.author is none and listed.editor is none
      }
    }
  }

  poll = access.poll(db, user, poll_id)
  access.ideas(db, user, poll_id).map(((id, idea)) => ListedIdea {
    idea: Suggestion(id, idea),
    author: access.author_id(poll, idea).map(author_id => account.name_of(db, author_id)),
    editor: access.editor_id(poll, idea).map(editor_id => account.name_of(db, editor_id)),
    may_change: access.may_change_idea(user, idea),
  })
}

export mutation add(
  user: User,
  edit db: State,
  edit tx: Tx,
  poll_id: Text,
  wording: Wording,
) -> Text {
  // The rules would hold if every idea were refused, so this says that a new one that fits isn't.
  spec is_new = every id: Text { not (old db).has_title(poll_id, id, wording.title) }
  spec is_collecting = (old db).polls.row(poll_id)?.stage is some(:collecting)
  spec has_room = (old db).ideas.count_in(:under(poll_id)) < 40
  spec is_readable = not looks_blank(wording.title) and not direction.has_controls(wording.title)
  claim if is_new and is_readable and is_collecting and has_room { succeeds }
  claim if succeeds { db.ideas.row((poll_id, result))?.wording == wording }

  access.check_collecting(access.poll(db, user, poll_id))
  if db.ideas.count_under(poll_id) >= max_ideas {
    fail calls.invalid("This poll is full, with {max_ideas} ideas. A manager can remove some.")
  }

  id = tx.new_id()
  check_title(db, poll_id, id, wording.title, saved_title: none)
  db.ideas.insert((poll_id, id), Idea { wording, author_id: user.id })
  id
}

export mutation update(
  user: User,
  edit db: State,
  poll_id: Text,
  id: Text,
  change: Edit<Wording>,
) -> Wording {
  idea = access.idea_to_change(db, user, poll_id, id)
  wording = change.over(idea.wording)
  check_title(db, poll_id, id, wording.title, saved_title: idea.wording.title)
  if wording != idea.wording {
    editor_id: Text? = if user.id == idea.author_id { none } else { user.id }
    price = access.price_once_reworded(user, idea)
    db.ideas.put((poll_id, id), Idea { ..idea, wording, editor_id, price })
  }

  wording
}

// This goes by the whole idea as the manager saw it, so a price never lands on words that they
// haven't read.
export mutation set_price(
  manager: Staff,
  edit db: State,
  poll_id: Text,
  seen: Seen<Suggestion>,
  price: Price?,
) {
  id = seen.value.id
  idea = access.idea_to_price(db, manager, poll_id, id)
  seen.check_unchanged(Suggestion(id, idea))
  db.ideas.put((poll_id, id), Idea { ..idea, price })
}

export mutation remove(user: User, edit db: State, poll_id: Text, seen: Seen<Suggestion>) {
  id = seen.value.id
  idea = access.idea_to_change(db, user, poll_id, id)
  seen.check_unchanged(Suggestion(id, idea))
  db.ideas.remove((poll_id, id))
}

// A title can have several faults, and its writer is only told of the first. A direction control
// comes first, since it's invisible: its title may also look blank or the same as another, but the
// cure is to retype it. Blank comes next, or it could be called a copy of an old blank title.
fn check_title(db: State, poll_id: Str, id: Str, title: Str, saved_title: Str?) {
  // An old title keeps its direction control through an edit of its description.
  if title != saved_title { check_title_direction(title) }
  check_shows(title, :title)

  // An idea that was on the ballot twice would have its votes split.
  if db.namesake(poll_id, id, title) is not none {
    fail calls.invalid("That idea has already been suggested.", field: "title")
  }
}
