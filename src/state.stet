// What the server saves, and the rules that it follows. Rows are held in memory, and each change is
// synced to a log on disk before the reply is sent.
import server/members
import server/saved_state
import server/store
import ./roles { Role }
import ./rows { Idea, Poll }

// A form shows the message that follows each `where`.
pub type UserName = Text
  where not it.is_blank() and it.char_count() <= 100, "Enter a name of up to 100 characters."

pub type State {
  // By user id. Show these to others, and not email addresses.
  pub names: store.Table<Text, UserName> = store.Table(),
  pub polls: store.Table<Text, Poll> = store.Table(),          // by id
  pub ideas: store.Table<(Text, Text), Idea> = store.Table(),  // by poll id and id
}

pub State is store.Tables

// Gives a poll's ideas in the order that they were suggested, each with its id.
pub fn State.ideas_in(self, poll_id: Str) -> List<(Text, Idea)> {
  @ideas.all().under(poll_id).to_list().map(((key, idea)) => (key.1, idea))
}

pub const database = saved_state.Database<State>.new()

// Users sign in with an email address that they've shown is theirs. Their session is in a cookie.
pub const store_options: saved_state.Options = saved_state.Options {
  members: members.Options {
    token_transport: :cookie,
    names: :confirmed_emails,
    // So that an admin who leaves can be removed by another. Any admin can then demote or disable
    // the rest, so say that in your README.
    top_role: Role.admin.rank(),
  },
}

pub State is saved_state.Stored {
  keeps_members = true
  keeps_jobs = true
  staff_role = Role.manager.rank()  // The lowest rank for an export that takes `Staff`.

  // This runs after every change, whichever mutation, job or sign-up made it. If a rule is broken,
  // nothing is saved.
  fn rules(before: State, after: State, edit tx: saved_state.Tx) {
    // A new table won't compile until it's listed here. Give it a rule, or write `name: _`.
    State { names, polls, ideas } = after

    only_own_name = names.all_changes(before.names, (member_id, _, _) => member_id == tx.user_id)
    tx.guard_rule(
      "only a manager can set someone else's name",
      only_own_name or tx.role >= Role.manager.rank(),
    )

    is_manager = tx.role >= Role.manager.rank()
    only_managers = polls.all_changes(before.polls, (_, _, _) => is_manager)
    kept_only_managers = tx.keeps_rule("only a manager runs a poll", only_managers)
    proved require kept_only_managers

    only_authors =
      ideas.all_old_rows(before.ideas, idea => is_manager or idea.author_id == tx.user_id)
    kept_only_authors =
      tx.keeps_rule("only its author or a manager can change an idea", only_authors)
    proved require kept_only_authors

    in_own_name = ideas.all_new_values(before.ideas, idea => idea.author_id, id => id == tx.user_id)
    kept_in_own_name = tx.keeps_rule("nobody suggests an idea in someone else's name", in_own_name)
    proved require kept_in_own_name
  }
}
