// A poll that's collecting ideas.
import calls
import editing { Draft }
import icons { Icon }
import widgets/dialog
import ../../share/direction { isolated }
import ../../share/money { Budget }
import ../../src/ideas { ListedIdea, Suggestion }
import ../../src/rows { Wording }
import ./field { Field }
import ./isolated_changes { IsolatedChanges }
import ./pricing { PriceDialog, PriceTag }

pub view IdeaBoard(poll_id: Str, listed_ideas: [ListedIdea], budget: Budget?, may_manage: Bool) {
  <div class="with-sidebar">
    <aside><SuggestionForm poll_id={poll_id}/></aside>
    <div class="stack">
      <h2>"{listed_ideas.size.with_noun("idea", "ideas")} so far"</h2>
      if listed_ideas.is_empty() {
        <p class="empty">"A quiet room? A dog day? Be the first to suggest something."</p>
      }
      <ul class="cards ideas" tabindex="-1">
        for listed in listed_ideas key listed.idea.id {
          <IdeaCard poll_id={poll_id} listed={listed} budget={budget} may_manage={may_manage}/>
        }
      </ul>
    </div>
  </div>
}

view SuggestionForm(poll_id: Str) {
  var draft = Draft<Wording>.blank()

  <form
    class="card"
    edits={edit @draft}
    key={poll_id}
    on.submit={
      _ = await Server.ideas.add(poll_id, form)
      form.reset()
    }
  >
    <h2>"Suggest an idea"</h2>
    <WordingFields wording={edit @draft}/>
    <button class="primary"><Icon name={icons.lightbulb}/>"Add idea"</button>
  </form>
}

view IdeaCard(poll_id: Str, listed: ListedIdea, budget: Budget?, may_manage: Bool) {
  live title = listed.idea.wording.title
  live on_screen = calls.deciding_on(listed.idea)
  var is_editing = false
  var is_pricing = false

  action remove() {
    skip if running

    question = "Remove “{isolated(@title)}”?"
    if await dialog.confirm(question, accept: "Remove", is_destructive: true) {
      await Server.ideas.remove(poll_id, @on_screen.seen)
    }
  }

  <li class="card idea">
    <div>
      <IdeaText wording={listed.idea.wording}/>
      if listed.author is some(author) {
        <small class="muted">
          "Suggested by {isolated(author)}"
          if listed.editor is some(editor) { ", edited by {isolated(editor)}" }
        </small>
      }
      if budget is some(limit) {
        <div class="row">
          <PriceTag price={listed.idea.price} budget={limit}/>
          if may_manage {
            <button class="small" aria-label="Set price of {@title}" on.click={@is_pricing = true}>
              "Set price"
            </button>
          }
        </div>
      }
    </div>
    if listed.may_change {
      <button class="ghost icon" aria-label="Edit {@title}" on.click={@is_editing = true}>
        <Icon name={icons.pencil}/>
      </button>
      <button class="ghost icon" aria-label="Remove {@title}" on.click={remove()}>
        <Icon name={icons.trash}/>
      </button>
    }
    if @is_editing {
      <IdeaEditor
        poll_id={poll_id}
        idea={listed.idea}
        loses_price={listed.idea.price is not none and not may_manage}
        on.close={@is_editing = false}
      />
    }
    if @is_pricing and budget is some(limit) {
      <PriceDialog
        poll_id={poll_id}
        idea={listed.idea}
        budget={limit}
        on.close={@is_pricing = false}
      />
    }
  </li>
}

pub view IdeaText(wording: Wording) {
  <h3>{wording.title}</h3>
  if not wording.description.is_blank() { <p class="description">{wording.description}</p> }
}

view IdeaEditor(poll_id: Str, idea: Suggestion, loses_price: Bool, on.close) {
  var draft = Draft.of(idea.wording)

  <dialog.AlertDialog aria-label="Edit the idea" on.close={on.close()}>
    <form
      edits={edit @draft}
      key={idea.id}
      on.submit={
        await Server.ideas.update(poll_id, idea.id, form)
        on.close()
      }
    >
      <h2>"Edit the idea"</h2>
      <WordingFields wording={edit @draft}/>
      <IsolatedChanges/>
      if loses_price {
        <p class="muted">"If you change its words, a manager will have to price it again."</p>
      }
      <footer>
        <button type="button" on.click={on.close()}>"Cancel"</button>
        <button class="primary">"Save"</button>
      </footer>
    </form>
  </dialog.AlertDialog>
}

view WordingFields(edit wording: Draft<Wording>) {
  <Field label="Idea" value={edit @wording.title} required autocomplete="off"/>
  <div>
    <label>"Details (optional)" <textarea value={edit @wording.description}></textarea></label>
  </div>
}
