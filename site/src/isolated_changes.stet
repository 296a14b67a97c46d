// Keeps someone else's text from turning a form's message about a conflict backwards.
import notices
import ../../share/direction { isolated }

// Goes in a form that edits saved text. Stet quotes someone else's change as it is, so this takes
// over that message if the quote needs isolating, and leaves all others to Stet.
pub view IsolatedChanges() {
  <notices.Notices>
    view show(notice) {
      text = with_quote_isolated(notice.text)
      if notice.kind is :changed_elsewhere and text != notice.text {
        <small class="field-error">
          <span>{text}</span> " " <notices.Buttons notice={notice}/>
        </small>
      }
    }
  </notices.Notices>
}

// A notice's own `quote` is empty for these.
fn with_quote_isolated(message: Str) -> Text {
  (opening, some(rest)) = message.cut_text("“") else return message
  (quote, some(closing)) = rest.cut_last_text("”") else return message
  "{opening}“{isolated(quote)}”{closing}"
}
