// Sending a harbor town or a puzzle to a friend, as a link.
import browser
import widgets/dialog
import widgets/toasts
import ./game
import ./level { Level }
import ./link { Subject, town_code }
import ./making

// A link that the browser wouldn't copy, which shows until the player closes it.
var uncopied: (Subject, Text)? = none

pub fn send_puzzle() {
  packed = making.pack() else return
  puzzle = packed.unpack() catch flaw {
    toasts.show(flaw.wording)
    return
  }

  share(puzzle)
}

// A friend's puzzle is shared without the player's moves. In the harbor, it's the town.
pub fn share(level: Level) {
  match level.kind {
    :from_friend(code) => copy_link(:puzzle, code)
    :harbor => copy_link(:town, town_code(game.project))
    :numbered(_) => panic("a numbered puzzle has no link")
  }
}

action copy_link(subject: Subject, code: Text) {
  // The browser may be slow to answer, and the town may have changed since an earlier press.
  restart if running

  link = "{window.location.origin}{window.location.pathname}?{subject.name}={code}"
  if await Clipboard.write(link) {
    toasts.show("A link to this {subject.name} is copied.")
  } else {
    @uncopied = (subject, link)
  }
}

// A click outside doesn't close this, since it may be the second of a double click on Share.
pub view UncopiedLink() {
  if @uncopied is some((subject, link)) {
    <dialog.AlertDialog
      class="uncopied"
      aria-label="Share this {subject.name}"
      aria-describedby="why-uncopied"
      on.close={@uncopied = none}
    >
      <header class="row">
        <h2>"Share this {subject.name}"</h2>
        <button class="small end" on.click={@uncopied = none}>"Close"</button>
      </header>
      <p id="why-uncopied">
        "This browser wouldn't copy the link, so here it is, selected for you to copy by hand."
      </p>
      <textarea
        aria-label="Link to this {subject.name}"
        readonly
        autofocus
        rows="7"
        value={link}
        on.mount={keep_selected(element)}
      ></textarea>
    </dialog.AlertDialog>
  }
}

fn keep_selected(field: HTMLTextAreaElement) {
  field.select()
  field.on_focus(_ => field.select())
  field.on_click(_ => field.select())
}
