// A harbor town can be sent to a friend, in a link that holds its sketch.
import browser
import codec
import router
import widgets/dialog
import widgets/toasts
import ./game
import ./harbor { harbor }
import ./project { Project }
import ./sketch

// A link that the browser wouldn't copy, which shows until the player closes it.
var uncopied: Text? = none

pub action copy_link() {
  // The browser may be slow to answer, and the town may have changed since an earlier press.
  restart if running

  link = "{window.location.origin}{window.location.pathname}?town={link_code(game.project)}"
  if await Clipboard.write(link) {
    toasts.show("A link to this town is copied.")
  } else {
    @uncopied = link
  }
}

// A click outside doesn't close this, since it may be the second of a double click on Share.
pub view UncopiedLink() {
  if @uncopied is some(link) {
    <dialog.AlertDialog
      class="uncopied"
      aria-label="Share this town"
      aria-describedby="why-uncopied"
      on.close={@uncopied = none}
    >
      <header class="row">
        <h2>"Share this town"</h2>
        <button class="small end" on.click={@uncopied = none}>"Close"</button>
      </header>
      <p id="why-uncopied">
        "This browser wouldn't copy the link, so here it is, selected for you to copy by hand."
      </p>
      <textarea
        aria-label="Link to this town"
        readonly
        autofocus
        rows="7"
        value={link}
        on.mount={keep_selected(element)}
      ></textarea>
    </dialog.AlertDialog>
  }
}

fn keep_selected(field: HTMLTextAreaElement) {
  field.select()
  field.on_focus(_ => field.select())
  field.on_click(_ => field.select())
}

fn link_code(project: Project) -> Text { codec.base64_url(sketch.sketch_of(project.town)) }

fn read_link(code: Str) -> Project? {
  town = try sketch.parse((try codec.from_base64(code)).utf8_lossy())
  var project = harbor.begin()
  if project.adopt(town) { project } else { none }
}

pub fn follow_link() {
  code = router.query("town") else return
  await game.catch_up()
  router.replace("?")
  shared = read_link(code) else {
    toasts.show("The town in that link couldn't be read.")
    return
  }

  is_wanted = not game.may_have_harbor_town()
    or await dialog.confirm(
      "Open the town from this link?",
      detail: "It will take the place of the one in your harbor.",
      accept: "Open it",
      decline: "Keep mine",
    )
  if is_wanted { game.replace_harbor(shared) }
}
