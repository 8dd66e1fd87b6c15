// A harbor town can be sent to a friend, in a link that holds its sketch.
import browser
import codec
import router
import widgets/dialog
import widgets/toasts
import ./game
import ./harbor { harbor }
import ./project { Project }
import ./sketch

pub action copy_link() {
  skip if running

  code = codec.base64_url(sketch.sketch_of(game.project.town))
  link = "{window.location.origin}{window.location.pathname}?town={code}"
  is_copied = await Clipboard.write(link)
  toasts.show(
    if is_copied { "A link to this town is copied." } else { "This browser wouldn't copy it." }
  )
}

fn read_link(code: Str) -> Project? {
  town = try sketch.parse((try codec.from_base64(code)).utf8_lossy())
  var project = harbor.begin()
  if project.adopt(town) { project } else { none }
}

pub fn follow_link() {
  code = router.query("town") else return
  await game.catch_up()
  router.replace("?")
  shared = read_link(code) else {
    toasts.show("The town in that link couldn't be read.")
    return
  }

  is_wanted = not game.may_have_harbor_town()
    or await dialog.confirm(
      "Open the town from this link?",
      detail: "It will take the place of the one in your harbor.",
      accept: "Open it",
      decline: "Keep mine",
    )
  if is_wanted { game.replace_harbor(shared) }
}
