// A harbor town can be sent to a friend, in a link that holds its sketch. So can a puzzle, in one
// that holds its parcel.
import browser
import codec
import router
import widgets/dialog
import widgets/toasts
import ./game
import ./harbor { harbor }
import ./level { Level }
import ./making
import ./parcel
import ./project { Project }
import ./sketch

// What a link leads to. Its code is in the query, under this name.
type Subject = town | puzzle

// A link that the browser wouldn't copy, which shows until the player closes it.
var uncopied: (Subject, Text)? = none

// Whether no other tab was opening a town's link when this one did, once that's known.
var has_first_turn: Bool? = none

pub fn send_puzzle() {
  packed = making.pack() else return
  puzzle = packed.unpack() catch flaw {
    toasts.show(flaw.wording)
    return
  }

  share(puzzle)
}

// A friend's puzzle is shared without the player's moves. In the harbor, it's the town.
pub fn share(level: Level) {
  match level.kind {
    :from_friend(code) => copy_link(:puzzle, code)
    :harbor => copy_link(:town, link_code(game.project))
    :numbered(_) => panic("a numbered puzzle has no link")
  }
}

action copy_link(subject: Subject, code: Text) {
  // The browser may be slow to answer, and the town may have changed since an earlier press.
  restart if running

  link = "{window.location.origin}{window.location.pathname}?{subject.name}={code}"
  if await Clipboard.write(link) {
    toasts.show("A link to this {subject.name} is copied.")
  } else {
    @uncopied = (subject, link)
  }
}

// A click outside doesn't close this, since it may be the second of a double click on Share.
pub view UncopiedLink() {
  if @uncopied is some((subject, link)) {
    <dialog.AlertDialog
      class="uncopied"
      aria-label="Share this {subject.name}"
      aria-describedby="why-uncopied"
      on.close={@uncopied = none}
    >
      <header class="row">
        <h2>"Share this {subject.name}"</h2>
        <button class="small end" on.click={@uncopied = none}>"Close"</button>
      </header>
      <p id="why-uncopied">
        "This browser wouldn't copy the link, so here it is, selected for you to copy by hand."
      </p>
      <textarea
        aria-label="Link to this {subject.name}"
        readonly
        autofocus
        rows="7"
        value={link}
        on.mount={keep_selected(element)}
      ></textarea>
    </dialog.AlertDialog>
  }
}

fn keep_selected(field: HTMLTextAreaElement) {
  field.select()
  field.on_focus(_ => field.select())
  field.on_click(_ => field.select())
}

fn link_code(project: Project) -> Text { codec.base64_url(sketch.sketch_of(project.town)) }

fn read_link(code: Str) -> Project? {
  harbor.load(try sketch.parse((try codec.from_base64(code)).utf8_lossy()))
}

pub fn follow_link() {
  if router.query("town") is some(code) {
    await open_town(code)
  } else if router.query("puzzle") is some(code) {
    await open_puzzle(code)
  }
}

// Nobody may be looking at this tab yet, so the notice stays until it's closed.
fn refuse(subject: Subject) {
  toasts.show("The {subject.name} in that link couldn't be read.", kind: :error, duration: 0s)
  await game.catch_up()
  router.replace("?")
}

fn open_puzzle(code: Str) {
  puzzle = parcel.open_code(code) else return await refuse(:puzzle)
  await game.catch_up()
  game.receive(puzzle)

  // Until then, a reload would lose it.
  await game.saving.until_written_or_refused()
  router.replace("?")
}

fn open_town(code: Str) {
  shared = read_link(code) else return await refuse(:town)
  await game.catch_up()
  take_first_turn()
  await until @has_first_turn is not none
  router.replace("?")
  is_wanted = (@has_first_turn == true and not game.may_have_harbor_town())
    or await dialog.confirm(
      "Open the town from this link?",
      detail: "It will take the place of the one in your harbor.",
      accept: "Open it",
      decline: "Keep mine",
    )
  if is_wanted { game.replace_harbor(shared) }
}

// Links that open at the same moment could each find the harbor free, so only the one that gets a
// lock may take it unasked. That's held until every tab is sure to have heard of its town.
action take_first_turn() {
  skip if running

  if window.supports("LockManager") {
    _ = await navigator.locks.request("town link", LockOptions(if_available: true), lock => {
      @has_first_turn = lock is not none
      if lock is not none { await sleep(1m) }
    }) catch _ {
      none
    }
  }

  // A browser may have no locks to give.
  if @has_first_turn is none { @has_first_turn = true }
}
