// Opening the town or the puzzle in the link that the page was loaded by.
import browser
import router
import widgets/dialog
import widgets/toasts
import ./game
import ./link { Subject, read_town_code }
import ./parcel

// This tab's turn among those that are opening a town's link at the same moment.
type Turn = unknown | first | later

var turn = Turn.unknown

pub fn follow_link() {
  if router.query("town") is some(code) {
    await receive_town(code)
  } else if router.query("puzzle") is some(code) {
    await receive_puzzle(code)
  }
}

fn receive_puzzle(code: Str) {
  puzzle = parcel.open_code(code) else return await refuse(:puzzle)
  await game.catch_up()
  game.receive(puzzle)

  // Until then, a reload would lose it.
  await game.saving.until_written_or_refused()
  drop_link()
}

fn receive_town(code: Str) {
  shared = read_town_code(code) else return await refuse(:town)
  await game.catch_up()
  take_turn()
  await until @turn != :unknown
  drop_link()
  is_wanted = (@turn == :first and not game.may_have_harbor_town())
    or await dialog.confirm(
      "Open the town from this link?",
      detail: "It will take the place of the one in your harbor.",
      accept: "Open it",
      decline: "Keep mine",
    )
  if is_wanted { game.replace_harbor(shared) }
}

// Nobody may be looking at this tab yet, so the notice stays until it's closed.
fn refuse(subject: Subject) {
  toasts.show("The {subject.name} in that link couldn't be read.", kind: :error, duration: 0s)
  await game.catch_up()
  drop_link()
}

// Takes the link out of the address, so that a reload doesn't follow it again.
fn drop_link() { router.replace("?") }

// Links that open at the same moment could each find the harbor free, so only the one that gets a
// lock may take it unasked. That's held until every tab is sure to have heard of its town.
action take_turn() {
  skip if running

  if window.supports("LockManager") {
    _ = await navigator.locks.request("town link", LockOptions(if_available: true), lock => {
      @turn = if lock is none { :later } else { :first }
      if @turn == :first { await sleep(1m) }
    }) catch _ {
      none
    }
  }

  // A browser may have no locks to give.
  if @turn == :unknown { @turn = :first }
}
