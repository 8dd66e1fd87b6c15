// The state of the puzzle maker. It works on a copy of the harbor's town, and saves nothing.
import extra/undo { History }
import widgets/toasts
import ./draft { Draft, lacks }
import ./project { Project }
import ./sound
import ./town { Cell }

pub var draft: Draft? = none
pub var history = History<Draft?>.new()

// The draft as it was before any lift.
var untouched: Draft? = none

pub live is_open = @draft is not none

pub fn begin(built: Project) {
  missing = lacks(built)
  if not missing.is_empty() {
    toasts.show(missing.map(lack => lack.wording).join(" "))
    return
  }

  @draft = Draft(built)
  @untouched = @draft
}

pub fn end() {
  @draft = none
  @history.clear()
}

pub fn lift(cell: Cell) {
  var next = copy (@draft else return)
  next.lift(cell) catch refusal {
    toasts.show(refusal.wording)
    return
  }

  change_to(next)
  sound.plink(cell.story)
}

pub fn put_all_back() { change_to(@untouched) }

pub fn undo() { @history.undo(edit @draft) }

pub fn redo() { @history.redo(edit @draft) }

fn change_to(next: Draft?) { @history.change(edit @draft, it => it = next) }
