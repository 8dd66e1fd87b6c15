// The state of the puzzle maker. It works on a copy of the harbor's town, and saves nothing.
import extra/undo { History }
import widgets/toasts
import ./draft { Draft, lacks }
import ./parcel { Parcel, spare_kinds }
import ./project { Project }
import ./sound
import ./town { Cell }

pub var draft: Draft? = none
pub var history = History<Draft?>.new()

// The draft as it was before any lift.
var untouched: Draft? = none

pub var title = ""
pub var spares: List<Int> = []

pub live is_open = @draft is not none

pub fn begin(built: Project) {
  missing = lacks(built)
  if not missing.is_empty() {
    toasts.show(missing.map(lack => lack.wording).join(" "))
    return
  }

  @draft = Draft(built)
  @untouched = @draft
  @title = ""
  @spares = spare_kinds.map(_ => 0)
}

pub fn end() {
  @draft = none
  @history.clear()
}

pub fn lift(cell: Cell) {
  var next = copy (@draft else return)
  next.lift(cell) catch refusal {
    toasts.show(refusal.wording)
    return
  }

  change_to(next)
  sound.plink(cell.story)
}

pub fn put_all_back() { change_to(@untouched) }

pub fn undo() { @history.undo(edit @draft) }

pub fn redo() { @history.redo(edit @draft) }

pub fn set_title(typed: Str) { @title = typed }

pub fn set_spares(index: Int, count: Int) { @spares[index] = count }

pub fn pack() -> Parcel? { Parcel(try @draft, @title, @spares) }

fn change_to(next: Draft?) { @history.change(edit @draft, it => it = next) }
