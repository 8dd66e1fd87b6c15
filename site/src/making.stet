// The state of the puzzle maker. It works on a copy of the harbor's town, and saves nothing.
import extra/undo { History }
import widgets/toasts
import ./draft { Draft, lacks }
import ./mode { Move, Scene }
import ./parcel { Parcel, spare_kinds }
import ./project { Project }
import ./sound
import ./survey { Survey }
import ./town { Cell }

// Everything that the maker has, from when it opens until it closes. Undo only changes the draft.
type Session {
  // The town before any lift, which Clear goes back to.
  built: Project,
  draft: Draft,
  history: History<Draft> = History<Draft>.new(),
  title: Text = "",
  spares: List<Int> = spare_kinds.map(_ => 0),
}

var session: Session? = none

pub live is_open = @session is not none
pub live draft = @session?.draft
pub live title = @session?.title else ""
pub live spares = @session?.spares else []

// The scene reads these and the draft, and not the session, so typing a title leaves it alone.
live can_undo = @session?.history.can_undo() else false
live can_redo = @session?.history.can_redo() else false

pub live survey = @draft.map(it => Frozen.of(Survey(it.left.town)))

pub live scene: Scene? = @draft.map(it => Scene {
  project: it.left,
  lifted: it.answer.blocks.filter((cell, _) => not it.left.town.blocks.has(cell)),
  tool: :erase,
  toolbox: [],
  outcome: Draft.outcome(it, _),
  keys: "The arrows move and Enter lifts.",
  can_undo: @can_undo,
  can_redo: @can_redo,
  can_clear: it.par() > 0,
})

pub fn begin(built: Project) {
  missing = lacks(built)
  if not missing.is_empty() {
    toasts.show(missing.map(lack => lack.wording).join(" "))
    return
  }

  @session = Session { built, draft: Draft(built) }
}

pub fn end() { @session = none }

pub fn play(move: Move) {
  edit open = @session else return
  match move {
    :use_tool(_, cell) => open.lift(cell)
    :undo => open.history.undo(edit open.draft)
    :redo => open.history.redo(edit open.draft)
    :clear => open.history.change(edit open.draft, it => it = Draft(open.built))
  }
}

fn Session.lift(edit self, cell: Cell) {
  @history.change(edit @draft, it => it.lift(cell)) catch refusal {
    toasts.show(refusal.wording)
    return
  }

  sound.plink(cell.story)
}

pub fn set_title(typed: Str) {
  if edit @session is some(open) { open.title = typed }
}

pub fn set_spares(index: Int, count: Int) {
  if edit @session is some(open) { open.spares[index] = count }
}

pub fn pack() -> Parcel? { Parcel(try @draft, @title, @spares) }
