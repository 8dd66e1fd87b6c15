// The level that's open, and the moves that the player can make in it.
import extra/undo { History }
import widgets/dialog
import widgets/toasts
import ./autosave { autosave }
import ./harbor { harbor }
import ./hints { Hint, next_hint }
import ./level { Level, Stars, count_stars }
import ./making
import ./mode { Move, Scene }
import ./parcel
import ./progress { Progress }
import ./project { Project }
import ./puzzles { puzzles }
import ./sketch { town_of }
import ./sound
import ./survey { Survey }
import ./tools { Tool, explain }
import ./town { Cell }

const levels: List<Level> = puzzles + [harbor]

pub live saving = autosave(on.outside_change: follow_progress())
pub live progress = @saving.progress

pub var level = last_level(@progress)
pub var project = @progress.resume(@level)
var picked = Tool.build(@level.stock[0].0)
var history = History<Project>.new()

// Where the player is pointing, which may be outside the town.
pub var pointed: Cell? = none

// The last hint that was asked for, with the project that it was about.
var asked: (Hint, Project)? = none

pub live hint: Hint? = if @asked is some((hint, about))
    and about == @project
    and hint.tool == @picked {
  hint
} else {
  none
}

pub live survey = Frozen.of(Survey(@project.town))
pub live par = @level.par()

pub live stars: Stars = if @par is some(par) {
  count_stars(@survey, @project.blocks_used(), par)
} else {
  0
}

live toolbox: List<Tool> = {
  others: List<Tool> = if @level.kind is :harbor { [:shore, :erase] } else { [:erase] }
  @level.stock.map(((kind, _)) => Tool.build(kind)) + others
}

pub live scene = Scene {
  project: @project,
  lifted: Map(),
  tool: @picked,
  toolbox: @toolbox,
  outcome: Tool.outcome(@picked, @project, _),
  keys: "The arrows move, Enter builds and Delete removes.",
  can_undo: @history.can_undo(),
  can_redo: @history.can_redo(),
  can_clear: @project.blocks_used() > 0,
}

// The harbor comes after the last puzzle.
pub live next_level = if @level.kind is :numbered(number) { levels.get(number) } else { none }

fn last_level(kept: Progress) -> Level {
  name = kept.last_level
  if kept.from_friends.has(name) and parcel.open_name(name) is some(puzzle) { return puzzle }
  levels.first_where(it => it.name == name) else levels[0]
}

pub fn open(chosen: Level) {
  @saving.change(chosen, :player, it => it.last_level = chosen.name)
  go_to(chosen)
}

// Opens a friend's puzzle that came in a link, and keeps it without asking.
pub fn receive(puzzle: Level) {
  @saving.change(puzzle, :page, it => it.keep(puzzle))
  go_to(puzzle)
}

pub fn forget(puzzle: Level) {
  @saving.change(puzzle, :player, it => it.forget(puzzle))
  if @level == puzzle { open(levels[0]) }
}

fn go_to(chosen: Level) {
  if chosen == @level { return }
  making.end()
  @level = chosen
  @project = @progress.resume(chosen)
  @picked = @toolbox[0]
  @pointed = none
  @asked = none
  @history.clear()
}

// Shows what the recovery or another tab has done. If this level's town has changed, the history
// goes, since it could erase that change.
fn follow_progress() {
  if not @progress.has(@level) { go_to(levels[0]) }
  latest = @progress.resume(@level)
  if latest == @project { return }
  @project = latest
  @history.clear()
}

// Waits for the recovery, and goes to the level that the page would have opened with but for a
// crash.
pub fn catch_up() {
  await @saving.until_recovery_ends()
  last = last_level(@progress)
  if @level != last { open(last) }
}

pub fn may_have_harbor_town() -> Bool {
  not @saving.is_recovered or @progress.sketches.has(harbor.name)
}

pub fn pick(chosen: Tool) { @picked = chosen }

pub fn point_at(cell: Cell?) { @pointed = cell }

pub fn ask_for_hint() {
  if @stars == 3 { return }
  answer = @level.answer else return
  next = next_hint(@project, town_of(answer)) else return
  @asked = (next, @project)
  @picked = next.tool
}

pub fn play(move: Move) {
  match move {
    :use_tool(used, cell) => use_tool(used, cell)
    :undo => if @history.undo(edit @project) { record_town() }
    :redo => if @history.redo(edit @project) { record_town() }
    :clear => clear()
  }
}

fn use_tool(used: Tool, cell: Cell) {
  stars_before = @stars
  @history.change(edit @project, it => used.apply(edit it, cell)) catch refusal {
    toasts.show(explain(refusal, used))
    return
  }

  record_town()
  if @stars > stars_before { sound.cheer(@stars) } else { sound.plink(cell.story) }
}

action clear() {
  skip if running

  if @level.kind is not :harbor {
    rebuild(@project.cleared())
    return
  }

  is_wanted = await dialog.confirm(
    "Clear your harbor?",
    accept: "Clear it",
    decline: "Keep it",
    is_destructive: true,
  )
  if not is_wanted { return }

  // While the question was open, a recovery may have changed the level, or another tab the shore.
  open(harbor)
  replace_harbor(@project.cleared())
}

pub fn replace_harbor(replacement: Project) {
  making.end()
  open(harbor)
  rebuild(replacement)
}

fn rebuild(replacement: Project) {
  @history.change(edit @project, it => it = replacement)
  record_town()
}

fn record_town() {
  (played, town, earned) = (@level, @project.town, @stars)

  // Another tab may have just forgotten this puzzle.
  @saving.change(played, :player, it => if it.has(played) { it.record(played, town, earned) })
}
