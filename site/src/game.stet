// The state of the game, and everything that the player can do to it.
import extra/undo { History }
import widgets/dialog
import widgets/toasts
import ./autosave { autosave }
import ./harbor { harbor }
import ./hints { Hint, next_hint }
import ./level { Level, Stars, count_stars }
import ./making
import ./parcel
import ./progress { Progress }
import ./project { Project }
import ./puzzles { puzzles }
import ./sketch { town_of }
import ./sound
import ./survey { Survey }
import ./tools { Tool, explain }
import ./town { Cell }

const levels: List<Level> = puzzles + [harbor]

pub live saving = autosave(on.outside_change: follow_progress())
pub live progress = @saving.progress

pub var level = last_level(@progress)
pub var project = @progress.resume(@level)
var picked = Tool.build(@level.stock[0].0)
var history = History<Project>.new()

// Whatever was picked in the harbor, a click in the maker takes a block out.
pub live tool = if making.is_open { Tool.erase } else { @picked }

// Where the player is pointing, which may be outside the town, and the cell that the tool is on.
var pointed: Cell? = none
pub live cursor = aim(@tool)

// The last hint that was asked for, with the project that it was about.
var asked: (Hint, Project)? = none

pub live hint: Hint? = if @asked is some((hint, about))
    and about == @project
    and hint.tool == @tool {
  hint
} else {
  none
}

// While the maker is open, the page shows what's left of its draft, and the moves go there.
pub live shown = making.draft?.left else @project
pub live can_undo = if making.is_open { making.history.can_undo() } else { @history.can_undo() }
pub live can_redo = if making.is_open { making.history.can_redo() } else { @history.can_redo() }
pub live can_clear = (making.draft?.par() else @project.blocks_used()) > 0

pub live survey = Survey(@shown.town)
pub live par = @level.par()

pub live stars: Stars = if @par is some(par) {
  count_stars(@survey, @project.blocks_used(), par)
} else {
  0
}

pub live toolbox: List<Tool> = if making.is_open {
  []
} else {
  others: List<Tool> = if @project.has_fixed_shore() { [:erase] } else { [:shore, :erase] }
  @level.stock.map(((kind, _)) => Tool.build(kind)) + others
}

pub live puzzle_index = puzzles.find(@level)
pub live next_level = if @puzzle_index is some(index) { levels.get(index + 1) } else { none }

fn last_level(kept: Progress) -> Level {
  name = kept.last_level
  if kept.from_friends.has(name) and parcel.open_name(name) is some(puzzle) { return puzzle }
  levels.first_where(it => it.name == name) else levels[0]
}

pub fn open(chosen: Level) {
  @saving.change(chosen, :player, it => it.last_level = chosen.name)
  go_to(chosen)
}

// Opens a friend's puzzle that came in a link, and keeps it without asking.
pub fn receive(puzzle: Level) {
  @saving.change(puzzle, :page, it => it.keep(puzzle))
  go_to(puzzle)
}

pub fn forget(puzzle: Level) {
  @saving.change(puzzle, :player, it => it.forget(puzzle))
  if @level == puzzle { open(levels[0]) }
}

fn go_to(chosen: Level) {
  if chosen == @level { return }
  making.end()
  @level = chosen
  @project = @progress.resume(chosen)
  @picked = @toolbox[0]
  @pointed = none
  @asked = none
  @history.clear()
}

// Shows what the recovery or another tab has done. If this level's town has changed, the history
// goes, since it could erase that change.
fn follow_progress() {
  if not @progress.has(@level) { go_to(levels[0]) }
  latest = @progress.resume(@level)
  if latest == @project { return }
  @project = latest
  @history.clear()
}

// Waits for the recovery, and goes to the level that the page would have opened with but for a
// crash.
pub fn catch_up() {
  await @saving.until_recovery_ends()
  last = last_level(@progress)
  if @level != last { open(last) }
}

pub fn may_have_harbor_town() -> Bool {
  not @saving.is_recovered or @progress.sketches.has(harbor.name)
}

pub fn pick(chosen: Tool) { @picked = chosen }

pub fn point_at(cell: Cell?) { @pointed = cell }

fn aim(used: Tool) -> Cell? { used.aim(@shown.town, try @pointed) }

pub fn use_tool(used: Tool) {
  cell = aim(used) else return
  if making.is_open { return making.lift(cell) }
  stars_before = @stars
  @history.change(edit @project, it => used.apply(edit it, cell)) catch refusal {
    toasts.show(explain(refusal, used))
    return
  }

  record_town()
  if @stars > stars_before { sound.cheer(@stars) } else { sound.plink(cell.story) }
}

pub fn ask_for_hint() {
  if @stars == 3 { return }
  answer = @level.answer else return
  next = next_hint(@project, town_of(answer)) else return
  @asked = (next, @project)
  @picked = next.tool
}

pub fn undo() {
  if making.is_open { return making.undo() }
  if @history.undo(edit @project) { record_town() }
}

pub fn redo() {
  if making.is_open { return making.redo() }
  if @history.redo(edit @project) { record_town() }
}

pub action clear() {
  skip if running

  if making.is_open { return making.put_all_back() }
  if @level != harbor {
    rebuild(@project.cleared())
    return
  }

  is_wanted = await dialog.confirm(
    "Clear your harbor?",
    accept: "Clear it",
    decline: "Keep it",
    is_destructive: true,
  )
  if not is_wanted { return }

  // While the question was open, a recovery may have changed the level, or another tab the shore.
  open(harbor)
  replace_harbor(@project.cleared())
}

pub fn replace_harbor(replacement: Project) {
  making.end()
  open(harbor)
  rebuild(replacement)
}

fn rebuild(replacement: Project) {
  @history.change(edit @project, it => it = replacement)
  record_town()
}

fn record_town() {
  (played, town, earned) = (@level, @project.town, @stars)

  // Another tab may have just forgotten this puzzle.
  @saving.change(played, :player, it => if it.has(played) { it.record(played, town, earned) })
}
