// The state of the game, and everything that the player can do to it.
import storage
import extra/undo { History }
import widgets/dialog
import widgets/toasts
import ./harbor { harbor }
import ./hints { Hint, next_hint }
import ./level { Level, Stars, count_stars }
import ./making
import ./parcel
import ./progress { Progress }
import ./project { Project }
import ./puzzles { puzzles }
import ./sketch { town_of }
import ./sound
import ./survey { Survey }
import ./tools { Tool, explain }
import ./town { Cell }

const levels: List<Level> = puzzles + [harbor]

// Stet gives a recovery up after 20 seconds, without a word. So one that takes this long is
// doubted.
const slow_recovery = 15s

type Recovery = awaited | done | doubtful

// Only the area :unsent outlasts a crash. A player may have a save in :local, which is read until
// there's one in :unsent.
live older_save = storage.slot("progress", Progress {}, on.outside_change: follow_save())

live saved =
  storage.slot("progress", @older_save.value, area: :unsent, on.outside_change: follow_save())

// What a crash took from the save comes back a moment after the page opens. Anything that was saved
// before then would take its place, harbor and all, so until then the progress is held back.
var recovery = Recovery.awaited
var held_back: Progress? = none

task await_recovery {
  began = Clock.monotonic()

  // Nothing says when there was nothing to put back. But a tab's calls to the disk go in order, and
  // the recovery's is first, so it's over once any file has been looked for.
  _ = await Storage.get_file("recovery")
  @recovery = if Clock.monotonic() - began < slow_recovery { :done } else { :doubtful }
  save_held_back()
}

pub live progress = @held_back else @saved.value

pub var level = last_level(@progress)
pub var project = @progress.resume(@level)
var picked = Tool.build(@level.stock[0].0)
var history = History<Project>.new()

// How many puzzles had been forgotten when this level was opened.
var times_forgotten = @progress.times_forgotten

// Whatever was picked in the harbor, a click in the maker takes a block out.
pub live tool = if making.is_open { Tool.erase } else { @picked }

// Where the player is pointing, which may be outside the town, and the cell that the tool is on.
var pointed: Cell? = none
pub live cursor = aim(@tool)

// The last hint that was asked for, with the project that it was about.
var asked: (Hint, Project)? = none

pub live hint: Hint? = if @asked is some((hint, about))
    and about == @project
    and hint.tool == @tool {
  hint
} else {
  none
}

// While the maker is open, the page shows what's left of its draft, and the moves go there.
pub live shown = making.draft?.left else @project
pub live can_undo = if making.is_open { making.history.can_undo() } else { @history.can_undo() }
pub live can_redo = if making.is_open { making.history.can_redo() } else { @history.can_redo() }
pub live can_clear = (making.draft?.par() else @project.blocks_used()) > 0

pub live survey = Survey(@shown.town)
pub live par = @level.par()

pub live stars: Stars = if @par is some(par) {
  count_stars(@survey, @project.blocks_used(), par)
} else {
  0
}

pub live toolbox: List<Tool> = if making.is_open {
  []
} else {
  others: List<Tool> = if @project.has_fixed_shore() { [:erase] } else { [:shore, :erase] }
  @level.stock.map(((kind, _)) => Tool.build(kind)) + others
}

pub live puzzle_index = puzzles.find(@level)
pub live next_level = if @puzzle_index is some(index) { levels.get(index + 1) } else { none }

fn last_level(kept: Progress) -> Level {
  name = kept.last_level
  if kept.from_friends.has(name) and parcel.open_name(name) is some(puzzle) { return puzzle }
  levels.first_where(it => it.name == name) else levels[0]
}

pub fn open(chosen: Level) {
  change_progress(it => it.last_level = chosen.name)
  go_to(chosen)
}

// Opens a friend's puzzle, and keeps it. Nobody was asked, so if the recovery may have been given
// up, it's left to the first move to replace the save.
pub fn receive(puzzle: Level) {
  if @recovery == :done {
    change_progress(it => it.keep(puzzle))
  } else {
    hold_back(it => it.keep(puzzle))
  }

  go_to(puzzle)
}

pub fn until_saved(puzzle: Level) { await until @held_back is none and @progress.has(puzzle) }

pub fn forget(puzzle: Level) {
  change_progress(it => it.forget(puzzle))
  if @level == puzzle { open(levels[0]) }
}

fn go_to(chosen: Level) {
  if chosen == @level { return }
  making.end()
  @level = chosen
  @times_forgotten = @progress.times_forgotten
  @project = @progress.resume(chosen)
  @picked = @toolbox[0]
  @pointed = none
  @asked = none
  @history.clear()
}

// Waits for the recovery, and goes to the level that the page would have opened with but for a
// crash.
pub fn catch_up() {
  await until @recovery != :awaited
  last = last_level(@progress)
  if @level != last { open(last) }
}

pub fn may_have_harbor_town() -> Bool { @recovery != :done or @progress.sketches.has(harbor.name) }

pub fn pick(chosen: Tool) { @picked = chosen }

pub fn point_at(cell: Cell?) { @pointed = cell }

fn aim(used: Tool) -> Cell? { used.aim(@shown.town, try @pointed) }

pub fn use_tool(used: Tool) {
  cell = aim(used) else return
  if making.is_open { return making.lift(cell) }
  stars_before = @stars
  @history.change(edit @project, it => used.apply(edit it, cell)) catch refusal {
    toasts.show(explain(refusal, used))
    return
  }

  save()
  if @stars > stars_before { sound.cheer(@stars) } else { sound.plink(cell.story) }
}

pub fn ask_for_hint() {
  if @stars == 3 { return }
  answer = @level.answer else return
  next = next_hint(@project, town_of(answer)) else return
  @asked = (next, @project)
  @picked = next.tool
}

pub fn undo() {
  if making.is_open { return making.undo() }
  if @history.undo(edit @project) { save() }
}

pub fn redo() {
  if making.is_open { return making.redo() }
  if @history.redo(edit @project) { save() }
}

pub action clear() {
  skip if running

  if making.is_open { return making.put_all_back() }
  if @level != harbor {
    rebuild(@project.cleared())
    return
  }

  is_wanted = await dialog.confirm(
    "Clear your harbor?",
    accept: "Clear it",
    decline: "Keep it",
    is_destructive: true,
  )
  if not is_wanted { return }

  // While the question was open, a recovery may have changed the level, or another tab the shore.
  open(harbor)
  replace_harbor(@project.cleared())
}

pub fn replace_harbor(replacement: Project) {
  making.end()
  open(harbor)
  rebuild(replacement)
}

fn rebuild(replacement: Project) {
  @history.change(edit @project, it => it = replacement)
  save()
}

fn save() {
  (played, town, earned) = (@level, @project.town, @stars)

  // Another tab may have just forgotten this puzzle.
  change_progress(it => if it.has(played) { it.record(played, town, earned) })
}

fn change_progress(make_change: pure fn(edit Progress)) {
  if @recovery == :awaited { return hold_back(make_change) }
  save_held_back()
  @saved.change(make_change)
}

fn hold_back(make_change: pure fn(edit Progress)) {
  var early = @progress
  make_change(edit early)
  @held_back = early
}

fn save_held_back() {
  if @held_back.take() is some(early) { @saved.set(early) }
}

// Takes on what was recovered, or what another tab has built. The history and whatever was held
// back both go, since either could erase it.
fn follow_save() {
  @held_back = none
  if not @progress.has(@level) {
    // If no puzzle was forgotten, this one was lost to another link that opened at the same moment.
    if @progress.times_forgotten == @times_forgotten { receive(@level) } else { go_to(levels[0]) }
  }

  latest = @progress.resume(@level)
  if latest == @project { return }
  @project = latest
  @history.clear()
}
