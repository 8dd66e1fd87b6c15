// The state of the game, and everything that the player can do to it.
import storage
import extra/undo { History }
import widgets/dialog
import widgets/toasts
import ./harbor { harbor }
import ./hints { Hint, next_hint }
import ./level { Level, Stars, count_stars }
import ./making
import ./parcel
import ./progress { Progress }
import ./project { Project }
import ./puzzles { puzzles }
import ./save { Entry, Save, entries_of }
import ./shelf
import ./sketch { town_of }
import ./sound
import ./survey { Survey }
import ./tools { Tool, explain }
import ./town { Cell }

const levels: List<Level> = puzzles + [harbor]

// Stet gives a recovery up after 20 seconds, without a word. So one that takes this long is
// doubted.
const slow_recovery = 15s

type Recovery = awaited | done | doubtful

// A player may have a save that's all in one text, in :unsent or else in :local. It's only read.
live older_save = storage.slot("progress", Progress {}, on.outside_change: follow_save())

live all_in_one =
  storage.slot("progress", @older_save.value, area: :unsent, on.outside_change: follow_save())

live carried_on = entries_of(@all_in_one.value)

var saved = Save(find_entries())
live other_tabs = storage.watch(shelf.entry_prefix, on.outside_change: follow_save())
var is_backup_due = false
var has_failed_to_save = false

task warn_of_failure {
  run while @has_failed_to_save

  warning = "Your changes couldn't be saved on this device."
  _ = await toasts.show_with_button(warning, "Dismiss", kind: :error, duration: 0s)
}

// What a crash took from the save comes back a moment after the page opens. A move before then
// could be made on a town that's out of date, so until then the progress is held back.
var recovery = Recovery.awaited

task recover_and_back_up {
  began = Clock.monotonic()

  // Stet recovers an all-in-one save, and doesn't say when there was nothing to put back. But a
  // tab's calls to the disk go in order, and that one is first, so it's over once this one is.
  (names, backed_up) = await shelf.read_backups()
  _ = @saved.take_in(find_entries())
  @saved.recover(backed_up)
  @recovery = if Clock.monotonic() - began < slow_recovery { :done } else { :doubtful }
  save_held_back()
  show_save()

  var known = names
  loop {
    await until @is_backup_due
    @is_backup_due = false
    await shelf.back_up(@saved.entries(), edit known)
  }
}

pub live progress = @saved.progress()

pub var level = last_level(@progress)
pub var project = @progress.resume(@level)
var picked = Tool.build(@level.stock[0].0)
var history = History<Project>.new()

// Whatever was picked in the harbor, a click in the maker takes a block out.
pub live tool = if making.is_open { Tool.erase } else { @picked }

// Where the player is pointing, which may be outside the town, and the cell that the tool is on.
var pointed: Cell? = none
pub live cursor = aim(@tool)

// The last hint that was asked for, with the project that it was about.
var asked: (Hint, Project)? = none

pub live hint: Hint? = if @asked is some((hint, about))
    and about == @project
    and hint.tool == @tool {
  hint
} else {
  none
}

// While the maker is open, the page shows what's left of its draft, and the moves go there.
pub live shown = making.draft?.left else @project
pub live can_undo = if making.is_open { making.history.can_undo() } else { @history.can_undo() }
pub live can_redo = if making.is_open { making.history.can_redo() } else { @history.can_redo() }
pub live can_clear = (making.draft?.par() else @project.blocks_used()) > 0

pub live survey = Survey(@shown.town)
pub live par = @level.par()

pub live stars: Stars = if @par is some(par) {
  count_stars(@survey, @project.blocks_used(), par)
} else {
  0
}

pub live toolbox: List<Tool> = if making.is_open {
  []
} else {
  others: List<Tool> = if @project.has_fixed_shore() { [:erase] } else { [:shore, :erase] }
  @level.stock.map(((kind, _)) => Tool.build(kind)) + others
}

pub live puzzle_index = puzzles.find(@level)
pub live next_level = if @puzzle_index is some(index) { levels.get(index + 1) } else { none }

fn last_level(kept: Progress) -> Level {
  name = kept.last_level
  if kept.from_friends.has(name) and parcel.open_name(name) is some(puzzle) { return puzzle }
  levels.first_where(it => it.name == name) else levels[0]
}

pub fn open(chosen: Level) {
  change_progress(chosen, it => it.last_level = chosen.name)
  go_to(chosen)
}

// Opens a friend's puzzle, and keeps it. Nobody was asked, so if the recovery may have been given
// up, it's left to the first move to save it.
pub fn receive(puzzle: Level) {
  hold_back(puzzle, it => it.keep(puzzle))
  if @recovery == :done { save_held_back() }
  go_to(puzzle)
}

pub fn until_saved() {
  await until @saved.held_back.is_empty() or @has_failed_to_save
}

pub fn forget(puzzle: Level) {
  change_progress(puzzle, it => it.forget(puzzle))
  if @level == puzzle { open(levels[0]) }
}

fn go_to(chosen: Level) {
  if chosen == @level { return }
  making.end()
  @level = chosen
  @project = @progress.resume(chosen)
  @picked = @toolbox[0]
  @pointed = none
  @asked = none
  @history.clear()
}

// Waits for the recovery, and goes to the level that the page would have opened with but for a
// crash.
pub fn catch_up() {
  await until @recovery != :awaited
  last = last_level(@progress)
  if @level != last { open(last) }
}

pub fn may_have_harbor_town() -> Bool { @recovery != :done or @progress.sketches.has(harbor.name) }

pub fn pick(chosen: Tool) { @picked = chosen }

pub fn point_at(cell: Cell?) { @pointed = cell }

fn aim(used: Tool) -> Cell? { used.aim(@shown.town, try @pointed) }

pub fn use_tool(used: Tool) {
  cell = aim(used) else return
  if making.is_open { return making.lift(cell) }
  stars_before = @stars
  @history.change(edit @project, it => used.apply(edit it, cell)) catch refusal {
    toasts.show(explain(refusal, used))
    return
  }

  save()
  if @stars > stars_before { sound.cheer(@stars) } else { sound.plink(cell.story) }
}

pub fn ask_for_hint() {
  if @stars == 3 { return }
  answer = @level.answer else return
  next = next_hint(@project, town_of(answer)) else return
  @asked = (next, @project)
  @picked = next.tool
}

pub fn undo() {
  if making.is_open { return making.undo() }
  if @history.undo(edit @project) { save() }
}

pub fn redo() {
  if making.is_open { return making.redo() }
  if @history.redo(edit @project) { save() }
}

pub action clear() {
  skip if running

  if making.is_open { return making.put_all_back() }
  if @level != harbor {
    rebuild(@project.cleared())
    return
  }

  is_wanted = await dialog.confirm(
    "Clear your harbor?",
    accept: "Clear it",
    decline: "Keep it",
    is_destructive: true,
  )
  if not is_wanted { return }

  // While the question was open, a recovery may have changed the level, or another tab the shore.
  open(harbor)
  replace_harbor(@project.cleared())
}

pub fn replace_harbor(replacement: Project) {
  making.end()
  open(harbor)
  rebuild(replacement)
}

fn rebuild(replacement: Project) {
  @history.change(edit @project, it => it = replacement)
  save()
}

fn save() {
  (played, town, earned) = (@level, @project.town, @stars)

  // Another tab may have just forgotten this puzzle.
  change_progress(played, it => if it.has(played) { it.record(played, town, earned) })
}

fn change_progress(about: Level, make_change: pure fn(edit Progress)) {
  hold_back(about, make_change)
  if @recovery != :awaited { save_held_back() }
}

fn hold_back(about: Level, make_change: pure fn(edit Progress)) {
  was_behind = @saved.take_in(find_entries())
  @saved.change(about, Clock.now().ms(), make_change)
  if was_behind { show_save() }
}

// Whatever the browser refuses stays held back, and is tried again with the next change.
fn save_held_back() {
  for entry in @saved.held_back.values() {
    if shelf.store(entry) { @saved.mark_stored(entry.key) }
    @is_backup_due = true
  }

  @has_failed_to_save = not @saved.held_back.is_empty()
}

fn find_entries() -> List<Entry> { @carried_on + shelf.read_entries() }

// Takes on what another tab has done.
fn follow_save() {
  if not @saved.take_in(find_entries()) { return }
  if @recovery == :done { save_held_back() }
  show_save()
}

// If this level's town has changed, the history goes, since it could erase that change.
fn show_save() {
  if not @progress.has(@level) { go_to(levels[0]) }
  latest = @progress.resume(@level)
  if latest == @project { return }
  @project = latest
  @history.clear()
}
