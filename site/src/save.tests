import json
import ./builder { street_puzzle }
import ./harbor { harbor }
import ./parcel { Parcel }
import ./player { save_with_friends }
import ./puzzles { puzzles }

type Deed = open | keep | forget | build(u8, Stars)

fn friend(title: Str) -> Level { Parcel { ..street_puzzle(), title }.unpack() }

fn carry_out(edit progress: Progress, level: Level, deed: Deed) {
  match deed {
    :open => progress.last_level = level.name
    :keep => if level.kind is :from_friend(_) { progress.keep(level) }
    :forget => if level.kind is :from_friend(_) { progress.forget(level) }
    :build(column, stars) => {
      var town = level.begin().town
      town.quay[Int(column) % town.columns()] = false
      if progress.has(level) { progress.record(level, town, stars) }
    }
  }
}

// A level with no stars may or may not be listed with none.
fn tidied(progress: Progress) -> Progress {
  Progress { ..progress, stars: progress.stars.filter((_, best) => best > 0) }
}

fn play(edit save: Save, level: Level, now: Int, deed: Deed) {
  save.change(level, now, it => carry_out(edit it, level, deed))
}

fn store(edit save: Save, edit browser: Map<Key, Entry>) {
  for entry in save.held_back.values() {
    browser[entry.key] = json.decode<Entry>(json.encode(entry))
    save.mark_stored(entry.key)
  }
}

fn some_levels() -> List<Level> {
  [puzzles[0], harbor, friend("Played"), friend("Dropped"), friend("a"), friend("b")]
}

test "the entries hold just what one whole progress would, whatever the clock says" (
  is_carried_on: Bool,
  steps: List<(u8, Deed, i8, Bool)>,
) {
  levels = some_levels()
  var model = if is_carried_on { json.decode<Progress>(save_with_friends) } else { Progress {} }
  carried_on = entries_of(model)
  var save = Save(carried_on), browser = Map<Key, Entry>()
  for (index, deed, now, can_store) in steps {
    level = levels[Int(index) % levels.size]
    carry_out(edit model, level, deed)
    play(edit save, level, now, deed)
    if can_store {
      store(edit save, edit browser)
      expect Save(carried_on + browser.values()).progress() == tidied(model)
    }

    expect not save.take_in(carried_on + browser.values())
    expect save.progress() == tidied(model)
  }
}

// What a player would see of a level.
fn state_of(progress: Progress, level: Level) -> (Bool, Stars, Text) {
  (progress.has(level), progress.best(level), progress.sketches.get(level.name) else "")
}

// A tab may do any of these at any time. `peek` and `recover` give it the browser's texts or its
// backups as they once were, and a crash leaves the texts as they once were.
type Step = play(Deed, i8) | peek(u8) | recover(u8) | crash(u8)

test "however far behind the other tabs are, a crash loses nothing of any tab's level" (
  steps: List<(u8, Step)>,
) {
  levels = some_levels()
  var model = json.decode<Progress>(save_with_friends)
  carried_on = entries_of(model)
  var tabs = levels.map(_ => Save(carried_on)), browser = Map<Key, Entry>()
  var past = [browser].list(), backups = List<Entry>()
  for (choice, step) in steps {
    index = Int(choice) % levels.size
    match step {
      :play(deed, now) => {
        carry_out(edit model, levels[index], deed)
        play(edit tabs[index], levels[index], now, deed)
      }
      :peek(age) => {
        // A tab always sees its own writes, so this only lags in other tabs' levels.
        own = tabs[index].entries().filter(entry => keys_of(levels[index].name).has(entry.key))
        _ = tabs[index].take_in(carried_on + past[Int(age) % past.size].values() + own)
      }
      :recover(count) => tabs[index].recover(backups[..min(Int(count), backups.size)])
      :crash(age) => {
        browser = past[Int(age) % past.size]
        for edit tab in tabs {
          tab = Save(carried_on + browser.values())
          tab.recover(backups)
        }
      }
    }

    if not tabs[index].held_back.is_empty() { backups.extend(tabs[index].entries()) }
    for edit tab in tabs { store(edit tab, edit browser) }
    past.push(browser)
    for number, level in levels {
      _ = tabs[number].take_in(carried_on + browser.values())
      store(edit tabs[number], edit browser)
      expect state_of(tabs[number].progress(), level) == state_of(model, level)
    }
  }
}

test "two tabs that change one level in the same millisecond end up with the same town" {
  var first = Save([]), second = Save([]), browser = Map<Key, Entry>()
  one = u8(each(0, 1))
  play(edit first, harbor, 5, :build(one, 0))
  play(edit second, harbor, 5, :build(1 - one, 0))
  store(edit first, edit browser)
  store(edit second, edit browser)
  _ = first.take_in(browser.values())
  store(edit first, edit browser)
  _ = second.take_in(browser.values())
  expect first.progress() == second.progress() and second.held_back.is_empty()
}

test "an all-in-one save that Stet recovers counts over the one that was backed up" {
  var towns = [Progress {}, Progress {}]
  for column in 0..2 { carry_out(edit towns[column], harbor, :build(u8(column), 0)) }
  (stale, recovered) = each((towns[0], towns[1]), (towns[1], towns[0]))
  var save = Save(entries_of(stale))
  expect save.take_in(entries_of(recovered))
  save.recover(entries_of(stale))
  expect save.progress() == tidied(recovered) and save.held_back.is_empty()
}
