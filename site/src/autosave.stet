// Keeps this tab's progress saved, brings it back after a crash, and follows the other tabs' work.
// save.stet has the rules for its entries, and shelf.stet says where they're kept.
import storage
import widgets/toasts
import ./level { Level }
import ./old_save { all_in_one_save }
import ./progress { Progress }
import ./save { Entry, Save }
import ./shelf

// What a crash took from the save comes back a moment after the page opens.
type Recovery = awaited | done | doubtful

// Stet gives a recovery up after 20 seconds, without a word. So one that takes this long is
// doubted.
const slow_recovery = 15s

// Whether the player made a change, or the page made it without asking them.
pub type Cause = player | page

// Until the recovery is over, any change could be to a town that's out of date. If it may have been
// given up, a write could replace what wasn't recovered, so it's left to the player to cause one.
table may_write(recovery: Recovery, cause: Cause) -> Bool {
  :awaited  | _       => false
  :doubtful | :page   => false
  :doubtful | :player => true
  :done     | _       => true
}

// `on.outside_change` runs when the recovery or another tab may have changed the progress.
pub helper autosave(on.outside_change) {
  live old_save = all_in_one_save(on.outside_change: follow_other_tabs())
  var saved = Save(find_entries())
  live other_tabs = storage.watch(shelf.entry_prefix, on.outside_change: follow_other_tabs())
  var recovery = Recovery.awaited
  var is_backup_due = false
  var has_failed = false

  pub live progress = @saved.progress()

  // Whether the progress is known to have everything that a crash may have taken.
  pub live is_recovered = @recovery == :done

  task warn_of_failure {
    run while @has_failed

    warning = "Your changes couldn't be saved on this device."
    _ = await toasts.show_with_button(warning, "Dismiss", kind: :error, duration: 0s)
  }

  task recover_and_back_up {
    began = Clock.monotonic()

    // Stet recovers an all-in-one save, and doesn't say when there was nothing to put back. But a
    // tab's calls to the disk go in order, and that one is first, so it's over once this one is.
    (names, backed_up) = await shelf.read_backups()
    _ = @saved.take_in(find_entries())
    @saved.recover(backed_up)
    @recovery = if Clock.monotonic() - began < slow_recovery { :done } else { :doubtful }

    // The player may have made moves meanwhile.
    write_if_allowed(:player)
    on.outside_change()

    var known = names
    loop {
      await until @is_backup_due
      @is_backup_due = false
      await shelf.back_up(@saved.entries(), edit known)
    }
  }

  // The progress has the change at once, and the browser gets it when it may be written.
  pub fn change(level: Level, cause: Cause, make_change: pure fn(edit Progress)) {
    was_behind = @saved.take_in(find_entries())
    @saved.change(level, Clock.now().ms(), make_change)
    if was_behind { on.outside_change() }
    write_if_allowed(cause)
  }

  pub fn until_recovery_ends() { await until @recovery != :awaited }

  pub fn until_written_or_refused() { await until @saved.held_back.is_empty() or @has_failed }

  fn follow_other_tabs() {
    if not @saved.take_in(find_entries()) { return }
    write_if_allowed(:page)
    on.outside_change()
  }

  // Whatever isn't written now is tried again with the next change.
  fn write_if_allowed(cause: Cause) {
    if not may_write(@recovery, cause) { return }
    if not @saved.held_back.is_empty() { @is_backup_due = true }
    shelf.store_held_back(edit @saved)
    @has_failed = not @saved.held_back.is_empty()
  }

  fn find_entries() -> List<Entry> { @old_save.entries + shelf.read_entries() }
}
