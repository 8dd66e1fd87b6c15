// Earlier versions of the page saved the whole progress in one text. That's still read, but it's
// never written.
import storage
import ./progress { Progress }
import ./save { entries_of }

// The first version kept its text in :local, and a later one in :unsent. If a player has both, only
// the later one counts.
pub helper all_in_one_save(on.outside_change) {
  live in_local = storage.slot("progress", Progress {}, on.outside_change: on.outside_change())

  live in_unsent =
    storage.slot("progress", @in_local.value, area: :unsent, on.outside_change: on.outside_change())

  pub live entries = entries_of(@in_unsent.value)
}
