// Where the save's entries are kept. Each has a text in :local, which is quick to read and which
// other tabs hear of, but a crash can take a minute of those. So there are backups on the disk too.
//
// The area :unsent won't do for this. It puts back one tab's view of all of its texts, over
// whatever another tab has written meanwhile.
import json { Json }
import page
import ./save { Entry, Save }

pub const entry_prefix = "entry/"
const backup_prefix = "backup/"

data Backup { entries: List<Entry> }
Backup is Json { is_saved = true }

// One that can't be read is passed over.
pub fn read_entries() -> List<Entry> {
  var entries = List<Entry>()
  for name in Storage.keys(:local) {
    if not name.starts_with(entry_prefix) { continue }
    entries.push(json.try_decode<Entry>(Storage.get(:local, name) else continue) else continue)
  }

  entries
}

// Whatever the browser refuses stays held back.
pub fn store_held_back(edit saved: Save) {
  for entry in saved.held_back.values() {
    if store(entry) { saved.mark_stored(entry.key) }
  }
}

fn store(entry: Entry) -> Bool {
  Storage.set(:local, "{entry_prefix}{entry.key.part.name}/{entry.key.digest}", json.encode(entry))
}

// The names of the backups that could be read, and all of their entries.
pub fn read_backups() -> (List<Text>, List<Entry>) {
  var names = List<Text>(), entries = List<Entry>()
  for (name, file) in await Storage.files(backup_prefix) else [] {
    backup = json.try_decode<Backup>(await Files.read_text(file) else continue) else continue
    names.push(name)
    entries.extend(backup.entries)
  }

  (names, entries)
}

// A backup is never overwritten, since another tab's may have what this tab hasn't seen. `known`
// names those that these entries have taken in, which go once the new one is on the disk.
pub fn back_up(entries: [Entry], edit known: List<Text>) {
  name = backup_prefix + page.uuid()
  file = Files.from_bytes("backup.json", "application/json", json.encode(Backup { entries }))
  if not await Storage.set_file(name, file) { return }
  for outdated in replace(edit known, [name]) { _ = await Storage.set_file(outdated, none) }
}
