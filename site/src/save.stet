// How the progress is saved. Tabs have no lock on the browser's storage, and each sees the others'
// writes late. So every fact has an entry of its own, a tab only makes entries for the level that
// it changed, and wherever two entries meet, the newer one counts.
import codec
import json { Json }
import sha256
import ./level { Level, Stars }
import ./progress { Progress }

pub type Part = place | stars | town | last_level

// A level goes by its name's digest, so that nothing of a forgotten puzzle is left in its keys.
pub data Key { digest: Text, part: Part }

// The puzzles that have a place are listed under "From friends", in the order of their stamps.
pub type Fact =
  | place(name: Text)
  | stars(name: Text, best: Stars)
  | town(name: Text, sketch: Text)
  | last_level(name: Text)
  | nothing

pub data Entry { key: Key, stamp: Int, fact: Fact }
pub Entry is Json { is_saved = true }

const last_level_key = Key { digest: "", part: :last_level }

fn digest_of(name: Str) -> Text { codec.hex(sha256.sha256(name)) }

fn fact_of(progress: Progress, name: Str, part: Part) -> Fact {
  match part {
    :place if progress.from_friends.has(name) => :place(name)
    :stars if progress.stars.get(name) is some(best) and best > 0 => :stars(name, best)
    :town if progress.sketches.get(name) is some(sketch) => :town(name, sketch)
    :last_level if progress.last_level != "" => :last_level(progress.last_level)
    else => :nothing
  }
}

fn keys_of(name: Str) -> List<Key> {
  digest = digest_of(name)
  [Key { digest, part: :place }, Key { digest, part: :stars }, Key { digest, part: :town }]
}

// Stamps up to 0 only give the order of an all-in-one save's puzzles, and say nothing of age. Every
// tab has to settle a tie in the same way.
fn Entry.is_newer(self, other: Entry) -> Bool {
  claim if result { @stamp >= other.stamp } else { @stamp <= max(other.stamp, 0) }

  if @stamp <= 0 { return false }
  if @stamp != other.stamp { @stamp > other.stamp } else { json.encode(self) > json.encode(other) }
}

// These have that entry, or one that's as recent.
spec fn covers(entries: Map<Key, Entry>, entry: Entry) -> Bool {
  kept = entries.get(entry.key) else return false
  entry.stamp <= 0 or kept.stamp >= entry.stamp
}

fn newest_of(entries: [Entry]) -> Map<Key, Entry> {
  claim every key, entry in result { entry.key == key and entries.has(entry) }
  claim every entry in entries { covers(result, entry) }

  var newest = Map<Key, Entry>()
  for entry in entries {
    if newest.get(entry.key) is some(rival) and not entry.is_newer(rival) { continue }
    newest[entry.key] = entry
  }

  newest
}

// A player may have a save that's all in one text. Its entries are older than any other.
pub fn entries_of(all_in_one: Progress) -> List<Entry> {
  var entries = List<Entry>()
  names = Set.of(all_in_one.from_friends + all_in_one.sketches.keys() + all_in_one.stars.keys())
  for name in names {
    stamp = -(all_in_one.from_friends.find(name) else 0)
    for key in keys_of(name) {
      entries.push(Entry { key, stamp, fact: fact_of(all_in_one, name, key.part) })
    }
  }

  entries.push(Entry { key: last_level_key, stamp: 0, fact: fact_of(all_in_one, "", :last_level) })
  entries.filter(entry => entry.fact != :nothing)
}

pub type Save {
  // What the browser had at the last look.
  stored: Map<Key, Entry>,
  // What should be stored, and isn't yet.
  pub readonly held_back: Map<Key, Entry>,
}

pub fn Save.new(found: [Entry]) -> Save { Save { stored: newest_of(found), held_back: Map() } }

pub fn Save.entries(self) -> List<Entry> {
  @stored.values().filter(entry => not @held_back.has(entry.key)) + @held_back.values()
}

pub fn Save.progress(self) -> Progress {
  var progress = Progress {}
  for entry in reverse @entries().sorted_by(it => (it.stamp, it.key.digest[..])) {
    match entry.fact {
      :place(name) => progress.from_friends.push(name)
      :stars(name, best) => progress.stars[name] = best
      :town(name, sketch) => progress.sketches[name] = sketch
      :last_level(name) => progress.last_level = name
      :nothing => continue
    }
  }

  progress
}

// Holds back what `make_change` does to this level, and to which level was last. The clock may have
// been put back, so `now` is only the least that its stamp can be.
pub fn Save.change(edit self, level: Level, now: Int, make_change: pure fn(edit Progress)) {
  // Whatever `make_change` does, nothing is made ready to write over another level.
  claim every key: Key {
    if key.digest != digest_of(level.name) and key != last_level_key {
      @held_back.get(key) == (old @held_back).get(key)
    }
  }

  claim identical(@stored, old @stored)

  before = @progress()
  var after = copy before
  make_change(edit after)
  stamp = max(now, (@entries().map(entry => entry.stamp).max() else 0) + 1)
  for key in keys_of(level.name) + [last_level_key] {
    fact = fact_of(after, level.name, key.part)
    if fact == fact_of(before, level.name, key.part) { continue }
    @held_back[key] = Entry { key, stamp, fact }
  }
}

pub fn Save.mark_stored(edit self, key: Key) {
  if @held_back.swap_remove(key) is some(entry) { @stored[key] = entry }
}

// Takes on what the browser has now, and returns whether that's news. If a tab that was behind has
// written over a newer entry, that one is held back to be stored again.
pub fn Save.take_in(edit self, found: [Entry]) -> Bool {
  // News of other levels costs this tab nothing that it hasn't stored yet.
  claim every key, entry in old @held_back {
    if found.all(it => it.key.digest != key.digest or (old @stored).get(it.key) == it) {
      @held_back.get(key) == entry
    }
  }

  latest = newest_of(found)
  if latest == @stored { return false }
  var news = List<Entry>()
  for key, entry in latest {
    invariant every held, kept in old @held_back { @held_back.get(held) == kept }
    invariant every it in news { found.has(it) and @stored.get(it.key) != it }

    known = @stored.get(key)
    if known is some(undone) and undone.is_newer(entry) {
      if not @held_back.has(key) { @held_back[key] = undone }
    } else if known != entry {
      news.push(entry)
    }
  }

  @give_way_to(news)
  @stored = latest
  true
}

// Holds back whatever a crash has taken of these entries, to be stored again.
pub fn Save.recover(edit self, backed_up: [Entry]) {
  claim every entry in backed_up { covers(@held_back, entry) or covers(@stored, entry) }

  // Nothing that's stored is ever replaced by an entry that's no newer.
  claim every key, entry in @held_back {
    (old @held_back).get(key) == entry or not @stored.has(key) or entry.is_newer(@stored[key])
  }

  lost = newest_of(backed_up).filter((key, entry) => {
    if @stored.get(key) is some(kept) { entry.is_newer(kept) } else { true }
  })

  prove every entry in backed_up { covers(lost, entry) or covers(@stored, entry) }
  @give_way_to(lost.values())
  for key, entry in lost {
    invariant identical(@stored, old @stored)
    invariant every done, it in lost { _rest.has(done) or @held_back.get(done) == it }
    invariant every held, it in @held_back {
      (old @held_back).get(held) == it or lost.get(held) == it
    }

    @held_back[key] = entry
  }
}

// What's held back of a level goes when there's news of that level, since it could erase the news.
fn Save.give_way_to(edit self, news: [Entry]) {
  claim identical(@stored, old @stored)
  claim every key: Key {
    has_news = news.any(entry => entry.key.digest == key.digest)
    if has_news {
      not @held_back.has(key)
    } else {
      @held_back.get(key) == (old @held_back).get(key)
    }
  }

  @held_back.retain((key, _) => not news.any(entry => entry.key.digest == key.digest))
}
