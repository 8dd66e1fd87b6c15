// A puzzle as it travels in a link. The maker and the friend put it through the same check, so the
// one can send just what the other can open.
import codec
import json { Json }
import unicode
import ./blocks { Kind }
import ./draft { Draft, has_owners_of, is_finished, keeps_owners, lacks }
import ./harbor { harbor }
import ./level { Level }
import ./project { Project, is_allowed }
import ./sketch
import ./survey { Survey, all_friends_meet }
import ./town { Town }

pub const spare_kinds: List<Kind> = Kind.all.filter(kind => kind is not :home | :shop)
pub const most_spares = 3

// The name of a friend's puzzle is this, and then the code in its link.
const friend_prefix = "friend/"

pub const longest_title = 40
pub const default_title = "A friend's puzzle"

// One letter can carry any number of marks, and the title goes in the save. The longest emoji takes
// 35 bytes.
const most_title_bytes = 40 * longest_title

// `given` and `answer` are sketches, and `spares` has a count for each of the `spare_kinds`. Links
// hold this, and friends' towns are saved under it, so the way that it's written mustn't change.
pub data Parcel { title: Text, given: Text, answer: Text, spares: List<Int> }
pub Parcel is Json { is_saved = true }

pub table Flaw | wording: Str {
  too_easy     | "All friends can still meet, which earns a star. Lift more blocks."
  long_title   | "The title is too long. It can have up to 40 characters."
  malformed    | "The puzzle couldn't be read."
}

pub fn Parcel.new(draft: Draft, title: Str, spares: [Int]) -> Parcel {
  Parcel {
    title: if is_blank(title) { default_title } else { title },
    given: sketch.sketch_of(draft.left.town),
    answer: sketch.sketch_of(draft.answer),
    spares,
  }
}

fn is_blank(title: Str) -> Bool {
  for letter in title.chars {
    if not letter.is_space() and not unicode.is_default_ignorable(letter) { return false }
  }

  true
}

pub fn is_too_long(title: Str) -> Bool {
  title.size > most_title_bytes or unicode.grapheme_count(title) > longest_title
}

// Cut anywhere, this loses the brace that closes it.
fn Parcel.code(self) -> Text {
  claim decode(result) == self

  codec.base64_url(json.encode(self))
}

fn decode(code: Str) -> Parcel? {
  json.try_decode<Parcel>(try (try codec.from_base64(code)).utf8())
}

// A town has just one sketch here, so that a puzzle has just one name.
fn read_town(drawn: Str) -> Project? {
  claim if result is some(project) { identical(sketch.parse(drawn), some(project.town)) }

  town = try sketch.parse(drawn)
  if sketch.sketch_of(town) == drawn { harbor.load(town) } else { none }
}

fn count_stock(left: Town, whole: Town, spares: [Int]) -> List<(Kind, Size)> {
  var stock = List<(Kind, Size)>()
  for index, kind in spare_kinds {
    count = whole.count(kind) - left.count(kind) + spares[index]
    if count > 0 { stock.push((kind, count)) }
  }

  stock
}

// It starts with no star, and its answer can be built from its stock, within par, for all three.
spec fn is_fair(level: Level) -> Bool {
  start = level.begin()
  drawn = level.answer else return false
  answer = sketch.parse(drawn) else return false
  not all_friends_meet(start.town)
    and is_allowed(start, answer)
    and is_finished(answer)
    and has_owners_of(start.town, answer)
    and level.par() == answer.blocks.size - start.given.blocks.size
}

// The level that a friend plays. Fails unless the maker may send this.
pub fn Parcel.unpack(self) -> Level {
  claim if succeeds { is_fair(result) }
  claim if succeeds {
    (result.title, result.given, result.answer) == (@title, @given, some(@answer))
  }

  // Its name holds all of it. So no other puzzle is saved under that name, and nor is the harbor.
  claim if succeeds {
    result.kind is :from_friend(code)
      and result.name == friend_prefix + code
      and decode(code) == self
  }

  claim if succeeds { result.name != harbor.name }

  if is_too_long(@title) { fail Flaw.long_title }

  // The title's field has one line.
  if is_blank(@title) or @title.has('\n') or @title.has('\r') { fail Flaw.malformed }
  if @spares.size != spare_kinds.size { fail Flaw.malformed }
  if not @spares.all(count => 0 <= count <= most_spares) { fail Flaw.malformed }

  left = read_town(@given) else fail Flaw.malformed
  whole = read_town(@answer) else fail Flaw.malformed
  if not lacks(whole).is_empty() or not keeps_owners(left.town, whole.town) { fail Flaw.malformed }

  code = @code()
  level = Level {
    name: friend_prefix + code,
    kind: :from_friend(code),
    title: @title,
    brief: "A friend took this town apart. Put it together again, their way or yours.",
    stock: count_stock(left.town, whole.town, @spares),
    given: @given,
    answer: @answer,
  }

  var solved = level.begin()
  if not solved.adopt(whole.town) { fail Flaw.malformed }
  if Survey(left.town).unites_all_friends() { fail Flaw.too_easy }
  level
}

pub fn open_name(name: Str) -> Level? { open_code(try name.strip_prefix(friend_prefix)) }

// The puzzle that a link's code holds, if the maker could have sent it.
pub fn open_code(code: Str) -> Level? {
  claim if result is some(level) { is_fair(level) and level.begin().has_fixed_shore() }

  (try decode(code)).unpack() catch _ { none }
}

// Whatever is sent opens, and is the same level.
pub proof fn opens_as_sent(parcel: Parcel, code: Str) {
  claim if parcel.unpack() returns sent {
    if sent.kind == :from_friend(code) {
      if open_code(code) returns opened { opened == sent }
    }
  }
}
