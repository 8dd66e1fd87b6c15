import random
import ./builder {
  code_of, draft_at_random, harbor_sketch, hatters, in_harbor, street, street_puzzle,
}
import ./level { count_stars }
import ./town { Cell }

const no_spares = [0; 8]

fn lifting(stories: Str, cells: [(Int, Int)]) -> Draft {
  var made = Draft(in_harbor(stories))
  for (column, story) in cells { made.lift(Cell { column, story }) }
  made
}

fn code_in(level: Level) -> Text {
  :from_friend(code) = level.kind else panic("it isn't a friend's puzzle")
  code
}

fn titled(title: Str) -> Text {
  Parcel(lifting(street, [(7, 0)]), title, no_spares).unpack().title
}

test "the stock is the lifted blocks and the spares, and par is the number lifted" {
  level = Parcel(lifting(hatters, [(8, 1)]), "", [3, 0, 0, 0, 0, 0, 0, 2]).unpack()
  expect level.stock == [(:room, 4), (:arch, 1), (:tree, 2)] and level.par() == 2
  expect level.begin().town == in_harbor("......^...2. ......1=h/#.").town
  expect open_code(code_in(level)) == level
}

test "a puzzle can't be sent while what's left would earn a star" {
  expect Parcel(lifting(street, []), "", no_spares).unpack() fails Flaw.too_easy
  expect Parcel(lifting(street, [(10, 0)]), "", [3; 8]).unpack() fails Flaw.too_easy
}

test "a title of 40 characters is kept as it's typed, in any script, and one of 41 is refused" {
  letter = each("a", "水", "𠮷", "e\u{301}", "कि", "ש", `"`, "👩🏽‍❤️‍💋‍👨🏿")
  expect titled(letter.repeat(40)) == letter.repeat(40)
  expect titled(" {letter}  {letter} ") == " {letter}  {letter} "
  expect titled(letter.repeat(41)) fails Flaw.long_title
}

test "one letter can't carry enough marks to fill the save" {
  expect titled("e" + "\u{301}".repeat(800)) fails Flaw.long_title
}

test "a blank title becomes A friend's puzzle" {
  expect titled(each("", "  ", "\u{3000}", "\u{200b}\t")) == "A friend's puzzle"
}

test "a link that's cut short anywhere doesn't open" {
  code = code_of(Parcel { ..street_puzzle(), title: each("a", "ab", "abc", "}") })
  expect open_code(code) is not none
  for size in 0..code.size { expect open_code(code[..size]) is none }
}

test "a puzzle that the maker couldn't have sent doesn't open" {
  sent = street_puzzle()
  forged = each(
    // Not everyone is reached in the answer, or a star is there from the start.
    Parcel { ..sent, answer: harbor_sketch("......1==2.b") },
    Parcel { ..sent, given: harbor_sketch("......1==2.b") },
    Parcel { ..sent, given: sent.answer },
    // The answer has no shop, or one home.
    Parcel { ..sent, given: harbor_sketch("......1..2.."), answer: harbor_sketch("......1==2..") },
    Parcel { ..sent, given: harbor_sketch("......1..b.."), answer: harbor_sketch("......1==b..") },
    // What's given isn't what lifts would leave.
    Parcel { ..sent, given: harbor_sketch("......1..2..") },
    Parcel { ..sent, given: harbor_sketch("......2..1.b") },
    Parcel { ..sent, given: harbor_sketch("T.....1..2.b") },
    Parcel { ..sent, given: harbor_sketch("......1R.2.b") },
    Parcel { ..sent, given: harbor_sketch("]R....1..2.b"), answer: harbor_sketch("[R....1==2=b") },
    Parcel { ..sent, given: harbor_sketch("......1..2.b", shore: "~__~~~______") },
    Parcel { ..sent, answer: harbor_sketch(street, shore: "____________") },
    // These couldn't stand in the harbor.
    Parcel { ..sent, answer: harbor_sketch(street, shore: "______~_____") },
    Parcel { ..sent, given: harbor_sketch("...=..1..2.b"), answer: harbor_sketch("..R=..1==2=b") },
    Parcel { ..sent, answer: harbor_sketch("....R.1==2=b") },
    Parcel { ..sent, given: harbor_sketch("......1..1.b"), answer: harbor_sketch("......1==1=b") },
    Parcel { ..sent, given: "1..2.b ______", answer: "1==2=b ______" },
    Parcel { ..sent, given: " {sent.given}" },
    Parcel { ..sent, answer: "" },
    // Nor could these be chosen or typed.
    Parcel { ..sent, spares: [0, 4, 0, 0, 0, 0, 0, 0] },
    Parcel { ..sent, spares: [-1, 0, 0, 0, 0, 0, 0, 0] },
    Parcel { ..sent, spares: [0, 0, 0, 0, 0, 0, 0, 0, 1] },
    Parcel { ..sent, spares: [] },
    Parcel { ..sent, title: "x".repeat(41) },
    Parcel { ..sent, title: " " },
    Parcel { ..sent, title: "two\nlines" },
  )
  expect open_code(code_of(forged)) is none
}

test "a puzzle has one name however its link is spelled, and any other puzzle has another" {
  sent = street_puzzle()
  name = sent.unpack().name
  expect open_code(codec.base64(json.pretty(json.encode(sent))))?.name == name
  other = each(
    Parcel { ..sent, title: "{sent.title} " },
    Parcel { ..sent, spares: no_spares },
    Parcel { ..sent, answer: harbor_sketch("T.....1==2=b") },
    Parcel {
      ..sent,
      given: harbor_sketch("......1..2.b", shore: "~~~~~~______"),
      answer: harbor_sketch(street, shore: "~~~~~~______"),
    },
    // The stock is the same, but one more block is given.
    Parcel { ..sent, given: harbor_sketch("......1..2=b"), spares: [0, 2, 0, 0, 0, 0, 0, 0] },
  )
  expect other.unpack().name != name
}

test "any draft with no star can be sent, and opens as it was made" (seed: u16, typed: Text) {
  set_time_limit(120s)
  var rng = random.new(seed)
  made = draft_at_random(edit rng)
  spares = spare_kinds.map(_ => rng.below(4))
  title = "a" + unicode.first_graphemes(typed.replace("\n", "").replace("\r", ""), 39)
  parcel = Parcel(made, title, spares)
  if count_stars(Survey(made.left.town), 0, made.par()) > 0 {
    expect parcel.unpack() fails Flaw.too_easy
    return
  }

  level = open_code(code_in(parcel.unpack())) else panic("the link doesn't open")
  expect level.title == title and level.par() == made.par()
  expect level.begin().town == made.left.town and sketch.parse(level.answer else "") == made.answer
  expect spare_kinds.map(kind => level.begin().remaining(kind) - made.lifted(kind)) == spares
  expect level.stock.all(((kind, count)) => count > 0 and spare_kinds.has(kind))
}
