// A town as text, with a letter for each cell. Levels, tests and saved towns are all written so.
// The top story comes first, and the last row has `_` for the quay and `~` for open water.
import ./blocks { Block }
import ./town { Cell, Town }

const legend: List<(u8, Block)> = [
  ('R', :room),
  ('=', :balcony),
  ('\\', :stairs(:left)),
  ('/', :stairs(:right)),
  ('(', :arch(:left)),
  (')', :arch(:right)),
  ('[', :ladder(:left)),
  (']', :ladder(:right)),
  ('#', :stone),
  ('^', :roof),
  ('T', :tree),
  ('1', :home(:nora)),
  ('2', :home(:leon)),
  ('3', :home(:amir)),
  ('4', :home(:iris)),
  ('b', :shop(:bread)),
  ('t', :shop(:tea)),
  ('f', :shop(:fish)),
  ('h', :shop(:hats)),
  ('m', :shop(:maps)),
  ('j', :shop(:jam)),
]

// Rows may be separated by spaces or by line breaks.
pub fn parse(sketch: Str) -> Town? {
  rows = sketch.words().list()
  shore = try rows.last()
  if not shore.bytes.all(letter => letter is '_' | '~') { return none }

  var town = Town { quay: shore.bytes.map(letter => letter == '_'), stories: rows.size - 1 }
  for story in 0..town.stories {
    row = rows[town.stories - 1 - story]
    if row.size != shore.size { return none }
    for column, letter in row.bytes {
      if letter == '.' { continue }
      (_, block) = try legend.first_where(entry => entry.0 == letter)
      town.blocks[Cell { column, story }] = block
    }
  }

  town
}

// For a sketch that's written in the source.
pub fn town_of(sketch: Str) -> Town { parse(sketch) else panic("the sketch is malformed") }

pub fn sketch_of(town: Town) -> Text {
  var letters = List<u8>()
  for story in reverse 0..town.stories {
    for column in 0..town.columns() {
      block = town.blocks.get(Cell { column, story })
      letters.push(legend.first_where(entry => entry.1 == block)?.0 else '.')
    }

    letters.push(' ')
  }

  for has_ground in town.quay {
    letters.push(if has_ground { '_' } else { '~' })
  }

  letters.utf8_lossy()
}
