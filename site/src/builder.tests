// Towns that a player might build, for the tests that take generated inputs.
import codec
import json
import random { Rng }
import ./blocks { Kind }
import ./draft { Draft, lacks }
import ./harbor { harbor }
import ./level { Level }
import ./parcel { Parcel, spare_kinds }
import ./progress { Progress }
import ./project { Project }
import ./puzzles { puzzles }
import ./sketch { town_of }
import ./tools { Tool }
import ./town { Cell, Town }

// A level, and what's left in it by some random clicks. Half of them are in the harbor, and
// half of those on another shore.
pub fn build_at_random(seed: u16) -> (Level, Project) {
  var rng = random.new(seed)
  level = if rng.below(2) == 0 { harbor } else { puzzles[rng.below(puzzles.size)] }
  var project = Progress {}.resume(level)
  if level == harbor and rng.below(2) == 0 { reshape(edit project, edit rng, _ => true) }
  tools = level.stock.map(((kind, _)) => Tool.build(kind)) + [Tool.erase]
  cells = cells_of(project.town)
  for _ in 0..rng.below(150) {
    tool = tools[rng.below(tools.size)]
    tool.apply(edit project, cells[rng.below(cells.size)]) catch _ { continue }
  }

  (level, project)
}

// Digs and fills at random. `is_kept` says which changes to keep.
fn reshape(edit project: Project, edit rng: Rng, is_kept: fn(Project) -> Bool) {
  for _ in 0..rng.below(20) {
    var trial = copy project
    trial.change_shore(rng.below(trial.town.columns())) catch _ { continue }
    if is_kept(trial) { project = trial }
  }
}

pub fn cells_of(town: Town) -> List<Cell> {
  List.filled_by(town.columns() * town.stories, i => {
    Cell { column: i % town.columns(), story: i / town.columns() }
  })
}

// The lowest stories of three harbor towns that have their highest score. Two homes and a shop are
// side by side in the first, and joined by balconies in the second. In the third, the hat shop
// holds up a room and an arch.
pub const small_town = "12b........."
pub const street = "............ ......1==2=b"
pub const hatters = "......^.R(2. ......1=h/#."

// The shore that a new browser has, and that every old save and link has.
pub const first_shore = "___~~~______"

// A sketch of the harbor, from one of its lowest stories.
pub fn harbor_sketch(stories: Str, shore: Str = first_shore) -> Text {
  "............ ".repeat(5 - stories.words().list().size) + "{stories} {shore}"
}

pub fn in_harbor(stories: Str) -> Project {
  var project = harbor.begin()
  expect project.adopt(town_of(harbor_sketch(stories)))
  project
}

// The street with its three balconies lifted, and one spare.
pub fn street_puzzle() -> Parcel {
  Parcel {
    title: "Café <b>水</b> & 1+1",
    given: harbor_sketch("......1..2.b"),
    answer: harbor_sketch(street),
    spares: [0, 1, 0, 0, 0, 0, 0, 0],
  }
}

// A well-formed link's code, whatever the parcel holds.
pub fn code_of(parcel: Parcel) -> Text { codec.base64_url(json.encode(parcel)) }

// Clicks at random with these kinds. `is_kept` says which clicks to keep.
pub fn tinker(
  edit project: Project,
  kinds: [Kind],
  clicks: Int,
  edit rng: Rng,
  is_kept: fn(Project) -> Bool,
) {
  cells = cells_of(project.town)
  for _ in 0..clicks {
    var trial = copy project
    tool = Tool.build(kinds[rng.below(kinds.size)])
    tool.apply(edit trial, cells[rng.below(cells.size)]) catch _ { continue }
    if is_kept(trial) { project = trial }
  }
}

// A town with its highest score, which has been altered at random, and then had some blocks lifted.
pub fn draft_at_random(edit rng: Rng) -> Draft {
  var built = in_harbor(if rng.below(2) == 0 { street } else { hatters })
  if rng.below(2) == 0 {
    reshape(edit built, edit rng, trial => lacks(trial).is_empty())
  }

  tinker(edit built, spare_kinds, rng.below(120), edit rng, trial => lacks(trial).is_empty())
  var made = Draft(built)
  cells = built.town.blocks.keys()
  for _ in 0..rng.below(2 * cells.size) {
    made.lift(cells[rng.below(cells.size)]) catch _ { continue }
  }

  made
}
