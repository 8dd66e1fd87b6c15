// Moving between levels: a gallery of them all, and a banner that leads to the next.
import browser
import icons { Icon }
import widgets/dialog
import ./camera { Camera }
import ./game
import ./harbor { harbor }
import ./level { Level }
import ./parcel
import ./picture/brush { Pen }
import ./picture/easel { keep_painted }
import ./picture/town_art { draw_town }
import ./puzzles { puzzles }

const thumbnail_size = 280.0

pub view Chooser() {
  var is_open = false

  fn choose(level: Level) {
    game.open(level)
    @is_open = false
  }

  <button class="small" on.click={@is_open = true}>
    <Icon name={icons.layout_grid}/>"Puzzles"
  </button>
  if game.level.kind is not :harbor {
    <button class="small" on.click={game.open(harbor)}>
      <Icon name={icons.anchor}/>"Free build"
    </button>
  }
  if @is_open {
    <dialog.Dialog class="gallery" aria-label="Choose a puzzle" on.close={@is_open = false}>
      <header class="row">
        <h2>"Choose a puzzle"</h2>
        <button class="small end" on.click={@is_open = false}>"Close"</button>
      </header>
      <div class="cards">
        for index, puzzle in puzzles {
          <Card level={puzzle} label="{index + 1}. {puzzle.title}" on.choose={choose(puzzle)}/>
        }
      </div>
      <FromFriends on.choose={choose(value)}/>
    </dialog.Dialog>
  }
}

view FromFriends(on.choose: Level) {
  live names = game.progress.from_friends

  // This takes the focus when a card that had it is forgotten.
  <section class="friends" aria-labelledby="from-friends" tabindex="-1">
    <h3 id="from-friends">"From friends"</h3>
    if @names.is_empty() { <p>"A puzzle that you open from a link is kept here."</p> }
    <div class="cards">
      for name in @names { <Received name={name} on.choose={on.choose(value)}/> }
    </div>
  </section>
}

// Opening a puzzle surveys its towns, so each card does that once, for itself.
view Received(name: Str, on.choose: Level) {
  live opened = parcel.open_name(name)

  if @opened is some(puzzle) {
    <div class="received">
      <Card level={puzzle} label={puzzle.title} on.choose={on.choose(puzzle)}/>
      <button class="small" aria-label="Forget {puzzle.title}" on.click={ask_to_forget(puzzle)}>
        "Forget"
      </button>
    </div>
  }
}

action ask_to_forget(puzzle: Level) {
  skip if running

  is_wanted = await dialog.confirm(
    "Forget this puzzle?",
    detail: "“{puzzle.title}” will go, and so will its town and its stars.",
    accept: "Forget it",
    decline: "Keep it",
    is_destructive: true,
  )
  if is_wanted { game.forget(puzzle) }
}

view Card(level: Level, label: Str, on.choose) {
  best = game.progress.best(level)

  <button class="plain" aria-current={level == game.level} on.click={on.choose()}>
    <canvas
      width={thumbnail_size}
      height={thumbnail_size}
      aria-hidden="true"
      on.mount={await keep_painted(element, pen => draw_thumbnail(pen, level))}
    ></canvas>
    <span><bdi>{label}</bdi></span>
    <span class="earned" role="img" aria-label={best.with_noun("star", "stars")}>
      {"★".repeat(best) + "☆".repeat(3 - best)}
    </span>
  </button>
}

fn draw_thumbnail(pen: Pen, level: Level) {
  town = game.progress.resume(level).town
  camera = Camera(town, thumbnail_size, thumbnail_size, clearance: 0.0)
  pen.set_transform(camera.zoom, 0, 0, camera.zoom, camera.origin.x, camera.origin.y)
  draw_town(pen, camera, town)
}

table praise(stars: Int) -> Str {
  1    => "All friends can meet. Now the shops!"
  2    => "Can you do it with fewer blocks?"
  else => "Both towns are delighted."
}

pub view Banner() {
  if game.stars > 0 {
    <div class="banner" role="status">
      <span class="earned" aria-hidden="true">{"★".repeat(game.stars)}</span>
      <span>{praise(game.stars)}</span>
      if game.next_level is some(next) {
        <button class="small" class.primary={game.stars == 3} on.click={game.open(next)}>
          "Next"
        </button>
      }
    </div>
  }
}
