// What the page shows of the puzzle maker, besides the town.
import icons { Icon }
import ./blocks { Kind }
import ./draft { Draft }
import ./game
import ./making
import ./parcel { default_title, is_too_long, longest_title, most_spares, spare_kinds }
import ./tray { Sample }

pub view MakeButton() {
  <button id="make" class="small" on.click={open_maker()}>
    <Icon name={icons.puzzle}/>"Make a puzzle"
  </button>
}

// The button that had the focus goes, on the way in and on the way out.
fn open_maker() {
  making.begin(game.project)
  if making.is_open { Window.focus("town") }
}

fn close_maker() {
  making.end()
  Window.focus("make")
}

pub view MakerIntro() {
  <h2 id="level">"The Puzzle Maker"</h2>
  <p>
    "Lift blocks out of this copy of your town, until some friends can't meet. Then send it to be "
    "put together again."
  </p>
  <label>
    "Title"
    // `maxlength` would count some characters twice, and would cut a pasted title in silence.
    <input
      dir="auto"
      autocomplete="off"
      placeholder={default_title}
      aria-invalid={is_too_long(making.title)}
      aria-describedby="title-fault"
      value={making.title}
      on.input={making.set_title(value)}
    />
  </label>
  if is_too_long(making.title) {
    <p id="title-fault" role="alert">"A title can have up to {longest_title} characters."</p>
  }
  <button class="small" on.click={close_maker()}>
    <Icon name={icons.anchor}/>"Back to the harbor"
  </button>
}

pub view PuzzleTray(draft: Draft) {
  <section class="tray" aria-label="The puzzle's tray">
    <div class="tools">
      for index, kind in spare_kinds key index {
        <Pile
          kind={kind}
          lifted={draft.lifted(kind)}
          spares={making.spares[index]}
          on.choose={making.set_spares(index, value)}
        />
      }
    </div>
    <p class="advice" role="status">
      if draft.par() == 0 {
        "Click a block to lift it into this tray, with whatever it alone holds up."
      } else {
        "You've lifted {draft.par().with_noun("block", "blocks")}, which is the par. Spares only mislead."
      }
    </p>
  </section>
}

view Pile(kind: Kind, lifted: Int, spares: Int, on.choose: Int) {
  <div class="pile">
    <div class="tool">
      <span class="name">{kind.label}</span>
      <Sample kind={kind}/>
      <span class="stock" class.spent={lifted == 0}>
        "{lifted}" <span class="sr-only">" lifted"</span>
      </span>
    </div>
    <select aria-label="{kind.label} spares" value={spares} on.change={on.choose(value)}>
      for count in 0..=most_spares {
        <option value="{count}">{count.with_noun("spare", "spares")}</option>
      }
    </select>
  </div>
}
