// How to play.
import icons { Icon }
import widgets/dialog
import widgets/shortcuts
import ./keyboard
import ./parcel { most_spares }
import ./score { shop_points, visit_points }

pub view Help() {
  var is_open = false

  <button class="small" on.click={@is_open = true}><Icon name={icons.life_buoy}/>"Help"</button>
  if @is_open {
    <dialog.Dialog class="help" aria-label="How to play" on.close={@is_open = false}>
      <header class="row">
        <h2>"How to play"</h2>
        <button class="small end" on.click={@is_open = false}>"Close"</button>
      </header>
      <p>
        "Pick a block, and click where it should go, above the water or in it. It appears in both "
        "towns, but gravity points down the screen in each. So the people in the puddle walk on the "
        "undersides of everything."
      </p>
      <p>
        "People pass through rooms, climb ladders and manage small steps. They need half a block of "
        "headroom, and they never jump. The little lights show everywhere that they can go."
      </p>
      <p>
        "Two friends score {visit_points} in each town where they can meet. A shop with customers "
        "scores {shop_points}, or {2 * shop_points} if it has them in both towns. Its sign is only "
        "the right way up for those who can reach it."
      </p>
      <h3>"The shore"</h3>
      <p>
        "In Free build, pick Shore or press S. Click anywhere in a column, or press Enter there, to "
        "dig its quay into open water or fill its water into quay. Digging takes back whatever that "
        "quay alone held up, and Undo restores it all. The shore is saved and shared with your "
        "town, and Clear leaves it. A puzzle keeps the shore that it was made on."
      </p>
      <h3>"Puzzles for friends"</h3>
      <p>
        "In Free build, give a town two homes or more, a shop and its highest score, and press Make "
        "a puzzle. Click blocks to lift them out of a copy of it, until some friends can't meet. "
        "Add up to {most_spares} spares of each kind to mislead, type a title, and press Send puzzle "
        "for a link. The draft goes when you leave or reload, and your harbor stays as it was."
      </p>
      <p>
        "A friend's link opens their puzzle. Any town that meets its goals counts, and Share passes "
        "it on without your moves. It's kept in Puzzles, under From friends, until you press Forget."
      </p>
      <h3>"Keys"</h3>
      <p>
        "Tab to the town. The arrows move, Enter builds and Delete removes. In the puzzle maker, "
        "both lift."
      </p>
      <shortcuts.Sheet commands={keyboard.commands}/>
    </dialog.Dialog>
  }
}
