// The buttons that float over the sky.
import icons { Icon }
import ./board
import ./game
import ./making
import ./sharing
import ./sound

pub view Controls() {
  <div class="controls">
    <button
      class="icon"
      aria-label="Undo"
      data-tip="Undo"
      disabled={not board.scene.can_undo}
      on.click={board.play(:undo)}
    >
      <Icon name={icons.undo_2}/>
    </button>
    <button
      class="icon"
      aria-label="Redo"
      data-tip="Redo"
      disabled={not board.scene.can_redo}
      on.click={board.play(:redo)}
    >
      <Icon name={icons.redo_2}/>
    </button>
    <button disabled={not board.scene.can_clear} on.click={board.play(:clear)}>"Clear"</button>
    if game.level.kind is not :harbor {
      <button disabled={game.stars == 3} on.click={game.ask_for_hint()}>"Hint"</button>
    }
    if making.is_open {
      <button class="primary" on.click={sharing.send_puzzle()}>"Send puzzle"</button>
    } else if game.level.kind is :harbor | :from_friend(_) {
      <button on.click={sharing.share(game.level)}>"Share"</button>
    }
    <button
      class="icon"
      aria-label={if sound.is_muted { "Unmute" } else { "Mute" }}
      on.click={sound.toggle()}
    >
      if sound.is_muted { <Icon name={icons.volume_x}/> } else { <Icon name={icons.volume_2}/> }
    </button>
  </div>
}
