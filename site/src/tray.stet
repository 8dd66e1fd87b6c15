// The tray of tools under the town.
import browser
import icons { Icon }
import ./blocks { Kind }
import ./board
import ./game
import ./picture/block_art { draw_block, draw_railing, plasters }
import ./picture/brush { Pen, cream }
import ./picture/easel { keep_painted }
import ./tools { Tool, advice, blocks_of }

const most_worth_counting = 9

pub view Tray() {
  <section class="tray" aria-label="Tools">
    <div class="tools">
      for tool in board.toolbox key tool.label() { <ToolButton tool={tool}/> }
    </div>
    <p class="advice" role="status">
      if game.hint is some(hint) {
        <strong>{hint.wording(game.project.town)}</strong>
      } else {
        {advice(board.tool)}
      }
    </p>
  </section>
}

view ToolButton(tool: Tool) {
  <button class="plain tool" aria-pressed={board.tool == tool} on.click={game.pick(tool)}>
    <span class="name">{tool.label()}</span>
    match tool {
      :build(kind) => {
        remaining = game.project.remaining(kind)
        <Sample kind={kind}/>
        if game.level.kind is :from_friend(_) or remaining <= most_worth_counting {
          <span class="stock" class.spent={remaining == 0}>
            "{remaining}" <span class="sr-only">" left"</span>
          </span>
        }
      }
      :shore => <Icon name={icons.shovel}/>
      :erase => <Icon name={icons.eraser}/>
    }
  </button>
}

pub view Sample(kind: Kind) {
  <canvas
    width="120"
    height="120"
    aria-hidden="true"
    on.mount={await keep_painted(element, pen => draw_sample(pen, kind))}
  ></canvas>
}

fn draw_sample(pen: Pen, kind: Kind) {
  pen.scale(2, 2)

  // These two lie along one edge of their cell, so they're moved to the middle.
  if kind == :balcony { pen.translate(0, 30) }
  if kind == :ladder { pen.translate(-23, 0) }
  draw_block(pen, blocks_of(kind)[0], plasters[0])

  // Dark timber is lost against the tray.
  if kind == :balcony { draw_railing(pen, cream, 2.4) }
}
