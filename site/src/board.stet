// The town that the player is working on, which is the maker's draft or else the level's. This file
// chooses between those, so that no move has to, and nor does the canvas.
import ./game
import ./making
import ./mode { Move }
import ./tools { Tool }
import ./town { Cell }

pub live scene = making.scene else game.scene

// A survey is slow to copy, so it's frozen, and is no part of the scene.
pub live survey = making.survey else game.survey

pub fn play(move: Move) {
  if making.is_open { making.play(move) } else { game.play(move) }
}

// What reads one of these is left alone when only the rest of the scene changes.
pub live project = @scene.project
pub live town = @project.town
pub live tool = @scene.tool
pub live toolbox = @scene.toolbox

// The cell that the tool is on.
pub live cursor = aim(@tool)

pub fn use_tool(used: Tool) {
  if aim(used) is some(cell) { play(:use_tool(used, cell)) }
}

fn aim(used: Tool) -> Cell? { used.aim(@town, try game.pointed) }
