// The setting for reduced motion. Each test also sees the same thing move without it.
import test_tabs { wait }
import ./camera { Point }
import ./player { Player, open_game, open_town_close_up }

with test_tabs

fn line(x: F64, y: F64, step_x: F64, step_y: F64, count: Size) -> List<Point> {
  List.filled_by(count, i => Point { x: x + F64(i) * step_x, y: y + F64(i) * step_y })
}

fn moves(player: Player, points: [Point]) -> Bool {
  wait(1s)
  before = player.colors_at(points)
  wait(2s)
  player.colors_at(points) != before
}

test "reduced motion stills the clouds, the boat and the ripples, without a reload" {
  set_time_limit(5m)
  player = open_town_close_up("#........... #...........")
  clouds = line(0.0, -236.0, 3.0, 0.0, 240)
  boat = line(0.0, -4.0, 6.0, 0.0, 120)
  ripples = line(60.0, 20.0, 0.0, 4.0, 25)
  for is_reduced in [true, false, true] {
    player.tab.set_reduced_motion(is_reduced)
    expect [clouds, boat, ripples].map(points => moves(player, points)) == [not is_reduced; 3]
  }
}

test "reduced motion stills a hint's pulse, and the lanterns for a perfect score" {
  set_time_limit(5m)
  is_reduced = each(false, true)
  player = open_game()
  player.tab.set_reduced_motion(is_reduced)
  player.tab.click("Hint")
  expect moves(player, line(123.0, -62.0, 0.5, 0.0, 10)) == not is_reduced
  for column in [2, 3, 5] { player.click(column, 0) }

  // This is over the people's heads, and under the clouds.
  expect moves(player, line(0.0, -100.0, 4.0, 0.0, 120)) == not is_reduced
}
