// The score, the stars, and a table of who is reached in which town.
import fields
import extra/data_table
import ./board
import ./game
import ./score { friendship_score, shop_score }
import ./survey { Friendship, Shop }

// Only a friendship has a reflected name.
pub data Line { name: Text, reflected_name: Text = "", above: Bool, below: Bool, points: Int }
pub Line is fields.Fields

fn friendship_line(pair: Friendship) -> Line {
  Line {
    name: "{pair.guest.above} & {pair.host.above}",
    reflected_name: "{pair.guest.below} & {pair.host.below}",
    above: pair.reach.above,
    below: pair.reach.below,
    points: friendship_score(pair.reach),
  }
}

fn shop_line(shop: Shop) -> Line {
  Line {
    name: shop.trade.label,
    above: shop.reach.above,
    below: shop.reach.below,
    points: shop_score(shop.reach),
  }
}

pub view Ledger() {
  <section class="ledger" aria-label="Progress">
    if game.par is some(par) {
      <ul class="goals">
        <Goal is_met={game.stars >= 1}>"All friends meet, in both towns"</Goal>
        <Goal is_met={game.stars >= 2}>"…and every shop scores double"</Goal>
        <Goal is_met={game.stars >= 3}>
          "…with at most {par.with_noun("block", "blocks")} "
          <small>"({game.project.blocks_used()} used)"</small>
        </Goal>
      </ul>
    }
    <Lines/>
    <p class="score" role="status">
      "Score " <strong>"{board.survey.score()}"</strong> " of {board.survey.highest_score()}"
    </p>
  </section>
}

view Goal(is_met: Bool, children: view()) {
  <li class.met={is_met}>
    <span class="star" role="img" aria-label={if is_met { "Earned" } else { "Not earned" }}>
      if is_met { "★" } else { "☆" }
    </span>
    <span>children()</span>
  </li>
}

view Lines() {
  live lines = board.survey.friendships.map(friendship_line) + board.survey.shops.map(shop_line)
  live columns = [
    data_table.column("name", "Visits", sortable: false, width: 126),
    data_table.column("above", "Above", sortable: false, width: 60, cell_class: "above"),
    data_table.column("below", "Below", sortable: false, width: 60, cell_class: "below"),
    data_table.column("points", "Points", sortable: false, width: 52, numeric: true),
  ]
  live table = data_table.table(@lines, line => line.name, @columns, is_paged: false)

  <data_table.Table table={@table} label="Visits" empty="Build a home and a shop." cards={false}>
    view cell(line, field) {
      match field {
        "name" => <span>"{line.name} " <small>{line.reflected_name}</small></span>
        "above" => <Mark is_reached={line.above}/>
        "below" => <Mark is_reached={line.below}/>
        else => "{line.points}"
      }
    }
  </data_table.Table>
}

view Mark(is_reached: Bool) {
  <span class="mark" class.reached={is_reached}>
    if is_reached { "yes" } else { "no" }
  </span>
}
