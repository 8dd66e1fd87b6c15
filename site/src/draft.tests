import ./builder { hatters, in_harbor, street }
import ./harbor { harbor }
import ./progress { Progress }

test "a town needs two homes, a shop and its highest score" {
  expect lacks(in_harbor(each(street, hatters))) == []
  expect lacks(Progress {}.resume(harbor)) == [:routes]
  expect lacks(harbor.begin()) == [:homes, :shop]
  expect lacks(in_harbor("......1b....")) == [:second_home]
  expect lacks(in_harbor("......12....")) == [:shop]
  expect lacks(in_harbor("......1.2...")) == [:shop, :routes]
  expect lacks(in_harbor("......12.b..")) == [:routes]
}

test "a lift takes whatever the block alone held up" {
  var draft = Draft(in_harbor(hatters))
  draft.lift(Cell { column: 8, story: 1 })
  expect draft.left == in_harbor("......^...2. ......1=h/#.")
  expect draft.answer == in_harbor(hatters).town and draft.par() == 2
  expect Kind.all.filter(kind => draft.lifted(kind) == 1) == [:room, :arch]
}

test "a lift that would take a home or a shop is refused, and changes nothing" {
  var draft = Draft(in_harbor(hatters))
  expect draft.lift(Cell { column: 10, story: 0 }) fails LiftRefusal.holds_owned
  expect draft.lift(Cell { column: each(6, 8), story: 0 }) fails LiftRefusal.owned
  expect draft.lift(Cell { column: 0, story: 0 }) fails LiftRefusal.vacant
  expect draft == Draft(in_harbor(hatters))
}

test "a home that's held up by way of an arch keeps the wall that the arch hangs from" {
  draft = Draft(in_harbor("...1........ ..R(........"))
  expect draft.outcome(Cell { column: each(2, 3), story: 0 }) is none
}
