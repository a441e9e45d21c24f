test "places on either side of the middle are in different cells" {
  expect Cell.at(vec2(0.1, 5.9)) == Cell { column: 0, row: 0 }
  expect Cell.at(vec2(-0.1, 6.1)) == Cell { column: -1, row: 1 }
}

test "a cell's center is in that cell" (column: i16, row: i16) {
  cell = Cell { column, row }
  expect Cell.at(cell.center()) == cell
}

test "a pile keeps its grains in order, and weighs what they do" {
  (here, there) = (Cell { column: 3, row: -2 }, Cell { column: -2, row: 3 })
  var ground = Ground()
  ground.receive(here, deposit_of(7, :grit))
  ground.receive(there, deposit_of(7, :grit))
  ground.receive(here, deposit_of(0, :frost))
  ground.receive(here, deposit_of(2, :red_sulfur))

  expect ground.pile(here).map(grain => vent_of(grain.deposit)) == [7, 0, 2]
  expect ground.weight_on(here) == 12 + 1 + 2
  expect ground.weight_on(Cell { column: 0, row: 0 }) == 0
  claim ground.count(deposit_of(7, :grit)) == 2
}

test "a stop has the grains that fell before it was made, however many have fallen since" (
  seconds: List<List<u8>>,
) {
  here = Cell { column: 3, row: -2 }
  var ground = Ground(), piles: List<List<Dated>> = [[]]
  for vents in seconds {
    for vent in vents { ground.receive(here, deposit_of(vent, :frost)) }
    ground.make_stop()
    piles.push(ground.pile(here))
  }

  ground.receive(here, deposit_of(0, :grit))
  expect ground.last_stop == seconds.size
  for stop, pile in piles { expect ground.pile_at(here, Stop(stop)) == pile }
}
