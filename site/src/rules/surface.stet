// What shows at the top of a pile, from which the ground gets its color.
import ./ground { Deposit, deposit_of, material_of }
import ./materials { Material, Tally }

// It takes this many grains to hide whatever is under them.
pub const depth = 8

// How many grains of each material show.
pub fn showing(pile: [Deposit]) -> Tally {
  claim result.total() == min(pile.size, 8)
  claim if pile.last() is some(newest) { result.get(material_of(newest)) > 0 }
  claim every material: Material {
    result.get(material)
      == pile[max(pile.size - 8, 0)..].count(deposit => material_of(deposit) == material)
  }

  top = pile[max(pile.size - depth, 0)..]
  var tally = Tally {}
  for at, deposit in top {
    invariant tally.total() == at

    tally.add(material_of(deposit), 1)
  }

  tally
}

test "a grain shows until eight more have fallen on it" {
  var pile: List<Deposit> = [deposit_of(0, :red_sulfur)]
  pile.grow_by(7, deposit_of(1, :frost))
  expect showing(pile) == Tally { red_sulfur: 1, frost: 7 }
  pile.push(deposit_of(2, :grit))
  expect showing(pile) == Tally { frost: 7, grit: 1 }
}
