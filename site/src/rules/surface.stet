// What shows at the top of a pile, from which the ground gets its color.
import ./ground { Dated, dated, deposit_of, material_of }
import ./materials { Material, Tally }

// It takes this many grains to hide whatever is under them.
pub const depth = 8

// How many grains of each material show.
pub fn showing(pile: [Dated]) -> Tally {
  claim result.total() == min(pile.size, 8)
  claim if pile.last() is some(newest) { result.get(material_of(newest.deposit)) > 0 }
  claim every material: Material {
    result.get(material)
      == pile[max(pile.size - 8, 0)..].count(grain => material_of(grain.deposit) == material)
  }

  top = pile[max(pile.size - depth, 0)..]
  var tally = Tally {}
  for at, grain in top {
    invariant tally.total() == at

    tally.add(material_of(grain.deposit), 1)
  }

  tally
}

test "a grain shows until eight more have fallen on it" {
  var pile: List<Dated> = [dated(deposit_of(0, :red_sulfur), 0)]
  pile.grow_by(7, dated(deposit_of(1, :frost), 0))
  expect showing(pile) == Tally { red_sulfur: 1, frost: 7 }
  pile.push(dated(deposit_of(2, :grit), 0))
  expect showing(pile) == Tally { frost: 7, grit: 1 }
}
