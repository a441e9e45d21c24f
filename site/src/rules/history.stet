// Reads a pile as a geologist reads a core: which eruptions covered this spot, and in what order.
import ./ground { Deposit, material_of, vent_of }
import ./materials { Material }

// A pile is drawn in no more bands than this, however deep it is.
const most_bands = 48

// `band` counts up from the bottom of the pile.
pub data Stripe { key band: Int, material: Material }

// One eruption's part of a pile. Eruptions that went on together have grains between each other's.
pub data Layer { key vent: Int, grains: Int, stripes: List<Stripe>, is_at_surface: Bool }

pub data History { grains: Int = 0, bands: Int = 0, layers: List<Layer> = [] }

pub spec fn History.tells_of(self, pile: [Deposit]) -> Bool {
  @is_complete(pile) and @is_in_order(pile) and @has_true_counts(pile) and @has_true_surface(pile)
}

// Every eruption that left a grain here is listed, and no other is.
spec fn History.is_complete(self, pile: [Deposit]) -> Bool {
  (every deposit in pile { @layers.any(layer => layer.vent == vent_of(deposit)) })
    and every layer in @layers { pile.any(deposit => vent_of(deposit) == layer.vent) }
}

// They're in the order in which they first reached it, so none is listed twice.
spec fn History.is_in_order(self, pile: [Deposit]) -> Bool {
  every later in 0..@layers.size {
    every earlier in 0..later {
      arrival(pile, @layers[earlier].vent) < arrival(pile, @layers[later].vent)
    }
  }
}

spec fn History.has_true_counts(self, pile: [Deposit]) -> Bool {
  @grains == pile.size and every layer in @layers {
    layer.grains == pile.count(deposit => vent_of(deposit) == layer.vent)
  }
}

// The eruption that left the top grain is marked, and no other is.
spec fn History.has_true_surface(self, pile: [Deposit]) -> Bool {
  every layer in @layers {
    layer.is_at_surface == (pile.size > 0 and layer.vent == vent_of(pile[pile.size - 1]))
  }
}

pub fn History.new(pile: [Deposit]) -> History {
  claim result.tells_of(pile)

  // A list that has rows never lacks the mark, and never has two.
  claim pile.is_empty() or result.layers.count(layer => layer.is_at_surface) == 1

  bands = min(pile.size, most_bands)
  vents = vents_in(pile)
  layers = vents.map(vent => layer_of(pile, vent, bands))
  History { grains: pile.size, bands, layers }
}

spec fn arrival(pile: [Deposit], vent: Int) -> Int {
  pile.find_where(deposit => vent_of(deposit) == vent) else pile.size
}

fn vents_in(pile: [Deposit]) -> List<Int> {
  claim every deposit in pile { result.has(vent_of(deposit)) }
  claim every vent in result { pile.any(deposit => vent_of(deposit) == vent) }
  claim every later in 0..result.size {
    every earlier in 0..later {
      arrival(pile, result[earlier]) < arrival(pile, result[later])
    }
  }

  var vents = List<Int>()
  for at, deposit in pile {
    invariant every vent in vents { arrival(pile, vent) < at }

    if not vents.has(vent_of(deposit)) { vents.push(vent_of(deposit)) }
  }

  vents
}

fn layer_of(pile: [Deposit], vent: Int, bands: Int) -> Layer {
  claim result.vent == vent and result.grains == pile.count(deposit => vent_of(deposit) == vent)

  Layer {
    vent,
    grains: pile.count(deposit => vent_of(deposit) == vent),
    stripes: stripes_of(pile, vent, bands),
    is_at_surface: pile.last() is some(top) and vent_of(top) == vent,
  }
}

// Where a vent has several grains in one band, the highest gives the stripe its color.
fn stripes_of(pile: [Deposit], vent: Int, bands: Int) -> List<Stripe> {
  var materials = Map<Int, Material>()
  for at, deposit in pile {
    if vent_of(deposit) == vent { materials[at * bands / pile.size] = material_of(deposit) }
  }

  materials.map((band, material) => Stripe { band, material })
}
