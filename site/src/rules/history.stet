// Reads a pile as a geologist reads a core: which eruptions covered this spot, and in what order.
import ./ground { Deposit, deposit_of, material_of, vent_of }
import ./materials { Material }

// A pile is drawn in no more bands than this, however deep it is.
const most_bands = 48

// `band` counts up from the bottom of the pile.
pub data Stripe { key band: Int, material: Material }

// One eruption's part of a pile. Eruptions that went on together have grains between each other's.
pub data Layer { key vent: Int, grains: Int, stripes: List<Stripe> }

pub data History { grains: Int = 0, bands: Int = 0, layers: List<Layer> = [] }

pub fn History.new(pile: [Deposit]) -> History {
  // Every eruption that left a grain here is listed, and no other is.
  claim every deposit in pile { result.layers.any(layer => layer.vent == vent_of(deposit)) }
  claim every layer in result.layers { pile.any(deposit => vent_of(deposit) == layer.vent) }

  // They're in the order in which they first reached it, so none is listed twice.
  claim every later in 0..result.layers.size {
    every earlier in 0..later {
      arrival(pile, result.layers[earlier].vent) < arrival(pile, result.layers[later].vent)
    }
  }

  bands = min(pile.size, most_bands)
  layers = vents_in(pile).map(vent => layer_of(pile, vent, bands))
  History { grains: pile.size, bands, layers }
}

spec fn arrival(pile: [Deposit], vent: Int) -> Int {
  pile.find_where(deposit => vent_of(deposit) == vent) else pile.size
}

fn vents_in(pile: [Deposit]) -> List<Int> {
  var vents = List<Int>()
  for at, deposit in pile {
    invariant every lower in 0..at { vents.has(vent_of(pile[lower])) }
    invariant every vent in vents { arrival(pile, vent) < at }
    invariant every later in 0..vents.size {
      every earlier in 0..later { arrival(pile, vents[earlier]) < arrival(pile, vents[later]) }
    }

    if not vents.has(vent_of(deposit)) { vents.push(vent_of(deposit)) }
  }

  vents
}

fn layer_of(pile: [Deposit], vent: Int, bands: Int) -> Layer {
  Layer {
    vent,
    grains: pile.count(deposit => vent_of(deposit) == vent),
    stripes: stripes_of(pile, vent, bands),
  }
}

// Where a vent has several grains in one band, the highest gives the stripe its color.
fn stripes_of(pile: [Deposit], vent: Int, bands: Int) -> List<Stripe> {
  var materials = Map<Int, Material>()
  for at, deposit in pile {
    if vent_of(deposit) == vent { materials[at * bands / pile.size] = material_of(deposit) }
  }

  materials.map((band, material) => Stripe { band, material })
}

test "eruptions that overlap are each listed once, with stripes that show how they took turns" {
  (early, late) = (deposit_of(5, :frost), deposit_of(2, :grit))
  layers = History([early, late, late, early]).layers
  expect layers.map(layer => (layer.vent, layer.grains)) == [(5, 2), (2, 2)]
  expect layers[0].stripes.map(stripe => stripe.band) == [0, 3]
  expect layers[1].stripes
    == [Stripe { band: 1, material: :grit }, Stripe { band: 2, material: :grit }]
}

test "a single grain in a deep pile still has a stripe" {
  var pile = List.filled(999, deposit_of(0, :frost))
  pile.insert(500, deposit_of(1, :red_sulfur))
  layers = History(pile).layers
  expect layers[0].stripes.size == 48
  expect layers[1].stripes == [Stripe { band: 24, material: :red_sulfur }]
}
