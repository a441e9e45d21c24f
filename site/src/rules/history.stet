// Reads a pile as a geologist reads a core: which eruptions covered this spot, and in what order.
import ./ground { Dated, Stop, fallen_by, is_in_date_order, material_of, vent_of }
import ./materials { Material }

// A pile is drawn in no more bands than this, however deep it is.
const most_bands = 48

// `band` counts up from the bottom of the pile.
pub data Stripe { key band: Int, material: Material }

// One eruption's part of a pile. Eruptions that went on together have grains between each other's.
// `after` is the latest stop at which the pile had none of its grains.
pub data Layer {
  key vent: Int,
  after: Stop,
  grains: Int,
  stripes: List<Stripe>,
  is_at_surface: Bool,
}

pub data History { grains: Int = 0, bands: Int = 0, layers: List<Layer> = [] }

pub spec fn History.tells_of(self, pile: [Dated]) -> Bool {
  @is_complete(pile)
    and @is_in_order(pile)
    and @has_true_counts(pile)
    and @has_true_surface(pile)
    and @has_true_times(pile)
}

// Every eruption that left a grain here is listed, and no other is.
spec fn History.is_complete(self, pile: [Dated]) -> Bool {
  (every grain in pile { @layers.any(layer => layer.vent == vent_of(grain.deposit)) })
    and every layer in @layers { pile.any(grain => vent_of(grain.deposit) == layer.vent) }
}

// They're in the order in which they first reached it, so none is listed twice.
spec fn History.is_in_order(self, pile: [Dated]) -> Bool {
  every later in 0..@layers.size {
    every earlier in 0..later {
      arrival(pile, @layers[earlier].vent) < arrival(pile, @layers[later].vent)
    }
  }
}

spec fn History.has_true_counts(self, pile: [Dated]) -> Bool {
  @grains == pile.size and every layer in @layers {
    layer.grains == pile.count(grain => vent_of(grain.deposit) == layer.vent)
  }
}

// The eruption that left the top grain is marked, and no other is.
spec fn History.has_true_surface(self, pile: [Dated]) -> Bool {
  every layer in @layers {
    layer.is_at_surface == (pile.size > 0 and layer.vent == vent_of(pile[pile.size - 1].deposit))
  }
}

// An eruption had no grain here at the stop that its row names, and had one at every later stop.
spec fn History.has_true_times(self, pile: [Dated]) -> Bool {
  every layer in @layers { layer.has_true_time(pile) }
}

spec fn Layer.has_true_time(self, pile: [Dated]) -> Bool {
  if is_in_date_order(pile) {
    every stop: Stop {
      fallen_by(pile, stop).any(grain => vent_of(grain.deposit) == @vent) == (stop > @after)
    }
  }
}

pub fn History.new(pile: [Dated]) -> History {
  claim result.tells_of(pile)

  // A list that has rows never lacks the mark, and never has two.
  claim pile.is_empty() or result.layers.count(layer => layer.is_at_surface) == 1

  bands = min(pile.size, most_bands)
  vents = vents_in(pile)
  layers = vents.map(vent => layer_of(pile, vent, bands))
  History { grains: pile.size, bands, layers }
}

spec fn arrival(pile: [Dated], vent: Int) -> Int {
  pile.find_where(grain => vent_of(grain.deposit) == vent) else pile.size
}

fn vents_in(pile: [Dated]) -> List<Int> {
  claim every grain in pile { result.has(vent_of(grain.deposit)) }
  claim every vent in result { pile.any(grain => vent_of(grain.deposit) == vent) }
  claim every later in 0..result.size {
    every earlier in 0..later {
      arrival(pile, result[earlier]) < arrival(pile, result[later])
    }
  }

  var vents = List<Int>()
  for at, grain in pile {
    invariant every vent in vents { arrival(pile, vent) < at }

    if not vents.has(vent_of(grain.deposit)) { vents.push(vent_of(grain.deposit)) }
  }

  vents
}

fn layer_of(pile: [Dated], vent: Int, bands: Int) -> Layer {
  claim result.vent == vent and result.grains == pile.count(grain => vent_of(grain.deposit) == vent)
  claim result.has_true_time(pile)

  first = pile.first_where(grain => vent_of(grain.deposit) == vent) else panic("it left a grain")
  Layer {
    vent,
    after: first.after,
    grains: pile.count(grain => vent_of(grain.deposit) == vent),
    stripes: stripes_of(pile, vent, bands),
    is_at_surface: pile.last() is some(top) and vent_of(top.deposit) == vent,
  }
}

// Where a vent has several grains in one band, the highest gives the stripe its color.
fn stripes_of(pile: [Dated], vent: Int, bands: Int) -> List<Stripe> {
  var materials = Map<Int, Material>()
  for at, grain in pile {
    if vent_of(grain.deposit) == vent {
      materials[at * bands / pile.size] = material_of(grain.deposit)
    }
  }

  materials.map((band, material) => Stripe { band, material })
}
