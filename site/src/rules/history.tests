import ./ground { Cell, Ground, dated, deposit_of }

fn grain_of(vent: Size, material: Material) -> Dated { dated(deposit_of(vent, material), 0) }

test "eruptions that overlap are each listed once, with stripes that show how they took turns" {
  (early, late) = (grain_of(5, :frost), grain_of(2, :grit))
  layers = History([early, late, late, early]).layers
  expect layers.map(layer => (layer.vent, layer.grains)) == [(5, 2), (2, 2)]
  expect layers[0].stripes.map(stripe => stripe.band) == [0, 3]
  expect layers[1].stripes
    == [Stripe { band: 1, material: :grit }, Stripe { band: 2, material: :grit }]
}

test "a single grain in a deep pile still has a stripe" {
  var pile = List.filled(999, grain_of(0, :frost))
  pile.insert(500, grain_of(1, :red_sulfur))
  layers = History(pile).layers
  expect layers[0].stripes.size == 48
  expect layers[1].stripes == [Stripe { band: 24, material: :red_sulfur }]
}

test "the mark goes to whichever eruption left the top grain, and the order stays" {
  (amirani, pele, loki) = (0, 1, 3)
  var pile = [pele, amirani, loki, amirani].map(vent => grain_of(vent, :frost))
  expect rows_of(pile) == [(loki, 1, false), (amirani, 2, true), (pele, 1, false)]

  pile.push(grain_of(pele, :grit))
  expect rows_of(pile) == [(loki, 1, false), (amirani, 2, false), (pele, 2, true)]
}

// From the top, as the page lists them.
fn rows_of(pile: [Dated]) -> List<(Int, Int, Bool)> {
  History(pile).layers.reversed().map(layer => (layer.vent, layer.grains, layer.is_at_surface))
}

// With few vents, a generated pile often has one come back.
type FewVents = Int where 0 <= it < 4

test "each band has a stripe for each eruption in it, colored by its highest grain there" (
  runs: List<(FewVents, Material, u8)>,
) {
  pile = runs.flat_map(((vent, material, grains)) => List.filled(grains, grain_of(vent, material)))
  history = History(pile)
  expect history.bands == min(pile.size, 48)
  expect history.layers.sum(layer => layer.grains) == pile.size

  for layer in history.layers {
    var stripes = List<Stripe>()
    for band in 0..history.bands {
      bottom = (band * pile.size).ceil_div(history.bands)
      top = ((band + 1) * pile.size).ceil_div(history.bands)
      if pile[bottom..top].last_where(grain => vent_of(grain.deposit) == layer.vent)
          is some(highest) {
        stripes.push(Stripe { band, material: material_of(highest.deposit) })
      }
    }

    expect layer.stripes == stripes
  }
}

test "a row's time is the last stop without its eruption, and a stop has the rows of its time" {
  (amirani, pele, spot) = (0, 1, Cell { column: 0, row: 0 })
  var land = Ground()
  for second in 0..20 {
    if second is 7 | 12 { land.receive(spot, deposit_of(pele, :frost)) }
    if second == 9 { land.receive(spot, deposit_of(amirani, :frost)) }
    land.make_stop()
  }

  expect rows_of(land.pile(spot)) == [(amirani, 1, false), (pele, 2, true)]
  expect History(land.pile(spot)).layers.reversed().map(layer => layer.after) == [9, 7]
  expect rows_of(land.pile_at(spot, 13)) == rows_of(land.pile(spot))
  expect rows_of(land.pile_at(spot, 12)) == [(amirani, 1, true), (pele, 1, false)]
  expect rows_of(land.pile_at(spot, 9)) == [(pele, 1, true)]
  expect rows_of(land.pile_at(spot, 8)) == [(pele, 1, true)]
  expect rows_of(land.pile_at(spot, 7)).is_empty()
}
