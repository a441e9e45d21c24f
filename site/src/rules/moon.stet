// The vents and the ground together. Other modules can change a Moon only through these methods,
// so its claims hold whatever the page does.
import random { Rng }
import shading { mix, smoothstep }
import ./ground { Cell, Fall, Ground, deposit_of }
import ./materials { Material }
import ./vent { Recipe, Vent }

// When the vents want to throw more grains a second than this, they all slow down alike.
const most_flow: F32 = 8000

// A vent's number is its position in `vents`. A removed one keeps its place there, so that no name
// changes or comes round again, and its grains still land and are accounted for.
pub type Moon { pub readonly vents: List<Vent> = [], pub readonly land: Ground }
  // Each vent's supply is what's below it, what's in flight, and what's really on the ground.
  claim every number in 0..@vents.size {
    every material: Material {
      @vents[number].below.get(material)
          + @vents[number].flying(material)
          + @land.count(deposit_of(number, material))
        == material.supply
    }
  }
  // Nothing on the ground came from a vent that doesn't exist.
  claim every number: Size {
    every material: Material {
      number < @vents.size or @land.count(deposit_of(number, material)) == 0
    }
  }
  // A vent is sealed if the grains that lie on it outweigh its pressure, and only then.
  claim every vent in @vents {
    vent.is_sealed == (@land.weight_on(vent.cell) > vent.pressure())
  }
  // No grain that has come down is still waiting to be laid.
  claim every vent in @vents {
    every grain in vent.grains { not (grain.flight.at.y < 0) }
  }
  // This covers a method that's added later, too.
  claim every method { @has_kept(old self) }

// The ground has kept every fall, and each vent is still listed, and still sealed or removed if it
// was.
pub spec fn Moon.has_kept(self, earlier: Moon) -> Bool {
  @land.has_kept(earlier.land)
    and @vents.size >= earlier.vents.size
    and every number in 0..earlier.vents.size { @vents[number].follows(earlier.vents[number]) }
}

// There's one more vent, as it was asked for and with all its supply below. Nothing else differs.
pub spec fn Moon.has_opened(self, earlier: Moon, cell: Cell, recipe: Recipe) -> Bool {
  @vents.last() is some(vent)
    and vent.cell == cell
    and vent.recipe == recipe
    and not vent.is_removed
    and (every material: Material { vent.below.get(material) == material.supply })
    and identical(@vents[..@vents.size - 1], earlier.vents[..])
    and identical(@land, earlier.land)
}

// One vent has the recipe, unless it's sealed or removed. Nothing else differs.
pub spec fn Moon.has_steered(self, earlier: Moon, steered: Size, recipe: Recipe) -> Bool {
  identical(@land, earlier.land)
    and @vents.size == earlier.vents.size
    and every number, was in earlier.vents {
      @vents[number].differs_only_in_recipe(was)
        and @vents[number].recipe
          == if number == steered and not was.is_sealed and not was.is_removed {
            recipe
          } else {
            was.recipe
          }
    }
}

// One vent is removed. Nothing else differs, in it, in any other vent or on the ground.
pub spec fn Moon.has_removed(self, earlier: Moon, removed: Size) -> Bool {
  identical(@land, earlier.land)
    and @vents.size == earlier.vents.size
    and every number, was in earlier.vents {
      @vents[number].differs_only_in_removal(was)
        and @vents[number].is_removed == (number == removed or was.is_removed)
    }
}

pub fn Moon.new() -> Moon { Moon { land: Ground() } }

// Returns the new vent's number.
pub fn Moon.open(edit self, cell: Cell, recipe: Recipe) -> Size {
  claim @has_opened(old self, cell, recipe) and result == old @vents.size

  var vent = Vent(cell, recipe)
  vent.seal_if_buried(@land)
  @vents.push(vent)
  @vents.size - 1
}

pub fn Moon.steer(edit self, number: Size, recipe: Recipe) {
  claim @has_steered(old self, number, recipe)

  @vents[number].steer(recipe)
}

pub fn Moon.remove(edit self, number: Size) {
  claim @has_removed(old self, number)

  @vents[number].remove()
}

pub fn Moon.make_stop(edit self) { @land.make_stop() }

// Returns the cells on which something fell.
pub fn Moon.step(edit self, seconds: F32, edit rng: Rng) -> List<Cell> {
  claim @vents.size == old @vents.size and @land.last_stop == old @land.last_stop
  claim every number, vent in @vents { vent.has_kept_to_mixture((old @vents)[number]) }
  claim every number, vent in @vents { vent.is_removed == (old @vents)[number].is_removed }
  claim @land.differs_only_at(old @land, result)

  throttle = @throttle()
  var falls = erupt(edit @vents, throttle, seconds, edit rng)

  // Grains lie in the order in which they came down, whichever vents threw them.
  falls.sort_by_int(fall => fall.time)
  dusted = @land.receive_all(falls)

  // A seal still holds, since its load can only have grown and its pressure hasn't changed.
  prove every vent in @vents {
    if vent.is_sealed { @land.weight_on(vent.cell) > vent.pressure() }
  }

  // Any vent's grains can bury another, so this waits until they've all fallen.
  for edit vent in @vents { vent.seal_if_buried(@land) }
  dusted
}

// Runs every vent, and returns the grains that came down.
fn erupt(edit vents: List<Vent>, throttle: F32, seconds: F32, edit rng: Rng) -> List<Fall> {
  claim vents.size == old vents.size
  claim every number, vent in vents {
    vent.follows((old vents)[number])
      and vent.has_kept_to_mixture((old vents)[number])
      and vent.is_sealed == (old vents)[number].is_sealed
      and vent.is_removed == (old vents)[number].is_removed
  }

  claim every vent in vents {
    every grain in vent.grains { not (grain.flight.at.y < 0) }
  }

  // The falls are just what each vent's tally has gained.
  claim every number: Size {
    every material: Material {
      result.count(fall => fall.deposit == deposit_of(number, material))
        == if number < vents.size {
          vents[number].landed.get(material) - (old vents)[number].landed.get(material)
        } else {
          0
        }
    }
  }

  var falls = List<Fall>()
  for number in 0..vents.size {
    edit vent = vents[number]

    // Rounding by lot keeps the flow right on average, however small it is.
    due = flow(vent) * throttle * seconds + F32(rng.float())
    vent.fly(seconds, edit rng)
    vent.throw(due.to_int_clamped(), seconds, edit rng)
    falls.append(vent.take_falls(number))
  }

  falls
}

// In grains a second. A fast vent has a wider ring to cover, so it throws more. A new one gushes,
// so that its ring shows within seconds.
fn flow(vent: Vent) -> F32 {
  if not vent.is_erupting() { return 0 }
  F32(vent.recipe.aim.speed).powi(2) * mix(0.0035, 0.0014, smoothstep(6, 20, vent.age))
}

fn Moon.throttle(self) -> F32 {
  var wanted: F32 = 0
  for vent in @vents { wanted += flow(vent) }
  most_flow / max(wanted, most_flow)
}
