// One vent, which erupts once: from when it's opened until it's sealed or removed.
import random { Rng }
import shading { Vec2 }
import ./flight { Aim, Flight }
import ./ground { Cell, Fall, Ground, deposit_of }
import ./materials { Material, Tally }
import ./plume { Grain }

// This many grains below a vent hold up one unit of weight.
const grains_per_pressure = 200

// What a person chooses for a vent.
pub data Recipe { aim: Aim, mixture: Tally }

pub type Vent {
  pub readonly cell: Cell,
  pub readonly recipe: Recipe,
  pub readonly below: Tally,
  pub readonly grains: List<Grain> = [],
  pub readonly landed: Tally = Tally {},
  pub readonly is_sealed: Bool = false,
  pub readonly is_removed: Bool = false,
  pub readonly age: F32 = 0,
}
  claim every material: Material {
    @below.get(material) + plume.count(@grains, material) + @landed.get(material) == material.supply
  }
  // A vent never throws what it doesn't have.
  claim every material: Material { @below.get(material) >= 0 }

pub fn Vent.new(cell: Cell, recipe: Recipe) -> Vent {
  Vent { cell, recipe, below: Tally.by(material => material.supply) }
}

// A vent never moves or gets grains back. Once it's sealed or removed it stays so, throws nothing,
// and can't be steered.
pub spec fn Vent.follows(self, earlier: Vent) -> Bool {
  @cell == earlier.cell
    and (every material: Material { @below.get(material) <= earlier.below.get(material) })
    and (if earlier.is_sealed { @is_sealed })
    and (if earlier.is_removed { @is_removed })
    and if earlier.is_sealed or earlier.is_removed {
      @below == earlier.below and @recipe == earlier.recipe
    }
}

pub spec fn Vent.differs_only_in_removal(self, earlier: Vent) -> Bool {
  identical(self, Vent { ..earlier, is_removed: @is_removed })
}

pub spec fn Vent.differs_only_in_recipe(self, earlier: Vent) -> Bool {
  identical(self, Vent { ..earlier, recipe: @recipe })
}

// Its recipe is the same, and it has thrown nothing that isn't in that.
pub spec fn Vent.has_kept_to_mixture(self, earlier: Vent) -> Bool {
  @recipe == earlier.recipe and every material: Material {
    @recipe.mixture.get(material) > 0 or @below.get(material) == earlier.below.get(material)
  }
}

pub fn Vent.place(self) -> Vec2 { @cell.center() }

pub fn Vent.flying(self, material: Material) -> Int { plume.count(@grains, material) }

// The weight that it can hold up, which falls as its supply runs down.
pub fn Vent.pressure(self) -> Int {
  claim result == (@below.red_sulfur + @below.yellow_sulfur + @below.frost + @below.grit) / 200

  @below.total() / grains_per_pressure
}

// Its mixture, without the materials that have run out.
fn Vent.available(self) -> Tally {
  Tally.by(material => if @below.get(material) > 0 { @recipe.mixture.get(material) } else { 0 })
}

pub fn Vent.is_erupting(self) -> Bool {
  // No slider goes below zero.
  claim if every material: Material { @recipe.mixture.get(material) >= 0 } {
    result
      == (not @is_sealed and not @is_removed and any material: Material {
        @recipe.mixture.get(material) > 0 and @below.get(material) > 0
      })
  }

  not @is_sealed and not @is_removed and @available().total() > 0
}

pub fn Vent.steer(edit self, recipe: Recipe) {
  if not @is_sealed and not @is_removed { @recipe = recipe }
}

pub fn Vent.remove(edit self) { @is_removed = true }

// Launches that many grains, or as many as it can, spread over the `seconds` that have just passed.
// Each one's material is drawn by lot from the mixture.
pub fn Vent.throw(edit self, count: Int, seconds: F32, edit rng: Rng) {
  claim identical(self, Vent { ..old self, below: @below, grains: @grains })
  claim if @is_sealed or @is_removed { @below == old @below }
  claim @grains.size == old @grains.size + max(count, 0) or not @is_erupting()
  claim @has_kept_to_mixture(old self)

  for _ in 0..count {
    if not @is_erupting() { return }
    mixture = @available()
    material =
      mixture.material_at(rng.below(mixture.total())) else panic("the lot is in the mixture")
    var path = Flight(material, @recipe.aim, @age, edit rng)
    path.advance(seconds * F32(rng.float()))
    @below.add(material, -1)
    @grains.push(Grain { material, flight: path })
  }
}

pub fn Vent.fly(edit self, seconds: F32, edit rng: Rng) {
  claim identical(self, Vent { ..old self, grains: @grains, age: @age })

  @age += seconds
  if not @grains.is_empty() { plume.fly(edit @grains, seconds, edit rng) }
}

// Counts the grains that have come down as landed, and returns them, marked with its `number`.
pub fn Vent.take_falls(edit self, number: Size) -> List<Fall> {
  claim identical(self, Vent { ..old self, grains: @grains, landed: @landed })
  claim every grain in @grains { not (grain.flight.at.y < 0) }

  // They're just what its tally has gained, and none is marked as another vent's.
  claim every vent: Size {
    every material: Material {
      result.count(fall => fall.deposit == deposit_of(vent, material))
        == (if vent == number { @landed.get(material) - (old @landed).get(material) } else { 0 })
    }
  }

  fallen = plume.take_landed(edit @grains)
  @landed = Tally.by(material => @landed.get(material) + plume.count(fallen, material))
  falls_of(fallen, @cell.center(), number)
}

fn falls_of(fallen: [Grain], origin: Vec2, number: Size) -> List<Fall> {
  claim every vent: Size {
    every material: Material {
      result.count(fall => fall.deposit == deposit_of(vent, material))
        == (if vent == number { plume.count(fallen, material) } else { 0 })
    }
  }

  // Each grain falls on the cell where it crossed the ground.
  claim result.size == fallen.size and every at, grain in fallen {
    result[at].cell == Cell.at(origin + grain.flight.landing_offset())
      and result[at].deposit == deposit_of(number, grain.material)
  }

  var falls = List<Fall>()
  for grain in fallen {
    falls.push(Fall {
      cell: Cell.at(origin + grain.flight.landing_offset()),
      deposit: deposit_of(number, grain.material),
      time: (-grain.flight.time_since_landing() * 1_000_000).to_int_clamped(),
    })
  }

  falls
}

pub fn Vent.seal_if_buried(edit self, land: Ground) {
  claim @is_sealed == (old @is_sealed or land.weight_on(@cell) > @pressure())

  if not @is_sealed and land.weight_on(@cell) > @pressure() { @is_sealed = true }
}
