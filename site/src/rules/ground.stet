// The ground, which keeps every grain that falls on it, in order and dated. It has no edges.
import shading { Vec2, vec2 }
import ./materials { Material }

pub const cell_km = 6

// A square of the ground. Columns count eastward from the middle of the map, and rows southward.
pub data Cell { column: Int, row: Int }

pub fn Cell.at(place: Vec2) -> Cell {
  Cell {
    column: (place.x / cell_km).floor().to_int_clamped(),
    row: (place.y / cell_km).floor().to_int_clamped(),
  }
}

pub fn Cell.center(self) -> Vec2 { (vec2(F32(@column), F32(@row)) + 0.5) * cell_km }

// A grain that has landed. Millions are kept, so its vent and its material share one number.
pub type Deposit = Int where it >= 0

const material_count = Material.all.size

pub fn deposit_of(vent: Size, material: Material) -> Deposit {
  claim vent_of(result) == vent and material_of(result) == material

  vent * material_count + Int(material)
}

pub fn vent_of(deposit: Deposit) -> Int { deposit / material_count }

pub fn material_of(deposit: Deposit) -> Material { Material.all[deposit % material_count] }

// A grain that came down during a step. `time` is in microseconds, and is 0 at the step's end.
pub data Fall { cell: Cell, deposit: Deposit, time: Int }

// A whole second of the moon's age, which the viewer can look back to.
pub type Stop = u32

// A grain in a pile. `after` is the last stop before it landed. The two fields together take only
// as much room as an Int, so the ground's past costs no memory.
pub data Dated { deposit: u32, after: Stop }

pub type Ground {
  pub readonly piles: Map<Cell, List<Dated>> = Map(),
  pub readonly last_stop: Stop = 0,
}
  claim every cell: Cell { is_in_date_order(@pile(cell)) }
  claim every cell: Cell { @pile(cell).all(grain => grain.after <= @last_stop) }

pub spec fn is_in_date_order(pile: [Dated]) -> Bool {
  every later in 0..pile.size {
    every earlier in 0..later { pile[earlier].after <= pile[later].after }
  }
}

pub fn Ground.new() -> Ground { Ground {} }

// All that has fallen on a cell, from the bottom up.
pub fn Ground.pile(self, cell: Cell) -> [Dated] {
  pile = @piles.get(cell) else return []
  pile
}

pub fn Ground.pile_at(self, cell: Cell, stop: Stop) -> [Dated] { fallen_by(@pile(cell), stop) }

// The part of a pile that was there at a stop.
pub fn fallen_by(pile: [Dated], stop: Stop) -> [Dated] {
  claim if is_in_date_order(pile) { result == pile.filter(grain => grain.after < stop) }

  pile[..pile.partition_point(grain => grain.after < stop)]
}

// The new stop has all that has fallen so far, and nothing that falls later.
pub fn Ground.make_stop(edit self) {
  claim @last_stop == old @last_stop + 1 and identical(@piles, old @piles) and @has_kept(old self)
  claim every cell: Cell { @pile_at(cell, @last_stop) == @pile(cell) }

  @last_stop += 1
}

// How many such grains there are on the whole moon.
pub spec fn Ground.count(self, deposit: Deposit) -> Int {
  @piles.values().sum(pile => pile.count(grain => grain.deposit == deposit))
}

pub fn Ground.weight_on(self, cell: Cell) -> Int {
  // Every grain counts, however deep it lies and whichever vent threw it.
  claim result == @pile(cell).sum(grain => match material_of(grain.deposit) {
    :frost => 1
    :red_sulfur | :yellow_sulfur => 2
    :grit => 12
  })

  @pile(cell).sum(grain => material_of(grain.deposit).weight)
}

// Each pile still begins with all that it had, in the same order, and so is no lighter. Each stop
// that there was is still there, with the same piles.
pub spec fn Ground.has_kept(self, earlier: Ground) -> Bool {
  @last_stop >= earlier.last_stop and every cell: Cell {
    @pile(cell).starts_with(earlier.pile(cell))
      and @weight_on(cell) >= earlier.weight_on(cell)
      and every stop: Stop {
        stop > earlier.last_stop or @pile_at(cell, stop) == earlier.pile_at(cell, stop)
      }
  }
}

pub spec fn Ground.differs_only_at(self, earlier: Ground, cells: [Cell]) -> Bool {
  every cell: Cell { cells.has(cell) or @pile(cell) == earlier.pile(cell) }
}

// This is the only way to change a pile, so nothing is ever removed or reordered.
pub fn Ground.receive(edit self, cell: Cell, deposit: Deposit) {
  claim @pile(cell) == old @pile(cell) + [dated(deposit, @last_stop)]
  claim every other: Cell { other == cell or @pile(other) == (old self).pile(other) }
  claim @has_kept(old self) and @last_stop == old @last_stop
  claim every kind: Deposit {
    @count(kind) == (old self).count(kind) + (if kind == deposit { 1 } else { 0 })
  }

  @piles.get_or_insert(cell, []).push(dated(deposit, @last_stop))
}

pub fn dated(deposit: Deposit, after: Stop) -> Dated { Dated { deposit: u32(deposit), after } }

// Each grain in turn goes on top of its cell's pile. Returns those cells.
pub fn Ground.receive_all(edit self, falls: [Fall]) -> List<Cell> {
  // No grain is laid on one that came down after it.
  proved require every at in 1..falls.size { falls[at - 1].time <= falls[at].time }
  claim every cell: Cell {
    @pile(cell)
      == (old self).pile(cell)
        + falls.filter(fall => fall.cell == cell).map(fall => dated(fall.deposit, @last_stop))
  }

  claim @has_kept(old self) and @differs_only_at(old self, result)
  claim @last_stop == old @last_stop
  claim every kind: Deposit {
    @count(kind) == (old self).count(kind) + falls.count(fall => fall.deposit == kind)
  }

  var cells = List<Cell>()
  for fall in falls {
    @receive(fall.cell, fall.deposit)
    cells.push(fall.cell)
  }

  cells
}
