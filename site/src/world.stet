// The moon as it's played: its clock, its luck, and the vents that it begins with. This module
// runs as Wasm, which keeps the World and gives the page a handle to it.
import random { Rng }
import shading { Vec2, vec2 }
import ./diary { Diary }
import ./report { Report }
import ./rules/books { Books }
import ./rules/flight { Aim }
import ./rules/ground { Cell, Stop }
import ./rules/history { History }
import ./rules/materials { Material, Tally }
import ./rules/moon { Moon }
import ./rules/vent { Recipe }
import ./scene/paint { Paint }
import ./speck
import ./unrest

// `time` is in seconds since the first picture, and only turns the sky. The moon's age is its last
// stop, plus `since_stop`.
pub unique type World {
  time: F64,
  since_stop: F64 = 0,
  moon: Moon,
  paint: Paint,
  diary: Diary = Diary(),
  rng: Rng,
}
  // The picture of the deposits is never out of date.
  claim @paint.shows(@moon.land)
  claim @diary.vent_count() <= @moon.vents.size
  // The first stop is bare, with no vents.
  claim every cell: Cell { @moon.land.pile_at(cell, 0).is_empty() }
  claim every number: Size { @diary.note(number, 0) is none }
  // Only starting again loses a fall, a vent's books, a seal, a removal or a stop.
  claim every method except [clear] { @has_kept(old self) }

pub spec fn World.has_kept(self, earlier: World) -> Bool {
  @moon.has_kept(earlier.moon) and @diary.has_kept(earlier.diary, earlier.moon.land.last_stop)
}

pub spec fn World.is_removed(self, number: Size) -> Bool {
  @moon.vents.get(number) is some(vent) and vent.is_removed
}

// The grains from a vent that are in flight or on the ground. One that's yet to open has none.
pub spec fn World.thrown_by(self, number: Size) -> Int {
  vent = @moon.vents.get(number) else return 0
  Material.all.sum(
    material => vent.flying(material) + @moon.land.count(ground.deposit_of(number, material))
  )
}

// Every method but `clear` keeps what was there, so this holds until the viewer starts again.
pub proof fn a_removed_vent_never_throws(earlier: World, later: World, number: Size) {
  require later.has_kept(earlier) and earlier.is_removed(number)
  claim later.is_removed(number) and later.thrown_by(number) == earlier.thrown_by(number)
}

// A stop has the ground and the vents of `then`. `step` says which moon that is, and the methods
// whose names end in `_at` tell of it.
pub spec fn World.remembers(self, stop: Stop, then: Moon) -> Bool {
  stop <= @moon.land.last_stop
    and @diary.tells_of(stop, then)
    and every cell: Cell { @moon.land.pile_at(cell, stop) == then.land.pile(cell) }
}

pub proof fn a_stop_never_changes(earlier: World, later: World, stop: Stop, then: Moon) {
  require later.has_kept(earlier) and earlier.remembers(stop, then)
  claim later.remembers(stop, then)
}

// All that's needed to draw a frame.
pub data Snapshot { time: F32, vents: List<Report>, specks: List<F32>, paint: List<u32> }

// It has a short past, so that the first picture has rings that overlap and plumes at full height.
// That's always the same, and `seed` decides what follows.
export fn World.new(seed: Int) -> World {
  var world = World { time: -50, moon: Moon(), paint: Paint(), rng: random.new(1) }
  _ = world.open(Cell.at(vec2(190, 160)), Recipe {
    aim: Aim { speed: 1050 },
    mixture: Tally { yellow_sulfur: 100, grit: 38 },
  })

  world.run_for(25)
  _ = world.open(Cell.at(vec2(-290, 0)), Recipe {
    aim: Aim { speed: 1100 },
    mixture: Tally { red_sulfur: 85, frost: 15, grit: 10 },
  })

  _ = world.open(Cell.at(vec2(420, -120)), Recipe {
    aim: Aim { speed: 800 },
    mixture: Tally { yellow_sulfur: 15, frost: 80, grit: 3 },
  })

  world.run_for(25)
  world.rng = random.new(seed)
  world
}

fn World.run_for(edit self, seconds: Int) {
  for _ in 0..seconds * 5 { @step(0.2) }
}

export fn World.clear(edit self) {
  claim @moon.vents.is_empty() and every cell: Cell { @moon.land.pile(cell).is_empty() }
  claim @last_stop() == 0

  @since_stop = 0
  @moon = Moon()
  @paint = Paint()
  @diary = Diary()
}

export fn World.open(edit self, cell: Cell, recipe: Recipe) -> Size {
  claim @moon.has_opened(old @moon, cell, recipe) and result == old @moon.vents.size

  @moon.open(cell, recipe)
}

export fn World.steer(edit self, number: Size, recipe: Recipe) {
  claim @moon.has_steered(old @moon, number, recipe)

  @moon.steer(number, recipe)
}

export fn World.remove(edit self, number: Size) {
  claim @moon.has_removed(old @moon, number)

  @moon.remove(number)
}

export fn World.stir(edit self, map_size: Vec2) {
  claim @moon.vents.size <= max(old @moon.vents.size, 60)
  claim every number, was in old @moon.vents { identical(@moon.vents[number], was) }

  unrest.stir(edit @moon, map_size, edit @rng)
}

export fn World.step(edit self, seconds: F32) {
  claim @moon.vents.size == old @moon.vents.size
  claim every number, vent in @moon.vents { vent.has_kept_to_mixture((old @moon.vents)[number]) }
  claim every number, vent in @moon.vents {
    vent.is_removed == (old @moon.vents)[number].is_removed
  }

  // Each stop that it reaches is the moon as this step leaves it.
  claim every stop: Stop {
    if old @last_stop() < stop <= @last_stop() { @remembers(stop, @moon) }
  }

  @time += F64(seconds)
  dusted = @moon.step(seconds, edit @rng)
  @paint.refresh(dusted, @moon.land)

  @since_stop += F64(seconds)
  while @since_stop >= 1 {
    invariant every stop: Stop {
      if old @last_stop() < stop <= @last_stop() { @remembers(stop, @moon) }
    }

    @since_stop -= 1
    @make_stop()
  }
}

fn World.make_stop(edit self) {
  claim @last_stop() == old @last_stop() + 1 and @remembers(@last_stop(), @moon)
  claim identical(@moon.vents, old @moon.vents)
    and identical(@moon.land.piles, old @moon.land.piles)

  @moon.make_stop()
  @diary.record(@moon)
}

export fn World.last_stop(self) -> Stop { @moon.land.last_stop }

pub spec fn World.is_reported_by(self, reports: [Report]) -> Bool { are_reports_of(reports, @moon) }

spec fn are_reports_of(reports: [Report], moon: Moon) -> Bool {
  reports.size == moon.vents.size
    and every number, vent in moon.vents { reports[number].tells_of(number, vent) }
}

export fn World.reports(self) -> List<Report> {
  claim @is_reported_by(result)

  List.filled_by(@moon.vents.size, number => Report(number, @moon.vents[number]))
}

export fn World.books(self, number: Size) -> Books {
  claim result.tell_of(@moon, number)

  // The gauge never shows a sealed vent that could lift its load, or an open one that couldn't.
  claim @moon.vents[number].is_sealed == (result.load > result.pressure)

  Books(@moon, number)
}

export fn World.history(self, cell: Cell) -> History {
  claim result.tells_of(@moon.land.pile(cell))

  History(@moon.land.pile(cell))
}

export fn World.snapshot(self) -> Snapshot {
  claim @is_reported_by(result.vents) and result.paint == @paint.pixels
  claim result.specks.size == @moon.vents.sum(vent => vent.grains.size) * speck.numbers_each

  Snapshot {
    time: F32(@time),
    vents: @reports(),
    specks: speck.pack(@moon.vents),
    paint: @paint.pixels,
  }
}

export fn World.reports_at(self, stop: Stop) -> List<Report> {
  claim every then: Moon {
    if @remembers(stop, then) { are_reports_of(result, then) }
  }

  reports = @diary.reports(stop)
  prove every then: Moon {
    if @remembers(stop, then) {
      reports.size >= then.vents.size and (reports.is_empty() or reports.size - 1 < then.vents.size)
    }
  }

  reports
}

// This is none if the vent hadn't opened yet.
export fn World.books_at(self, number: Size, stop: Stop) -> Books? {
  claim every then: Moon {
    if @remembers(stop, then) {
      if result is some(books) { books.tell_of(then, number) } else { number >= then.vents.size }
    }
  }

  // Whatever is shown at a stop adds up, and its gauge agrees with its vent's state.
  claim if result is some(books) {
    books.is_balanced()
      and if @reports_at(stop).get(number) is some(vent) {
        (vent.state == :sealed) == (books.load > books.pressure)
      }
  }

  @diary.note(number, stop)?.books
}

export fn World.history_at(self, cell: Cell, stop: Stop) -> History {
  claim every then: Moon {
    if @remembers(stop, then) { result.tells_of(then.land.pile(cell)) }
  }

  History(@moon.land.pile_at(cell, stop))
}

// Every stop has the first picture's sky, which is in daylight.
export fn World.snapshot_at(self, stop: Stop) -> Snapshot {
  claim result.specks.is_empty()
  claim every then: Moon {
    if @remembers(stop, then) {
      are_reports_of(result.vents, then) and paint.is_picture_of(result.paint, then.land)
    }
  }

  Snapshot {
    time: 0,
    vents: @reports_at(stop),
    specks: [],
    paint: paint.pixels_at(@moon.land, stop),
  }
}
