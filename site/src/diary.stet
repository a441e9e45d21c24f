// What each vent was like at each stop. The ground needs no diary, since its grains are dated.
import ./report { Report, State }
import ./rules/books { Books }
import ./rules/ground { Cell, Stop }
import ./rules/moon { Moon }
import ./rules/vent { Recipe }

// What the page would have told of a vent at a stop.
pub type Note {
  cell: Cell,
  recipe: Recipe,
  state: State,
  is_removed: Bool,
  age: F32,
  pub readonly books: Books,
}
  // At every stop, each supply is all accounted for, and a vent is sealed just when it's
  // outweighed.
  claim @books.is_balanced() and (@state == :sealed) == (@books.load > @books.pressure)

spec fn Note.tells_of(self, moon: Moon, number: Size) -> Bool {
  moon.vents.get(number) is some(vent)
    and @report(number).tells_of(number, vent)
    and @books.tell_of(moon, number)
}

fn Note.new(moon: Moon, number: Size) -> Note {
  claim result.tells_of(moon, number)

  vent = moon.vents[number]
  Note {
    cell: vent.cell,
    recipe: vent.recipe,
    state: Report(number, vent).state,
    is_removed: vent.is_removed,
    // Age only shows in the glow of an eruption, and would make every note differ from the last.
    age: if vent.is_erupting() { vent.age } else { 0 },
    books: Books(moon, number),
  }
}

fn Note.report(self, number: Size) -> Report {
  Report {
    number,
    place: @cell.center(),
    recipe: @recipe,
    state: @state,
    is_removed: @is_removed,
    age: @age,
  }
}

// A note stands until the vent's next entry, so a quiet moon takes no more memory.
data Entry { since: Stop, note: Note }

// There's a list for each vent, by its number.
pub type Diary { entries: List<List<Entry>> = [] }

pub fn Diary.new() -> Diary { Diary {} }

// This is none if the vent hadn't opened yet.
pub fn Diary.note(self, number: Size, stop: Stop) -> Note? {
  entries = try @entries.get(number)
  entries.last_where(entry => entry.since <= stop)?.note
}

// A stop has just that moon's vents, each as it stood.
pub spec fn Diary.tells_of(self, stop: Stop, moon: Moon) -> Bool {
  every number: Size {
    if @note(number, stop) is some(note) {
      note.tells_of(moon, number)
    } else {
      number >= moon.vents.size
    }
  }
}

pub spec fn Diary.has_kept(self, earlier: Diary, last_stop: Int) -> Bool {
  every stop: Stop {
    every number: Size {
      stop > last_stop or identical(@note(number, stop), earlier.note(number, stop))
    }
  }
}

pub spec fn Diary.vent_count(self) -> Int { @entries.size }

pub fn Diary.reports(self, stop: Stop) -> List<Report> {
  claim @note(result.size, stop) is none
  claim every number, report in result {
    @note(number, stop) is some(note) and identical(report, note.report(number))
  }

  var reports = List<Report>()
  loop {
    note = @note(reports.size, stop) else return reports
    reports.push(note.report(reports.size))
  }
}

// Notes each vent as it stands, for the stop that the moon has just made.
pub fn Diary.record(edit self, moon: Moon) {
  proved require @vent_count() <= moon.vents.size
  claim @vent_count() == moon.vents.size
  claim @tells_of(moon.land.last_stop, moon) and @has_kept(old self, moon.land.last_stop - 1)

  since = moon.land.last_stop
  for number in 0..moon.vents.size {
    invariant number <= @entries.size <= moon.vents.size and @has_kept(old self, Int(since) - 1)
    invariant every done in 0..number {
      @note(done, since) is some(note) and note.tells_of(moon, done)
    }

    @write(number, since, Note(moon, number))
  }
}

fn Diary.write(edit self, number: Size, since: Stop, note: Note) {
  claim @entries.size == max(old @entries.size, number + 1)
  claim @note(number, since) is some(kept) and (kept == note or identical(kept, note))
  claim every other: Size {
    every stop: Stop {
      (other == number and stop >= since)
        or identical(@note(other, stop), (old self).note(other, stop))
    }
  }

  if number == @entries.size { @entries.push([]) }
  if @note(number, since) != note { @entries[number].push(Entry { since, note }) }
}
