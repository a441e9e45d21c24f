// What each vent was like at each stop. The ground needs no diary, since its grains are dated.
import ./report { Report, State }
import ./rules/books { Books }
import ./rules/ground { Cell, Stop }
import ./rules/moon { Moon }
import ./rules/vent { Recipe }

// What the page would have told of a vent at a stop.
pub data Note { cell: Cell, recipe: Recipe, state: State, age: F32, books: Books }

fn Note.new(moon: Moon, number: Size) -> Note {
  vent = moon.vents[number]
  Note {
    cell: vent.cell,
    recipe: vent.recipe,
    state: Report(number, vent).state,
    // Age only shows in the glow of an eruption, and would make every note differ from the last.
    age: if vent.is_erupting() { vent.age } else { 0 },
    books: Books(moon, number),
  }
}

fn Note.report(self, number: Size) -> Report {
  Report { number, place: @cell.center(), recipe: @recipe, state: @state, age: @age }
}

// A note stands until the vent's next entry, so a quiet moon takes no more memory.
data Entry { since: Stop, note: Note }

// There's a list for each vent, by its number.
pub type Diary { entries: List<List<Entry>> = [] }

pub fn Diary.new() -> Diary { Diary {} }

// This is none if the vent hadn't opened yet.
pub fn Diary.note(self, number: Size, stop: Stop) -> Note? {
  entries = try @entries.get(number)
  entries.last_where(entry => entry.since <= stop)?.note
}

pub fn Diary.reports(self, stop: Stop) -> List<Report> {
  var reports = List<Report>()
  loop {
    note = @note(reports.size, stop) else return reports
    reports.push(note.report(reports.size))
  }
}

// Notes each vent as it stands, for the stop that the moon has just made.
pub fn Diary.record(edit self, moon: Moon) {
  since = moon.land.last_stop
  for number in 0..moon.vents.size {
    if number == @entries.size { @entries.push([]) }
    note = Note(moon, number)
    if @note(number, since) != note { @entries[number].push(Entry { since, note }) }
  }
}
