// What the page tells of a vent. It's small, so that it can be made again for every frame.
import shading { Vec2 }
import ./rules/vent { Recipe, Vent }

// These are borrowed from real volcanoes on Io.
const names: List<Text> = [
  "Amirani", "Pele", "Prometheus", "Loki", "Tvashtar", "Pillan", "Masubi", "Marduk", "Volund",
  "Zamama", "Culann", "Surt", "Maui", "Thor", "Kanehekili", "Ra", "Dazhbog", "Tupan", "Babbar",
  "Amaterasu", "Emakong", "Janus", "Isum", "Aten",
]

pub fn name_of(number: Int) -> Text {
  (name, round) = (names[number % names.size], number / names.size + 1)
  if round == 1 { name } else { "{name} {round}" }
}

// A quiet vent has nothing to throw, since its mixture is empty or it has run out of what's in it.
pub table State | label: Str {
  erupting      | "Erupting"
  quiet         | "Quiet"
  sealed        | "Sealed"
}

// A removed vent is reported too, so that a report's position is its number, but it isn't shown.
pub data Report {
  key number: Size,
  place: Vec2,
  recipe: Recipe,
  state: State,
  is_removed: Bool,
  age: F32,
}

pub spec fn Report.tells_of(self, number: Int, vent: Vent) -> Bool {
  @number == number
    and identical(@place, vent.cell.center())
    and @recipe == vent.recipe
    and (@state == :sealed) == vent.is_sealed
    and (@state == :erupting) == vent.is_erupting()
    and @is_removed == vent.is_removed
}

pub fn Report.new(number: Size, vent: Vent) -> Report {
  claim result.tells_of(number, vent)

  state: State = if vent.is_sealed {
    :sealed
  } else if vent.is_erupting() {
    :erupting
  } else {
    :quiet
  }

  Report {
    number,
    place: vent.place(),
    recipe: vent.recipe,
    state,
    is_removed: vent.is_removed,
    age: vent.age,
  }
}

// The vents that can be seen and chosen.
pub fn standing(vents: [Report]) -> List<Report> { vents.filter(vent => not vent.is_removed) }

pub fn Report.name(self) -> Text { name_of(@number) }

test "names are numbered once they've all been used" {
  expect [0, 23, 24, 49].map(name_of) == ["Amirani", "Aten", "Amirani 2", "Pele 3"]
}
