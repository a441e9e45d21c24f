// What a vent throws, and in what proportions.

// `weight` is that of one grain, and `supply` is how many grains lie below each new vent.
pub table Material | label: Str      | weight: Int | supply: Int {
  red_sulfur       | "Red sulfur"    | 2           | 200_000
  yellow_sulfur    | "Yellow sulfur" | 2           | 200_000
  frost            | "Frost"         | 1           | 200_000
  grit             | "Grit"          | 12          | 60_000
}

// A number of grains of each material, or in a mixture, a number of parts.
pub data Tally { red_sulfur: Int = 0, yellow_sulfur: Int = 0, frost: Int = 0, grit: Int = 0 }

pub fn Tally.by(amount: pure fn(Material) -> Int) -> Tally {
  Tally {
    red_sulfur: amount(:red_sulfur),
    yellow_sulfur: amount(:yellow_sulfur),
    frost: amount(:frost),
    grit: amount(:grit),
  }
}

pub fn Tally.get(self, material: Material) -> Int {
  match material {
    :red_sulfur => @red_sulfur
    :yellow_sulfur => @yellow_sulfur
    :frost => @frost
    :grit => @grit
  }
}

pub fn Tally.add(edit self, material: Material, amount: Int) {
  match material {
    :red_sulfur => @red_sulfur += amount
    :yellow_sulfur => @yellow_sulfur += amount
    :frost => @frost += amount
    :grit => @grit += amount
  }
}

pub fn Tally.total(self) -> Int { @red_sulfur + @yellow_sulfur + @frost + @grit }

// The material of the grain at `position`, if the grains were laid in a row.
pub fn Tally.material_at(self, position: Int) -> Material? {
  claim if position >= 0 and result is some(material) { @get(material) > 0 }

  var passed = 0
  for material in Material.all {
    passed += @get(material)
    if position < passed { return material }
  }

  none
}

test "each material takes as many places in the row as it has grains" {
  tally = Tally { red_sulfur: 2, frost: 1, grit: 1 }
  row = List.filled_by(5, position => tally.material_at(position)?.name else "nothing")
  expect row == ["red_sulfur", "red_sulfur", "frost", "grit", "nothing"]
}
