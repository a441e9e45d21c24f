// Recipes to start from.
import ./rules/flight { Aim }
import ./rules/materials { Tally }
import ./rules/vent { Recipe }

pub table Preset | label: Str  | hint: Str {
  giant          | "Red giant" | "A towering plume of red sulfur, like Io's own Pele"
  frost          | "Frost cap" | "A small white umbrella, like Prometheus"
  halo           | "Gold halo" | "A clean ring of yellow sulfur"
  bullseye       | "Bullseye"  | "A mixture that sorts itself into three rings"
  leaning        | "Leaning"   | "A tilted jet, whose rings fall to one side"
  cinder         | "Cinders"   | "Dark grit that soon buries its own vent"
}

pub fn Preset.recipe(self) -> Recipe {
  (aim, mixture) = match self {
    :giant => (Aim { speed: 1100 }, Tally { red_sulfur: 85, frost: 15, grit: 10 })
    :frost => (Aim { speed: 680 }, Tally { frost: 100, grit: 3 })
    :halo => (Aim { speed: 1050 }, Tally { yellow_sulfur: 100, grit: 12 })
    :bullseye =>
      (Aim { speed: 880 }, Tally { red_sulfur: 60, yellow_sulfur: 45, frost: 70, grit: 8 })
    :leaning => (
      Aim { speed: 900, tilt: 22, bearing: 70 },
      Tally { red_sulfur: 70, yellow_sulfur: 45, grit: 7 },
    )
    :cinder => (Aim { speed: 1150 }, Tally { yellow_sulfur: 10, grit: 100 })
  }

  Recipe { aim, mixture }
}
