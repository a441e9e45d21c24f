// What each material looks like.
import shading { Rgb, rgb }
import ../rules/materials { Material }

// Fine frost scatters blue light, as smoke does, so it's bluer aloft than on the ground.
pub table aloft(material: Material) -> Rgb {
  :red_sulfur    => rgb(1, 0.2, 0.06)
  :yellow_sulfur => rgb(1, 0.72, 0.1)
  :frost         => rgb(0.26, 0.55, 1)
  :grit          => rgb(0.05, 0.04, 0.035)
}

// These are square roots of amounts of light. Mixed so, they darken each other as powders do.
pub table landed(material: Material) -> Rgb {
  :red_sulfur    => rgb(0.84, 0.25, 0.08)
  :yellow_sulfur => rgb(0.96, 0.8, 0.24)
  :frost         => rgb(0.87, 0.91, 0.95)
  :grit          => rgb(0.09, 0.08, 0.09)
}

pub const lava = rgb(1, 0.27, 0.03)
