// Where things go in the picture. It has two views at one scale, with east to the right in both:
// Io edge on, and below that, the map. The picture is measured in the map's own kilometers.
import shading { Camera2d, Vec2, sqrt, vec2 }

// The sky takes this share of the picture's height. picture.css and overlay.css have to match.
const sky_share: F32 = 0.42

// No view ever shows ground outside this region, whose middle is the map's.
pub const region_width = 2700
pub const region_height = 1620

// How far the horizon is above the map, how much it droops at each side, and how far below it the
// map's south edge is drawn.
const horizon_height: F32 = 185
const droop: F32 = 72
const foreground: F32 = 100

pub data Stage { size: Vec2, pixel: F32 }

// `width` and `height` are in pixels.
pub fn Stage.new(width: F32, height: F32) -> Stage {
  pixels = vec2(max(width, 1), max(height, 1))
  pixel = min(1500 / pixels.y, region_width / pixels.x)
  Stage { size: pixels * pixel, pixel }
}

pub fn Stage.map_size(self) -> Vec2 { vec2(@size.x, @size.y * (1 - sky_share)) }

pub fn Stage.map_top(self) -> F32 { -@map_size().y / 2 }

pub fn Stage.sky_height(self) -> F32 { @size.y * sky_share }

pub fn Stage.camera(self) -> Camera2d {
  Camera2d { top_left: vec2(-@size.x / 2, @map_top() - @sky_height()), size: @size }
}

pub fn Stage.horizon(self, x: F32) -> F32 {
  @map_top() - horizon_height + droop * (2 * x / @size.x).powi(2)
}

// Where something that's `height` above a place appears in the edge-on view. That looks north, and
// its horizon is the map's north edge. The ground curves down on both sides of it.
pub fn Stage.edge_on(self, place: Vec2, height: F32) -> Vec2 {
  nearness = (place.y - @map_top()) / @map_size().y
  vec2(place.x, @horizon(place.x) + foreground * nearness * nearness - height)
}

// The place on the ground that the edge-on view shows at a point below its horizon.
pub fn Stage.place_seen_at(self, point: Vec2) -> Vec2 {
  nearness = sqrt(max(point.y - @horizon(point.x), 0) / foreground)
  vec2(point.x, @map_top() + nearness * @map_size().y)
}

// The point that's this many pixels from the picture's top left corner.
pub fn Stage.point_at(self, on_screen: Vec2) -> Vec2 { @camera().top_left + on_screen * @pixel }

// The place that a pointer means at a point. In the sky, that's the place below it on the map's
// middle line.
pub fn Stage.place_under(self, point: Vec2) -> Vec2 {
  if point.y > @map_top() { return point }
  if point.y < @horizon(point.x) { return vec2(point.x, 0) }
  @nearest_on_map(@place_seen_at(point))
}

pub fn Stage.nearest_on_map(self, place: Vec2) -> Vec2 {
  corner = (@map_size() - @pixel) / 2
  place.min(corner).max(-corner)
}

// Where a place is in a texture that covers the region.
pub fn region_uv(place: Vec2) -> Vec2 { place / vec2(region_width, region_height) + 0.5 }

test "the edge-on view shows a place where it draws things that stand there" (east: i8, south: i8) {
  (stage, place) = (Stage(1200, 900), vec2(F32(east) * 7, F32(south) * 3))
  expect (stage.place_seen_at(stage.edge_on(place, 0)) - place).length() < 0.1
}

test "in any window, the map fits in the region and its corners are in the edge-on view" (
  width: u16,
  height: u16,
) {
  stage = Stage(F32(width), F32(height))
  corner = stage.map_size() / 2
  expect region_uv(corner).max_abs_component() < 1.0001
  expect stage.edge_on(corner, 0).y < stage.map_top()
}

test "a pointer means a place whether it's on the map, on the edge-on ground or in the sky" {
  stage = Stage(600, 500)
  (y, south) =
    each((F32(455), F32(300)), (F32(158), F32(0)), (F32(205), F32(434)), (F32(20), F32(0)))
  expect (stage.place_under(stage.point_at(vec2(225, y))) - vec2(-225, south)).length() < 6
}
