// What a finger on a slider means. The browser would set the slider as soon as a finger lands on
// it, which is before anyone can tell a tap or a drag from a swipe that's only meant to scroll.
import shading { Vec2 }

// A finger that stays within this many pixels of where it landed is a tap.
const tap_radius: F32 = 8

type Intent = unclear | slide | scroll

// `offered` is the latest amount that the browser has offered.
pub type Finger {
  pub readonly id: Int,
  start: Vec2,
  pub at: Vec2,
  intent: Intent = :unclear,
  offered: Int? = none,
}

pub fn Finger.new(id: Int, at: Vec2) -> Finger { Finger { id, start: at, at } }

pub fn Finger.scroll(edit self) { @intent = :scroll }

// The browser offers an amount when the finger lands, and then not until it has chosen whether to
// scroll. So the choice here is made at the same point, and by the same rule.
pub fn Finger.accepts(edit self, amount: Int) -> Bool {
  if @intent == :unclear { @intent = @heading() }
  @offered = amount
  @intent == :slide
}

// The amount to set if the finger lifts now, which is none unless it was a tap.
pub fn Finger.tapped(self) -> Int? {
  if @intent == :unclear and @heading() != :scroll { @offered } else { none }
}

fn Finger.heading(self) -> Intent {
  gone = @at - @start
  if gone.length() <= tap_radius { return :unclear }
  if gone.x.abs() >= gone.y.abs() { :slide } else { :scroll }
}
