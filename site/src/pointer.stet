// Turns a mouse, a finger or the keys into orders for the one hand that's in the sea.
import shading { Vec2, vec2 }
import ./camera
import ./display
import ./order { Order }
import ./requests

pub type Source = pointer(id: Int) | keys

// What's holding the hand down. Any others are ignored, or the hand would jump between them.
var pressing: Source? = none

// Where the hand is or last was, from (0, 0) at the top left of the picture to (1, 1).
pub var aim = vec2(0.5, 0.25)
var is_aiming = false

fn is_shut_out(source: Source) -> Bool { @pressing is some(holder) and holder != source }

fn aim_in_world() -> Vec2 { display.shown.top_left + @aim * display.shown.size }

// The dark beside the sea is no part of the picture, though a drag can go on across it.
fn is_aim_beside_sea() -> Bool { camera.from_side(aim_in_world().x) < 0 }

fn move_hand() {
  is_away = @pressing is none and is_aim_beside_sea()
  requests.order(if is_away { :leave } else { :point(aim_in_world()) })
}

pub fn press(source: Source, place: Vec2) {
  if is_shut_out(source) { return }
  (@aim, @is_aiming) = (place, true)
  if is_aim_beside_sea() { return }
  @pressing = source
  requests.order(:press(aim_in_world()))
}

pub fn point(source: Source, place: Vec2) {
  // A move can come between a change of size and the next frame.
  let_go_if_resized()
  if is_shut_out(source) { return }
  (@aim, @is_aiming) = (place, true)
  move_hand()
}

// When the picture slides, a pointer that's at rest comes to be over something else.
pub fn point_again() {
  if @is_aiming { move_hand() }
}

pub fn release(source: Source, ending: Order) {
  if is_shut_out(source) { return }
  @pressing = none
  if ending == :leave { @is_aiming = false }
  requests.order(ending)
}

// Forgets what was pressing or aiming, and tells no sea.
pub fn forget() { (@pressing, @is_aiming) = (none, false) }

pub fn let_go() {
  forget()
  requests.order(:leave)
}

// In a picture of another size, a finger that has kept still is somewhere else in the sea. That
// goes by the picture's size, since the aim is a share of it. presses.stet goes by the window's.
pub fn let_go_if_resized() {
  if @pressing is not none and display.is_picture_resized() { let_go() }
}
