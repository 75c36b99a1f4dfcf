// The change from one sea to the next, and the list that they're chosen from.
import ./presses
import ./visit { Choice }

pub var is_list_open = false

// The list was open at the latest frame, so it's on the screen even if it has since been closed.
var is_list_drawn = false

// The loop acts on this at its next frame.
pub var chosen: Choice? = none

// How many times the sea has changed.
pub var entered = 0

// Free play comes back with its packets shown or not, as it was left.
pub var shows_packets = false
var free_play_shows_packets = false

pub fn show_packets(is_shown: Bool) { @shows_packets = is_shown }

// No sea takes orders while the list is open, or while the next sea has yet to appear.
pub fn takes_orders() -> Bool { not @is_list_open and @chosen is none }

pub fn open_list() { @is_list_open = true }

pub fn close_list() {
  if @is_list_drawn { presses.hold_off() }
  @is_list_open = false
}

pub fn choose(choice: Choice) {
  if @is_list_open { presses.hold_off() }
  (@chosen, @is_list_open) = (choice, false)
}

pub fn note_frame() { @is_list_drawn = @is_list_open }

pub fn enter_chosen(is_leaving_free_play: Bool) {
  if is_leaving_free_play { @free_play_shows_packets = @shows_packets }
  if @chosen == :free_play { @shows_packets = @free_play_shows_packets }
  @chosen = none
  @entered += 1
  presses.hold_off()
}
