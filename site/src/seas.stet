// The change from one sea to the next, and the list that they're chosen from.
import ./visit { Choice }

// A list that has been `chosen_from` is gone from the page, and the next sea has yet to appear.
pub type ListState = closed | open | chosen_from

pub var list = ListState.closed

// The loop acts on this at its next frame.
pub var chosen: Choice? = none

// How many times the sea has changed.
pub var entered = 0

// Free play comes back with its packets shown or not, as it was left.
pub var shows_packets = false
var free_play_shows_packets = false

pub fn show_packets(is_shown: Bool) { @shows_packets = is_shown }

// No sea takes orders while the list is open, or while the next sea has yet to appear.
pub fn takes_orders() -> Bool { @list != :open and @chosen is none }

pub fn open_list() { @list = :open }

pub fn close_list() {
  if @list == :open { @list = :closed }
}

pub fn choose(choice: Choice) {
  if @list == :open { @list = :chosen_from }
  @chosen = choice
}

pub fn enter_chosen(is_leaving_free_play: Bool) {
  if is_leaving_free_play { @free_play_shows_packets = @shows_packets }
  if @chosen == :free_play { @shows_packets = @free_play_shows_packets }
  if @list == :chosen_from { @list = :closed }
  @chosen = none
  @entered += 1
}
