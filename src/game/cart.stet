// The water cart, which tries the road from the well to the halt.
part of game

// The water cart tries the road once in this many turns.
pub const cart_turns = 40

// The bundles that each cart brings back to the well.
const cart_bundles = 1

pub fn Game.turns_to_cart(self) -> Int { cart_turns - @turn % cart_turns }

// The cart takes water to the halt, and comes back with straw and with word of the road.
fn Game.send_cart(edit self, edit news: List<News>) {
  drift = corridor.first_drift(@land)
  for spot in road.well..=(drift else road.halt) { @chart[spot] = @scene(spot) }
  @halt_has_water = drift is none
  if drift is some(spot) { return news.push(:cart_stopped(spot)) }
  count_up(edit @well_straw, cart_bundles)
  @logbook.note_cart()
  news.push(:cart_passed)
}
