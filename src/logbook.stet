// The railway's record of the road, which decides whether the game is won or lost.
import bytes { Bytes }

// The railway closes the halt after this many seasons in a row without a cart.
pub const patience_seasons = 4

type ShutSeasons = Int where 0 <= it <= patience_seasons

pub type Logbook {
  // The carts that have got through in this season.
  pub readonly carts: Size = 0,
  // The seasons in a row that have ended without any.
  pub readonly shut_seasons: ShutSeasons = 0,
  // How many seasons it took to finish the corridor.
  pub readonly won_after: Size? = none,
}

pub Logbook is Bytes

pub fn Logbook.new() -> Logbook { Logbook {} }

pub fn Logbook.is_lost(self) -> Bool { @shut_seasons == patience_seasons }

pub fn Logbook.note_cart(edit self) { @carts += 1 }

pub fn Logbook.begin_season(edit self) { @carts = 0 }

// `seasons` is how many have been played. A win stands, whatever happens later.
pub fn Logbook.end_season(edit self, seasons: Size, is_open: Bool, is_lined: Bool) {
  require not @is_lost()
  claim (@won_after is not none) == (old @won_after is not none or (is_open and is_lined))
  claim if @carts > 0 or @won_after is not none { not @is_lost() }
  claim if @won_after is none {
    @shut_seasons == if @carts > 0 { 0 } else { old @shut_seasons + 1 }
  }

  if @won_after is none and is_open and is_lined { @won_after = seasons }
  @shut_seasons = if @carts > 0 or @won_after is not none { 0 } else { @shut_seasons + 1 }
}

test "four seasons in a row without a cart lose the game" {
  var logbook = Logbook.new()
  for season in 1..=8 {
    expect not logbook.is_lost()
    logbook.begin_season()
    if season == 4 { logbook.note_cart() }
    logbook.end_season(season, false, false)
  }

  expect logbook.is_lost()
}

test "a win needs an open road as well as the shrubs, and keeps its date" {
  var logbook = Logbook.new()
  logbook.end_season(1, false, true)
  logbook.end_season(2, true, false)
  expect logbook.won_after is none
  logbook.end_season(3, true, true)
  logbook.end_season(4, true, true)
  expect logbook.won_after == 3
}
