// What a turn does to the desert, once she has done her part.
part of game

// `thrown` is the grain that she dug as this turn began, which counts as the first of its moves.
fn Game.pass_turn(edit self, edit news: List<News>, thrown: Move? = none) {
  proved require not @is_between_seasons

  // The wind blows once, in this turn's weather. Then the land ages once, by all of the turn's
  // moves, and nothing else changes it.
  claim Land.blow.calls.size == 1 and Land.age.calls.size == 1
  claim before Land.blow(found, blowing, _, _) {
    found == old @land and blowing == weather.at(old @seed, old @turn)
  }

  claim before Land.age(found, moves, _) { follows_the_wind(found, moves, thrown) }
  claim last Land.age(left, _, _) returned _ and left == @land

  // These are only here for the prover, as steps toward what `act` claims.
  claim @turn == old @turn + 1
  claim @has_counted_cart()
  claim @logbook.carts >= old @logbook.carts

  // The weather takes the seed's streams from 0 up, so the turns take those below.
  var rng = random.stream(@seed, -1 - @turn)
  had_shrub = List.filled_by(grid.area, spot => @land.has_shrub(spot))
  var moves = @land.blow(@weather(), wind.stream_offset_at(@seed, @turn), edit rng)
  if thrown is some(grain) { moves.insert(0, grain) }
  @land.age(moves, edit rng)
  @landings = moves.filter_map(move => move.to)
  @marks.wear(@land.sand, moves)
  lost_bundles.settle(edit @caches, @land.sand)
  count_up(edit @turn, 1)
  has_rooted = any spot in 0..grid.area { @land.has_shrub(spot) and not had_shrub[spot] }
  if has_rooted { news.push(:took_root) }
  if @turn % cart_turns == 0 { @send_cart(edit news) }
}

// This would panic past 2^56, which no game lasts long enough to reach.
fn count_up(edit count: Size, more: Size) { count += more }
