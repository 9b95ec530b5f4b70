// What a turn does to the desert, once she has done her part.
part of game

// `thrown` is the sand that she dug as this turn began.
fn Game.pass_turn(edit self, edit news: List<News>, thrown: [Move] = []) {
  proved require not @is_between_seasons

  // These repeat a part of what `act` claims. They're here for the prover, to shorten its search.
  claim @has_counted_cart()
  claim @logbook.carts >= old @logbook.carts

  // The weather takes the seed's streams from 0 up, so the turns take those below.
  var rng = random.stream(@seed, -1 - @turn)
  had_shrub = List.filled_by(grid.area, spot => @land.has_shrub(spot))
  moves = thrown + @land.blow(@weather(), wind.stream_offset_at(@seed, @turn), edit rng, thrown)
  @landings = moves.filter_map(move => move.to)
  @marks.wear(@land.sand, moves)
  supplies.settle(edit @caches, @land.sand)
  count_up(edit @turn, 1)
  has_rooted = any spot in 0..grid.area { @land.has_shrub(spot) and not had_shrub[spot] }
  if has_rooted { news.push(:took_root) }
  if @turn % cart_turns == 0 { @send_cart(edit news) }
}

// This would panic past 2^56, which no game lasts long enough to reach.
fn count_up(edit count: Size, more: Size) { count += more }
