// What happens when her water runs out.
part of game

// The turns that she loses after her water runs out.
const recovery_turns = 20

// The carter finds her, and takes her home. Her straw stays where she fell.
fn Game.rescue(edit self, edit news: List<News>) {
  proved require not @is_between_seasons and @has_counted_cart()

  // These are only here for the prover, as steps toward what `act` claims.
  claim Game.pass_turn.calls.size == @turn - old @turn
  claim @has_counted_cart()
  claim @logbook.carts >= old @logbook.carts

  news.push(:rescued)
  spot = @worker.spot
  if @worker.bundles > 0 {
    @caches.push(Cache { spot, base: @land.depth(spot), bundles: @worker.bundles })
    news.push(:dropped_straw(@worker.bundles, spot))
  }

  // This is her last sight of the place, so it comes before the turns that she loses.
  @look_around()
  @worker.bundles = 0
  @worker.spot = road.well
  for _ in 0..recovery_turns {
    invariant @has_counted_cart() and Game.pass_turn.calls.size == @turn - old @turn

    if turn_in_season(@turn) == 0 { break }
    @pass_turn(edit news)
  }

  @restock()
}
