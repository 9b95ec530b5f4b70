import ./app { App }
import ./grid

// Walks as the ticket says, a key at a time. Returns all that she should be told.
fn walk_by_hand(edit app: App, goal: Spot) -> List<Text> {
  var told = List<Text>()
  while app.game.worker.spot != goal {
    (some(there), some(back)) = (
      app.game.way(app.game.worker.spot, goal),
      app.game.way_to_water(goal),
    ) else return told + ["No known way there and back."]

    if app.game.worker.water <= there.water + back.water {
      return told + ["Not enough water to get there and back."]
    }

    was_stormy = app.game.weather().force > 6
    app.act(:walk(there.steps[0]))
    expect app.game.worker.spot == there.spots[0] and not app.news.has(:rescued)
    if app.message != "" { told.push_unique(app.message) }
    if app.game.is_between_seasons { break }
    if app.game.weather().force > 6 and not was_stormy { return told + ["A sandstorm has risen."] }
    if app.message.contains("You found") or app.message.contains("Cart stuck") { break }
  }

  told
}

// She rests first, if at all, so that some walks begin short of water.
type Errand { rests: Bool, goal: Spot }

test "any walks leave the game as the same steps by hand would, and never run her dry" (
  seed: u32,
  errands: [Errand; 16],
) {
  var app = App.new(Game.new(seed))
  for errand in errands {
    if errand.rests and not app.game.is_between_seasons { app.rest() }
    if app.game.logbook.is_lost() { return }
    if app.game.is_between_seasons { app.begin_season() }
    app.message = ""
    var twin = copy app
    told = walk_by_hand(edit twin, errand.goal)
    app.walk_to(errand.goal)
    expect app.game == twin.game
    expect Set.of(app.message.words().list()) == Set.of(told.join(" ").words().list())
  }
}
