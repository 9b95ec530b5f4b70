// Draws the map. Each square is two columns wide, so that it looks square.
import colors { ColorSupport }
import extra/tui { Color, Frame, Style }
import ./chart { Chart, Scene }
import ./corridor
import ./game { Game }
import ./grid { Direction, Spot }
import ./land { Land }
import ./plant { Plant }
import ./road
import ./sand { Depth }
import ./straw { Straw }

pub const columns = 2 * grid.width

data Rgb { red: u8, green: u8, blue: u8 }

fn rgb(red: u8, green: u8, blue: u8) -> Rgb { Rgb { red, green, blue } }

fn Rgb.color(self) -> Color { :rgb(@red, @green, @blue) }

// Returns the color that's `percent` of the way from this one to `other`.
fn Rgb.toward(self, other: Rgb, percent: Int) -> Rgb {
  rgb(
    mix(@red, other.red, percent),
    mix(@green, other.green, percent),
    mix(@blue, other.blue, percent),
  )
}

fn mix(from: Int, to: Int, percent: Int) -> u8 { u8(from + (to - from) * percent / 100) }

const black = rgb(0, 0, 0)
const white = rgb(255, 255, 255)
const gravel = rgb(122, 92, 66)
const thin_sand = rgb(166, 126, 78)
const high_sand = rgb(255, 232, 170)
const fresh_straw = rgb(255, 226, 60)
const old_straw = rgb(190, 184, 170)
const straw_shadow = rgb(96, 66, 10)
const leaf = rgb(140, 240, 100)
const thicket = rgb(28, 100, 44)
const alarm = rgb(190, 0, 0)
const shade = rgb(70, 40, 50)
const haze = rgb(60, 56, 66)
const water = rgb(110, 225, 255)
const trail_tint = rgb(0, 170, 255)
const cursor_light = rgb(0, 255, 255)
const paving = rgb(84, 78, 76)

// What one square looks like.
data Tile {
  glyph: Str,
  ink: Rgb,
  ground: Rgb,
  is_bold: Bool = false,
  is_remembered: Bool = false,
  // Whether it's just sand or open road, which a trail may hide.
  is_bare: Bool = false,
}

const worker_tile = Tile { glyph: "@ ", ink: white, ground: rgb(190, 30, 110), is_bold: true }
const well_tile = Tile { glyph: "()", ink: white, ground: rgb(30, 110, 190), is_bold: true }
const halt_tile = Tile { glyph: "╥╥", ink: white, ground: rgb(140, 50, 40), is_bold: true }
const cache_tile = Tile { glyph: "[]", ink: black, ground: fresh_straw, is_bold: true }
const flag_tile = Tile { glyph: "|>", ink: white, ground: rgb(225, 80, 20), is_bold: true }

// What's sent to the terminal for this color, which is the nearest one that it has.
fn Rgb.code(self, palette: ColorSupport) -> Text {
  tui.format_runs([tui.Run { text: "x", style: Style { color: @color() } }], palette)
}

fn Tile.style(self, palette: ColorSupport) -> Style {
  // Sixteen colors can't tell one shade of sand from another, so there the marks do it alone.
  if palette is not :ansi256 | :true_color { return Style { bold: @is_bold, dim: @is_remembered } }

  is_faint = palette is :ansi256 and @ink.code(palette) == @ground.code(palette)
  ink = if is_faint { @ink.toward(black, 40) } else { @ink }
  Style { color: ink.color(), background: @ground.color(), bold: @is_bold }
}

// The marks get denser as the sand gets deeper, so that dunes can be read without color too.
table ripples(depth: Depth) -> Str {
  0     => "  "
  1     => ". "
  2     => ".."
  3     => "~ "
  4..=5 => "~~"
  6..=7 => "≈~"
  else  => "≈≈"
}

fn sand_tile(depth: Depth) -> Tile {
  ground = if depth == 0 { gravel } else { thin_sand.toward(high_sand, 100 * (depth - 1) / 8) }
  Tile { glyph: ripples(depth), ink: ground.toward(black, 22), ground, is_bare: true }
}

// The line down the road shows which of its sides have shrubs.
table road_line(north: Bool, south: Bool) -> Str {
  false | false => "──"
  true  | false => "┴┴"
  false | true  => "┬┬"
  true  | true  => "══"
}

fn drift_tile(ground: Rgb) -> Tile { Tile { glyph: "><", ink: alarm, ground, is_bold: true } }

fn road_ground(depth: Depth) -> Rgb {
  if depth == 0 { paving } else { sand_tile(depth).ground.toward(paving, 30) }
}

fn open_road_tile(land: Land, spot: Spot, depth: Depth) -> Tile {
  ground = road_ground(depth)
  north = corridor.is_lined(land, spot, :north)
  south = corridor.is_lined(land, spot, :south)
  Tile {
    glyph: road_line(north, south),
    ink: if north or south { leaf } else { ground.toward(white, 50) },
    ground,
    is_bare: true,
  }
}

// Rot has marks of its own, since not every terminal can show its gray.
table stalks(is_rotting: Bool, height: Int) -> Str {
  false | 1 => "++"
  false | 2 => "#+"
  false | _ => "##"
  true  | 1 => "xx"
  true  | 2 => "Xx"
  true  | _ => "XX"
}

fn straw_tile(straw: Straw, depth: Depth) -> Tile {
  height = straw.height(depth)
  bare = sand_tile(depth)
  ink = if straw.is_rotting() { old_straw } else { fresh_straw }
  glyph = stalks(straw.is_rotting(), height)
  Tile { glyph, ink, ground: bare.ground.toward(straw_shadow, 20 + 15 * height) }
}

fn plant_tile(living: Plant, under: Tile) -> Tile {
  match living {
    :seedling(_) => Tile {
      glyph: "v ",
      ink: leaf,
      ground: under.ground.toward(thicket, 40),
      is_bold: true,
    }
    :shrub(shrub) if shrub.is_grown() => Tile {
      glyph: "♣♣",
      ink: leaf.toward(thicket, 30),
      ground: under.ground.toward(thicket, 75),
    }
    :shrub(_) => Tile { glyph: "♣ ", ink: leaf, ground: under.ground.toward(thicket, 65) }
  }
}

// A square shows the first of these that it has, so nothing that she leaves hides a blocked road.
fn tile(game: Game, spot: Spot) -> Tile {
  if spot == game.worker.spot { return worker_tile }
  if spot == road.well { return well_tile }
  if spot == road.halt { return halt_tile }
  scene = game.chart[spot]
  if road.has(spot) and scene.depth >= corridor.blocking_depth {
    return drift_tile(road_ground(scene.depth))
  }

  if scene.has_cache { return cache_tile }
  if scene.mark is some(:flag(_)) { return flag_tile }
  if road.has(spot) { return open_road_tile(game.land, spot, scene.depth) }
  under = ground_tile(scene)
  if scene.plant is some(living) { plant_tile(living, under) } else { under }
}

fn ground_tile(scene: Scene) -> Tile {
  if scene.straw is some(straw) { return straw_tile(straw, scene.depth) }
  bare = sand_tile(scene.depth)
  if scene.mark is not some(:footprints) { return bare }
  Tile { ..bare, glyph: "',", ink: bare.ground.toward(black, 70) }
}

// The sun is in the north-west, so a slope that falls away from it is in shade.
fn Tile.sunlit(self, chart: Chart, spot: Spot) -> Tile {
  sunward = grid.next(spot, :north_west) else return self
  rise = chart[spot].depth - chart[sunward].depth
  Tile {
    ..self,
    ground: if rise < 0 {
      @ground.toward(shade, -7 * rise)
    } else {
      @ground.toward(white, 2 * rise)
    },
  }
}

fn Tile.on_trail(self) -> Tile {
  if @is_bare {
    return Tile { ..self, glyph: "o ", ink: water, is_bold: true }
  }

  Tile { ..self, ground: @ground.toward(trail_tint, 55) }
}

// Some terminals have no styles at all, so the cursor has a mark. The square keeps its first one.
fn Tile.under_cursor(self, palette: ColorSupport) -> tui.Run {
  style = Tile { glyph: @glyph, ink: cursor_light, ground: black }.style(palette)
  tui.Run { text: "{@glyph.char_list()[0]}«", style: Style { ..style, reverse: true } }
}

fn Tile.remembered(self) -> Tile {
  Tile { ..self, ink: @ink.toward(haze, 45), ground: @ground.toward(haze, 45), is_remembered: true }
}

table streak(source: Direction) -> Str {
  :north or :south           => "¦ "
  :north_east or :south_west => "/ "
  :north_west or :south_east => "\\ "
  :east or :west             => "- "
}

// A grain that lands is drawn as a streak, but only where that hides nothing.
fn shows_landing_grain(game: Game, spot: Spot) -> Bool {
  game.landings.has(spot)
    and not game.is_between_seasons
    and game.chart[spot].has_only_sand()
    and not road.is_paved(spot)
    and spot != game.worker.spot
}

// `trail` is the squares of the route that's to be shown.
pub fn draw(edit frame: Frame, game: Game, trail: [Spot], cursor: Spot?, palette: ColorSupport) {
  for spot, is_in_view in game.in_view() {
    var look = tile(game, spot).sunlit(game.chart, spot)
    if not is_in_view { look = look.remembered() }
    if is_in_view and shows_landing_grain(game, spot) {
      look = Tile { ..look, glyph: streak(game.weather().source), ink: high_sand.toward(white, 50) }
    }

    if trail.has(spot) { look = look.on_trail() }

    (column, row) = (2 * grid.column(spot), grid.row(spot))
    frame.put(column, row, look.glyph, look.style(palette))
    if cursor == spot { frame.put_row(column, row, [look.under_cursor(palette)]) }
  }
}

pub const legend_rows = 5

pub fn draw_legend(edit frame: Frame, palette: ColorSupport) {
  sand = sand_tile(2)
  age = straw.life_turns - 1
  entries: List<(Tile, Str)> = [
    (worker_tile, "you"),
    (well_tile, "well"),
    (halt_tile, "halt"),
    (drift_tile(sand_tile(3).ground), "blocked road"),
    (sand_tile(1), "thin sand"),
    (sand_tile(8), "high dune"),
    (ground_tile(Scene { depth: 2, mark: :footprints }), "footprints"),
    (flag_tile, "flag"),
    (straw_tile(Straw { base: 2 }, 2), "fresh straw"),
    (straw_tile(Straw { base: 1 }, 2), "partly buried"),
    (straw_tile(Straw { base: 0 }, 2), "almost buried"),
    (cache_tile, "lost bundles"),
    (straw_tile(Straw { base: 2, age }, 2), "rotting straw"),
    (straw_tile(Straw { base: 1, age }, 2), "rotting, lower"),
    (straw_tile(Straw { base: 0, age }, 2), "rotting, lowest"),
    (sand.on_trail(), "way home or trip"),
    (plant_tile(:seedling(plant.Seedling { base: 2 }), sand), "seedling"),
    (plant_tile(:shrub(plant.Shrub { top: 5 }), sand), "shrub"),
    (Tile { glyph: road_line(true, false), ink: leaf, ground: paving }, "one side lined"),
    (Tile { glyph: road_line(true, true), ink: leaf, ground: paving }, "both sides lined"),
  ]

  for index, (look, name) in entries {
    (column, row) = (20 * (index % 4), index / 4)
    frame.put(column, row, look.glyph, look.style(palette))
    frame.put(column + 3, row, name, Style {})
  }
}
