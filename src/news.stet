// Puts the game's news into words, and lays it out in rows.
import ./game { News }
import ./look
import ./road
import ./trip { Stop }

// The room on one row of the smallest screen.
const row_size = 80

// How much an item matters. Asides end no rest, and are told last, in the room that's left.
table Rank     | is_aside: Bool {
  vital        | false
  in_report    | false  // The season's report has it too, so it can give way there.
  first_aside  | true
  second_aside | true
}

// Shrubs root so often late in a game that they come last of all.
table rank(item: News) -> Rank {
  :rescued or :found_straw(_) or :cart_stopped(_) => :vital
  :cart_passed                                    => :in_report
  :dropped_straw(_, _)                            => :first_aside
  :took_root                                      => :second_aside
}

pub fn is_urgent(news: [News]) -> Bool { news.any(item => not rank(item).is_aside) }

// The rows that she's told after a key. There may be two, but the season's report leaves only one.
pub fn report(news: [News], stop: Stop?, is_between_seasons: Bool) -> List<Text> {
  max_rows = if is_between_seasons { 1 } else { 2 }
  items = worth_telling(news)
  var rows = rows_of(items.filter(item => not rank(item).is_aside), stop)
  if is_between_seasons and rows.size > max_rows {
    rows = rows_of(items.filter(item => rank(item) is :vital), stop)
  }

  for aside in items.filter(item => rank(item).is_aside).sorted_by(item => Int(rank(item))) {
    sentence = describe(aside)
    if rows.size < max_rows or fits_last_row(rows, sentence) { add(edit rows, sentence) }
  }

  rows
}

// Each item once. Straw that she found as she fell is left out, since she has dropped it again.
fn worth_telling(news: [News]) -> List<News> {
  var items = List<News>()
  for item in news {
    if not (item is :found_straw(_) and news.has(:rescued)) { items.push_unique(item) }
  }

  items
}

fn rows_of(news: [News], stop: Stop?) -> List<Text> {
  var rows = List<Text>()
  for item in news { add(edit rows, describe(item)) }
  if stop is some(reason) { add(edit rows, reason.message) }
  rows
}

fn fits_last_row(rows: [Text], sentence: Str) -> Bool {
  rows.last() is some(row) and row.size + 1 + sentence.size <= row_size
}

// No sentence is split between rows.
fn add(edit rows: List<Text>, sentence: Str) {
  if fits_last_row(rows, sentence) {
    rows[rows.size - 1].add(" {sentence}")
  } else {
    rows.push(sentence)
  }
}

fn describe(news: News) -> Text {
  match news {
    :rescued => "Out of water! The carter took you home."
    :took_root => "A shrub has taken root."
    :found_straw(count) => "You found {count.with_noun("lost bundle", "lost bundles")}."
    :dropped_straw(count, spot) =>
      "You dropped {count.with_noun("bundle", "bundles")} at {look.position(spot)}."
    :cart_passed => "The cart got through."
    :cart_stopped(spot) =>
      "Cart stuck {(spot - road.well).with_noun("square", "squares")} from the well!"
  }
}
