import ./game { Game }
import ./screens { expect_all, screen_from_launch, screen_past_help }

test "a new game opens with the whole help page, and ? brings it back" {
  page = screen_from_launch(Game.new(1), "")
  expect page.contains("Keep the road open") and page.contains("Press Enter to play.")
  expect page.contains(
    each("keeps watch for you.", "XX rotting straw", "both sides lined", "q  quit")
  )
  expect screen_past_help(1, "dd?") == page
    and screen_past_help(1, "dd?dd?") == screen_past_help(1, "dd")
}

test "Tab turns the help's page, and Enter closes it from either" {
  page = screen_past_help(7, "?\t")
  expect_all(page, ["Looking is free.", "nearest water", "bundle and seedling", "Enter to play."])
  expect not page.contains("…") and screen_past_help(7, "?\t\t") == screen_past_help(7, "?")
  expect screen_past_help(7, "?\t\r") == screen_past_help(7, "")
    and screen_past_help(7, "?\t\r?") == screen_past_help(7, "?")
}

test "the help can be read while looking, and the key that closes it does no more" {
  expect screen_past_help(7, "xdd?").contains("Press Enter to play.")
  expect screen_past_help(7, "xdd?" + each("\r", "\x1b", "?")) == screen_past_help(7, "xdd")
}

test "the hints and the help tell of e, and the help has the key that the hints leave out" {
  expect screen_past_help(7, "").lines()[23].contains(each("e dig", "? help", "q quit"))
  page = screen_past_help(7, "?")
  expect_all(page, ["e  dig", "throws loose sand downwind", "f      set a flag", "Enter to play."])
  expect not page.contains("Only the wind") and not page.contains("…")
}
