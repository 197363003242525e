// The exact warnings that `winter` gives before it ends a season. Each `winter` in these scripts is
// typed just once. The blank line between two is main's business, so it's in src/main.tests.
import ../playing { play, unwrapped }

test "winter asks twice if there's something still in pencil" {
  warned = "brush 1, 1a hermes, winter"
  expect play(warned, town: 1).starts_with("Still in pencil: 1a.")
  expect play("{warned}, winter", town: 1).contains("Your pencilled [HERMES] is rubbed out")
}

test "any line between two winters, even a mistyped one, brings the pencil's warning back" {
  between = each("map", "clue 1a", "publsh all", "publish al")
  expect play("brush 1, 1a hermes, winter, {between}, winter").starts_with("Still in pencil: 1a.")
}

const undug_warning =
  "You haven't dug this season, and its 5 days would be lost. Type 'winter' again to go on."

test "one winter too many costs neither the season nor the chance to publish" {
  warned = "brush 1, <end season>, winter"
  expect unwrapped(play(warned)) == undug_warning
  expect play("{warned}, map").starts_with("Season 2 of 3, with 5 days")
  expect play("{warned}, 1a hecate, publish 1a").starts_with("HE[CATE] goes to the")
  expect play("{warned}, brush 4, winter").contains("Season 3 of 3, with 5 days")
}

test "winter asks twice in any season with no day spent" {
  undug = "<to season {each(1..=3)}>, {each("map", "brush 0", "look 1")}"
  expect unwrapped(play("{undug}, winter")) == undug_warning
  expect unwrapped(play("{undug}, winter, {each("map", "wintr", "clue 1a")}, winter"))
    == undug_warning
  expect play("{undug}, winter, winter").starts_with("Winter.")
  expect play("{undug}, brush 1, winter").starts_with("Winter.")
}

test "a refused brush isn't digging" {
  refused = each("winter, brush 4", "brush 1, brush 1, <end season>, brush 1")
  expect unwrapped(play("{refused}, winter")) == undug_warning
}

test "a last season that's dug to its last day needs only one winter" {
  expect play("<to season 3>, brush 7, brush 7, brush 8, brush 8, brush 9, winter")
    .contains("A SHORT HISTORY OF HALCYRA")
}

test "with a word in pencil and no day spent, the pencil's warning is the only one" {
  warned = "brush 1, 1b priests, <end season>, winter"
  expect play(warned) == "Still in pencil: 1b. Type 'publish all', or 'winter' again to go on."
  expect play("{warned}, winter").contains("Season 3 of 3")
  expect unwrapped(play("{warned}, publish all, winter")) == undug_warning
  expect play("{warned}, publish all, winter, winter, clue 1b")
    == "Its clue is still under the soil."
}
