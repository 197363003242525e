// Plays the lines in town 1, and returns the last reply.
fn play(lines: [Str]) -> Text {
  var session = Session(1), reply = ""
  for line in lines { reply = session.respond(line) }
  reply
}

test "a floor can be read only once it's been brushed" {
  expect not play(["look 1"]).contains("THANKS")
  expect play(["brush 1"]).contains("THANKS BE TO [..1a..]")
  expect not play(["brush 1", "look 1"]).contains("BREAD")
  expect play(["brush 1", "brush 1", "look 1"]).contains("WE OFFER BREAD")
}

test "the map shows how far each floor has got" {
  map = play(["brush 1", "brush 1", "brush 2", "map"])
  expect map.contains("Season 1 of 3, with 2 days")
  expect map.contains("Court         clear") and map.contains("Philo        border still buried")
  expect map.contains("Baths                 buried") and map.contains("opens in season 3")
}

test "a refused brushing says why" {
  expect play(["brush 4"]) == "That trench won't be opened until season 2."
  expect play(["brush 1", "brush 1", "brush 1"]) == "That floor is as clean as it will ever be."
}
