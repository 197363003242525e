// A floor suggests another brush just when that brush would work, which is found out by trying it.
import ../floors { Floor }
import ../moves { Spot }
import ../playing { end_season }
import ../session { Session }

const no_days_for_border =
  "The border is still buried, and this season has no days left to clear it."

fn check_advice(take session: Session, floor: Floor, drawing: Str) {
  brush = "brush {floor.number()}"
  is_border_buried = drawing.contains("+~^") and not drawing.contains("+--")
  is_cleared = is_border_buried and session.respond(brush).contains("+--")
  expect drawing.contains("'brush") == is_cleared
  expect drawing.lines().has("The border is still buried. Another '{brush}' would clear it.")
    == is_cleared
  expect drawing.lines().has(no_days_for_border) == (is_border_buried and not is_cleared)
}

// Some brushes are refused, so a summer has more of them than it has days.
test "a floor suggests another brush just when it would work" (seed: Int, summers: [[Spot; 7]; 3]) {
  var session = Session(seed)
  for earlier, spots in summers {
    for spot in spots {
      brushed = Floor.all[spot % (3 * (earlier + 1))]
      reply = session.respond("brush {brushed.number()}")
      if reply.starts_with("Floor ") { check_advice(session, brushed, reply) }
      for floor in Floor.all {
        drawing = session.respond("look {floor.number()}")
        check_advice(session, floor, drawing)
      }
    }

    _ = end_season(edit session)
  }
}
