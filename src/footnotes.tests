// The exact replies about clues and footnotes. In town 7 the words are HECATE at 1a, PRIESTS at 1b,
// SILVER at 2a, PEOPLE at 3a, WRECK at 4a, DEATH at 6a, and LOT at 2b and 3b.
import ./session { Session }

// Plays the commands, which are parted by commas, and returns the last reply.
fn play(commands: Str) -> Text {
  var session = Session(7), reply = ""
  for line in commands.split(',') { reply = session.respond(line) }
  reply
}

test "a mended gap's entry ends with its clue, if it has one" {
  expect not play("brush 1, brush 1, winter").contains("clue")
  expect play("brush 1, brush 1, winter, winter").contains("""
      1a  The last pieces turn up, and the word is HECATE.

      1b  The last pieces turn up, and the word is PRIESTS.
          Dr. Quarrie: PR[IESTS] is confirmed, +5.
          Its clue was line 1.5: WE BROUGHT THE HOLY FIRE IN A JAR

    Reputations:
    """)
}

test "a clue that's still buried is neither numbered nor quoted" {
  expect play("brush 2, winter, 2a silver, winter, winter").contains("""
      2a  The last pieces turn up, and the word is SILVER.
          Dr. Quarrie: [SILV]ER is confirmed, +4.
          Your pencilled [SILV]ER is rubbed out, unpublished.
          Its clue is still under the soil.

      2b
    """)
}
