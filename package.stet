stet 55 sha384:26ddffcae810c9e652173bd82c143449b901fbec22662ef3d37be99e9c436ea6b13803723d2f2c6d0cbd96cded67af8a

// All that this program may access. If its code needs more, stet check says what to add.
limits src/main.stet
  may run nothing
  // Everything else, the colleague included, knows only what the dig has uncovered.
  only src/dig may use src/buried.stet
  // Nor can she or a screen look ahead by digging in a copy of the site.
  only src/game may use src/dig.Dig.new, src/dig.Dig.brush, src/dig.Dig.winter
  // Only the game can learn the clue to a gap that isn't mended.
  only src/game may use src/dig.Dig.secret_clue
  only src/session may use src/game.Game.new, src/game.Game.brush, src/game.Game.winter
  only src/main may use src/session.Session.new, src/session.Session.respond
