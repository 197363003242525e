// A session's exact replies are tested in replies/, and its rules on generated games in rules/.

// Lets those tests see the game, which the session keeps private.
pub fn game_of(session: Session) -> read Game { session.game }
