// Proofs that Dr. Quarrie argues from the evidence alone. Each compares two sittings that have
// uncovered the same things. They may be in different towns, with different words in pencil and in
// print, hers included. The game never calls these.
part of session

pub fn advises_alike(take one: Session, take other: Session, line: Str) -> ProofOnly<Bool>
    fails nothing {
  proved require identical(one.game.dig.evidence, other.game.dig.evidence)
  claim result

  order = command.parse(line) catch _ { return proof_only(true) }
  if order is not :ask(_) { return proof_only(true) }
  first = one.respond(line)
  second = other.respond(line)
  proof_only(first == second)
}

// Her refusal, or else her measurement, her rivals and her closing remark.
fn answer(take sitting: Session, id: GapId, entry: Entry) -> Text fails nothing {
  var page = Page()
  _ = sitting.propose(edit page, id, entry) catch reason { return explain(reason) }
  page.text()
}

// She takes no proposal for a gap on which the player is already in print.
pub fn argues_alike(one: Session, other: Session, id: GapId, entry: Entry) -> Bool fails nothing {
  proved require identical(one.game.dig.evidence, other.game.dig.evidence)
  proved require one.game.journal.article(:player, id) is none
  proved require other.game.journal.article(:player, id) is none
  claim result

  answer(one, id, entry) == answer(other, id, entry)
}
