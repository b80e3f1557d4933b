// `undo` leaves no trace of the order that it takes back. The game never calls these proofs.
part of session

// An order either changes nothing at all, or changes a crew's orders, and then `undo` brings back
// the whole game. That includes what's left to take back, so it holds for each further `undo` too.
pub fn undo_takes_back_an_order(
  take session: Session,
  names: List<Name>,
  change: Change,
  saved_as: Str?,
) -> ProofOnly<Bool> {
  proved require not session.is_over()
  claim result

  before = copy session
  _ = session.obey(:order(names, change), saved_as)
  if session.game.orders == before.game.orders { return proof_only(identical(session, before)) }
  _ = session.obey(:undo, saved_as)
  proof_only(identical(session, before))
}
