// Answers a line of a saved game. The file is brought up to date before there's a reply to show.
import ./leaving
import ./page { Page }
import ./save_file { SaveFile }
import ./session { Session }

pub fn respond_and_save(edit session: Session, line: Str, edit file: SaveFile, name: Str) -> Page {
  proved require not session.is_over()

  // There's no reply to print until the summer that the line led to has been saved.
  claim Session.respond.calls.size == 1
  claim if succeeds and not session.has_quit {
    last SaveFile.save_if_changed(_, kept) returned _ and identical(kept, session)
  }

  // It only says "Saved" once it has made sure that the file still holds the last save.
  claim if succeeds and session.has_quit { last SaveFile.ensure_holds_last_save returned _ }

  // It's the session's own reply, which for `quit` shows only the day and the name.
  claim if succeeds {
    last Session.respond(_, typed, _) returned page and typed == line and result == page
  }

  claim if succeeds and session.has_quit { result == leaving.farewell(session.game.day(), name) }

  // A summer that has been quit is never saved, since it couldn't go on.
  claim before SaveFile.save_if_changed(_, kept) { not kept.has_quit }

  reply = session.respond(line, saved_as: name)
  if session.has_quit { file.ensure_holds_last_save() } else { file.save_if_changed(session) }
  reply
}

// Saving makes no difference to the summer, or to any reply but that to `quit`. The game never
// calls this proof.
pub fn saving_changes_only_the_farewell(session: Session, line: Str, name: Str) -> ProofOnly<Bool> {
  proved require not session.is_over()
  claim result

  var saved = copy session, unsaved = copy session
  saved_reply = saved.respond(line, saved_as: name)
  unsaved_reply = unsaved.respond(line)
  proof_only(identical(saved, unsaved) and (saved.has_quit or saved_reply == unsaved_reply))
}
