// Answers a line of a saved game. The file is brought up to date before there's a reply to show.
import ./leaving { farewell }
import ./page { Page }
import ./save_file { SaveFile }
import ./session { Session }

pub fn respond_and_save(edit session: Session, line: Str, edit file: SaveFile, name: Str) -> Page {
  proved require not session.is_over()

  // There's no reply to print until the summer that the line led to has been saved.
  claim Session.respond.calls.size == 1
  claim if succeeds and not session.has_quit {
    last SaveFile.save_if_changed(_, kept) returned _ and identical(kept, session)
  }

  // It only says "Saved" once it has made sure that the file still holds the last save.
  claim if succeeds and session.has_quit { last SaveFile.ensure_holds_last_save returned _ }

  // It's the reply of a game that isn't saved, but for `quit`, which shows only the day.
  claim if succeeds {
    if session.has_quit {
      result == farewell(session.game.day(), name)
    } else {
      last Session.respond(_, typed) returned page and typed == line and result == page
    }
  }

  // A summer that has been quit is never saved, since it couldn't go on.
  claim before SaveFile.save_if_changed(_, kept) { not kept.has_quit }

  reply = session.respond(line)
  if session.has_quit {
    file.ensure_holds_last_save()
    return farewell(session.game.day(), name)
  }

  file.save_if_changed(session)
  reply
}
