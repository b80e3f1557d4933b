// The file that a summer is saved in. One running game at a time has it open.
//
// That game holds a lock on the file itself, which ends however the game is stopped. A save puts a
// new file at that name, and the new one is locked before it gets there. `io.save` can't do that,
// so it would let a second game in after each save. `replace_by_draft` has a save's steps.
import file_details
import io
import system { Disk, FsError }
import tasks
import unix { FileControl }
import ./saved
import ./session { Session }

pub type Refusal =
  | already_exists
  | unreadable(FsError)
  | unwritable(FsError)
  | not_rolled_back(FsError)  // a save failed at its last step, and so did rolling it back
  | not_a_save
  | in_use
  | changed  // it's been replaced, edited or cut short since this game's last save

// These words follow the file's name.
pub fn Refusal.message(self) -> LogLine {
  match self {
    :already_exists => "it already exists, and --seed is only for a new summer"
    :unreadable(reason) => "it can't be read: {reason}"
    :unwritable(reason) => "it can't be written: {reason}"
    :not_rolled_back(reason) => "it can't be written: {reason}. It may hold the last command"
    :not_a_save => "it isn't a saved summer, or it's damaged"
    :in_use => "another running game has it open"
    :changed => "it can't be written: another file has been put in its place"
  }
}

// `held` is none until a new summer's first save.
pub type SaveFile { path: Path, held: Held? }
type Held { locked: io.File, contents: List<u8> }

// A link that leads nowhere doesn't count.
fn exists(path: Path) -> Bool {
  (io.stat(path) is not none) catch e { fail Refusal.unreadable(e.reason) }
}

// Changes nothing. The summer is none if there's no such file yet.
pub fn open(path: Path, must_be_new: Bool = false) -> (SaveFile, Session?) {
  if not exists(path) { return (SaveFile { path, held: none }, none) }
  if must_be_new { fail Refusal.already_exists }
  held = lock_and_read(path) catch io.Error(e) { fail Refusal.unreadable(e.reason) }
  session = saved.decode(held.contents) else fail Refusal.not_a_save

  // The last game may have been killed as it saved a night, which mustn't be seen and then lost.
  io.sync_parent(file_details.resolve_link(path)) catch e { fail Refusal.unwritable(e.reason) }
  (SaveFile { path, held }, session)
}

fn lock_and_read(path: Path) -> Held {
  locked = lock(path) catch io.Error { reason: :busy, .. } { fail Refusal.in_use }

  // Another game may have saved since this file was opened, and so let go of it.
  if not is_at(locked, path) { fail Refusal.in_use }

  // Some other file may be too large to read whole.
  if locked.read_exact(0, saved.header.size) != saved.header.bytes { fail Refusal.not_a_save }
  contents = locked.read_all()
  Held { locked, contents }
}

fn lock(path: Path) -> io.File {
  readable = file_details.open_regular_file(path)
  writable = io.open_to_write(path, create: false) catch io.Error {
    reason: :denied | :read_only,
    ..,
  } {
    // No save of this file will work, but a finished summer needs none.
    readable.lock(0s, shared: true)
    return readable
  }

  writable.lock(0s)
  writable
}

// When this returns, the summer would survive a power cut.
pub fn SaveFile.save(edit self, session: Session) { @write(saved.encode(session)) }

pub fn SaveFile.save_if_changed(edit self, session: Session) {
  if not (@held is some(held) and held.contents == saved.encode(session)) { @save(session) }
}

// When this returns, the file holds this game's last save. It only writes if the file is gone.
pub fn SaveFile.ensure_holds_last_save(edit self) {
  held = @held else panic("a summer is saved before it's played")
  found = @look() catch io.Error(e) { fail Refusal.unreadable(e.reason) }
  match found {
    :nothing => @write(held.contents)
    :last_save => {}
    :not_ours(refusal) => fail refusal
  }
}

fn SaveFile.write(edit self, take contents: List<u8>) {
  locked = @replace_by_draft(contents) catch io.Error(e) {
    fail if e.reason is :exists | :busy { Refusal.in_use } else { Refusal.unwritable(e.reason) }
  }

  // The old file's lock ends only here, once the new file has both the name and a lock of its own.
  @held = Held { locked, contents }
}

// These are all the steps of a save, in order. Returns the new file, which is locked.
fn SaveFile.replace_by_draft(edit self, contents: [u8]) -> io.File {
  target = file_details.resolve_link(@path)
  file_details.with_parent(target, (folder, name) => {
    // 1. Check that the file is ours to replace, and start a hidden draft beside it. The file
    // itself isn't changed until step 5, so a failure or a kill before then leaves it whole.
    draft = @check_and_start_draft(folder, name)
    {
      // 2. Lock the draft before it has the name, so that no other game ever finds it unlocked.
      draft.lock(0s)

      // 3. Get all of it onto the disk, so that a power cut can't leave part of a save at the name.
      draft.add(contents)
      draft.sync()

      // 4. Check the file again, as late as possible, since a sync can be slow.
      @keep_locked_or_refuse(@look())
    } catch e {
      _ = Disk.unlink(draft.handle)
      fail e
    }

    // 5. Give the draft the name in one step, and sync the folder, so that it keeps the name.
    publish(draft, target) catch e {
      @roll_back(draft, contents, target) catch _ { fail Refusal.not_rolled_back(e.reason) }
      fail e
    }

    draft
  })
}

fn SaveFile.check_and_start_draft(edit self, folder: io.Folder, name: Str) -> io.File {
  loop {
    found = @look()
    @keep_locked_or_refuse(found)

    // A draft would be denied too, but then the runtime prints a line of its own.
    if FileControl.check_write_access_in(folder.handle, name, tests: false) is :failed(reason) {
      fail folder.error(name, reason)
    }

    // If there's no file, this draft mustn't replace one that another game makes meanwhile.
    overwrite: system.Overwrite = if found is :nothing { :nothing } else { :writable }
    match Disk.draft(folder.handle, name, overwrite, 0o666) {
      :ok(handle) => return io.File.of(handle, name)

      // A game that saw no file is still trying to make one. It gives up once it finds ours.
      :failed(:busy) if @held is not none => {
        if tasks.sleep(10ms) is not :woke { fail folder.error(name, :canceled) }
      }
      :failed(reason) => fail folder.error(name, reason)
    }
  }
}

fn publish(draft: io.File, target: Path) {
  match Disk.publish(draft.handle, even_if_canceled: true, stays_open: true) {
    :done => io.sync_parent(target)
    :failed(reason) => fail io.error(target, reason)
    :timed_out | :canceled | :malformed => fail io.error(target, :other)
  }
}

// Leaves the file as it was before a `publish` that failed.
fn SaveFile.roll_back(self, draft: io.File, contents: [u8], target: Path) {
  _ = Disk.unlink(draft.handle)  // This does nothing to one that was published.
  if not (is_at(draft, target) and holds(draft, contents)) { return }

  // The disk failed after the draft had taken the old file's place.
  if @held is some(held) {
    io.save(target, held.contents)
  } else {
    io.remove(target, durable: false)
  }
}

// What has the file's name now. A copy of this game's last save counts as that save.
type Found = nothing | last_save | not_ours(Refusal)

// This only reads. It refuses nothing, and moves no lock.
fn SaveFile.look(self) -> Found fails io.Error {
  there = io.stat(@path) else return :nothing

  // This summer is new, so another game has made the file.
  held = @held else return :not_ours(:in_use)
  is_ours = if there.is_same_file(held.locked.stat()) {
    holds(held.locked, held.contents)
  } else {
    there.kind is :file and holds(file_details.open_regular_file(@path), held.contents)
  }

  if is_ours { :last_save } else { :not_ours(:changed) }
}

// When this returns, either no file was found, or it's the last save and this game has its lock.
fn SaveFile.keep_locked_or_refuse(edit self, found: Found) {
  match found {
    :nothing => {}
    :last_save => @move_lock_to_any_copy()
    :not_ours(refusal) => fail refusal
  }
}

// A copy of the last save may have taken the name, which leaves the lock on the wrong file.
fn SaveFile.move_lock_to_any_copy(edit self) {
  if @held is some(held) and not is_at(held.locked, @path) {
    there = lock_and_read(@path)
    if there.contents != held.contents { fail Refusal.changed }
    @held = there
  }
}

fn is_at(file: io.File, path: Path) -> Bool {
  io.stat(path) is some(there) and there.is_same_file(file.stat())
}

fn holds(file: io.File, contents: [u8]) -> Bool {
  file.size() == contents.size and file.read_exact(0, contents.size) == contents
}
