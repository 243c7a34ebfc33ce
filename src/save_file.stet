// The file that holds the player's progress, and the lock that keeps a second game out of it.
import file_details
import io
import ./progress { Progress, Unsaved }
import ./progress_text

pub type SaveFile {
  path: Path,
  // The bytes that the game last read or saved, and those of each save that has failed since. If
  // the file holds anything else, it has been edited.
  versions: Map<List<u8>, Version>,
}

// Whether the game may have left these bytes in the file, and if so the progress that they hold.
type Version = may_be_saved(Progress) | never_written

// The view works on a copy of its state, and a lock can't be copied, so it's kept here.
pub shared port Locks = LockHolder { hold, is_holding }

pub data LockHolder { lock: io.Lock? = none }

fn LockHolder.hold(edit self, take lock: io.Lock) { @lock = lock }

fn LockHolder.is_holding(self) -> Bool { @lock is not none }

// `needs_new_start` says that there's no use in trying again until the file is opened afresh.
pub data Problem { reason: Text, needs_new_start: Bool = false }

const in_use = Problem { reason: "another game is using it" }

const edited = Problem { reason: "it was edited while the game was running", needs_new_start: true }

fn problem(failure: io.Error) -> Problem { Problem { reason: "{failure.reason}" } }

// Takes the file for this game and reads it, without changing it.
pub fn open(path: Path) -> (SaveFile, Progress) fails Problem {
  // Reading a pipe or a device could go on forever.
  kind = io.stat(path)?.kind catch e { fail problem(e) }
  if kind is some(found) and found != :file { fail Problem { reason: "it isn't a file" } }

  // If the lock can't be made then nothing can be saved either, which is no reason not to play.
  take_lock(path) catch e {
    if e.reason == :busy { fail in_use }
  }

  contents = io.read(path) catch e {
    if e.reason == :missing { [] } else { fail problem(e) }
  }

  progress = progress_text.read(contents) catch damage {
    fail Problem { reason: "line {damage.line_number}: {damage.reason}" }
  }

  (SaveFile.holding(path, contents, progress), progress)
}

fn SaveFile.holding(path: Path, take contents: List<u8>, progress: Progress) -> SaveFile {
  var versions = Map<List<u8>, Version>()
  versions[contents] = :may_be_saved(progress)
  SaveFile { path, versions }
}

// A save or an editor puts a new file in the old one's place, so the lock is on something else. The
// limits can't name a file beside it, and two games may have different homes, so that's in /tmp.
// It's a folder, since any user can lock one of those.
fn take_lock(path: Path) fails io.Error {
  marker: Path = "/tmp/frogs-lock-{identity(path)}/"
  io.make_folders(marker, durable: false)
  Locks.hold(io.lock(marker, wait: 0s))
}

// This is the same for every path or link that leads to the file, even while the file is missing.
fn identity(path: Path) -> Text fails io.Error {
  file_details.with_parent(file_details.resolve_link(path), (folder, name) => {
    found = file_details.metadata_of(folder)

    // The lock's own name has to fit in 255 bytes.
    "{found.device}-{found.inode}-{name.first_bytes(200)}"
  })
}

// Replaces the whole file or none of it, and never an edit that the game hasn't read.
pub fn SaveFile.save(edit self, progress: Progress) fails Problem {
  renew_lock(@path)
  contents = progress_text.write(progress).into_bytes()
  if not @versions.has(contents) { @versions[contents] = :never_written }
  io.update(@path, wait: 1s, found => {
    if found is some(bytes) and not @versions.has(bytes) { fail edited }
    copy contents
  }) catch io.Error(e) {
    if may_have_written(e) { @versions[contents] = :may_be_saved(progress) }
    fail problem(e)
  }

  self = SaveFile.holding(@path, contents, progress)
}

// A failing disk, which std reports as `other`, may take the new file and only fail to make it
// last.
fn may_have_written(failure: io.Error) -> Bool { failure.reason == :other }

pub fn SaveFile.unsaved(self, progress: Progress) -> Unsaved {
  saved = @versions.filter_map((_, version) => match version {
    :may_be_saved(held) => copy held
    :never_written => none
  })

  progress.unsaved(saved)
}

// The lock's folder may have been impossible to make at the start, or have been removed since.
fn renew_lock(path: Path) fails Problem {
  take_lock(path) catch e {
    if e.reason != :busy { fail problem(e) }
    if not Locks.is_holding() { fail in_use }
  }
}
