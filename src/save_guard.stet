// Keeps --save from replacing the frames or the plan. A run makes these three checks, in order.
//
// The first two refuse the run as bad input. If they can't look at a file, they let the run go on,
// so that the album is still printed. The last then fails, and nothing is saved.
import io
import ./album_file
import ./frames { BadInput }

// Where the frames and the plan are read from.
pub data Sources { frames: Path, plan: Path }

pub fn check_before_reading(target: Path, sources: Sources) {
  if (must_keep_as_source(target, sources) catch _ { false }) {
    fail BadInput { message: "{target}: can't save over the frames or the plan" }
  }
}

// This can't come sooner, since whatever fills a pipe may be writing the target too.
pub fn check_after_reading(target: Path, sources: Sources) {
  if (must_keep_in_case_piped(target, sources) catch _ { false }) {
    fail BadInput { message: "{target}: with piped input, can only save over an album" }
  }
}

// Asks both questions again, since either may have gone unanswered, and the files may have changed
// while the album was being chosen.
pub fn check_before_saving(target: Path, sources: Sources) {
  claim if succeeds {
    last must_keep_as_source(target, _) returned false
      and last must_keep_in_case_piped(target, _) returned false
  }

  if must_keep_as_source(target, sources) or must_keep_in_case_piped(target, sources) {
    fail io.error(target, :denied)
  }
}

fn must_keep_as_source(target: Path, sources: Sources) -> Bool {
  io.is_same_file(target, sources.frames) or io.is_same_file(target, sources.plan)
}

// What filled a pipe can't be known, so it may be any ordinary file that isn't empty or an album.
fn must_keep_in_case_piped(target: Path, sources: Sources) -> Bool {
  (was_pipe(sources.frames) or was_pipe(sources.plan))
    and io.stat(target)?.kind is some(:file)
    and not is_empty_or_album(target)
}

// A named pipe may be gone once it's been read.
fn was_pipe(source: Path) -> Bool { io.stat(source)?.kind is none | some(:pipe) }

fn is_empty_or_album(path: Path) -> Bool {
  var start = List.filled(album_file.most_header_bytes, u8(0))
  size = io.open(path).read_at(0, edit start)
  size == 0 or album_file.has_header(start[..size])
}
