// Saves the picture for --svg, and keeps that from destroying anything but an earlier picture.
import io

pub data NotSaved { message: Text }

const opening = "<svg"

// Fails if the picture mustn't be saved here. Asking before the search saves a wasted run.
pub fn check(path: Path) {
  is_in_the_way = would_replace_other_contents(path) catch e {
    fail NotSaved { message: "--svg can't tell what it would replace: {e}" }
  }

  if is_in_the_way { fail would_destroy(path) }
}

// Saves what `draw` adds.
pub fn save(path: Path, draw: fn(fn([u8]) fails io.Error) fails io.Error) {
  io.save_or_print(path, add => {
    draw(add)

    // The file may have changed during the run, and this is the last chance to leave it alone.
    if would_replace_the_report(path) or would_replace_other_contents(path) {
      fail would_destroy(path)
    }
  }) catch io.Error(e) {
    fail NotSaved { message: "the picture wasn't saved: {e}" }
  }
}

fn would_destroy(path: Path) -> NotSaved {
  NotSaved { message: "--svg won't replace {path}, which holds something other than a picture" }
}

// Whether saving would replace a file that's neither empty nor a picture. A pipe, a device or a
// standard stream is written to, and not replaced.
fn would_replace_other_contents(path: Path) -> Bool {
  stat = io.stat(path) else return false
  if stat.kind != :file or is_standard_stream(path) { return false }

  var first_bytes = [u8(0); opening.size]
  size = io.open(path).read_at(0, edit first_bytes)
  size > 0 and first_bytes[..size] != opening.bytes
}

// The file that the report has gone to may still begin like a picture, if the report was added to
// its end.
fn would_replace_the_report(path: Path) -> Bool {
  io.stat_no_follow(path)?.kind == :file and io.is_same_file(path, "/dev/stdout")
}

// `io.save_or_print` adds to a standard stream that's named by a link, such as /dev/stdout itself,
// even if the stream goes to a file.
fn is_standard_stream(path: Path) -> Bool {
  io.stat_no_follow(path)?.kind == :link
    and (io.is_same_file(path, "/dev/stdout") or io.is_same_file(path, "/dev/stderr"))
}
