// Keeps --svg from destroying anything but an earlier picture.
import io

const opening = "<svg"

// Whether the file is missing, empty or a picture, or else is one that saving wouldn't replace.
pub fn is_free(path: Path) -> Bool {
  stat = io.stat(path) else return true
  if stat.kind != :file or is_standard_stream(path) { return true }

  var first_bytes = [u8(0); opening.size]
  size = io.open(path).read_at(0, edit first_bytes)
  size == 0 or first_bytes[..size] == opening.bytes
}

// Whether saving would replace the file that the report has gone to. That may still begin like a
// picture, if the report was added to its end.
pub fn has_report(path: Path) -> Bool {
  io.stat_no_follow(path)?.kind == :file and io.is_same_file(path, "/dev/stdout")
}

// `io.save_or_print` adds to a standard stream that's named by a link, such as /dev/stdout itself,
// even if the stream goes to a file.
fn is_standard_stream(path: Path) -> Bool {
  io.stat_no_follow(path)?.kind == :link
    and (io.is_same_file(path, "/dev/stdout") or io.is_same_file(path, "/dev/stderr"))
}
