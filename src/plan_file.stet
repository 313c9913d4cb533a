// The file or the stream that a plan is read from.
import io

// `file` identifies the file that the bytes came from. A pipe has none.
pub data Source { bytes: List<u8>, file: io.Stat? }

// Reads standard input if there's no path.
pub fn read_source(path: Path?) -> Source {
  if path is some(named) {
    return Source { bytes: io.reader(named).read_all(), file: io.stat(named) }
  }

  redirected = io.open_stdin() else return Source { bytes: io.read_stdin(), file: none }
  Source { bytes: redirected.read_all(), file: redirected.stat() }
}
