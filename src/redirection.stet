// Finds out where the standard streams lead, since a file or a pipe can have any number of names.
import io

pub type Stream = output | error

pub fn Stream.path(self) -> Path {
  match self {
    :output => "/dev/stdout"
    :error => "/dev/stderr"
  }
}

// Whether what's written to the stream is known to end up in the file or pipe at `path`. That's
// never so of a terminal or /dev/null, which anything can share.
pub fn Stream.leads_to(self, path: Path) -> Bool {
  // A stream can be written even where it can't be looked up, so that mustn't stop the run.
  stats = (io.stat(@path()), io.stat(path)) catch _ { return false }
  (some(target), some(other)) = stats else return false
  target.kind is :file | :pipe | :socket and other.is_same_file(target)
}
