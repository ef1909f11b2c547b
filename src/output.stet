// The files that this run's standard output and standard error go to. If a round carried one, the
// line that said so would change it again.
import io
import unix

pub data Output { files: List<io.Stat> = [] }

// A stream that can't be looked up is no reason to stop, so it's treated like a pipe.
pub fn Output.find() -> Output {
  claim never uses files except [io.stat]

  streams: List<Path> = ["/dev/stdout", "/dev/stderr"]
  found = streams.filter_map(stream => io.stat(stream) catch _ { none })
  Output { files: found.filter(stream => stream.kind is :file) }
}

pub fn Output.goes_to(self, file: unix.Metadata) -> Bool {
  @files.any(stream => stream.device == file.device and stream.inode == file.inode)
}
