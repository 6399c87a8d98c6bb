// Puts boards on the tests' fake disk.
import io
import system { FakeDisk }

// This only says which fake is meant. A file whose tests call these has to provide its own.
with Fs, Disk, FileInfo, FileControl = FakeDisk.new()

// Like a write through a memory mapping, this leaves the times of a file that's already there.
pub fn put_board(text: [u8]) { Fs.files["board"] = copy text }

pub fn open_board(text: [u8]) -> io.File {
  put_board(text)
  io.open("board")
}
