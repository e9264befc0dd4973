import system { FakeDisk }
import ../tests/samples { Piece, bytes_of }

with Fs, Disk, FileInfo, FileControl = FakeDisk.new()

test "a file loads whole or not at all, whatever size it reports" (pieces: [Piece], shift: i8) {
  bytes = concat(["a,b\n", bytes_of(pieces)])
  reported = each(bytes.size, 0, max(bytes.size + shift, 0))
  Fs.files["parts.csv"] = bytes
  file = io.open("parts.csv")
  Disk.size.answer_next(:ok(reported))

  table = load_file(file, Options {}) catch _ {
    expect reported != bytes.size
    return
  }

  expect table == quoted_table.load(bytes)
}
