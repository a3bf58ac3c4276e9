import system { FakeDisk }

with Fs, Disk, FileInfo, FileControl = FakeDisk.new()

fn write_chunks(size: ByteCount, chunks: [Text]) -> Text {
  var waiting = chunks.reversed()
  with settings.Given = settings.give(Root { folder: "disks" }) {
    mark("left")
    write("left", "blob", size, () => waiting.pop().map(chunk => copy chunk.bytes))
  }
}

test "a blob gets exactly the bytes that were reserved, and never more" {
  match each(0..3) {
    0 => expect write_chunks(3, ["a", "bc"]) == codec.hex(sha256.sha256("abc"))
    1 => expect write_chunks(3, ["ab", "cd"]) fails _
    else => expect write_chunks(3, ["ab"]) fails _
  }

  expect io.read("disks/left/blob").size <= 3
}
