// Tables that are cut short, or that contradict themselves or their image.
import server/scenarios { CommandResult, read_file_bytes, run_command, write_file }
import ../geometry { Geometry }
import ../main { with_sample }
import ../samples { Sample }
import ./refusals { damaged, moved_already }

// Expects every way of using the table to be refused, and no file to change.
fn expect_damaged(table: [u8], image: [u8]) {
  write_file("table", table)
  write_file("moved", "earlier")
  expect run_command("list table") == damaged()
  expect run_command("show table") == damaged()
  for pages in ["", " --pages 0", " --pages 1"] {
    for output in ["-o moved", "--extract -o moved", "--in-place"] {
      expect run_command("move image table --to 0x1111111111111111 {output}{pages}") == damaged()
    }
  }

  expect read_file_bytes("image") == image.list()
  expect read_file_bytes("moved") == copy "earlier".bytes
}

test "a table that's cut short is refused" with scenarios {
  with_sample(Sample(Geometry { image_size: 45, page_size: 16, pointer_size: 4 }, [14]), () => {
    table = read_file_bytes("table") else panic("pack wrote it")
    write_file("table", table[..table.size - 1])
    expect run_command("move image table --to 0 -o moved") == damaged()
    expect run_command("check image table") == damaged()
    expect read_file_bytes("moved") is none
  })
}

test "a table whose pages disagree about a crossing pointer is refused" with scenarios {
  geometry = Geometry { image_size: 32, page_size: 16, pointer_size: 8 }
  sample = Sample { geometry, image: List.filled(32, u8(0)), offsets: [13] }
  with_sample(sample, () => {
    expect_damaged(samples.two_page_table(geometry, 13, []), sample.image)
    expect_damaged(samples.two_page_table(geometry, 13, [0, 0]), sample.image)
    expect_damaged(samples.two_page_table(geometry, none, [0, 0, 0]), sample.image)

    // Here page 1's bit is cleared in the index, which begins at byte 14.
    packed = sample.pack(has_checksums: false)
    expect packed[14] == 0b11
    expect_damaged(samples.with_bits_flipped(packed, [14 * 8 + 1]), sample.image)
  })
}

test "check refuses a table whose pages disagree about a crossing pointer" with scenarios {
  geometry = Geometry { image_size: 32, page_size: 16, pointer_size: 8 }
  sample = Sample(geometry, [13])
  pages = each("", " --pages 0", " --pages 1")
  with_sample(sample, () => {
    // The programs end with page 1's header, the number of low bytes, and those three bytes.
    packed = sample.pack()
    expect packed[packed.size - 8] == 3
    write_file("table", samples.with_bits_flipped(packed, [(packed.size - 8) * 8]))
    expect run_command("check image table{pages}") == damaged()
  })
}

test "a move is refused if the saved low bytes would give the wrong carry" with scenarios {
  geometry = Geometry { image_size: 32, page_size: 16, pointer_size: 8 }
  sample = Sample { geometry, image: List.filled(32, u8(0xff)), offsets: [13] }
  with_sample(sample, () => {
    write_file("table", samples.two_page_table(geometry, 13, [0xff, 0xfe, 0xff]))
    expect run_command("move image table --to 1 --in-place") == moved_already(0)

    write_file("table", samples.two_page_table(geometry, 13, [0xff, 0xff, 0xff]))
    expect run_command("move image table --to 1 --in-place") == CommandResult {}
    expect read_file_bytes("image") == sample.moved_by(1)
  })
}
