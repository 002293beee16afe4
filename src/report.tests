import random
import ./geometry { Geometry }
import ./samples { Sample }

// Returns the summary of a table for 30 records, in the largest pages.
fn summary_of(record_size: Int, fields: [Int]) -> Text {
  geometry = Geometry { image_size: 30 * record_size, page_size: 65536, pointer_size: 8 }
  offsets = List.filled_by(30, i => fields.map(field => i * record_size + field)).flatten()
  bytes = Sample { geometry, image: List.filled(geometry.image_size, u8(0)), offsets }.pack()
  summary(table_file.read(bytes))
}

test "a gap that's too large for a pattern isn't shown as exact" {
  expect summary_of(100_000, [0, 200, 900, 1003, 2000]).lines().last()
    == "pattern   steps 0-4: a record of 67543 bytes or more, with the gaps [95, 989, 65535+, 192, 692]"
}

test "a record's size is shown exactly, or else as a lower bound" (seed: u64) {
  var rng = random.new(seed)
  last_gap = [1000 + rng.below(1000), 65533 + rng.below(5), 1000 + rng.below(200_000)][rng.below(3)]
  record_size = 2008 + last_gap
  shown = summary_of(record_size, [0, 200, 900, 1003, 2000])
  expect if last_gap < 65535 {
    shown.contains("a record of {record_size} bytes,")
  } else {
    shown.contains("a record of {2008 + 65535} bytes or more,")
  }
}
