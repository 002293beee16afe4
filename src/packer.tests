import codec
import sha256
import ./geometry { Geometry }
import ./samples { Sample }

test "pages with the same layout share a program" {
  size_with = [16, 32].map(page_count => {
    geometry = Geometry { image_size: page_count * 64, page_size: 64, pointer_size: 8 }
    Sample(geometry, List.filled_by(page_count * 2, i => i * 32)).pack(has_checksums: false).size
  })

  expect size_with[1] - size_with[0] == 16  // Each page adds only its entry point.
}

test "a page with no pointers takes two bits" {
  size_with = [256, 512].map(page_count => {
    Sample(Geometry { image_size: page_count * 64, page_size: 64, pointer_size: 8 }, [0])
      .pack().size
  })

  expect size_with[1] - size_with[0] == 256 * 2 / 8
}

test "an empty image has a table" {
  bytes = Sample(Geometry { image_size: 0, page_size: 64, pointer_size: 8 }, []).pack()
  expect table_file.read(bytes).geometry.page_count() == 0
}

test "an array of packed records gets one pattern for all of its pages" {
  geometry = Geometry { image_size: 41 * 200, page_size: 1024, pointer_size: 8 }
  offsets = List.filled_by(200, i => [i * 41 + 1, i * 41 + 9, i * 41 + 30].list()).flatten()
  bytes = Sample(geometry, offsets).pack(has_checksums: false)
  expect table_file.read(bytes).dictionary.patterns == [[0, 13, 4]]
  expect bytes.size == 127  // That describes 600 pointers.
}

test "the largest pages, with gaps that are too large for a pattern" {
  geometry = Geometry { image_size: 1 << 20, page_size: 65536, pointer_size: 8 }
  record: List<Int> = [0, 200, 900, 1003, 2000]
  offsets = List.filled_by(14, i => record.map(field => i * 70_001 + field)).flatten()
  sample = Sample { geometry, image: List.filled(1 << 20, u8(0)), offsets }
  expect table_file.read(sample.pack()).dictionary.patterns == [[95, 989, 65535, 192, 692]]
}

// The digest was taken before there was a way to keep nulls, so it pins the format. A larger image
// may now get another of several equally short programs.
test "small tables are byte for byte what they've always been" {
  var tables = List<u8>()
  for seed in 0..100 {
    sample = samples.generated(u64(seed)).with_zeros(u64(seed))
    tables.extend(sample.pack(0x1000, has_checksums: seed % 2 == 0))
  }

  expect codec.hex(sha256.sha256(tables))
    == "14c2b902dccdbda666e5508b4d7e819be734e7d242fdad210997a90719e2f626"
}

test "keeping nulls only changes the marks of crossing pointers" (seed: u64) {
  sample = samples.generated(seed).with_zeros(seed)
  (plain_bytes, keeping_bytes) = (sample.pack(), sample.keeping_nulls().pack())
  (plain, keeping) = (table_file.read(plain_bytes), table_file.read(keeping_bytes))
  for page in 0..sample.geometry.page_count() {
    expect keeping.layout_of(page)?.starts == plain.layout_of(page)?.starts
    edge = page * sample.geometry.page_size
    expect keeping.null_crosses_into(page) == sample.offsets.any(offset => {
      offset < edge < offset + sample.geometry.pointer_size and sample.is_null(offset)
    })
  }
}

test "nulls cost nothing in an array of aligned records" (seed: u64) {
  geometry = Geometry { image_size: 48 * 200, page_size: 1024, pointer_size: 8 }
  offsets = List.filled_by(200, i => [i * 48, i * 48 + 8, i * 48 + 32].list()).flatten()
  sample = Sample(geometry, offsets)
  expect sample.with_zeros(seed).keeping_nulls().pack().size == sample.pack().size
}
