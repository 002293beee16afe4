// Images for the tests, and a plain way to move one.
import crc
import random
import ./geometry { Geometry }
import ./packer { Packer }
import ./planner { Match }
import ./pointers
import ./program { Operation }
import ./read_back
import ./table_file

// The bits of the checksum's polynomial. Flipping them anywhere in a page leaves its checksum as it
// was, and a move by this distance does that to a pointer that holds zero.
pub const blind: u64 = 0x1_05ec_76f1

pub data Sample {
  geometry: Geometry,
  image: List<u8>,
  offsets: List<Int>,
  keeps_null: Bool = false,
}

// Half of the bytes are 0xff, so that carries travel a long way.
pub fn Sample.new(geometry: Geometry, offsets: [Int]) -> Sample {
  var rng = random.new(u64(geometry.image_size))
  image = List.filled_by(geometry.image_size, _ => u8(min(255, rng.below(512))))
  Sample { geometry, image, offsets: offsets.list() }
}

// Returns the offsets of pointers that have these gaps before them, and where the last one ends.
pub fn placed(gaps: [Int], pointer_size: Int) -> (List<Int>, Int) {
  var offsets = List<Int>(), end = 0
  for gap in gaps {
    offsets.push(end + gap)
    end += gap + pointer_size
  }

  (offsets, end)
}

// Returns an image of record arrays, both aligned and packed, among scattered pointers and holes.
pub fn generated(seed: u64) -> Sample {
  var rng = random.new(seed), gaps = List<Int>()
  pointer_size = [4, 8][rng.below(2)]
  page_size = [8, 16, 64, 256, 1024][rng.below(5)]
  records = List.filled_by(3, _ => {
    unit = [1, pointer_size, pointer_size][rng.below(3)]
    List.filled_by(1 + rng.below(5), _ => rng.below(5) * unit)
  })

  for _ in 0..rng.below(7) {
    gaps.extend(match rng.below(4) {
      0 => List.filled_by(rng.below(20), _ => rng.below(4) * pointer_size)
      1 => List.filled_by(rng.below(4), _ => rng.below(300))
      else => records[rng.below(3)].repeat(rng.below(30))
    })
  }

  (offsets, end) = placed(gaps, pointer_size)
  image_size = end + [0, 1, 300][rng.below(3)]
  Sample(Geometry { image_size, page_size, pointer_size }, offsets)
}

// Returns a few small pages, with pointers that often cross between them.
pub fn crowded(edit rng: random.Rng) -> Sample {
  pointer_size = [4, 8][rng.below(2)]
  gaps = List.filled_by(1 + rng.below(8), _ => [0, 1, 2, 5, 30][rng.below(5)])
  (offsets, end) = placed(gaps, pointer_size)
  page_size = [8, 16][rng.below(2)]
  Sample(Geometry { image_size: end + rng.below(10), page_size, pointer_size }, offsets)
}

// Makes about a third of the pointers null, and clears the low or the high bytes of another third.
pub fn Sample.with_zeros(take self, seed: u64) -> Sample {
  var rng = random.new(seed)
  size = @geometry.pointer_size
  for offset in @offsets {
    cut = 1 + rng.below(size - 1)
    (start, end) = [(0, size), (0, size), (0, cut), (cut, size), (0, 0), (0, 0)][rng.below(6)]
    for at in offset + start..offset + end { @image[at] = 0 }
  }

  self
}

pub fn Sample.keeping_nulls(take self) -> Sample { Sample { ..self, keeps_null: true } }

pub fn Sample.is_null(self, offset: Int) -> Bool {
  @image[offset..offset + @geometry.pointer_size].all(byte => byte == 0)
}

fn Sample.listed(self) -> pointers.Pointers {
  var collector = pointers.Collector(@geometry)
  for offset in @offsets { collector.add(u64(offset)) }
  collector.finish()
}

// Whether a table passes the check that `pack` makes of one for the sample.
pub fn is_table_of(table: [u8], sample: Sample, base: u64 = 0) -> Bool {
  listed = sample.listed()
  edges = sample.image.chunks(sample.geometry.page_size).map(page => read_back.edges_of(page))
  read_back.matches(table, read_back.Source { listed, base, keeps_null: sample.keeps_null, edges })
}

pub fn Sample.pack(self, base: u64 = 0, has_checksums: Bool = true) -> List<u8> {
  var packer = Packer(@listed(), has_checksums, @keeps_null)
  for page in @image.chunks(@geometry.page_size) { packer.add_page(page) }
  packer.finish(base)
}

// Tries every step of every pattern at every gap, and returns the longest match from each gap.
pub fn longest_matches(gaps: [u16], patterns: [List<u16>]) -> List<Match> {
  var longest: List<Match?> = List.filled(gaps.size, none), first_step = 0
  for pattern in patterns {
    length = pattern.size
    for shift in 0..length {
      var end = gaps.size
      for start in reverse 0..gaps.size {
        phase = (start + shift) % length
        if gaps[start] != pattern[phase] { end = start }
        if end > (longest[start]?.end else start) {
          longest[start] = Match { start, end, first_step: u16(first_step), length, phase }
        }
      }
    }

    first_step += length
  }

  longest.filter_map(found => found)
}

// Returns a table that may contradict itself. Page 0 has a pointer if there's a start, and page 1
// has the end of one if there are low bytes.
pub fn two_page_table(geometry: Geometry, start: Int?, low_bytes: [u8]) -> List<u8> {
  var operations = List<u8>()
  if start is some(gap) { Operation { gap, tail: :single }.write(0, edit operations) }
  first = program.assemble([], 0, operations)
  table_file.write(table_file.Contents {
    geometry,
    base: 0,
    entry_points: [start.map(_ => 0), if low_bytes.is_empty() { none } else { first.size }],
    programs: first + program.assemble(low_bytes, 0, []),
  })
}

// Damages a table, and mends its checksum so that the rest of the reader sees the damage.
pub fn with_bits_flipped(table: [u8], bits: [Int]) -> List<u8> {
  var bytes = copy table[..table.size - 4]
  for bit in bits { bytes[bit / 8] ^= u8(1) << (bit % 8) }
  bytes.put_le32(crc.crc32c(0, bytes))
  bytes
}

// The model: long addition on each listed pointer, which knows nothing of pages or tables.
pub fn Sample.moved_by(self, distance: u64) -> List<u8> {
  var moved = copy @image
  for offset in @offsets {
    if @keeps_null and @is_null(offset) { continue }
    var carry = 0
    for i in 0..@geometry.pointer_size {
      sum = Int(@image[offset + i]) + Int(distance.le_bytes()[i]) + carry
      moved[offset + i] = u8(sum % 256)
      carry = sum / 256
    }
  }

  moved
}

// Returns the pointers that a move would lose among the nulls.
pub fn Sample.lost_by(self, distance: u64) -> List<Int> {
  moved = Sample { ..self, image: @moved_by(distance) }
  @offsets.filter(offset => @keeps_null and moved.is_null(offset) and not @is_null(offset))
}

// Whether a pointer could hold the address of each of the image's bytes.
pub fn Sample.fits_at(self, address: u64) -> Bool {
  if @image.is_empty() { return true }
  last = u64(@image.size - 1).checked_add(address) else return false
  @geometry.pointer_size == 8 or last <= 0xffff_ffff
}
