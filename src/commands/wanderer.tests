// A model of `move` and `check`, and random series of both that are compared with it.
import random
import server/scenarios { CommandResult, read_file_bytes, run_command }
import ../main { with_sample }
import ../samples { Sample }

// The model of pages that are moved about, which goes by the bytes and knows nothing of checksums.
pub data Wanderer { sample: Sample, image: List<u8> }

// Returns false, and changes nothing, unless each page stands at one of the origins, and can go on.
pub fn Wanderer.move(edit self, pages: [Int], origins: [u64], to: u64) -> Bool {
  if not pages.all(page => origins.any(from => @stands_at(page, from))) { return false }
  if not pages.all(page => @can_reach(page, to)) { return false }
  for page in pages {
    moved = @page_at(page, to)
    @image[@start_of(page)..@start_of(page + 1)].copy_from(moved)
  }

  true
}

// What check should make of the whole image, when it tries these addresses.
pub fn Wanderer.survey(self, addresses: [u64]) -> CommandResult {
  var left = List.filled_by(@sample.geometry.page_count(), page => page), stdout = "", exit_code = 0
  size = @sample.geometry.pointer_size
  left.retain(page => @sample.offsets.any(at => @start_of(page) - size < at < @start_of(page + 1)))
  for address in addresses {
    stdout.add(report_line("0x{address.hex(1)}", left.filter(page => @stands_at(page, address))))
    left.retain(page => not @stands_at(page, address))
    if not left.is_empty() { exit_code = 1 }
  }

  CommandResult { exit_code, stdout: stdout + report_line("unknown", left) }
}

fn report_line(name: Str, pages: [Int]) -> Text {
  var list = ""
  for page in pages {
    if not pages.has(page - 1) {
      list.add(",{page}")
    } else if not pages.has(page + 1) {
      list.add("-{page}")
    }
  }

  if list.is_empty() { "" } else { "{name}: {list[1..]}\n" }
}

fn Wanderer.stands_at(self, page: Int, address: u64) -> Bool {
  @image[@start_of(page)..@start_of(page + 1)] == @page_at(page, address)
    and @can_reach(page, address)
}

// A page can't go where a pointer that ends in it would be lost among the nulls.
fn Wanderer.can_reach(self, page: Int, address: u64) -> Bool {
  shape = @sample.geometry
  @sample.lost_by(address -% 0x1000)
    .all(at => (at + shape.pointer_size - 1) / shape.page_size != page)
}

fn Wanderer.page_at(self, page: Int, address: u64) -> List<u8> {
  copy @sample.moved_by(address -% 0x1000)[@start_of(page)..@start_of(page + 1)]
}

fn Wanderer.start_of(self, page: Int) -> Int { min(page * @sample.geometry.page_size, @image.size) }

fn expect_wandering_matches(sample: Sample, addresses: [u64], edit rng: random.Rng) {
  var model = Wanderer { sample, image: sample.image }
  with_sample(sample, () => {
    for _ in 0..8 {
      pages = List.filled_by(1 + rng.below(4), _ => rng.below(sample.geometry.page_count()))
      named = List.filled_by(rng.below(5), _ => addresses[rng.below(5)])
      to = addresses[rng.below(5)]
      var command = "move image table --in-place --to {to}"
      for page in pages { command.add(" --pages {page}") }
      for from in named { command.add(" --from {from}") }

      var origins: List<u64> = if named.is_empty() { [0x1000] } else { named }
      if rng.below(2) == 0 {
        command.add(" --finish")
        origins.push(to)
      }

      exit_code = if sample.fits_at(to) { Int(not model.move(pages, origins, to)) } else { 2 }
      expect run_command(command).exit_code == exit_code
      expect read_file_bytes("image") == model.image

      // The same move again is refused, or changes nothing.
      _ = run_command(command)
      expect read_file_bytes("image") == model.image

      tried = List.filled_by(rng.below(4), _ => addresses[rng.below(5)])
      at_options = tried.map(address => " --at {address}").join("")
      expect run_command("check image table{at_options}") == model.survey(tried + [0x1000])
    }
  })
}

test "any series of moves and checks matches the model" (seed: u64, far: u64) with scenarios {
  var rng = random.new(seed)
  sample = samples.crowded(edit rng)
  widest = if sample.geometry.pointer_size == 4 { far & 0xffff_ffff } else { far }
  expect_wandering_matches(sample, [0x1000, 0x1001, 0x100_1000, 0xfff, widest], edit rng)
}

test "so does any series with nulls kept" (seed: u64) with scenarios {
  var rng = random.new(seed)
  sample = samples.crowded(edit rng).with_zeros(seed).keeping_nulls()
  size = sample.geometry.pointer_size

  // The last address makes the first pointer null, and the one before clears its two low bytes.
  first = sample.image[sample.offsets[0]..][..size].load_le64_padded()
  addresses = [0x1000, 0x1001, 0xfff, 0x1000 -% (first & 0xffff), 0x1000 -% first]
  mask = u64.max_value() >> (64 - 8 * size)
  expect_wandering_matches(sample, addresses.map(address => address & mask), edit rng)
}
