// These tests run the real main on a simulated machine.
import random
import server/scenarios {
  CommandResult, check_all_or_nothing, check_concurrent, main_host, read_file, read_file_bytes,
  run_command, write_file,
}
import ./samples { Sample, blind }

// With 16-byte pages, the pointer at 13 crosses from page 0 to page 1.
fn small_sample() -> Sample {
  Sample(Geometry { image_size: 45, page_size: 16, pointer_size: 8 }, [0, 13, 24, 37])
}

fn offset_lines(sample: Sample) -> Text { sample.offsets.map(offset => "{offset}\n").join("") }

// Runs a scene on a machine that has the sample's files: image, pointers and table.
fn with_sample(sample: Sample, scene: fn()) {
  scenarios.run(main, autostart: false, () => {
    write_file("image", sample.image)
    write_file("pointers", offset_lines(sample))
    sizes = "--page-size {sample.geometry.page_size} --pointer-size {sample.geometry.pointer_size}"
    nulls = if sample.keeps_null { " --keep-null" } else { "" }
    expect run_command("pack image pointers -o table --base 0x1000 {sizes}{nulls}")
      == CommandResult {}
    scene()
  })
}

fn refusal(exit_code: Int, message: Str) -> CommandResult {
  CommandResult { exit_code, stderr: "reloc: {message}\n" }
}

fn moved_already(page: Int) -> CommandResult {
  refusal(
    1,
    "page {page} has been moved already, or isn't from the image that the table was made for",
  )
}

fn ambiguous(page: Int) -> CommandResult {
  refusal(1, "the checksum of page {page} fits two addresses that give different results")
}

fn would_be_null(page: Int) -> CommandResult {
  refusal(
    1,
    "a pointer on page {page} would become null, so use another address, or pack without --keep-null",
  )
}

fn elsewhere(page: Int) -> CommandResult {
  refusal(
    1,
    "page {page} doesn't stand at an address that it may be moved from, so try reloc check",
  )
}

fn needs_checksums(what: Str) -> CommandResult {
  refusal(1, "{what} needs checksums, and the table was packed with --no-checksums")
}

fn damaged() -> CommandResult { refusal(1, "the table is damaged") }

fn too_high() -> CommandResult {
  refusal(2, "the image doesn't fit at --to, since its pointers couldn't reach its end")
}

test "a table lists the pointers that it was made from" (seed: u64) with scenarios {
  sample = samples.generated(seed)
  with_sample(sample, () => {
    expect run_command("list table") == CommandResult { stdout: offset_lines(sample) }
  })
}

test "the list can come from standard input, in any order" with scenarios {
  with_sample(small_sample(), () => {
    expect run_command("pack image - -o other", input: "0x18\n3\n24\n") == CommandResult {}
    expect run_command("list other").stdout == "3\n24\n"
  })
}

test "pack refuses what it can't describe, and leaves the files alone" with scenarios {
  with_sample(small_sample(), () => {
    before = read_file_bytes("table")
    expect run_command("pack image - -o table", input: "0\n4\n")
      == refusal(1, "the pointers at 0 and 4 overlap")
    expect run_command("pack image - -o table", input: "38\n")
      == refusal(1, "the pointer at 38 doesn't fit inside the image")
    expect run_command("pack image - -o table", input: "0\nx\n")
      == refusal(1, "line 2 isn't an offset, such as 4096 or 0x1000")
    expect run_command("pack image pointers -o table --pointer-size 4 --base 0x100000000")
      == refusal(2, "the address doesn't fit in a 4-byte pointer")
    expect run_command("pack nothing pointers -o table")
      == refusal(3, "\"nothing\": no such file or folder")
    expect run_command("pack image pointers -o table --page-size 100").exit_code == 2
    expect run_command("pack image pointers -o table --pointer-size 2").exit_code == 2
    expect read_file_bytes("table") == before

    for input in ["image", "pointers"] {
      expect run_command("pack image pointers -o {input}")
        == refusal(2, "--out would overwrite an input")
    }

    expect run_command("list image") == refusal(1, "it isn't a relocation table")
  })
}

test "moving the whole image matches the model" (seed: u64, address: u32) with scenarios {
  sample = samples.generated(seed)
  with_sample(sample, () => {
    result = run_command("move image table --to {address} -o moved")
    if sample.fits_at(address) {
      expect result == CommandResult {}
      expect read_file_bytes("moved") == sample.moved_by(u64(address) -% 0x1000)
    } else {
      expect result == too_high() and read_file_bytes("moved") is none
    }

    expect read_file_bytes("image") == sample.image
  })
}

test "pages that are moved by separate runs, in any order, match the model" with scenarios {
  sample = small_sample()
  expected = sample.moved_by(0x7fff_ffff)
  order = each([0, 1, 2], [0, 2, 1], [1, 0, 2], [1, 2, 0], [2, 0, 1], [2, 1, 0])
  with_sample(sample, () => {
    var image = copy sample.image
    for page in order {
      expect run_command("move image table --to 0x80000fff --pages {page},{page} -o moved")
        == CommandResult {}

      // Only that page's bytes have changed.
      for at in page * 16..min(page * 16 + 16, image.size) { image[at] = expected[at] }
      expect read_file_bytes("moved") == image
      write_file("image", image)
    }

    expect image == expected
  })
}

test "--extract writes just the chosen pages, in order" with scenarios {
  sample = small_sample()
  expected = sample.moved_by(0x7fff_ffff)
  with_sample(sample, () => {
    command = "move image table --to 0x80000fff --extract -o part"
    expect run_command("{command} --pages 1") == CommandResult {}
    expect read_file_bytes("part") == expected[16..32].list()
    expect run_command("{command} --pages 2,0") == CommandResult {}
    expect read_file_bytes("part") == expected[..16] + expected[32..]
  })
}

test "--pages may be given more than once" with scenarios {
  sample = small_sample()
  with_sample(sample, () => {
    expect run_command("move image table --to 0x80000fff --pages 0 --pages 1-2 -o moved")
      == CommandResult {}
    expect read_file_bytes("moved") == sample.moved_by(0x7fff_ffff)
  })
}

test "move and show take just the pages that are named, however they're grouped" (seed: u64)
    with scenarios {
  var rng = random.new(seed), arguments = "", is_named = [false; 12]
  for i in 0..1 + rng.below(5) {
    first = rng.below(12)
    last = min(first + rng.below(3), 11)
    arguments.add(if i == 0 or rng.below(2) == 0 { " --pages " } else { "," })
    arguments.add("{first}-{last}")
    for page in first..=last { is_named[page] = true }
  }

  geometry = Geometry { image_size: 12 * 16, page_size: 16, pointer_size: 8 }
  sample = Sample(geometry, List.filled_by(12, page => page * 16))
  moved = sample.moved_by(1)
  expected = List.filled_by(moved.size, at => {
    if is_named[at / 16] { moved[at] } else { sample.image[at] }
  })

  with_sample(sample, () => {
    expect run_command("move image table --to 0x1001 -o moved{arguments}") == CommandResult {}
    expect read_file_bytes("moved") == expected

    shown = run_command("show table{arguments}").stdout
    for page in 0..12 { expect shown.count("page {page}\n") == Int(is_named[page]) }
  })
}

// The image is read in several chunks, and a pointer crosses each boundary between its pages.
fn long_sample() -> Sample {
  geometry = Geometry { image_size: 2 * chunk_size + 70_000, page_size: 65536, pointer_size: 8 }
  Sample(geometry, List.filled_by(geometry.page_count() - 1, i => (i + 1) * 65536 - 1 - i % 7))
}

test "ranges of pages that are longer than a chunk match the model" with scenarios {
  sample = long_sample()
  moved = sample.moved_by(0x7fff_ffff)
  (page, image) = (65536, sample.image)
  with_sample(sample, () => {
    command = "move image table --to 0x80000fff --pages 1-6,8-9"
    expect run_command("{command} --extract -o part") == CommandResult {}
    expect read_file_bytes("part") == moved[page..7 * page] + moved[8 * page..]

    expected = image[..page] + moved[page..7 * page] + image[7 * page..8 * page] + moved[8 * page..]
    expect run_command("{command} -o moved") == CommandResult {}
    expect read_file_bytes("moved") == expected
    expect run_command("{command} --in-place") == CommandResult {}
    expect read_file_bytes("image") == expected
  })
}

test "if the last page is refused, no file changes" with scenarios {
  sample = long_sample()
  with_sample(sample, () => {
    var patched = copy sample.image
    patched[patched.size - 1] ^= 1
    write_file("image", patched)
    write_file("moved", "earlier")
    for output in ["-o moved", "--in-place"] {
      expect run_command("move image table --to 0 {output}") == moved_already(9)
    }

    expect read_file_bytes("image") == patched
    expect read_file_bytes("moved") == copy "earlier".bytes
  })
}

test "move refuses what doesn't match the table, and writes nothing" with scenarios {
  sample = Sample(Geometry { image_size: 45, page_size: 16, pointer_size: 4 }, [14])
  with_sample(sample, () => {
    expect run_command("move image table --to 0 --pages 1-3 -o moved")
      == refusal(2, "the image has no page 3")
    expect run_command("move image table --to 0x100000000 -o moved")
      == refusal(2, "the address doesn't fit in a 4-byte pointer")
    expect run_command("move image table --to 0 -o table")
      == refusal(2, "--out would overwrite an input")
    expect run_command("move pointers table --to 0 -o moved")
      == refusal(1, "the image has 3 bytes, but the table is for one of 45")

    table = read_file_bytes("table") else panic("pack wrote it")
    write_file("table", table[..table.size - 1])
    expect run_command("move image table --to 0 -o moved") == damaged()
    expect run_command("check image table") == damaged()
    expect read_file_bytes("moved") is none
  })
}

test "an image isn't moved to where it doesn't fit" with scenarios {
  var image = List.filled(8192, u8(0))
  image.store_le32(0, 0x2ff0)
  geometry = Geometry { image_size: 8192, page_size: 4096, pointer_size: 4 }
  with_sample(Sample { geometry, image, offsets: [0] }, () => {
    expect run_command("move image table --to 0xfffff000 -o moved") == too_high()
    expect read_file_bytes("moved") is none

    write_file("short", "ABCD....EFGH...\n")
    pack = "pack short - --pointer-size 4 --page-size 8 --base 0xffffffe0 -o table"
    expect run_command(pack, input: "0\n8\n") == CommandResult {}
    expect run_command("move short table --to 0xfffffff0 -o /dev/stdout")
      == CommandResult { stdout: "QBCD....UFGH...\n" }
    expect run_command("move short table --to 0xfffffff1 --pages 0 --extract -o /dev/stdout")
      == too_high()
  })
}

// Whether a pointer could hold the address of each of the image's bytes.
fn Sample.fits_at(self, address: u64) -> Bool {
  if @image.is_empty() { return true }
  last = u64(@image.size - 1).checked_add(address) else return false
  @geometry.pointer_size == 8 or last <= 0xffff_ffff
}

test "near the top, a move of any kind is refused just if the image wouldn't fit" (seed: u64)
    with scenarios {
  var rng = random.new(seed)
  sample = crowded_sample(edit rng)
  top = u64.max_value() >> (64 - 8 * sample.geometry.pointer_size)
  last_fit = top - u64(sample.image.size - 1)
  options = [
    "-o moved",
    "--pages 0 --extract -o moved",
    "--pages 0 --in-place",
    "--finish -o moved",
  ]
  to = [last_fit - 1, last_fit, last_fit + 1, top - u64(rng.below(sample.image.size))][rng.below(4)]
  with_sample(sample, () => {
    result = run_command("move image table --to {to} {options[rng.below(4)]}")
    expect result == if sample.fits_at(to) { CommandResult {} } else { too_high() }
    if not sample.fits_at(to) {
      expect read_file_bytes("image") == sample.image and read_file_bytes("moved") is none
    }

    // An image that stands too high can be found there, packed there, and brought back.
    write_file("high", sample.moved_by(top - 0x1000))
    expect run_command("check high table --at {top}").exit_code == 0
    expect_move_gives("high table --from {top} --to 0x1000", sample.image)
    pack = "pack high pointers --pointer-size {sample.geometry.pointer_size} --base {top} -o other"
    expect run_command(pack) == CommandResult {}
    expect_move_gives("high other --to 0x1000", sample.image)
  })
}

// Expects every way of using the table to be refused, and no file to change.
fn expect_damaged(table: [u8], image: [u8]) {
  write_file("table", table)
  write_file("moved", "earlier")
  expect run_command("list table") == damaged()
  expect run_command("show table") == damaged()
  for pages in ["", " --pages 0", " --pages 1"] {
    for output in ["-o moved", "--extract -o moved", "--in-place"] {
      expect run_command("move image table --to 0x1111111111111111 {output}{pages}") == damaged()
    }
  }

  expect read_file_bytes("image") == image.list()
  expect read_file_bytes("moved") == copy "earlier".bytes
}

test "a table whose pages disagree about a crossing pointer is refused" with scenarios {
  geometry = Geometry { image_size: 32, page_size: 16, pointer_size: 8 }
  sample = Sample { geometry, image: List.filled(32, u8(0)), offsets: [13] }
  with_sample(sample, () => {
    expect_damaged(samples.two_page_table(geometry, 13, []), sample.image)
    expect_damaged(samples.two_page_table(geometry, 13, [0, 0]), sample.image)
    expect_damaged(samples.two_page_table(geometry, none, [0, 0, 0]), sample.image)

    // Here page 1's bit is cleared in the index, which begins at byte 14.
    packed = sample.pack(has_checksums: false)
    expect packed[14] == 0b11
    expect_damaged(samples.with_bits_flipped(packed, [14 * 8 + 1]), sample.image)
  })
}

test "a move is refused if the saved low bytes would give the wrong carry" with scenarios {
  geometry = Geometry { image_size: 32, page_size: 16, pointer_size: 8 }
  sample = Sample { geometry, image: List.filled(32, u8(0xff)), offsets: [13] }
  with_sample(sample, () => {
    write_file("table", samples.two_page_table(geometry, 13, [0xff, 0xfe, 0xff]))
    expect run_command("move image table --to 1 --in-place") == moved_already(0)

    write_file("table", samples.two_page_table(geometry, 13, [0xff, 0xff, 0xff]))
    expect run_command("move image table --to 1 --in-place") == CommandResult {}
    expect read_file_bytes("image") == sample.moved_by(1)
  })
}

test "a page can't be moved twice, unless the table has no checksums" with scenarios {
  sample = small_sample()
  with_sample(sample, () => {
    expect run_command("move image table --to 0x2000 --pages 1 -o once") == CommandResult {}
    expect run_command("move once table --to 0x2000 -o twice") == moved_already(1)
    expect read_file_bytes("twice") is none

    expect run_command("pack image pointers --page-size 16 --no-checksums -o bare")
      == CommandResult {}
    write_file("patched", sample.image[..8] + [0] + sample.image[9..])
    expect run_command("move patched table --to 0x2000 -o moved").exit_code == 1
    expect run_command("move patched bare --to 0x2000 -o moved") == CommandResult {}
    expected = sample.moved_by(0x2000)
    expect read_file_bytes("moved") == expected[..8] + [0] + expected[9..]
  })
}

test "a move that would keep a page's checksum is refused" with scenarios {
  geometry = Geometry { image_size: 4096, page_size: 4096, pointer_size: 8 }
  sample = Sample { geometry, image: [u8(0x40)] + List.filled(4095, u8(0)), offsets: [0] }
  with_sample(sample, () => {
    expect run_command("pack image pointers -o table") == CommandResult {}

    // The pointer's own bit is below those that these distances flip.
    (unseen, seen) = (blind << 12, (blind + 1) << 12)
    for output in ["--in-place", "-o moved"] {
      expect run_command("move image table --to {unseen} {output}") == refusal(
        1,
        "page 0 would keep its checksum, so use another address, or pack with --no-checksums",
      )
    }

    expect read_file_bytes("image") == sample.image
    expect read_file_bytes("moved") is none

    // Both remedies work.
    expect run_command("move image table --to {seen} -o moved") == CommandResult {}
    expect read_file_bytes("moved") == sample.moved_by(seen)
    expect run_command("pack image pointers -o table --no-checksums") == CommandResult {}
    expect run_command("move image table --to {unseen} -o moved") == CommandResult {}
    expect read_file_bytes("moved") == sample.moved_by(unseen)
  })
}

test "a move that leaves a page as it was may keep its checksum" with scenarios {
  // Page 0 has only the pointer's lowest byte, which neither distance changes.
  sample = Sample(Geometry { image_size: 32, page_size: 16, pointer_size: 8 }, [15])
  distance: u64 = each(0, 0x100)
  with_sample(sample, () => {
    command = "move image table --to {0x1000 + distance} --in-place"
    expect run_command("{command} --pages 0") == CommandResult {}
    expect run_command(command) == CommandResult {}
    expect read_file_bytes("image") == sample.moved_by(distance)
  })
}

test "--in-place moves the image's own pages" with scenarios {
  sample = small_sample()
  with_sample(sample, () => {
    command = "move image table --to 0x80000fff --in-place"
    expect run_command("{command} --pages 1") == CommandResult {}
    expect run_command(command).exit_code == 1  // That would move page 1 again, so it moves none.
    expect run_command("{command} --pages 0,2") == CommandResult {}
    expect read_file_bytes("image") == sample.moved_by(0x7fff_ffff)

    expect run_command("{command} --extract").exit_code == 2
    expect run_command("{command} -o moved").exit_code == 2
    expect run_command("move image table --to 0").exit_code == 2
    expect run_command("move nothing table --to 0 --in-place")
      == refusal(3, "\"nothing\": no such file or folder")
  })
}

// Four-byte pointers in 8-byte pages. The one at 6 crosses into page 1, and page 2 has none.
const at_0x1000 = "abcd..efgh......(no ptr)ijkl....mnop....qrst...\n"
const at_0xefe0 = "ABdd..EFhh......(no ptr)IJll....MNpp....QRtt...\n"
const at_0x1101 = "bccd..fggh......(no ptr)jkkl....noop....rsst...\n"

// Adds some moved copies to the sample's files, and the table `bare`, which has no checksums.
fn with_letters(scene: fn()) {
  geometry = Geometry { image_size: 48, page_size: 8, pointer_size: 4 }
  sample = Sample { geometry, image: copy at_0x1000.bytes, offsets: [0, 6, 24, 32, 40] }
  with_sample(sample, () => {
    write_file("moved", at_0xefe0)
    write_file("half", "ABdd..EFgh......(no ptr)IJll....mnop....qrst...\n")
    write_file("mixed", "bccd..fghh......(no ptr)IJll....MNpp....rsst...\n")
    write_file("stray", "ABdd..EFgh......(no ptr)IJll....MNpp....rsst...\n")
    write_file("bare", sample.pack(0x1000, has_checksums: false))
    scene()
  })
}

fn expect_move_gives(arguments: Str, expected: [u8]) {
  expect run_command("move {arguments} -o result") == CommandResult {}
  expect read_file_bytes("result") == expected.list()
}

test "--from moves an image down, up and back to its base" with scenarios {
  table = each("table", "bare")
  with_letters(() => {
    expect_move_gives("moved {table} --from 0xefe0 --to 0x1101", at_0x1101)
    expect_move_gives("moved {table} --from 0xefe0 --from 61408 --to 0x1000", at_0x1000)
    expect_move_gives("moved {table} --from 0xefe0 --to 0x1101 --pages 1 --extract", "gh......")

    write_file("low", at_0x1101)
    expect run_command("move low {table} --from 0x1101 --to 0xefe0 --in-place") == CommandResult {}
    expect read_file("low") == at_0xefe0
  })
}

test "each page is moved from whichever --from it stands at" with scenarios {
  with_letters(() => {
    expect_move_gives("mixed table --from 0xefe0 --from 0x1101 --to 0x1000", at_0x1000)
    expect_move_gives("half table --from 0x1000 --from 0xefe0 --to 0x1101", at_0x1101)

    // Page 1 stands at both of these, since the move to 0x1101 doesn't change its part.
    expect_move_gives("image table --from 0x1101 --from 0x1000 --to 0xefe0", at_0xefe0)
  })
}

test "a page that stands at no --from is refused, and no file is written" with scenarios {
  output = each("--in-place", "-o result")
  with_letters(() => {
    before = read_file("mixed")
    expect run_command("move mixed table --from 0xefe0 --to 0x1000 {output}") == elsewhere(0)
    expect read_file("mixed") == before

    // The base only counts if it's named.
    expect run_command("move half table --from 0xefe0 --to 0x1101 {output}") == elsewhere(1)
    expect run_command("move moved table --from 0x10000efe0 --from 0xefe0 --to 0 {output}")
      == refusal(2, "the address doesn't fit in a 4-byte pointer")
    expect read_file("result") is none
  })
}

test "without checksums, one --from is trusted as far as the low bytes allow" with scenarios {
  with_letters(() => {
    expect_move_gives("image bare --from 0x1001 --to 0x1002 --pages 3 --extract", "jjkl....")
    expect run_command("move moved bare --from 0x1101 --to 0 -o other") == elsewhere(0)
    expect run_command("move mixed bare --from 0xefe0 --from 0x1101 --to 0 -o other")
      == needs_checksums("moving from differing --from addresses")
    expect read_file("other") is none
  })
}

test "--finish moves the pages that are left, and keeps the others" with scenarios {
  with_letters(() => {
    for image in ["image", "half", "moved"] {
      expect_move_gives("{image} table --to 0xefe0 --finish", at_0xefe0)
    }

    expect_move_gives(
      "mixed table --from 0xefe0 --to 0x1101 --finish --pages 5,1 --extract",
      "gh......rsst...\n",
    )

    expect run_command("move stray table --to 0xefe0 --finish -o other") == elsewhere(5)
    expect run_command("move half table --from 0x1101 --to 0xefe0 --finish -o other")
      == elsewhere(4)
    expect run_command("move image bare --to 0x1000 --finish -o other")
      == needs_checksums("--finish")
    expect read_file("other") is none
  })
}

test "a move doesn't guess between two addresses that a checksum fits" with scenarios {
  geometry = Geometry { image_size: 16, page_size: 16, pointer_size: 8 }
  sample = Sample { geometry, image: List.filled(16, u8(0)), offsets: [0] }
  with_sample(sample, () => {
    // The page has the same checksum here as at the base.
    twin = 0x1000 + blind
    write_file("image", sample.moved_by(blind))
    for route in [
      "--from 0x1000 --from {twin} --to 0x2000",
      "--from {twin} --from 0x1000 --to 0x2000",
      "--finish --to {twin}",
    ] {
      expect run_command("move image table {route} -o result") == ambiguous(0)
    }

    // The page passes for the base, so naming just the other address doesn't help.
    expect run_command("move image table --from {twin} --to 0x2000 -o result") == elsewhere(0)
    expect read_file("result") is none

    // It does help where neither of the two is the base.
    write_file("image", sample.moved_by(blind + 2))
    expect run_command("move image table --from 0x1002 --from {twin + 2} --to 0x2000 -o result")
      == ambiguous(0)
    expect run_command("move image table --from {twin + 2} --to 0x2000 -o result")
      == CommandResult {}
    expect read_file_bytes("result") == sample.moved_by(0x1000)
  })
}

// Flipping one bit in each of these pointers leaves a page's checksum as it was.
const blind_offsets: [Int] = [
  0, 32, 40, 48, 56, 72, 80, 96, 104, 112, 144, 152, 168, 176, 184, 192, 208, 256,
]

test "an image that was never moved isn't taken for a moved one" with scenarios {
  var image = List.filled(264, u8('.'))
  for offset in blind_offsets {
    image.store_le64(offset, if offset == 0 { 0x1047 } else { 0x1045 })
  }

  geometry = Geometry { image_size: 264, page_size: 4096, pointer_size: 8 }
  sample = Sample { geometry, image, offsets: blind_offsets.list() }
  with_sample(sample, () => {
    expect_report("image table --at 0x1001", 1, "0x1000: 0\n")
    for route in ["--from 0x1001 --to 0x1000", "--from 0x1002 --to 0x1001 --finish"] {
      expect run_command("move image table {route} --in-place") == elsewhere(0)
    }

    expect run_command("move image table --to 0x1001 --finish --in-place").exit_code == 1
    expect read_file_bytes("image") == image

    // It can still go to that address, and is found there.
    expect_move_gives("image table --to 0x1001", sample.moved_by(1))
    expect_report("result table --at 0x1001", 0, "0x1001: 0\n")
  })
}

// The model of pages that are moved about, which goes by the bytes and knows nothing of checksums.
data Wanderer { sample: Sample, image: List<u8> }

fn Wanderer.page_at(self, page: Int, address: u64) -> List<u8> {
  copy @sample.moved_by(address -% 0x1000)[@start_of(page)..@start_of(page + 1)]
}

fn Wanderer.start_of(self, page: Int) -> Int { min(page * @sample.geometry.page_size, @image.size) }

fn Wanderer.stands_at(self, page: Int, address: u64) -> Bool {
  @image[@start_of(page)..@start_of(page + 1)] == @page_at(page, address)
    and @can_reach(page, address)
}

// A page can't go where a pointer that ends in it would be lost among the nulls.
fn Wanderer.can_reach(self, page: Int, address: u64) -> Bool {
  shape = @sample.geometry
  @sample.lost_by(address -% 0x1000)
    .all(at => (at + shape.pointer_size - 1) / shape.page_size != page)
}

// Returns false, and changes nothing, unless each page stands at one of the origins, and can go on.
fn Wanderer.move(edit self, pages: [Int], origins: [u64], to: u64) -> Bool {
  if not pages.all(page => origins.any(from => @stands_at(page, from))) { return false }
  if not pages.all(page => @can_reach(page, to)) { return false }
  for page in pages {
    moved = @page_at(page, to)
    @image[@start_of(page)..@start_of(page + 1)].copy_from(moved)
  }

  true
}

// What check should make of the whole image, when it tries these addresses.
fn Wanderer.survey(self, addresses: [u64]) -> CommandResult {
  var left = List.filled_by(@sample.geometry.page_count(), page => page), stdout = "", exit_code = 0
  size = @sample.geometry.pointer_size
  left.retain(page => @sample.offsets.any(at => @start_of(page) - size < at < @start_of(page + 1)))
  for address in addresses {
    stdout.add(report_line("0x{address.hex(1)}", left.filter(page => @stands_at(page, address))))
    left.retain(page => not @stands_at(page, address))
    if not left.is_empty() { exit_code = 1 }
  }

  CommandResult { exit_code, stdout: stdout + report_line("unknown", left) }
}

fn report_line(name: Str, pages: [Int]) -> Text {
  var list = ""
  for page in pages {
    if not pages.has(page - 1) {
      list.add(",{page}")
    } else if not pages.has(page + 1) {
      list.add("-{page}")
    }
  }

  if list.is_empty() { "" } else { "{name}: {list[1..]}\n" }
}

// Returns a few small pages, with pointers that often cross between them.
fn crowded_sample(edit rng: random.Rng) -> Sample {
  pointer_size = [4, 8][rng.below(2)]
  var offsets = List<Int>(), end = 0
  for _ in 0..1 + rng.below(8) {
    offsets.push(end + [0, 1, 2, 5, 30][rng.below(5)])
    end = offsets[offsets.size - 1] + pointer_size
  }

  page_size = [8, 16][rng.below(2)]
  Sample(Geometry { image_size: end + rng.below(10), page_size, pointer_size }, offsets)
}

test "any series of moves and checks matches the model" (seed: u64, far: u64) with scenarios {
  var rng = random.new(seed)
  sample = crowded_sample(edit rng)
  widest = if sample.geometry.pointer_size == 4 { far & 0xffff_ffff } else { far }
  expect_wandering_matches(sample, [0x1000, 0x1001, 0x100_1000, 0xfff, widest], edit rng)
}

test "so does any series with nulls kept" (seed: u64) with scenarios {
  var rng = random.new(seed)
  sample = crowded_sample(edit rng).with_zeros(seed).keeping_nulls()
  size = sample.geometry.pointer_size

  // The last address makes the first pointer null, and the one before clears its two low bytes.
  first = sample.image[sample.offsets[0]..][..size].load_le64_padded()
  addresses = [0x1000, 0x1001, 0xfff, 0x1000 -% (first & 0xffff), 0x1000 -% first]
  mask = u64.max_value() >> (64 - 8 * size)
  expect_wandering_matches(sample, addresses.map(address => address & mask), edit rng)
}

fn expect_wandering_matches(sample: Sample, addresses: [u64], edit rng: random.Rng) {
  var model = Wanderer { sample, image: sample.image }
  with_sample(sample, () => {
    for _ in 0..8 {
      pages = List.filled_by(1 + rng.below(4), _ => rng.below(sample.geometry.page_count()))
      named = List.filled_by(rng.below(5), _ => addresses[rng.below(5)])
      to = addresses[rng.below(5)]
      var command = "move image table --in-place --to {to}"
      for page in pages { command.add(" --pages {page}") }
      for from in named { command.add(" --from {from}") }

      var origins: List<u64> = if named.is_empty() { [0x1000] } else { named }
      if rng.below(2) == 0 {
        command.add(" --finish")
        origins.push(to)
      }

      exit_code = if sample.fits_at(to) { Int(not model.move(pages, origins, to)) } else { 2 }
      expect run_command(command).exit_code == exit_code
      expect read_file_bytes("image") == model.image

      // The same move again is refused, or changes nothing.
      _ = run_command(command)
      expect read_file_bytes("image") == model.image

      tried = List.filled_by(rng.below(4), _ => addresses[rng.below(5)])
      at_options = tried.map(address => " --at {address}").join("")
      expect run_command("check image table{at_options}") == model.survey(tried + [0x1000])
    }
  })
}

// Returns a sample with a page whose checksum also fits the address that's returned with it.
fn deceptive_sample(edit rng: random.Rng) -> (Sample, u64) {
  (start, value) = (rng.below(600), u64(rng.below(1 << 62)))
  page_size = 512 << rng.below(2)
  if rng.below(2) == 0 {
    // The two addresses give one pointer values that differ by the checksum's polynomial.
    var sample = Sample(Geometry { image_size: 1024, page_size, pointer_size: 8 }, [start])
    sample.image.store_le64(start, value)
    return (sample, 0x1000 +% value -% (value ^ (blind << rng.below(31))))
  }

  // Any move flips the same bits in each of these, since they're equal.
  geometry = Geometry { image_size: 1024, page_size, pointer_size: [4, 8][rng.below(2)] }
  var sample = Sample(geometry, blind_offsets.map(offset => start + offset))
  for offset in sample.offsets { sample.image.store_le64(offset, value) }
  (sample, u64(rng.below(1 << 31)))
}

test "a packed page is only found, or moved from, where it would hold the same bytes" (
  seed: u64,
  keeps_null: Bool,
) with scenarios {
  var rng = random.new(seed)
  (drawn, address) = deceptive_sample(edit rng)
  sample = Sample { ..drawn, keeps_null }
  var model = Wanderer { sample, image: sample.image }
  with_sample(sample, () => {
    expect run_command("check image table --at {address}") == model.survey([address, 0x1000])
    for page in 0..sample.geometry.page_count() {
      command = "move image table --in-place --pages {page} --from {address} --to 0x1000"
      expect run_command(command).exit_code == Int(not model.move([page], [address], 0x1000))
      expect read_file_bytes("image") == sample.image
    }
  })
}

fn expect_report(arguments: Str, exit_code: Int, stdout: Str) {
  expect run_command("check {arguments}") == CommandResult { exit_code, stdout }
}

test "check counts each page under the first address that it stands at" with scenarios {
  with_letters(() => {
    expect_report("stray table --at 0xefe0", 1, "0xefe0: 0,3-4\n0x1000: 1\nunknown: 5\n")
    expect_report("moved table --at 61408 --at 0x1101", 0, "0xefe0: 0-1,3-5\n")
    expect_report("moved table --at 0 --at 0xEFE0 --at 0xefe0", 1, "0xefe0: 0-1,3-5\n")
    expect_report("image table", 0, "0x1000: 0-1,3-5\n")
    expect_report("image table --at 0x1101", 1, "0x1101: 1\n0x1000: 0,3-5\n")
    expect_report("stray table --at 0xefe0 --pages 4,2 --pages 0", 0, "0xefe0: 0,4\n")
    expect_report("stray table --pages 2", 0, "")
  })
}

test "check refuses what it can't judge, and prints no report" with scenarios {
  with_letters(() => {
    expect run_command("check image bare") == needs_checksums("check")
    expect run_command("check image table --at 0 --at 0x100000000")
      == refusal(2, "the address doesn't fit in a 4-byte pointer")
    expect run_command("check image table --pages 6") == refusal(2, "the image has no page 6")
    expect run_command("check pointers table --pages 0")
      == refusal(1, "the image has 13 bytes, but the table is for one of 48")
    expect run_command("check nothing table") == refusal(3, "\"nothing\": no such file or folder")
  })
}

test "check refuses a table whose pages disagree about a crossing pointer" with scenarios {
  geometry = Geometry { image_size: 32, page_size: 16, pointer_size: 8 }
  sample = Sample(geometry, [13])
  pages = each("", " --pages 0", " --pages 1")
  with_sample(sample, () => {
    // The programs end with page 1's header, the number of low bytes, and those three bytes.
    packed = sample.pack()
    expect packed[packed.size - 8] == 3
    write_file("table", samples.with_bits_flipped(packed, [(packed.size - 8) * 8]))
    expect run_command("check image table{pages}") == damaged()
  })
}

test "a table with no pointers still says whether it has checksums" with scenarios {
  sample = Sample(Geometry { image_size: each(0, 20), page_size: 16, pointer_size: 8 }, [])
  with_sample(sample, () => {
    expect_report("image table --at 1", 0, "")
    expect run_command("move image table --from 1 --from 2 --to 3 --finish --in-place")
      == CommandResult {}

    write_file("bare", sample.pack(has_checksums: false))
    expect run_command("check image bare") == needs_checksums("check")
  })
}

test "check joins a range that's longer than a chunk" with scenarios {
  with_sample(long_sample(), () => {
    expect run_command("move image table --to 0x8080808080808081 --pages 1-6,9 --in-place")
      == CommandResult {}
    expect_report(
      "image table --at 0x8080808080808081",
      1,
      "0x8080808080808081: 1-6,9\n0x1000: 0,7-8\n",
    )
  })
}

// Returns the bytes of a text in which _ stands for 0, ^ for 1 and ~ for 2.
fn with_low_codes(text: Str) -> List<u8> {
  text.bytes.map(byte => u8("_^~".bytes.find(byte) else Int(byte)))
}

// Four-byte pointers in 8-byte pages. Both of page 1's are null, and page 3 has none.
const nulls_at_0x1000 = with_low_codes("abcd_______________ef___(no ptr)____ghij...\n")
const nulls_at_0x1101 = with_low_codes("bccd____________^^_eg^__(no ptr)____hiij...\n")

fn with_nulls(scene: fn()) {
  geometry = Geometry { image_size: 44, page_size: 8, pointer_size: 4 }
  offsets: List<Int> = [0, 4, 8, 12, 16, 20, 32, 36]
  with_sample(Sample { geometry, image: nulls_at_0x1000, offsets, keeps_null: true }, () => {
    write_file("moved", nulls_at_0x1101)
    write_file("half", with_low_codes("bccd_______________ef___(no ptr)____hiij...\n"))
    scene()
  })
}

test "a --keep-null table leaves nulls as they are, in every kind of move" with scenarios {
  with_nulls(() => {
    expect_move_gives("image table --to 0x1101", nulls_at_0x1101)
    expect_move_gives(
      "moved table --from 0x1101 --to 0x1202",
      with_low_codes("cdcd____________~~_eh~__(no ptr)____ijij...\n"),
    )
    expect_move_gives(
      "half table --to 0x1101 --finish --pages 0-2 --extract",
      nulls_at_0x1101[..24],
    )
  })
}

test "a page of nulls is counted under the first address that check tries" with scenarios {
  with_nulls(() => {
    expect_report("half table --at 0x1101", 1, "0x1101: 0-1,4\n0x1000: 2\n")
    expect_report("image table --at 7 --at 8", 1, "0x7: 1\n0x1000: 0,2,4\n")
  })
}

test "nulls are listed, counted and checked like other pointers" with scenarios {
  with_nulls(() => {
    expect run_command("list table").stdout == "0\n4\n8\n12\n16\n20\n32\n36\n"
    expect run_command("show table").stdout.lines()[1..3].join("\n")
      == "pointers  8 of 4 bytes, with 0 across a page boundary\nnulls     left as they are"

    write_file("zeros", List.filled(16, u8(0)))
    expect run_command("pack zeros - --keep-null -o other", input: "0\n4\n")
      == refusal(1, "the pointers at 0 and 4 overlap")
    expect run_command("pack zeros - --keep-null -o other", input: "9\n")
      == refusal(1, "the pointer at 9 doesn't fit inside the image")
  })
}

test "--keep-null works without checksums, and looks at all 8 bytes" with scenarios {
  with_nulls(() => {
    write_file("wide", with_low_codes("____________abcdefgh____________\n"))
    pack = "pack wide - --keep-null --no-checksums --base 0x1000 -o bare"
    expect run_command(pack, input: "0\n8\n16\n24\n") == CommandResult {}
    expect_move_gives(
      "wide bare --to 0x100001001",
      with_low_codes("________^___bbcdffgh^___________\n"),
    )
  })
}

test "a move that would make a pointer null is refused, unless nulls aren't kept" with scenarios {
  // The image's only pointer is to its own first byte.
  (offset, checksums) = (each(8, 6), each("", " --no-checksums"))
  image = List.filled_by(16, at => u8(if at == offset + 1 { 0x10 } else { 0 }))
  geometry = Geometry { image_size: 16, page_size: 8, pointer_size: 4 }
  with_sample(Sample { geometry, image, offsets: [offset] }, () => {
    expect_move_gives("image table --to 0", List.filled(16, u8(0)))

    pack = "pack image pointers --base 0x1000 --page-size 8 --pointer-size 4 -o table"
    expect run_command("{pack} --keep-null{checksums}") == CommandResult {}
    expect run_command("move image table --to 0 --in-place") == would_be_null(1)
    expect read_file_bytes("image") == image
  })
}

test "two moves at once act as if one ran after the other" with scenarios {
  command = "move image table --to 0x80000fff --in-place --pages"
  other_page = each(0, 1)
  with_sample(small_sample(), () => check_concurrent("{command} 0", "{command} {other_page}"))
}

test "moves at once from other addresses act as if one ran after the other" with scenarios {
  other = each("--from 0x1101 --to 0xefe0 --finish", "--from 0xefe0 --to 0x1000 --pages 1,3")
  with_letters(
    () => check_concurrent(
      "move mixed table --in-place --from 0xefe0 --to 0x1101 --finish",
      "move mixed table --in-place {other}",
    )
  )
}

test "a new file that isn't finished leaves nothing behind" with scenarios {
  with_sample(small_sample(), () => {
    before = io.list_names(".")
    expect run_command("move image table --from 0x1001 --to 0 -o moved") == elsewhere(0)
    expect run_command("move image table --to 0 -o moved/")
      == refusal(3, "\"moved/\": the path or the operation is invalid")

    main_host().edit_disk(disk => { disk.free_bytes = 0 })
    expect run_command("move image table --to 0 -o moved")
      == refusal(3, "\"moved\": the disk is full")
    expect io.list_names(".") == before
  })
}

test "two moves at once to one new file act as if one ran after the other" with scenarios {
  command = "move image table -o moved --to"
  with_sample(small_sample(), () => check_concurrent("{command} 0x2000", "{command} 0x3000"))
}

test "whatever fails, a file is the old one or the new one" with scenarios {
  command = each(
    "pack image pointers -o table",
    "move image table --to 0x2000 -o moved",
    "move image table --to 0x2000 -o pointers",  // This file exists.
    "move image table --to 0x2000 --in-place",
  )

  with_sample(small_sample(), () => check_all_or_nothing(command))
}

test "show explains a table" with scenarios {
  run = List.filled_by(5, i => i * 8)
  stride = List.filled_by(8, i => 200 + i * 48)
  bitmap: List<Int> = [800, 808, 824, 848, 856, 1021]
  records = List.filled_by(20, i => [1029 + i * 40, 1045 + i * 40].list()).flatten()
  geometry = Geometry { image_size: 2048, page_size: 1024, pointer_size: 8 }
  with_sample(Sample(geometry, run + stride + bitmap + records), () => {
    expect run_command("show table --pages 0-1").stdout == """
      image     2048 bytes at 0x1000, in 2 pages of 1024
      pointers  59 of 8 bytes, with 1 across a page boundary
      table     72 bytes: 18 of entry points, 8 of checksums and 23 of programs
      pattern   steps 0-1: a record of 40 bytes, with the gaps [8, 16]
      page 0
        gap 0: a run of 5
        gap 160: a stride of 8, with gaps of 40
        gap 256: a bitmap of 5
        gap 157: one pointer
      page 1
        the end of a pointer, which has 3 of its bytes on the page before
        gap 0: a pattern of 40, from step 0

      """

    expect run_command("show table --pages 2") == refusal(2, "the image has no page 2")
  })
}

test "a list with comments, repeats and leading zeros is packed, listed, moved and shown"
    with scenarios {
  scenarios.run(main, autostart: false, () => {
    write_file("image", "abcdefgh.....ijklmnop...qrstuvwx.....abcdefgh\n")
    list = "# offsets, in any order\n37\n0x18  # the third\n\n0013\n0\n24\n"
    expect run_command("pack image - --page-size 16 --base 0x1000 -o table", input: list)
      == CommandResult {}

    write_file("overlap", "13\n0\n20\n")
    expect run_command("pack image overlap -o table")
      == refusal(1, "the pointers at 13 and 20 overlap")

    expect run_command("list table") == CommandResult { stdout: "0\n13\n24\n37\n" }
    expect run_command("move image table --to 0xe01000 --pages 1 -o /dev/stdout")
      == CommandResult { stdout: "abcdefgh.....ijkmmnop...qrSuuvwx.....abcdefgh\n" }

    shown = """
      image     46 bytes at 0x1000, in 3 pages of 16
      pointers  4 of 8 bytes, with 1 across a page boundary
      table     61 bytes: 19 of entry points, 12 of checksums and 11 of programs
      page 1
        the end of a pointer, which has 3 of its bytes on the page before
        gap 3: one pointer

      """

    expect run_command("show table --pages 1") == CommandResult { stdout: shown }
  })
}

test "without checksums, a crossing pointer still can't become null, and check is refused"
    with scenarios {
  scenarios.run(main, autostart: false, () => {
    write_file("image", "abcdef\0\u{10}\0\0ghijk\n")
    write_file("list", "6\n")
    sizes = "--pointer-size 4 --page-size 8"
    expect run_command("pack image list --keep-null --no-checksums {sizes} --base 0x1000 -o table")
      == CommandResult {}
    expect run_command("move image table --to 0 --in-place") == would_be_null(1)
    expect run_command("check image table") == needs_checksums("check")
  })
}
