// Moving a packed image, or some of its pages.
import random
import server/scenarios { CommandResult, read_file_bytes, run_command, write_file }
import ../geometry { Geometry }
import ../main { expect_move_gives, long_sample, small_sample, with_sample }
import ../samples { Sample }
import ./refusals { refusal, too_high }

test "moving the whole image matches the model" (seed: u64, address: u32) with scenarios {
  sample = samples.generated(seed)
  with_sample(sample, () => {
    result = run_command("move image table --to {address} -o moved")
    if sample.fits_at(address) {
      expect result == CommandResult {}
      expect read_file_bytes("moved") == sample.moved_by(u64(address) -% 0x1000)
    } else {
      expect result == too_high() and read_file_bytes("moved") is none
    }

    expect read_file_bytes("image") == sample.image
  })
}

test "pages that are moved by separate runs, in any order, match the model" with scenarios {
  sample = small_sample()
  expected = sample.moved_by(0x7fff_ffff)
  order = each([0, 1, 2], [0, 2, 1], [1, 0, 2], [1, 2, 0], [2, 0, 1], [2, 1, 0])
  with_sample(sample, () => {
    var image = copy sample.image
    for page in order {
      expect run_command("move image table --to 0x80000fff --pages {page},{page} -o moved")
        == CommandResult {}

      // Only that page's bytes have changed.
      for at in page * 16..min(page * 16 + 16, image.size) { image[at] = expected[at] }
      expect read_file_bytes("moved") == image
      write_file("image", image)
    }

    expect image == expected
  })
}

test "--extract writes just the chosen pages, in order" with scenarios {
  sample = small_sample()
  expected = sample.moved_by(0x7fff_ffff)
  with_sample(sample, () => {
    command = "move image table --to 0x80000fff --extract -o part"
    expect run_command("{command} --pages 1") == CommandResult {}
    expect read_file_bytes("part") == expected[16..32].list()
    expect run_command("{command} --pages 2,0") == CommandResult {}
    expect read_file_bytes("part") == expected[..16] + expected[32..]
  })
}

test "--pages may be given more than once" with scenarios {
  sample = small_sample()
  with_sample(sample, () => {
    expect run_command("move image table --to 0x80000fff --pages 0 --pages 1-2 -o moved")
      == CommandResult {}
    expect read_file_bytes("moved") == sample.moved_by(0x7fff_ffff)
  })
}

test "move and show take just the pages that are named, however they're grouped" (seed: u64)
    with scenarios {
  var rng = random.new(seed), arguments = "", is_named = [false; 12]
  for i in 0..1 + rng.below(5) {
    first = rng.below(12)
    last = min(first + rng.below(3), 11)
    arguments.add(if i == 0 or rng.below(2) == 0 { " --pages " } else { "," })
    arguments.add("{first}-{last}")
    for page in first..=last { is_named[page] = true }
  }

  geometry = Geometry { image_size: 12 * 16, page_size: 16, pointer_size: 8 }
  sample = Sample(geometry, List.filled_by(12, page => page * 16))
  moved = sample.moved_by(1)
  expected = List.filled_by(moved.size, at => {
    if is_named[at / 16] { moved[at] } else { sample.image[at] }
  })

  with_sample(sample, () => {
    expect run_command("move image table --to 0x1001 -o moved{arguments}") == CommandResult {}
    expect read_file_bytes("moved") == expected

    shown = run_command("show table{arguments}").stdout
    for page in 0..12 { expect shown.count("page {page}\n") == Int(is_named[page]) }
  })
}

test "ranges of pages that are longer than a chunk match the model" with scenarios {
  sample = long_sample()
  moved = sample.moved_by(0x7fff_ffff)
  (page, image) = (65536, sample.image)
  with_sample(sample, () => {
    command = "move image table --to 0x80000fff --pages 1-6,8-9"
    expect run_command("{command} --extract -o part") == CommandResult {}
    expect read_file_bytes("part") == moved[page..7 * page] + moved[8 * page..]

    expected = image[..page] + moved[page..7 * page] + image[7 * page..8 * page] + moved[8 * page..]
    expect run_command("{command} -o moved") == CommandResult {}
    expect read_file_bytes("moved") == expected
    expect run_command("{command} --in-place") == CommandResult {}
    expect read_file_bytes("image") == expected
  })
}

test "--in-place moves the image's own pages" with scenarios {
  sample = small_sample()
  with_sample(sample, () => {
    command = "move image table --to 0x80000fff --in-place"
    expect run_command("{command} --pages 1") == CommandResult {}
    expect run_command(command).exit_code == 1  // That would move page 1 again, so it moves none.
    expect run_command("{command} --pages 0,2") == CommandResult {}
    expect read_file_bytes("image") == sample.moved_by(0x7fff_ffff)

    expect run_command("{command} --extract").exit_code == 2
    expect run_command("{command} -o moved").exit_code == 2
    expect run_command("move image table --to 0").exit_code == 2
    expect run_command("move nothing table --to 0 --in-place")
      == refusal(3, "\"nothing\": no such file or folder")
  })
}

test "move refuses what doesn't match the table, and writes nothing" with scenarios {
  sample = Sample(Geometry { image_size: 45, page_size: 16, pointer_size: 4 }, [14])
  with_sample(sample, () => {
    expect run_command("move image table --to 0 --pages 1-3 -o moved")
      == refusal(2, "the image has no page 3")
    expect run_command("move image table --to 0x100000000 -o moved")
      == refusal(2, "the address doesn't fit in a 4-byte pointer")
    expect run_command("move image table --to 0 -o table")
      == refusal(2, "--out would overwrite an input")
    expect run_command("move pointers table --to 0 -o moved")
      == refusal(1, "the image has 3 bytes, but the table is for one of 45")
    expect read_file_bytes("moved") is none
  })
}

test "an image isn't moved to where it doesn't fit" with scenarios {
  var image = List.filled(8192, u8(0))
  image.store_le32(0, 0x2ff0)
  geometry = Geometry { image_size: 8192, page_size: 4096, pointer_size: 4 }
  with_sample(Sample { geometry, image, offsets: [0] }, () => {
    expect run_command("move image table --to 0xfffff000 -o moved") == too_high()
    expect read_file_bytes("moved") is none

    write_file("short", "ABCD....EFGH...\n")
    pack = "pack short - --pointer-size 4 --page-size 8 --base 0xffffffe0 -o table"
    expect run_command(pack, input: "0\n8\n") == CommandResult {}
    expect run_command("move short table --to 0xfffffff0 -o /dev/stdout")
      == CommandResult { stdout: "QBCD....UFGH...\n" }
    expect run_command("move short table --to 0xfffffff1 --pages 0 --extract -o /dev/stdout")
      == too_high()
  })
}

test "near the top, a move of any kind is refused just if the image wouldn't fit" (seed: u64)
    with scenarios {
  var rng = random.new(seed)
  sample = samples.crowded(edit rng)
  top = u64.max_value() >> (64 - 8 * sample.geometry.pointer_size)
  last_fit = top - u64(sample.image.size - 1)
  options = [
    "-o moved",
    "--pages 0 --extract -o moved",
    "--pages 0 --in-place",
    "--finish -o moved",
  ]
  to = [last_fit - 1, last_fit, last_fit + 1, top - u64(rng.below(sample.image.size))][rng.below(4)]
  with_sample(sample, () => {
    result = run_command("move image table --to {to} {options[rng.below(4)]}")
    expect result == if sample.fits_at(to) { CommandResult {} } else { too_high() }
    if not sample.fits_at(to) {
      expect read_file_bytes("image") == sample.image and read_file_bytes("moved") is none
    }

    // An image that stands too high can be found there, packed there, and brought back.
    write_file("high", sample.moved_by(top - 0x1000))
    expect run_command("check high table --at {top}").exit_code == 0
    expect_move_gives("high table --from {top} --to 0x1000", sample.image)
    pack = "pack high pointers --pointer-size {sample.geometry.pointer_size} --base {top} -o other"
    expect run_command(pack) == CommandResult {}
    expect_move_gives("high other --to 0x1000", sample.image)
  })
}
