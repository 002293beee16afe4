// Pages that are built to have the same checksum at two addresses.
import random
import server/scenarios { CommandResult, read_file, read_file_bytes, run_command, write_file }
import ../geometry { Geometry }
import ../main { expect_move_gives, expect_report, with_sample }
import ../samples { Sample, blind }
import ./refusals { ambiguous, elsewhere, refusal }
import ./wanderer { Wanderer }

// Flipping one bit in each of these pointers leaves a page's checksum as it was.
const blind_offsets: [Int] = [
  0, 32, 40, 48, 56, 72, 80, 96, 104, 112, 144, 152, 168, 176, 184, 192, 208, 256,
]

// Returns a sample with a page whose checksum also fits the address that's returned with it.
fn deceptive_sample(edit rng: random.Rng) -> (Sample, u64) {
  (start, value) = (rng.below(600), u64(rng.below(1 << 62)))
  page_size = 512 << rng.below(2)
  if rng.below(2) == 0 {
    // The two addresses give one pointer values that differ by the checksum's polynomial.
    var sample = Sample(Geometry { image_size: 1024, page_size, pointer_size: 8 }, [start])
    sample.image.store_le64(start, value)
    return (sample, 0x1000 +% value -% (value ^ (blind << rng.below(31))))
  }

  // Any move flips the same bits in each of these, since they're equal.
  geometry = Geometry { image_size: 1024, page_size, pointer_size: [4, 8][rng.below(2)] }
  var sample = Sample(geometry, blind_offsets.map(offset => start + offset))
  for offset in sample.offsets { sample.image.store_le64(offset, value) }
  (sample, u64(rng.below(1 << 31)))
}

test "a move that would keep a page's checksum is refused" with scenarios {
  geometry = Geometry { image_size: 4096, page_size: 4096, pointer_size: 8 }
  sample = Sample { geometry, image: [u8(0x40)] + List.filled(4095, u8(0)), offsets: [0] }
  with_sample(sample, () => {
    expect run_command("pack image pointers -o table") == CommandResult {}

    // The pointer's own bit is below those that these distances flip.
    (unseen, seen) = (blind << 12, (blind + 1) << 12)
    for output in ["--in-place", "-o moved"] {
      expect run_command("move image table --to {unseen} {output}") == refusal(
        1,
        "page 0 would keep its checksum, so use another address, or pack with --no-checksums",
      )
    }

    expect read_file_bytes("image") == sample.image
    expect read_file_bytes("moved") is none

    // Both remedies work.
    expect run_command("move image table --to {seen} -o moved") == CommandResult {}
    expect read_file_bytes("moved") == sample.moved_by(seen)
    expect run_command("pack image pointers -o table --no-checksums") == CommandResult {}
    expect run_command("move image table --to {unseen} -o moved") == CommandResult {}
    expect read_file_bytes("moved") == sample.moved_by(unseen)
  })
}

test "a move doesn't guess between two addresses that a checksum fits" with scenarios {
  geometry = Geometry { image_size: 16, page_size: 16, pointer_size: 8 }
  sample = Sample { geometry, image: List.filled(16, u8(0)), offsets: [0] }
  with_sample(sample, () => {
    // The page has the same checksum here as at the base.
    twin = 0x1000 + blind
    write_file("image", sample.moved_by(blind))
    for route in [
      "--from 0x1000 --from {twin} --to 0x2000",
      "--from {twin} --from 0x1000 --to 0x2000",
      "--finish --to {twin}",
    ] {
      expect run_command("move image table {route} -o result") == ambiguous(0)
    }

    // The page passes for the base, so naming just the other address doesn't help.
    expect run_command("move image table --from {twin} --to 0x2000 -o result") == elsewhere(0)
    expect read_file("result") is none

    // It does help where neither of the two is the base.
    write_file("image", sample.moved_by(blind + 2))
    expect run_command("move image table --from 0x1002 --from {twin + 2} --to 0x2000 -o result")
      == ambiguous(0)
    expect run_command("move image table --from {twin + 2} --to 0x2000 -o result")
      == CommandResult {}
    expect read_file_bytes("result") == sample.moved_by(0x1000)
  })
}

test "an image that was never moved isn't taken for a moved one" with scenarios {
  var image = List.filled(264, u8('.'))
  for offset in blind_offsets {
    image.store_le64(offset, if offset == 0 { 0x1047 } else { 0x1045 })
  }

  geometry = Geometry { image_size: 264, page_size: 4096, pointer_size: 8 }
  sample = Sample { geometry, image, offsets: blind_offsets.list() }
  with_sample(sample, () => {
    expect_report("image table --at 0x1001", 1, "0x1000: 0\n")
    for route in ["--from 0x1001 --to 0x1000", "--from 0x1002 --to 0x1001 --finish"] {
      expect run_command("move image table {route} --in-place") == elsewhere(0)
    }

    expect run_command("move image table --to 0x1001 --finish --in-place").exit_code == 1
    expect read_file_bytes("image") == image

    // It can still go to that address, and is found there.
    expect_move_gives("image table --to 0x1001", sample.moved_by(1))
    expect_report("result table --at 0x1001", 0, "0x1001: 0\n")
  })
}

test "a packed page is only found, or moved from, where it would hold the same bytes" (
  seed: u64,
  keeps_null: Bool,
) with scenarios {
  var rng = random.new(seed)
  (drawn, address) = deceptive_sample(edit rng)
  sample = Sample { ..drawn, keeps_null }
  var model = Wanderer { sample, image: sample.image }
  with_sample(sample, () => {
    expect run_command("check image table --at {address}") == model.survey([address, 0x1000])
    for page in 0..sample.geometry.page_count() {
      command = "move image table --in-place --pages {page} --from {address} --to 0x1000"
      expect run_command(command).exit_code == Int(not model.move([page], [address], 0x1000))
      expect read_file_bytes("image") == sample.image
    }
  })
}
