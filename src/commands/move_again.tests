// Moving pages that have been moved before, with `--from` and `--finish` or by mistake.
import server/scenarios { CommandResult, read_file, read_file_bytes, run_command, write_file }
import ../geometry { Geometry }
import ../main {
  at_0x1000, at_0x1101, at_0xefe0, expect_move_gives, small_sample, with_letters, with_sample,
}
import ../samples { Sample }
import ./refusals { elsewhere, moved_already, needs_checksums, refusal }

test "a page can't be moved twice, unless the table has no checksums" with scenarios {
  sample = small_sample()
  with_sample(sample, () => {
    expect run_command("move image table --to 0x2000 --pages 1 -o once") == CommandResult {}
    expect run_command("move once table --to 0x2000 -o twice") == moved_already(1)
    expect read_file_bytes("twice") is none

    expect run_command("pack image pointers --page-size 16 --no-checksums -o bare")
      == CommandResult {}
    write_file("patched", sample.image[..8] + [0] + sample.image[9..])
    expect run_command("move patched table --to 0x2000 -o moved").exit_code == 1
    expect run_command("move patched bare --to 0x2000 -o moved") == CommandResult {}
    expected = sample.moved_by(0x2000)
    expect read_file_bytes("moved") == expected[..8] + [0] + expected[9..]
  })
}

test "a move that leaves a page as it was may keep its checksum" with scenarios {
  // Page 0 has only the pointer's lowest byte, which neither distance changes.
  sample = Sample(Geometry { image_size: 32, page_size: 16, pointer_size: 8 }, [15])
  distance: u64 = each(0, 0x100)
  with_sample(sample, () => {
    command = "move image table --to {0x1000 + distance} --in-place"
    expect run_command("{command} --pages 0") == CommandResult {}
    expect run_command(command) == CommandResult {}
    expect read_file_bytes("image") == sample.moved_by(distance)
  })
}

test "--from moves an image down, up and back to its base" with scenarios {
  table = each("table", "bare")
  with_letters(() => {
    expect_move_gives("moved {table} --from 0xefe0 --to 0x1101", at_0x1101)
    expect_move_gives("moved {table} --from 0xefe0 --from 61408 --to 0x1000", at_0x1000)
    expect_move_gives("moved {table} --from 0xefe0 --to 0x1101 --pages 1 --extract", "gh......")

    write_file("low", at_0x1101)
    expect run_command("move low {table} --from 0x1101 --to 0xefe0 --in-place") == CommandResult {}
    expect read_file("low") == at_0xefe0
  })
}

test "each page is moved from whichever --from it stands at" with scenarios {
  with_letters(() => {
    expect_move_gives("mixed table --from 0xefe0 --from 0x1101 --to 0x1000", at_0x1000)
    expect_move_gives("half table --from 0x1000 --from 0xefe0 --to 0x1101", at_0x1101)

    // Page 1 stands at both of these, since the move to 0x1101 doesn't change its part.
    expect_move_gives("image table --from 0x1101 --from 0x1000 --to 0xefe0", at_0xefe0)
  })
}

test "a page that stands at no --from is refused, and no file is written" with scenarios {
  output = each("--in-place", "-o result")
  with_letters(() => {
    before = read_file("mixed")
    expect run_command("move mixed table --from 0xefe0 --to 0x1000 {output}") == elsewhere(0)
    expect read_file("mixed") == before

    // The base only counts if it's named.
    expect run_command("move half table --from 0xefe0 --to 0x1101 {output}") == elsewhere(1)
    expect run_command("move moved table --from 0x10000efe0 --from 0xefe0 --to 0 {output}")
      == refusal(2, "the address doesn't fit in a 4-byte pointer")
    expect read_file("result") is none
  })
}

test "without checksums, one --from is trusted as far as the low bytes allow" with scenarios {
  with_letters(() => {
    expect_move_gives("image bare --from 0x1001 --to 0x1002 --pages 3 --extract", "jjkl....")
    expect run_command("move moved bare --from 0x1101 --to 0 -o other") == elsewhere(0)
    expect run_command("move mixed bare --from 0xefe0 --from 0x1101 --to 0 -o other")
      == needs_checksums("moving from differing --from addresses")
    expect read_file("other") is none
  })
}

test "--finish moves the pages that are left, and keeps the others" with scenarios {
  with_letters(() => {
    for image in ["image", "half", "moved"] {
      expect_move_gives("{image} table --to 0xefe0 --finish", at_0xefe0)
    }

    expect_move_gives(
      "mixed table --from 0xefe0 --to 0x1101 --finish --pages 5,1 --extract",
      "gh......rsst...\n",
    )

    expect run_command("move stray table --to 0xefe0 --finish -o other") == elsewhere(5)
    expect run_command("move half table --from 0x1101 --to 0xefe0 --finish -o other")
      == elsewhere(4)
    expect run_command("move image bare --to 0x1000 --finish -o other")
      == needs_checksums("--finish")
    expect read_file("other") is none
  })
}
