// Tables that were packed with `--keep-null`.
import server/scenarios { CommandResult, read_file_bytes, run_command, write_file }
import ../geometry { Geometry }
import ../main { expect_move_gives, expect_report, with_reloc, with_sample }
import ../samples { Sample }
import ./refusals { needs_checksums, refusal, would_be_null }

// Returns the bytes of a text in which _ stands for 0, ^ for 1 and ~ for 2.
fn with_low_codes(text: Str) -> List<u8> {
  text.bytes.map(byte => u8("_^~".bytes.find(byte) else Int(byte)))
}

// Four-byte pointers in 8-byte pages. Both of page 1's are null, and page 3 has none.
const nulls_at_0x1000 = with_low_codes("abcd_______________ef___(no ptr)____ghij...\n")
const nulls_at_0x1101 = with_low_codes("bccd____________^^_eg^__(no ptr)____hiij...\n")

fn with_nulls(scene: fn()) {
  geometry = Geometry { image_size: 44, page_size: 8, pointer_size: 4 }
  offsets: List<Int> = [0, 4, 8, 12, 16, 20, 32, 36]
  with_sample(Sample { geometry, image: nulls_at_0x1000, offsets, keeps_null: true }, () => {
    write_file("moved", nulls_at_0x1101)
    write_file("half", with_low_codes("bccd_______________ef___(no ptr)____hiij...\n"))
    scene()
  })
}

test "a --keep-null table leaves nulls as they are, in every kind of move" with scenarios {
  with_nulls(() => {
    expect_move_gives("image table --to 0x1101", nulls_at_0x1101)
    expect_move_gives(
      "moved table --from 0x1101 --to 0x1202",
      with_low_codes("cdcd____________~~_eh~__(no ptr)____ijij...\n"),
    )
    expect_move_gives(
      "half table --to 0x1101 --finish --pages 0-2 --extract",
      nulls_at_0x1101[..24],
    )
  })
}

test "a page of nulls is counted under the first address that check tries" with scenarios {
  with_nulls(() => {
    expect_report("half table --at 0x1101", 1, "0x1101: 0-1,4\n0x1000: 2\n")
    expect_report("image table --at 7 --at 8", 1, "0x7: 1\n0x1000: 0,2,4\n")
  })
}

test "nulls are listed, counted and checked like other pointers" with scenarios {
  with_nulls(() => {
    expect run_command("list table").stdout == "0\n4\n8\n12\n16\n20\n32\n36\n"
    expect run_command("show table").stdout.lines()[1..3].join("\n")
      == "pointers  8 of 4 bytes, with 0 across a page boundary\nnulls     left as they are"

    write_file("zeros", List.filled(16, u8(0)))
    expect run_command("pack zeros - --keep-null -o other", input: "0\n4\n")
      == refusal(1, "the pointers at 0 and 4 overlap")
    expect run_command("pack zeros - --keep-null -o other", input: "9\n")
      == refusal(1, "the pointer at 9 doesn't fit inside the image")
  })
}

test "--keep-null works without checksums, and looks at all 8 bytes" with scenarios {
  with_nulls(() => {
    write_file("wide", with_low_codes("____________abcdefgh____________\n"))
    pack = "pack wide - --keep-null --no-checksums --base 0x1000 -o bare"
    expect run_command(pack, input: "0\n8\n16\n24\n") == CommandResult {}
    expect_move_gives(
      "wide bare --to 0x100001001",
      with_low_codes("________^___bbcdffgh^___________\n"),
    )
  })
}

test "a move that would make a pointer null is refused, unless nulls aren't kept" with scenarios {
  // The image's only pointer is to its own first byte.
  (offset, checksums) = (each(8, 6), each("", " --no-checksums"))
  image = List.filled_by(16, at => u8(if at == offset + 1 { 0x10 } else { 0 }))
  geometry = Geometry { image_size: 16, page_size: 8, pointer_size: 4 }
  with_sample(Sample { geometry, image, offsets: [offset] }, () => {
    expect_move_gives("image table --to 0", List.filled(16, u8(0)))

    pack = "pack image pointers --base 0x1000 --page-size 8 --pointer-size 4 -o table"
    expect run_command("{pack} --keep-null{checksums}") == CommandResult {}
    expect run_command("move image table --to 0 --in-place") == would_be_null(1)
    expect read_file_bytes("image") == image
  })
}

test "without checksums, a crossing pointer still can't become null, and check is refused"
    with scenarios {
  with_reloc(() => {
    write_file("image", "abcdef\0\u{10}\0\0ghijk\n")
    write_file("list", "6\n")
    sizes = "--pointer-size 4 --page-size 8"
    expect run_command("pack image list --keep-null --no-checksums {sizes} --base 0x1000 -o table")
      == CommandResult {}
    expect run_command("move image table --to 0 --in-place") == would_be_null(1)
    expect run_command("check image table") == needs_checksums("check")
  })
}
