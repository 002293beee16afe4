// Finding where an image's pages stand.
import server/scenarios { CommandResult, run_command, write_file }
import ../geometry { Geometry }
import ../main { expect_report, long_sample, with_letters, with_sample }
import ../samples { Sample }
import ./refusals { needs_checksums, refusal }

test "check counts each page under the first address that it stands at" with scenarios {
  with_letters(() => {
    expect_report("stray table --at 0xefe0", 1, "0xefe0: 0,3-4\n0x1000: 1\nunknown: 5\n")
    expect_report("moved table --at 61408 --at 0x1101", 0, "0xefe0: 0-1,3-5\n")
    expect_report("moved table --at 0 --at 0xEFE0 --at 0xefe0", 1, "0xefe0: 0-1,3-5\n")
    expect_report("image table", 0, "0x1000: 0-1,3-5\n")
    expect_report("image table --at 0x1101", 1, "0x1101: 1\n0x1000: 0,3-5\n")
    expect_report("stray table --at 0xefe0 --pages 4,2 --pages 0", 0, "0xefe0: 0,4\n")
    expect_report("stray table --pages 2", 0, "")
  })
}

test "check joins a range that's longer than a chunk" with scenarios {
  with_sample(long_sample(), () => {
    expect run_command("move image table --to 0x8080808080808081 --pages 1-6,9 --in-place")
      == CommandResult {}
    expect_report(
      "image table --at 0x8080808080808081",
      1,
      "0x8080808080808081: 1-6,9\n0x1000: 0,7-8\n",
    )
  })
}

test "check refuses what it can't judge, and prints no report" with scenarios {
  with_letters(() => {
    expect run_command("check image bare") == needs_checksums("check")
    expect run_command("check image table --at 0 --at 0x100000000")
      == refusal(2, "the address doesn't fit in a 4-byte pointer")
    expect run_command("check image table --pages 6") == refusal(2, "the image has no page 6")
    expect run_command("check pointers table --pages 0")
      == refusal(1, "the image has 13 bytes, but the table is for one of 48")
    expect run_command("check nothing table") == refusal(3, "\"nothing\": no such file or folder")
  })
}

test "a table with no pointers still says whether it has checksums" with scenarios {
  sample = Sample(Geometry { image_size: each(0, 20), page_size: 16, pointer_size: 8 }, [])
  with_sample(sample, () => {
    expect_report("image table --at 1", 0, "")
    expect run_command("move image table --from 1 --from 2 --to 3 --finish --in-place")
      == CommandResult {}

    write_file("bare", sample.pack(has_checksums: false))
    expect run_command("check image bare") == needs_checksums("check")
  })
}
