// Making a table, and reading it with `list` and `show`.
import server/scenarios { CommandResult, read_file_bytes, run_command, write_file }
import ../geometry { Geometry }
import ../main { offset_lines, small_sample, with_reloc, with_sample }
import ../samples { Sample }
import ./refusals { refusal }

test "a table lists the pointers that it was made from" (seed: u64) with scenarios {
  sample = samples.generated(seed)
  with_sample(sample, () => {
    expect run_command("list table") == CommandResult { stdout: offset_lines(sample) }
  })
}

test "the list can come from standard input, in any order" with scenarios {
  with_sample(small_sample(), () => {
    expect run_command("pack image - -o other", input: "0x18\n3\n24\n") == CommandResult {}
    expect run_command("list other").stdout == "3\n24\n"
  })
}

test "a list with comments, repeats and leading zeros is packed, listed, moved and shown"
    with scenarios {
  with_reloc(() => {
    write_file("image", "abcdefgh.....ijklmnop...qrstuvwx.....abcdefgh\n")
    list = "# offsets, in any order\n37\n0x18  # the third\n\n0013\n0\n24\n"
    expect run_command("pack image - --page-size 16 --base 0x1000 -o table", input: list)
      == CommandResult {}

    write_file("overlap", "13\n0\n20\n")
    expect run_command("pack image overlap -o table")
      == refusal(1, "the pointers at 13 and 20 overlap")

    expect run_command("list table") == CommandResult { stdout: "0\n13\n24\n37\n" }
    expect run_command("move image table --to 0xe01000 --pages 1 -o /dev/stdout")
      == CommandResult { stdout: "abcdefgh.....ijkmmnop...qrSuuvwx.....abcdefgh\n" }

    shown = """
      image     46 bytes at 0x1000, in 3 pages of 16
      pointers  4 of 8 bytes, with 1 across a page boundary
      table     61 bytes: 19 of entry points, 12 of checksums and 11 of programs
      page 1
        the end of a pointer, which has 3 of its bytes on the page before
        gap 3: one pointer

      """

    expect run_command("show table --pages 1") == CommandResult { stdout: shown }
  })
}

test "pack refuses what it can't describe, and leaves the files alone" with scenarios {
  with_sample(small_sample(), () => {
    before = read_file_bytes("table")
    expect run_command("pack image - -o table", input: "0\n4\n")
      == refusal(1, "the pointers at 0 and 4 overlap")
    expect run_command("pack image - -o table", input: "38\n")
      == refusal(1, "the pointer at 38 doesn't fit inside the image")
    expect run_command("pack image - -o table", input: "0\nx\n")
      == refusal(1, "line 2 isn't an offset, such as 4096 or 0x1000")
    expect run_command("pack image pointers -o table --pointer-size 4 --base 0x100000000")
      == refusal(2, "the address doesn't fit in a 4-byte pointer")
    expect run_command("pack nothing pointers -o table")
      == refusal(3, "\"nothing\": no such file or folder")
    expect run_command("pack image pointers -o table --page-size 100").exit_code == 2
    expect run_command("pack image pointers -o table --pointer-size 2").exit_code == 2
    expect read_file_bytes("table") == before

    for input in ["image", "pointers"] {
      expect run_command("pack image pointers -o {input}")
        == refusal(2, "--out would overwrite an input")
    }

    expect run_command("list image") == refusal(1, "it isn't a relocation table")
  })
}

test "show explains a table" with scenarios {
  run = List.filled_by(5, i => i * 8)
  stride = List.filled_by(8, i => 200 + i * 48)
  bitmap: List<Int> = [800, 808, 824, 848, 856, 1021]
  records = List.filled_by(20, i => [1029 + i * 40, 1045 + i * 40].list()).flatten()
  geometry = Geometry { image_size: 2048, page_size: 1024, pointer_size: 8 }
  with_sample(Sample(geometry, run + stride + bitmap + records), () => {
    expect run_command("show table --pages 0-1").stdout == """
      image     2048 bytes at 0x1000, in 2 pages of 1024
      pointers  59 of 8 bytes, with 1 across a page boundary
      table     72 bytes: 18 of entry points, 8 of checksums and 23 of programs
      pattern   steps 0-1: a record of 40 bytes, with the gaps [8, 16]
      page 0
        gap 0: a run of 5
        gap 160: a stride of 8, with gaps of 40
        gap 256: a bitmap of 5
        gap 157: one pointer
      page 1
        the end of a pointer, which has 3 of its bytes on the page before
        gap 0: a pattern of 40, from step 0

      """

    expect run_command("show table --pages 2") == refusal(2, "the image has no page 2")
  })
}
