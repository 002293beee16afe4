// What's left in the files when a run is refused, fails, or meets another run.
import io
import server/scenarios {
  check_all_or_nothing, check_concurrent, main_host, read_file_bytes, run_command, write_file,
}
import ../main { long_sample, small_sample, with_letters, with_sample }
import ./refusals { elsewhere, moved_already, refusal }

test "if the last page is refused, no file changes" with scenarios {
  sample = long_sample()
  with_sample(sample, () => {
    var patched = copy sample.image
    patched[patched.size - 1] ^= 1
    write_file("image", patched)
    write_file("moved", "earlier")
    for output in ["-o moved", "--in-place"] {
      expect run_command("move image table --to 0 {output}") == moved_already(9)
    }

    expect read_file_bytes("image") == patched
    expect read_file_bytes("moved") == copy "earlier".bytes
  })
}

test "a new file that isn't finished leaves nothing behind" with scenarios {
  with_sample(small_sample(), () => {
    before = io.list_names(".")
    expect run_command("move image table --from 0x1001 --to 0 -o moved") == elsewhere(0)
    expect run_command("move image table --to 0 -o moved/")
      == refusal(3, "\"moved/\": the path or the operation is invalid")

    main_host().edit_disk(disk => { disk.free_bytes = 0 })
    expect run_command("move image table --to 0 -o moved")
      == refusal(3, "\"moved\": the disk is full")
    expect io.list_names(".") == before
  })
}

test "whatever fails, a file is the old one or the new one" with scenarios {
  command = each(
    "pack image pointers -o table",
    "move image table --to 0x2000 -o moved",
    "move image table --to 0x2000 -o pointers",  // This file exists.
    "move image table --to 0x2000 --in-place",
  )

  with_sample(small_sample(), () => check_all_or_nothing(command))
}

test "two moves at once act as if one ran after the other" with scenarios {
  command = "move image table --to 0x80000fff --in-place --pages"
  other_page = each(0, 1)
  with_sample(small_sample(), () => check_concurrent("{command} 0", "{command} {other_page}"))
}

test "moves at once from other addresses act as if one ran after the other" with scenarios {
  other = each("--from 0x1101 --to 0xefe0 --finish", "--from 0xefe0 --to 0x1000 --pages 1,3")
  with_letters(
    () => check_concurrent(
      "move mixed table --in-place --from 0xefe0 --to 0x1101 --finish",
      "move mixed table --in-place {other}",
    )
  )
}

test "two moves at once to one new file act as if one ran after the other" with scenarios {
  command = "move image table -o moved --to"
  with_sample(small_sample(), () => check_concurrent("{command} 0x2000", "{command} 0x3000"))
}
