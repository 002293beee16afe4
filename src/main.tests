// The tests in commands/ run the real main on a simulated machine, and these are their helpers.
import server/scenarios { CommandResult, read_file_bytes, run_command, write_file }
import ./samples { Sample }

// Runs a scene on a machine that has the program, and no other files.
pub fn with_reloc(scene: fn()) { scenarios.run(main, autostart: false, scene) }

// Runs a scene on a machine that has the sample's files: image, pointers and table.
pub fn with_sample(sample: Sample, scene: fn()) {
  with_reloc(() => {
    write_file("image", sample.image)
    write_file("pointers", offset_lines(sample))
    sizes = "--page-size {sample.geometry.page_size} --pointer-size {sample.geometry.pointer_size}"
    nulls = if sample.keeps_null { " --keep-null" } else { "" }
    expect run_command("pack image pointers -o table --base 0x1000 {sizes}{nulls}")
      == CommandResult {}
    scene()
  })
}

pub fn offset_lines(sample: Sample) -> Text { sample.offsets.map(offset => "{offset}\n").join("") }

// With 16-byte pages, the pointer at 13 crosses from page 0 to page 1.
pub fn small_sample() -> Sample {
  Sample(Geometry { image_size: 45, page_size: 16, pointer_size: 8 }, [0, 13, 24, 37])
}

// The image is read in several chunks, and a pointer crosses each boundary between its pages.
pub fn long_sample() -> Sample {
  geometry = Geometry { image_size: 2 * chunk_size + 70_000, page_size: 65536, pointer_size: 8 }
  Sample(geometry, List.filled_by(geometry.page_count() - 1, i => (i + 1) * 65536 - 1 - i % 7))
}

// Four-byte pointers in 8-byte pages. The one at 6 crosses into page 1, and page 2 has none.
pub const at_0x1000 = "abcd..efgh......(no ptr)ijkl....mnop....qrst...\n"
pub const at_0xefe0 = "ABdd..EFhh......(no ptr)IJll....MNpp....QRtt...\n"
pub const at_0x1101 = "bccd..fggh......(no ptr)jkkl....noop....rsst...\n"

// Adds some moved copies to the sample's files, and the table `bare`, which has no checksums.
pub fn with_letters(scene: fn()) {
  geometry = Geometry { image_size: 48, page_size: 8, pointer_size: 4 }
  sample = Sample { geometry, image: copy at_0x1000.bytes, offsets: [0, 6, 24, 32, 40] }
  with_sample(sample, () => {
    write_file("moved", at_0xefe0)
    write_file("half", "ABdd..EFgh......(no ptr)IJll....mnop....qrst...\n")
    write_file("mixed", "bccd..fghh......(no ptr)IJll....MNpp....rsst...\n")
    write_file("stray", "ABdd..EFgh......(no ptr)IJll....MNpp....rsst...\n")
    write_file("bare", sample.pack(0x1000, has_checksums: false))
    scene()
  })
}

pub fn expect_move_gives(arguments: Str, expected: [u8]) {
  expect run_command("move {arguments} -o result") == CommandResult {}
  expect read_file_bytes("result") == expected.list()
}

pub fn expect_report(arguments: Str, exit_code: Int, stdout: Str) {
  expect run_command("check {arguments}") == CommandResult { exit_code, stdout }
}
