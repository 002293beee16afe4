// How the program ends when it refuses something.
import server/scenarios { CommandResult }

pub fn refusal(exit_code: Int, message: Str) -> CommandResult {
  CommandResult { exit_code, stderr: "reloc: {message}\n" }
}

pub fn damaged() -> CommandResult { refusal(1, "the table is damaged") }

pub fn needs_checksums(what: Str) -> CommandResult {
  refusal(1, "{what} needs checksums, and the table was packed with --no-checksums")
}

pub fn too_high() -> CommandResult {
  refusal(2, "the image doesn't fit at --to, since its pointers couldn't reach its end")
}

pub fn moved_already(page: Int) -> CommandResult {
  refusal(
    1,
    "page {page} has been moved already, or isn't from the image that the table was made for",
  )
}

pub fn elsewhere(page: Int) -> CommandResult {
  refusal(
    1,
    "page {page} doesn't stand at an address that it may be moved from, so try reloc check",
  )
}

pub fn ambiguous(page: Int) -> CommandResult {
  refusal(1, "the checksum of page {page} fits two addresses that give different results")
}

pub fn would_be_null(page: Int) -> CommandResult {
  refusal(
    1,
    "a pointer on page {page} would become null, so use another address, or pack without --keep-null",
  )
}
