// The command line. The comments on the types and fields become its help.
import cli
import ./geometry { PageSize, PointerSize }
import ./numbers { Address }
import ./pages { Pages }

// Describes where an image's pointers lie in a compact table, and uses that to move the image.
// move and check go by checksums, so a page passes for a wrong address about once in 2^32 tries.
pub type Command =
  | pack(image: cli.File, pointers: cli.FileOrDash, Pack)  // make a table from a list of offsets
  | move(image: cli.File, table: cli.File, Move)  // adjust the image's pointers for a new address
  | check(image: cli.File, table: cli.File, Check)  // print where the image's pages stand
  | list(table: cli.File)  // print the offsets in a table
  | show(table: cli.File, Show)  // print what a table is made of

pub data Pack {
  out: cli.File,  // where to write the table
  base: Address = Address { value: 0 },  // the address that the image was built for
  pointer_size: PointerSize = 8,  // 4 or 8
  page_size: PageSize = 4096,  // a power of two from 8 to 65536
  no_checksums: Bool,  // save 4 bytes a page, and trust that no page is moved twice
  keep_null: Bool,  // have moves leave null pointers as they are, and never make a new one
}

pub data Move {
  to: Address,  // the address that the image will be loaded at
  // where the pages stand now, if not at the base; one page in 2^32 passes for a wrong address
  from: List<Address>,
  finish: Bool,    // also accept pages that already stand at --to, and leave them as they are
  out: cli.File?,  // where to write the result
  // replace the image's file; other hard links keep the old one, setuid and setgid are lost
  in_place: Bool,
  pages: List<Pages>,  // move only these pages, such as 0,4-7
  extract: Bool,       // read and write only the pages that are moved
}
  where in_place != (out is not none), "give either --out or --in-place",
    not (in_place and extract), "--extract needs --out"

pub data Check {
  // an address to try before the base; one page in 2^32 passes for a wrong address
  at: List<Address>,
  pages: List<Pages>,  // check only these pages, such as 0,4-7
}

pub data Show {
  pages: List<Pages>,  // also print the programs of these pages
}

pub Command is cli.Cli
Pack is cli.Cli { out as "-o --out TABLE", base as "--base ADDRESS" }

Check is cli.Cli { at as "--at ADDRESS", pages as "--pages LIST" }
Show is cli.Cli { pages as "--pages LIST" }

Move is cli.Cli {
  to as "--to ADDRESS", from as "--from ADDRESS", out as "-o --out FILE", pages as "--pages LIST"
}
