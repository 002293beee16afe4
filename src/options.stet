// The command line. The comments on the types and fields become its help.
import cli
import ./geometry { PageSize, PointerSize }
import ./numbers { Address }

// Describes where an image's pointers lie in a compact table, and uses that to move the image.
pub type Command =
  | pack(image: cli.File, pointers: cli.FileOrDash, Pack)  // make a table from a list of offsets
  | list(table: cli.File)                                  // print the offsets in a table

pub data Pack {
  out: cli.File,                         // where to write the table
  base: Address = Address { value: 0 },  // the address that the image was built for
  pointer_size: PointerSize = 8,         // 4 or 8
  page_size: PageSize = 4096,            // a power of two from 8 to 65536
}

pub Command is cli.Cli
Pack is cli.Cli { out as "-o --out TABLE", base as "--base ADDRESS" }
