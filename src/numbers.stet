// Numbers as people write offsets and addresses.
must not panic

// Reads a decimal number, or a hexadecimal one that begins with 0x.
pub fn parse(text: [u8]) -> u64? {
  match text {
    ['0', 'x' | 'X', ..] => text[2..].parse_digits_u64(16)
    else => text.parse_digits_u64(10)
  }
}

pub data Address { value: u64 }

pub Address is Shown {
  fn text(self) -> Text { "0x{@value.hex(1)}" }
}

pub Address is FromText {
  misfit = "must be an address, such as 4096 or 0x1000"
  fn read(text: Str) -> Address? { Address { value: try parse(text) } }
}

test parse {
  "4096"                => 4096
  "010"                 => 10
  "0xfF"                => 255
  "0xffffffffffffffff"  => u64.max_value()
  "0x10000000000000000" => none
  "0x"                  => none
  "-1"                  => none
  ""                    => none
}
