// The checksum that ends each run, and covers all of the ledger's records above it.
import crc

pub const checksum_width = 10

// The digits that an END or `--after` gives. Wrong ones may be larger than any CRC.
pub data Checksum { number: Int }

pub Checksum is Shown {
  fn text(self) -> Text { @number.zero_pad(checksum_width) }
}

pub Checksum is FromText {
  misfit = "has to be a checksum of ten digits"

  fn read(text: Str) -> Checksum? {
    if text.size != checksum_width { return none }
    Checksum { number: try text.parse_digits(10) }
  }
}

// Works out a checksum, as records are read or written.
pub type Digest { crc: u32 }

pub fn Digest.new() -> Digest { Digest { crc: 0 } }

pub fn Digest.add(edit self, text: Str) { @crc = crc.crc32(@crc, text) }

pub fn Digest.checksum(self) -> Checksum { Checksum { number: @crc } }
