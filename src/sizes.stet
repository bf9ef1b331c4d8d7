// Numbers of bytes, as people write them.
import settings
import ./spans { address_limit }

pub const page_size = 4096

pub type ByteCount = Int where 1 <= it <= address_limit

// A size on the command line, such as 4096, 300M or 1.5GiB. Every unit is a power of 1,024.
pub data SizeArgument { bytes: ByteCount }

pub SizeArgument is Shown, FromText {
  misfit = "must be a size from 1 byte to 128P, such as 300M or 1.5G"

  fn text(self) -> Text { "{@bytes}" }

  fn read(text: Str) -> SizeArgument? {
    SizeArgument { bytes: try ByteCount.of(try settings.SizeBase.binary.parse_size(text)) }
  }
}

const units: List<Text> = ["KiB", "MiB", "GiB", "TiB", "PiB"]

// Returns a size such as "4 KiB" or "1.25 GiB". It rounds down, so a gap never looks too large.
pub fn describe(bytes: Int) -> Text {
  require bytes >= 0

  var unit = 1, name = "B"
  for larger in units {
    if bytes / unit < 1024 { break }
    unit *= 1024
    name = larger
  }

  hundredths = bytes % unit * 100 / unit
  if hundredths == 0 { return "{bytes / unit} {name}" }
  "{bytes / unit}.{hundredths.zero_pad(2)} {name}"
}

expect describe(0) == "0 B" and describe(1023) == "1023 B" and describe(4096) == "4 KiB"
expect describe(3 << 29) == "1.50 GiB" and describe((1 << 30) - 1) == "1023.99 MiB"
expect describe(1 << 57) == "128 PiB"
