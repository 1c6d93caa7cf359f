import ../rules/species { Species }

// Each part is from 0 to 255.
pub data Color { red: F64, green: F64, blue: F64 }

pub fn hex(code: Int) -> Color {
  Color { red: F64((code >> 16) & 0xff), green: F64((code >> 8) & 0xff), blue: F64(code & 0xff) }
}

pub const shadow = hex(0x071613)
pub const sunlight = hex(0xffe08a)
pub const paper = hex(0xf6f1df)
pub const old_leaves = hex(0x2b6a45)
pub const vine = hex(0xb56ad0)

// For the charts' scales and notes. style.css has it as --muted-foreground.
pub const faint = hex(0xa3bbaf)

// style.css has the same four, for the page's markup.
pub table foliage(species: Species) -> Color {
  :trumpet   => hex(0xa5d66f)
  :quamwood  => hex(0xe6c43e)
  :mahogany  => hex(0xde7d4d)
  :sapodilla => hex(0x35b896)
}

pub fn Color.mixed(self, other: Color, share: F64) -> Color {
  Color {
    red: @red + (other.red - @red) * share,
    green: @green + (other.green - @green) * share,
    blue: @blue + (other.blue - @blue) * share,
  }
}

pub fn Color.css(self, opacity: F64 = 1.0) -> Text {
  "#{digits(@red)}{digits(@green)}{digits(@blue)}{digits(opacity * 255.0)}"
}

fn digits(part: F64) -> Text { part.round().to_int_clamped(0, 255).hex(2) }
