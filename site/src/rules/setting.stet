// The stitch that a machine is set to sew.

pub table Pattern | label: Str {
  straight        | "Straight"
  zigzag          | "Zigzag"
}

// A stitch's length is counted in half millimeters.
pub const shortest = 2
pub const longest = 8

pub type Length = Int where shortest <= it <= longest

pub const lengths: List<Length> = List.filled_by(longest - shortest + 1, i => shortest + i)

pub fn millimeters(length: Length) -> F64 { F64(length) / 2.0 }

expect [2, 5, 8].map(length => "{millimeters(length)}") == ["1", "2.5", "4"]
