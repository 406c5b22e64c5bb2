// A needle's size is the width of its blade, in hundredths of a millimeter.
pub table NeedleKind | label: Str     | size: Int {
  fine               | "Fine 70"      | 70
  universal          | "Universal 80" | 80
  ballpoint          | "Ballpoint 80" | 80
  jeans              | "Jeans 100"    | 100
}

pub data Needle { kind: NeedleKind, is_blunt: Bool = false, is_backward: Bool = false }
