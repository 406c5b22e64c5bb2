import ./needle { NeedleKind }
import ./setting { Length, Pattern }

// This is the chart that a machine's manual would print: the needle sizes, dial settings and stitch
// lengths that suit each fabric. The thickness is that of two layers, in tenths of a millimeter.
pub table Fabric | label: Str | thickness: Int | min_needle: Int | max_needle: Int | min_dial: Int
    | max_dial: Int | min_length: Length | max_length: Length {
  voile  | "Voile"  | 3  | 70  | 70  | 1 | 3 | 3 | 5
  jersey | "Jersey" | 12 | 70  | 80  | 2 | 4 | 4 | 6
  cotton | "Cotton" | 7  | 70  | 80  | 3 | 5 | 4 | 6
  tweed  | "Tweed"  | 26 | 80  | 100 | 3 | 7 | 5 | 7
  denim  | "Denim"  | 20 | 100 | 100 | 5 | 7 | 5 | 7
}

pub fn Fabric.is_knit(self) -> Bool { self == :jersey }

pub fn Fabric.best_dial(self) -> Int { (@min_dial + @max_dial) / 2 }

pub fn Fabric.best_length(self) -> Length { (@min_length + @max_length) / 2 }

pub fn Fabric.best_pattern(self) -> Pattern {
  if @is_knit() { :zigzag } else { :straight }
}

pub fn Fabric.best_needle(self) -> NeedleKind {
  match self {
    :voile => :fine
    :jersey => :ballpoint
    :cotton | :tweed => :universal
    :denim => :jeans
  }
}
