import ./needle { NeedleKind }

// This is the chart that a machine's manual would print: the needle sizes and the dial settings
// that suit each fabric. The thickness is that of two layers, in tenths of a millimeter.
pub table Fabric | label: Str | thickness: Int | min_needle: Int | max_needle: Int | min_dial: Int
    | max_dial: Int {
  voile  | "Voile"  | 3  | 70  | 70  | 1 | 3
  jersey | "Jersey" | 12 | 70  | 80  | 2 | 4
  cotton | "Cotton" | 7  | 70  | 80  | 3 | 5
  tweed  | "Tweed"  | 26 | 80  | 100 | 3 | 7
  denim  | "Denim"  | 20 | 100 | 100 | 5 | 7
}

pub fn Fabric.is_knit(self) -> Bool { self == :jersey }

pub fn Fabric.best_dial(self) -> Int { (@min_dial + @max_dial) / 2 }

pub fn Fabric.best_needle(self) -> NeedleKind {
  match self {
    :voile => :fine
    :jersey => :ballpoint
    :cotton | :tweed => :universal
    :denim => :jeans
  }
}
