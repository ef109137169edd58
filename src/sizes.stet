// The measurements that the team leader chooses. All but `square_mm` are in squares of the grid.

pub const max_side = 1000

pub type SquareMm = Int where 1 <= it <= 100
pub type Side = Int where 1 <= it <= max_side
pub type Clearance = Int where 0 <= it <= 50
pub type Span = Int where 1 <= it <= 50

pub data Sizes {
  square_mm: SquareMm,
  width: Side,
  depth: Side,
  clearance: Clearance,
  wall: Span,
  finger: Span,
}

pub const usual = Sizes { square_mm: 5, width: 80, depth: 60, clearance: 1, wall: 2, finger: 4 }

pub table Setting | title: Str {
  width           | "Drawer width"
  depth           | "Drawer depth"
  clearance       | "Clearance"
  wall            | "Foam thickness"
  finger          | "Finger notch"
  square          | "One square"
}

pub fn Sizes.in_mm(self, setting: Setting) -> Int {
  squares: Int = match setting {
    :width => @width
    :depth => @depth
    :clearance => @clearance
    :wall => @wall
    :finger => @finger
    :square => 1
  }

  squares * @square_mm
}

// Returns none if that would take the setting out of its range.
pub fn Sizes.stepped(self, setting: Setting, step: Int) -> Sizes? {
  match setting {
    :width => Sizes { ..self, width: try Side.of(@width + step) }
    :depth => Sizes { ..self, depth: try Side.of(@depth + step) }
    :clearance => Sizes { ..self, clearance: try Clearance.of(@clearance + step) }
    :wall => Sizes { ..self, wall: try Span.of(@wall + step) }
    :finger => Sizes { ..self, finger: try Span.of(@finger + step) }
    :square => Sizes { ..self, square_mm: try SquareMm.of(@square_mm + step) }
  }
}
