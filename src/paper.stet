// Sizes of paper, and of what goes on it, in millimeters.

// Every edge of a page has this much left blank.
pub const margin = 10.0

pub type Length = Int where 0 <= it <= 1_000_000

pub data Extent { width: Length, height: Length }

pub fn Extent.turned(self) -> Extent { Extent { width: @height, height: @width } }

pub fn Extent.holds(self, other: Extent) -> Bool {
  other.width <= @width and other.height <= @height
}

pub table Paper | title: Str | width: F64 | height: F64 | area_height: Length {
  a4            | "A4"       | 210.0      | 297.0       | 250
  letter        | "Letter"   | 215.9      | 279.4       | 230
}

// The part of a page that's for patterns.
pub fn Paper.area(self) -> Extent { Extent { width: 190, height: @area_height } }
