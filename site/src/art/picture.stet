// A drawing as plain data, which both the page and the exported file are made from.
import ../geometry/curve { Curve }
import ./dye { Dye }

// How far a layer's edge is inked beyond its outline.
pub const edge_width = 0.6

// A patch of color, or a line if it has a width.
pub data Mark { path: Text, color: Dye, width: F64? = none, opacity: F64 = 1.0 }

// Marks are clipped to the outline, so no choice of markings can change a shape's footprint.
pub data Layer { outline: Text, edge: Text, fill: Dye, edge_color: Dye, marks: List<Mark> }

pub type Picture = List<Layer>

pub fn patches(curves: [Curve], color: Dye, opacity: F64 = 1.0) -> Mark {
  Mark { path: curves.map(curve => curve.path()).join(""), color, opacity }
}

pub fn lines(curves: [Curve], color: Dye, width: F64) -> Mark {
  Mark { ..patches(curves, color), width }
}
