// What the shop can cut and bend.
import ./drawing { Thickness }
import ./geometry { Length }

// The limits for one thickness of metal.
pub data Sheet { thickness: Thickness, min_hole_spacing: Length, min_flange_width: Length }

// What one drawing is held to. It has no sheet if the shop doesn't list its thickness.
pub data Limits { tolerance: Length, sheet: Sheet? }
