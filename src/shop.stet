// What the shop can cut and bend.
import json { Json }
import ./drawing { Thickness }
import ./geometry { Length }

// The limits for one thickness of metal.
pub data Sheet { thickness: Thickness, min_hole_spacing: Length, min_flange_width: Length }

// What one drawing is held to. It has no sheet if the shop doesn't list its thickness.
pub data Limits { tolerance: Length, sheet: Sheet?, trim: Bool = false }

pub type Sheets = List<Sheet> where has_one_for_each_thickness(it), "can't list a thickness twice"

// `trim` says whether spare lines may be trimmed.
pub data Shop { tolerance: Length, sheets: Sheets, trim: Bool = false }
pub Shop is Json

fn has_one_for_each_thickness(sheets: [Sheet]) -> Bool {
  every i in 0..sheets.size {
    every j in 0..i { sheets[i].thickness != sheets[j].thickness }
  }
}

pub fn Shop.limits_for(self, thickness: Thickness) -> Limits {
  claim result.tolerance == @tolerance and result.trim == @trim
  claim match result.sheet {
    some(sheet) => sheet.thickness == thickness and @sheets.has(sheet)
    none => not @sheets.any(sheet => sheet.thickness == thickness)
  }

  Limits {
    tolerance: @tolerance,
    sheet: @sheets.first_where(sheet => sheet.thickness == thickness),
    trim: @trim,
  }
}
