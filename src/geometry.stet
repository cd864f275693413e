// Points and straight lines. Lengths are millimeters with three places, so every test here is exact
// arithmetic on whole micrometers.
import json { Json }

pub type Mm = Decimal(3)
pub type Coordinate = Mm where -100_000 <= it <= 100_000

pub data Point { x: Coordinate, y: Coordinate }
pub Point is Json
