// A drawing as it's written in a request.
import ./drawing { Drawing, Name, Segments, Thickness }

pub data NewDrawing { name: Name, thickness: Thickness, segments: Segments }

pub fn NewDrawing.to_drawing(self) -> Drawing {
  Drawing { name: @name, thickness: @thickness, segments: @segments }
}
