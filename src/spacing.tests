import ./drawing { Segment }
import ./geometry { Mm }
import ./sketch { at, plate, polygon, rectangle, shape_of }

fn faults_with(holes: [Segment]) -> List<Fault> { spacing_faults(shape_of(plate + holes), 5) }

fn gaps_with(holes: [Segment]) -> List<Mm> {
  faults_with(holes).filter_map(fault => fault.measured)
}

test "a hole may be exactly the limit from the outline or another hole" {
  expect gaps_with(rectangle(5, 5, 10, 45) + rectangle(15, 5, 20, 45)).is_empty()
  expect gaps_with(rectangle(4.999, 5, 10, 45)) == [4.999]
  expect gaps_with(rectangle(5, 5, 10, 45) + rectangle(14.999, 5, 20, 45)) == [4.999]
}

test "a gap between corners is measured straight across" {
  expect gaps_with(rectangle(10, 10, 20, 20) + rectangle(23, 24, 30, 30)).is_empty()
  expect gaps_with(rectangle(10, 10, 20, 20) + rectangle(23, 23, 30, 30)) == [4.242]
}

test "the error is located at the narrowest place" {
  [fault] = faults_with(polygon([(50, 1), (60, 4), (50, 20)])) else panic("there should be one")
  expect fault.at == at(50, 1) and fault.measured == 1 and fault.limit == 5
  expect fault.segments == [4, 0]
}

test "an outline may come close to itself" {
  slotted = polygon([(0, 0), (20, 0), (20, 20), (11, 20), (11, 2), (10, 2), (10, 20), (0, 20)])
  expect spacing_faults(shape_of(slotted), 5).is_empty()
}
