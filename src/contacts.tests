import ./shapes { boundary_of, diamond, points, rectangle }

// Lists the contacts of a 10 by 10 square and its holes, as "ring.edge: from..to".
fn contacts_in_square(holes: [List<Point>]) -> List<Text> {
  found = find_contacts(boundary_of(rectangle(0.0, 0.0, 10.0, 10.0), holes))
  found.map(each => "{each.ring}.{each.edge}: {rounded(each.from)}..{rounded(each.to)}").sorted()
}

fn rounded(fraction: F64) -> F64 { fraction.round_to(9) + 0.0 }

test "holes that keep clear of each other and the outline have no contacts" {
  expect contacts_in_square([diamond(3.0, 3.0, 2.0), diamond(5.5, 5.5, 2.0)]) == []
  expect contacts_in_square([rectangle(1e-9, 1.0, 5.0, 2.0)]) == []
}

test "a hole that crosses the outline has a contact on each ring at each crossing" {
  expect contacts_in_square([rectangle(9.0, 2.0, 13.0, 3.0)])
    == ["0.1: 0.2..0.2", "0.1: 0.3..0.3", "1.0: 0.25..0.25", "1.2: 0.75..0.75"]
}

test "a corner that touches an edge is a contact, even if rounding leaves a gap" {
  gap = each(0.0, 1e-14)
  expect contacts_in_square([diamond(4.0, 1.0 + gap, 1.0)])
    == ["0.0: 0.4..0.4", "0.0: 0.4..0.4", "1.0: 0..0", "1.3: 1..1"]
}

test "holes are in contact if their corners could meet by moving within the tolerance" {
  gap = 2.0 * boundary_of(rectangle(0.0, 0.0, 10.0, 10.0)).tolerance
  found =
    contacts_in_square([rectangle(1.0, 1.0, 3.0, 3.0), rectangle(3.0 + gap, 3.0 + gap, 5.0, 5.0)])
  expect Set.of(found) == Set.of(["1.1: 1..1", "1.2: 0..0", "2.0: 0..0", "2.3: 1..1"])
}

test "holes that share part of an edge are in contact only at the ends of that part" {
  found = contacts_in_square([rectangle(1.0, 1.0, 3.0, 5.0), rectangle(3.0, 2.0, 5.0, 4.0)])
  expect Set.of(found) == Set.of([
    "1.1: 0.25..0.25", "1.1: 0.75..0.75", "2.0: 0..0", "2.2: 1..1", "2.3: 0..0", "2.3: 1..1",
  ])
}

test "holes that share several edges are in contact only where they part" {
  first = points([(1, 1), (3, 1), (3, 3), (1, 3)])
  found = contacts_in_square([first, points([(1, 1), (3, 1), (3, 3), (2, 2)])])
  expect Set.of(found.filter(each => each.starts_with("1.")))
    == Set.of(["1.0: 0..0", "1.1: 1..1", "1.2: 0..0", "1.3: 1..1"])
  expect contacts_in_square([first, first.reversed()]) == []
}
