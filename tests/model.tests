// Compares the package with the words of SPEC.md, by trying all the holdings in a small world. The
// model keeps its bundles as they were stated, and calls nothing of the package's.

import enough { Bundle, Ceiling, Requirement }

// A variant has no order, so this also shows that keys don't need one.
type Resource = cpu | ram | gpu

// This is more than the sum of any two stated amounts, so it's as good as unlimited.
const plenty = 7

type Few = Int where 0 <= it <= 3
type Stated = List<(Few, Few, Few)> where it.size <= 6

data Point { cpu: Int, ram: Int, gpu: Int }

fn points(stated: Stated) -> List<Point> {
  stated.map(((cpu, ram, gpu)) => Point { cpu, ram, gpu })
}

fn all_points_up_to(top: Point) -> List<Point> {
  var all = List<Point>()
  for cpu in 0..=top.cpu {
    for ram in 0..=top.ram {
      for gpu in 0..=top.gpu { all.push(Point { cpu, ram, gpu }) }
    }
  }

  all
}

fn world() -> List<Point> {
  all_points_up_to(Point { cpu: plenty, ram: plenty, gpu: plenty })
}

fn is_enough(stated: Stated, held: Point) -> Bool {
  stated.any(((cpu, ram, gpu)) => held.cpu >= cpu and held.ram >= ram and held.gpu >= gpu)
}

fn Point.plus(self, other: Point) -> Point {
  Point { cpu: @cpu + other.cpu, ram: @ram + other.ram, gpu: @gpu + other.gpu }
}

fn Point.minus(self, other: Point) -> Point {
  Point { cpu: @cpu - other.cpu, ram: @ram - other.ram, gpu: @gpu - other.gpu }
}

fn bundle_of(point: Point) -> Bundle<Resource> {
  Bundle<Resource>.of([(:cpu, point.cpu), (:ram, point.ram), (:gpu, point.gpu)])
}

fn requirement_of(stated: Stated) -> Requirement<Resource> {
  Requirement.any_of(points(stated).map(bundle_of))
}

fn one_less(point: Point) -> List<Point> {
  var less = List<Point>()
  if point.cpu > 0 { less.push(Point { ..point, cpu: point.cpu - 1 }) }
  if point.ram > 0 { less.push(Point { ..point, ram: point.ram - 1 }) }
  if point.gpu > 0 { less.push(Point { ..point, gpu: point.gpu - 1 }) }
  less
}

fn one_more(point: Point) -> List<Point> {
  var more = List<Point>()
  if point.cpu < plenty { more.push(Point { ..point, cpu: point.cpu + 1 }) }
  if point.ram < plenty { more.push(Point { ..point, ram: point.ram + 1 }) }
  if point.gpu < plenty { more.push(Point { ..point, gpu: point.gpu + 1 }) }
  more
}

fn top_of(ceiling: Ceiling<Resource>) -> Point {
  Point {
    cpu: ceiling.limit(:cpu) else plenty,
    ram: ceiling.limit(:ram) else plenty,
    gpu: ceiling.limit(:gpu) else plenty,
  }
}

// Whether the requirement is met by just the holdings that the model accepts, and lists just those
// that have nothing to spare, once each.
fn agrees(requirement: Requirement<Resource>, accepts: fn(Point) -> Bool) -> Bool {
  minimums = world().filter(point => accepts(point) and not one_less(point).any(accepts))
  world().all(point => requirement.is_met_by(bundle_of(point)) == accepts(point))
    and requirement.bundles().size == minimums.size
    and minimums.all(point => requirement.bundles().has(bundle_of(point)))
}

test "any_of" (a: Stated) { expect agrees(requirement_of(a), held => is_enough(a, held)) }

test "comparisons" (a: Stated, b: Stated) {
  first = requirement_of(a)
  second = requirement_of(b)
  expect first.implies(second) == world().all(held => not is_enough(a, held) or is_enough(b, held))
  expect (first == second) == world().all(held => is_enough(a, held) == is_enough(b, held))
  expect first == requirement_of(a.reversed())
}

test "either" (a: Stated, b: Stated) {
  combined = requirement_of(a).either(requirement_of(b))
  expect agrees(combined, held => is_enough(a, held) or is_enough(b, held))
}

test "both" (a: Stated, b: Stated) {
  combined = requirement_of(a).both(requirement_of(b))
  expect agrees(combined, held => is_enough(a, held) and is_enough(b, held))
}

test "then" (a: Stated, b: Stated) {
  combined = requirement_of(a).then(requirement_of(b))
  expect agrees(combined, held => {
    all_points_up_to(held).any(share => is_enough(a, share) and is_enough(b, held.minus(share)))
  })
}

test "remaining" (a: Stated, cpu: Few, ram: Few, gpu: Few) {
  held = Point { cpu, ram, gpu }
  missing = requirement_of(a).remaining(bundle_of(held))
  expect agrees(missing, addition => is_enough(a, held.plus(addition)))
}

test "largest_insufficient" (a: Stated) {
  ceilings = requirement_of(a).largest_insufficient()
  largest = world().filter(held => {
    not is_enough(a, held) and one_more(held).all(more => is_enough(a, more))
  })

  expect ceilings.size == largest.size and Set.of(ceilings.map(top_of)) == Set.of(largest)
  for held in world() {
    expect ceilings.any(ceiling => ceiling.allows(bundle_of(held))) == not is_enough(a, held)
  }
}

test "comparisons of ceilings" (a: Stated, b: Stated) {
  for first in requirement_of(a).largest_insufficient() {
    for second in requirement_of(b).largest_insufficient() {
      allowed = Set.of(all_points_up_to(top_of(first)))
      others = Set.of(all_points_up_to(top_of(second)))
      expect first.contains(second) == allowed.has_all(others)
      expect (first == second) == (allowed == others)
    }
  }
}
