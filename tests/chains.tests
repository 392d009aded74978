// Feeds each operation's result to later ones, with amounts up to the largest Int, and compares
// every result with a model. The model's numbers are i128s, so its sums are exact where the
// package's can't be, and it calls nothing of the package's.

import enough { Bundle, Ceiling, Requirement }

type Resource = cpu | ram | gpu
type Need = Requirement<Resource>

const most: i128 = Int.max_value()
const unlimited: i128 = most + 1

// Two amounts near the half add up to a little under the largest Int, exactly it, or a little over.
type Few = Int where 0 <= it <= 3
type Drawn = zero | few(Few) | near_half(Few) | near_most(Few)
type Amounts = (Drawn, Drawn, Drawn)
type Stated = List<Amounts> where it.size <= 3

// The new name of each resource, in the order of `Resource.all`, if it has one.
type Names = (Resource?, Resource?, Resource?)

// An earlier result is counted back from the latest.
type Operand = stated(Stated) | earlier(Few)
type Step = either(Operand) | both(Operand) | then(Operand) | remaining(Amounts) | renamed(Names)
type Steps = List<Step> where it.size <= 6

// An amount of each resource, in the order of `Resource.all`.
type Point = [i128; 3]

// A requirement, and the minimum bundles that the model says it has.
data Tracked { need: Need, minimums: List<Point> }

fn amount_of(drawn: Drawn) -> i128 {
  match drawn {
    :zero => 0
    :few(count) => count
    :near_half(count) => most / 2 - 1 + count
    :near_most(count) => most - count
  }
}

fn point_of(amounts: Amounts) -> Point {
  [amount_of(amounts.0), amount_of(amounts.1), amount_of(amounts.2)]
}

fn bundle_of(point: Point) -> Bundle<Resource> {
  Bundle<Resource>.of(Resource.all.map(key => (key, Int(point[Int(key)]))))
}

fn top_of(ceiling: Ceiling<Resource>) -> Point {
  var top: Point = [unlimited; 3]
  for key in Resource.all {
    if ceiling.limit(key) is some(limit) { top[Int(key)] = limit }
  }

  top
}

fn is_at_least(held: Point, needed: Point) -> Bool {
  held[0] >= needed[0] and held[1] >= needed[1] and held[2] >= needed[2]
}

fn is_enough(minimums: [Point], held: Point) -> Bool {
  minimums.any(needed => is_at_least(held, needed))
}

fn least_of(points: [Point]) -> List<Point> {
  distinct = Set.of(points).keys()
  distinct.filter(point => distinct.all(other => other == point or not is_at_least(point, other)))
}

// Combines each point with each of the others, one resource at a time.
fn pairs_of(points: [Point], others: [Point], f: fn(i128, i128) -> i128) -> List<Point> {
  var all = List<Point>()
  for a in points {
    for b in others { all.push([f(a[0], b[0]), f(a[1], b[1]), f(a[2], b[2])]) }
  }

  least_of(all)
}

fn with_amount(point: Point, at: Size, amount: i128) -> Point {
  var changed = point
  changed[at] = amount
  changed
}

fn entries_of(names: Names) -> List<(Resource, Resource)> {
  listed: List<Resource?> = [names.0, names.1, names.2]
  Resource.all.filter_map(key => listed[Int(key)].map(name => (key, name)))
}

fn renamed_point(point: Point, names: Names) -> Point {
  var moved: Point = [0; 3]
  moved[Int(names.0 else :cpu)] += point[0]
  moved[Int(names.1 else :ram)] += point[1]
  moved[Int(names.2 else :gpu)] += point[2]
  moved
}

fn too_large_in(points: [Point]) -> List<Resource> {
  Resource.all.filter(key => points.any(point => point[Int(key)] > most))
}

// Every point whose amounts are each one short of some bundle's, or unlimited. Only these can be
// the largest that fall short.
fn corners(minimums: [Point]) -> List<Point> {
  var all: List<Point> = [[unlimited; 3]]
  for at in 0..3 {
    limits = Set.of(minimums.map(needed => needed[at] - 1)).keys().filter(limit => limit >= 0)
    all += all.flat_map(corner => limits.map(limit => with_amount(corner, at, limit)))
  }

  all
}

fn is_largest_insufficient(minimums: [Point], held: Point) -> Bool {
  not is_enough(minimums, held) and [0, 1, 2].all(at => {
    held[at] == unlimited or is_enough(minimums, with_amount(held, at, held[at] + 1))
  })
}

fn tracked(stated: Stated) -> Tracked {
  points = stated.map(point_of)
  Tracked { need: Need.any_of(points.map(bundle_of)), minimums: least_of(points) }
}

fn look_up(operand: Operand, results: [Tracked]) -> Tracked {
  match operand {
    :stated(stated) => tracked(stated)
    :earlier(back) => results[results.size - 1 - back % results.size]
  }
}

// Takes a step from the latest result. Returns none if it was refused, as it had to be.
fn after(step: Step, results: [Tracked]) -> Tracked? {
  latest = results[results.size - 1]
  match step {
    :either(operand) => {
      other = look_up(operand, results)
      minimums = least_of(latest.minimums + other.minimums)
      Tracked { need: latest.need.either(other.need), minimums }
    }
    :both(operand) => {
      other = look_up(operand, results)
      minimums = pairs_of(latest.minimums, other.minimums, (a, b) => max(a, b))
      Tracked { need: latest.need.both(other.need), minimums }
    }
    :then(operand) => {
      other = look_up(operand, results)
      minimums = pairs_of(latest.minimums, other.minimums, (a, b) => a + b)
      too_large = too_large_in(minimums)
      if not too_large.is_empty() {
        expect latest.need.then(other.need) fails :too_large(key) and too_large.has(key)
        return none
      }

      Tracked { need: latest.need.then(other.need), minimums }
    }
    :remaining(amounts) => {
      held = point_of(amounts)
      minimums = pairs_of(latest.minimums, [held], (a, b) => max(a - b, 0))
      Tracked { need: latest.need.remaining(bundle_of(held)), minimums }
    }
    :renamed(names) => {
      entries = Map.of_pairs(entries_of(names))
      minimums = least_of(latest.minimums.map(point => renamed_point(point, names)))
      too_large = too_large_in(minimums)
      if not too_large.is_empty() {
        expect latest.need.renamed(entries) fails :too_large(key) and too_large.has(key)
        return none
      }

      Tracked { need: latest.need.renamed(entries), minimums }
    }
  }
}

fn expect_agreement(result: Tracked) {
  Tracked { need, minimums } = result
  expect need.bundles().size == minimums.size
  expect minimums.all(point => need.bundles().has(bundle_of(point)))
  expect need.is_impossible() == minimums.is_empty()
  expect need.is_free() == is_enough(minimums, [0; 3])

  ceilings = need.largest_insufficient()
  largest = corners(minimums).filter(corner => is_largest_insufficient(minimums, corner))
  expect ceilings.size == largest.size and Set.of(ceilings.map(top_of)) == Set.of(largest)

  // These are the holdings on each side of the line between enough and too little.
  for point in minimums + largest {
    held: Point = [min(point[0], most), min(point[1], most), min(point[2], most)]
    expect need.is_met_by(bundle_of(held)) == is_enough(minimums, held)
    expect ceilings.any(ceiling => ceiling.allows(bundle_of(held))) != is_enough(minimums, held)
  }
}

fn expect_comparisons(a: Tracked, b: Tracked) {
  expect a.need.implies(b.need) == a.minimums.all(point => is_enough(b.minimums, point))
  expect (a.need == b.need) == (Set.of(a.minimums) == Set.of(b.minimums))
}

fn run(start: Stated, steps: [Step]) {
  var results: List<Tracked> = [tracked(start)]
  expect_agreement(results[0])
  for step in steps {
    result = after(step, results) else continue
    expect_agreement(result)
    for earlier in results {
      expect_comparisons(result, earlier)
      expect_comparisons(earlier, result)
    }

    results.push(result)
  }
}

test "a chain of operations agrees with the model" (start: Stated, steps: Steps) {
  run(start, steps)
}

// A long chain often becomes free or impossible early, so this gives `then` more tries.
test "then agrees with the model" (a: Stated, b: Stated) { run(a, [:then(:stated(b))]) }

test "a renamed requirement agrees with the model" (a: Stated, names: Names) {
  run(a, [:renamed(names)])
}

test "a bundle is renamed or refused as the model says" (amounts: Amounts, names: Names) {
  bundle = bundle_of(point_of(amounts))
  entries =
    Map.of_pairs(if each(false, true) { entries_of(names).reversed() } else { entries_of(names) })
  moved = renamed_point(point_of(amounts), names)
  too_large = too_large_in([moved])
  if too_large.is_empty() {
    expect bundle.renamed(entries) == bundle_of(moved)
  } else {
    expect bundle.renamed(entries) fails :too_large(key) and too_large.has(key)
  }
}

// At most two pairs are made negative, since the first of them ends the call.
test "a bundle is made or refused as the model says" (
  pairs: List<(Resource, Drawn)>,
  negated: (u8, u8),
) {
  stated = List.filled_by(pairs.size, at => {
    (key, drawn) = pairs[at]
    amount = Int(amount_of(drawn))
    (key, if at == negated.0 or at == negated.1 { -1 - amount } else { amount })
  })

  var totals: Point = [0; 3]
  for (key, amount) in stated {
    totals[Int(key)] += amount
    if amount < 0 {
      expect Bundle.of(stated) fails :negative(key)
      return
    }

    if totals[Int(key)] > most {
      expect Bundle.of(stated) fails :too_large(key)
      return
    }
  }

  bundle = Bundle.of(stated)
  for key in Resource.all { expect bundle.amount(key) == totals[Int(key)] }
  expect bundle.is_empty() == (totals == [0; 3])
}
