import random
import ./bundle { Amount }
import ./resource { Resource, Total, unlimited }

fn usage(amounts: [Total]) -> Usage {
  var used = Usage.nothing()
  for slot, amount in amounts { used.set(slot, amount) }
  used
}

fn draft(name: Text, used: Total, cost: Amount) -> Draft<Text> {
  Draft { picks: name, used: usage([used]), score: Score.of(1, cost) }
}

fn names_kept(drafts: List<Draft<Text>>, resource: Resource<Text>, later: Total) -> List<Text> {
  worth_keeping(drafts, [Contest { resource, others: later }]).map(kept => kept.picks).sorted()
}

test "a dearer draft is kept only while the holdings that it saves could make up for that" {
  disk: Resource<Text> = Resource { key: "disk", held: 10, price: 3, capacity: unlimited }
  drafts: List<Draft<Text>> = [
    draft("thrifty", 6, 5),
    draft("greedy", 10, 0),
    draft("worse", 10, 1),
  ]
  expect names_kept(drafts, disk, 2) == ["greedy", "thrifty"]
  expect names_kept(drafts, disk, 1) == ["greedy"]
}

test "a dearer draft is kept only while the later jobs could need the room that it leaves" {
  disk: Resource<Text> = Resource { key: "disk", held: 0, price: 0, capacity: 12 }
  drafts: List<Draft<Text>> = [draft("greedy", 10, 0), draft("thrifty", 6, 500)]
  expect names_kept(drafts, disk, 3) == ["greedy", "thrifty"]
  expect names_kept(drafts, disk, 2) == ["greedy"]
}

test "sweeping keeps just what comparing every pair would" (seed: u64) {
  var rng = random.new(seed)
  scarce = List.filled_by(rng.between(0, 3), key => {
    capacity = if rng.below(2) == 0 { unlimited } else { 20 }
    Resource<Int> { key, held: rng.below(20), price: rng.below(4), capacity }
  })

  contests = scarce.map(resource => Contest { resource, others: rng.below(25) })
  drafts = List.filled_by(rng.below(100), at => {
    used = scarce.map(_ => Total(rng.below(20)))
    score = Score.of(1, Amount(60 - Int(used.sum()) + rng.below(8)))
    Draft<Int> { picks: at, used: usage(used), score }
  })

  kept = worth_keeping(drafts, contests)
  for given in drafts { expect kept.any(one => one.is_as_good_as(given, contests)) }

  for given in kept {
    expect kept.count(one => one.is_as_good_as(given, contests)) == 1
  }
}
