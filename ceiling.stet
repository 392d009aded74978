// Upper limits on resources, which describe holdings that fall short.

part proofs/ceiling

import random
import ./bundle { Amount, Bundle }
import ./clues { Clues }
import ./stages { Stage, all_in, in_stages, keys_as_met }

// A key that isn't listed is unlimited, since no amount of it would help. That's the opposite of a
// bundle, so here a limit of zero is stored.
pub type Ceiling<K: Key + Copy + Owned> { pub readonly limits: Map<K, Amount> }
  // A limit of the largest Int would be a second way to say unlimited, and `==` would be wrong.
  claim every _, limit in @limits { limit < Int.max_value() }

Ceiling is Equal

Ceiling<K: Key + Copy + Owned + Shown> is Shown {
  fn text(self) -> Text {
    if @limits.is_empty() { return "anything" }
    "at most \{{@limits.map((key, limit) => "{key}: {limit}").join(", ")}}"
  }
}

// This many ceilings are never a reason to start again.
const too_few_to_matter = 32

// No list is longer than this, so a try with this much patience never gives up. That's why the
// restarts are sure to end.
const endless_patience = 1 << 56

// Returns none if the key is unlimited.
pub fn Ceiling.limit(self, key: K) -> Amount? { @limits.get(key) }

// Whether the holdings are within every limit.
pub fn Ceiling.allows(self, holdings: Bundle<K>) -> Bool {
  claim result == every key: K {
    if @limit(key) is some(limit) { holdings.amount(key) <= limit }
  }

  holdings.amounts.all((key, amount) => not (@limit(key) is some(limit) and amount > limit))
}

// Whether this ceiling is at least as high as the other for every key.
pub fn Ceiling.contains(self, other: Ceiling<K>) -> Bool {
  claim result == every key: K {
    if @limit(key) is some(limit) { other.limit(key) is some(lower) and lower <= limit }
  }

  @limits.all((key, limit) => other.is_at_most(key, limit))
}

// Returns the highest ceilings that allow none of these bundles.
//
// Keys have no order of their own, and a few orders make far more ceilings along the way than the
// rest do. So each round tries the order that they were met in, and then a shuffled one. A try
// gives up if the ceilings pile up, and each round is twice as patient as the last.
pub fn highest_below<K: Key + Copy + Owned>(bundles: [Bundle<K>]) -> List<Ceiling<K>> {
  claim are_highest_below(result, bundles)

  met = keys_as_met(bundles)
  as_met = in_stages(bundles, met)

  // The seed is fixed, so that a call always gives the same list.
  var patience: Size = 2, rng = random.new(0)
  loop {
    decreases endless_patience - patience

    if rule_out_all(as_met, patience) is some(ceilings) { return ceilings }
    var shuffled = copy met
    rng.shuffle(edit shuffled)
    if rule_out_all(in_stages(bundles, shuffled), patience) is some(ceilings) { return ceilings }
    patience = min(2 * patience, endless_patience)
  }
}

// Makes one try, and returns none if it gives up.
fn rule_out_all<K: Key + Copy + Owned>(stages: [Stage<K>], patience: Size) -> List<Ceiling<K>>? {
  claim if result is some(ceilings) { are_highest_below(ceilings, all_in(stages)) }
  claim result is not none or patience < endless_patience

  var ceilings: List<Ceiling<K>> = [Ceiling { limits: Map() }], clues = Clues.empty()
  var most_between_stages: Size = 0
  for done, stage in stages {
    invariant are_highest_below(ceilings, all_in(stages[..done]))

    most_between_stages = max(most_between_stages, ceilings.size)
    for at, bundle in stage {
      invariant are_highest_below(ceilings, all_in(stages[..done]) + stage[..at])

      if have_piled_up(ceilings.size, most_between_stages, patience) { return none }
      rule_out(edit ceilings, bundle, edit clues)
    }
  }

  ceilings
}

// Whether there are over `patience` times as many ceilings as the answer is known to need.
fn have_piled_up(count: Size, needed: Size, patience: Size) -> Bool {
  count / max(needed, too_few_to_matter) > patience
}

// Lowers the ceilings just enough that none allows the bundle.
fn rule_out<K: Key + Copy + Owned>(
  edit ceilings: List<Ceiling<K>>,
  bundle: Bundle<K>,
  edit clues: Clues,
) {
  claim if are_distinct_maximums(old ceilings) { is_ruled_out(ceilings, old ceilings, bundle) }

  too_high = positions_where(ceilings, ceiling => ceiling.allows(bundle))
  if too_high.is_empty() { return }

  // The way to stop allowing a bundle is to be one short of one of its keys.
  var lowered = List<Ceiling<K>>()
  for key, amount in bundle.amounts {
    invariant if are_distinct_maximums(ceilings) {
      has_ways_apart_from(_rest, lowered, ceilings, bundle)
    }

    more = lowered_at(ceilings, too_high, key, amount - 1, edit clues)
    proof one_more_key(lowered, more, ceilings, too_high, bundle, key)
    lowered.append(more)
  }

  spec before = ceilings
  ceilings.retain(ceiling => not ceiling.allows(bundle))
  proof every_key_is_done(before, ceilings, lowered, bundle)
  ceilings.append(lowered)
}

// Gives each ceiling that's too high this lower limit, unless another ceiling contains the result.
fn lowered_at<K: Key + Copy + Owned>(
  ceilings: [Ceiling<K>],
  too_high: [Size],
  key: K,
  limit: Amount,
  edit clues: Clues,
) -> List<Ceiling<K>> {
  require too_high.all(at => at < ceilings.size), limit < Int.max_value()

  spec can_lower = are_distinct_maximums(ceilings)
    and too_high.all_distinct(at => at)
    and every at in too_high { ceilings[at].height(key) > limit }
  claim if can_lower { are_lowered(result, ceilings, too_high, key, limit) }

  // No ceiling contains another, so only one that was lower at this key could come to do so.
  var top = 0
  for done, at in too_high {
    invariant every earlier in too_high[..done] { ceilings[earlier].height(key) <= top }

    top = max(top, ceilings[at].height(key))
  }

  rivals = positions_where(ceilings, ceiling => limit <= ceiling.height(key) < top)
  var lowered = List<Ceiling<K>>()
  for done, at in too_high {
    invariant if can_lower { are_lowered(lowered, ceilings, too_high[..done], key, limit) }

    low = ceilings[at].lowered(key, limit)
    if has_higher(ceilings, rivals, at, low, edit clues) { continue }
    proof only_a_rival_could_cover(ceilings, rivals, at, low, key, limit, top)
    lowered.push(low)
  }

  lowered
}

// Whether one of the rivals, apart from the one at `skipped`, contains a ceiling.
fn has_higher<K: Key + Copy + Owned>(
  ceilings: [Ceiling<K>],
  rivals: [Size],
  skipped: Size,
  low: Ceiling<K>,
  edit clues: Clues,
) -> Bool {
  require rivals.all(at => at < ceilings.size)
  claim result == any at in rivals { at != skipped and ceilings[at].contains(low) }

  for at in rivals {
    if at != skipped and ceilings[at].contains_using(edit clues, low) { return true }
  }

  false
}

inline fn positions_where<K: Key + Copy + Owned>(
  ceilings: [Ceiling<K>],
  passes: pure fn(Ceiling<K>) -> Bool,
) -> List<Size> {
  claim result.all(at => at < ceilings.size)
  claim result.all_distinct(at => at)
  claim every at, ceiling in ceilings { result.has(at) == passes(ceiling) }

  var positions = List<Size>()
  for at, ceiling in ceilings {
    invariant positions.all(done => done < at)

    if passes(ceiling) { positions.push(at) }
  }

  positions
}

inline fn Ceiling.is_at_most(self, key: K, limit: Amount) -> Bool {
  @limit(key) is some(own) and own <= limit
}

// The most of a key that this ceiling allows.
fn Ceiling.height(self, key: K) -> Amount { @limit(key) else Int.max_value() }

fn Ceiling.lowered(self, key: K, limit: Amount) -> Ceiling<K> {
  require limit < Int.max_value()
  claim is_lowered(result, self, key, limit)

  var limits = copy @limits
  limits[key] = limit
  Ceiling { limits }
}

// The same as `contains`, but quicker over many calls.
inline fn Ceiling.contains_using(self, edit clues: Clues, other: Ceiling<K>) -> Bool {
  claim result == @contains(other)

  clues.all(@limits, (key, limit) => other.is_at_most(key, limit))
}

pub spec fn any_allows<K: Key + Copy + Owned>(ceilings: [Ceiling<K>], holdings: Bundle<K>) -> Bool {
  any ceiling in ceilings { ceiling.allows(holdings) }
}

pub spec fn any_contains<K: Key + Copy + Owned>(ceilings: [Ceiling<K>], other: Ceiling<K>) -> Bool {
  any ceiling in ceilings { ceiling.contains(other) }
}

// Whether no listed ceiling contains another.
pub spec fn are_distinct_maximums<K: Key + Copy + Owned>(ceilings: [Ceiling<K>]) -> Bool {
  every i, ceiling in ceilings {
    every j, other in ceilings { i == j or not ceiling.contains(other) }
  }
}
