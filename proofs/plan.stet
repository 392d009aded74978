// The lemma behind the second search, for a plan that fits.

part of plan

proof fn capping_rules_out_large_amounts<K: Key + Copy + Owned>(
  holdings: Bundle<K>,
  offers: [Offer<K>],
  all_capped: [Offer<K>],
) {
  require all_capped.size == offers.size
  require every at, offer in offers { identical(all_capped[at], capped(offer)) }
  claim every rival: List<Bundle<K>> {
    cost_of(rival, holdings, all_capped) == cost_of(rival, holdings, offers)
      and can_buy(rival, holdings, all_capped)
        == (can_buy(rival, holdings, offers) and not buys_too_much(rival, holdings))
  }
}
