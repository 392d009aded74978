// The term that the claims about Totals use.

part of totals

pub spec fn Totals.amount(self, key: K) -> Int { @too_large.get(key) else @fitting.amount(key) }
