// Requirements that any of several minimum bundles can meet.

pub module

import ./bundle

pub type Amount = bundle.Amount
pub type Bundle<K: Key + Copy + Owned> = bundle.Bundle<K>
pub type AmountError<K: Owned> = bundle.AmountError<K>
