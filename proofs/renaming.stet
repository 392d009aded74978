// The laws of renaming, and the facts about sums that they rest on.

part of proved

pub proof fn renaming_keeps_enough(
  need: Requirement<Text>,
  held: Bundle<Text>,
  names: Map<Text, Text>,
) {
  require need.is_met_by(held)

  claim if need.renamed(names) returns new_need {
    if held.renamed(names) returns new_held { new_need.is_met_by(new_held) }
  }

  met = need.bundles().first_where(bundle => held.contains(bundle)) else never
  more_moves_more(met, held, names)
}

pub proof fn an_unmentioned_key_keeps_its_amount(
  held: Bundle<Text>,
  names: Map<Text, Text>,
  key: Text,
) {
  require every from, to in names { from != key and to != key }

  claim if held.renamed(names) returns renamed { renamed.amount(key) == held.amount(key) }
}

pub proof fn an_empty_table_changes_nothing(
  held: Bundle<Text>,
  need: Requirement<Text>,
  names: Map<Text, Text>,
) {
  require names.is_empty()

  claim held.renamed(names) returns renamed and renamed == held
  claim need.renamed(names) returns renamed and renamed == need

  prove every bundle: Bundle<Text> {
    every key: Text { bundle.renamed_amount(names, key) == bundle.amount(key) }
  } by {
    a_lone_key_moves_whole(bundle, names, key)
  }
}

// Tables are equal if they have the same entries, in any order.
pub proof fn the_order_of_the_entries_is_ignored(
  held: Bundle<Text>,
  a: Map<Text, Text>,
  b: Map<Text, Text>,
  key: Text,
) {
  require a == b

  claim held.renamed_amount(a, key) == held.renamed_amount(b, key)
}

// If no other key gets the same name, that name has just this key's amount.
proof fn a_lone_key_moves_whole(held: Bundle<Text>, names: Map<Text, Text>, key: Text) {
  require every other: Text {
    other == key or new_name(names, other) != new_name(names, key)
  }

  claim held.renamed_amount(names, new_name(names, key)) == held.amount(key)
}

proof fn more_moves_more(less: Bundle<Text>, more: Bundle<Text>, names: Map<Text, Text>) {
  require more.contains(less)

  claim every key: Text {
    less.renamed_amount(names, key) <= more.renamed_amount(names, key)
  } by {
    more_entries_move_more(key, less.amounts.entry_list(), more.amounts.entry_list(), names)
  }
}

// The two may list their keys in different orders, so this takes one key at a time out of both.
proof fn more_entries_move_more(
  name: Text,
  less: [MapEntry<Text, Amount>],
  more: [MapEntry<Text, Amount>],
  names: Map<Text, Text>,
) {
  require less.all_distinct(entry => entry.key)
  require every entry in less {
    any other in more { other.key == entry.key and other.value >= entry.value }
  }

  claim moved_to(name, less, names) <= moved_to(name, more, names)

  if less.last() is some(last) {
    at = more.find_where(other => other.key == last.key and other.value >= last.value) else never
    more_entries_move_more(name, less[..less.size - 1], more.without(at), names)
  }
}
