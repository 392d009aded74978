// The facts about sums that the laws of renaming rest on.

part of proved

// If no other key gets the same name, that name has just this key's amount.
proof fn a_lone_key_moves_whole(held: Bundle<Text>, names: Map<Text, Text>, key: Text) {
  require every other: Text {
    other == key or new_name(names, other) != new_name(names, key)
  }

  claim held.renamed_amount(names, new_name(names, key)) == held.amount(key)
}

proof fn more_moves_more(less: Bundle<Text>, more: Bundle<Text>, names: Map<Text, Text>) {
  require more.contains(less)

  claim every key: Text {
    less.renamed_amount(names, key) <= more.renamed_amount(names, key)
  } by {
    more_entries_move_more(key, less.amounts.entry_list(), more.amounts.entry_list(), names)
  }
}

// The two may list their keys in different orders, so this takes one key at a time out of both.
proof fn more_entries_move_more(
  name: Text,
  less: [MapEntry<Text, Amount>],
  more: [MapEntry<Text, Amount>],
  names: Map<Text, Text>,
) {
  require less.all_distinct(entry => entry.key)
  require every entry in less {
    any other in more { other.key == entry.key and other.value >= entry.value }
  }

  claim moved_to(name, less, names) <= moved_to(name, more, names)

  if less.last() is some(last) {
    at = more.find_where(other => other.key == last.key and other.value >= last.value) else never
    more_entries_move_more(name, less[..less.size - 1], more.without(at), names)
  }
}
