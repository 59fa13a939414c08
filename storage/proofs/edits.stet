// How each edit of the list of entries changes the spans that the blocks have to account for.
part of blocks

pub proof fn entry_is_counted_last(store: Blocks, entries: [Entry], position: Int) {
  require 0 <= position < entries.size

  spec reordered = Held.by_entries(entries.without(position)).plus(entries[position].place())
  claim store.accounts_for(Held.by_entries(entries)) == store.accounts_for(reordered)

  only_counts_matter(store, Held.by_entries(entries), reordered)
}

pub proof fn insertion_is_served(store: Blocks, entries: [Entry], position: Int, added: Entry) {
  require 0 <= position <= entries.size

  spec longer = entries[..position] + [added] + entries[position..]
  claim if store.awaits(entries, added) { store.serves(longer) }

  entry_is_counted_last(store, longer, position)
}

proof fn replaced_entry_is_counted_last(
  store: Blocks,
  entries: [Entry],
  position: Int,
  added: Entry,
) {
  require 0 <= position < entries.size, store.awaits(entries, added)

  spec changed = entries.with_item_at(position, added)
  claim store.awaits(changed, entries[position])

  (before, after) = (Held.by_entries(entries), Held.by_entries(changed))
  only_counts_matter(store, before.plus(added.place()), after.plus(entries[position].place()))
}

pub proof fn reordering_is_served(store: Blocks, before: [Entry], after: [Entry]) {
  require is_permutation(after, before)

  claim if store.serves(before) { store.serves(after) }

  holdings.order_is_ignored(after, before)
}
