// What one call leaves for later ones. No other file reads or writes the memo, except in claims.
//
// Each call that edits a vector starts with one of the `begin_…` methods here, which settles the
// memo and keeps just the kind that the call can carry on.
part of packedstrings

// What the last change left for later calls. It only holds until the next change.
type Memo =
  | nothing
  | cached(Cache)
  | substrings_from(Size)  // The entries from here on are substrings that the blocks don't know of.
  | lowering(Lowering)

// A sort may leave a tree. Repacking and sharing repeats keep it, since they change no string.
type Cache { tree: SearchTree? = none, lookahead: Lookahead = Lookahead() }

spec fn PackedStrings.repacked_in_a_row(self) -> Int {
  if @memo is :cached(cache) { cache.lookahead.blocks_repacked } else { 0 }
}

// The memo has been settled, and no string has changed.
spec fn PackedStrings.is_ready_since(self, before: PackedStrings) -> Bool {
  @memo is :nothing
    and @entries == before.entries
    and @blocks.has_bytes_of(before.blocks)
    and @became(before, before.strings())
}

// Most changes keep nothing.
inline fn PackedStrings.begin_change(edit self) {
  claim @is_ready_since(old self)

  if @memo is not :nothing { @drop_memo() }
}

fn PackedStrings.drop_memo(edit self) {
  claim @is_ready_since(old self), @dead_bytes() == (old self).dead_bytes()

  :substrings_from(start) = replace(edit @memo, :nothing) else return
  @blocks.count_from(@entries, start)
}

// One that releases entries one at a time also needs every block to be counted.
inline fn PackedStrings.begin_release(edit self) {
  claim @is_ready_since(old self)

  @begin_change()
  @blocks.count_shares(@entries)
}

// `lower_case` releases entries too. But it carries on its run, which keeps the blocks that it
// needs counted.
inline fn PackedStrings.begin_lowering(edit self) {
  claim @memo is :nothing | :lowering(_),
    @entries == old @entries,
    @blocks.has_bytes_of(old @blocks)
  claim @became(old self, (old self).strings())

  if @memo is not :lowering(_) { @begin_release() }
}

// Gives a string a lowered copy. A run has no memo until its first, so that the next change usually
// has none to drop.
inline fn PackedStrings.lower_in_run(edit self, position: Int, first: Int) {
  require 0 <= position < @size(), not @entries[position].is_inline()

  if @memo is :nothing { @memo = :lowering(Lowering(@blocks)) }
  if edit @memo is :lowering(run) {
    @blocks.lower_by_copy(edit @entries, position, first, edit run)
  }
}

// `push_substring` adds to the substrings that are waiting to be counted.
inline fn PackedStrings.begin_substring(edit self) {
  if @memo is not :substrings_from(_) { @memo = :substrings_from(@size()) }
}

// A change that leaves each string at its position takes the cache, and can `keep` what's still
// true.
inline fn PackedStrings.begin_with_cache(edit self) -> Cache {
  if @memo is :substrings_from(_) { @drop_memo() }
  :cached(cache) = replace(edit @memo, :nothing) else return Cache {}
  cache
}

inline fn PackedStrings.keep(edit self, take cache: Cache) { @memo = :cached(cache) }

inline fn PackedStrings.tree(self) -> read SearchTree? {
  :cached(cache) = @memo else return none
  if cache.tree is some(tree) { tree } else { none }
}
