// No equal string comes before the table's answer, so an answer that's equal is the first.
part of matching

pub spec fn Pair.is_sound(self) -> Bool {
  @ours.blocks.holds_all(@ours.entries)
    and @theirs.blocks.holds_all(@theirs.entries)
    and (if @is_one { identical(@ours, @theirs) })
}

pub spec fn Pair.are_first_matches(self, firsts: [Int]) -> Bool {
  firsts.size == @ours.entries.size
    and every position in 0..@ours.entries.size { @is_first_match(position, firsts[position]) }
}

pub spec fn Pair.is_first_match(self, position: Int, first: Int) -> Bool {
  @ours.has(position) and @is_answer(position, first) and @is_no_later_than_any(position, first)
}

// It's an equal string, or else stands for none.
spec fn Pair.is_answer(self, position: Int, first: Int) -> Bool {
  first == @theirs.entries.size or @have_one_string(position, first)
}

spec fn Pair.is_no_later_than_any(self, position: Int, first: Int) -> Bool {
  every other in 0..@theirs.entries.size {
    if other < first { not @have_one_string(position, other) }
  }
}

pub spec fn Pair.have_one_string(self, ours: Int, theirs: Int) -> Bool {
  @ours.has(ours) and @theirs.has(theirs) and @ours.string_of(ours) == @theirs.string_of(theirs)
}

spec fn Pair.checked(self, position: Int, proposed: Int) -> Int {
  if @is_answer(position, proposed) { proposed } else { in_doubt }
}

spec fn Pair.verdict(self, table: KeyTable, reach: Reach, position: Int) -> Int {
  if not @ours.has(position) { return in_doubt }
  @checked(position, table.bound_for(key_for(@ours.string_of(position), reach)))
}

proof fn verdicts_are_true(pair: Pair, table: KeyTable, keys: [u64], reach: Reach, firsts: [Int]) {
  require pair.is_sound(), table.is_of(keys), keys.size == pair.theirs.entries.size
  require are_keys(keys, pair.theirs, 0, reach), firsts.size == pair.ours.entries.size
  require every position, first in firsts { first == pair.verdict(table, reach, position) }

  claim every position, first in firsts {
    first == in_doubt or pair.is_first_match(position, first)
  }

  claim if pair.is_one {
    every position, first in firsts {
      every other in 0..firsts.size {
        if pair.have_one_string(position, other) { firsts[other] == first }
      }
    }
  }
}

spec fn Pair.has_rivals_of(self, doubts: [Int], rivals: [Int]) -> Bool {
  (every rival in rivals { @theirs.has(rival) }) and every doubt in doubts {
    @ours.has(doubt) and every other in 0..@theirs.entries.size {
      if @have_one_string(doubt, other) { rivals.has(other) }
    }
  }
}

spec fn Pair.indexes_looks(self, by_look: Map<Look, Int>, rivals: [Int]) -> Bool {
  every rival in rivals {
    @theirs.has(rival)
      and by_look.get(look_of(@theirs.string_of(rival))) is some(first)
      and first <= rival
  }
}

spec fn Pair.indexes_strings(self, by_string: Map<[u8], Int>, rivals: [Int]) -> Bool {
  (every rival in rivals {
    @theirs.has(rival) and by_string.get(@theirs.string_of(rival)) is some(first) and first <= rival
  })
    and every string, first in by_string {
      @theirs.has(first) and @theirs.string_of(first) == string
    }
}

proof fn thinning_ours_keeps_matches(pair: Pair, thinned: Distinct, firsts: [Int]) {
  spec ours = Column { blocks: pair.ours.blocks, entries: thinned.entries }

  require thinned.is_of(pair.ours.entries)
  require Pair { ours, theirs: pair.theirs, is_one: false }.are_first_matches(firsts)

  claim every position, number in thinned.numbers { pair.is_first_match(position, firsts[number]) }
}

// A row that's left out has the entry of an earlier one, so it isn't the first with its string.
proof fn thinning_theirs_keeps_matches(pair: Pair, thinned: Distinct, found: [Int]) {
  spec theirs = Column { blocks: pair.theirs.blocks, entries: thinned.entries }

  require thinned.is_of(pair.theirs.entries)
  require Pair { ours: pair.ours, theirs, is_one: false }.are_first_matches(found)

  claim every position, number in found {
    pair.is_first_match(position, thinned.positions.get(number) else thinned.numbers.size)
  }
}
