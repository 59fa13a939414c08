// What a search may conclude about sorted strings from the few that it looks at.
part of searching

proof fn neighbors_fix_the_bound(bound: Int, strings: [[u8]], string: [u8]) {
  require are_sorted(strings), 0 <= bound <= strings.size
  require bound == 0 or strings[bound - 1].less(string)
  require bound == strings.size or not strings[bound].less(string)

  claim is_lower_bound(bound, strings, string)
}
