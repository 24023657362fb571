part of staying

spec fn moved_count(sent: [Mark?], marks: [Mark]) -> Int {
  claim result >= 0
  decreases marks.size

  last = marks.size - 1
  if last < 0 or last >= sent.size { return 0 }
  moved_count(sent, marks[..last]) + Int(sent[last] != marks[last])
}

proof fn one_fewer_has_moved(sent: [Mark?], marks: [Mark], dancer: Int, mark: Mark) {
  require 0 <= dancer < marks.size <= sent.size, sent[dancer] == mark, marks[dancer] != mark
  claim moved_count(sent, marks.with_item_at(dancer, mark)) < moved_count(sent, marks)
  decreases marks.size

  last = marks.size - 1
  if dancer < last { one_fewer_has_moved(sent, marks[..last], dancer, mark) }
}

proof fn putting_a_mark_back(rules: Rules, meant: [Row], marks: [Mark], dancer: Int, mark: Mark) {
  require marks.size == meant.size,
    0 <= dancer < meant.size,
    could_stay(rules, meant, marks, dancer, mark)

  spec after = marks.with_item_at(dancer, mark)
  claim if keeps_precise_formation(rules, meant, marks) {
    keeps_precise_formation(rules, meant, after)
  }

  prove every other in 0..meant.size {
    other == dancer or keeps_precise_pair(rules, meant[other], marks[other], meant[dancer], mark)
  } by {
    precise.a_pair_is_the_same_either_way(rules, meant[other], marks[other], meant[dancer], mark)
  }
}
