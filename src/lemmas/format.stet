part of format

proof fn removing_members(waiting: [Dancer], members: [Dancer]) {
  require waiting.all_distinct(dancer => dancer), members.all_distinct(dancer => dancer)
  require every member in members { waiting.has(member) }
  claim waiting.count(dancer => not members.has(dancer)) == waiting.size - members.size

  if members.last() is some(last) { removing_members(waiting, members[..members.size - 1]) }
}
