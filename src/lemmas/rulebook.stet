part of rulebook

spec fn Rulebook.turn(self, rule: Size) -> Int { @order.find_where(at => at == rule) else 0 }

proof fn Rulebook.path_leads_earlier(self, path: [Size], end: Int) {
  require 0 < end < path.size, every at in path { at < @rules.size }
  require every i in 1..path.size { @rules[path[i - 1]].names(@rules[path[i]].name) }
  claim @turn(path[end]) < @turn(path[0])

  if end > 1 { @path_leads_earlier(path, end - 1) }
}

proof fn lists_each_once(order: [Int]) {
  require every at in 0..order.size { order.has(at) }
  claim order.all_distinct(at => at)

  pigeonhole(range_list(0, order.size), at => at, order)
}
