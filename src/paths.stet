// Shortest paths in a graph whose nodes are numbered from 0. `links[n]` lists where node n leads.

pub spec fn is_path(links: [List<Int>], path: [Int], start: Int, goal: Int) -> Bool {
  path.size > 0
    and path[0] == start
    and path[path.size - 1] == goal
    and every i in 0..path.size { 0 <= path[i] < links.size }
    and every i in 1..path.size { links[path[i - 1]].has(path[i]) }
}

// How a search first came to a node.
data Arrival { distance: Int, from: Int }

spec fn is_within(arrivals: [Arrival?], node: Int, distance: Int) -> Bool {
  0 <= node < arrivals.size and arrivals[node] is some(arrival) and arrival.distance <= distance
}

// Everything that the node leads to is reached, and is at most one link further away.
spec fn is_expanded(links: [List<Int>], arrivals: [Arrival?], node: Int) -> Bool {
  if 0 <= node < links.size and node < arrivals.size and arrivals[node] is some(arrival) {
    every target in links[node] { is_within(arrivals, target, arrival.distance + 1) }
  } else {
    true
  }
}

// The node is a start, or was reached by a link from a node that's one link nearer.
spec fn leads_back(links: [List<Int>], arrivals: [Arrival?], starts: [Int], node: Int) -> Bool {
  if 0 <= node < arrivals.size and arrivals[node] is some(arrival) {
    (starts.has(node) and arrival.distance == 0)
      or (arrival.distance > 0
        and 0 <= arrival.from < links.size
        and arrival.from < arrivals.size
        and links[arrival.from].has(node)
        and arrivals[arrival.from] is some(before)
        and before.distance == arrival.distance - 1)
  } else {
    true
  }
}

fn search(links: [List<Int>], starts: [Int]) -> List<Arrival?> {
  require starts.all(start => 0 <= start < links.size)
  claim result.size == links.size and every start in starts { is_within(result, start, 0) }
  claim every node in 0..links.size { is_expanded(links, result, node) }
  claim every node in 0..links.size { leads_back(links, result, starts, node) }

  var arrivals = List<Arrival?>.filled(links.size, none)
  for start in starts { arrivals[start] = Arrival { distance: 0, from: start } }

  var frontier: List<Int> = copy starts, distance = 0
  while not frontier.is_empty() {
    // Only the frontier is left to expand, so the whole search is done once that's empty.
    invariant every node in 0..links.size {
      if arrivals[node] is some(arrival) {
        arrival.distance <= distance and (frontier.has(node) or is_expanded(links, arrivals, node))
      }
    }

    var next = List<Int>()
    for done, from in frontier {
      invariant every node in frontier { is_at(arrivals, node, distance) }
      invariant every node in 0..links.size {
        if arrivals[node] is some(arrival) {
          arrival.distance <= distance + 1
            and (frontier[done..].has(node) or next.has(node) or is_expanded(links, arrivals, node))
        }
      }

      expand(links, from, distance, edit arrivals, edit next)
    }

    frontier = next
    distance += 1
  }

  arrivals
}

spec fn is_at(arrivals: [Arrival?], node: Int, distance: Int) -> Bool {
  0 <= node < arrivals.size and arrivals[node] is some(arrival) and arrival.distance == distance
}

// Reaches each node that `from` leads to and that's still unreached, and adds it to `next`.
fn expand(
  links: [List<Int>],
  from: Int,
  distance: Int,
  edit arrivals: List<Arrival?>,
  edit next: List<Int>,
) {
  require 0 <= from < links.size, arrivals.size == links.size
  claim arrivals.size == links.size
  claim every target in links[from] { 0 <= target < links.size and arrivals[target] is not none }
  claim every node in 0..links.size {
    arrivals[node] == (old arrivals)[node]
      or ((old arrivals)[node] is none
        and links[from].has(node)
        and next.has(node)
        and arrivals[node] is some(arrival)
        and arrival.distance == distance + 1
        and arrival.from == from)
  }

  claim every node in old next { next.has(node) }
  claim every node in next { (old next).has(node) or is_at(arrivals, node, distance + 1) }

  for target in links[from] {
    if arrivals[target] is none {
      arrivals[target] = Arrival { distance: distance + 1, from }
      next.push(target)
    }
  }
}

// No path gets to a node sooner than the search did.
proof fn no_shortcut(links: [List<Int>], arrivals: [Arrival?], path: [Int], start: Int, goal: Int) {
  require arrivals.size == links.size, is_within(arrivals, start, 0)
  require every node in 0..links.size { is_expanded(links, arrivals, node) }
  require is_path(links, path, start, goal)
  claim is_within(arrivals, goal, path.size - 1)

  if path.size > 1 {
    no_shortcut(links, arrivals, path[..path.size - 1], start, path[path.size - 2])
  }
}

spec fn is_path_from(links: [List<Int>], path: [Int], starts: [Int], goal: Int) -> Bool {
  path.size > 0 and starts.has(path[0]) and is_path(links, path, path[0], goal)
}

// Returns the nodes of a path with the fewest links from any of the starts, including both ends, or
// none if there's no path.
fn shortest(links: [List<Int>], starts: [Int], goal: Int) -> List<Int>? {
  require starts.all(start => 0 <= start < links.size), 0 <= goal < links.size
  claim if result is some(found) { is_path_from(links, found, starts, goal) }
  claim every other: List<Int> {
    if is_path_from(links, other, starts, goal) {
      result is some(found) and found.size <= other.size
    }
  }

  if starts.is_empty() { return none }

  arrivals = search(links, starts)
  prove every other: List<Int> {
    if is_path_from(links, other, starts, goal) { is_within(arrivals, goal, other.size - 1) }
  } by {
    no_shortcut(links, arrivals, other, other[0], goal)
  }

  last = try arrivals[goal]
  var path = List.filled(last.distance + 1, goal)
  for at in reverse 0..last.distance {
    invariant path.size == last.distance + 1 and path[last.distance] == goal
    invariant is_at(arrivals, path[at], at)
    invariant every i in 0..path.size { 0 <= path[i] < links.size }
    invariant every i in at + 1..path.size { links[path[i - 1]].has(path[i]) }

    arrival = arrivals[path[at + 1]] else panic("a path only has nodes that were reached")
    path[at] = arrival.from
  }

  path
}

proof fn rest_is_path(links: [List<Int>], path: [Int], start: Int, goal: Int) {
  require is_path(links, path, start, goal), path.size > 1
  claim is_path(links, path[1..], path[1], goal)
}

// The same from one start, among the paths that leave it by one of these of its links.
pub fn shortest_by(links: [List<Int>], start: Int, firsts: [Int], goal: Int) -> List<Int>? {
  require 0 <= start < links.size
  proved require every first in firsts { links[start].has(first) }
  claim if result is some(found) {
    is_path(links, found, start, goal) and found.size > 1 and firsts.has(found[1])
  }

  claim every other: List<Int> {
    if is_path(links, other, start, goal) and other.size > 1 and firsts.has(other[1]) {
      result is some(found) and found.size <= other.size
    }
  }

  rest = shortest(links, firsts, goal)
  prove every other: List<Int> {
    if is_path(links, other, start, goal) and other.size > 1 and firsts.has(other[1]) {
      rest is some(found) and found.size < other.size
    }
  } by {
    rest_is_path(links, other, start, goal)
  }

  [start] + (try rest)
}
