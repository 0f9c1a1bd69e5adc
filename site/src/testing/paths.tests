// Finds the ways along whole silk afresh, from the list of strands.
import ../rules/silk { KnotId, Link, Strand }

// For each knot, the whole strands that lead away from it.
pub fn whole_links(strands: [Strand], knot_count: Size) -> List<List<Link>> {
  var links = List.filled(knot_count, List<Link>())
  for strand, Strand { start, end, length, is_whole } in strands {
    if not is_whole { continue }
    links[start].push(Link { strand, from: start, to: end, length })
    links[end].push(Link { strand, from: end, to: start, length })
  }

  links
}

// The knots that can be reached from one, by a way that's shorter than `limit`.
pub fn joined_to(start: KnotId, links: [List<Link>], limit: Int) -> Map<KnotId, Int> {
  var found = Map<KnotId, Int>(), waiting = Heap<(Int, KnotId)>()
  waiting.push((0, start), (a, b) => a < b)
  while waiting.pop((a, b) => a < b) is some((distance, knot)) {
    if found.has(knot) or distance >= limit { continue }
    found[knot] = distance
    for link in links[knot] {
      waiting.push((distance + link.length, link.to), (a, b) => a < b)
    }
  }

  found
}
