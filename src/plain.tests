// The search for chains and shortcuts, done one object at a time with no thought for speed. The
// real code has to give exactly these answers, down to the order in which it adds up the blame.
import ./samples { Sample }

// A reachable object. Its parent and children are given by their positions in the mark's order.
data Node { object: Int, root: Int, level: Int, parent: Int?, children: List<Int> = [] }

fn forest_of(sample: Sample) -> List<Node> {
  var nodes = List<Node>(), seen = Set<Int>(), position = 0
  for root in sample.roots {
    if seen.add(root) {
      nodes.push(Node { object: root, root, level: 0, parent: none })
    }
  }

  while position < nodes.size {
    (root, level) = (nodes[position].root, nodes[position].level + 1)
    for object in sample.objects[nodes[position].object].references {
      if not seen.add(object) { continue }
      nodes[position].children.push(nodes.size)
      nodes.push(Node { object, root, level, parent: position })
    }

    position += 1
  }

  nodes
}

// Returns the positions along each path that has at least `min_length` objects.
fn long_paths(nodes: [Node], min_length: Int) -> List<List<Int>> {
  var heights = List.filled(nodes.size, 1), tallest = List<Int?>.filled(nodes.size, none)
  for position, node in reverse nodes {
    for child in node.children {
      if heights[child] + 1 <= heights[position] { continue }
      (heights[position], tallest[position]) = (heights[child] + 1, child)
    }
  }

  var paths = List<List<Int>>()
  for start, node in nodes {
    if heights[start] < min_length { continue }
    if node.parent is some(parent) and tallest[parent] == start { continue }

    var path: List<Int> = [start]
    while tallest[path[path.size - 1]] is some(next) { path.push(next) }
    paths.push(path)
  }

  paths
}

// Returns the idle ticks that each position is blamed for.
fn blame(nodes: [Node], paths: [List<Int>], workers: Int) -> List<F64> {
  var blamed = List.filled(nodes.size, 0.0)
  var start = 0, discovered = nodes.count(node => node.level == 0)
  while start < discovered {
    end = min(start + workers, discovered)
    live = paths.filter(path => path[0] < discovered and path[path.size - 1] >= start)
    total_length = F64(live.sum(path => path.size))
    for path in live {
      for position in path {
        if not (start <= position < end) { continue }
        blamed[position] = F64(workers - (end - start)) * F64(path.size) / total_length
      }
    }

    discovered += nodes[start..end].sum(node => node.children.size)
    start = end
  }

  blamed
}

pub data Chain {
  is_list: Bool,
  length: Int,
  idle_ticks: F64,
  first: Int,
  holder: Int?,
  classes: List<Text>,
}

data Stretch { is_list: Bool = false, positions: List<Int> = [], idle_ticks: F64 = 0.0 }

// Returns every chain, with the worst first.
fn stretches_of(sample: Sample, nodes: [Node], workers: Int, min_length: Int) -> List<Stretch> {
  classes = nodes.map(node => sample.objects[node.object].class)
  paths = long_paths(nodes, min_length)
  blamed = blame(nodes, paths, workers)

  var stretches = List<Stretch>()
  for path in paths {
    var passage = Stretch {}
    for run in path.chunks_by(position => classes[position]) {
      idle_ticks = run.sum(position => blamed[position])
      if run.size >= min_length {
        stretches.push(replace(edit passage, Stretch {}))
        stretches.push(Stretch { is_list: true, positions: copy run, idle_ticks })
      } else {
        passage.positions.extend(run)
        passage.idle_ticks += idle_ticks
      }
    }

    stretches.push(passage)
  }

  stretches.retain(stretch => stretch.positions.size >= min_length)
  stretches.sorted_by(stretch => (-stretch.idle_ticks, stretch.positions[0]))
}

// Returns every chain that causes idle ticks, with the worst first.
pub fn chains(sample: Sample, workers: Int, min_length: Int) -> List<Chain> {
  nodes = forest_of(sample)
  classes = nodes.map(node => sample.objects[node.object].class)
  stretches = stretches_of(sample, nodes, workers, min_length)
  stretches.filter(stretch => stretch.idle_ticks > 0.0).map(stretch => {
    var counts = Map<Text, Int>()
    for position in stretch.positions { counts.increment(classes[position]) }
    first = nodes[stretch.positions[0]]
    Chain {
      is_list: stretch.is_list,
      length: stretch.positions.size,
      idle_ticks: stretch.idle_ticks,
      first: first.object,
      holder: first.parent.map(parent => nodes[parent].object),
      classes: counts.entry_list().sorted_by(entry => -entry.value).map(entry => entry.key),
    }
  })
}

// `way` has the objects from a root to the chain's last, and its keeper is one of those.
pub data KeptChain {
  objects: List<Int>,
  idle_ticks: F64,
  way: List<Int>,
  keeper: Int? = none,
  field: Text = "(not in your code)",
}

// Returns every chain, with the worst first. `field_between` names the first field of the user's
// that leads from one object to another.
pub fn kept_chains(
  sample: Sample,
  workers: Int,
  min_length: Int,
  field_between: fn(Int, Int) -> Text?,
) -> List<KeptChain> {
  nodes = forest_of(sample)
  stretches_of(sample, nodes, workers, min_length).map(stretch => {
    var way = List<Int>(), next = stretch.positions.last()
    while next is some(position) {
      way.insert(0, nodes[position].object)
      next = nodes[position].parent
    }

    first = way.size - stretch.positions.size
    var chain = KeptChain { objects: way[first..], idle_ticks: stretch.idle_ticks, way: copy way }
    before = List.filled_by(first, step => step).reversed()
    after = List.filled_by(way.size - 1 - first, step => first + step)
    for step in before + after {
      field = field_between(way[step], way[step + 1]) else continue
      (chain.keeper, chain.field) = (way[step], field)
      break
    }

    chain
  })
}

pub data Link { from: Int, to: Int, steps: Int }

// Returns a link from its root to each object that's a multiple of `spacing` steps past the first
// of its chain, in the mark's order. It's blind to soft references.
pub fn spaced_links(sample: Sample, spacing: Int, min_length: Int) -> List<Link> {
  nodes = forest_of(sample)
  var targets = List<Int>()
  for chain in stretches_of(sample, nodes, 1, min_length) {
    for steps in spacing..chain.positions.size by spacing { targets.push(chain.positions[steps]) }
  }

  targets.sorted()
    .map(at => Link { from: nodes[at].root, to: nodes[at].object, steps: nodes[at].level })
}

// Returns the fewest links that put every object within `span` levels of one or of a root's child.
fn links_for(sample: Sample, nodes: [Node], span: Int) -> List<Link> {
  var links = List<Link>(), shortfalls = List.filled(nodes.size, 0)
  for position, node in reverse nodes {
    if node.level < 2 { break }

    var needed = 1, covered = 0
    for child in node.children {
      needed = max(needed, shortfalls[child] + 1)
      if sample.objects[nodes[child].object].references.has(node.object) {
        covered = max(covered, -shortfalls[child])
      }
    }

    shortfalls[position] = if covered >= needed {
      1 - covered
    } else if needed < span {
      needed
    } else {
      links.push(Link { from: node.root, to: node.object, steps: node.level })
      1 - span
    }
  }

  links.reversed()
}

// Returns the sets of links to try, with the smallest first. It's blind to soft references and to
// strands, so where a heap has those, the real code has to do as well as its harmless sets.
pub fn proposals(sample: Sample, budget: Int, min_length: Int) -> List<List<Link>> {
  nodes = forest_of(sample)
  widest_span = nodes.last()?.level else 0
  var sets = List<List<Link>>(), low = min_length, allowed = budget
  while allowed > 0 and widest_span > min_length {
    var high = max(low, min(widest_span, nodes.size / (allowed + 1) + 1))
    while high - low > low / 1024 {
      middle = (low + high) / 2
      if links_for(sample, nodes, middle).size > allowed { low = middle + 1 } else { high = middle }
    }

    low = high
    links = links_for(sample, nodes, high)
    if links.is_empty() { break }
    while allowed >= links.size { allowed /= 2 }
    sets.push(links)
  }

  sets.reversed()
}
