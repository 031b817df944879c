// Finds which of many patterns could agree with another, without looking at each of them.

// It has a value for each feature, or none if any value will do.
pub type Pattern = List<Size?>

// A trie, whose root is node 0. Its patterns are all of one size, and are numbered as they come.
pub type Patterns {
  pub readonly size: Size = 0,
  child_ids: Map<(Size, Size?), Size> = Map(),  // By the node and the next value.
  below: List<List<Size>> = [[]],  // A node's children, or the patterns that end there.
}

pub fn Patterns.new() -> Patterns { Patterns {} }

pub fn Patterns.push(edit self, pattern: Pattern) {
  var node: Size = 0
  for value in pattern {
    child = @child_ids.get_or_insert((node, value), @below.size)
    if child == @below.size {
      @below.push([])
      @below[node].push(child)
    }

    node = child
  }

  @below[node].push(@size)
  @size += 1
}

// Returns the numbers of the patterns that have no value which differs from this one's, in order.
pub fn Patterns.agreeing_with(self, pattern: Pattern) -> List<Size> {
  var nodes: List<Size> = [0]
  for value in pattern {
    var next = List<Size>()
    for node in nodes {
      if value is none {
        next.extend(@below[node])
        continue
      }

      if @child_ids.get((node, value)) is some(child) { next.push(child) }
      if @child_ids.get((node, none)) is some(child) { next.push(child) }
    }

    nodes = next
  }

  nodes.flat_map(node => @below[node]).sorted()
}
