// Finds the nodes that a frame shows, without visiting any of the others.
part of axis

// Returns the nodes whose spans the frame shows some of, depth first.
fn Axis.nodes_in(self, frame: Frame) -> List<Size> {
  claim every index in result { @is_in_frame(index, frame) }
  claim every along: Int, across: Int {
    if frame.along.has(along) {
      @count_covering(result, frame.to_axis(along), across)
        == Int(frame.shows(along, @length()) and across >= 0)
    }
  }

  var found = List<Size>()

  // This comes first, since the scroll position may be too large to add to.
  if frame.scroll >= @length() { return found }
  range = Span { start: frame.scroll, end: frame.scroll + frame.along.size() }
  if @placement.spans[root].clip(range).is_empty() { return found }

  var pending: List<Size> = [root]
  while pending.size > 0 {
    // Each point in the range is covered by one node that's been found, or is still to be reached.
    invariant @can_visit(pending, range)
    invariant every along in range.start..range.end {
      every across: Int {
        @count_covering(found, along, across) + @count_leading_to(pending, along, across)
          == Int(0 <= along < @length() and across >= 0)
      }
    }

    decreases (@distance_to_end(pending), @outline.nodes.size - (pending.last() else 0))

    found.push(@visit_next(range, edit pending))
  }

  found
}

// `pending` is a stack of the nodes to visit, each of which also stands for its later siblings.
// Replaces the top one with what follows it in the range, and returns it.
fn Axis.visit_next(self, range: Span, edit pending: List<Size>) -> Size {
  proved require pending.size > 0 and @can_visit(pending, range)
  claim (old pending).last() == result and @reaches(result, range.start, range.end)
  claim @can_visit(pending, range)
  claim every along in range.start..range.end {
    every across: Int {
      Int(@covers(result, along, across)) + @count_leading_to(pending, along, across)
        == @count_leading_to(old pending, along, across)
    }
  }

  // The next node starts further along than this one, or else is beneath it.
  claim @distance_to_end(pending) < @distance_to_end(old pending)
    or (@distance_to_end(pending) == @distance_to_end(old pending)
      and (pending.last() else 0) > result)

  index = pending[pending.size - 1]
  sibling = @next_sibling_in(index, range)
  child = @first_child_in(index, range)
  prove every along in range.start..range.end {
    every across: Int {
      Int(@leads_to(index, along, across))
        == Int(@covers(index, along, across))
          + Int(sibling is some(next) and @leads_to(next, along, across))
          + Int(child is some(next) and @leads_to(next, along, across))
    }
  }

  pending.truncate(pending.size - 1)
  prove old pending == pending + [index]
  spec rest = pending
  if sibling is some(next) { pending.push(next) }
  if child is some(next) { pending.push(next) }
  prove every along: Int, across: Int {
    @count_leading_to(old pending, along, across)
      == @count_leading_to(rest, along, across) + Int(@leads_to(index, along, across))
  }

  prove every along: Int, across: Int {
    @count_leading_to(pending, along, across)
      == @count_leading_to(rest, along, across)
        + Int(sibling is some(next) and @leads_to(next, along, across))
        + Int(child is some(next) and @leads_to(next, along, across))
  }

  index
}

fn Axis.next_sibling_in(self, index: Size, range: Span) -> Size? {
  proved require @reaches(index, range.start, range.end)

  spec rest = Span { start: @placement.spans[index].end, end: @rest_from(index).end }
  claim rest.start <= rest.end
  claim if result is some(next) {
    @reaches(next, range.start, range.end)
      and @rest_from(next) == rest
      and @outline.nodes[next].level == @outline.nodes[index].level
  } else {
    rest.start == rest.end or rest.start >= range.end
  }

  next = index + 1
  if index == root or next == @outline.nodes[@outline.nodes[index].parent].children_end {
    return none
  }

  proof has_length(self, next)
  if @placement.spans[next].start < range.end { next } else { none }
}

fn Axis.first_child_in(self, index: Size, range: Span) -> Size? {
  proved require @reaches(index, range.start, range.end)

  spec span = @placement.spans[index]
  claim (result is not none) == (@outline.nodes[index].kind is :open)
  claim if result is some(child) {
    child > index
      and @reaches(child, range.start, range.end)
      and span.start <= @rest_from(child).start <= max(span.start, range.start)
      and @rest_from(child).end == span.end
      and @outline.nodes[child].level == @outline.nodes[index].level + 1
  }

  node = @outline.nodes[index]
  if node.kind is not :open { return none }
  children = @placement.spans[node.first_child..node.children_end]
  child = node.first_child + children.partition_point(each => each.end <= range.start)
  proof has_length(self, child)
  child
}

// The rest are terms for claims.

// Whether a node's cell covers a point of the axis. Here a slot's cell runs on through the body.
spec fn Axis.covers(self, index: Int, along: Int, across: Int) -> Bool {
  if not (0 <= index < @outline.nodes.size == @placement.spans.size) { return false }
  node = @outline.nodes[index]
  span = @placement.spans[index]
  span.start <= along < span.end
    and @edge(node.level) <= across
    and (node.kind is not :open or across < @edge(node.level + 1))
}

spec fn Axis.count_covering(self, indexes: [Size], along: Int, across: Int) -> Int {
  indexes.count(index => @covers(index, along, across))
}

spec fn Axis.edge(self, level: Int) -> Int { @placement.levels.edges.get(level) else 0 }

// Whether some of a node's span is in start..end.
spec fn Axis.reaches(self, index: Int, start: Int, end: Int) -> Bool {
  0 <= index < @placement.spans.size
    and max(@placement.spans[index].start, start) < min(@placement.spans[index].end, end)
}

spec fn Axis.is_in_frame(self, index: Int, frame: Frame) -> Bool {
  @reaches(index, frame.scroll, frame.to_axis(frame.along.end))
}

// The range shows some of each node, and each lies before the one that's under it in the stack.
spec fn Axis.can_visit(self, pending: [Size], range: Span) -> Bool {
  (every each in pending { @reaches(each, range.start, range.end) })
    and every i in 1..pending.size {
      @rest_from(pending[i]).end <= @rest_from(pending[i - 1]).start
    }
}

// The span of a node and its later siblings.
spec fn Axis.rest_from(self, index: Int) -> Span {
  spans = @placement.spans
  if not (0 <= index < @outline.nodes.size) { return spans[root] }
  Span {
    start: spans[index].start,
    end: spans[if index == root { root } else { @outline.nodes[index].parent }].end,
  }
}

// Whether a point is covered by a node, its later siblings or anything beneath them.
spec fn Axis.leads_to(self, index: Int, along: Int, across: Int) -> Bool {
  0 <= index < @outline.nodes.size
    and @rest_from(index).has(along)
    and across >= @edge(@outline.nodes[index].level)
}

spec fn Axis.count_leading_to(self, indexes: [Size], along: Int, across: Int) -> Int {
  indexes.count(index => @leads_to(index, along, across))
}

spec fn Axis.distance_to_end(self, pending: [Size]) -> Int {
  claim result >= 0

  next = pending.last() else return 0
  max_extent - @rest_from(next).start
}
