// Squeezes a header that's over its limit, once its headings have been turned.
//
// That takes four steps. It finds each level's need, shares the limit among the levels, fits each
// label to the room that it then has, and sizes the rows or the columns for those labels.
part of axis

// Squeezes the header to its limit if it's over that, and has the labels give way.
pub fn Axis.squeeze(edit self) {
  proved require not @is_squeezed
  claim @is_squeezed_from(old self)
  claim @spares_labels_of(old self)

  limit = @settings.header_limit else return
  if @thickness() <= limit { return }

  levels = @squeezed_levels(limit)
  fits = List.filled_by(@outline.nodes.size, index => @fit_in(levels, index))
  @outline.show(fits)
  @placement = Placement.in_levels(@outline, @direction, levels, @placement.is_sideways)
  @is_squeezed = proof_only(true)
}

// Shares the header limit among the levels, by what their labels need.
fn Axis.squeezed_levels(self, limit: Limit) -> Levels {
  proved require not @is_squeezed and @settings.header_limit == limit and @thickness() > limit

  spec edges = @placement.levels.edges
  claim result.thickness() == limit and result.edges.size == edges.size
  claim every a in 0..edges.size {
    every b in a..edges.size { result.edges[b] - result.edges[a] <= edges[b] - edges[a] }
  }

  claim every sizes: List<Int> {
    if @could_fit_in(sizes) {
      every i, node in @outline.nodes {
        result.is_stretched(node) or @could_fit(i, result.band(node).size())
      }
    }
  }

  levels = @placement.levels
  label_needs = List.filled_by(@outline.nodes.size, index => @need_of(index))
  needs = level_needs(levels, @outline.nodes, label_needs)
  prove every sizes: List<Int> {
    if @could_fit_in(sizes) { would_hold(levels, sizes, @outline.nodes, label_needs) }
  }

  share_out(levels, limit, @placement.last_level_own(@outline, @direction), needs)
}

// The least thickness that a node's label can give way to, without being cut any further.
fn Axis.need_of(self, index: Size) -> Length {
  proved require index < @outline.labels.size and not @is_squeezed
  claim result <= @outline.nodes[index].fit.thickness(@direction, @placement.is_sideways[index])
  claim every thickness: Int { @could_fit(index, thickness) == (result <= thickness) }

  is_sideways = @placement.is_sideways[index]
  var need = @outline.nodes[index].fit.thickness(@direction, is_sideways)
  if is_sideways { return need }

  // If form 0 is within the label limit, it's the one that's shown.
  others = @outline.labels[index].other_forms
  for at, form in others {
    invariant every each in others[..at] {
      each.width > (@settings.label_limit else max_length)
        or need <= if @direction is :rows { each.width } else { each.height }
    }

    if form.width <= (@settings.label_limit else max_length) {
      need = min(need, if @direction is :rows { form.width } else { form.height })
    }
  }

  need
}

// Each level's need, which is the greatest among its labels'. Stretched headings don't count.
fn level_needs(levels: Levels, nodes: [Node], label_needs: [Length]) -> List<Int> {
  proved require label_needs.size == nodes.size
  proved require every i, node in nodes { levels.has_room(node, label_needs[i]) }
  claim would_hold(levels, result, nodes, label_needs) and has_at_least(levels, result)
  claim every level, need in result { is_need_in(levels, need, level, nodes, label_needs) }
  claim every sizes: List<Int> {
    if would_hold(levels, sizes, nodes, label_needs) { result.sum() <= sizes.sum() }
  } by {
    sum_is_no_more(result, sizes)
  }

  var needs = List.filled(levels.last_level() + 1, 0)
  for index, node in nodes {
    if node.kind is :open or node.level == levels.last_level() {
      needs[node.level] = max(needs[node.level], label_needs[index])
    }
  }

  needs
}

// Makes the header exactly as thick as the limit. `last_own` is the room that the last level's own
// labels take, so stretched headings added whatever else it has. That's the first to go.
fn share_out(levels: Levels, limit: Limit, last_own: Length, needs: [Int]) -> Levels {
  proved require levels.thickness() > limit
    and has_at_least(levels, needs)
    and needs[levels.last_level()] <= last_own
  claim result.thickness() == limit and result.edges.size == levels.edges.size
  claim if needs.sum() <= limit { has_at_least(result, needs) }

  // No level grows, so nor does any run of them.
  claim every a in 0..levels.edges.size {
    every b in a..levels.edges.size {
      result.edges[b] - result.edges[a] <= levels.edges[b] - levels.edges[a]
    }
  }

  last = levels.last_level()
  var edges = copy levels.edges
  edges[last + 1] = min(levels.thickness(), max(limit, edges[last] + last_own))
  if edges[last + 1] > limit {
    allowances =
      List.filled_by(last + 1, i => Allowance { size: edges[i + 1] - edges[i], need: needs[i] })
    proof allowances_add_up(edges, needs, allowances, allowances.size)
    shrunk = shrink(allowances, limit)
    for level, size in shrunk {
      invariant edges.size == levels.edges.size
        and edges[0] == 0
        and edges[level] == shrunk[..level].sum()
      invariant every a in 0..=level {
        every b in a..=level {
          0 <= edges[b] - edges[a] <= levels.edges[b] - levels.edges[a]
        }
      }

      invariant every i in 0..level { edges[i + 1] - edges[i] == shrunk[i] }

      edges[level + 1] = edges[level] + size
    }
  }

  Levels.with_edges(edges)
}

// What there's room for of a node's label, once the header is squeezed to these levels.
fn Axis.fit_in(self, levels: Levels, index: Size) -> Fit {
  proved require index < @outline.labels.size and levels.has_level_of(@outline.nodes[index])
  proved require not @is_squeezed

  spec band = levels.band(@outline.nodes[index])
  claim result.gives_way(
    @outline.entries[index].label,
    @tree().label_limit,
    band.end - band.start,
    @direction,
    @placement.is_sideways[index],
  )

  // A label that was whole stays so, if it has a form that fits.
  claim if @could_fit(index, band.end - band.start) and not @is_cut(index) {
    not result.is_cut_from(@outline.entries[index].label)
  }

  // It fits its cell. If it's a sideways row label whose cell hasn't grown, it can't be upright.
  spec before = @outline.nodes[index]
  spec was_sideways = @placement.is_sideways[index]
  claim if not was_sideways
      or (@direction is :rows and band.size() <= @placement.levels.band(before).size()) {
    is_fitted_to(levels, Node { ..before, fit: result }, @tree(), @direction, was_sideways)
  }

  node = @outline.nodes[index]
  is_sideways = @placement.is_sideways[index]
  room =
    usual_room(@settings.label_limit).in_cell(levels.band(node).size(), @direction, is_sideways)
  if is_sideways { node.fit.cut_to(room) } else { best_fit(@outline.labels[index], room) }
}

// The rest are terms for claims.

spec fn labels_give_way(outline: Outline, placement: Placement, direction: Direction) -> Bool {
  placement.is_sideways.size == outline.nodes.size and every i, node in outline.nodes {
    placement.levels.has_level_of(node)
      and node.fit.gives_way(
        outline.entries[i].label,
        outline.tree.label_limit,
        placement.levels.band(node).end - placement.levels.band(node).start,
        direction,
        placement.is_sideways[i],
      )
  }
}

// A header that's within its limit is left alone. Any other ends up exactly at its limit, with the
// same labels sideways.
pub spec fn Axis.is_squeezed_from(self, before: Axis) -> Bool {
  if before.tree().header_limit is some(limit) and before.thickness() > limit {
    @is_squeezed
      and @thickness() == limit
      and @tree() == before.tree()
      and @placement.is_sideways == before.placement.is_sideways
  } else {
    not @is_squeezed and identical(self, before)
  }
}

// If there's any way to share out the header limit that has room for every label but the stretched
// headings', none of those labels is cut unless it already was, by the label limit.
pub spec fn Axis.spares_labels_of(self, before: Axis) -> Bool {
  every sizes: List<Int> {
    not before.could_fit_in(sizes) or @cuts_only_stretched(before)
  }
}

spec fn Axis.could_fit_in(self, sizes: [Int]) -> Bool {
  limit = @tree().header_limit else return true
  sizes.size == @placement.levels.last_level() + 1
    and sizes.sum() <= limit
    and (every size in sizes { size >= 0 })
    and every i, node in @outline.nodes {
      @placement.levels.is_stretched(node) or @could_fit(i, sizes[node.level])
    }
}

spec fn Axis.could_fit(self, index: Int, thickness: Int) -> Bool {
  0 <= index < @outline.nodes.size
    and @outline.nodes[index].fit.could_fit(
      @outline.entries[index].label,
      @tree().label_limit,
      thickness,
      @direction,
      @placement.is_sideways[index],
    )
}

spec fn Axis.cuts_only_stretched(self, before: Axis) -> Bool {
  @outline.nodes.size == before.outline.nodes.size and every i, node in @outline.nodes {
    not @is_cut(i) or before.is_cut(i) or @placement.levels.is_stretched(node)
  }
}

spec fn Axis.is_cut(self, index: Int) -> Bool {
  0 <= index < @outline.nodes.size
    and @outline.nodes[index].fit.is_cut_from(@outline.entries[index].label)
}

// Whether levels of these sizes would have room for every label but the stretched headings'.
spec fn would_hold(levels: Levels, sizes: [Int], nodes: [Node], label_sizes: [Length]) -> Bool {
  sizes.size == levels.edges.size - 1
    and label_sizes.size == nodes.size
    and (every size in sizes { size >= 0 })
    and every i, node in nodes {
      levels.has_level_of(node)
        and (levels.is_stretched(node) or label_sizes[i] <= sizes[node.level])
    }
}

spec fn has_at_least(levels: Levels, sizes: [Int]) -> Bool {
  sizes.size == levels.edges.size - 1
    and every level, size in sizes { 0 <= size <= levels.edges[level + 1] - levels.edges[level] }
}

// It's 0, or the need of one of the level's own labels.
spec fn is_need_in(levels: Levels, need: Int, level: Int, nodes: [Node], needs: [Length]) -> Bool {
  need == 0 or any i, node in nodes {
    node.level == level and not levels.is_stretched(node) and i < needs.size and needs[i] == need
  }
}
