// Sets sideways column headings upright again, where that lowers the header and costs no width.
//
// A label can be too wide for its share of a long parent's spare room, and yet fit if it's given
// more of it.
import ./outline { Node, Outline }
import ./placement { Placement }

// Headings whose cells have the same bottom edge: a level's open groups, or all that have slots.
type Tier = groups(Size) | slots

fn tier_of(node: Node) -> Tier {
  if node.kind is :open { :groups(node.level) } else { :slots }
}

pub fn lower_header(outline: Outline, take placement: Placement) -> Placement {
  proved require placement.suits(outline, :columns)
  claim result.suits(outline, :columns) and result.thickness() <= (old placement).thickness()

  var tiers = Set<Tier>()
  for index, node in outline.nodes {
    if placement.is_sideways[index] { tiers.add(tier_of(node)) }
  }

  // Lowering one tier can leave another as what holds the header up.
  loop {
    invariant placement.suits(outline, :columns)
    decreases placement.thickness()

    thickness = placement.thickness()
    for tier in tiers {
      invariant placement.suits(outline, :columns) and placement.thickness() <= thickness

      trial = with_longest_upright(outline, placement, tier) else continue
      if trial.thickness() < placement.thickness() { placement = trial }
    }

    if placement.thickness() == thickness { return placement }
  }
}

// Sets upright as many of a tier's sideways labels as there's room for, starting with those that
// reach furthest down. Returns none if there's no room for any.
fn with_longest_upright(outline: Outline, placement: Placement, tier: Tier) -> Placement? {
  proved require placement.suits(outline, :columns)
  claim if result is some(found) { found.suits(outline, :columns) }

  // How far down each of those labels reaches. Any other counts as 0.
  reaches = List.filled_by(outline.nodes.size, index => {
    node = outline.nodes[index]
    if not placement.is_sideways[index] or tier_of(node) != tier { return 0 }
    placement.levels.band(node).start + node.fit.width
  })

  var cutoffs = reaches.filter(reach => reach > 0)
  cutoffs.sort()
  cutoffs.dedup()

  // There's seldom room for even the furthest, so that's tried before searching.
  if not keeps_width(outline, placement, reaches, try cutoffs.last()) { return none }
  others = cutoffs[..cutoffs.size - 1]
  at = others.partition_point(cutoff => not keeps_width(outline, placement, reaches, cutoff))
  upright_from(outline, placement, reaches, cutoffs[at])
}

// Whether the columns are no wider with each label upright that reaches the cutoff.
fn keeps_width(outline: Outline, placement: Placement, reaches: [Int], cutoff: Int) -> Bool {
  proved require placement.suits(outline, :columns) and reaches.size == outline.nodes.size

  upright_from(outline, placement, reaches, cutoff).length() <= placement.length()
}

// Places the columns again, with each label upright if it reaches the cutoff.
fn upright_from(outline: Outline, placement: Placement, reaches: [Int], cutoff: Int) -> Placement {
  proved require placement.suits(outline, :columns) and reaches.size == outline.nodes.size

  may_turn = List.filled_by(reaches.size, i => placement.is_sideways[i] and reaches[i] < cutoff)
  Placement(outline, :columns, may_turn)
}
