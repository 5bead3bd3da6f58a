// Swaps that a move makes in the layout before it's known to be kept.
import ./drum { Address }
import ./layout { Layout, occupants_decide_a_layout }

pub type Swaps = List<(Address, Address)>

// The layout as it was before the swaps.
pub spec fn undone(layout: Layout, swaps: [(Address, Address)]) -> Layout {
  decreases swaps.size

  (a, b) = swaps.last() else return layout
  undone(layout.swapped(a, b), swaps[..swaps.size - 1])
}

pub inline fn swap_for_now(edit layout: Layout, edit swaps: Swaps, a: Address, b: Address) {
  claim layout.is_after_swap(old layout, a, b) and layout == (old layout).swapped(a, b)
  claim undone(layout, swaps) == undone(old layout, old swaps)

  spec before = layout
  layout.swap(a, b)
  swaps.push((a, b))
  proof occupants_decide_a_layout(layout.swapped(a, b), before)
}

// Takes back the last swap, and returns it, or none if there are no more.
pub inline fn undo_last(edit layout: Layout, edit swaps: Swaps) -> (Address, Address)? {
  claim undone(layout, swaps) == undone(old layout, old swaps)
  claim match result {
    some((a, b)) => layout.is_after_swap(old layout, a, b)
    none => swaps.is_empty() and layout == old layout and layout == undone(layout, swaps)
  }

  (a, b) = try swaps.pop()
  layout.swap(a, b)
  (a, b)
}

pub inline fn undo_all(edit layout: Layout, edit swaps: Swaps) {
  claim layout == undone(old layout, old swaps) and swaps.is_empty()

  while undo_last(edit layout, edit swaps) is not none {
    // The swaps that are left still lead back to where it began.
    invariant undone(layout, swaps) == undone(old layout, old swaps)
  }
}
