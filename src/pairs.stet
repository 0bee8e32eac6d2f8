// Which old function each new one descends from. Both are known by their positions in a list.

pub type Pairs {
  pub readonly heirs: List<Size?>,      // for each old function
  pub readonly ancestors: List<Size?>,  // for each new function
}
  // The two lists agree, and `heirs` has room for only one heir each.
  claim every heir, ancestor in @ancestors {
    if ancestor is some(at) { at < @heirs.size and @heirs[at] == heir }
  }

  claim every ancestor, heir in @heirs {
    if heir is some(at) { at < @ancestors.size and @ancestors[at] == ancestor }
  }

pub fn Pairs.new(old_count: Size, new_count: Size) -> Pairs {
  Pairs { heirs: List.filled(old_count, none), ancestors: List.filled(new_count, none) }
}

// Pairs the two, unless either is paired already.
pub fn Pairs.offer(edit self, ancestor: Size, heir: Size) {
  require ancestor < @heirs.size and heir < @ancestors.size

  if @heirs[ancestor] is none and @ancestors[heir] is none {
    @heirs[ancestor] = heir
    @ancestors[heir] = ancestor
  }
}
