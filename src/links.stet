// Who is linked to whom.

// A map from a person's position to that of the same person in the other census. An item is 0, or 1
// more than that position.
pub type Partners { items: List<u32> = [] }

pub inline fn Partners.get(self, person: Size) -> Size? {
  if person < @items.size and @items[person] != 0 { Size(@items[person]) - 1 } else { none }
}

pub inline fn Partners.has(self, person: Size) -> Bool { @get(person) is not none }

// Nobody from this position on has a partner.
pub inline fn Partners.bound(self) -> Size { @items.size }

inline fn Partners.set(edit self, person: Size, partner: Size) {
  claim every other: Size {
    @get(other) == if other == person { partner } else { (old self).get(other) }
  }

  if person >= @items.size { @items.grow_to(person + 4096, 0) }
  @items[person] = u32(partner + 1)
}

pub type Links {
  pub readonly later_of: Partners = Partners {},
  pub readonly earlier_of: Partners = Partners {},
}
  // Nobody is linked to two people in the other census, since each map is the other's inverse.
  claim every earlier: Size {
    if @later_of.get(earlier) is some(later) { @earlier_of.get(later) == earlier }
  }
  claim every later: Size {
    if @earlier_of.get(later) is some(earlier) { @later_of.get(earlier) == later }
  }

pub fn Links.new() -> Links { Links {} }

pub fn Links.has(self, earlier: Size, later: Size) -> Bool { @later_of.get(earlier) == later }

// Returns true if neither person is linked yet.
pub inline fn Links.are_free(self, earlier: Size, later: Size) -> Bool {
  not @later_of.has(earlier) and not @earlier_of.has(later)
}

pub fn Links.add(edit self, earlier: Size, later: Size) {
  require @are_free(earlier, later)

  claim every other: Size {
    @later_of.get(other) == if other == earlier { later } else { (old self).later_of.get(other) }
  }

  claim every other: Size {
    @earlier_of.get(other)
      == if other == later { earlier } else { (old self).earlier_of.get(other) }
  }

  @later_of.set(earlier, later)
  @earlier_of.set(later, earlier)
}

// Returns `f(earlier, later)` for each link, in the order of the earlier census.
pub inline fn Links.map<T>(self, f: fn(Size, Size) -> T) -> List<T> {
  var results = List<T>()
  for earlier in 0..@later_of.bound() {
    if @later_of.get(earlier) is some(later) { results.push(f(earlier, later)) }
  }

  results
}
