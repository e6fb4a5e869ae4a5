// Who is linked to whom.

// Each map goes from a person's position to that of the same person in the other census.
pub type Links {
  pub readonly later_of: Map<Size, Size> = Map(),
  pub readonly earlier_of: Map<Size, Size> = Map(),
}
  // Nobody is linked to two people in the other census, since each map is the other's inverse.
  claim every earlier, later in @later_of { @earlier_of.get(later) == earlier }
  claim every later, earlier in @earlier_of { @later_of.get(earlier) == later }

pub fn Links.new() -> Links { Links {} }

pub fn Links.has(self, earlier: Size, later: Size) -> Bool { @later_of.get(earlier) == later }

// Returns true if neither person is linked yet.
pub fn Links.are_free(self, earlier: Size, later: Size) -> Bool {
  not @later_of.has(earlier) and not @earlier_of.has(later)
}

pub fn Links.add(edit self, earlier: Size, later: Size) {
  require @are_free(earlier, later)

  @later_of[earlier] = later
  @earlier_of[later] = earlier
}
