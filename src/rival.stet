// A family while its head is being chosen.
import ./family { Family }
import ./fit { Figure }
import ./nearness { Nearness }
import ./ranking { rank }
import ./sieve { Sieve }

pub type Rival {
  pub readonly nearness: read Nearness,
  pub readonly first: read Family,  // under its first piece
  pub readonly shown: Family,       // under its head so far
  pub readonly was_set_back: Bool,  // if not, no head could be better
  pub sieve: Sieve,
}
  claim @first.is_right(@nearness) and @shown.is_reheading_of(@first, @nearness)

pub fn Rival.new(
  first: Family,
  take shown: Family,
  take sieve: Sieve,
  nearness: Nearness,
) -> Rival {
  proved require first.is_right(nearness) and shown.is_reheading_of(first, nearness)
  claim identical(result.first, first) and identical(result.nearness, nearness)

  Rival { nearness, first, shown, was_set_back: false, sieve }
}

pub spec fn Rival.is_still(self, before: Rival) -> Bool {
  identical(@first, before.first) and identical(@nearness, before.nearness)
}

// Each rival is the family that it was before, whichever piece heads it now.
pub spec fn are_still(rivals: [Rival], before: [Rival]) -> Bool {
  rivals.size == before.size and every at in 0..rivals.size { rivals[at].is_still(before[at]) }
}

pub fn Rival.has_new_head(self) -> Bool { rank(@shown.head) != rank(@first.head) }

pub fn Rival.is_in_the_way(self, figure: Figure) -> Bool {
  @nearness.is_near(figure, @shown.figure)
}

pub fn Rival.move_up(edit self, take better: Family) {
  proved require better.is_reheading_of(@first, @nearness)
  claim @is_still(old self)

  @shown = better
}

pub fn Rival.set_back(edit self, take instead: Family) {
  proved require instead.is_reheading_of(@first, @nearness)
  claim @is_still(old self)

  @shown = instead
  @was_set_back = true
}
