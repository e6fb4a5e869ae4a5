// A pair of people who may be one, with the parts of their score.

pub const max_support = 40

// Housemates can only add to a score. One who was born, died or left adds nothing.
pub type Support = u8 where it <= max_support

// Nor can a marriage take anything away.
pub type MarriagePoints = u8 where it <= 54

pub type FamilyPoints = i16 where -256 <= it <= 256

// The people are given by their positions in their censuses. `own_points` are for forename, birth
// year and sex, and `family_points` for surname and birthplace.
pub data Candidate {
  earlier: u32,
  later: u32,
  family_points: FamilyPoints,
  own_points: i8,
  support: Support = 0,
  from_marriage: MarriagePoints = 0,
  marriage: u32 = 0,  // its position in the register, if it has points
}

pub fn Candidate.pair_points(self) -> Int { Int(@own_points) + @family_points }
pub fn Candidate.points(self) -> Int { @pair_points() + @support + @from_marriage }

pub inline fn Candidate.counts_marriage(self) -> Bool { @from_marriage > 0 }

// A shared surname, birthplace and household aren't enough for a link, or a second wife would be
// taken for the first.
pub fn Candidate.is_borne_out(self) -> Bool { @own_points > 0 }

// With fewer own points than this they're different people, whoever they live with or married.
pub const least_plausible = -6

pub inline fn Candidate.is_plausible(self) -> Bool { @own_points >= least_plausible }
