// How far README.md promises that the searches go before they give up.
//
// Only claims and proofs use these figures. They repeat the code's own, in limits.stet, and have to
// stay apart from those, so that cutting a limit breaks a claim.
import ./arrangements { has_arrangements_within, leads_to_at_least }
import ./limits { Limits }
import ./route { has_no_win_under }
import ./street { Street }

pub const first_search = Limits { survey_size: 40_000, scout_depth: 80, scout_width: 250 }

// The arrangements that a deep search sees.
pub const deep_size = 250_000

// Whether a first search's fill of arrangements are all as near as any win, so that it may give up.
pub spec fn is_far_from_a_win(start: Street) -> Bool {
  any moves: Int {
    has_no_win_under(start, moves)
      and has_arrangements_within(start, first_search.survey_size, moves)
  }
}

// Whether a deep search's fill of arrangements follow, so that a hint may leave the street
// undecided.
pub spec fn is_vast(start: Street) -> Bool { leads_to_at_least(start, deep_size) }
