// Which search runs when, and where it gives up.
//
// Three kinds of search make the moves:
//
//   Survey      Tries every route, shortest first, for one color or for any.
//   Scout       Follows only the most promising arrangements, so it goes deep but may miss a win.
//   Flood       Gathers all that follows from a street. It keeps no routes, and so can go back.
//
// Three more run those a little at a time, stop them at a limit, and say what they found:
//
//   Inquiry     A Survey for one color, and a Scout if that gives up. With `first_limits`, it's the
//               first search, for a verdict or a hint. With `further_limits`, it's the workshop
//               looking further at what that left undecided.
//   ParSearch   A Survey for any color, up to `deep_limit`. Play runs it, except on a puzzle.
//   Sweep       A Flood back through a game, up to `deep_limit`, and a ParSearch for the route if
//               that comes on a win. Hint runs it where the first search gives up with no route.
//
// The Dealer runs short Surveys of its own.
//
// These figures are the ones that the code uses. Claims hold it to those in promised.stet.

// The survey gives up once it has seen so many streets, and the scout once it's so many moves deep.
pub data Limits { survey_size: Int, scout_depth: Int, scout_width: Size }

pub const first_limits = Limits { survey_size: 40_000, scout_depth: 80, scout_width: 250 }

// A deep search, which is any but the first, gives up once it has seen so many arrangements.
pub const deep_limit = 250_000

// The scout has had its turn by then.
pub const further_limits = Limits { ..first_limits, survey_size: deep_limit, scout_depth: 0 }
