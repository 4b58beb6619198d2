// Lists the package's promises. Each is a claim on a function in promises/, most of which make the
// calls that a user would. Nothing here is built, and the package's users can't import it.
import ./legs { Leg }
import ./lemmas/bends
import ./lemmas/leg_limits
import ./lemmas/total_time
import ./promises/limits
import ./promises/textbook { Ends }
import ./stepper { Move, Path, Phases, Profile }

part promises/moves, promises/changes, promises/paths, promises/joints, promises/rates
part promises/cuts

// The lemmas that only those promises need.
part lemmas/path_steps, lemmas/segments, lemmas/joints, lemmas/rates, lemmas/cuts
