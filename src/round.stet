// A round is all the offers of one tick.
import ./protocol { Need, Tick, Timing }
import ./savings { Saving }

// What they go by besides the books. No offer changes any of this.
pub data Round {
  needs: List<Need>,      // One for each team.
  savings: List<Saving>,  // Those that stand on any machine.
  now: Tick,
  timing: Timing,
}
