// The state of the drill, and the only functions that change it.
import ./rules/progress { Progress }
import ./rules/round { deal }

fn beginner() -> Progress { Progress { seed: u32(Random.below(1_000_000_000)) } }

pub var round = deal(beginner())
