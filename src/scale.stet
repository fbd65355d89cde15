// A random draw for a weight or a size whose best value differs by orders of magnitude from one
// building to the next.
import random { Rng }

// Returns a number between 1 and `bound`, with every tenfold range as likely as the others. An even
// draw would almost never give the small ones.
pub fn random_scale(edit rng: Rng, bound: F64) -> F64 { bound.pow(rng.float()) }
