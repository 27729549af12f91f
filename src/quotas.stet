// How much one rollout may hold. These bound a plan's time and memory, and keep its sums in range.
import error

pub const regions = 100
pub const accounts = 500
pub const parts = 100
pub const site_types = 100
pub const substitutions = 200
pub const sites = 20_000
pub const shipments = 2000  // This counts those that are still on their way.
pub const plans = 200

// Fails the change that brings a table to `count` rows, if that's too many.
pub fn enforce(count: Int, most: Int) {
  if count > most {
    fail error.conflict("There's no room for more of those.", code: "over_quota")
  }
}
