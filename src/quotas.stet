// How much one rollout may hold. These bound a plan's time and memory, and keep its sums in range.
import error
import sql
import server/db { Tx }
import server/row

pub const regions = 100
pub const accounts = 500
pub const parts = 100
pub const site_types = 100
pub const substitutions = 200
pub const sites = 20_000
pub const shipments = 2000  // This counts those that are still on their way.
pub const plans = 200

// Fails the change that brings a table to `total` rows, if that's too many.
pub fn enforce(total: Int, most: Int) {
  if total > most {
    fail error.conflict("There's no room for more of those.", code: "over_quota")
  }
}

// Fails the change if it has left more than `most` rows.
pub fn enforce_on<T: sql.Named, W: sql.Ownership>(
  edit tx: Tx,
  rows: sql.Writable<T, W>,
  most: Int,
) {
  enforce(count(edit tx, rows), most)
}

pub fn count<T: sql.Named, W: sql.Ownership>(edit tx: Tx, rows: sql.Writable<T, W>) -> Int {
  row.required(tx.one<Int>("select count(*) from {rows}"))
}
