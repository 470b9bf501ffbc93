// Estimates the tax on sales.
import ./amounts { Percentage }

pub type Rate = Percentage where 0 <= it <= 70

// `short` and `long` are on gains, and `withdrawal` is on the whole proceeds of a deferred sale.
pub data Rates { short: Rate, long: Rate, withdrawal: Rate }
