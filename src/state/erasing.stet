// Erases earlier tallies from the disk.
part of state

// The store's journal has each earlier value of a tally, and the difference between two of those
// can be one visitor's answers. So call this after counting, to leave only the latest.
// Returns whether it could.
pub fn erase_history() -> Bool {
  claim result == (saved_state.Database.erase_removed_data returned _)

  database.erase_removed_data() catch e {
    Log.line("can't erase the earlier tallies yet: {e}")
    return false
  }

  true
}

// If `erase_history` fails, the store goes on trying by itself.
pub const store_options = saved_state.Options { erase_within: 1m }
