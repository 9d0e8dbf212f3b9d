// Reads a cell that holds a quantity, for any file, and words what's wrong with it.
import ./catalog
import ./packs { PackSizes, Tablets }
import ./sheet { BadRow }

pub const too_many = "there are too many tablets to count"

pub fn read(column: Str, text: Str, sizes: PackSizes) -> Tablets {
  packs.to_tablets(packs.parse_counts(text), sizes) catch e {
    reason: Text = match e {
      :malformed =>
        "expected 0, or whole tablets, strips, bottles or cartons, as in 2 cartons + 3 strips"
      :no_pack_size(unit) => "{catalog.batches_file} has no tablets_per_{unit.name} for this batch"
      :too_large => too_many
    }

    fail BadRow { message: "{column}: {reason}" }
  }
}
