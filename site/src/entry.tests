import messages
import ./rules/fixtures { shift_on }

with Intl = messages.English {}

// A shift that came back different would lose its arrows, and its ring with them.
test "a shift that's opened in the form and saved as it is stays the same" {
  for from in 0..24 {
    for length in 1..=73 {
      shift = shift_on("Ann", 3, from: from, to: from + length)
      expect Entry.of(shift).to_shift("UTC") == shift
    }
  }
}
