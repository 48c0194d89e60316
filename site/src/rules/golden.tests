// The first slice of each core, as it was cut when notebooks were first saved. Students' readings
// are marked against these, so don't write the files in golden/ again to make a test pass.
import ./core { Core }

const young: Str = embed "golden/young-1.csv"
const flowing: Str = embed "golden/flowing-1.csv"
const deep: Str = embed "golden/deep-1.csv"

// One line for each grain, without the heading.
pub fn first_slice(core: Core) -> List<Text> {
  file = match core {
    :young => young
    :flowing => flowing
    :deep => deep
  }

  file.lines()[1..].map(line => "{line}")
}
