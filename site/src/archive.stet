// The slice that's on the stage.
import ./rules/slice { Slice }

pub live slice = Slice(:young, 1)
