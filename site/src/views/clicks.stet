// A double click mustn't count twice. Each step's buttons appear where the last one's were, so it
// would answer both, and on Undo it would take off two readings.
pub fn is_single(event: PointerEvent) -> Bool { event.click_count <= 1 }
