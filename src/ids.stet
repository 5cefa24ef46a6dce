import codec

// Ids are wholly random. Those from `tx.new_id()` begin with a time and a counter, which could hint
// at what else has been saved, such as a draft.
pub fn new() -> Text { codec.hex(Random.bytes(16)) }
