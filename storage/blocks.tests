// Stands in for the blocks where a test expects none to be read. It's empty, so reading one panics.
pub fn unreadable_blocks() -> Blocks { Blocks(1) }
