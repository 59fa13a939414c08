// The blocks that hold the bytes of long strings.
import ./entry { Entry, Span, max_inline_size, max_size }

// An offset into a block has to fit in an entry.
pub type BlockSize = Int where 1 <= it <= max_size

type Block { bytes: List<u8> = [] }

pub type Blocks {
  block_size: BlockSize,
  slots: List<Block> = [],
  open: u32? = none,  // The block that new strings are added to.
}

pub fn Blocks.new(block_size: BlockSize) -> Blocks { Blocks { block_size } }

// All reading of a block's bytes goes through here.
pub fn Blocks.bytes(self, span: Span) -> [u8] {
  from self

  @slots[span.block].bytes[span.offset..span.end()]
}

pub fn Blocks.string(self, entry: Entry) -> [u8] {
  if entry.span() is some(span) { @bytes(span) } else { entry.stored_bytes() }
}

// Makes a string's entry, and copies the string into a block if it's long.
pub fn Blocks.add(edit self, string: [u8]) -> Entry {
  require string.size <= max_size

  if string.size <= max_inline_size { return Entry.short(string) }
  Entry.long(string, @store(string))
}

fn Blocks.store(edit self, bytes: [u8]) -> Span {
  require bytes.size <= max_size

  id = @block_with_room(bytes.size)
  edit block = @slots[id]
  offset = u32(block.bytes.size)
  block.bytes.extend(bytes)
  Span { block: id, offset, size: u32(bytes.size) }
}

fn Blocks.block_with_room(edit self, size: Size) -> u32 {
  if size > @block_size { return @new_block() }
  if @open is some(id) {
    if @slots[id].bytes.size + size <= @block_size { return id }
    @slots[id].bytes.shrink_to_fit()
  }

  id = @new_block()
  @open = id
  id
}

fn Blocks.new_block(edit self) -> u32 {
  @slots.push(Block {})
  u32(@slots.size - 1)
}
