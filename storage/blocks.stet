// The blocks that hold the bytes of long strings, and the count of dead bytes in each.
//
// Each entry that's made here has to be released exactly once, when it leaves its vector.
part repacking

import ./entry { Entry, Span, max_inline_size, max_size }
import ./landmark { Landmark }
import ./shares { Shares }

// An offset into a block has to fit in an entry.
pub type BlockSize = Int where 1 <= it <= max_size

// How many entries ahead a loop should call `prefetch`.
pub const prefetch_distance = 16

// A byte is live while some entry refers to it, and dead from then on.
pub data BlockUsage { id: u32, live_bytes: Size, dead_bytes: Size }

type Block { bytes: List<u8> = [], live_bytes: Size = 0, shares: Shares = Shares() }

// Adds bytes that have one reference each, and returns their offset.
fn Block.append(edit self, bytes: [u8]) -> u32 {
  offset = u32(@bytes.size)
  @bytes.extend(bytes)
  @live_bytes += bytes.size
  offset
}

pub type Blocks {
  block_size: BlockSize,
  slots: List<Block> = [],
  open: u32? = none,       // The block that new strings are added to.
  vacant: List<u32> = [],  // The slots whose blocks were freed, which new blocks take first.
  pub readonly landmark: Landmark = Landmark(""),
  pub readonly live_bytes: Size = 0,
  pub readonly dead_bytes: Size = 0,
}

pub fn Blocks.new(block_size: BlockSize) -> Blocks { Blocks { block_size } }

// All reading of a block's bytes goes through here.
pub fn Blocks.bytes(self, span: Span) -> [u8] {
  from self

  @slots[span.block].bytes[span.offset..span.end()]
}

pub inline fn Blocks.string(self, entry: Entry) -> [u8] {
  if entry.span() is some(span) { @bytes(span) } else { entry.stored_bytes() }
}

// A string and whatever follows it in its block, so that it can be loaded in whole words.
pub inline fn Blocks.string_and_beyond(self, entry: Entry) -> [u8] {
  if entry.span() is some(span) {
    @slots[span.block].bytes[span.offset..]
  } else {
    entry.stored_bytes()
  }
}

// A hint that a string will soon be read, from `offset` on.
pub inline fn Blocks.prefetch(self, entry: Entry, offset: Size) {
  if entry.span() is some(span) { @slots[span.block].bytes.prefetch(span.offset + offset) }
}

// The same, for a string that will be read to its end.
pub inline fn Blocks.prefetch_rest(self, entry: Entry, offset: Size) {
  @prefetch(entry, offset)
  @prefetch(entry, entry.size())
}

pub fn Blocks.usage(self) -> List<BlockUsage> {
  var usage = List<BlockUsage>()
  for id, block in @slots {
    if block.bytes.is_empty() { continue }
    dead_bytes = block.bytes.size - block.live_bytes
    usage.push(BlockUsage { id: u32(id), live_bytes: block.live_bytes, dead_bytes })
  }

  usage
}

// Makes a string's entry, and copies the string into a block if it's long.
pub fn Blocks.add(edit self, string: [u8]) -> Entry {
  require string.size <= max_size

  if string.size <= max_inline_size { return Entry.short(string) }

  // The landmark can only change while no entry has a hint.
  if @live_bytes == 0 { @landmark = Landmark(string) }
  span = @store(string)
  Entry.hinted(string, span, @landmark.hint(string))
}

// Makes a second entry for the same string.
pub fn Blocks.share(edit self, entry: Entry) -> Entry {
  if entry.span() is some(span) { @share_span(span) }
  entry
}

// Makes an entry for part of a string, beside the string's own.
pub fn Blocks.share_part(edit self, entry: Entry, start: Int, end: Int) -> Entry {
  require 0 <= start <= end <= entry.size()

  @share(@uncounted_part(entry, start, end))
}

// Cuts an entry down to part of its string.
pub fn Blocks.narrow(edit self, edit entry: Entry, start: Int, end: Int) {
  require 0 <= start <= end <= entry.size()

  narrowed = @uncounted_part(entry, start, end)
  if entry.span() is some(span) and not narrowed.is_inline() {
    if start > 0 { @release_span(span.part(0, start)) }
    if end < span.size { @release_span(span.part(end, span.size)) }
  } else {
    @release(entry)
  }

  entry = narrowed
}

// The entry for part of a string. The caller has to account for its reference.
fn Blocks.uncounted_part(self, entry: Entry, start: Int, end: Int) -> Entry {
  require 0 <= start <= end <= entry.size()

  bytes = @string(entry)[start..end]
  if entry.span() is some(span) and bytes.size > max_inline_size {
    Entry.long(bytes, span.part(start, end))
  } else {
    Entry.short(bytes)
  }
}

// Adds a reference to each byte of a span, all of which are live.
fn Blocks.share_span(edit self, span: Span) {
  @slots[span.block].shares.add(span.offset, span.end())
}

pub fn Blocks.release(edit self, entry: Entry) {
  if entry.span() is some(span) { @release_span(span) }
}

// Drops one reference to each byte of a span, and frees its block if no byte there is live.
fn Blocks.release_span(edit self, span: Span) {
  edit block = @slots[span.block]
  died = block.shares.remove(span.offset, span.end())
  block.live_bytes -= died
  @live_bytes -= died
  @dead_bytes += died
  if block.live_bytes == 0 { @free(span.block) }
}

fn Blocks.free(edit self, id: u32) {
  @dead_bytes -= @slots[id].bytes.size
  @slots[id] = Block {}
  @vacant.push(id)
  if @open == id { @open = none }
}

fn Blocks.store(edit self, bytes: [u8]) -> Span {
  require bytes.size <= max_size

  id = @block_with_room(bytes.size)
  offset = @slots[id].append(bytes)
  @live_bytes += bytes.size
  Span { block: id, offset, size: u32(bytes.size) }
}

fn Blocks.block_with_room(edit self, size: Size) -> u32 {
  if size > @block_size { return @new_block() }
  if @open is some(id) {
    if @slots[id].bytes.size + size <= @block_size { return id }
    @slots[id].bytes.shrink_to_fit()
  }

  id = @new_block()
  @open = id
  id
}

fn Blocks.new_block(edit self) -> u32 {
  if @vacant.pop() is some(id) { return id }
  @slots.push(Block {})
  u32(@slots.size - 1)
}
