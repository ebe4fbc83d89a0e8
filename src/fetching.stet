// Gets the header or a block, from a download that's in memory or by a caller's `fetch`.
//
// The two kinds stay apart for speed and for the claims. A block in memory is borrowed, since
// copying it would make a `catch_up` that finds nothing new four times as slow. And claims about
// memory speak of the bytes themselves, where those about a `fetch` can only speak of what its
// calls gave.

part of volume

type HeaderBytes = [u8; blocks.header_size]

// Returns the header's bytes, if they're held.
inline fn header_in(download: [u8], held: [ByteRange]) -> HeaderBytes? {
  proved require are_apart(held) and every range in held { range.end <= download.size }
  claim (result is not none) == spans(held, 0, 20)
  claim if result is some(bytes) { bytes == download[..20] }

  if not has_header(held) { return none }

  var bytes = [u8(0); blocks.header_size]
  bytes.copy_from(download[..blocks.header_size])
  bytes
}

fn fetch_header<E>(held: [ByteRange], fetch: fn(Size, edit [u8]) fails E) -> HeaderBytes? fails E {
  proved require are_apart(held)

  if not has_header(held) { return none }

  var bytes = [u8(0); blocks.header_size]
  call_fetch(0, edit bytes, fetch)
  bytes
}

fn has_header(held: [ByteRange]) -> Bool {
  proved require are_apart(held)
  claim result == spans(held, 0, 20)

  ranges.reach(held, 0) >= blocks.header_size
}

// One block of either kind of download, so that the code which looks at blocks is written once.
type Block = borrowed([u8]) | fetched(List<u8>)

fn Block.bytes(self) -> [u8] {
  match self {
    :borrowed(bytes) => bytes
    :fetched(bytes) => bytes
  }
}

fn Volume.borrow_block(self, download: [u8], held: [ByteRange], block: u32) -> Block {
  from download
  require (Int(block) + 1) * @header.block_size <= download.size
  claim result.bytes().size == @header.block_size
  claim every title: Title {
    if @holds_block_of(title, held, block) and title.is_held(download, held) {
      result.bytes() == title.block(block)
    }
  }

  offset = @offset_of(block)
  :borrowed(download[offset..offset + @header.block_size])
}

fn Volume.fetch_block<E>(
  self,
  held: [ByteRange],
  block: u32,
  fetch: fn(Size, edit [u8]) fails E,
) -> Block fails E {
  from constants
  claim if succeeds { result.bytes().size == @header.block_size }
  claim every title: Title {
    every download: List<u8> {
      if @holds_block_of(title, held, block)
          and title.is_held(download, held)
          and is_fetched_from(download) {
        succeeds and result.bytes() == title.block(block)
      }
    }
  }

  offset = @offset_of(block)
  proof titles.held_bytes_are_right(held, offset, offset + @header.block_size)
  var bytes = List.filled(@header.block_size, u8(0))
  call_fetch(offset, edit bytes, fetch)
  :fetched(bytes)
}

// `fetch` is only called here, so that claims can name its calls.
fn call_fetch<E>(at: Size, edit into: [u8], fetch: fn(Size, edit [u8]) fails E) fails E {
  fetch(at, edit into)
}
