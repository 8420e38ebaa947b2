// A queue of bytes, kept in chunks that are freed as they're read.

import leb128

pub const chunk_size = 4096

// A header is four numbers, which are always in one chunk.
pub const max_header_size = 4 * leb128.max_size

pub type Tape {
  // None of these is empty, and the first has been read up to `read_at`.
  pub readonly chunks: Deque<List<u8>> = Deque(),
  read_at: Int = 0,
}

pub fn Tape.new() -> Tape { Tape {} }

pub fn Tape.is_empty(self) -> Bool { @chunks.is_empty() }

pub fn Tape.write_header(edit self, numbers: [Int; 4]) {
  make_room(edit @chunks, max_header_size)
  edit chunk = @chunks[@chunks.size - 1]
  for number in numbers { leb128.put(edit chunk, u64(number)) }
}

pub fn Tape.write(edit self, bytes: [u8]) {
  var left = bytes
  while not left.is_empty() {
    make_room(edit @chunks, 1)
    edit chunk = @chunks[@chunks.size - 1]
    piece = left.first_items(chunk_size - chunk.size)
    chunk.extend(piece)
    left = left[piece.size..]
  }
}

// Reads one of a header's numbers.
pub fn Tape.read_number(edit self) -> Int {
  var end = @read_at
  number = leb128.read(@chunks[0], edit end) else panic("a packet's header is cut short")
  @skip_to(end)
  Int(number)
}

pub fn Tape.read(edit self, size: Size) -> List<u8> {
  var bytes = List<u8>()
  bytes.reserve_exact(size)
  while bytes.size < size {
    piece = @chunks[0][@read_at..].first_items(size - bytes.size)
    bytes.extend(piece)
    @skip_to(@read_at + piece.size)
  }

  bytes
}

// Moves to a position in the first chunk, and drops the chunk if that's its end.
fn Tape.skip_to(edit self, end: Int) {
  if end < @chunks[0].size {
    @read_at = end
  } else {
    @chunks.pop_front()
    @read_at = 0
  }
}

// Adds a chunk, unless the last one has this much room.
fn make_room(edit chunks: Deque<List<u8>>, room: Size) {
  if chunks.is_empty() {
    // The first grows as it's filled, since a tape may never hold much.
    chunks.push_back([])
  } else if chunk_size - chunks[chunks.size - 1].size < room {
    chunks.push_back([])
    chunks[chunks.size - 1].reserve_exact(chunk_size)
  }
}
