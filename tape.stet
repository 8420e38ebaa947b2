// A queue of bytes, kept in chunks that are freed as they're read.

part proofs/tape

import leb128

pub const chunk_size = 4096

// A header is four numbers, which are always in one chunk.
pub const max_header_size = 4 * leb128.max_size

pub type Tape {
  // The first has been read up to `read_at`.
  pub readonly chunks: Deque<List<u8>> = Deque(),
  read_at: Int = 0,
}
  claim every chunk in @chunks.items() { chunk.size > 0 }
  claim if @chunks.is_empty() { @read_at == 0 } else { 0 <= @read_at < @chunks[0].size }

// The bytes that have been written and not read.
pub spec fn Tape.unread(self) -> [u8] { joined(@chunks.items())[@read_at..] }

spec fn joined(chunks: [List<u8>]) -> [u8] {
  claim if chunks.size > 0 { result.size >= chunks[0].size }

  prove if chunks.size > 0 { chunks == [chunks[0]] + chunks[1..] }

  chunks.flat_map(chunk => chunk)
}

// How a number is written. A negative one can't be.
pub spec fn written(number: Int) -> [u8] {
  claim result.size > 0

  leb128.encoding(max(number, 0))
}

pub spec fn header(a: Int, b: Int, c: Int, d: Int) -> [u8] {
  written(a) + written(b) + written(c) + written(d)
}

pub fn Tape.new() -> Tape {
  claim result.unread() == []

  Tape {}
}

pub fn Tape.is_empty(self) -> Bool {
  claim result == (@unread().size == 0)

  @chunks.is_empty()
}

pub fn Tape.write_header(edit self, numbers: [Int; 4]) {
  claim numbers[0] >= 0 and numbers[1] >= 0 and numbers[2] >= 0 and numbers[3] >= 0
  claim @unread() == old @unread() + header(numbers[0], numbers[1], numbers[2], numbers[3])

  make_room(edit @chunks, max_header_size)
  spec before = @chunks.items()
  edit chunk = @chunks[@chunks.size - 1]
  for number in numbers { put(edit chunk, number) }
  proof extends_last(
    before,
    @chunks.items(),
    header(numbers[0], numbers[1], numbers[2], numbers[3]),
  )
}

pub fn Tape.write(edit self, bytes: [u8]) {
  claim @unread() == old @unread() + bytes

  var left = bytes
  while not left.is_empty() {
    invariant joined(@chunks.items()) + left == joined(old @chunks.items()) + bytes
    decreases left.size

    make_room(edit @chunks, 1)
    spec before = @chunks.items()
    edit chunk = @chunks[@chunks.size - 1]
    piece = left.first_items(chunk_size - chunk.size)
    chunk.extend(piece)
    proof extends_last(before, @chunks.items(), piece)
    left = left[piece.size..]
  }
}

// Reads one of a header's numbers.
internal fn Tape.read_number(edit self, next: ProofOnly<Int>) -> Int {
  proved require next >= 0 and written(next).is_prefix_of(@unread())
  claim result == next and old @unread() == written(next) + @unread()

  var end = @read_at
  number = leb128.read(@chunks[0], edit end) else panic("a packet's header is cut short")
  proof first_chunk(@chunks.items())
  proof reads_whole_number(@chunks[0][@read_at..], @unread(), next)
  @skip_to(end)
  Int(number)
}

pub fn Tape.read(edit self, size: Size) -> List<u8> {
  claim result.size == size and old @unread() == result + @unread()

  var bytes = List<u8>()
  bytes.reserve_exact(size)
  while bytes.size < size {
    decreases size - bytes.size

    piece = @chunks[0][@read_at..].first_items(size - bytes.size)
    bytes.extend(piece)
    @skip_to(@read_at + piece.size)
  }

  bytes
}

// Moves to a position in the first chunk, and drops the chunk if that's its end.
fn Tape.skip_to(edit self, end: Int) {
  proved require not @chunks.is_empty() and @read_at <= end <= @chunks[0].size
  claim old @unread() == (old @chunks)[0][old @read_at..end] + @unread()

  proof first_chunk(@chunks.items())
  if end < @chunks[0].size {
    @read_at = end
  } else {
    @chunks.pop_front()
    @read_at = 0
  }
}

// Adds a chunk, unless the last one has this much room.
fn make_room(edit chunks: Deque<List<u8>>, room: Size) {
  proved require room <= chunk_size
  claim chunks.items() == old chunks.items() or chunks.items() == old chunks.items() + [[]]
  claim chunks.size > 0 and chunks[chunks.size - 1].size + room <= chunk_size
  claim joined(chunks.items()) == joined(old chunks.items())

  if chunks.is_empty() {
    // The first grows as it's filled, since a tape may never hold much.
    chunks.push_back([])
  } else if chunk_size - chunks[chunks.size - 1].size < room {
    chunks.push_back([])
    chunks[chunks.size - 1].reserve_exact(chunk_size)
  }
}

inline fn put(edit chunk: List<u8>, number: Int) {
  claim number >= 0 and chunk == old chunk + written(number)

  leb128.put(edit chunk, u64(number))
}
