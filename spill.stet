// The far end of a deep queue. Its packets won't be needed for a long time, so they're packed end
// to end, which saves a slot for each and the rounding of its allocation.

import leb128
import ./queue { Contents, Packet }

const chunk_size = 4096

// A packet starts with four numbers, which are always in one chunk.
const max_header_size = 4 * leb128.max_size

// Takes the place of a size, for a packet whose contents are in `set_aside`.
const not_packed = chunk_size + 1

pub type Spill {
  // None of these is empty, and the first has been read up to `read_at`.
  chunks: Deque<List<u8>> = Deque(),
  read_at: Int = 0,
  // Bytes that are shared with other queues, or too many to be worth copying.
  set_aside: Deque<Contents> = Deque(),
}

pub fn Spill.new() -> Spill { Spill {} }

pub fn Spill.is_empty(self) -> Bool { @chunks.is_empty() }

pub fn Spill.push(edit self, take packet: Packet) {
  Packet { id, cells, sent_at, contents } = take packet
  edit chunk = @chunk_with_room(max_header_size)
  for number in [id, cells, sent_at] { leb128.put(edit chunk, u64(number)) }

  if contents is :unicast(bytes) and bytes.size <= chunk_size {
    leb128.put(edit chunk, u64(bytes.size))
    @write(bytes)
  } else {
    leb128.put(edit chunk, not_packed)
    @set_aside.push_back(contents)
  }
}

pub fn Spill.pop(edit self) -> Packet {
  require not @is_empty()

  id = @read_number()
  cells = @read_number()
  sent_at = @read_number()
  size = @read_number()
  contents: Contents = if size == not_packed {
    @set_aside.pop_front() else panic("a packet's contents weren't set aside")
  } else {
    :unicast(@read(size))
  }

  Packet { id, cells, sent_at, contents }
}

fn Spill.chunk_with_room(edit self, room: Size) -> edit List<u8> {
  if @chunks.is_empty() {
    // The first grows as it's filled, since a spill may never hold much.
    @chunks.push_back([])
  } else if chunk_size - @chunks[@chunks.size - 1].size < room {
    @chunks.push_back([])
    @chunks[@chunks.size - 1].reserve_exact(chunk_size)
  }

  @chunks[@chunks.size - 1]
}

fn Spill.write(edit self, bytes: [u8]) {
  var left = bytes
  while not left.is_empty() {
    edit chunk = @chunk_with_room(1)
    piece = left.first_items(chunk_size - chunk.size)
    chunk.extend(piece)
    left = left[piece.size..]
  }
}

fn Spill.read_number(edit self) -> Int {
  number = leb128.read(@chunks[0], edit @read_at) else panic("a packet's header is cut short")
  @drop_chunk_if_read()
  Int(number)
}

fn Spill.read(edit self, size: Size) -> List<u8> {
  var bytes = List<u8>()
  bytes.reserve_exact(size)
  while bytes.size < size {
    piece = @chunks[0][@read_at..].first_items(size - bytes.size)
    bytes.extend(piece)
    @read_at += piece.size
    @drop_chunk_if_read()
  }

  bytes
}

fn Spill.drop_chunk_if_read(edit self) {
  if @read_at < @chunks[0].size { return }
  @chunks.pop_front()
  @read_at = 0
}
