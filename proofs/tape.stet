// How a tape's bytes follow from its chunks.
part of tape

proof fn first_chunk(chunks: [List<u8>]) {
  require chunks.size > 0
  claim joined(chunks) == chunks[0] + joined(chunks[1..])
}

proof fn extends_last(before: [List<u8>], after: [List<u8>], bytes: [u8]) {
  spec last = before.size - 1

  require last >= 0 and after.size == before.size
  require after[..last] == before[..last] and after[last] == before[last] + bytes

  claim joined(after) == joined(before) + bytes
}

// If a number can be read from the start of the tape without leaving its chunk, it's the one that
// was written there.
proof fn reads_whole_number(chunk: [u8], tape: [u8], number: Int) {
  require 0 <= number <= Int.max_value()
  require chunk.is_prefix_of(tape) and written(number).is_prefix_of(tape)
  require leb128.end(chunk, 0) > 0
  claim leb128.end(chunk, 0) == written(number).size and leb128.first(chunk) == number

  // Only a number's last byte is below 128, so the read can't have stopped before that.
  continues(number)
}

proof fn continues(number: Int) {
  require number >= 0
  claim every at in 0..written(number).size - 1 { written(number)[at] >= 128 }

  if number >= 128 { continues(number / 128) }
}
