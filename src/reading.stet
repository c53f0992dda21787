// Reads the stored log.
import ./positions { Piece }
import ./refusal { Refusal }
import ./state { max_chunk_size, State }

// A read stops at either limit, so that a long piece or one of tiny chunks can't hold up others.
pub const max_read_size = max_chunk_size
const max_chunks_per_read = 4096

// Returns the first bytes of a piece, and always at least one.
pub fn read(state: State, piece: Piece) -> List<u8> {
  // It's refused only if part of the piece was never written, or has been trimmed.
  claim succeeds
    == every position in piece.start..piece.end { state.is_readable(piece.timeline, position) }
  claim if succeeds {
    1 <= result.size <= min(piece.end - piece.start, max_read_size)
  }

  // **Reading.** Each byte is the one that's stored for its position on that timeline.
  claim if succeeds {
    every offset, byte in result { state.has_stored(piece.timeline, piece.start + offset, byte) }
  }

  timeline = state.timeline(piece.timeline)
  timeline.check_reaches(piece.start)
  timeline.check_reaches(piece.end)
  if not state.is_whole(piece) { fail Refusal.trimmed }

  earlier = state.chunks.all().under(piece.timeline).through((piece.timeline, piece.start))
  [first] = earlier.reversed().limit(1).keys() else panic("the piece's first chunk is stored")
  prove first.0 == piece.timeline
  prove first.1 <= piece.start
  prove state.chunks.row(first) is not none
  end = min(piece.end, piece.start + max_read_size)

  var bytes = List<u8>()
  for row in state.chunks.all()
      .from(first)
      .before((piece.timeline, end))
      .limit(max_chunks_per_read) {
    invariant every offset, byte in bytes {
      state.has_stored(piece.timeline, piece.start + offset, byte)
    }

    invariant bytes.size <= end - piece.start
    invariant bytes.size >= 1 or (_rest.rows_left().has(first) and _rest.rows_allowed() > 0)

    (_, start) = row.key()
    chunk = row.value().bytes
    next = piece.start + bytes.size
    if not (start <= next < start + chunk.size) { panic("the piece's chunks follow each other") }
    prove row.key().0 == piece.timeline
    prove every position in next..start + chunk.size {
      state.has_stored(piece.timeline, position, chunk[position - start])
    } by {
      prove state.byte_in_chunk((piece.timeline, start), position) == chunk[position - start]
    }

    bytes.extend(chunk[next - start..min(chunk.size, end - start)])
  }

  bytes
}
