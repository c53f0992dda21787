// Reads the stored log.
import ./positions { Piece }
import ./refusal { Refusal }
import ./state { max_chunk_size, State }

// A read stops at either limit, so that a long piece or one of tiny chunks can't hold up others.
pub const max_read_size = max_chunk_size
const max_chunks_per_read = 4096

// Returns the first bytes of a piece, and always at least one.
pub fn read(state: State, piece: Piece) -> List<u8> {
  timeline = state.timeline(piece.timeline)
  timeline.check_reaches(piece.start)
  timeline.check_reaches(piece.end)
  if not state.is_whole(piece) { fail Refusal.trimmed }

  earlier = state.chunks.all().under(piece.timeline).through((piece.timeline, piece.start))
  [first] = earlier.reversed().limit(1).keys() else panic("the piece's first chunk is stored")
  end = min(piece.end, piece.start + max_read_size)

  var bytes = List<u8>()
  for row in state.chunks.all()
      .from(first)
      .before((piece.timeline, end))
      .limit(max_chunks_per_read) {
    (_, start) = row.key()
    chunk = row.value().bytes
    next = piece.start + bytes.size
    if not (start <= next < start + chunk.size) { panic("the piece's chunks follow each other") }
    bytes.extend(chunk[next - start..min(chunk.size, end - start)])
  }

  bytes
}
