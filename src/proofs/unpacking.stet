// What `play` and `play_overlapped` do for each piece, as one call that a claim can be about.
part of unpacking

// Each piece is just that part of the recording that the body stands for.
pub fn Packed.play_piece(self, number: Count) -> Piece? {
  require number < @piece_count()

  spec start = number * @sizes.piece
  spec end = min(start + @sizes.piece, @size())
  claim every contents: List<u8> {
    if succeeds
        and result is some(piece)
        and source.reads_agree_with(contents)
        and @is_of(contents) {
      bits.flags_of(piece.bytes, 0, piece.size) == @recording_in(contents)[start..end]
    }
  }

  @job(number).play()
}
