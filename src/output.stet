// A new file, with a note for proofs of what it holds. The proofs take std's Writer to do as it
// says, and this is the only place where they do.
import file_changes

pub type Output { writer: file_changes.Writer, pub readonly contents: ProofOnly<List<u8>> }

// Nothing has been added to the writer yet.
pub fn Output.new(take writer: file_changes.Writer) -> Output {
  claim result.contents.is_empty()

  Output { writer, contents: proof_only([]) }
}

pub fn Output.add(edit self, bytes: [u8]) {
  claim if succeeds { @contents == old @contents + bytes }
  claim if succeeds { file_changes.Writer.add(data: bytes) returned _ }

  @writer.add(bytes)
  @contents = proof_only(@contents + bytes)
}

pub fn Output.overwrite_start(edit self, bytes: [u8]) {
  proved require bytes.size <= @contents.size

  claim if succeeds { @contents == bytes + (old @contents)[bytes.size..] }
  claim if succeeds { file_changes.Writer.rewrite(at: 0, data: bytes) returned _ }

  @writer.rewrite(0, bytes)
  @contents = proof_only(bytes + @contents[bytes.size..])
}

pub fn Output.into_writer(take self) -> file_changes.Writer { take @writer }
