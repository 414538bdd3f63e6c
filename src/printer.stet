// Writes rows to standard output, and keeps a record of them for proofs.
must only panic explicitly

import io

// A proof can't follow standard output across cores, so this notes each write for it.
pub type Printer { pub readonly printed: ProofOnly<List<u8>> = proof_only([]) }

pub fn Printer.new() -> Printer { Printer {} }

pub fn Printer.print(edit self, bytes: [u8]) {
  claim if succeeds { io.printed() == bytes and @printed == old @printed + bytes }

  io.write_stdout(bytes)
  @printed = proof_only(@printed + bytes)
}
