// The file that `--recovered` names. A signal cancels none of these calls, since packets are still
// recovered while the receivers are being stopped.
import file_changes
import io
import logging
import tasks

pub type RecoveredFile {
  file: io.File,
  size: Int = 0,  // Of the whole lines.
  pub readonly has_failed: Bool = false,
  // Only proofs keep this: the lines that have been written whole.
  pub readonly written: ProofOnly<List<u8>> = proof_only([]),
}
  claim @size == @written.size

pub fn RecoveredFile.create(path: Path) -> RecoveredFile {
  claim if succeeds { result.written.is_empty() }

  RecoveredFile { file: tasks.uncanceled(forever, () => file_changes.create(path)) }
}

// Returns whether the whole line was written.
pub fn RecoveredFile.add(edit self, line: Str) -> Bool {
  proved require not @has_failed
  claim before io.File.write_at(_, at, data) { at == old @size and data == line.bytes }
  claim result == (io.File.write_at returned _) and @has_failed == not result
  claim @written == if result { old @written + line.bytes } else { old @written }

  tasks.uncanceled(forever, () => @file.write_at(@size, line)) catch e {
    logging.error("can't write recovered packets", [("cause", "{e}")])
    @has_failed = true

    // A part of a line would spoil the archive. A pipe or a device can't be cut, though.
    tasks.uncanceled(forever, () => @file.resize(@size)) catch _ {}
    return false
  }

  @size += line.size
  @written = proof_only(@written + line.bytes)
  true
}

// This has its own error, since it's the lines which count as recovered that are then in doubt.
pub fn RecoveredFile.sync(edit self) {
  tasks.uncanceled(forever, () => @file.sync()) catch e {
    logging.error("can't sync recovered packets", [("cause", "{e}")])
    @has_failed = true
  }
}
