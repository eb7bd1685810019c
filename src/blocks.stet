// A data file, as blocks that are added at its end and never changed.
import crc
import file_details
import io
import system

// Each flush starts on a new page, so a write that's torn can't harm an earlier one.
const page_size = 4096

// Whoever points to a block also holds its checksum, so a misplaced or stale block is caught too.
pub data Address { offset: Size, size: u32, checksum: u32 }

pub data Damaged { problem: Text }

pub type Blocks {
  file: io.File,
  // Where the flushed blocks end. The file may go on past it, with what a crash left behind.
  pub readonly end: Size,
  // The whole file's size when it was opened or last flushed. It's only kept to notice a backup
  // that's been copied over the file, which leaves it the same file.
  file_size: Int,
  unwritten: List<u8> = [],
}

pub fn Blocks.new(take file: io.File, end: Size) -> Blocks {
  Blocks { file_size: file.size(), file, end }
}

// Whether this describes the data file, with the size that it was found or left with.
pub fn Blocks.are_in(self, stat: system.Stat) -> Bool {
  stat.is_same_file(@file.stat()) and stat.size == @file_size
}

pub fn Blocks.has_other_names(self) -> Bool { file_details.metadata_of(@file).links > 1 }

// Reads a block that has been flushed.
pub fn Blocks.read(self, address: Address) -> List<u8> {
  claim if succeeds { crc.crc32c(0, result) == address.checksum }

  block = @file.read_exact(address.offset, address.size)
    else fail Damaged { problem: "{@file.name} is cut short" }
  if crc.crc32c(0, block) != address.checksum {
    fail Damaged { problem: "{@file.name} has a bad block at byte {address.offset}" }
  }

  block
}

pub fn Blocks.add(edit self, block: [u8]) -> Address {
  claim result.offset == @end + (old @unwritten).size and result.size == block.size
  claim @end == old @end and @unwritten == old @unwritten + block

  offset = @end + @unwritten.size
  @unwritten.extend(block)
  Address { offset, size: u32(block.size), checksum: crc.crc32c(0, block) }
}

// Whether there has been a write, and each one has been followed by a sync that succeeded.
pub spec fn all_writes_are_synced() -> Bool {
  io.File.write_at returned _
    and io.File.write_at never failed
    and after io.File.write_at(_, _, _) returned _ { io.File.sync returned _ }
}

// Makes the added blocks durable.
pub fn Blocks.flush(edit self) {
  // They're all written, where `add` said that they would be.
  claim if succeeds {
    @unwritten.is_empty() and any io.File.write_at(_, at, written) returned _ {
      at == old @end and (old @unwritten).is_prefix_of(written) and @end == at + written.size
    }
  }

  claim if succeeds { all_writes_are_synced() }
  claim before io.File.resize(_, _) { io.File.write_at never called }

  // Nothing before the old end is written over or cut off.
  claim before io.File.resize(_, size) { size >= old @end }
  claim before io.File.write_at(_, at, _) { at >= old @end }

  @unwritten.grow_to(@unwritten.size.round_up(page_size), 0)

  // Bytes whose sync failed in an earlier run may never reach the disk, even if they're written
  // again.
  @file.resize(@end)
  @file.write_at(@end, @unwritten)
  @file.sync()
  @end += @unwritten.size
  @file_size = @end
  @unwritten.clear()
}
