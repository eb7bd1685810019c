// Saving a transaction.
//
// Whoever restores a backup takes no lock. If they replace the folder, a transaction stays with the
// one that it has open. If they replace its files, a commit notices before its next step, and
// fails.
part of store

// Makes all of the transaction's changes durable, in one step. If it fails, the store has all of
// them or none.
pub fn Store.commit(take self) {
  // The head never points to nodes that a power cut could lose: each one was added before the
  // flush, and was written before the sync. A new file's name has been synced too.
  claim before save_head(_, _) { blocks.all_writes_are_synced() }
  claim before save_head(_, _) {
    after io.Folder.create_new(_, _, _) returned _ { io.Folder.sync returned _ }
  }

  claim before Blocks.add(_, _) { Blocks.flush never called }
  claim before io.File.write_at(_, _, _) { save_head never called }
  claim if succeeds { save_head returned _ }

  // The head has the root from after the changes, and the end from after the flush.
  claim before save_head(_, head) {
    (any Tree.update(updated, _) returned _ { head.root == updated.root })
      and any Blocks.flush(flushed) returned _ { head.end == flushed.end }
  }

  // A data file stays until a head that names another is durable, unless no head has named it yet.
  claim never uses io.Folder.remove except [remove_data_file, unmark]
  claim before remove_data_file(_, removed) {
    removed > @generation or (last save_head(_, head) returned _ and head.generation != removed)
  }

  // The files are checked between the flush and the new head, and again before it succeeds.
  claim before save_head(_, _) {
    after Blocks.flush(_) returned _ { Store.check_files returned _ }
  }

  claim if succeeds {
    after save_head(_, _) returned _ { Store.check_files returned _ }
  }

  // It only writes through a folder or a file that's open, since a path may now lead elsewhere.
  claim never uses files except [
    files.read,
    io.Folder.create_new,
    io.Folder.remove,
    io.Folder.save,
    io.Folder.sync,
    io.File.resize,
    io.File.sync,
    io.File.write_at,
  ]

  if @needs_rewrite() {
    @move_to_next_file()
  } else {
    @tree.update(@pending.iter().map((key, value) => Update { key, value }))
  }

  // A flush cuts the data file at this transaction's end, which would ruin a backup's.
  @check_files(@head)
  @tree.blocks.flush()

  // The flush takes a while. If a backup's files came meanwhile, its head mustn't be written over.
  @check_files(@head)
  saved = Head { generation: @generation, end: @tree.blocks.end, root: @tree.root }
  save_head(@home, saved)

  // If they came while the head was being saved, the change is lost. It mustn't be reported as
  // done, and no data file may be removed.
  @check_files(saved)

  // The change has been made, so this mustn't fail it. The next commit will try again.
  finish_rewrites(@home.folder, @generation) catch e {
    Log.line("the change was saved, but an old data file couldn't be removed: {e}")
  }
}

// Fails unless the folder has this head, and still has the transaction's data file.
fn Store.check_files(self, head: Head) {
  data_file = @home.folder.stat(@home.resolve(data_name(@generation)))
  if data_file is not some(stat) or not @tree.blocks.are_in(stat) or load_head(@home) != head {
    fail FolderProblem.replaced
  }
}
