// The head file, which is a checksum and then a `Head`.
part of store

// `generation` is the data file's number, and `end` is where its committed part ends.
data Head { generation: Size = 0, end: Size = 0, root: Root = Root {} }

Head is Bytes { is_saved = true }

fn save_head(place: Home, head: Head) {
  claim if succeeds {
    any io.Folder.save(_, _, _, _, durable) returned _ { durable }
  }

  body = bytes.encode(head)
  place.folder.save(place.resolve("head"), concat([crc.crc32c(0, body).be_bytes(), body]))
}

fn load_head(place: Home) -> Head {
  saved = place.folder.read(place.resolve("head")) catch io.Error { reason: :missing, .. } {
    if place.is_displaced() { fail FolderProblem.replaced }

    // An interrupted `create` leaves an empty data file, and that's no store.
    if place.folder.list().any(entry => is_data_name(entry.name) and entry.stat.size > 0) {
      fail Damaged { problem: "the head file is missing" }
    }

    fail FolderProblem.no_store
  }

  if saved.be32(0) is not some(checksum) or checksum != crc.crc32c(0, saved[4..]) {
    fail Damaged { problem: "the head file has a bad checksum" }
  }

  bytes.try_decode<Head>(saved[4..]) else fail Damaged { problem: "the head file can't be read" }
}
