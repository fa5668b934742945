// How the scans' files are counted, in number and in bytes.
part of state

// ## Numbers of files

// A scan counts as its `max_files` until it finishes, and then as the files that it has.
pub spec fn State.files_counted(self) -> Int {
  @scans.entries().sum(entry => match entry.1.stage {
    :waiting | :admitted => entry.1.max_files
    :finished(_) | :collected(_) => @files.count_in(:under(entry.0))
  })
}

pub fn State.count_files(self) -> Int {
  claim result == @files_counted()

  // A proof can't follow a count that's made inside `map_scans`.
  @map_scans((id, scan) => (id, files_promised(scan)))
    .sum(((id, promised)) => @counts_as(id, promised))
}

fn State.counts_as(self, id: Str, promised: Int?) -> Int { promised else @files.count_under(id) }

fn files_promised(scan: Scan) -> Int? {
  if scan.stage is :waiting | :admitted { scan.max_files } else { none }
}

// No scan has more files than it counts as, saved or arriving.
pub spec fn State.keeps_to_max_files(self) -> Bool {
  every id: Text { @file_count(id) <= allowed_files(@scans.row(id)) }
}

pub spec fn State.file_count(self, id: Str) -> Int {
  @files.count_in(:under(id)) + @uploads.count_in(:under(id))
}

spec fn allowed_files(row: Scan?) -> Int {
  if row is some(scan) and scan.stage is not :waiting { scan.max_files } else { 0 }
}

// Only a new scan raises the files counted, and not above the limit.
spec fn is_count_allowed(before: State, after: State) -> Bool {
  after.files_counted() <= before.files_counted()
    or (after.scans.size() > before.scans.size() and after.files_counted() <= after.max_files)
}

pub proof fn new_state_keeps_to_max_files() { claim State {}.keeps_to_max_files() }

// ## Bytes

// Each scan's stored bytes are the sum of its files' sizes, and no file's bytes go uncounted.
pub spec fn State.counts_its_files(self) -> Bool {
  every id: Text { @file_bytes(id) == (@scans.row(id)?.stored else 0) }
}

pub spec fn State.file_bytes(self, id: Str) -> Int {
  @files.entries().sum(entry => if entry.0.0 == id { entry.1.file.blob.size } else { 0 })
}

// Likewise for incoming bytes, and only an admitted scan has uploads under way.
pub spec fn State.counts_its_uploads(self) -> Bool {
  (every id: Text { @upload_bytes(id) == (@scans.row(id)?.incoming else 0) })
    and (every id: Text {
      if @scans.row(id) is some(scan) { scan.stage is :admitted or scan.incoming == 0 }
    })
    and every id: Text, name: Text {
      if @uploads.row((id, name)) is some(upload) {
        upload.scan == id and @scans.row(id)?.stage == :admitted
      }
    }
}

pub spec fn State.upload_bytes(self, id: Str) -> Int {
  @uploads.entries().sum(entry => if entry.0.0 == id { entry.1.bytes } else { 0 })
}

pub proof fn no_rows_no_bytes(state: State, id: Str) {
  claim if every name: Text { state.files.row((id, name)) is none } { state.file_bytes(id) == 0 }
  claim if every name: Text { state.uploads.row((id, name)) is none } {
    state.upload_bytes(id) == 0
  }
}

pub proof fn new_state_counts_its_bytes() {
  claim State {}.counts_its_files() and State {}.counts_its_uploads()
}
