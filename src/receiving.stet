// Takes in a file's bytes. A new file is stored. One that's sent again is compared with its
// receipt, and replaces the stored copy if that's lost or damaged. landing.stet and mending.stet
// make the changes.
import codec
import error
import sha256 { Sha256 }
import tasks
import server/attachments { File }
import server/blobs
import server/http { Request, Response, SignedIn }
import server/rules
import ./access
import ./arrivals { Wait }
import ./attempts
import ./cutoff
import ./landing
import ./mending
import ./state { FileKey, database }
import ./units { Bytes }

// Stores the body, and sends the `reply` for it once it's saved.
pub fn new_file(
  caller: SignedIn<Text>,
  edit out: http.Stream,
  request: Request,
  key: FileKey,
  bytes: Bytes,
  reply: pure fn(File) -> Response,
) {
  // Nothing here sets a deadline on an upload's wait, or turns it away afterward.
  claim never uses tasks except [attempts.sweep, attempts.begin, attachments.receive]
  claim after attempts.begin returned _ { attachments.receive called }

  attempts.run(ticket => {
    attempts.begin(caller, key.0, (state, tx) => {
      claim succeeds == (landing.begin returned _)
      claim (fails Wait(_)) == (landing.begin failed Wait(_))

      landing.begin(edit state, tx, key, ticket, bytes)
    })

    attachments.receive(
      request,
      rules.caller(caller).ignore_idempotency_key(),  // Its stored reply would outlast the file.
      database.upload_folder(),
      bytes,
      edit out,
      database,
      (_, _) => key.0,  // `begin` and `complete` check the caller.
      (state, tx, file) => {
        landing.complete(edit state, tx, key, ticket, file)
        reply(file)
      },
    )
  })
}

// A detector that missed a reply sends the file again, and so does one whose download failed. If
// the stored copy is good, that takes no space, and replaces nothing.
pub fn again(
  caller: SignedIn<Text>,
  edit out: http.Stream,
  request: Request,
  key: FileKey,
  bytes: Bytes,
  file: File,
) {
  if bytes != file.blob.size { fail mending.name_taken() }
  check_copy(file) catch e {
    attempts.run(ticket => mend(caller, edit out, request, key, ticket, file, e.cause is :missing))
    return attempts.sweep_or_log()  // This gives back the mend's room before the reply.
  }

  check_same_body(request, edit out, file)

  // The body may have taken hours, in which the file could be damaged or expire.
  check_copy(error.found(database.read(request, state => access.own_file(state, caller.id, key))))
}

// Fails if a download would, since the library checks each block that it reads. The kit has no docs
// for server/blobs, but no other way to read a stored file, so mending.tests pins down what it
// does.
fn check_copy(file: File) {
  blobs.read(database.upload_folder(), file.blob, 0, file.blob.size, _ => {})
}

fn check_same_body(request: Request, edit out: http.Stream, file: File) {
  var hash = Sha256()
  out.each_chunk(request, chunk => hash.add(chunk))
  if codec.hex(hash.digest()) != file.sha256 { fail mending.name_taken() }
}

fn mend(
  caller: SignedIn<Text>,
  edit out: http.Stream,
  request: Request,
  key: FileKey,
  ticket: Str,
  bad: File,
  is_lost: Bool,
) {
  attempts.begin(caller, key.0, (state, tx) => {
    mending.begin(edit state, tx, key, ticket, bad, is_lost)
  }) catch refusal {
    check_same_body(request, edit out, bad)  // Other bytes get `name_taken`, with or without room.
    fail refusal
  }

  // The new copy has to stop arriving once its room is gone.
  is_mended = cutoff.run_while(
    edit out,
    state => arrivals.is_under_way(state, :mend, key, ticket),
    stream => attachments.create(
      caller,
      key.0,
      database.upload_folder(),
      bad.blob.size,
      () => stream.next_chunk(request),
      database,
      (state, tx, file) => mending.complete(edit state, tx, key, ticket, file),
    ),
  )

  // Either it gave way to an upload, or its dataset has expired.
  if not is_mended {
    fail if database.state().files.has(key) { mending.no_room() } else { error.not_found() }
  }
}
