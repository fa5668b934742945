// The routes by which a scan's files come in and go out.
import codec
import error
import json { Json }
import sha256 { Sha256 }
import tasks
import server/attachments { File }
import server/blobs
import server/http { Request, Response, SignedIn }
import server/rules
import server/saved_state
import server/verbs { Verbs }
import ./access
import ./arrivals { Wait }
import ./attempts
import ./landing
import ./mending
import ./replies
import ./scan { FileName }
import ./state { FileKey, database }
import ./units { Bytes }

pub fn add_routes(edit router: http.Router<Text>) {
  // There's no other way to a stored file. package.stet keeps the other routes off the disk.
  claim never uses attachments.send except [get_file]
  claim never uses files except [
    attachments.send,
    attachments.receive,
    attachments.create,
    check_copy,
    saved_state.Store,
  ]

  // The CPU time is for an upload that has a long wait for expired data to be released.
  large = http.Options { max_body: units.max_bytes, stream_body: true, time_limit: 24h, cpu: 10s }
  router.with(large, group => group.write_stream("PUT /scans/:id/files/:name", put_file))
  router.read("GET /scans/:id/files", list_files)
  router.stream("GET /scans/:id/files/:name", get_file)
  router.background(() => attempts.keep_sweeping())
}

data Receipt is Json { name: Text, bytes: Int, sha256: Text }

fn receipt(status: u16, name: Str, file: File) -> Response {
  http.json_of(status, Receipt { name, bytes: file.blob.size, sha256: file.sha256 })
}

fn put_file(caller: SignedIn<Text>, edit out: http.Stream, id: Str, name: Str, request: Request) {
  // Nothing here sets a deadline on an upload's wait.
  claim never uses tasks except [find_own_file, receive_again, http.Stream.send, receive_new]

  _ = error.check_field("name", FileName.of(name), "isn't a plain file name")
  key: FileKey = (id, name)
  earlier = find_own_file(request, caller.id, key)
  if earlier is some(file) {
    receive_again(caller, edit out, request, key, file)
    return out.send(receipt(200, name, file))
  }

  receive_new(caller, edit out, request, key, body_size(request))
}

fn receive_new(
  caller: SignedIn<Text>,
  edit out: http.Stream,
  request: Request,
  key: FileKey,
  bytes: Bytes,
) {
  // Nothing here sets a deadline on an upload's wait, or turns it away afterward.
  claim never uses tasks except [attempts.sweep, attempts.begin, attachments.receive]
  claim after attempts.begin returned _ { attachments.receive called }

  (id, name) = key
  attempts.run(ticket => {
    attempts.begin(caller, id, (state, tx) => {
      claim succeeds == (landing.begin returned _)
      claim (fails Wait(_)) == (landing.begin failed Wait(_))

      landing.begin(edit state, tx, key, ticket, bytes)
    })

    attachments.receive(
      request,
      rules.caller(caller).ignore_idempotency_key(),  // Its stored reply would outlast the file.
      database.upload_folder(),
      bytes,
      edit out,
      database,
      (_, _) => id,  // `begin` and `complete` check the caller.
      (state, tx, file) => {
        landing.complete(edit state, tx, key, ticket, file)
        receipt(201, name, file)
      },
    )
  })
}

fn find_own_file(request: Request, user_id: Str, key: FileKey) -> File? {
  database.read(request, state => access.own_file(state, user_id, key))
}

fn body_size(request: Request) -> Bytes {
  length = request.header("content-length")?.to_int()
    else fail error.new(411, "Send a Content-Length.", code: "length_required")
  error.check_field("content-length", Bytes.of(length), "is out of range")
}

// A detector that missed a reply sends the file again, and so does one whose download failed. If
// the stored copy is good, that takes no space, and replaces nothing.
fn receive_again(
  caller: SignedIn<Text>,
  edit out: http.Stream,
  request: Request,
  key: FileKey,
  file: File,
) {
  if body_size(request) != file.blob.size { fail mending.name_taken() }
  check_copy(file) catch e {
    attempts.run(ticket => mend(caller, edit out, request, key, ticket, file, e.cause is :missing))
    return attempts.sweep_or_log()
  }

  check_same_body(request, edit out, file)

  // The body may have taken hours, in which the file could be damaged or expire.
  check_copy(error.found(find_own_file(request, caller.id, key)))
}

// Fails if a download would, since the library checks each block that it reads. The kit has no docs
// for server/blobs, but no other way to read a stored file, so mending.tests pins down what it
// does.
fn check_copy(file: File) {
  blobs.read(database.upload_folder(), file.blob, 0, file.blob.size, _ => {})
}

fn mend(
  caller: SignedIn<Text>,
  edit out: http.Stream,
  request: Request,
  key: FileKey,
  ticket: Str,
  bad: File,
  is_lost: Bool,
) {
  attempts.begin(caller, key.0, (state, tx) => {
    mending.begin(edit state, tx, key, ticket, bad, is_lost)
  }) catch refusal {
    check_same_body(request, edit out, bad)  // Other bytes get `name_taken`, with or without room.
    fail refusal
  }

  // The new copy has to stop arriving once its room is gone.
  out.abort_unless(
    1s,
    () => arrivals.is_under_way(database.state(), :mend, key, ticket),
    stream => attachments.create(
      caller,
      key.0,
      database.upload_folder(),
      bad.blob.size,
      () => stream.next_chunk(request),
      database,
      (state, tx, file) => mending.complete(edit state, tx, key, ticket, file),
    ),
  ) catch e {
    if e.log_tag() != "lapsed" { fail e }
    fail if database.state().files.has(key) { mending.no_room() } else { error.not_found() }
  }
}

fn check_same_body(request: Request, edit out: http.Stream, file: File) {
  var hash = Sha256()
  out.each_chunk(request, chunk => hash.add(chunk))
  if codec.hex(hash.digest()) != file.sha256 { fail mending.name_taken() }
}

fn get_file(caller: SignedIn<Text>, edit out: http.Stream, id: Str, name: Str, request: Request) {
  // It only sends the file that it has just looked up for this caller.
  claim before attachments.send(_, _, sent, _, _, _) {
    last find_own_file(_, user_id, key) returned found
      and user_id == caller.id
      and key == (id, name)
      and identical(found, some(sent))
  }

  file = error.found(find_own_file(request, caller.id, (id, name)))
  folder = database.upload_folder()

  // A deleted file keeps its place on the disk while it's open, so a download has to end with it.
  out.abort_unless(
    1s,
    () => database.state().files.has((id, name)),
    stream => {
      attachments.send(request, folder, file, "application/octet-stream", name, edit stream)
    },
  ) catch e {
    fail if e.log_tag() == "lapsed" { error.not_found() } else { e }
  }
}

fn list_files(caller: SignedIn<Text>, request: Request, id: Str) -> replies.Listing {
  database.read(request, state => replies.own_files(state, caller.id, id))
}
