// The routes by which a scan's files come in and go out.
import error
import json { Json }
import tasks
import server/attachments { File }
import server/http { Request, Response, SignedIn }
import server/saved_state
import server/verbs { Verbs }
import ./access
import ./attempts
import ./cutoff
import ./receiving
import ./replies
import ./scan { FileName }
import ./state { FileKey, database }
import ./units { Bytes }

pub fn add_routes(edit router: http.Router<Text>) {
  // There's no other way to a stored file. package.stet keeps the other routes off the disk.
  claim never uses attachments.send except [get_file]
  claim never uses files except [
    attachments.send,
    attachments.receive,
    attachments.create,
    receiving.check_copy,
    saved_state.Store,
  ]

  // The CPU time is for an upload that has a long wait for expired data to be removed.
  large = http.Options { max_body: units.max_bytes, stream_body: true, time_limit: 24h, cpu: 10s }
  router.with(large, group => group.write_stream("PUT /scans/:id/files/:name", put_file))
  router.read("GET /scans/:id/files", list_files)
  router.stream("GET /scans/:id/files/:name", get_file)
  router.background(() => attempts.keep_sweeping())
}

data Receipt is Json { name: Text, bytes: Int, sha256: Text }

fn receipt(status: u16, name: Str, file: File) -> Response {
  http.json_of(status, Receipt { name, bytes: file.blob.size, sha256: file.sha256 })
}

fn put_file(caller: SignedIn<Text>, edit out: http.Stream, id: Str, name: Str, request: Request) {
  // Nothing here sets a deadline on an upload's wait.
  claim never uses tasks except [
    find_own_file,
    receiving.new_file,
    receiving.again,
    http.Stream.send,
  ]

  _ = error.check_field("name", FileName.of(name), "isn't a plain file name")
  key: FileKey = (id, name)
  earlier = find_own_file(request, caller.id, key)
  bytes = body_size(request)
  if earlier is some(file) {
    receiving.again(caller, edit out, request, key, bytes, file)
    return out.send(receipt(200, name, file))
  }

  receiving.new_file(caller, edit out, request, key, bytes, file => receipt(201, name, file))
}

fn find_own_file(request: Request, user_id: Str, key: FileKey) -> File? {
  database.read(request, state => access.own_file(state, user_id, key))
}

fn body_size(request: Request) -> Bytes {
  length = request.header("content-length")?.to_int()
    else fail error.new(411, "Send a Content-Length.", code: "length_required")
  error.check_field("content-length", Bytes.of(length), "is out of range")
}

fn get_file(caller: SignedIn<Text>, edit out: http.Stream, id: Str, name: Str, request: Request) {
  // It only sends the file that it has just looked up for this caller.
  claim before attachments.send(_, _, sent, _, _, _) {
    last find_own_file(_, user_id, key) returned found
      and user_id == caller.id
      and key == (id, name)
      and identical(found, some(sent))
  }

  file = error.found(find_own_file(request, caller.id, (id, name)))
  folder = database.upload_folder()

  // A deleted file keeps its place on the disk while it's open, so a download has to end with it.
  is_sent = cutoff.run_while(
    edit out,
    state => state.files.has((id, name)),
    stream => {
      attachments.send(request, folder, file, "application/octet-stream", name, edit stream)
    },
  )

  if not is_sent { fail error.not_found() }
}

fn list_files(caller: SignedIn<Text>, request: Request, id: Str) -> replies.Listing {
  database.read(request, state => replies.own_files(state, caller.id, id))
}
