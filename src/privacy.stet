// Proves that only its owner can reach a scan or its files. Nothing calls this code. It trusts each
// handler to pass the real caller, and privacy.tests checks the whole server.
import error
import time { Timestamp }
import server/attachments
import server/saved_state { Tx }
import ./access
import ./admission
import ./collection
import ./landing
import ./mending
import ./replies
import ./state { FileKey, State, StoredFile }
import ./units { Bytes, Second }

type Outcome = answered(attachments.File?) | refused(error.Error)

fn look_up(state: State, user_id: Str, key: FileKey) -> Outcome {
  :answered(access.own_file(state, user_id, key) catch refusal { return :refused(refusal) })
}

// Adding, replacing or removing someone else's file makes no difference to which file a download
// finds, or to its refusal.
pub fn file_is_hidden(
  edit state: State,
  user_id: Str,
  asked: FileKey,
  secret: FileKey,
  other: StoredFile?,
) -> ProofOnly<Bool> fails nothing {
  claim result

  // This doesn't ask access.stet, or a mistake there would change the rule along with the code.
  if state.scans.get(secret.0)?.owner == user_id { return proof_only(true) }

  before = look_up(state, user_id, asked)
  if other is some(file) { state.files.put(secret, file) } else { state.files.remove(secret) }
  after = look_up(state, user_id, asked)
  proof_only(identical(before, after))
}

// Everything that can be asked of one scan. Add a case for each new route.
pub type Asked =
  | show
  | list_files
  | download(name: Text)
  | admit(start: Second, latest: Timestamp?)
  | cancel
  | begin_upload(name: Text, ticket: Text, bytes: Bytes)
  | complete_upload(name: Text, ticket: Text, file: attachments.File)
  | begin_mend(name: Text, ticket: Text, bad: attachments.File, is_lost: Bool)
  | complete_mend(name: Text, ticket: Text, file: attachments.File)
  | finish
  | confirm(checksums: Map<Text, Text>)
  | unconfirm

fn carry_out(edit state: State, tx: Tx, id: Str, asked: Asked) {
  match asked {
    :show => _ = replies.own_scan(state, tx.user_id, tx.now, id)
    :list_files => _ = replies.own_files(state, tx.user_id, id)
    :download(name) => _ = access.own_file(state, tx.user_id, (id, name))
    :admit(start, latest) => admission.admit(edit state, tx, id, start, latest)
    :cancel => admission.cancel(edit state, tx, id)
    :begin_upload(name, ticket, bytes) => landing.begin(edit state, tx, (id, name), ticket, bytes)
    :complete_upload(name, ticket, file) =>
      landing.complete(edit state, tx, (id, name), ticket, file)
    :begin_mend(name, ticket, bad, is_lost) =>
      mending.begin(edit state, tx, (id, name), ticket, bad, is_lost)
    :complete_mend(name, ticket, file) => mending.complete(edit state, tx, (id, name), ticket, file)
    :finish => collection.finish(edit state, tx, id)
    :confirm(checksums) => collection.confirm(edit state, tx, id, checksums)
    :unconfirm => collection.unconfirm(edit state, tx, id)
  }
}

// Anyone but its owner gets the same bare 404, so they can't test a guess at a name or a checksum.
pub fn outsider_finds_nothing(edit state: State, tx: Tx, id: Str, asked: Asked) -> ProofOnly<Bool>
    fails nothing {
  claim result

  if state.scans.get(id)?.owner == tx.user_id { return proof_only(true) }
  not_found = error.not_found()
  carry_out(edit state, tx, id, asked) catch e {
    return proof_only(e is error.Error(refusal) and identical(refusal, not_found))
  }

  proof_only(false)
}
