# Notes

## Rules that must always hold
1. Space that was promised to my scan is never given to another.
2. Nobody counts on my data's space, and it isn't deleted, until I have confirmed a complete
   download and the retention time has passed.
3. Stored, reserved and free bytes add up to the capacity, and none of them is negative.
4. If my scan fits, it's admitted. If not, the start that I'm offered is the earliest that fits.
5. A file that was acknowledged is kept, and comes back as I sent it. Sending it again never harms
   a good copy.
6. Nobody else can read my files, or change my scan, except that the queue may admit it.
7. Operators are told of my uncollected dataset if collecting it would let a waiting scan start
   sooner, and never if it would help neither alone nor with the others that are named.
8. No declaration takes the files counted above `MAX_FILES`, and nothing else raises that count.
9. My admitted scan can upload its declared bytes, in up to its `max_files` files, whatever files
   others send.
10. My queued scan is never left waiting while it fits at a start that I allowed, unless I'm a
    guest. Room that it fits in never goes to a scan behind it, or to a newcomer, instead. The one
    exception to the first part is a disk that's too full to save the admissions, which README.md
    describes.
11. The queue admits my scan only if I asked, at the earliest start that fits of those I allowed.
12. Once I've been told that my confirmation is taken back, my files stay until I confirm again and
    the retention time has passed, whatever headers I sent.
13. On a server that's sized as README.md says, members can log in and collect their data, however
    many strangers sign up.

## Other rules
These are the ones that neither SPEC.md nor README.md gives.

### Scans
- A start that's in the past means now, as does one that's left out. Times are rounded down to a
  whole second.
- A scan's rate is at most 1 TB a second, its duration 30 days, and its `max_files` from 1 to 10,000.
  A null `max_files` means 10,000, as it does for a scan that was saved without one. A scientist may
  have 1,000 scans at once, and the service 5,000.
- A scan that's larger than the whole capacity gets 422, and doesn't wait.
- `no_room_for_files` comes after any other refusal, and saves nothing. Only a declaration takes
  notice of the files counted. A collected dataset's files are counted until they're removed.
- A scan can start before an expiry that it only needs later on.
- An admitted scan holds its whole size until its owner finishes it, however late that is. No
  operator can finish, cancel or collect it, even if its owner has gone for good.
- A waiting scan that isn't queued is never admitted by itself, and a later one can take the start
  that it was offered.
- A waiting scan is removed a week after its `latest_start`, or after its `start` if it has none.

### The queue
- A `latest_start` in a second before the `start`'s, or before this one, gets 400. That's after the
  404 for someone else's scan, and before any 409 or 422.
- Once the second of its `latest_start` is over, a scan has left the queue, but still waits and
  shows that time. If it's queued again, it goes to the back. If the clock is set back to that
  second, it has its old place, and is tried when room is next made.
- A queued scan that doesn't fit, or is a guest's, keeps its place and its `queue_position`. It holds
  no space, and stops neither those behind it nor new scans. Forecasts, offers, totals and the delay
  report treat it as any waiting scan.
- The room that's made by a cancel, a finish, a confirmation, an upload that's given up or a larger
  `CAPACITY` goes to the queue before anyone is answered. If memory is short, those admissions are
  saved 100 at a time. A start gives up the uploads that were cut off, and the queue gets their bytes
  and any new `CAPACITY` together.

### Uploads
- A file's name has up to 200 letters, digits and `._-+`, and doesn't begin with a dot or a hyphen.
- An upload that finds no room while expired data is still being removed waits until that's done.
  One upload may take 24 hours in all.
- An upload that's early, ahead of the declared rate or beyond the declared size is accepted if
  nobody was promised the space. Otherwise it gets 409 `no_room`, and may be tried again later.
- Counting what's stored and arriving, an upload past `max_files` gets 409 `too_many_files`, and a
  guest's beyond the declared size gets 403 `over_declared_size`. The 403 comes after the 409s for
  the file's name and number, and before `no_room`.
- An upload that's under way when its sender's role is lowered gets 403 `right_ended`, and has to be
  sent again.
- A file can be sent again at any stage, whatever those limits are. The same bytes get 200, and other
  bytes 409 `name_taken`. While an upload is under way, another try at it gets 409
  `upload_in_progress`, and so does finishing.

### Mending
- Sending a file again reads its whole stored copy first, and mends it if it can't be read. A good
  copy is read again once the body has arrived. If it has been damaged meanwhile, the reply is 503,
  and the file has to be sent once more. If it has expired, the reply is 404.
- While a damaged copy is being mended, the new one counts in full as bytes that its scan has
  arriving, in `reserved`, `promised`, forecasts and the delay report. It may use its own scan's
  promise, and gets 507 while room is kept for the queue. It doesn't count toward `max_files` or a
  guest's declared size, and doesn't hold up finishing or confirming.
- Mending never goes beyond `CAPACITY`. So a damaged file of over half of it always gets 409
  `no_room`, until an operator raises `CAPACITY` or deletes the damaged copy.
- A mend gives way to an upload of its own scan's that would otherwise have to wait for room, and is
  cut off with 409 `no_room`. One whose dataset expires is cut off with 404. Either takes about a
  second, as does cutting off a download at its expiry.

### Collection
- A confirmation catches a missing or damaged copy, but not an owner who confirms from the receipts
  without downloading. Checksums are in lower-case hex, and those of files that the scan doesn't
  have are ignored.
- Confirming again doesn't move the expiry, and nor does a new `RETENTION_SECONDS`.
- `unconfirm` gets `space_promised` even for a scan of the same owner's, but never for an offer or a
  queued scan. Its 507 for the queue comes after `expired` and before `space_promised`.
- An expired dataset may briefly show fewer files, while they're being removed. Once that has begun,
  `unconfirm` gets 409 `expired`, even if the clock is set back.

### The delay report
- Only waiting scans count as delayed. One that has accepted a later start doesn't.
- A dataset is uncollected if its scan has finished, or has run its time without being finished.
  The report supposes that it's collected now, with what it has stored or is uploading. That frees
  the rest of its promise at once, and its files after the retention time.
- The report names one group of datasets for a scan, even if others would do. It's what's left of
  them all after each that isn't needed is left out, smallest first, and of equals the one declared
  last.
- `bytes_to_collect` is how far short the storage is for the best start. Collecting that many bytes
  may not be enough, if the start also needs an overdue scan's unused promise.
- `bookings` is empty if `scans` is. A booking's `bytes` is the declared size, or what's stored and
  arriving if that's more. Of equal ones, the one declared first comes first.
- A dataset whose confirmation was taken back has its old `ended_at`. If it was confirmed by a
  version that didn't save that time, it has the time when it was taken back.

### Accounts
- Operators can only change the role of someone below them, and the first operator is above the
  rest. Nobody can delete an account.
- A scientist who's made a guest keeps the scans that they have, but can't get another admitted.
- Every account may have 20 sessions, even a stranger's.
- An account's 100 open requests include its uploads and downloads. Past its 5,000 idempotency keys
  in a day, a new one gets 429, while repeats and requests without a key still work.
- While there are 1,000 strangers, `/join` gets 429 `too_many` even if its name is taken or its name
  or password isn't allowed. Setting a stranger's role to `guest` changes nothing.
- A stranger goes within seconds of the end of their week, or of the next start if the server is
  down then. Until they've gone, they count, and can still be given a role.

### Starting
- The server won't start with a `CAPACITY` below what's stored and promised, or with one that has
  been raised beyond the disk. If the disk has filled since, it starts and logs a warning.
- `MAX_FILES` is at least 1, and its default is worked out again at each start. The server starts
  even if the files counted are above it.
