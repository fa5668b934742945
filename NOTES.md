# Notes

## Rules that must always hold
1. Space that was promised to my scan is never given to another.
2. Nobody counts on my data's space, and it isn't deleted, until I have confirmed a complete
   download and the retention time has passed.
3. Stored, reserved and free bytes add up to the capacity, and none of them is negative.
4. If my scan fits, it's admitted. If not, the start that I'm offered is the earliest that fits.
5. A file that was acknowledged is kept, and comes back as I sent it. Sending it again never harms
   a good copy.
6. Nobody else can read my files, or change my scan, except that the queue may admit it.
7. Operators are told of my uncollected dataset if collecting it would let a waiting scan start
   sooner, and never if it would help neither alone nor with the others that are named.
8. No declaration takes the files counted above `MAX_FILES`, and nothing else raises that count.
9. My admitted scan can upload its declared bytes, in up to its `max_files` files, whatever files
   others send.
10. My queued scan is never left waiting while it fits at a start that I allowed, unless I'm a
    guest. Room that it fits in never goes to a scan behind it, or to a newcomer, instead. The one
    exception to the first part is a disk that's too full to save the admissions. The cancel, finish
    or confirmation then succeeds, the room is kept for the queue, and the admissions follow once
    they can be saved. My scan may pass its `latest_start` meanwhile.
11. The queue admits my scan only if I asked, at the earliest start that fits of those I allowed,
    and never with space promised to another.
12. Once I've been told that my confirmation is taken back, my files stay until I confirm again and
    the retention time has passed, whatever headers I sent.
13. On a server that's sized as README.md says, members can log in and collect their data, however
    many strangers sign up.

## Other rules
- A start that's left out or in the past means now. Times are rounded down to a whole second.
- An admitted scan holds its whole size until its owner finishes it, however late that is.
- No operator takes back a promise. Only its owner can finish, cancel or collect a scan, even if
  they've gone for good.
- Space is promised second by second, at the declared rate, so a scan can start before an expiry
  that it needs later on. A file counts in full from its first byte.
- An upload that's early, ahead of the declared rate or, unless it's a guest's, beyond the declared
  size is accepted if nobody was promised the space. Otherwise it gets 409 `no_room`, and may be
  tried again later.
- A guest's upload gets 403 `over_declared_size` if the scan would then be beyond its declared size,
  counting files stored and arriving. That's after the 409s for its name and its number, and before
  `no_room`. A file can still be sent again.
- An upload that's under way when its sender's role is lowered gets 403 `right_ended`, and has to be
  sent again.
- An upload that finds no room while expired data is still being removed waits until that's done,
  for as much of its 24 hours as that takes.
- A waiting scan that isn't queued is never admitted by itself, and a later one can take the start
  that it was offered.
- A waiting scan is removed a week after its `latest_start`, or after its `start` if it has none.
- With a `latest_start`, a scan is admitted at the earliest start that fits, up to and including
  that one. If none fits, it joins the back of the queue.
- A `latest_start` in a second before the `start`'s, or before this one, gets 400. That's after the
  404 for someone else's scan, and before any 409 or 422.
- `admit` on a queued scan replaces both times, and keeps its place. Without a `latest_start`, it
  takes the scan out of the queue.
- Once the second of its `latest_start` is over, a scan has left the queue, but still waits and
  shows that time. If it's queued again, it goes to the back. If the clock is set back to that
  second, it has its old place, and is tried when room is next made.
- Whatever makes room goes through the queue in order, before it's answered: a cancel, a finish, a
  confirmation, an upload that's given up, or a start with a larger `CAPACITY`. The queue never gets
  a finish, a confirmation or a cancel refused.
- If memory is short, the queue's admissions are saved 100 at a time, before the reply. If the disk
  has no room for them, they're tried again every second and at each start. Until they're all saved,
  declarations, `admit` and unpromised uploads get 507 `full`. So does taking back the confirmation
  of a dataset that has any bytes, which is after `expired` and before `space_promised`.
- A start gives up the uploads that were cut off before it answers anyone, and the queue gets their
  bytes and any new `CAPACITY` together.
- A queued scan that doesn't fit keeps its place, holds no space, and stops neither those behind it
  nor new scans. Forecasts, offers, totals and the delay report treat it as any waiting scan.
- A guest's queued scan keeps its place and is passed over, until their role is raised.
- A `queue_position` counts from 1 over everyone's queued scans, including guests', with no gaps.
- A scan that's larger than the whole capacity gets 422, and doesn't wait.
- A scan's rate is at most 1 TB a second, and its duration 30 days. One upload may take 24 hours. A
  scientist may have 1,000 scans at once, and the service 5,000.
- A scan's `max_files` is from 1 to 10,000. It's 10,000 if it's left out or null, and for a scan
  that was saved without one. An upload past it, counting those that are arriving, gets 409
  `too_many_files`.
- A waiting or admitted scan counts as its `max_files` in `files_counted`. A finished or collected
  one counts as the files that it has, until it's removed. So other scientists can work out how many
  files a finished scan has, as they can its size.
- A declaration that would take that total above `MAX_FILES` gets 409 `no_room_for_files`, after any
  other refusal, and saves nothing. Forecasts, offers, admitting a waiting scan and uploads take no
  notice of the total, and the server starts even if it's above `MAX_FILES`.
- `MAX_FILES` is at least 1. If it isn't set, it's worked out from the memory limit at each start.
- An account may have 100 requests open at once, counting uploads and downloads. Any more get 429.
- An account may have 5,000 idempotency keys in a day. A new one then gets 429, while repeats and
  requests without a key still work.
- A file's name has up to 200 letters, digits and `._-+`, and doesn't begin with a dot or a hyphen.
- A file's bytes can't be changed. Sending the same ones again gets 200, and other bytes 409
  `name_taken`. While an earlier try is still under way, it gets 409 `upload_in_progress`, and so
  does finishing. So an upload needs no `idempotency-key`, and ignores one.
- Sending a file again reads its whole stored copy first, and mends it if it can't be read. A good
  copy is read again once the body has arrived. If it has been damaged meanwhile, the reply is 503,
  and the file has to be sent once more. If it has expired, the reply is 404.
- While a damaged copy is being mended, the new one counts in full as bytes that its scan has
  arriving, in `reserved`, `promised`, forecasts, the delay report and `unconfirm`'s check for room.
  It may use its own scan's promise, and gets 507 while room is kept for the queue. It doesn't count
  toward `max_files` or a guest's declared size, and doesn't hold up finishing or confirming.
- Mending never goes beyond `CAPACITY`. So a damaged file of over half of it always gets 409
  `no_room`, until an operator raises `CAPACITY` or deletes the damaged copy.
- A mend gives way to an upload of its own scan's that would otherwise have to wait for room, as one
  of the promised bytes that it took would. It's then cut off with 409 `no_room`, within about a
  second. One whose dataset expires is likewise cut off with 404.
- A confirmation is the SHA-256 of every file. Receipts keep their checksums, so it catches a
  missing or damaged copy, but not an owner who confirms without downloading.
- Checksums are in lower-case hex. Those of files that the scan doesn't have are ignored. Confirming
  again doesn't move the expiry, and nor does a new `RETENTION_SECONDS`.
- `unconfirm` gets 409 `space_promised` if keeping the dataset would leave an admitted scan short at
  any time, even one of the same owner's. It may be tried again until the dataset expires. Offers
  and queued scans don't stand in its way. The queue can make such a promise in the confirmation
  itself, so an owner may have no time at all to take it back.
- While room is kept for the queue, `unconfirm` gets its 507 even if the queue turns out not to need
  the space. The dataset may expire meanwhile.
- A `confirm` that repeats an `idempotency-key` gets the first reply and does nothing, even if it
  has been taken back since.
- A dataset whose confirmation was taken back has its old `ended_at` in the report. If it was
  confirmed by a version that didn't save that time, it has the time when it was taken back.
- An expired dataset's files are removed 500 at a time, so it may briefly show fewer. Once that has
  begun, `unconfirm` gets 409 `expired`, even if the clock is set back.
- A download that's still running when its dataset expires is cut off, within about a second.
- A dataset is uncollected if its scan has finished, or has run its time without being finished.
  The report supposes that it's collected now, with what it has stored or is uploading. That frees
  the rest of its promise at once, and its files after the retention time.
- A dataset delays a waiting scan if collecting it alone would bring that scan's start forward, or
  if it's in the group that together gives the best start. That group is what's left of them all
  after each that isn't needed is left out, smallest first, and of equals the one declared last.
  `delayed_by` names the 20 largest at most, and `datasets` has them all.
- The report names one group, even if others would do. Of three equal datasets, where it takes two
  to make room, the one declared last isn't named until one of the others has been collected.
- `bytes_to_collect` is how far short the storage is for the best start. Collecting that many bytes
  may not be enough, if the start also needs an overdue scan's unused promise.
- The report's `bookings` is empty if its `scans` is. Otherwise it has every admitted scan that
  hasn't yet run its time. Its `bytes` is the declared size, or what's stored and arriving if that's
  more. The largest comes first, and of equals the one declared first.
- Only waiting scans count as delayed. One that has accepted a later start doesn't.
- Operators can't read others' files. They can only change the role of someone below them, and the
  first operator is above the rest. A scientist who's made a guest keeps the scans that they have,
  but can't get another admitted. Nobody can delete an account.
- Every account may have 20 sessions, even one that has never had a role.
- While 1,000 accounts have never had a role, `/join` gets 429 `too_many` even if its name is taken
  or its name or password isn't allowed. Setting such an account's role to `guest` changes nothing.
- Such an account goes within seconds of the end of its week, or of the next start if the server is
  down then. Until it has gone, it counts, and can still be given a role.
- The server won't start with a `CAPACITY` below what's stored and promised, or with one that has
  been raised beyond the disk. If the disk has filled since, it starts and logs a warning.
- After a crash on a full disk, or rarely after a clean stop, the store may take no write until the
  room that its log asks for has been freed. The server then starts only with the same settings, and
  serves downloads.
