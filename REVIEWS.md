# Reviews

## 2027-01-08, at 3580085
There are three bugs, and none is in `unconfirm` itself.

### Bugs
**1. With little memory, expired datasets are never removed, and the scan that was promised their
space can't upload.**
- *Input:* `STET_MEMORY=48M CAPACITY=10000000 RETENTION_SECONDS=5`, with the default `MAX_FILES` of
  20,971. Ann declares two scans of 10,000 bytes, and gives each 10,000 one-byte files, named by
  their numbers padded to 200 digits. She sends no idempotency keys. She logs in again, and lists,
  finishes and confirms each scan, all with 200. Bob declares 10,000,000 bytes for one second, with
  `max_files` 1 and a `latest_start` in an hour. He gets 201, and sends his file at his `start`.
- *Right answer:* Ann's datasets go at their `expires_at`, and Bob gets 201 (rules 1 and 9). The
  memory is sized as README.md says, and the server chose `MAX_FILES` itself.
- *What it did:* After 200 s, Bob had no answer, `stored` was still 20,000, and Ann's files still
  downloaded. The log kept saying "removal is stuck at row …: it ran out of memory". It was the same
  for 200 s after a restart.
- *How far it goes:* It stuck in three runs of three. It also stuck with names of 100 or 150
  characters, and at 28M with one dataset and names of 30. A restart with 64M cleared it. At 56M,
  Bob waited 28 s. It didn't happen at 64M, 68M, 128M or 512M, or at 48M with names of 30.

**2. With little memory, a dataset that was accepted can't be confirmed.**
- *Input:* As in 1, but each name is 200 random hex digits, as in test/many_files.py. Ann confirms
  each scan with the right checksums.
- *Right answer:* 200 and an `expires_at`. README.md says that an owner who sends the right
  checksums can confirm, and there's no other way to free the space.
- *What it did:* Seven of eight tries, in two runs, got 500 `unsure`, "this needs more than a
  request's memory limit". Bob's scan then got 202. In a third run, with a restart first, they got
  200. With one such dataset at 28M, 32M or 34M, every try got 500 or 503. At 28M and 32M, listing
  its files got 507 too.

**3. Someone who joins with an email address as their name can never be made a scientist.**
- *Input:* `POST /join` with the name `ann@lab.org` gets 200, and she can log in. The first operator
  sends `PUT /members/ann@lab.org/role` with `{"role": "scientist"}`.
- *Right answer:* 204, since she's a member and below the operator. Or else `/join` should have
  refused the name.
- *What it did:* 404 `not_found`, with `@` or `%40`. She stays a guest, and `GET /storage` gets 403.
  The same goes for `a@b`. Every other name that could join could be given a role.

### For the owner to decide
Each of these was seen. README.md or NOTES.md names the first five.
- **An unconfirm can say 200, and the files still go.** Ann unconfirms with an `idempotency-key`,
  confirms, and unconfirms with the same key, as a script that makes its key from the scan's id
  would. She gets 200, `finished` and no `expires_at`, but the dataset is deleted at its expiry.
  Rule 12 makes no exception for this. Should `unconfirm` ignore the key, as an upload does?
- **Another scan can make a confirmation final.** With a capacity of 1,000, Ann confirms 900 bytes
  while Bob has 500 queued. Her very next request to unconfirm gets 409 `space_promised`, where the
  ticket says 200. So it does if Bob has only booked 500 bytes for 2072. Neither the reply nor
  `GET /delays` then says whose scan is in the way, so she can't ask him to cancel it.
- **A full disk can cost a dataset, though the queue doesn't need its room.** With a capacity of
  2,000, a cancel on a full disk left 1,800 one-byte scans to be admitted. Unconfirming 10 bytes got
  507, and they were deleted at their expiry.
- **So can a crash on a full disk, with no queue at all.** After 3 of 60 such restarts, `unconfirm`
  got 507. README.md's advice to operators doesn't cover this case.
- **Downloads can shut out `unconfirm`.** While Ann has 100 open, it gets 429.
- **The retention time runs while the server is down.** If it ends then, the dataset is deleted at
  the start, before its owner can unconfirm. A longer `RETENTION_SECONDS` doesn't save it.
- **Logging in can end a detector's session.** Ann logged in 21 more times during a promised upload.
  The upload got 401, and its token no longer worked. Only the log says that an account has 20
  sessions at most, and that each lasts 30 days.

### What else was tried, and was right
All of it ran on the built server, except the full disks, which were simulated.
- Unconfirming as a stranger, an operator and a guest, twice, with a body, with a key from another
  scan or route, and during a download that outlasted the old expiry.
- 600 unconfirms close to the expiry, of files with equal contents, and then a kill. Just those that
  got 200 were kept. In 200 races with a declaration, exactly one of the two got the space.
- Times from the year 0 to 9999, odd names and labels, and partial, gzipped and chunked uploads.
- A file of 20 GiB, sent twice and downloaded. 260,000 files in 512M, through a restart and expiry.
- 5,000 scans, with 1,250 different expiries and 1,249 queued. No request by itself took over 0.1 s,
  though the whole server then took only about 27 uploads a second.
- A stored file cut short, altered, removed or replaced by a link, which gets 503. A second server
  on the same data, which doesn't start.

## 2027-01-08, at 7192f81
This review looked where the one above didn't, and found two more bugs. The code hasn't changed, so
the three above still stand.

### Bugs
**1. Sending a lost or damaged file again gets 200, and the good copy is thrown away.**
- *Input:* Ann declares 1,000 bytes, and uploads `hello` as `frame1.h5`. Its file in `data/blobs` is
  then removed, cut short or altered, so her download gets 503. The detector still has the frame,
  and sends it again to the same scan, which is still admitted.
- *Right answer:* 200 only if the file then downloads, and otherwise a refusal. Rule 5 says that an
  acknowledged file comes back as it was sent, and a detector may delete its copy on a receipt.
- *What it did:* 200, with a receipt for 5 bytes and the right `sha256`. The download still got 503.
  That was so for all three kinds of damage, and again after a restart.

**2. Strangers who only sign up can stop members from logging in and collecting their data.**
- *Input:* `STET_MEMORY=64M CAPACITY=1GB`, with the default `MAX_FILES` of 29,360. Bob declares a
  scan with `max_files` 9,000. Ann declares two, and gives each 10,000 one-byte files, named by their
  numbers padded to 200 digits. Strangers send `POST /join` with names of 64 characters until one is
  refused, which took about 37,800. Bob uploads 8,000 files like Ann's. Then he logs in, and Ann
  finishes, lists and confirms one of her scans.
- *Right answer:* 200 for each, as in the same run without the strangers. The memory is sized as
  README.md says, and no operator let any of them in.
- *What it did:* Every login got 503. Ann's list and every confirmation got 503, "the service is low
  on memory right now", so her space couldn't be freed. It was the same after a restart, and accounts
  can't be deleted. Bob's uploads, with the token that he already had, all got 201.
- *How far it goes:* It took ten minutes, from 64 loopback addresses. One address may join 600 times
  an hour, so by itself it would need under three days. A second run, in which Bob sent only a few
  hundred files, also had a login refused, but a restart cured that. Only 64M was tried. Each
  account took about 700 bytes, so a larger server should take that much longer to fill.

### For the owner to decide
Each of these was seen. NOTES.md allows the first four.
- **README.md's way to extend a queued scan also moves its start to now.** Bob queued a scan for
  1 March, and sent `admit` with only a later `latest_start`. When Ann canceled, it was admitted to
  start on 8 January. Should a `start` that's left out keep the scan's own?
- **A scan that's short of files, and not bytes, gets no help.** With `MAX_FILES=10` and an
  uncollected dataset of 10 files, the forecast says `fits`, but the declaration gets 409
  `no_room_for_files`. It can't queue, and `GET /delays` is empty, so nobody sees whose data it is.
- **Waiting scans can shut out new ones on an empty disk.** At `STET_MEMORY=1G`, Ann had a one-byte
  scan and 52 waiting for 2072, all with the default `max_files`. Bob's one-byte scan, with the
  default too, got 409 `no_room_for_files`, even after she was made a guest.
- **A newcomer can start before a scan that the queue has admitted.** A confirmation admitted Bob's
  queued scan for 100 s later. A cancel then made room at once, and Cy's new scan took it.
- **One lost file can hold a whole dataset's space for good.** Without that file's checksum, from a
  receipt or another copy, confirming gets 409 `incomplete_download`, and canceling 409 `has_files`.
- **README.md's sizing doesn't cover hundreds of uploads at once.** At 128M with 60,000 files, five
  accounts sent 450 promised files of 8 MiB together. A third got 500 or 503, in both runs. With 300
  at once, all got 201.
- **A guest can slow a detector down about 30 times.** One kept sending 100 confirmations of 4 MB,
  for a scan that doesn't exist. Bob's uploads of 8 MiB took 0.8 s instead of 0.03 s. None failed.
- **`curl -C -` can't resume a download.** The reply has `accept-ranges: bytes`, but a range is only
  sent with `If-Range`, which README.md doesn't say.
- **Two things end a transfer that the documents don't mention.** An upload gets 408 after 60 s of
  silence, and until then its retry gets 409. Making Ann a guest cut off her download within 30 s.

### What else was tried, and was right
All of it ran on the built server. A clock that's set back and a full disk weren't tried.
- 15 clients took 305 scans from declaration to expiry, through 89 kills and stops, with queueing,
  dropped uploads and unconfirms. All 907 files came back intact, and the disk ended empty.
- 100,000 scans from declaration to expiry in 32M, which left no files or data behind.
- A kill 200 MB into an upload, and one while 30,000 files were being deleted. The disk was freed.
- Upgrading from d66ea5b with a scan at each stage, going back to it, which is refused if it would
  lose anything, and handing over by `STET_TAKE_OVER`.
- The store's journal cut short, emptied or removed. The server warns or doesn't start. After a kill,
  one that's cut in half does lose its later files' records, with only a line in the log.
- `data/blobs` behind a link, a large file altered in the middle, ranges, and `HEAD`.
- 2,490 different expiries with 2,500 admitted scans. No request by itself took over 0.2 s, though
  the whole server then took only about 11 uploads a second. Equal bookings were in order.
- 4,000 stalled logins, 800 stalled confirmations, 600 stalled downloads and a five-minute upload.
- Operators changing their own and each other's roles, odd settings, leap seconds and offsets, and
  file names such as `__proto__` and `a..`.
