# Beamline Landing Space

An HTTP service that receives experiment files into limited storage. A scientist declares a scan's
data rate and duration. The service projects storage use from the admitted scans and the scheduled
expiry of collected data, and then admits the scan or gives the earliest start that fits. A scan
can also queue, and is then admitted as soon as there's room. Operators see which uncollected
datasets are delaying others.

## Running it

    stet build
    CAPACITY=1GB ADMIN_NAME=admin ADMIN_PASSWORD='a long password' tmp/main

| Setting | Meaning |
|-|-|
| `CAPACITY` | The bytes to hand out, such as `20TB`. Leave some of the disk over, for `MAX_FILES` and for expired files that are still being deleted |
| `MAX_FILES` | The files to hand out. The default is 5,000,000, or fewer if the memory limit can't hold that many |
| `RETENTION_SECONDS` | How long a dataset stays after its download is confirmed. The default is a day |
| `ADMIN_NAME`, `ADMIN_PASSWORD` | The first operator |
| `DATA`, `HOST`, `PORT` | The defaults are `data`, `127.0.0.1` and `8080` |

**The memory limit has to be at least 64M.** It's `STET_MEMORY`, or else the container's or the
machine's. With less, the server says so and exits, before it opens its data.

**To size `MAX_FILES`,** add up the `max_files` of the scans that will be waiting or admitted at one
time, and the files of the datasets that will be on the disk. A scan that gives no `max_files`
counts as 10,000. For each file, even an empty one, allow:
- 2 KB of the memory limit, on top of 8 MiB. A file with the longest name takes nearly 1 KB, and the
  other half is for requests.
- 9 KB of the disk beyond `CAPACITY`, and an inode.

So 5,000,000 files need 10 GB of memory and 45 GB of disk, and `STET_MEMORY=1G` holds 532,000. The
server logs a warning as it starts if either falls short, since a promised upload could then get
507.

**If strangers may keep logging in,** give it at least 72M. 64M holds its default `MAX_FILES`, 5,000
scans and 1,000 strangers together, but each of those can also open 20 sessions, and a large
confirmation may then get 500. With thousands of long labels, `GET /delays` needs a good deal more
than either, and gets 503 or 507 without it.

**For each busy account,** add 6 MB to the memory limit, or 22 MB if its labels and keys are as long
as they can be. That covers its 5,000 idempotency keys, each of which keeps a reply for a day. The
default `MAX_FILES` leaves nothing for these, so set it yourself if there are many such accounts.

In another shell, this takes one scan from its declaration to its collection:

```sh
url=http://127.0.0.1:8080
field() { python3 -c "import json, sys; print(json.load(sys.stdin)['$1'])"; }
as() { token=$1; shift; curl -sS -H "Authorization: Bearer $token" "$@"; }

admin=$(curl -s $url/login --json '{"name": "admin", "password": "a long password"}' | field token)
ann=$(curl -s $url/join --json '{"name": "ann", "password": "another password"}' | field token)
as $admin -X PUT $url/members/ann/role --json '{"role": "scientist"}'

id=$(as $ann $url/scans --json '{"label": "bone", "bytes_per_second": 1000000, "seconds": 600}' | field id)
head -c 1000000 /dev/urandom > frame1.h5
as $ann -T frame1.h5 $url/scans/$id/files/frame1.h5
as $ann $url/storage
as $ann -X POST $url/scans/$id/finish

as $ann -o copy.h5 $url/scans/$id/files/frame1.h5
sum=$(sha256sum copy.h5 | cut -c1-64)
as $ann $url/scans/$id/confirm --json "{\"sha256\": {\"frame1.h5\": \"$sum\"}}"
as $admin $url/delays
```

**No name proves who joined, not even an email address,** since anyone can take any that's free.
Before you give an account a role, ask the person themselves which name they joined with.

**Give a newcomer a role within a week.** An account that has never been a scientist or an operator
is removed a week after it joined, which ends its sessions and frees its name. There can be 1,000 of
those, and while there are, `/join` gets 429. So strangers can still keep newcomers from joining,
but can't lock members out of a server that's sized as above. An account that has ever had either
role never counts and is never removed, even as a guest. The same goes for one that was saved by a
version without these limits.

**If you lose your copy after confirming it,** take the confirmation back before its `expires_at`.
After a 200, your files stay until you confirm again and the whole retention time has passed.

```sh
as $ann -X POST $url/scans/$id/unconfirm
```

409 `space_promised` means that a scan has been admitted that needs your dataset's space, which the
queue can do as soon as you confirm. The dataset will still expire, so download what you can. If
that scan's owner cancels or finishes it in time, you can try again.

**If a download gets 503 or stops short,** the file's stored copy may be lost or damaged. Send the
same bytes again, at any stage before the dataset expires. A 200 means that the file now downloads
intact, and the receipt, the totals and the expiry are as they were. A damaged copy stays until the
new one has arrived, so that needs room for both, and gets 409 `no_room` without it. Keep your own
copy, and try again later. A lost one needs no room.

**To queue a scan,** give it a `latest_start`. It's admitted at the earliest start that fits, up to
that one. If none does yet, it gets 202 and a `queue_position`, and the server admits it when room
appears. Its `status` is then `admitted`, and its `start` says when it may begin.

```sh
id=$(as $ann $url/scans --json '{"label": "shell", "bytes_per_second": 1000000, "seconds": 900,
  "latest_start": "2030-01-01T06:00:00Z"}' | field id)
as $ann $url/scans/$id

# While it's queued, this changes its times and keeps its place. Sending {} leaves the queue.
as $ann $url/scans/$id/admit --json '{"latest_start": "2030-01-02T06:00:00Z"}'
```

**If the disk is full,** a cancel, a finish or a confirmation still succeeds, but there may be no
room to save the admissions that it allows. The room that it made is then kept for the queue, and
the log says "the store has no room for the queue's admissions". They're tried again every second
and at each start, so an operator only has to free some of the disk. Until they're saved:
- Declarations, `admit` and unpromised uploads get 507 `full`. So does taking back the confirmation
  of a dataset that has any bytes, and it may expire meanwhile.
- A queued scan that fits goes on waiting, and may pass its `latest_start`. Its owner then has to
  queue it again.

## Routes

A scan is `waiting`, `admitted`, `finished` and then `collected`, and is deleted at its
`expires_at`. Times are RFC 3339. A refusal has an `error` code and a `message`.

| Route | Who | What it does |
|-|-|-|
| `POST /join`, `/login`, `/logout` | Anyone | Accounts. A new member is a guest, and is removed after a week unless they're given a role |
| `PUT /members/:name/role` | Operator | Sets `role` to `guest`, `scientist` or `operator` |
| `GET /forecast?bytes_per_second=&seconds=&start=` | Scientist | Gives `fits` and `earliest_start`, and reserves nothing |
| `POST /scans` | Scientist | Takes `label`, `bytes_per_second`, `seconds` and optionally `start`, `latest_start` and `max_files`. **201 means admitted. 202 means waiting, with no space promised,** and has the `earliest_start`, or null if nothing that's scheduled makes room. 409 `no_room_for_files` means that `max_files` would take the total above `MAX_FILES` |
| `POST /scans/:id/admit` | Owner | Tries a waiting scan with a new `start` and `latest_start`. 200 means admitted, and 202 still waiting. Without a `latest_start`, it leaves the queue |
| `GET /scans`, `/scans/:id` | Owner | Shows scans, with a fresh `earliest_start`, a `latest_start` and a `queue_position` for those that wait. Each is null if there is none |
| `DELETE /scans/:id` | Owner | Cancels a scan that has no files |
| `PUT /scans/:id/files/:name` | Owner | Uploads a file, which needs a Content-Length. It's safe to send again, which also mends a lost or damaged copy |
| `POST /scans/:id/finish` | Owner | Ends the uploads, and gives up the rest of the promise |
| `GET /scans/:id/files`, `/scans/:id/files/:name` | Owner | Lists and downloads files |
| `POST /scans/:id/confirm` | Owner | Takes the `sha256` of each downloaded file, by name, and schedules the expiry |
| `POST /scans/:id/unconfirm` | Owner | Takes a collected scan back to `finished`, with no expiry. One that's finished already gets 200 too. It ignores an `idempotency-key`. It's refused with 409 `not_finished`, `expired` or `space_promised` |
| `GET /storage` | Scientist | Gives `capacity`, `stored`, `reserved`, `free` and `promised` in bytes, and `max_files` and `files_counted` |
| `GET /delays` | Operator | Lists the `datasets` that are in the way, and the `scans` that can't start on time, with their `latest_start`, their `queue_position` and what collecting would gain each. If there are any, `bookings` lists the admitted scans that haven't yet run their time |

`free` is what nobody has or was promised at any time. `promised` is all that admitted scans have
still to upload, and `reserved` is the room that this needs beyond what's `stored` today. They
differ when a scan will use space that an expiry frees.

**If you program a detector, send a file only once the declared rate has produced all of it.** Space
is promised second by second, and a file counts in full from its first byte. One that's sent sooner,
even slowly, can get 409 `no_room`.

## What's proved, and what's tested

These gaps apply to every rule below:
- The proofs take the store, the file library and sign-in on trust.
- They say nothing of the real disk, or of a request or job that panics or is stopped at a limit,
  such as that on memory. So a request that a rule allows can still fail in those ways.
- Roles are only tested, including who counts as a guest.

**Proved for every route and job:**
- At no time do the scans need more than the capacity, counting what each has stored or was promised
  by then, and leaving out datasets that have expired.
- No member's request alters the capacity, the retention time or `MAX_FILES`.
- No declaration takes the files counted above `MAX_FILES`, and nothing else raises that count.
- A scan's `max_files` never changes, and it never has more files than that, saved or arriving.
- A guest never adds files to a scan beyond its declared size.
- Only its owner can change a scan or end its promise, apart from the server and the queue. The
  server only gives back the bytes of an upload or a mend, and removes expired or waiting scans.
  That a waiting scan gets its full week first is only tested. The queue only admits a scan, at a
  start that its owner allowed and that isn't past, and never a guest's.
- No change makes room for a queued scan and leaves it waiting, unless it's a guest's or room is
  being kept for the queue. While room is kept, only queued scans get any. That room is kept only
  for a full disk or short memory, and is handed out afterward, is only tested. This rule doesn't
  cover a role that's raised or a clock that's set back.
- No file's record is changed or removed before its dataset has been collected and has expired,
  except that its owner may replace its copy with one of the same size and checksum.
- Only its owner gives a dataset an expiry, which is at least the retention time away. It never
  moves, and only they can take it back, before it has come.
- A change removes one scan and 500 files at most, however many have expired together.
- A scan's byte counts are the sums of its files and of its uploads under way. The same for its
  mends is checked on every change.
- No change takes the accounts that are listed as strangers above 1,000. That giving one a role
  takes it off the list is checked on every change. That each join is listed is only tested.

**Proved of the functions that the handlers call.** That each handler passes on the real caller, the
request and the time, and sends the answer as JSON, is only tested. A request that repeats an
`idempotency-key` doesn't reach these functions, and gets its first reply even if that's no longer
true. Uploads and `unconfirm` ignore the key, which is only tested.
- *Admission.* A scientist's declaration is refused only for its `latest_start`, its size, the
  limits on scans or `MAX_FILES`, or with 507 while room is kept for the queue. Otherwise the scan
  that was asked for is saved, and no other changes. It's admitted, with 201, exactly when a start
  that it allows fits, and gets the earliest. If none fits and it has a `latest_start`, it joins the
  back of the queue. `admit` decides a waiting scan in the same way, with 200, but ignores the
  limits, and a queued scan keeps its place.
- *The queue.* Once it has been gone through, no queued scan fits, unless it's a guest's. No scan
  has lost a start that it allowed to one behind it. Positions count from 1 in the queue's order,
  with no gaps. It's only tested that the queue is gone through before the reply, when the server
  starts and when a role is raised, and that it never gets a cancel, finish or confirmation refused.
- *Offers.* The start that's shown for a waiting scan fits, and is the earliest that does from now
  on, or from its own start if that's later. It's null only if none fits. A forecast's start is
  likewise the earliest from the one that it's given.
- *Uploads.* An admitted scan's owner, even a guest, is never refused an upload that keeps the scan
  within what its declared rate has produced so far. The name has to be new, and the scan under its
  `max_files`. An upload that has begun isn't refused for room later. It may first have to wait for
  expired datasets to be removed or its scan's mends to be cut off, and is then refused only if the
  request is canceled or runs out of time. That they are, so that the upload goes ahead, is only
  tested.
- *Mending.* Beginning a mend only sets room aside, and takes none that another scan has or was
  promised. Unless it has been cut off, its owner's new copy is saved exactly when it has the
  receipt's size and checksum, and no scan or other file changes. That damage is noticed, that a
  mend begins whenever there's room, and that a file downloads after a 200, are only tested.
- *Collection.* An owner can finish an admitted scan that has no upload under way, and can then
  confirm it exactly when they send the right checksum for every file. It expires after just the
  retention time, and forecasts give it no expiry before that confirmation. Its owner is shown that
  expiry, and their list has all of their scans.
- *Unconfirming.* An owner can take back a confirmation in all but three cases: the dataset has
  expired or its removal has begun, an admitted scan needs its space, counting any mend under way,
  or it has any bytes while room is kept for the queue, even if the queue won't need them. The scan
  is then finished, has the same files, and doesn't expire unless it's confirmed again. One that's
  finished already doesn't change. That a refusal changes nothing, and that a 200 survives a crash,
  are only tested.
- *One scan at a time.* Uploading, finishing, confirming, unconfirming and canceling change no scan
  but the one that's named, apart from those that the queue then admits. An owner can cancel a scan
  exactly while it has no files or uploads, and it's then gone.
- *The ledger.* Stored, reserved and free bytes add up to the capacity, none is negative, and the
  free bytes are exactly those that nobody needs at any time. `files_counted` adds up the
  `max_files` of the scans that haven't finished, and the files of those that have.
- *Delays.* The report has just the waiting scans that can't start on time. Its `datasets` has every
  uncollected dataset that would bring one's start forward if it alone were collected now. Any other
  there is needed by a group that gives a scan the best start that collecting could. A scan's own
  `delayed_by` names only the 20 largest. If any scan is delayed, `bookings` has just the admitted
  scans that haven't run their time, with their sizes, largest first. That a group favors the
  largest datasets, and that bookings come once each and equal ones in order, is only tested.
- *Privacy.* Anyone but its owner gets the same bare 404 from a request about a scan or its files,
  unless it's refused before the scan is looked up, as for a bad body or the caller's role. Nobody
  else's file makes a difference to what a download finds, and a download sends only the file that
  it found. A list of files has that scan's files and no others. The compiler checks that no other
  route calls the library to send a file. That the remaining replies give away nothing of a file's
  name or contents is only tested. Timing isn't covered, and a scan's size and number of files are
  no secret, since they show in the storage's totals.

**Only tested:**
- That a file comes back intact after crashes, power loss and a full disk, and that only an upload
  that has ended, or a mend that has to give way, is given up.
- That expired datasets are removed and their files leave the disk, even during a download.
- That 64M is enough to log in, list, confirm, cancel and remove, with every limit on files, scans
  and strangers reached. Those tests make such requests one at a time.
- That a stranger's account goes after a week and leaves nothing saved, and that no other ever does.
- That `blobs.read`, which checks a stored copy, fails just when a download would. That module isn't
  part of this kit's documented library, as `grade notes` says, and nothing else reads a stored file.
- That any name that can join can be given a role.
- The limit on idempotency keys. The memory for each account was measured by hand.
- The other fields of replies, such as `status`, `promised` and `bytes_to_collect`, and the copying
  of queue positions, delays and bookings into them.

The forecast, the queue and the delay report are also compared with models that step through every
second. Eight scripts run the built server:
- test/largest_inputs.py, at its limits on files and scans.
- test/long_queue.py, with one cancel that admits 4,000 scans, and again with the least memory.
- test/many_files.py, with the least memory and as many files as it allows.
- test/least_memory.py, with too little memory, and then freeing space with the least.
- test/every_limit.py, with the least memory and every limit reached at once.
- test/crowding.py, with one account holding hundreds of transfers open.
- slow/many_expiries.py, with many large datasets expiring together.
- slow/many_sessions.py, with strangers who have every session that they may.

The last two take minutes, so `stet test --scripts` leaves them out.
