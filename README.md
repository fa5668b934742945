# Beamline Landing Space

This is an HTTP service that receives experiment files into limited storage, so that no scan runs
out of disk halfway through. A scientist declares a scan's data rate and duration. The service then
either admits the scan, which promises it the space, or gives the earliest start that fits. A scan
can also queue, and is then admitted as soon as there's room.

The detector uploads its files, and the scientist downloads them and confirms that the copy is
complete. Only then is the dataset's space counted on, and it's freed after a retention time.
Operators can see which uncollected datasets are delaying others.

## Your first scan

Build the server, and start it with 1 GB to hand out:

    stet build
    CAPACITY=1GB ADMIN_NAME=admin ADMIN_PASSWORD='a long password' tmp/main

The examples need curl and Python. Run them in order, in another shell. In this one, Ann joins, the
operator makes her a scientist, and she takes one scan from its declaration to its collection.

```sh
url=http://127.0.0.1:8080
field() { python3 -c "import json, sys; print(json.load(sys.stdin)['$1'])"; }
as() { token=$1; shift; curl -sS --fail-with-body -w '\n' -H "Authorization: Bearer $token" "$@"; }

admin=$(curl -s $url/login --json '{"name": "admin", "password": "a long password"}' | field token)
ann=$(curl -s $url/join --json '{"name": "ann", "password": "another password"}' | field token)
as $admin -X PUT $url/members/ann/role --json '{"role": "scientist"}'

# She declares ten minutes at 1 MB a second, uploads one file, and finishes early.
id=$(as $ann $url/scans --json '{"label": "bone", "bytes_per_second": 1000000, "seconds": 600,
  "max_files": 600}' | field id)
head -c 1000000 /dev/urandom > frame1.h5
as $ann -T frame1.h5 $url/scans/$id/files/frame1.h5
as $ann $url/storage
as $ann -X POST $url/scans/$id/finish

# She downloads it, and confirms her copy by its checksum. The reply says when the dataset expires.
as $ann -o copy.h5 $url/scans/$id/files/frame1.h5
sum=$(sha256sum copy.h5 | cut -c1-64)
as $ann $url/scans/$id/confirm --json "{\"sha256\": {\"frame1.h5\": \"$sum\"}}"
```

A scan is `waiting`, `admitted`, `finished` and then `collected`, and is deleted at its
`expires_at`.

## For scientists

### Declaring a scan

**Always give `max_files`,** which is the most files that the scan will have. Otherwise it counts as
10,000 files, even while it waits, and a few such scans can use up the server's `MAX_FILES`. New
declarations then get 409 `no_room_for_files`. Forecasts and `/delays` take no notice of files, so
neither will warn of that.

A declaration gets 201 if it's admitted. It gets 202 if it has to wait, and then no space is
promised. The reply has the `earliest_start` that fits, which you can send to `admit` as the `start`.

### Queueing

To have the server admit a scan when room appears, give it a `latest_start`. It's admitted at the
earliest start that fits, from its `start` up to that one. If none does yet, it gets 202 and a
`queue_position`. Once its `status` is `admitted`, its `start` says when it may begin.

While it's queued, `admit` replaces both times and keeps its place. **Send the `start` again,** since
one that's left out means now, and the scan could then be admitted to begin before you're ready.
Without a `latest_start`, the scan leaves the queue.

```sh
in_days() { python3 -c "import time; print(time.strftime('%FT%TZ', time.gmtime(time.time() + $1 * 86400)))"; }
start=$(in_days 1)

# The first scan is promised 900 MB, so the second has to queue.
first=$(as $ann $url/scans --json '{"label": "tooth", "bytes_per_second": 1000000, "seconds": 900,
  "max_files": 900}' | field id)
second=$(as $ann $url/scans --json '{"label": "shell", "bytes_per_second": 1000000, "seconds": 500,
  "max_files": 500, "start": "'$start'", "latest_start": "'$(in_days 2)'"}' | field id)
as $admin $url/delays

# She gives it another day. Then she cancels the first, which admits it for tomorrow.
as $ann $url/scans/$second/admit --json '{"start": "'$start'", "latest_start": "'$(in_days 3)'"}'
as $ann -X DELETE $url/scans/$first
as $ann $url/scans/$second
```

### Programming a detector

- **Send a file only once the declared rate has produced all of it.** Space is promised second by
  second, and a file counts in full from its first byte. One that's sent sooner, even slowly, can
  get 409 `no_room`.
- **Keep each upload's receipt.** It has the file's `sha256`, and a lost file can't be confirmed
  without that checksum. Its dataset would then hold its space for good.
- **If an upload fails, send it again.** It needs a Content-Length, or gets 411. An upload gets 408
  after 60 seconds of silence, and until then its retry gets 409 `upload_in_progress`.
- **Don't log in for every request.** An account has 20 sessions at most, and each lasts 30 days. So
  more logins can end the detector's token, which then gets 401.

### Downloading

To resume a download, send `Range` together with an `If-Range` that has the first reply's `ETag`.
With `Range` alone you get the whole file. A download is cut off if your role is lowered, or if its
dataset expires.

**If a download gets 503 or stops short,** the file's stored copy may be lost or damaged. Send the
same bytes again, at any stage before the dataset expires. A 200 means that the file now downloads
intact, and the receipt, the totals and the expiry are as they were. A damaged copy stays until the
new one has arrived, so that needs room for both, and gets 409 `no_room` without it. Keep your own
copy, and try again later. A lost one needs no room.

### Taking back a confirmation

If you lose your copy after confirming it, take the confirmation back before its `expires_at`. After
a 200, your files stay until you confirm again and the whole retention time has passed.

```sh
as $ann -X POST $url/scans/$id/unconfirm
```

Don't leave it late. The retention time runs even while the server is down, and the request can be
refused:
- It gets 409 `space_promised` if a scan has been admitted that needs your dataset's space, which
  the queue can do as soon as you confirm. The dataset will still expire, so download what you can.
  If that scan's owner cancels or finishes it in time, you can try again.
- It gets 429 while you have 100 downloads open, since that's an account's limit on requests.
- It can get 507 after a crash on a full disk, or while room is kept for the queue. An operator then
  has to free some of the disk.

## For operators

| Setting | Meaning |
|-|-|
| `CAPACITY` | The bytes to hand out, such as `20TB`. Leave some of the disk over, for `MAX_FILES` and for expired files that are still being deleted |
| `MAX_FILES` | The files to hand out. The default is 5,000,000, or fewer if the memory limit can't hold that many |
| `RETENTION_SECONDS` | How long a dataset stays after its download is confirmed. The default is a day |
| `ADMIN_NAME`, `ADMIN_PASSWORD` | The first operator |
| `DATA`, `HOST`, `PORT` | The defaults are `data`, `127.0.0.1` and `8080` |

### Letting people in

Anyone can join, as a guest. **No name proves who joined, not even an email address,** since anyone
can take any that's free. Before you give an account a role, ask the person themselves which name
they joined with.

**Give a newcomer a role within a week.** A *stranger* is an account that has never been a scientist
or an operator. It's removed a week after it joined, which ends its sessions and frees its name.
There can be 1,000 strangers, and while there are, `/join` gets 429. So they can keep newcomers from
joining, but can't lock members out of a server that's sized as below. An account that has ever had
either role is never removed, even as a guest, and nor is one that was saved by a version without
these limits.

### Sizing the server

**The memory limit has to be at least 64M.** It's `STET_MEMORY`, or else the container's or the
machine's. With less, the server says so and exits, before it opens its data.

**To size `MAX_FILES`,** add up the `max_files` of the scans that will be waiting or admitted at one
time, and the files of the datasets that will be on the disk. For each file, even an empty one,
allow 2 KB of the memory limit, on top of 8 MiB. Half of that is for requests. Also allow it an
inode, and 9 KB of the disk beyond `CAPACITY`.

So 5,000,000 files need 10 GB of memory and 45 GB of disk, and `STET_MEMORY=1G` holds 532,000. The
server logs a warning as it starts if either falls short, since a promised upload could then get
507.

Four things need more memory than that. The default `MAX_FILES` grows with the limit, and leaves
nothing for them, so set it yourself when you add memory.
- **Strangers who keep logging in need a limit of at least 72M.** 64M holds its default `MAX_FILES`,
  5,000 scans and 1,000 strangers together. But each stranger can also open 20 sessions, and a large
  confirmation may then get 500.
- **`GET /delays` needs up to about 40 MB.** With 5,000 scans whose labels had 200 emoji, its reply
  was 9 MB, and the server grew by 37 MB at most while it answered. Without enough memory, it gets
  503 or 507. It failed on a 64M server that had reached every limit, and worked once that had 72M.
- **Each busy account needs 6 MB,** or 22 MB if its labels and keys are as long as they can be. That
  covers its 5,000 idempotency keys, each of which keeps a reply for a day.
- **Uploads that are under way aren't in any of these figures.** At 128M with 60,000 files, 300
  uploads of 8 MiB at once all succeeded, but a third of 450 got 500 or 503.

### If the disk is full

A cancel, a finish or a confirmation still succeeds, but there may be no room to save the admissions
that it allows. The room that it made is then *kept for the queue*, and the log says "the store has
no room for the queue's admissions". They're tried again every second and at each start, so you only
have to free some of the disk. Until they're saved:
- Declarations, `admit` and unpromised uploads get 507 `full`. So does taking back the confirmation
  of a dataset that has any bytes, and it may expire meanwhile.
- A queued scan that fits goes on waiting, and may pass its `latest_start`. Its owner then has to
  queue it again.

After a crash on a full disk, or rarely after a clean stop, the store may take no write until you
free the room that its log asks for. The server then starts only with the same settings, and serves
downloads.

## Routes

Times are RFC 3339. A refusal has an `error` code and a `message`. A request that repeats an
`idempotency-key` gets its first reply and does nothing, even if that reply is no longer true.
Uploads and `unconfirm` ignore the key.

| Route | Who | What it does |
|-|-|-|
| `POST /join`, `/login`, `/logout` | Anyone | Accounts. A new member is a guest, and is removed after a week unless they're given a role |
| `PUT /members/:name/role` | Operator | Sets `role` to `guest`, `scientist` or `operator` |
| `GET /forecast?bytes_per_second=&seconds=&start=` | Scientist | Gives `fits` and `earliest_start`, and reserves nothing |
| `POST /scans` | Scientist | Takes `label`, `bytes_per_second`, `seconds` and optionally `start`, `latest_start` and `max_files`. **201 means admitted. 202 means waiting, with no space promised,** and has the `earliest_start`, or null if nothing that's scheduled makes room. 409 `no_room_for_files` means that `max_files` would take the total above `MAX_FILES` |
| `POST /scans/:id/admit` | Owner | Tries a waiting scan with a new `start` and `latest_start`. 200 means admitted, and 202 still waiting. Without a `latest_start`, it leaves the queue |
| `GET /scans`, `/scans/:id` | Owner | Shows scans, with a fresh `earliest_start`, a `latest_start` and a `queue_position` for those that wait. Each is null if there is none |
| `DELETE /scans/:id` | Owner | Cancels a scan that has no files |
| `PUT /scans/:id/files/:name` | Owner | Uploads a file, which needs a Content-Length. It's safe to send again, which also mends a lost or damaged copy |
| `POST /scans/:id/finish` | Owner | Ends the uploads, and gives up the rest of the promise |
| `GET /scans/:id/files`, `/scans/:id/files/:name` | Owner | Lists and downloads files |
| `POST /scans/:id/confirm` | Owner | Takes the `sha256` of each downloaded file, by name, and schedules the expiry |
| `POST /scans/:id/unconfirm` | Owner | Takes a collected scan back to `finished`, with no expiry. One that's finished already gets 200 too. It ignores an `idempotency-key`. It's refused with 409 `not_finished`, `expired` or `space_promised` |
| `GET /storage` | Scientist | Gives `capacity`, `stored`, `reserved`, `free` and `promised` in bytes, and `max_files` and `files_counted` |
| `GET /delays` | Operator | Lists the `datasets` that are in the way, and the `scans` that can't start on time, with their `latest_start`, their `queue_position` and what collecting would gain each. If there are any, `bookings` lists the admitted scans that haven't yet run their time |

`free` is what nobody has or was promised at any time. `promised` is all that admitted scans have
still to upload, and `reserved` is the room that this needs beyond what's `stored` today. They
differ when a scan will use space that an expiry frees.

## What is proved

`stet prove` checks these statements for every input. The proofs take the store, the file library
and sign-in on trust, and take each caller's role as given. They say nothing of the real disk, or of
a request or job that panics or is stopped at a limit, such as that on memory. So a request that a
rule allows can still fail in those ways.

### Of every route and job

- At no time do the scans need more than the capacity, counting what each has stored or was promised
  by then, and leaving out datasets that have expired.
- No member's request alters the capacity, the retention time or `MAX_FILES`.
- No declaration takes the files counted above `MAX_FILES`, and nothing else raises that count.
- A scan's `max_files` never changes, and it never has more files than that, saved or arriving.
- A guest never adds files to a scan beyond its declared size.
- Only its owner can change a scan or end its promise, apart from the server and the queue. The
  server only gives back the bytes of an upload or a mend, and removes expired or waiting scans. The
  queue only admits a scan, at a start that its owner allowed and that isn't past, and never a
  guest's.
- No change makes room for a queued scan and leaves it waiting, unless it's a guest's or room is
  being kept for the queue. While room is kept, only queued scans get any. This doesn't cover a role
  that's raised or a clock that's set back.
- No file's record is changed or removed before its dataset has been collected and has expired,
  except that its owner may replace its copy with one of the same size and checksum.
- Only its owner gives a dataset an expiry, which is at least the retention time away. It never
  moves, and only they can take it back, before it has come.
- A change removes one scan and 500 files at most, however many have expired together.
- A scan's byte counts are the sums of its files and of its uploads under way.
- No change takes the accounts that are listed as strangers above 1,000.

### Of the functions that the routes call

A request that repeats an `idempotency-key` doesn't reach these functions.

- **Admission.** A scientist's declaration is refused only for its `latest_start`, its size, the
  limits on scans or `MAX_FILES`, or with 507 while room is kept for the queue. Otherwise the scan
  that was asked for is saved, and no other changes. It's admitted, with 201, exactly when a start
  that it allows fits, and gets the earliest. If none fits and it has a `latest_start`, it joins the
  back of the queue. `admit` decides a waiting scan in the same way, with 200, but ignores the
  limits, and a queued scan keeps its place.
- **The queue.** Once it has been gone through, no queued scan fits, unless it's a guest's. No scan
  has lost a start that it allowed to one behind it. Positions count from 1 in the queue's order,
  with no gaps.
- **Offers.** The start that's shown for a waiting scan fits, and is the earliest that does from now
  on, or from its own start if that's later. It's null only if none fits. A forecast's start is
  likewise the earliest from the one that it's given.
- **Uploads.** An admitted scan's owner, even a guest, is never refused an upload that keeps the scan
  within what its declared rate has produced so far. The name has to be new, and the scan under its
  `max_files`. An upload that has begun isn't refused for room later. It may first have to wait for
  expired datasets to be removed or its scan's mends to be cut off, and is then refused only if the
  request is canceled or runs out of time.
- **Mending.** A mend is the replacing of a lost or damaged copy. Beginning one only sets room aside,
  and takes none that another scan has or was promised. Unless it has been cut off, its owner's new
  copy is saved exactly when it has the receipt's size and checksum, and no scan or other file
  changes.
- **Collection.** An owner can finish an admitted scan that has no upload under way, and can then
  confirm it exactly when they send the right checksum for every file. It expires after just the
  retention time, and forecasts give it no expiry before that confirmation. Its owner is shown that
  expiry, and their list has all of their scans.
- **Unconfirming.** An owner can take back a confirmation in all but three cases: the dataset has
  expired or its removal has begun, an admitted scan needs its space, counting any mend under way,
  or it has any bytes while room is kept for the queue, even if the queue won't need them. The scan
  is then finished, has the same files, and doesn't expire unless it's confirmed again. One that's
  finished already doesn't change.
- **One scan at a time.** Uploading, finishing, confirming, unconfirming and canceling change no scan
  but the one that's named, apart from those that the queue then admits. An owner can cancel a scan
  exactly while it has no files or uploads, and it's then gone.
- **The ledger.** Stored, reserved and free bytes add up to the capacity, none is negative, and the
  free bytes are exactly those that nobody needs at any time. `files_counted` adds up the
  `max_files` of the scans that haven't finished, and the files of those that have.
- **Delays.** The report has just the waiting scans that can't start on time. Its `datasets` has
  every uncollected dataset that would bring one's start forward if it alone were collected now. Any
  other there is needed by a group that gives a scan the best start that collecting could. A scan's
  own `delayed_by` names only the 20 largest. If any scan is delayed, `bookings` has just the
  admitted scans that haven't run their time, with their sizes, largest first.
- **Privacy.** Anyone but its owner gets the same bare 404 from a request about a scan or its files,
  unless it's refused before the scan is looked up, as for a bad body or the caller's role. Nobody
  else's file makes a difference to what a download finds, and a download sends only the file that
  it found. A list of files has that scan's files and no others. The compiler checks that no other
  route calls the library to send a file. Timing isn't covered, and a scan's size and number of
  files are no secret, since they show in the storage's totals.

Two more rules aren't proved, but are checked on every change. The bytes that a scan has set aside
for mends are the sum of those mends, and an account that's given a role stops being a stranger.

## What is only tested

`stet test` runs the real server on a simulated disk, network and clock. It also compares the
forecast, the queue and the delay report with models that step through every second. These things
are tested, and not proved:

- **Requests.** Each route passes on the real caller, the request and the time, and sends the answer
  as JSON. That includes fields such as `status`, `promised` and `bytes_to_collect`, and the copying
  of queue positions, delays and bookings into replies. Idempotency keys are limited, and uploads
  and `unconfirm` ignore them.
- **Accounts.** Roles are enforced, including who counts as a guest, and any name that can join can
  be given one. Sessions are limited. Each join is listed as a stranger. A stranger's account goes
  after a week and leaves nothing saved, and no other ever does.
- **The queue.** It's gone through before the reply, when the server starts and when a role is
  raised, and it never gets a cancel, finish or confirmation refused. Room is kept for it only for a
  full disk or short memory, and is handed out afterward.
- **Uploads.** The datasets and mends that an upload waits for do go, so that it goes ahead. Only an
  upload that has ended, or a mend that has to give way, is given up. A file comes back intact after
  crashes, power loss and a full disk.
- **Mending.** Damage is noticed, a mend begins whenever there's room, and the file downloads after
  a 200. `blobs.read`, which checks a stored copy, fails just when a download would. That module
  isn't part of this kit's documented library, as `grade notes` says, and nothing else reads a
  stored file.
- **Unconfirming.** A refusal changes nothing, and a 200 survives a crash.
- **Removal.** Expired datasets are removed and their files leave the disk, even during a download.
  A waiting scan gets its full week before it's removed.
- **Delays.** A group favors the largest datasets. Bookings come once each, and equal ones in order.
- **Privacy.** No reply tells anyone but its owner a file's name or contents.
- **Memory.** 64M is enough to log in, list, confirm, cancel and remove, with every limit on files,
  scans and strangers reached, if those requests come one at a time. The figures for accounts,
  `/delays` and uploads were measured by hand.

`stet test --scripts` also runs the built server, with the scripts in test/. Those in slow/ take
minutes, so run them yourself after `stet build`.

| Script | What it tries |
|-|-|
| test/readme_examples.py | The examples on this page |
| test/largest_inputs.py | A large file, and the limits on files and scans |
| test/long_queue.py | One cancel that admits thousands of scans, with plenty of memory and with the least |
| test/many_files.py | The least memory, with as many files as it allows |
| test/least_memory.py | Too little memory, and then freeing space with the least |
| test/every_limit.py | The least memory, with every limit reached at once |
| test/crowding.py | One account that holds hundreds of transfers open |
| slow/many_expiries.py | Many large datasets that expire together |
| slow/many_sessions.py | Strangers who have every session that they may |
