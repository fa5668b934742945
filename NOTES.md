# Notes

## Open questions
- **May an operator take back an abandoned scan's space?** SPEC.md says that promised space is never
  given to another, so no: only its owner can finish, cancel or collect a scan. A scan whose owner
  has gone for good holds its space until they return, and an operator can only raise the capacity.
- **Does a scan need all of its space at its start?** I took the declared rate at its word: space is
  promised second by second. So a scan can start before an expiry that it needs later on, and a
  detector that runs ahead of its declared rate is only served from space that nobody was promised.
- **What counts as confirming a complete download?** The owner sends the SHA-256 of every file. That
  catches a missing or damaged copy, but not an owner who sends checksums without keeping the files.

## Rules that must always hold
1. Space that was promised to my scan is never given to another.
2. Nobody counts on my data's space, and it isn't deleted, until I have confirmed a complete
   download and the retention time has passed.
3. Stored, reserved and free bytes add up to the capacity, and none of them is negative.
4. If my scan fits, it's admitted. If not, the start that I'm offered is the earliest that fits.
5. A file that was acknowledged is kept, and comes back as I sent it.
6. Nobody else can read my files, or change my scan.
