# Notes

## Open questions
- May an upload keep a disk that's away running? Rule 15 has each upload that would choose that disk
  look for it, in case it's back, and a look is a use. I count that upload as needing the disk, so
  rule 2 allows it, even when the file then goes to another.

## What must always hold
1. Listing or describing files never wakes a sleeping disk.
2. Moving files and tidying up never wake a disk. Only a download or an upload that needs it does.
   Requests that don't need a disk can't keep it running either.
3. A rearrangement is proposed only if it lowers the energy cost of the recorded requests, by more
   than its copying takes, and its moves fit.
4. A file that I was told is saved can be read, with the same bytes, during a move and after a crash.
5. No disk holds more than its capacity, counting unfinished uploads and both copies of a moving file.
6. Nobody outside the family gets a file, and nobody but me or the owner replaces or deletes mine.
   So a member's rename onto someone else's file gets 403.
7. A copy of the wrong length is never sent as my file.
8. The shelf never holds more than its size, whatever is uploaded, planned or moved at the same
   time.
9. A shelved file stays on the awake disk until a plan moves it, it's replaced or deleted, or the
   shelf is made smaller.
10. A plan that uses the shelf saves more than its copying takes, and its moves wake no disk.
11. A rename wakes no disk, keeps none running, and needs no free space on any.
12. Even after a crash, or if it was being moved, a renamed file has just one of its two names, and
    the same bytes.
13. An upload with no declared length never replaces a file, and nor does a request whose If-Match
    or If-None-Match isn't met.
14. Unplugging a disk between transfers never loses a saved file, and never leaves a disk holding
    more than its capacity. Looking for a disk never touches a sleeping one.
15. If a disk that's there has room for an upload, counting deleted files that nobody is reading,
    the upload finds it at the first try.

## Other rules
- The spec's "waking disk" is the one that's always awake.
- The whole family reads every file.
- Members have no quotas. One can fill the disks, or hold space and keep a disk running with a very
  slow upload.
- A file's name is up to 1,024 bytes, in parts separated by `/`. No part is empty, `.` or `..`, and
  it has no backslash or ASCII control character. Nor may a `;` set off a `.` or `..`, as in `..;a`,
  since no URL could reach that file.
- An upload that doesn't fit on the awake disk goes to the emptiest running disk with room, or else
  wakes the emptiest one with room. If there's none, it gets 507. A file is never split.
- An upload that finds its disk away chooses again among the others, so it may wake several.
- An upload that needs deleted files' space waits until enough of them are swept, and leaves the
  rest to the chores. No move to that disk begins meanwhile, but another upload may take the room.
- An upload can't be resumed. One whose Content-Range isn't the whole file gets 400. A body is stored
  as it's sent, whatever its Content-Encoding.
- Replacing a file takes room for both versions. The new one belongs to whoever uploaded it.
- A rename's refusals, in order, are 400 for a missing field or a new name that isn't valid, 404,
  403 and 412. Renaming a file to the name that it has changes nothing, but needs the same
  permission, and meets the same conditions.
- A renamed file keeps its bytes, hash, uploader, date and disk, and is shelved just if it was. One
  that it replaces is treated as deleted, so its sweep restarts its disk's idle time like any other.
- A renamed held upload keeps its turn to be passed on, and a copy of it that has begun goes on. A
  copy that has begun for a plan is thrown away, since the rename drops its move.
- A download that has begun finishes, whatever is renamed. An upload that has begun is saved under
  the name that it was sent to.
- Passing held uploads on to a sleeping disk isn't a rearrangement. It makes room for new uploads,
  and doesn't have to show a saving.
- Sweeping a sleeping disk, or passing held uploads on to it, only begins within 30 s of a download
  or an upload that used it. A disk is also swept after a plan's moves have taken files off it.
- A deleted or replaced file's space is freed at the first sweep at which nobody is still reading it.
- A download that needs no bytes (an empty file, a 304, 412 or 416) wakes nothing and isn't recorded.
  HEAD on a file gets 405: use `/info`.
- A download that gets 503 for its copy has used the disk, and is recorded like any other.
- A move takes just the recorded length of a copy, and goes ahead if that has the file's hash. So it
  mends a copy that has only grown.
- A Range needs no If-Range, since media players send none. So a download that's resumed without
  one, after its file was replaced, joins two versions.
- If the store can't save, downloads still work, but their wake-ups aren't counted.
- A drive's energy is what it uses beyond sleeping, counted up to when it would next fall asleep. The
  awake disk's isn't counted. Waking takes no time.
- A drive runs throughout a transfer, but its idle time may begin up to 5 s before a long one ends.
- A drive can still fall asleep during a transfer, if the clock jumps, the machine is suspended or a
  call hangs. A download or an upload then counts another wake-up. A move or a sweep stops, but
  an upload that was waiting for the sweep wakes the drive again.
- If the clock is set back by over a minute, to before a drive's last use, the drive counts as
  asleep. Once that or any other sleep is saved, which is checked each second, only a wake-up starts
  it. After a smaller step the drive goes on running, but until the clock is back at its last use,
  it's shown as asleep and no chore begins on it.
- The recorded requests are the latest 20,000 downloads. They follow a file's name, and a replay
  takes each as an instant. It leaves out those of files that are now deleted or are held uploads.
  A rename takes them to the new name, where they join any that were there, and isn't one itself.
- A plan doesn't wait for the owner's approval. Each move is made when both of its disks next run.
- Plans move files between sleeping disks, and on and off the shelf, but only into space that's
  already free. So two full disks can't swap files. Only the shelf's own limit counts the files that
  a plan takes off it.
- A plan only takes files off the shelf to make room, and sends them to a disk that one of its
  newcomers comes from. It never shelves a held upload.
- A copy to or from the shelf is priced by the sleeping disk's speed and watts alone.
- A newcomer takes its place on the shelf when its copy is finished. If a replaced file has grown
  into that place meanwhile, the copy is dropped and the move waits.
- A newcomer that has found no room is tried again within 30 s of a download or an upload that used
  its disk, after held uploads were passed on then, and at any wake-up or new plan. Room that comes
  at another time waits for one of those, so that a trickle of deletions can't keep the disk
  running.
- A shelf of 0 bytes takes no newcomer, not even an empty file.
- An upload that replaces a shelved file stays shelved if it lands on the awake disk and, as it
  finishes, fits in the old version's place. Otherwise the place is freed, as it is by a deletion.
- If the server starts with a shelf that's too small, its files become held uploads, the largest
  first and then by name, until the rest fit. If another disk is made the awake one, the shelf's
  files stay on the old one, as ordinary files.
- A file that the search moves more than once is copied, and priced, straight to where it ends up.
- A plan's cost of copying is the time that the copies take. It leaves out the idle time that they
  start again.
- A plan's savings are for all of its moves, as of when it was made. Planning again withdraws the
  moves that are still waiting, and so does a change to the disks' setup or the shelf's size.
  Replacing, renaming or deleting a file drops its move, which the next plan may propose again. The
  latest 100 plans are kept.
- A plan isn't withdrawn for being out of date. If one file of a pair is deleted, the other's move
  waits until the next plan, and may be made for nothing before that. The same goes for a file
  that's to leave the shelf, if its newcomer is deleted or renamed.
- `POST /plans` gets 409 if a replayed or shelved file is changed, renamed or moved during the
  search, if the room that its moves need is taken, or while a planned move is being copied. The
  hourly plan is skipped then.
- A folder that can't be looked at, or can't be given its marker, counts as away, though a download
  from it is still tried. So does a link that leads nowhere, even for a disk that's never been used.
- Each download or upload looks for its disk afresh, so it may find one that's back before it has
  slept. The chores then go on too. They look for the awake disk each second while it's away.
- The log says once that a disk is away, again after a restart, and once that it's back.
- Held uploads go to another running disk in place of one that's away. A plan may still propose
  moves for one that's away, and they wait.
- An upload whose disk is unplugged while it's being written gets 500. Its space is freed by a sweep
  once the disk is back.
- A move or a removal that fails is logged, and is tried again after the next wake-up or restart.
- The server won't start if disks.json drops a disk that has files, or makes one smaller than what
  it holds. A disk's deleted files count until they're swept.
- A removed member's files stay, with no uploader, and only the owner can change them.
