# Notes

## Open questions
There are none.

## What must always hold
1. Listing or describing files never wakes a sleeping disk.
2. Only a download or an upload that needs a disk wakes it. Moving files, to or from the shelf too,
   and tidying up never do, and looking for a disk never touches a sleeping one. Requests that don't
   need a disk can't keep it running either. An upload that would choose a disk that's away needs
   that disk, and may wake it or keep it running, even if the file then goes to another.
3. A rearrangement, with or without the shelf, is proposed only if it lowers the energy cost of the
   recorded requests, by more than its copying takes, and its moves fit.
4. A file that I was told is saved can be read, with the same bytes, during a move, after a crash,
   and after its disk was unplugged between transfers and put back. If it was being renamed at the
   time, it has just one of its two names.
5. No disk holds more than its capacity, counting unfinished uploads and both copies of a moving
   file, even if it's unplugged between transfers. Nor does the shelf hold more than its size,
   whatever is uploaded, planned or moved at the same time.
6. Nobody outside the family gets a file, and nobody but me or the owner replaces or deletes mine,
   whether directly or by renaming another onto it.
7. A copy of the wrong length is never sent as my file.
8. A shelved file stays on the awake disk until a plan moves it, it's replaced or deleted, or the
   shelf is made smaller.
9. A rename wakes no disk, keeps none running, and needs no free space on any. But a file that it
   replaces is swept like a deleted one, and that sweep can keep a running disk up for longer.
10. An upload with no declared length never replaces a file, and nor does a request whose If-Match
    or If-None-Match isn't met.
11. If a disk that's there has room for an upload, counting deleted files that nobody is reading,
    the upload finds it at the first try.

## Other rules

### Files and members
- A file's name is up to 1,024 bytes, in parts separated by `/`. No part is empty, `.` or `..`, and
  it has no backslash or ASCII control character. Nor may a `;` set off a `.` or `..`, as in `..;a`,
  since no URL could reach that file.
- Members have no quotas. One can fill the disks, or hold space and keep a disk running with a very
  slow upload.
- A removed member's files stay, with no uploader, and only the owner can change them.
- Renaming a file to the name that it has changes nothing, but needs the same permission, and meets
  the same conditions.

### Uploads
- An upload that doesn't fit on the awake disk goes to the emptiest running disk with room, or else
  wakes the emptiest one with room. It may wake several, if some are away. A file is never split.
- While an upload waits for deleted files to be swept, no move to that disk begins, but another
  upload may take the room. It leaves those that it doesn't need to the chores.
- An upload can't be resumed. One whose Content-Range isn't the whole file gets 400. A body is
  stored as it's sent, whatever its Content-Encoding.
- Replacing a file takes room for both versions. The new one belongs to whoever uploaded it.
- An upload that has begun is saved under the name that it was sent to, whatever is renamed.

### Downloads
- A download that needs no bytes (an empty file, a 304, 412 or 416) wakes nothing and isn't
  recorded. One that gets 503 for its copy has used the disk, and is recorded. HEAD on a file gets
  405: use `/info`.
- A Range needs no If-Range, since media players send none. So a download that's resumed without
  one, after its file was replaced, joins two versions.
- If the store can't save, downloads still work, but their wake-ups aren't counted.

### Drives
- The spec's "waking disk" is the one that's always awake.
- A drive's energy is what it uses beyond sleeping, counted up to when it would next fall asleep.
  The awake disk's isn't counted. Waking takes no time.
- A drive runs throughout a transfer, but its idle time may begin up to 5 s before a long one ends.
  It can still fall asleep, if the clock jumps, the machine is suspended or a call hangs. A download
  or an upload then counts another wake-up. A move or a sweep stops, but an upload that was waiting
  for the sweep wakes the drive again.
- If the clock is set back by over a minute, to before a drive's last use, the drive counts as
  asleep. Once that or any other sleep is saved, which is checked each second, only a wake-up starts
  it. After a smaller step the drive goes on running, but until the clock is back at its last use,
  it's shown as asleep and no chore begins on it.
- The server won't start if disks.json drops a disk that has files, or makes one smaller than what
  it holds. A disk's deleted files count until they're swept.

### Chores
- Sweeping a sleeping disk, or passing held uploads on to it, only begins within 30 s of a download
  or an upload that used it. A disk is also swept after a plan's moves have taken files off it. A
  deleted or replaced file's space is freed at the first sweep at which nobody is still reading it.
- Passing held uploads on isn't a rearrangement. It makes room for new uploads, and doesn't have to
  show a saving.
- A move takes just the recorded length of a copy, and goes ahead if that has the file's hash. So it
  mends a copy that has only grown.
- If a file is renamed while it's being copied, passing it on continues, but a copy for a plan is
  thrown away.
- A move or a removal that fails is logged, and is tried again after the next wake-up or restart.

### Plans
- The recorded requests are the latest 20,000 downloads. They follow a file's name, and a replay
  takes each as an instant. A renamed file's join any that its new name had, and a rename isn't one
  itself.
- A plan doesn't wait for the owner's approval. The latest 100 are kept.
- Plans only move files into space that's already free, so two full disks can't swap files. Only the
  shelf's own limit counts the files that a plan takes off it.
- A plan's cost of copying is the time that the copies take, and leaves out the idle time that they
  start again. A copy to or from the shelf is priced by the sleeping disk's speed and watts alone. A
  file that the search moves more than once is copied, and priced, straight to where it ends up.
- Planning again withdraws the moves that are still waiting, and so does a change to the disks'
  setup or the shelf's size. Replacing or deleting a file drops its own move, which the next plan
  may propose again.
- A plan's savings are as of when it was made, and it isn't withdrawn for being out of date. If one
  file of a pair is deleted, the other's move waits until the next plan, and may be made for nothing
  before that. The same goes for a leaver whose newcomer is deleted or renamed.
- `POST /plans` gets 409 if a replayed or shelved file is changed, renamed or moved during the
  search, if the room that its moves need is taken, or while a planned move is being copied. The
  hourly plan is skipped then.

### The shelf
- A newcomer takes its place when its copy is finished. If a replaced file has grown into that place
  meanwhile, the copy is dropped and the move waits.
- A newcomer that has found no room is tried again within 30 s of a download or an upload that used
  its disk, after held uploads were passed on then, and at any wake-up or new plan. Room that comes
  at another time waits for one of those, so that a trickle of deletions can't keep the disk
  running.
- A shelf of 0 bytes takes no newcomer, not even an empty file.
- If another disk is made the awake one, the shelf's files stay on the old one, as ordinary files.

### Disks that are away
- A folder that can't be looked at, or can't be given its marker, counts as away, though a download
  from it is still tried. So does a link that leads nowhere, even for a disk that's never been used.
- Each download or upload looks for its disk afresh, so it may find one that's back before it has
  slept. The chores then go on too. They look for the awake disk each second while it's away.
- The log says once that a disk is away, again after a restart, and once that it's back.
- Held uploads go to another running disk in place of one that's away. A plan may still propose
  moves for one that's away.
- An upload whose disk is unplugged while it's being written gets 500. Its space is freed by a sweep
  once the disk is back.
