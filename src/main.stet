// A home file store that lets its disks sleep. NOTES.md lists what must always hold.

import cores
import settings
import system
import server/auth
import server/config
import server/http
import server/mailbox
import server/members
import server/rules
import server/saved_state
import ./accounts
import ./catalog
import ./checks
import ./chores
import ./downloads
import ./drives
import ./ledger
import ./moving
import ./pins { PinnedBlobs, Pins }
import ./planning
import ./power
import ./presence { Away, AwayDisks }
import ./renaming
import ./reports
import ./room_pins { PinnedRooms, RoomPins }
import ./setup
import ./state { State, database, owner_role }
import ./sweeping { Needs }
import ./uploads
import ./volumes

// Only a download or an upload wakes a disk. The background chores can't.
claim never uses power.Drive.wake except [
  downloads.record_download,
  uploads.reserve_space,
  drives.while_busy,
]

claim never uses drives.while_busy except [downloads.download, uploads.upload]

// A disk's bytes are only used beside a heartbeat, which keeps its disks running.
claim before volumes.open inside drives.with_heartbeat { drives.heartbeat_for called }
claim before http.Stream.send_file inside drives.with_heartbeat { drives.heartbeat_for called }
claim before volumes.write inside drives.with_heartbeat { drives.heartbeat_for called }
claim before volumes.remove inside drives.with_heartbeat { drives.heartbeat_for called }

// That disk is one of them.
claim before volumes.open(disk, _) inside downloads.download, moving.try_move {
  has_heartbeat(disk)
}

claim before volumes.write(disk, _, _, _) inside uploads.upload, moving.try_move {
  has_heartbeat(disk)
}

claim before volumes.remove(disk, _) inside sweeping.sweep_until { has_heartbeat(disk) }

spec fn has_heartbeat(disk: Str) -> Bool {
  last drives.heartbeat_for(disks) returned _ and disks.has(disk)
}

// A blob is only written where its space was reserved, and a file only gets it once that's done.
claim before volumes.write(disk, blob, size, _) inside uploads.upload, moving.try_move {
  ledger.reserve(_, blob, disk, size, _) returned _
}

claim before ledger.publish(_, _, _, blob, sha256) inside uploads.upload {
  was_written(blob, sha256)
}

claim before ledger.finish_move(_, _, blob, sha256) inside moving.try_move {
  was_written(blob, sha256)
}

spec fn was_written(blob: Str, sha256: Str) -> Bool {
  any volumes.write(_, written, _, _) returned hash { written == blob and hash == sha256 }
}

// A blob's space is only freed once its bytes are deleted. Only a sweep does either.
claim before ledger.release(_, blob) inside sweeping.sweep_until {
  volumes.remove(_, blob) returned _
}

// Space is only reserved or freed on a disk that was found to be there.
claim before ledger.reserve(_, _, disk, _, _) inside uploads.upload, moving.try_move {
  presence.look_for(disk) returned :there
}

claim before volumes.remove(disk, _) inside sweeping.sweep_until {
  presence.look_for(disk) returned :there
}

// A file is only replaced or deleted by a change that has found If-Match and If-None-Match met.
claim before ledger.publish(_, _, name, _, _) inside uploads.finish {
  checks.check_version(_, _, name) returned _
}

claim before ledger.rename(_, _, _, name) inside saved_state.Database<State>.write {
  checks.check_version(_, _, name) returned _
}

claim before ledger.delete(_, _, name) inside saved_state.Database<State>.write {
  checks.check_version(_, _, name) returned _
}

fn add_routes(edit router: http.Router<Text>) {
  // Every other route is for the family.
  claim before http.Router.adds(_, route, _) {
    route.entry is :credential | :staff
      or route.text == "POST /login"
      or route.text == "GET /healthz"
  }

  accounts.add_routes(edit router)
  catalog.add_routes(edit router)
  uploads.add_routes(edit router)
  downloads.add_routes(edit router)
  renaming.add_routes(edit router)
  reports.add_routes(edit router)
  chores.add_work(edit router)
  planning.add_work(edit router)
  router.health("/healthz", () => true)
}

fn sign_in(request: http.SignInRequest) -> auth.SignIn<Text> {
  members.identify_caller(request, database.members())
}

pub fn main() {
  system.private_file_modes()  // so that this machine's other users can't read what it saves
  host = settings.host("HOST") else "127.0.0.1"
  port = settings.port("PORT") else 8080
  disks = setup.read()
  root = volumes.read_root()
  http_config = http.Config { max_body: 65_536, staff_role: owner_role }

  // Check the settings first, since opening the data may upgrade it, and that can't be undone.
  http_config.validate(host)
  with saved_state.Store = database.open(),
      settings.Given = settings.give(root),
      Pins = PinnedBlobs(),
      RoomPins = PinnedRooms(),
      Away = AwayDisks(),
      Needs = mailbox.new() {
    database.change(rules.no_caller(), (state, tx) => disks.apply(edit state, tx.now))
    members.add_admin_from_env("OWNER_NAME", "OWNER_PASSWORD", database, owner_role)
    cores.each(config.core_count(port), _ => {
      http.serve(
        host,
        port,
        http_config,
        sign_in,
        http.coded_errors,
        add_routes,
        store: database.upkeep(),
      )
    })
  }
}
