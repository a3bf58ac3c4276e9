// What's really in the disks' folders during a scene, and how to tamper with it.
import file_details
import io
import json
import server/scenarios { main_host, stored_rows }

// Returns the id of the blob that a file is read from, by the server's saved records.
pub fn blob_of(name: Str) -> Text {
  row = stored_rows("files").first_where(row => row.key == name) else panic("{name} isn't a file")
  json.parse(row.value).at("blob").text()
}

// Returns the path of a file's blob, which has to be on this disk.
pub fn path_of(disk: Str, name: Str) -> Text {
  path = "data/disks/{disk}/{blob_of(name)}"
  expect scenarios.read_file_bytes(path) is not none
  path
}

pub fn marker_of(disk: Str) -> Text { "data/disks/{disk}/.disk-{disk}" }

// The bytes that are really on a disk, whether or not it's plugged in.
pub fn bytes_on(disk: Str) -> Int {
  main_host().edit_disk(fake => {
    fake.files.map((path, bytes) => if path.contains("/{disk}/") { bytes.size } else { 0 }).sum()
  })
}

// What's left where an unplugged disk's folder was.
pub type Gap = nothing | empty_folder | broken_link

pub fn unplug(disk: Str, gap: Gap) {
  main_host().run_function(() => {
    io.make_folders("data/unplugged")
    io.rename("data/disks/{disk}", "data/unplugged/{disk}")
    match gap {
      :nothing => {}
      :empty_folder => io.make_folders("data/disks/{disk}")
      :broken_link => file_details.make_symlink("../nowhere", "data/disks/{disk}")
    }
  })
}

// Nothing may have been written in the disk's place meanwhile.
pub fn plug_in(disk: Str) {
  main_host().run_function(() => {
    expect not io.exists("data/nowhere")
    io.remove("data/disks/{disk}")
    io.rename("data/unplugged/{disk}", "data/disks/{disk}")
  })
}

// Plugs each of two disks into the other's place.
pub fn swap_places(first: Str, second: Str) {
  main_host().run_function(() => {
    io.rename("data/disks/{first}", "data/swapping")
    io.rename("data/disks/{second}", "data/disks/{first}")
    io.rename("data/swapping", "data/disks/{second}")
  })
}
