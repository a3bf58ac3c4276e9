import server/scenarios { close, count_files_containing, kill, start, wait, write }
import ./home

with scenarios

test "the bytes of a replaced or deleted file are removed, and their space is freed" {
  home.with_server(() => {
    (owner, ann, bo) = (home.log_in_owner(), home.add_member("ann"), home.add_member("bo"))
    for text in ["first draft", "final"] { _ = ann.put("/files/a", text, :text) }
    wait(2s)
    expect home.used_on(owner, "ssd") == 5
    expect count_files_containing("first draft") == 0 and count_files_containing("final") == 1

    expect bo.delete("/files/a").status() == 403
    expect ann.delete("/files/a").status() == 204
    expect ann.delete("/files/a").status() == 404
    wait(2s)
    expect home.used_on(owner, "ssd") == 0 and count_files_containing("final") == 0
  })
}

test "a slow upload keeps its space, and one that breaks off gives it back" {
  home.with_server(() => {
    (owner, ann) = (home.log_in_owner(), home.add_member("ann"))
    _ = write("slow", "{home.head_of_upload(ann, "a")}content-length: 60\r\n\r\nonly a part", 10s)
    expect home.used_on(owner, "ssd") == 60 and count_files_containing("only a part") == 1
    expect ann.get("/files/a").status() == 404

    if each(true, false) {
      close("slow")
    } else {
      kill()
      start([])
    }

    wait(2s)
    expect home.used_on(owner, "ssd") == 0 and count_files_containing("only a part") == 0
  })
}

test "a sweep goes on past its first batch" {
  home.with_server(() => {
    owner = home.log_in_owner()
    expect home.upload(owner, "stays", 200).text_at("disk") == "left"
    expect home.upload(owner, "filler", 100).text_at("disk") == "ssd"
    for i in 0..=blobs_per_batch { expect home.upload(owner, "{i}", 3).status() == 201 }
    home.rest()
    for i in 0..=blobs_per_batch { expect owner.delete("/files/{i}").status() == 204 }
    expect owner.get("/files/stays").status() == 200
    wait(5s)
    expect home.used_on(owner, "left") + home.used_on(owner, "ssd") == 300
  })
}
