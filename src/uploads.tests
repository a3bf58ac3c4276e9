import tasks
import server/scenarios { anonymous, power_loss, start, write }
import ./disks { ssd_and_a }
import ./home

test "an upload is held on the awake disk, and outlasts a power loss" with scenarios {
  home.with_server(() => {
    (ann, bo) = (home.add_member("ann"), home.add_member("bo"))
    saved = ann.put("/files/notes/a%20b.txt", "abc", :text)
    expect saved.status() == 201 and saved.text_at("name") == "notes/a b.txt"
    expect saved.text_at("disk") == "ssd" and saved.text_at("uploader") == "ann"
    expect saved.text_at("sha256")
      == "ba7816bf8f01cfea414140de5dae2223b00361a396177a9cb410ff61f20015ad"

    power_loss()
    start([])
    expect bo.get("/files/notes/a%20b.txt").body == "abc"
    expect bo.get("/info/notes/a%20b.txt").body == saved.body
    expect bo.get(each("/files/notes", "/info/notes")).status() == 404
  })
}

test "an empty file is a file" with scenarios {
  home.with_server(() => {
    ann = home.add_member("ann")
    expect ann.put("/files/empty", "", :text).int_at("size") == 0
    got = ann.get("/files/empty")
    expect got.status() == 200 and got.body == ""
  })
}

test "strangers get nothing, and only its uploader or the owner replaces a file" with scenarios {
  home.with_server(() => {
    (owner, ann, bo) = (home.log_in_owner(), home.add_member("ann"), home.add_member("bo"))
    expect home.upload(ann, "a", 5).status() == 201
    for path in ["/files", "/files/a", "/info/a"] { expect anonymous().get(path).status() == 401 }
    expect home.upload(anonymous(), "b", 5).status() == 401
    expect home.upload(bo, "a", 6).status() == 403
    expect home.upload(ann, "a", 7).status() == 200
    expect home.upload(owner, "a", 8).status() == 200
    expect bo.get("/files/a").body == home.contents("a", 8)
  })
}

test "a file that the owner replaces is no longer its first uploader's" with scenarios {
  home.with_disks(ssd_and_a(), () => {
    (owner, ann) = (home.log_in_owner(), home.add_member("ann"))
    expect home.upload(ann, "f", 5).status() == 201
    replaced = home.upload(owner, "f", 6)
    expect replaced.status() == 200 and replaced.text_at("uploader") == "olga"
    expect home.upload(ann, "f", 7).status() == 403 and ann.delete("/files/f").status() == 403
  })
}

test "a body is stored as it's sent, whatever its Content-Encoding" with scenarios {
  home.with_disks(ssd_and_a(), () => {
    owner = home.log_in_owner()
    saved = owner.with_header("content-encoding", "gzip").put("/files/f", "abc", :text)
    expect saved.status() == 201 and saved.int_at("size") == 3
    got = owner.get("/files/f")
    expect got.body == "abc" and not got.header_text.lower_ascii().contains("content-encoding")
  })
}

test "an upload that's too large or of unknown size is refused" with scenarios {
  home.with_server(() => {
    ann = home.add_member("ann")
    expect home.upload(ann, "a", 1001).status() == 507
    head = home.head_of(ann, "PUT", "a")
    chunked = "{head}transfer-encoding: chunked\r\n\r\n1\r\na\r\n0\r\n\r\n"
    expect write("raw", chunked, 2s)[0].status() == 411
  })
}

test "a conditional write doesn't undo another" with scenarios {
  home.with_server(() => {
    ann = home.add_member("ann")
    creator = ann.with_header("if-none-match", "*")
    expect home.upload(creator, "a", 5).status() == 201
    expect home.upload(creator, "a", 6).status() == 412

    editor = ann.with_header("if-match", ann.get("/files/a").header("etag"))
    statuses =
      simulate(only: [], () => tasks.map([7, 8], size => home.upload(editor, "a", size).status()))
    expect statuses.sorted() == [200, 412]
    expect editor.delete("/files/a").status() == 412
  })
}

test "a resumed upload doesn't replace the file with its tail" with scenarios {
  home.with_server(() => {
    ann = home.add_member("ann")
    expect ann.put("/files/a", "0123456789", :text).status() == 201
    resumed = ann.with_header("content-range", "bytes 5-9/10").put("/files/a", "56789", :text)
    expect resumed.status() == 400 and ann.get("/files/a").body == "0123456789"
  })
}

test "whatever part of a file is sent, only the whole is stored" with scenarios {
  home.with_server(() => {
    owner = home.log_in_owner()
    exists = each(true, false)
    if exists { expect owner.put("/files/a", "old", :text).status() == 201 }
    before = owner.get("/files/a").body
    first = each(0..4)
    last = each(first..4)
    part = "0123"[first..=last]
    sent = owner.with_header("content-range", "bytes {first}-{last}/4").put("/files/a", part, :text)
    if part == "0123" {
      expect sent.status() == if exists { 200 } else { 201 }
      expect owner.get("/files/a").body == "0123"
    } else {
      expect sent.status() == 400 and owner.get("/files/a").body == before
    }
  })
}

test "an upload with no Content-Length doesn't empty the file" with scenarios {
  home.with_server(() => {
    ann = home.add_member("ann")
    expect ann.put("/files/f", "precious", :text).status() == 201
    for name in ["f", "g"] {
      for i, (version, body) in [("1.1", ""), ("1.1", "new bytes"), ("1.0", "new bytes")] {
        request = "{home.head_of(ann, "PUT", name, version)}\r\n{body}"
        expect write("{name}{i}", request, 2s)[0].status() == 411
      }
    }

    expect ann.get("/files/f").body == "precious" and ann.get("/files").int_at("files.size") == 1
    empty = "{home.head_of(ann, "PUT", "f")}content-length: 0\r\n\r\n"
    expect write("empty", empty, 2s)[0].status() == 200 and ann.get("/files/f").body == ""
  })
}

test "however an upload is framed, it saves the length that it declares, or changes nothing"
    with scenarios {
  home.with_server(() => {
    owner = home.log_in_owner()
    expect owner.put("/files/f", "precious", :text).status() == 201
    version = each("1.1", "1.0")
    head = home.head_of(owner, "PUT", "f", version)
    for i, (framing, body, declared) in framings() {
      before = owner.get("/files").body
      status = write("{i}", "{head}{framing}\r\n{body}", 2s).last()?.end
      if declared is some(length) {
        expect status == :status(200) and owner.get("/files/f").body == body[..length]
        expect owner.put("/files/f", "precious", :text).status() == 200
      } else {
        // The library itself refuses a length that it can't read, and chunks in HTTP/1.0.
        is_malformed =
          framing.contains("content-length") or (framing.contains("chunked") and version == "1.0")
        expect status == :status(if is_malformed { 400 } else { 411 })
        expect owner.get("/files").body == before
      }
    }
  })
}

// Each has its headers, the bytes that follow them, and the length that it declares.
fn framings() -> List<(Text, Text, Size?)> {
  var all = List<(Text, Text, Size?)>()
  for other in ["", "connection: close\r\n", "content-type: text/plain\r\n"] {
    for body in ["", "abc"] {
      all.push((other, body, none))
      all.push(("{other}content-length: {body.size}\r\n", body, body.size))
      for odd in ["", "-1", "three"] { all.push(("{other}content-length: {odd}\r\n", body, none)) }
    }

    for chunks in ["0\r\n\r\n", "3\r\nabc\r\n0\r\n\r\n"] {
      all.push(("{other}transfer-encoding: chunked\r\n", chunks, none))
      all.push(("{other}transfer-encoding: chunked\r\ncontent-length: 0\r\n", chunks, none))
    }
  }

  all
}
