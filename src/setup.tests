import server/scenarios { anonymous, kill, start, write_file }
import ./home { log_in_owner, with_server }

fn parse(text: Str) -> Setup { json.decode<Setup>(text) }

test "the owner sees the disks, and they follow the file at each start" with scenarios {
  with_server(() => {
    owner = log_in_owner()
    expect owner.get("/disks").int_at("disks.size") == 3
    expect anonymous().get("/disks").status() == 401

    kill()
    write_file("disks.json", `{"awake":{"name":"ssd","capacity":7},"sleeping":[]}`)
    start([])
    expect owner.get("/disks").int_at("disks.size") == 1
    expect owner.get("/disks").int_at("disks.0.capacity") == 7
  })
}

test "a disk's name has to suit a folder" {
  name = each("", "..", "a/b", "SSD")
  expect parse("\{\"awake\":\{\"name\":\"{name}\",\"capacity\":1},\"sleeping\":[]}") fails _
}

test "two disks can't share a name" {
  var state = State {}
  twins = parse(`{"awake":{"name":"a","capacity":1},"sleeping":[{"name":"a","capacity":1}]}`)
  expect twins.apply(edit state) fails settings.Invalid { .. }
}
