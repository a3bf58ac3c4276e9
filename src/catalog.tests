import server/scenarios
import ./home

test "files are listed by prefix, a page at a time" with scenarios {
  home.with_server(() => {
    ann = home.add_member("ann")
    for name in ["b/2", "a", "b/1", "b/3", "c"] { expect home.upload(ann, name, 5).status() == 201 }
    expect ann.get("/files").int_at("files.size") == 5

    first = ann.get("/files?prefix=b/&limit=2")
    expect first.text_at("files.0.name") == "b/1" and first.int_at("files.size") == 2
    rest = ann.get("/files?prefix=b/&from={first.text_at("next")}")
    expect rest.text_at("files.0.name") == "b/3" and rest.json_at("next") == "null"
    expect ann.get("/files?limit=0").status() == 400
  })
}
