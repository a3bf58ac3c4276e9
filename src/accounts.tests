import server/scenarios { anonymous, as_user }
import ./disks { ssd_and_a }
import ./home { path_of_member }

with scenarios

test "only the owner adds, lists and removes members" {
  home.with_server(() => {
    (owner, ann) = (home.log_in_owner(), home.add_member("ann"))
    bo = `{"name":"bo","password":"a long password"}`
    expect anonymous().post("/members", bo).status() == 401
    expect ann.post("/members", bo).status() == 403
    expect ann.get("/members").status() == 403
    expect ann.delete(path_of_member("olga")).status() == 403
    expect owner.get("/members").int_at("members.size") == 2

    anns_path = path_of_member("ann")
    expect owner.delete(anns_path).status() == 204
    expect ann.post("/logout", "").status() == 401
    expect owner.delete(anns_path).status() == 404
    expect owner.delete(path_of_member("olga")).status() == 403
  })
}

test "a member whose name has an @ can be removed" {
  home.with_server(() => {
    _ = home.add_member("ann@example.com")
    expect home.log_in_owner().delete(path_of_member("ann@example.com")).status() == 204
  })
}

test "a member changes the password that the owner gave them" {
  home.with_server(() => {
    ann = home.add_member("ann")
    changed = ann.put("/password", `{"password":"ann password","new_password":"only Ann knows"}`)
    expect changed.status() == 200
    expect ann.post("/logout", "").status() == 401
    expect anonymous().post("/login", `{"name":"ann","password":"ann password"}`).status() == 401
    expect anonymous().post("/login", `{"name":"ann","password":"only Ann knows"}`).status() == 200
    expect as_user("ann").with_login(changed).post("/logout", "").status() == 204
  })
}

test "a new member with a removed one's name doesn't get their files" {
  home.with_disks(ssd_and_a(), () => {
    owner = home.log_in_owner()
    expect home.add_member("ann").put("/files/f", "one", :text).status() == 201
    expect owner.delete(path_of_member("ann")).status() == 204
    new_ann = home.add_member("ann")
    listing = owner.get("/files")
    expect listing.text_at("files.0.name") == "f" and listing.json_at("files.0.uploader") == "null"

    expect new_ann.get("/files/f").body == "one"
    expect new_ann.put("/files/f", "two", :text).status() == 403
    expect home.rename(new_ann, "f", "g").status() == 403
    expect new_ann.delete("/files/f").status() == 403
    expect owner.delete("/files/f").status() == 204
  })
}
