import server/scenarios { anonymous, as_user }
import ./home { path_of_member }

with scenarios

test "only the owner adds, lists and removes members" {
  home.with_server(() => {
    (owner, ann) = (home.log_in_owner(), home.add_member("ann"))
    bo = `{"name":"bo","password":"a long password"}`
    expect anonymous().post("/members", bo).status() == 401
    expect ann.post("/members", bo).status() == 403
    expect ann.get("/members").status() == 403
    expect ann.delete(path_of_member("olga")).status() == 403
    expect owner.get("/members").int_at("members.size") == 2

    anns_path = path_of_member("ann")
    expect owner.delete(anns_path).status() == 204
    expect ann.post("/logout", "").status() == 401
    expect owner.delete(anns_path).status() == 404
    expect owner.delete(path_of_member("olga")).status() == 403
  })
}

test "a member whose name has an @ can be removed" {
  home.with_server(() => {
    _ = home.add_member("ann@example.com")
    expect home.log_in_owner().delete(path_of_member("ann@example.com")).status() == 204
  })
}

test "a member changes the password that the owner gave them" {
  home.with_server(() => {
    ann = home.add_member("ann")
    changed = ann.put("/password", `{"password":"ann password","new_password":"only Ann knows"}`)
    expect changed.status() == 200
    expect ann.post("/logout", "").status() == 401
    expect anonymous().post("/login", `{"name":"ann","password":"ann password"}`).status() == 401
    expect anonymous().post("/login", `{"name":"ann","password":"only Ann knows"}`).status() == 200
    expect as_user("ann").with_login(changed).post("/logout", "").status() == 204
  })
}
