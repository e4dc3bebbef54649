import server/saved_state
import server/scenarios { start }
import ./helpers { accepts, id_of, invite_by, invited, roles_listed, signed_in }
import ./main { play_with }

// With OLDER set, this first leaves the data as a release that saved no givers would have. That
// release has also disabled the account whose id is the setting's value, if there is one.
fn start_on_older_data() -> u8 {
  if Env.get("OLDER") is some(disabled_id) {
    make_data_older(disabled_id) catch e { panic("{e}") }
  }

  main.main()
}

fn make_data_older(disabled_id: Str) {
  with saved_state.Store = database.open(state.store_options) {
    database.change(rules.no_caller(), (db, tx) => {
      for id in db.role_givers.all().keys() { db.role_givers.remove(id) }
      if tx.members.get(disabled_id) is not none {
        members.disable(edit tx, disabled_id, members.allowed_by_app(), database)
      }
    })
  }
}

type Removal = disabled | demoted | disabled_earlier

test "an older invitation for a coach or an admin lasts only until any admin is removed"
    with scenarios {
  play_with(start_on_older_data, () => {
    (admin, (dev, dev_id), (_, kit_id)) =
      (signed_in("admin"), invited("dev", :admin), invited("kit", :coach))
    withdrawn = [invite_by(dev, "spare", :admin), invite_by(admin, "nina", :coach)]
    kept = invite_by(dev, "tom", :trainee)
    start(["OLDER={kit_id}"])
    admin.send(Server.people.set_disabled(kit_id, true))
    admin.send(Server.people.set_role(kit_id, :trainee))
    admin.send(Server.people.set_role(dev_id, :admin))
    admin.send(Server.people.set_disabled(id_of(admin, "spare"), true))
    expect roles_listed(admin).size == 6

    match each(Removal.all) {
      :disabled => admin.send(Server.people.set_disabled(dev_id, true))
      :demoted => admin.send(Server.people.set_role(dev_id, :coach))
      :disabled_earlier => start(["OLDER={dev_id}"])
    }

    expect roles_listed(admin).map(it => it.0) == ["Admin", "dev", "kit", "tom"]
    expect not withdrawn.any(code => accepts(code)) and accepts(kept)
  })
}
