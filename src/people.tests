import random
import tasks
import test_tabs { open_tab }
import server/scenarios { TestClient, anonymous, checkpoint, kill, start, wait }
import ./helpers { accepts, id_of, invite_by, invited, mailed_code, roles_listed, signed_in }
import ./main { play }
import ./people
import ./reset
import ./roles { Role }

test "an admin invites someone as a coach, demotes them, and disables them"
    with scenarios, test_tabs {
  play(() => {
    (admin_tab, since) = (signed_in("admin").open_tab("/account"), checkpoint())
    admin_tab.click("People")
    admin_tab.type("Their name", "ann")
    admin_tab.type("Their email", "ann@example.com")
    admin_tab.type("Their role", "coach")
    admin_tab.click("Invite")
    anonymous().send(Server.reset.set_password(mailed_code("ann", since), "a-password"))

    ann = signed_in("ann")
    expect ann.send(Server.people.list()).size == 2
    admin_tab.click("Change ann@example.com")
    admin_tab.click("Make trainee")
    expect ann.send(Server.people.list()) fails e and e.kind is :forbidden
    admin_tab.click("Change ann@example.com")
    admin_tab.click("Disable")
    expect ann.send(Server.people.list()) fails e and e.kind is :signed_out
  })
}

test "a coach can't give a role, or change another coach or an admin" with scenarios {
  play(() => {
    ((ann, _), _) = (invited("ann", :coach), invited("bo", :coach))
    inviting = Server.people.invite("cy", "cy@example.com", :coach)
    expect ann.send(inviting) fails e and e.kind is :forbidden
    for person in ann.send(Server.people.list()) {
      expect ann.send(Server.people.set_disabled(person.id, true)) fails e and e.kind is :forbidden
    }
  })
}

test "an admin can disable another, even the first, but not themselves" with scenarios {
  play(() => {
    ((ann, ann_id), first) = (invited("ann", :admin), signed_in("admin"))
    ann.send(Server.people.set_disabled(id_of(ann, "admin"), true))
    expect first.send(Server.people.list()) fails e and e.kind is :signed_out
    expect ann.send(Server.people.set_disabled(ann_id, true)) fails e and e.kind is :forbidden
  })
}

test "a coach can withdraw a trainee's invitation, but not a coach's" with scenarios {
  play(() => {
    (admin, (kim, _)) = (signed_in("admin"), invited("kim", :coach))
    (toms_link, ninas_link) = (invite_by(kim, "tom", :trainee), invite_by(admin, "nina", :coach))
    kim.send(Server.people.withdraw(id_of(kim, "tom")))
    expect kim.send(Server.people.withdraw(id_of(kim, "nina"))) fails e and e.kind is :forbidden
    expect roles_listed(kim).map(it => it.0) == ["Admin", "kim", "nina"]
    expect not accepts(toms_link) and accepts(ninas_link)
  })
}

// ## Invitations from an admin who is then removed

test "removing an admin withdraws the invitations that they made a coach's or an admin's"
    with scenarios, test_tabs {
  play(() => {
    (admin, (dev, dev_id)) = (signed_in("admin"), invited("dev", :admin))
    withdrawn = [
      invite_by(dev, "spare", :admin),
      invite_by(dev, "cleo", :coach),
      invite_by(dev, "uma", :trainee),
    ]
    dev.send(Server.people.set_role(id_of(dev, "uma"), :admin))
    expect accepts(invite_by(dev, "kit", :coach))
    kept = [invite_by(dev, "tom", :trainee), invite_by(admin, "nina", :coach)]
    kill()
    start([])

    admin_tab = admin.open_tab("/people")
    admin_tab.click("Change dev@example.com")
    admin_tab.click(each("Disable", "Make coach", "Make trainee"))
    expect roles_listed(admin).filter(it => it.0 != "dev")
      == [("Admin", :admin), ("kit", :coach), ("nina", :coach), ("tom", :trainee)]
    expect admin_tab.is_visible("nina@example.com")
      and not admin_tab.is_visible("spare@example.com")

    admin.send(Server.people.set_disabled(dev_id, false))
    admin.send(Server.people.set_role(dev_id, :admin))
    expect not withdrawn.any(code => accepts(code)) and kept.all(code => accepts(code))

    wait(11m)  // An address is mailed at most once in ten minutes.
    since = checkpoint()
    for name in ["spare", "cleo", "uma", "tom"] {
      anonymous().send(Server.reset.send_link("{name}@example.com"))
    }

    _ = mailed_code("tom", since)
    expect since.outgoing_calls("MAIL").size == 1
    expect accepts(invite_by(admin, "cleo", :coach))
  })
}

// `giver` is the admin who last set their role, and `code` is their link until they've used it.
data Invitee { role: Role, giver: Text, code: Text? }

// Each draw takes about a second to play.
type Seed = u32 where it < 24

test "a link gives its role unless whoever made that a coach's or an admin's has been removed" (
  seed: Seed,
) with scenarios {
  set_time_limit(5m)
  play(() => {
    var chance = random.new(seed), invitees = Map<Text, Invitee>(), dead_links = List<Text>()
    admin = signed_in("admin")
    admins: List<Text> = ["dev", "eve"]
    for name in admins { _ = invited(name, :admin) }
    for _ in 0..20 {
      (by, name, role) =
        (copy admins[chance.below(2)], "guest{chance.below(4)}", Role.all[chance.below(3)])
      code = invitees.get(name)?.code
      match chance.below(6) {
        0..=2 => if not invitees.has(name) or code is not none {
          invitees[name] = Invitee { role, giver: by, code: invite_by(signed_in(by), name, role) }
        }
        3 => if invitees.has(name) {
          signed_in(by).send(Server.people.set_role(id_of(admin, name), role))
          invitees[name] = Invitee { role, giver: by, code }
        }
        4 => if code is some(link) {
          expect accepts(link)
          invitees[name].code = none
        }
        else => {
          remove_and_restore(admin, id_of(admin, by), role)
          for guest, invitee in copy invitees {
            if invitee.giver == by and invitee.role is not :trainee and invitee.code is some(link) {
              dead_links.push(link)
              _ = invitees.swap_remove(guest)
            }
          }
        }
      }

      expect roles_listed(admin).filter(it => it.0.starts_with("guest"))
        == invitees.keys().sorted().map(guest => (guest, invitees[guest].role))
    }

    expect not dead_links.any(link => accepts(link))
    expect invitees.values().filter_map(it => it.code).all(link => accepts(link))
  })
}

// Gives an admin a lower role, or else disables them, and then undoes that.
fn remove_and_restore(staff: TestClient, id: Text, role: Role) {
  if role is :admin {
    for is_disabled in [true, false] { staff.send(Server.people.set_disabled(id, is_disabled)) }
  } else {
    for next in [role, :admin] { staff.send(Server.people.set_role(id, next)) }
  }
}

test "an invitation that's sent while its admin is being removed doesn't outlast them"
    with scenarios {
  play(() => {
    (admin, (dev, dev_id)) = (signed_in("admin"), invited("dev", :admin))
    removing =
      each(Server.people.set_disabled(dev_id, true), Server.people.set_role(dev_id, :coach))
    simulate(only: [], () => {
      _ = tasks.map_index(2, i => if i == 0 {
        dev.post_call(Server.people.invite("spare", "spare@example.com", :admin))
      } else {
        admin.post_call(removing)
      })

      expect roles_listed(admin).map(it => it.0) == ["Admin", "dev"]
    })
  })
}
