import tasks
import test_tabs { css, open_tab }
import server/scenarios { TestClient, anonymous, checkpoint, kill, start, stored_rows, wait }
import ./account { Me }
import ./helpers/accounts { id_of, invitation, invited, joined, mailed_code, signed_in }
import ./ingredients
import ./main { play }
import ./people
import ./reset
import ./roles { Role }

test "an admin invites an editor, demotes them, and disables them" with scenarios, test_tabs {
  play(() => {
    (office, since) = (signed_in("admin").open_tab("/"), checkpoint())
    office.click("Account menu")
    office.click("People")
    office.type("Their name", "ann")
    office.type("Their email", "ann@example.com")
    office.type("Their role", "editor")
    office.click("Invite")
    anonymous().send(Server.reset.set_password(mailed_code("ann", since), "a-password"))

    ann = signed_in("ann")
    expect ann.send(Server.ingredients.list()).is_empty()
    office.click("Make ann@example.com shopper")
    expect ann.send(Server.ingredients.list()) fails e and e.kind is :forbidden
    office.click("Disable ann@example.com")
    expect ann.send(Server.ingredients.list()) fails e and e.kind is :signed_out
  })
}

test "an editor can't list people, invite them, or change their accounts" with scenarios {
  play(() => {
    ((ann, _), _) = (invited("ann", :editor), invited("bo"))
    expect ann.send(Server.people.list()) fails e and e.kind is :forbidden
    inviting = Server.people.invite("cy", "cy@example.com", :shopper)
    expect ann.send(inviting) fails e and e.kind is :forbidden
    for person in signed_in("admin").send(Server.people.list()) {
      expect ann.send(Server.people.set_disabled(person.id, true)) fails e and e.kind is :forbidden
      expect ann.send(Server.people.set_role(person.id, :editor)) fails e and e.kind is :forbidden
    }
  })
}

test "an admin can disable another, even the first, but not themselves" with scenarios {
  play(() => {
    ((ann, ann_id), first) = (invited("ann", :admin), signed_in("admin"))
    ann.send(Server.people.set_disabled(id_of(ann, "admin"), true))
    expect first.send(Server.people.list()) fails e and e.kind is :signed_out
    expect ann.send(Server.people.set_disabled(ann_id, true)) fails e and e.kind is :forbidden
  })
}

fn emails(admin: TestClient) -> List<Text> {
  admin.send(Server.people.list()).map(it => it.email).sorted()
}

test "a withdrawn invitation's link is dead, and its role doesn't go with the address"
    with scenarios, test_tabs {
  play(() => {
    (admin, since) = (signed_in("admin"), checkpoint())
    (id, _) = (invitation(admin, "ann", :editor), invitation(admin, "bo"))
    code = mailed_code("ann", since)
    office = admin.open_tab("/people")
    office.click("Delete ann@example.com")
    expect not office.is_visible("Delete ann@example.com")
      and office.is_visible("Delete bo@example.com")
    expect emails(admin) == ["admin@example.com", "bo@example.com"]
    expect anonymous().send(Server.reset.set_password(code, "a-password")) fails e
      and e.kind is :invalid
    expect admin.send(Server.people.withdraw(id)) fails e and e.kind is :not_found

    expect not joined("ann").send(Server.account.me()).is_editor
  })
}

fn tables_with(text: Str) -> List<Text> {
  stored_rows()
    .filter(row => row.key.contains(text) or row.value.contains(text))
    .map(it => it.table)
}

test "a withdrawn invitation leaves nothing of their name in the saved data" with scenarios {
  play(() => {
    admin = signed_in("admin")
    admin.send(Server.people.invite("Cy Whitlock", "cy@example.com", :shopper))
    expect tables_with("Whitlock") == ["names"]
    admin.send(Server.people.withdraw(id_of(admin, "cy")))
    expect tables_with("Whitlock").is_empty()
    expect admin.send(Server.account.me()).name == "Admin"
  })
}

test "only an admin withdraws an invitation, and not once it's accepted" with scenarios {
  play(() => {
    (admin, (ann, ann_id)) = (signed_in("admin"), invited("ann", :editor))
    bo_id = invitation(admin, "bo")
    for other in [copy ann, joined("cy")] {
      expect other.send(Server.people.withdraw(bo_id)) fails e and e.kind is :forbidden
    }

    expect admin.send(Server.people.withdraw(ann_id)) fails e and e.code == "in_use"
    expect ann.send(Server.account.me()).name == "ann" and emails(admin).size == 4
  })
}

test "if an invitation is accepted as it's withdrawn, just one of those happens" with scenarios {
  play(() => {
    (admin, since) = (signed_in("admin"), checkpoint())
    withdrawing = Server.people.withdraw(invitation(admin, "ann"))
    accepting = Server.reset.set_password(mailed_code("ann", since), "a-password")
    [is_withdrawn, is_accepted] = simulate(only: [], () => tasks.map_index(2, i => {
      reply = if i == 0 { admin.post_call(withdrawing) } else { anonymous().post_call(accepting) }
      reply.status() == 200
    })) else panic("there were two calls")

    expect is_withdrawn != is_accepted
    expect emails(admin).has("ann@example.com") == is_accepted
    if is_accepted {
      expect signed_in("ann").send(Server.account.me()).name == "ann"
    }
  })
}

// Whether the link could be used, and then its password.
fn gets_in(name: Str, code: Text) -> Bool {
  anonymous().post_call(Server.reset.set_password(code, "a-password")).status() == 200
    and anonymous().post_call(Server.account.sign_in("{name}@example.com", "a-password")).status()
      == 200
}

// Returns the code in their link.
fn send_invitation(admin: TestClient, name: Str, role: Role) -> Text {
  since = checkpoint()
  _ = invitation(admin, name, role)
  mailed_code(name, since)
}

test "an admin's open invitations go for good when they're disabled or demoted"
    with scenarios, test_tabs {
  play(() => {
    (admin, bo) = (signed_in("admin"), joined("bo"))
    bo_id = id_of(admin, "bo")
    admin.send(Server.people.set_role(bo_id, :admin))
    cy_code = send_invitation(bo, "cy", :admin)
    expect gets_in("di", send_invitation(bo, "di", :editor))
    _ = send_invitation(bo, "ed", :editor)
    ed_code = send_invitation(admin, "ed", :editor)

    office = admin.open_tab("/people")
    (remove, restore) = each(
      ("Disable bo@example.com", "Enable bo@example.com"),
      ("Make bo@example.com editor", "Make bo@example.com admin"),
    )

    for button in [remove, restore] {
      wait(11m)
      office.click(button)
      expect not office.has_text(css("main"), "cy@") and office.has_text(css("main"), "ed@")
      expect not gets_in("cy", cy_code)
      since = checkpoint()
      anonymous().send(Server.reset.send_link("cy@example.com"))
      wait(1m)
      expect since.outgoing_calls("MAIL").is_empty()
    }

    expect gets_in("ed", ed_code)
    for name in ["di", "ed"] {
      expect signed_in(name).send(Server.account.me())
        == Me { name, is_editor: true, is_admin: false }
    }
  })
}

test "changing an invited person's role doesn't count as sending the invitation"
    with scenarios, test_tabs {
  play(() => {
    (admin, bo) = (signed_in("admin"), joined("bo"))
    admin.send(Server.people.set_role(id_of(admin, "bo"), :admin))
    cy_code = send_invitation(admin, "cy", :shopper)
    di_id = invitation(bo, "di")
    bo.send(Server.people.set_role(id_of(bo, "cy"), :editor))
    admin.send(Server.people.set_role(di_id, :editor))

    office = admin.open_tab("/people")
    office.click("Disable bo@example.com")
    expect not office.has_text(css("main"), "di@") and office.has_text(css("main"), "cy@")
    expect gets_in("cy", cy_code)
    expect signed_in("cy").send(Server.account.me())
      == Me { name: "cy", is_editor: true, is_admin: false }
  })
}

test "an admin can't get into a shopper's account by inviting her again" with scenarios {
  play(() => {
    (ann, admin) = (joined("ann"), signed_in("admin"))
    expect admin.send(Server.people.invite("Mallory", "ANN@example.com", :editor)) fails _
    me = ann.send(Server.account.me())
    expect me.name == "ann" and not me.is_editor
  })
}

test "a disabled invitation and its name go when its sender is demoted" with scenarios {
  play(() => {
    (admin, (bo, bo_id)) = (signed_in("admin"), invited("bo", :admin))
    bo.send(Server.people.invite("Cy Whitlock", "cy@example.com", :admin))
    admin.send(Server.people.set_disabled(id_of(admin, "cy"), true))
    admin.send(Server.people.set_role(bo_id, :shopper))
    expect emails(admin) == ["admin@example.com", "bo@example.com"]
    expect tables_with("Whitlock").is_empty() and stored_rows("inviters").is_empty()
  })
}

test "an invitation that's sent or accepted as its sender loses the role isn't left open"
    with scenarios {
  play(() => {
    (admin, (bo, bo_id)) = (signed_in("admin"), invited("bo", :admin))
    accepting = Server.reset.set_password(send_invitation(bo, "cy", :admin), "a-password")
    inviting = Server.people.invite("di", "di@example.com", :admin)
    removing = each(Server.people.set_disabled(bo_id, true), Server.people.set_role(bo_id, :editor))
    [is_removed, is_accepted, _] = simulate(only: [], () => tasks.map_index(3, i => match i {
      0 => admin.post_call(removing).status() == 200
      1 => anonymous().post_call(accepting).status() == 200
      else => bo.post_call(inviting).status() == 200
    })) else panic("there were three calls")

    expect is_removed and not admin.send(Server.people.list()).any(it => it.is_invited)
    expect emails(admin).has("cy@example.com") == is_accepted
  })
}

// ## Any history of invitations, against a model

type Sender = ann | bo
type Guest = cy | di

type Step =
  | invite(Sender, Guest, Role)
  | accept(Guest)
  | withdraw(Guest)
  | set_role(Sender, Role)
  | set_disabled(Sender, Bool)
  | restart

type Steps = [Step; 14]
data Open { sender: Sender, code: Text }

test "an invitation's link works just while its last sender has been an admin ever since" (
  steps: Steps,
) with scenarios {
  set_time_limit(2m)
  play(() => {
    admin = signed_in("admin")
    ids = Sender.all.map(it => invited(it.name, :admin).1)
    var demoted = Set<Sender>(), disabled = Set<Sender>(), accepted = Set<Guest>()
    var open = Map<Guest, Open>(), sent = List<(Guest, Text)>()
    for step in steps {
      match step {
        :invite(sender, guest, role) => {
          if demoted.has(sender) or disabled.has(sender) or accepted.has(guest) { continue }
          code = send_invitation(signed_in(sender.name), guest.name, role)
          open[guest] = Open { sender, code }
          sent.push((guest, code))
        }
        :accept(guest) => if open.swap_remove(guest) is some(it) {
          expect gets_in(guest.name, it.code)
          accepted.add(guest)
        }
        :withdraw(guest) => if open.swap_remove(guest) is not none {
          admin.send(Server.people.withdraw(id_of(admin, guest.name)))
        }
        :set_role(sender, role) => {
          admin.send(Server.people.set_role(ids[Int(sender)], role))
          if role is :admin { demoted.swap_remove(sender) } else { demoted.add(sender) }
        }
        :set_disabled(sender, is_disabled) => {
          admin.send(Server.people.set_disabled(ids[Int(sender)], is_disabled))
          if is_disabled { disabled.add(sender) } else { disabled.swap_remove(sender) }
        }
        :restart => {
          kill()
          start([])
        }
      }

      open.retain((_, it) => not demoted.has(it.sender) and not disabled.has(it.sender))
      for guest in Guest.all {
        is_listed = emails(admin).has("{guest.name}@example.com")
        expect is_listed == (open.has(guest) or accepted.has(guest))
      }
    }

    for (guest, code) in sent {
      if not accepted.has(guest) {
        expect gets_in(guest.name, code) == (open.get(guest)?.code == some(code))
      }
    }
  })
}
