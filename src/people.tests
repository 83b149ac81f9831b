import test_tabs { css }
import server/scenarios { TestClient, anonymous, checkpoint, wait }
import ./account { mailed_code, signed_in }
import ./helpers { cooperative }
import ./main { play }
import ./people
import ./reset
import ./roles { Role }

// Returns someone whom the clerk has invited, and their account's id.
pub fn invited(name: Str, role: Role = :farmer) -> (TestClient, Text) {
  (clerk, since) = (signed_in("clerk"), checkpoint())
  clerk.send(Server.people.invite(name, "{name.lower_ascii()}@example.com", role))
  anonymous().send(Server.reset.set_password(mailed_code(name, since), "a-password"))
  (signed_in(name), id_of(clerk, name))
}

fn id_of(clerk: TestClient, name: Str) -> Text {
  everyone = clerk.send(Server.people.list())
  copy (everyone.first_where(it => it.email == "{name.lower_ascii()}@example.com")
    else panic("not listed")).id
}

test "a clerk invites another, demotes them, and disables them" with scenarios, test_tabs {
  play(() => {
    (office, since) = (signed_in("clerk").open_tab("/account"), checkpoint())
    office.click("People")
    office.click("Invite someone")
    office.type("Their name", "ann")
    office.type("Their email", "ann@example.com")
    office.type("Their role", "Clerk")
    office.click("Invite")
    anonymous().send(Server.reset.set_password(mailed_code("ann", since), "a-password"))

    ann = signed_in("ann")
    expect ann.send(Server.people.list()).size == 2
    wait(3s)
    office.click("Change ann@example.com")
    office.click("Make farmer")
    expect ann.send(Server.people.list()) fails e and e.kind is :forbidden
    office.click("Change ann@example.com")
    office.click("Disable")
    expect ann.send(Server.people.list()) fails e and e.kind is :signed_out
  })
}

test "a crew leader can't invite, give a role or disable anyone" with scenarios {
  play(() => {
    ((leader, _), (_, bo_id)) = (invited("leader", :crew_leader), invited("bo"))
    for call in [
      Server.people.invite("cy", "cy@example.com", :farmer),
      Server.people.set_role(bo_id, :crew_leader),
      Server.people.set_disabled(bo_id, true),
    ] {
      expect leader.send(call) fails e and e.kind is :forbidden
    }
  })
}

test "a clerk can disable another, even the first, but not themselves" with scenarios {
  play(() => {
    ((ann, ann_id), first) = (invited("ann", :clerk), signed_in("clerk"))
    ann.send(Server.people.set_disabled(id_of(ann, "clerk"), true))
    expect first.send(Server.people.list()) fails e and e.kind is :signed_out
    expect ann.send(Server.people.set_disabled(ann_id, true)) fails e and e.kind is :forbidden
  })
}

test "the clerk sees each person's role, and how many plots they have" with scenarios, test_tabs {
  play(() => {
    tab = cooperative().clerk.open_tab("/people")
    expect tab.texts(css("tbody td")).chunks(5).map(cells => cells[..4].join(" | ")) == [
      "Ann | ann@example.com | Farmer | 1",
      "Bo | bo@example.com | Farmer | 1",
      "Clerk | clerk@example.com | Clerk | 0",
      "Leader | leader@example.com | Crew leader | 0",
    ]
    expect not tab.is_visible("Change clerk@example.com")
  })
}

test "people are marked while they're invited or disabled" with scenarios, test_tabs {
  play(() => {
    tab = cooperative().clerk.open_tab("/people")
    marked = css("tbody .row:has(.badge)")
    tab.click("Invite someone")
    tab.type("Their name", "Kip")
    tab.type("Their email", "kip@example.com")
    tab.click("Invite")
    expect tab.texts(marked) == ["Kip Invited"]
    tab.click("Change kip@example.com")
    tab.click("Withdraw the invitation")
    expect tab.count(css("tbody tr")) == 4 and not tab.is_visible("kip@example.com")

    tab.click("Change bo@example.com")
    tab.click("Disable")
    expect tab.texts(marked) == ["Bo Disabled"]
    tab.click("Change bo@example.com")
    tab.click("Enable")
    expect tab.count(marked) == 0
  })
}
