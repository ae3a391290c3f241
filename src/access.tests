import server/access_test { Customer }
import server/scenarios { TestClient, anonymous }
import server/two_worlds
import ./account { joined, signed_in }
import ./entries { Entry }
import ./fixtures { decision_call, open_office, paste, pay_in_30, pay_in_90, revise, settle }
import ./main { play }
import ./people { invited }
import ./contracts
import ./book
import ./closing
import ./sample

// This fails if a user can see or change what's another's, or use what's only for staff. It finds
// each export by itself, and the list below has those that are meant for everyone.
test "each route keeps users apart" with scenarios {
  set_time_limit(5m)
  access_test.run(play_with_a_book, set_up_users, [
    :shared("/_calls/account/join"),
    :shared("/_calls/reset/*"),
    :shared("/_calls/book/list"),
  ])
}

// The test above lets a `:shared` route send anything. This one plays a scene twice, changing only
// a secret, and fails if any route then sends an outsider something different. So do the next
// three, each for another secret.
test "only staff can tell what a member's email address is" with scenarios {
  set_time_limit(5m)
  two_worlds.run(play, worlds => {
    (admin, (bo, _)) = (signed_in("admin"), invited("bo"))
    _ = worlds.secretly_either(
      owner: admin,
      outsiders: [bo, anonymous()],
      () => admin.post_call(Server.people.invite("Ann", "ann@example.com", :salesperson)),
      () => admin.post_call(Server.people.invite("Ann", "amy@example.com", :salesperson)),
    )
    for outsider in [bo, anonymous()] { _ = outsider.post_call(Server.sample.load()) }
  })
}

test "a salesperson can't tell what's in another's contract" with scenarios {
  set_time_limit(5m)
  two_worlds.run(play, worlds => {
    (sam, tess) = (open_office().sam, joined("tess"))
    _ = worlds.secretly_either(
      owner: sam,
      outsiders: [tess, anonymous()],
      () => sam.post_call(Server.contracts.add("Acme", "Order", pay_in_30, "Urgent")),
      () => sam.post_call(Server.contracts.add("Zenith", "Renewal", pay_in_90, "")),
    )
    for outsider in [tess, anonymous()] { _ = outsider.post_call(Server.sample.load()) }
  })
}

test "a salesperson can't tell that another has a contract, or what became of it" with scenarios {
  set_time_limit(5m)
  two_worlds.run(play, worlds => {
    (office, tess) = (open_office(), joined("tess"))
    _ = paste(tess, [pay_in_90])
    _ = worlds.secretly(owner: office.sam, outsiders: [tess, anonymous()], () => {
      id = paste(office.sam, [pay_in_90])
      settle(office.lena, id, "Clause 1", :accept_in_place)
      settle(office.lena, id, "Missing", :accept)
      office.sam.post_call(Server.closing.sign(id, 1))
    })

    for outsider in [tess, anonymous()] { _ = outsider.post_call(Server.sample.load()) }
  })
}

test "a salesperson can't tell that their clause was decided in another's contract" with scenarios {
  set_time_limit(5m)
  two_worlds.run(play, worlds => {
    (office, tess) = (open_office(), joined("tess"))
    for _ in 0..3 {
      settle(office.lena, paste(tess, [pay_in_90]), "Clause 1", :refuse)
    }

    (_, id) = (paste(tess, [pay_in_90]), paste(office.sam, [pay_in_90]))
    _ = worlds.secretly(owner: office.sam, outsiders: [tess, anonymous()], () => {
      office.lena.post_call(decision_call(office.lena, id, "Clause 1", :refuse))
    })

    for outsider in [tess, anonymous()] {
      _ = outsider.post_call(Server.sample.load())
      _ = outsider.post_call(Server.closing.sign(id, 1))
    }
  })
}

// List what a lower role may use after `except`, so that a route that's added later is refused too.
const only_for_admins = """
  /_calls/people/* except /_calls/people/list /_calls/people/invite /_calls/people/withdraw
  /_calls/people/set_disabled
  """

// This is called for each of two users, on one server. If the test can't make an export work, it
// prints a line to add here, and a release waits for that.
fn set_up_users(name: Str) -> Customer {
  (user, signed_out, admin) = (joined(name), joined("old-{name}"), signed_in("admin"))
  expect signed_out.post("/_calls/sign_out", "").status() == 204
  ((clerk, _), (leaver, leaver_id)) =
    (invited("clerk-{name}", :lawyer), invited("left-{name}", :lawyer))

  add_contracts(name, user, leaver)
  Customer {
    people: [user],
    staff: [copy admin, copy clerk, copy leaver],  // They may see every user's data.
    staff_only: [
      "/_calls/people/*", "/_calls/book/add", "/_calls/book/update", "/_calls/book/remove",
      "/_calls/deciding/*", "/_calls/queue/*", "/_calls/sample/*",
    ],
    refused: [(signed_out, "/_calls/account/my_name"), (clerk, only_for_admins)],
    leavers: [(leaver, admin.new_call(Server.people.set_disabled(leaver_id, true)))],
  }
}

// Leaves the user with a contract that's signed, and one that's in its second draft.
fn add_contracts(name: Str, user: TestClient, lawyer: TestClient) {
  // In some runs the test's lawyers edit the book first, and the server then rightly refuses these.
  // The test reports any route that never works.
  signed = paste(user, [pay_in_90], customer: name)
  _ = lawyer.post_call(decision_call(lawyer, signed, "Clause 1", :accept_in_place))
  _ = user.post_call(Server.closing.sign(signed, 1))

  open = paste(user, ["Only {name} may use it."], customer: name)
  settle(lawyer, open, "Clause 1", :refuse)
  revise(user, open, ["Anyone at {name} may use it."])
}

fn play_with_a_book(scene: fn()) {
  play(() => {
    payment = Entry { title: "Payment", is_mandatory: true, preferred: pay_in_30 }
    _ = signed_in("admin").send(Server.book.add(payment))
    scene()
  })
}
