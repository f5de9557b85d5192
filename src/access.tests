import server/access_test { Customer }
import server/scenarios { anonymous }
import server/two_worlds
import ./account { signed_in }
import ./main { play }
import ./people { invited }

// This finds each export by itself. The whole team works on the same buildings, so it's here to
// catch one that's open to a visitor, to someone who has left, or to a surveyor when it's the
// lead's.
test "each route keeps out those that it isn't for" with scenarios {
  set_time_limit(5m)
  access_test.run(play, set_up_users, [:shared("/*")])
}

// This plays a scene twice, changing only a secret, and fails if any route then sends an outsider
// something different.
test "only a lead can tell what someone's email address is" with scenarios {
  set_time_limit(5m)
  two_worlds.run(play, worlds => {
    (lena, (sam, _)) = (signed_in("Lena"), invited("Sam"))
    _ = worlds.secretly_either(
      owner: lena,
      outsiders: [sam, anonymous()],
      () => lena.post_call(Server.people.invite("Ann", "ann@example.com", :surveyor)),
      () => lena.post_call(Server.people.invite("Ann", "amy@example.com", :surveyor)),
    )
  })
}

// This is called for each of two users, on one server.
fn set_up_users(name: Str) -> Customer {
  ((surveyor, _), (signed_out, _), lena) = (invited(name), invited("old-{name}"), signed_in("Lena"))
  expect signed_out.post("/_calls/sign_out", "").status() == 204
  (leaver, leaver_id) = invited("left-{name}", :lead)
  Customer {
    people: [surveyor],
    staff: [copy lena],
    staff_only: ["/_calls/people/*", "/_calls/buildings/add"],
    refused: [(signed_out, "/_calls/account/me /_calls/buildings/*")],
    leavers: [(leaver, lena.new_call(Server.people.set_disabled(leaver_id, true)))],
  }
}
