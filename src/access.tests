import server/access_test { Customer }
import server/scenarios { Reply, TestClient, anonymous, wait }
import server/two_worlds
import ../share/proposal { Dollars, Proposal }
import ./account { joined, signed_in }
import ./club {
  add_two_divisions, at_most, close_budget, delete_budget, handing_in, member, open_season, revise,
  season, standing, withdrawing,
}
import ./main { play }
import ./people { invited }
import ./treasury
import ./closing
import ./budgets

// This fails if a user can see or change what's another's, or use what's only for staff. It finds
// each export by itself. What the whole club shares is listed here.
test "each route keeps users apart" with scenarios {
  set_time_limit(5m)
  access_test.run(play, set_up_users, [
    :shared("/_calls/account/join"),
    :shared("/_calls/reset/*"),
    :shared("/_calls/budgets/*"),
    // Every member divides the same budgets, so a budget's id is no one's own.
    :shared_input("POST /_calls/divisions/hand_in", "id"),
    :shared_input("POST /_calls/divisions/withdraw", "id"),
  ])
}

// The test above lets a `:shared` route send anything. This one plays a scene twice, changing only
// a secret, and fails if any route then sends an outsider something different.
test "only a treasurer can tell what a member's email address is" with scenarios {
  set_time_limit(5m)
  two_worlds.run(play, worlds => {
    (admin, (bo, _)) = (signed_in("admin"), invited("bo"))
    _ = worlds.secretly_either(
      owner: admin,
      outsiders: [bo, anonymous()],
      () => admin.post_call(Server.people.invite("Ann", "ann@example.com", :member)),
      () => admin.post_call(Server.people.invite("Ann", "amy@example.com", :member)),
    )
  })
}

test "a visitor or a newcomer can't tell that a budget exists" with scenarios {
  set_time_limit(5m)
  two_worlds.run(play, worlds => {
    tess = club.treasurer()
    _ = worlds.secretly(
      owner: copy tess,
      outsiders: [joined("mal"), anonymous()],
      () => tess.post_call(Server.treasury.open(season())),
    )
  })
}

test "even near the deadline, nobody can tell how another member divided the pot" with scenarios {
  set_time_limit(5m)
  two_worlds.run(
    play,
    worlds => {
      ((tess, id), ann, bo) = (open_season(Clock.now() + 1h), member("ann"), member("bo"))
      _ = worlds.secretly_either(
        owner: ann,
        outsiders: [copy bo, tess, signed_in("admin"), joined("mal"), anonymous()],
        () => ann.post_call(handing_in(id, [1000, 0, 0])),
        () => ann.post_call(handing_in(id, [1, 333, 666])),
      )
      behind = standing(tess, id)
      bo.send(handing_in(id, [1, 333, 666]))
      expect tess.send(Server.closing.delete(behind)) fails e and e.code == "changed_elsewhere"
      delete_another(tess)
      wait(55m)
    },
    except: ["POST /_calls/closing/close"],  // The close is meant to publish each range.
  )
}

test "a treasurer can't learn a member's amount by trying a limit on it" with scenarios {
  set_time_limit(5m)
  two_worlds.run(play, worlds => {
    ((tess, id), ann, bo) = (open_season(), member("ann"), member("bo"))
    _ = worlds.secretly_either(
      owner: ann,
      outsiders: [copy bo, copy tess],
      () => ann.post_call(handing_in(id, [1000, 0, 0])),
      () => ann.post_call(handing_in(id, [1, 333, 666])),
    )
    for most in [1000, 500] {
      revise(tess, id, it => { it.limits = [at_most(0, most)] })
    }

    close_another(tess, [copy tess, ann, bo])
    delete_another(tess)
  })
}

test "a lapsed budget gives away nobody's amounts" with scenarios {
  set_time_limit(5m)
  two_worlds.run(play, worlds => {
    ((tess, id), ann, bo) = (open_season(Clock.now() + 1h), member("ann"), member("bo"))
    bo.send(handing_in(id, [500, 300, 200]))
    _ = worlds.secretly_either(
      owner: copy ann,
      outsiders: [copy bo, copy tess],
      () => ann.post_call(handing_in(id, [1000, 0, 0])),
      () => ann.post_call(handing_in(id, [1, 333, 666])),
    )
    wait(61m)
    expect tess.send(Server.budgets.one(id)).is_lapsed
    close_another(tess, [copy tess, ann, bo])
    delete_another(tess)
  })
}

test "a division that's set aside, replaced or withdrawn stays secret, even after the close"
    with scenarios {
  set_time_limit(10m)
  is_past_deadline = each(false, true)
  two_worlds.run(play, worlds => {
    ((tess, id), ann, bo, cy) =
      (open_season(Clock.now() + 49h), member("ann"), member("bo"), member("cy"))
    _ = worlds.secretly_either(
      owner: copy ann,
      outsiders: [member("di"), copy tess],
      () => hand_in_and_lose(id, [1000, 0, 0], tess, set_aside: ann, replaced: bo, withdrawn: cy),
      () => hand_in_and_lose(id, [1, 333, 666], tess, set_aside: ann, replaced: bo, withdrawn: cy),
    )
    add_two_divisions(id, revision: 2)
    if is_past_deadline { wait(49h + 1m) }
    expect (tess.send(Server.budgets.one(id)).outcome is not none) == is_past_deadline
    close_another(tess, [copy tess, bo, cy])
    delete_another(tess)
  })
}

// Three members hand in the secret, and each one's stops counting in a different way.
fn hand_in_and_lose(
  id: Str,
  secret: List<Dollars>,
  tess: TestClient,
  set_aside: TestClient,
  replaced: TestClient,
  withdrawn: TestClient,
) -> Reply {
  reply = set_aside.post_call(handing_in(id, secret))
  revise(tess, id, it => { it.categories[0].name = "Cruises" })
  replaced.send(handing_in(id, secret, revision: 2))
  replaced.send(handing_in(id, [1, 333, 666], revision: 2))
  withdrawn.send(handing_in(id, secret, revision: 2))
  withdrawn.send(withdrawing(withdrawn, id))
  reply
}

test "after the close, nobody can tell whose amounts were whose" with scenarios {
  set_time_limit(5m)
  two_worlds.run(play, worlds => {
    ((tess, id), ann, bo, cy) = (open_season(), member("ann"), member("bo"), member("cy"))
    _ = worlds.secretly_either(
      owner: ann,
      outsiders: [copy cy, copy tess],
      () => {
        bo.send(handing_in(id, [1, 333, 666]))
        ann.post_call(handing_in(id, [1000, 0, 0]))
      },
      () => {
        bo.send(handing_in(id, [1000, 0, 0]))
        ann.post_call(handing_in(id, [1, 333, 666]))
      },
    )
    for outsider in [copy cy, copy tess] { outsider.send(withdrawing(outsider, id)) }
    add_two_divisions(id)
    close_budget(tess, id)
    delete_another(tess)
  })
}

// two_worlds can't make up the arguments for a close or a deletion, so the scenes make one for it.
fn close_another(tess: TestClient, voters: [TestClient]) {
  id = tess.send(Server.treasury.open(season()))
  for voter in voters { voter.send(handing_in(id, [500, 300, 200])) }
  close_budget(tess, id)
}

fn delete_another(tess: TestClient) {
  id = tess.send(Server.treasury.open(season()))
  delete_budget(tess, id)
}

// List what a lower role may use after `except`, so that a route that's added later is refused too.
const only_for_admins = """
  /_calls/people/* except /_calls/people/list /_calls/people/invite /_calls/people/withdraw
  /_calls/people/set_disabled /_calls/people/let_in /_calls/people/turn_away
  """

// This is called for each of two users, on one server. If the test can't make an export work, it
// prints a line to add here, and a release waits for that.
fn set_up_users(name: Str) -> Customer {
  (user, signed_out, admin) = (invited(name).0, joined("old-{name}"), signed_in("admin"))
  expect signed_out.post("/_calls/sign_out", "").status() == 204
  ((clerk, _), (leaver, leaver_id)) =
    (invited("clerk-{name}", :treasurer), invited("left-{name}", :treasurer))
  id = clerk.send(Server.treasury.open(Proposal {
    ..season(closes_at: Clock.now() + 999h),
    note: "Be bold",
  }))

  for voter in [copy user, copy leaver] { voter.send(handing_in(id, [500, 300, 200])) }
  Customer {
    people: [user],
    staff: [copy admin, copy clerk],  // They may see every user's data.
    staff_only: [
      "/_calls/people/*", "/_calls/treasury/*", "/_calls/closing/*", "/_calls/turnout/*",
    ],
    refused: [(signed_out, "/_calls/account/me"), (clerk, only_for_admins)],
    leavers: [(leaver, admin.new_call(Server.people.set_disabled(leaver_id, true)))],
  }
}
