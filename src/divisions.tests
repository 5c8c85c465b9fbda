import tasks
import server/scenarios { anonymous, kill, start }
import ./account { joined }
import ./budgets
import ./club {
  at_least, at_most, between, handing_in, member, members, open_limited, open_season, revise,
  saved_amounts, withdrawing,
}
import ./main { play }

with scenarios

test "a member's latest division is their only one, and they can withdraw it" {
  play(() => {
    ((tess, id), ann) = (open_season(), member("ann"))
    tess.send(handing_in(id, [1, 2, 997]))
    ann.send(handing_in(id, [500, 300, 200]))
    ann.send(handing_in(id, [0, 0, 1000]))
    kill()
    start([])
    expect saved_amounts(ann, id) == [0, 0, 1000]
    expect ann.send(Server.budgets.one(id)).division_count == 2

    ann.send(withdrawing(ann, id))
    expect saved_amounts(ann, id).is_empty() and saved_amounts(tess, id) == [1, 2, 997]
  })
}

test "a division that isn't complete is refused, with the reason" {
  play(() => {
    (tess, id) = open_season()
    expect tess.send(handing_in(id, [500, 300, 199])) fails e
      and e.message == "Your division comes to $999, but the pot is $1,000."
    expect tess.send(handing_in(id, [500, 300, 201])) fails e and e.message.contains("$1,001")
    expect tess.send(handing_in(id, [500, 500])) fails e
      and e.message == "Give each of the 3 categories an amount, even if it's $0."
    expect saved_amounts(tess, id).is_empty()
  })
}

test "a division that's outside a limit is refused, and the one that was in stays" {
  play(() => {
    (tess, id) = open_limited([at_least(0, 500), at_most(1, 200)])
    tess.send(handing_in(id, [900, 0, 100]))
    expect tess.send(handing_in(id, [499, 200, 301])) fails e
      and e.message == "Trips has to get at least $500."
    expect tess.send(handing_in(id, [500, 201, 299])) fails e
      and e.message == "Equipment can get at most $200."
    expect saved_amounts(tess, id) == [900, 0, 100]
    tess.send(handing_in(id, [500, 200, 300]))
    expect saved_amounts(tess, id) == [500, 200, 300]

    revise(tess, id, it => { it.limits = [between(2, 300, 300)] })
    expect tess.send(handing_in(id, [500, 199, 301], revision: 2)) fails e
      and e.message == "Parties has to get exactly $300."
  })
}

test "a visitor or a newcomer can't hand in a division" {
  play(() => {
    call = handing_in(open_season().1, [500, 300, 200])
    expect anonymous().send(call) fails e and e.kind is :signed_out
    expect joined("mal").send(call) fails e and e.message == "A treasurer has to let you in first."
  })
}

test "a division for an earlier pot is refused, even once the pot is back at that figure" {
  play(() => {
    ((tess, id), ann) = (open_season(), member("ann"))
    late = handing_in(id, [500, 300, 200])
    revise(tess, id, it => { it.pot = 1200 })
    expect ann.send(late) fails e and e.message.contains("have changed, so check your amounts")
    revise(tess, id, it => { it.pot = 1000 })
    expect ann.send(late) fails e and e.message.contains("have changed, so check your amounts")
    ann.send(handing_in(id, [500, 300, 200], revision: 3))
  })
}

test "divisions that race with a change of pot or limits are refused or set aside, and never counted" {
  play(() => {
    (tess, id) = open_season()
    is_of_pot = each(true, false)
    voters = members(3)
    simulate(only: [], () => {
      _ = tasks.map_index(4, i => {
        if i == 1 {
          revise(tess, id, it => if is_of_pot {
            it.pot = 1200
          } else {
            it.limits = [at_most(0, 400)]
          })
        } else {
          _ = voters[max(0, i - 1)].post_call(handing_in(id, [500, 300, 200]))
        }
      })
    })

    expect tess.send(Server.budgets.one(id)).division_count == 0
  })
}

test "a division that was accepted survives a crash or a failing disk" {
  play(() => {
    (tess, id) = open_season()
    reply = simulate(() => tess.post_call(handing_in(id, [500, 300, 200])))
    is_accepted = reply.end is :status(200)
    saved = saved_amounts(tess, id)
    expect saved == [500, 300, 200] or (not is_accepted and saved.is_empty())
  })
}
