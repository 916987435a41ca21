import tasks
import test_tabs { css }
import server/scenarios { TestClient, kill, start, wait }
import ./account { signed_in }
import ./main { play }
import ./scenes { accepting, add_hire, asking, buddy, declining, move_start, pair, take_off }

with scenarios

fn accepted_names(client: TestClient) -> List<Text> {
  client.send(Server.requests.mine()).filter(it => it.terms.is_accepted).map(it => it.name)
}

test "a buddy can take someone who starts the day after another's tenth, but not on it" {
  play(() => {
    admin = signed_in("admin")
    ann = buddy(admin, "Ann", [:monday])
    (maya, noor, omar) =
      (add_hire(admin, "Maya", 8), add_hire(admin, "Noor", 29), add_hire(admin, "Omar", 30))
    admin.send(asking(admin, noor, ann.id))
    pair(admin, maya, ann)
    kill()
    start([])
    expect ann.client.send(accepting(ann, noor)) fails e
      and e.message == "You've accepted Maya, whose first ten days overlap these."
    pair(admin, omar, ann)
    expect accepted_names(ann.client) == ["Maya", "Omar"]
  })
}

test "of three overlapping requests that are accepted at once, exactly one succeeds" {
  play(() => {
    admin = signed_in("admin")
    ann = buddy(admin, "Ann", [:monday])
    ids = [add_hire(admin, "Maya", 8), add_hire(admin, "Noor", 9), add_hire(admin, "Omar", 22)]
    for id in ids { admin.send(asking(admin, id, ann.id)) }
    answers = ids.map(id => accepting(ann, id))
    simulate(only: [], () => {
      replies = tasks.map_index(answers.size, i => ann.client.post_call(answers[i]))
      expect replies.map(reply => reply.status()).sorted() == [200, 400, 400]
    })

    expect accepted_names(ann.client).size == 1
  })
}

test "an acceptance is saved once, even if the server crashes or its disk fails" {
  play(() => {
    admin = signed_in("admin")
    (ann, maya) = (buddy(admin, "Ann", [:monday]), add_hire(admin, "Maya", 8))
    admin.send(asking(admin, maya, ann.id))
    (same_call, answer) = (ann.client.with_header("idempotency-key", "yes"), accepting(ann, maya))
    _ = simulate(() => same_call.post_call(answer))
    same_call.send(answer)
    expect accepted_names(ann.client) == ["Maya"]
  })
}

test "a busy buddy can't be asked until they step down" {
  play(() => {
    admin = signed_in("admin")
    ann = buddy(admin, "Ann", [:monday])
    (maya, noor) = (add_hire(admin, "Maya", 8), add_hire(admin, "Noor", 1))
    pair(admin, maya, ann)
    expect admin.send(asking(admin, noor, ann.id)) fails e and e.message.contains("accepted Maya")
    ann.client.send(declining(ann, maya))
    pair(admin, noor, ann)
    expect accepted_names(ann.client) == ["Noor"]
  })
}

test "moving a start date can't give a buddy two at once, since they're asked again" {
  play(() => {
    admin = signed_in("admin")
    ann = buddy(admin, "Ann", [:monday])
    (maya, omar) = (add_hire(admin, "Maya", 8), add_hire(admin, "Omar", 30))
    for id in [maya, omar] { pair(admin, id, ann) }
    move_start(admin, omar, 30)
    expect accepted_names(ann.client) == ["Maya", "Omar"]
    move_start(admin, omar, 22)
    expect accepted_names(ann.client) == ["Maya"]
    expect ann.client.send(accepting(ann, omar)) fails e and e.message.contains("accepted Maya")
  })
}

test "nobody accepts days that they haven't seen, or that have passed" {
  play(() => {
    admin = signed_in("admin")
    (ann, maya) = (buddy(admin, "Ann", [:monday]), add_hire(admin, "Maya", 8))
    admin.send(asking(admin, maya, ann.id))
    late = accepting(ann, maya)
    move_start(admin, maya, 1)
    expect ann.client.send(late) fails e and e.code == "changed_elsewhere"
    wait(24h * 22)
    expect ann.client.send(accepting(ann, maya)) fails e and e.message.contains("already passed")
  })
}

test "only the buddy who was asked can see the request or answer it" {
  play(() => {
    admin = signed_in("admin")
    (ann, bo) = (buddy(admin, "Ann", [:monday]), buddy(admin, "Bo", [:monday]))
    maya = add_hire(admin, "Maya", 8)
    admin.send(asking(admin, maya, ann.id))
    for other in [bo.client, admin] {
      expect other.send(Server.requests.mine()).is_empty()
      expect other.send(accepting(ann, maya)) fails e and e.kind is :not_found
      expect other.send(declining(ann, maya)) fails e and e.kind is :not_found
    }
  })
}

// ## Through the page

test "a buddy sees which days they'd share, accepts one request and declines another"
    with test_tabs {
  play(() => {
    admin = signed_in("admin")
    ann = buddy(admin, "Ann", [:monday, :thursday])
    take_off(ann.client, 15, 18)
    for id in [add_hire(admin, "Noor", 9), add_hire(admin, "Maya", 8)] {
      admin.send(asking(admin, id, ann.id))
    }

    tab = ann.client.open_tab("/buddying")
    expect tab.texts(css("#asked .person b")) == ["Maya", "Noor"]
    expect tab.texts(css("article:first-child .in b")) == ["8", "11", "22", "25", "29"]
    expect tab.texts(css(".day-one")) == ["In on day one", "Away on day one"]
    expect tab.texts(css(".facts span")) == [
      "Mar 8 – Mar 29, 2027",
      "You're in on 5 of 10 days",
      "Mar 9 – Mar 30, 2027",
      "You're in on 4 of 10 days",
    ]
    expect not tab.is_visible("maya@example.com")

    tab.set_network(each(:ok, :lost_reply(1)))
    tab.click("Accept Maya")
    wait(45s)
    expect tab.texts(css("#accepted .person b")) == ["Maya"] and tab.is_visible("maya@example.com")
    expect tab.is_visible("These days overlap Maya's, so you can't accept.")
    expect not tab.is_visible("Accept Noor")
    tab.click("Decline Noor")
    tab.click("Step down for Maya")
    tab.click("Stop")
    expect tab.is_visible("You have no requests right now.")
  })
}

test "after the tenth day, a buddy sees whom they welcomed and has nothing to answer"
    with test_tabs {
  play(() => {
    admin = signed_in("admin")
    ann = buddy(admin, "Ann", [:monday])
    admin.send(asking(admin, add_hire(admin, "Noor", 1), ann.id))
    pair(admin, add_hire(admin, "Maya", 1), ann)
    wait(24h * 21)
    expect ann.client.send(Server.requests.mine()).all(request => not request.is_over)
    wait(24h)
    tab = ann.client.open_tab("/buddying")
    expect tab.texts(css("#earlier .person b")) == ["Maya"] and tab.count(css("article")) == 0
  })
}
