import calls { Edit }
import test_tabs { css }
import server/scenarios { wait }
import ./helpers {
  answer, asha_after_five, coach_with_exercises, invited, joined, trainee_who_sent,
}
import ./main { play }
import ./people

with scenarios

test "the coach's table has each current trainee's figures, and leads to their report"
    with test_tabs {
  play(() => {
    coach = coach_with_exercises(6)
    (ben, _, _) = (joined("ben"), joined("cy"), invited("kim", :coach))
    coach.send(Server.people.set_disabled(invited("left").1, true))
    coach.send(Server.people.invite("unseen", "unseen@example.com", :trainee))
    for (exercise, text) in [(1, "a b c"), (2, "d e f"), (3, "g h i"), (4, "j k l")] {
      answer(ben, exercise, text)
    }

    wait(2h)
    answer(ben, 5, "d e f")
    wait(3h)
    _ = asha_after_five()

    tab = coach.open_tab("/trainees")
    expect tab.texts(css("tbody a")) == ["asha", "ben", "cy"]
    expect tab.texts(css("tbody td:nth-child(2)")) == ["5 of 6", "5 of 6", "0 of 6"]
    expect tab.texts(css("tbody b")) == ["13%", "33%"]
    expect tab.texts(css(".trend > span")) == ["Down from 100%", "Up from 0%"]
    expect tab.texts(css("tbody .phrase")) == ["in the air", "d e f"]
    expect tab.texts(css("tbody time"))[1] == "3 hours ago" and tab.is_visible("Not yet")
    expect tab.attribute(css("tbody tr:nth-of-type(1) polyline"), "points")
      == "0,30 24,2 48,21 96,30"

    tab.click("ben")
    expect tab.texts(css("h1")) == ["ben"]
  })
}

test "the table starts empty, and is closed to trainees" with test_tabs {
  play(() => {
    expect coach_with_exercises(0)
      .open_tab("/trainees")
      .has_text(css("main"), "Nobody has joined yet.")
    expect joined("asha").send(Server.squad.overview()) fails e and e.kind is :forbidden
  })
}

test "a coach finds a trainee by their language" with test_tabs {
  play(() => {
    (asha, _) = (joined("asha"), joined("ben"))
    saved = asha.send(Server.account.my_profile())
    change = Edit.of(saved, account.Profile { ..saved, language: "Kannada" })
    _ = asha.send(Server.account.change_profile(change))
    tab = coach_with_exercises(0).open_tab("/trainees")
    tab.type("Search", "kann")
    wait(1s)
    expect tab.texts(css("tbody a")) == ["asha"] and tab.is_visible("Kannada")
  })
}

test "a trainee with no figure isn't sorted to the top, whichever way the table goes"
    with test_tabs {
  play(() => {
    coach = coach_with_exercises(2)
    for (name, second) in [("asha", "Four!"), ("ben", "a b c"), ("cy", "d e f")] {
      _ = trainee_who_sent(name, ["a b c", second])
    }

    tab = coach.open_tab("/trainees")
    for _ in 0..2 {
      tab.click("Repeats lately")
      expect tab.texts(css("tbody a")).last() == "asha"
    }
  })
}
