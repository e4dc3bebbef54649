// What becomes of an answer or a comment that's typed and hasn't been sent.
import test_server
import test_tabs { BrowserTab, TabStorageArea, css, open_tab }
import server/scenarios { TestClient, anonymous, becomes_true, checkpoint, day, move_clock, wait }
import ./account
import ./answering
import ./helpers {
  answer, coach_with_exercises, comments_on_first, id_of, invited, joined, mailed_code, opened,
  say_twice, script, sign_in_by_form, signed_in, trainee_with_habit,
}
import ./main { play }
import ./people
import ./reset
import ./roles { Role }
import ./terms

with scenarios

fn is_stored(tab: BrowserTab, text: Str) -> Bool {
  TabStorageArea.all.any(area => {
    tab.stored_keys(area).any(key => (tab.stored(area, key) else "").contains(text))
  })
}

fn sign_out(tab: BrowserTab) {
  tab.click("Your account")
  tab.click("Sign out")
}

// ## An answer

test "a draft is still there after a look at one's habits" with test_tabs {
  play(() => {
    _ = coach_with_exercises(3)
    tab = trainee_with_habit("asha").open_tab("/exercises/3")
    tab.click("Open my answer")
    tab.type(script, "Half a thought")
    tab.click("Ask to exempt it")
    tab.back()
    expect tab.value(script) == "Half a thought"
  })
}

test "a draft survives a reload after its trainee takes a fresh list" with test_tabs {
  play(() => {
    coach = coach_with_exercises(3)
    asha = trainee_with_habit("asha")
    _ = opened(asha, 3)
    coach.send(Server.terms.exempt("what a shot", ""))
    tab = asha.open_tab("/exercises/3")
    tab.type(script, "What a shot! And half a thought")
    tab.click("Take a fresh list")
    tab.reload()
    expect tab.value(script) == "What a shot! And half a thought"
  })
}

// The ways that an answer's form can leave the screen and come back, without being given up.
type AnswerDetour = reload | back | link | fresh_list | other_device

fn leave_answer(detour: AnswerDetour, tab: BrowserTab, trainee: TestClient, coach: TestClient) {
  match detour {
    :reload => tab.reload()
    :back => {
      tab.click("Terms")
      tab.back()
    }
    :link => {
      tab.click("Exercises")
      tab.click("Finish exercise 3")
    }
    :fresh_list => {
      worst = copy trainee.send(Server.answering.my_next_barred())[0].run
      coach.send(Server.terms.exempt(worst, ""))
      wait(5s)
      tab.click("Take a fresh list")
    }
    :other_device => {
      trainee.send(Server.answering.put_back(3))
      wait(5s)
      tab.click("Open my answer")
    }
  }
}

test "a draft outlasts any two detours, and is then sent as it was typed" with test_tabs {
  play(() => {
    (coach, asha) = (coach_with_exercises(3), joined("asha"))
    answer(asha, 1, "What a shot! In the air!")
    answer(asha, 2, "In the air! What a shot!")
    tab = asha.open_tab("/exercises/3")
    tab.click("Open my answer")
    tab.type(script, "Half a thought")
    for detour in [each(AnswerDetour.all), each(AnswerDetour.all)] {
      leave_answer(detour, tab, asha, coach)
      expect tab.value(script) == "Half a thought" and tab.is_visible("14 / 1,000")
    }

    tab.click("Go on air")
    expect tab.texts(css("blockquote")) == ["Half a thought"]
  })
}

type DraftEnd = sent | put_back | signed_out

test "a draft leaves the device when it's sent or put back, or its trainee signs out"
    with test_tabs {
  play(() => {
    (_, asha) = (coach_with_exercises(1), joined("asha"))
    tab = asha.open_tab("/exercises/1")
    tab.click("Open my answer")
    tab.type(script, "Half a thought")
    tab.reload()
    expect is_stored(tab, "Half a thought")
    match each(DraftEnd.all) {
      :sent => tab.click("Go on air")
      :put_back => {
        tab.click("Put back")
        tab.click("Put it back")
      }
      :signed_out => {
        sign_out(tab)
        sign_in_by_form(tab, "asha", "a-password")  // or her account's storage couldn't be read
      }
    }

    tab.reload()
    expect not is_stored(tab, "Half a thought") and not tab.has_text(css("body"), "You had typed")
  })
}

test "Discard erases a draft, and leaves its answer open with the same list" with test_tabs {
  play(() => {
    (_, asha) = (coach_with_exercises(5), trainee_with_habit("asha"))
    (sheet, tab) = (opened(asha, 3), asha.open_tab("/exercises/3"))
    tab.type(script, "Half a thought")
    tab.reload()
    tab.click("Discard")
    tab.reload()
    expect tab.value(script) == "" and not is_stored(tab, "Half a thought")
    expect asha.send(Server.answering.my_sheet()) == sheet
    expect tab.texts(css(".barred li")) == ["What a shot in 2 answers"]
  })
}

// ## A comment

test "a half-written comment is still there after a look at the trainee's phrases" with test_tabs {
  play(() => {
    (coach, _) = (coach_with_exercises(2), trainee_with_habit("asha"))
    tab = coach.open_tab("/trainees/{id_of(coach, "asha")}")
    tab.click("Answers")
    tab.type("Comment for asha on exercise 2", "You keep saying")
    tab.click("Phrases")
    tab.click("Answers")
    expect tab.value("Comment for asha on exercise 2") == "You keep saying"
  })
}

// The ways that the comment forms in a trainee's report can leave the screen.
type CommentDetour = reload | back | link | other_tab

fn leave_comments(detour: CommentDetour, tab: BrowserTab) {
  match detour {
    :reload => tab.reload()
    :back => {
      tab.click("Terms")
      tab.back()
    }
    :link => {
      tab.click("Trainees")
      tab.click("asha")
    }
    :other_tab => tab.click("Phrases")
  }

  tab.click("Answers")
}

test "each half-written comment outlasts any two detours, and stays with its answer"
    with test_tabs {
  play(() => {
    coach = coach_with_exercises(2)
    asha = trainee_with_habit("asha")
    tab = coach.open_tab("/trainees/{id_of(coach, "asha")}")
    tab.click("Answers")
    for number in 1..=2 {
      tab.type("Comment for asha on exercise {number}", "On ball {number}")
    }

    for detour in [each(CommentDetour.all), each(CommentDetour.all)] {
      leave_comments(detour, tab)
      for number in 1..=2 {
        expect tab.value("Comment for asha on exercise {number}") == "On ball {number}"
      }
    }

    tab.click(css(".answer:last-child form > button"))
    expect comments_on_first(asha).map(comment => comment.text) == ["On ball 1"]
    leave_comments(:reload, tab)
    expect tab.value("Comment for asha on exercise 1") == ""
    expect tab.value("Comment for asha on exercise 2") == "On ball 2"
  })
}

// ## When a session ends

const draft = "My long careful draft"

// Every tab that this opens is on the same device.
fn on_laptop(address: Str, name: Str, password: Str = "a-password") -> BrowserTab {
  tab = open_tab(address, browser: "laptop")
  sign_in_by_form(tab, name, password)
  tab
}

test "a draft is there after its trainee changes their password on another device" with test_tabs {
  play(() => {
    (_, phone) = (coach_with_exercises(1), joined("asha"))
    _ = opened(phone, 1)
    earlier = on_laptop("/exercises/1", "asha")
    earlier.type(script, draft)
    earlier.close()
    phone.send(Server.account.change_password("a-password", "another-password"))

    tab = on_laptop("/exercises/1", "asha", "another-password")
    expect tab.value(script) == draft
    tab.click("Go on air")
    expect tab.texts(css("blockquote")) == [draft]
  })
}

// Someone with a box to type in on each of these exercises, and a colleague who has the same boxes.
data Writer { name: Text, id: Text, colleague: Text, exercises: List<Int> }

fn writer_who_is(role: Role) -> Writer {
  _ = coach_with_exercises(2)
  ((asha, asha_id), ben) = (invited("asha"), joined("ben"))
  if role is :trainee {
    for trainee in [asha, ben] { _ = opened(trainee, 1) }
    return Writer { name: "asha", id: asha_id, colleague: "ben", exercises: [1] }
  }

  say_twice(asha, "Four.")
  Writer { name: "kim", id: invited("kim", role).1, colleague: "admin", exercises: [1, 2] }
}

fn Writer.type_drafts(self) -> BrowserTab {
  tab = on_laptop("/", @name)
  for exercise in @exercises {
    tab.visit("/exercises/{exercise}")
    tab.type(css("form textarea"), "{draft} {exercise}")
  }

  tab
}

fn Writer.boxes(self, tab: BrowserTab) -> List<Text> {
  @exercises.map(exercise => {
    tab.visit("/exercises/{exercise}")
    tab.value(css("form textarea"))
  })
}

// Every way that a session can end, apart from Sign out.
type SessionEnd = changed_password | expired | reset_here | disabled

fn Writer.end_session(self, ending: SessionEnd) {
  match ending {
    :changed_password => {
      signed_in(@name).send(Server.account.change_password("a-password", "a-password"))
    }
    :expired => move_clock(day * 31)
    :reset_here => {
      wait(11m)  // An address is mailed at most once in ten minutes.
      since = checkpoint()
      anonymous().send(Server.reset.send_link("{@name}@example.com"))
      tab = open_tab("/reset#{mailed_code(@name, since)}", browser: "laptop")
      tab.type("Password", "a-password")
      tab.click("Set password")
      tab.click("Sign in with it")
      tab.close()
    }
    :disabled => for is_disabled in [true, false] {
      signed_in("admin").send(Server.people.set_disabled(@id, is_disabled))
    }
  }
}

// What happens on the laptop before its writer signs in again.
type Meanwhile = closed | reloaded | colleague_came

test "drafts wait for their writer alone, however the session ended" with test_tabs {
  set_time_limit(5m)
  play(() => {
    (writer, meanwhile) = (writer_who_is(each(Role.trainee, Role.coach)), each(Meanwhile.all))
    earlier = writer.type_drafts()
    if meanwhile is :closed { earlier.close() }
    ending = each(SessionEnd.all)
    writer.end_session(ending)
    if meanwhile is not :closed {
      expect becomes_true(1m, () => earlier.is_visible("Sign in"))
      if meanwhile is :reloaded {
        earlier.reload()
      } else {
        sign_in_by_form(earlier, writer.colleague, "a-password")
        for address in ["/", "/terms", "/exercises/2", "/exercises/1"] {
          expect not earlier.screen().contains(draft)
          earlier.visit(address)
        }

        expect writer.boxes(earlier).all(text => text.is_empty())
        sign_out(earlier)
      }
    }

    expect writer.boxes(on_laptop("/", writer.name)) == writer.exercises.map(it => "{draft} {it}")
  })
}

// Where Sign out is pressed.
type Place = beside_the_draft | on_terms | in_another_tab | in_a_later_session | offline | mid_send

test "Sign out erases all of its writer's drafts from the device, wherever it's pressed"
    with test_tabs {
  set_time_limit(5m)
  play(() => {
    writer = writer_who_is(each(Role.trainee, Role.coach))
    tab = writer.type_drafts()
    match each(Place.all) {
      :beside_the_draft => sign_out(tab)
      :on_terms => {
        tab.click("Terms")
        expect is_stored(tab, draft)
        sign_out(tab)
      }
      :in_another_tab => sign_out(open_tab("/terms", browser: "laptop"))
      :in_a_later_session => {
        tab.close()
        writer.end_session(:expired)
        sign_out(on_laptop("/terms", writer.name))
      }
      :offline => {
        tab.set_network(:offline)
        sign_out(tab)
        wait(1m)
        tab.set_network(:ok)
      }
      :mid_send => {
        tab.set_network(:lost_request(test_server.every_time), only: draft)
        tab.click(css("form > button, form .primary"))
        sign_out(tab)
        wait(2m)
        tab.set_network(:ok)
      }
    }

    later = on_laptop("/terms", writer.name)  // or the account's storage couldn't be read
    expect not is_stored(later, draft) and writer.boxes(later).all(text => text.is_empty())
  })
}

test "Sign out erases a draft that's refused while it waits for the reply" with test_tabs {
  set_time_limit(120s)
  play(() => {
    tab = writer_who_is(:trainee).type_drafts()
    tab.set_network(:lost_request(test_server.every_time), only: draft)
    tab.click("Go on air")
    signed_in("asha").send(Server.answering.put_back(1))
    sign_out(each(copy tab, open_tab("/terms", browser: "laptop")))
    tab.set_network(:ok)
    wait(2m)
    expect not is_stored(on_laptop("/terms", "asha"), draft)
  })
}
