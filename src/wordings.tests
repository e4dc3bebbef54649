// How phrases are worded on each screen.
import test_tabs { css }
import server/scenarios
import ./account { joined }
import ./answering { answer }
import ./exercises { coach_with_exercises }
import ./main { play }

with scenarios

test "a Turkish phrase keeps its spelling, from its trainee's list to everyone's terms"
    with test_tabs {
  play(() => {
    (coach, deniz) = (coach_with_exercises(2), joined("deniz"))
    answer(deniz, 1, "Çok sıkı savunma!")
    answer(deniz, 2, "Yine çok sıkı savunma.")
    tab = deniz.open_tab("/")
    expect tab.texts(css(".barred .phrase")) == ["Çok sıkı savunma"]
    expect tab.texts(css(".barred small")) == ["in 2 answers"]
    tab.click("Habits")
    expect tab.texts(css("tbody .phrase")) == ["Çok sıkı savunma"]
    box = coach.open_tab("/trainees")
    expect box.texts(css("tbody .phrase")) == ["Çok sıkı savunma"]

    tab.click("Ask to exempt Çok sıkı savunma")
    tab.type("What does it mean?", "A very tight defence")
    tab.click("Ask my coach")
    box.click("Terms")
    expect box.texts(css(".requests .phrase")) == ["Çok sıkı savunma"]
    box.click("Exempt Çok sıkı savunma for deniz")
    for person in [copy coach, copy deniz, joined("ben")] {
      expect person.open_tab("/terms").texts(css(".terms .phrase")) == ["Çok sıkı savunma"]
    }
  })
}
