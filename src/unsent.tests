// What becomes of an unsent answer or comment when its writer's session ends.
import test_tabs { BrowserTab, css, open_tab }
import server/scenarios
import ./account { joined, sign_in_by_form, signed_in }
import ./answering { opened, script }
import ./exercises { coach_with_exercises }
import ./main { play }

with scenarios

const draft = "My long careful draft"

// Every tab that this opens is on the same device.
fn on_laptop(address: Str, name: Str, password: Str = "a-password") -> BrowserTab {
  tab = open_tab(address, browser: "laptop")
  sign_in_by_form(tab, name, password)
  tab
}

test "a draft is there after its trainee changes their password on another device" with test_tabs {
  play(() => {
    (_, phone) = (coach_with_exercises(1), joined("asha"))
    _ = opened(phone, 1)
    earlier = on_laptop("/exercises/1", "asha")
    earlier.type(script, draft)
    earlier.close()
    phone.send(Server.account.change_password("a-password", "another-password"))

    tab = on_laptop("/exercises/1", "asha", "another-password")
    expect tab.value(script) == draft
    tab.click("Go on air")
    expect tab.texts(css("blockquote")) == [draft]
  })
}
