// The helpers that scenes share. One that only a single file uses is in that file.
//
// `Server.FILE.NAME(…)` makes the call that the page would. A client's `send` sends it and returns
// the result, or fails as it would on the page. `post_call` returns the whole reply.
import calls { ExportCall, Seen }
import test_tabs { BrowserTab, css }
import server/scenarios {
  Checkpoint, Reply, TestClient, anonymous, as_user, becomes_true, checkpoint, last_as_reply,
}
import ../share/brief { Brief }
import ../share/joining { anyone_may_join }
import ./account
import ./answering { Sheet }
import ./exercises
import ./people
import ./reading
import ./requests
import ./reset
import ./roles { Role }
import ./terms

// ## People

pub fn joined(name: Str) -> TestClient {
  if not anyone_may_join { return invited(name).0 }
  since = checkpoint()
  _ = post_join(name, none)
  as_user(name).with_login(post_join(name, mailed_code(name, since)))
}

pub fn post_join(name: Str, code: Text?) -> Reply {
  anonymous().post_call(Server.account.join(name, "{name}@example.com", "a-password", code))
}

// Returns someone whom the admin has invited, and their account's id.
pub fn invited(name: Str, role: Role = :trainee) -> (TestClient, Text) {
  (admin, since) = (signed_in("admin"), checkpoint())
  admin.send(Server.people.invite(name, "{name}@example.com", role))
  anonymous().send(Server.reset.set_password(mailed_code(name, since), "a-password"))
  (signed_in(name), id_of(admin, name))
}

// The settings in `play` add an admin, who is `signed_in("admin")`.
pub fn signed_in(name: Str) -> TestClient {
  signing_in = Server.account.sign_in("{name}@example.com", "a-password")
  as_user(name).with_login(anonymous().post_call(signing_in))
}

pub fn sign_in_by_form(tab: BrowserTab, name: Str, password: Str) {
  tab.type("Email", "{name}@example.com")
  tab.type("Password", password)
  tab.click("Sign in")
}

// Returns the code in the newest mail to them, which starts with that or with a link that ends in
// it.
pub fn mailed_code(name: Str, since: Checkpoint) -> Text {
  to_them: Text = "MAIL {name.lower_ascii()}@example.com"
  expect becomes_true(20s, () => not since.outgoing_calls(to_them).is_empty())
  line = copy last_as_reply(since.outgoing_calls(to_them)).body.lines()[0]
  Text(line.cut('#').1 else line)
}

// This works for anyone who is under People, and `staff` is a coach or an admin.
pub fn id_of(staff: TestClient, name: Str) -> Text {
  everyone = staff.send(Server.people.list())
  found = everyone.first_where(it => it.email.equals_no_case_ascii("{name}@example.com"))
  copy (found else panic("they aren't listed")).id
}

// Returns the code in the link that they're mailed.
pub fn invite_by(staff: TestClient, name: Str, role: Role) -> Text {
  since = checkpoint()
  staff.send(Server.people.invite(name, "{name}@example.com", role))
  mailed_code(name, since)
}

// Follows a link, and returns whether it worked.
pub fn accepts(code: Str) -> Bool {
  anonymous().send(Server.reset.set_password(code, "a-password")) catch e {
    expect e.message == "This link has been used or has expired."
    return false
  }

  true
}

// The role of everyone who is under People, by name.
pub fn roles_listed(staff: TestClient) -> List<(Text, Role)> {
  staff.send(Server.people.list()).map(it => (it.name, it.role)).sorted_by(it => it.0[..])
}

// ## Exercises

pub fn brief_called(title: Str) -> Brief {
  Brief { title, outcome: :four, situation: "Day one", description: "It's driven through cover." }
}

pub fn new_exercise(coach: TestClient, title: Str = "Cover drive") -> Int {
  coach.send(Server.exercises.post(brief_called(title)))
}

// Posts "Ball 1", "Ball 2" and so on, and returns the coach who did.
pub fn coach_with_exercises(count: Int) -> TestClient {
  coach = signed_in("admin")
  for number in 1..=count { _ = new_exercise(coach, "Ball {number}") }

  coach
}

// ## Answers

// The label of the box that an answer is typed in.
pub const script = "What would you say on air?"

pub fn opened(trainee: TestClient, exercise: Int) -> Sheet {
  trainee.send(Server.answering.open(exercise))
  trainee.send(Server.answering.my_sheet()) else panic("it has just been opened")
}

pub fn sending(sheet: Sheet, text: Str) -> ExportCall<()> {
  Server.answering.send(Seen.of(sheet), text)
}

pub fn answer(trainee: TestClient, exercise: Int, text: Str) {
  trainee.send(sending(opened(trainee, exercise), text))
}

// Makes a habit of the text, by sending it for exercises 1 and 2.
pub fn say_twice(trainee: TestClient, text: Str) {
  for exercise in 1..=2 { answer(trainee, exercise, text) }
}

// Has someone join, and answer the first exercises in order.
pub fn trainee_who_sent(name: Str, texts: [Text]) -> TestClient {
  trainee = joined(name)
  for i, text in texts { answer(trainee, i + 1, text) }
  trainee
}

// Has someone join, and say "what a shot" in exercises 1 and 2.
pub fn trainee_with_habit(name: Str) -> TestClient {
  trainee_who_sent(name, [
    "What a shot! What a shot, through the covers.",
    "Oh, WHAT a shot that is.",
  ])
}

// Asha takes five exercises out of order. Beside each are its phrases, and how many are repeats.
pub fn asha_after_five() -> TestClient {
  asha = joined("asha")
  answer(asha, 1, "What a shot, in the air")             // 4 and 0
  answer(asha, 3, "What a shot")                         // 1 and 1
  answer(asha, 2, "Up in the air again")                 // 3 and 1
  answer(asha, 4, "Bowled him")                          // 0 and 0
  answer(asha, 5, "Nothing wrong with that one at all")  // 5 and 0
  asha
}

// The wording and the count of each habit that's barred from their next answer.
pub fn list_of(trainee: TestClient) -> List<(Text, Int)> {
  trainee.send(Server.answering.my_next_barred()).map(bar => (bar.wording, bar.count))
}

// The comments on their answer to exercise 1. For a coach, it's the first answer that was sent.
pub fn comments_on_first(trainee: TestClient) -> List<reading.Comment> {
  copy trainee.send(Server.reading.answers_to(1))[0].comments
}

// Each habit in a report, its count, and where it stands for the next answer.
pub fn habit_rows(tab: BrowserTab) -> List<Text> {
  tab.texts(css("tbody .phrase, tbody td:nth-child(2), tbody .badge"))
}

// What's said under their answer of its repeats, and of what it avoided.
pub fn scoring_of(trainee: TestClient, exercise: Int) -> List<Text> {
  trainee.open_tab("/exercises/{exercise}").texts(css(".scoring .badge, .scoring s"))
}

// ## Terms and requests

// Posts three exercises, exempts the term, and returns the coach who did.
pub fn coach_with_term(term: Str) -> TestClient {
  coach = coach_with_exercises(3)
  coach.send(Server.terms.exempt(term, ""))
  coach
}

// Every way for a coach to exempt a term.
pub type WayToExempt = by_typing | from_request | from_report

// Presses an Exempt button, and confirms its words as they are.
pub fn exempt_by(tab: BrowserTab, button: Str) {
  tab.click(button)
  tab.click("Confirm")
}

pub fn waiting_ids(coach: TestClient) -> List<Text> {
  coach.send(Server.requests.waiting()).map(request => request.id)
}
