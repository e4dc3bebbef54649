# Reviews

## 2027-01-09, of bb288be

I found three small bugs, all on the page. I found no wrong count, list, refusal or figure, and no way to see a classmate's work.

### Bugs, worst first

**1. The form on Terms deletes trainees' requests without warning.**
- Input: Asha sends "What a shot! What a shot, through the covers." and "Oh, WHAT a shot that is." She asks for "What a shot" to be exempted, with the meaning "A well struck ball". On Terms, the coach types "a shot" under "Exempt a term", and presses Exempt.
- Right: the coach is first shown that this will settle Asha's request, and can cancel and grant hers instead. NOTES.md says so of a new term, and Exempt in a report or on a request does it.
- Seen: the term is saved at once, and her request and its meaning are gone for good. Her request was among those waiting above the form, but nothing said that it would go, or that it had. Typing "What a shot" does the same, and lists the term with no meaning.

**2. The warning puts an Urdu habit's words in the wrong order if one of them is English.**
- Input: Ben sends "گیند LBW تھی" twice, opens a third answer, and types it again. I looked in Chromium.
- Right: the warning quotes the habit as he typed it, with گیند on the right, as the text box and the barred list do. NOTES.md has a habit shown in its trainee's wording, and English terms are common in Urdu commentary.
- Seen: "Find another phrase for …" has گیند on the left and تھی on the right, so he reads the three words backward. So does "Your coach has exempted …", once the coach exempts it.

**3. A term can take its meaning from a request about quite different words.**
- Input: with Asha's request from 1 waiting, the coach presses "Exempt for everyone" on it, replaces the words with "silly point", and confirms.
- Right: "silly point" is listed without her meaning. NOTES.md says that a term "takes no meaning from a request about other words", and TICKET.md confirms it. This isn't her habit shortened, and it doesn't settle her request.
- Seen: everyone's Terms has "silly point", meaning "A well struck ball", and her request is still waiting. The dialog did show the coach that meaning.

### For the owner to decide

I saw each of these. They follow from a rule or a gap that README.md or NOTES.md gives, but could hurt a user.

- **A missing space gets round a bar.** With "What a shot" barred, "Four...what a shot", "gone—what a shot" and "Four!What a shot" are all accepted. Each says "No repeats", and that it avoided "What a shot". People type like that without meaning to cheat.
- **So does a character that only looks right,** such as U+2800 or U+3164 in place of each space, or a Cyrillic а.
- **One phrase can be counted as two, and not barred.** Besides Urdu ی and Arabic ي, that happens with the two ways of typing a Malayalam chillu (അവൻ), Bengali ৎ or Thai ำ, and with Greek in capitals, which drops its accents.
- **Two phrases can be counted as one.** "needs 4.5 runs" and then "needs 45 runs" make a habit.
- **Chinese isn't checked.** "好球！这一球打得真漂亮。" twice bars nothing.
- **A trainee's Terms says "Not said yet" of a term that a classmate uses,** and has no example, where TICKET.md asks for every sent answer. That's the open question in NOTES.md.
- **"Stop exempting" erases a term's meaning at one press,** with no question and no undo, even if a trainee wrote it.
- **Turkish data from the first build stops matching.** I saved the term "Çok sıkı savunma" with 745f0be, and then started this build. The term is still listed, but it counts as never said, and its words are barred. An open list also let "ışık gibi hızlı" through. An earlier ticket says that no release was used in Turkish, so this matters only if that's wrong.

### What I tried

- **Against a model of my own,** on the built server: 60 trainees sent 600 answers in mixed scripts, capitals, joiners and punctuation, while terms came and went. Every list, report, figure, term count and example agreed, and so did 642 refusals.
- **Callers:** a visitor, a classmate, eight opens or sends at once, joining with an invited or taken address, and a coach inviting or withdrawing someone they shouldn't.
- **Data:** a kill and a restart, data from the first build, and a log cut short, which loses its last answer and says so at the start.
- **The page:** a slow, lost or absent network while sending, putting back or taking a fresh list; two tabs; a change of role; two edits of one exercise; and another trainee signing in over a draft. No draft was lost or shown to the wrong person. I looked at pictures at desktop and phone width, though this machine lacks some Urdu glyphs.
- **Size:** 30 trainees with 100 answers of nearly 1,000 characters each, five barred habits that each fill an answer, and one word said 500 times in 40 answers. The slowest call was the coach's table, at 1.8 seconds.

## 2027-01-09, of 426c001

The code is the same as in the review above, so its findings stand. I looked where it didn't, mostly with the built server and Chromium, and found two more bugs. One loses typing, and the other is small.

### Bugs, worst first

**1. An unsent answer or comment is erased when its writer's session ends, though they never signed out.**
- Input: Asha signs in on her laptop, opens exercise 1, types "My long careful draft", and leaves the page. On another device, she changes her password under Settings. Back on the laptop, she opens exercise 1 and signs in.
- Right: her draft is there. NOTES.md says that it's "kept on the device where it was typed, until it's sent or discarded", and that putting it back or signing out discards it. She did neither, and nobody else used the laptop.
- Seen: the answer is still open, but its box is empty, and nothing says that a draft was erased. A coach's unsent comment goes the same way. The draft is also lost if:
  - her session runs out, as each does 30 days after its sign-in. I tried that by removing just the session's cookie.
  - she resets her password by a mailed link on the laptop, and presses "Sign in with it".
  - a coach disables her and enables her again.
  - "Your session has ended" is showing, and she reloads, or presses "Forgot your password?" or "Continue as a visitor". If she signs in right there instead, it's kept.

**2. A report's Answers tab puts an Urdu title's words in the wrong order if one of them is English.**
- Input: the coach calls exercise 4 "گیند LBW تھی", Asha answers it, and the coach opens Answers in her report.
- Right: گیند is on the right, as it is in the list of exercises and in the exercise's heading.
- Seen: the link has گیند on the left and تھی on the right, so it reads backward. This is like the earlier review's bug 2, on another screen.

### For the owner to decide

I saw each of these. None breaks a rule in NOTES.md, but each could hurt a user.

- **A disabled admin can get back in by an invitation that they sent earlier.** One invited a second address as an admin, and was then disabled. The link still worked, and the new admin enabled the old one. Whoever removes an admin has to withdraw those invitations too.
- **Two trainees with one name can't be told apart** in Trainees, under an exercise or on a request. Only People has their addresses, and it doesn't link to their work. A trainee can also take a classmate's name under Settings, and their answers and requests then appear under it.
- **Nobody can remove a former coach's comment,** not even an admin. If its writer is now a trainee, they can rename themselves "Admin", and the comment is then shown as Admin's.
- **A meaning that one coach has just declined can be published by another.** If the second already has Exempt open on that request, the dialog doesn't say that it's been declined, and Confirm lists it for everyone.
- **Editing an answered exercise leaves no trace.** After "Four runs." became "Bowled middle stump.", Asha's "Lovely four" was shown as her answer to that.

### What I tried

These all worked, apart from what's above.

- **Doing it twice, and going back:** double clicks on Stop exempting, Decline, Comment, Post and Open my answer; Back and Forward between half-typed forms; a draft whose answer is put back or sent elsewhere; deleting an exercise that a trainee is looking at; and bad addresses.
- **The page against the server:** they drop the same characters, of 133,118 tried, and the page marks a habit typed in capitals for 1,482 letters. The marked copy under the text box wraps as the box does, from 320 to 1,920 pixels wide. I also tried 1,000 and 1,001 characters with line breaks, a null, and half of a surrogate pair.
- **The tables:** sorting, searching and paging, with names in several scripts, on a phone and in the dark theme.
- **Mail and accounts:** a relay that's slow, refuses one address, or is down over a kill and a restart; links that were used, replaced or withdrawn; and a restart with ADMIN_EMAIL set to a trainee's address.
- **Data:** a send when the disk takes no more, a second server on the same folder, DATA_THERE with no data, and the order of comments over a restart. I didn't try a release or a backup.
- **A whole class at once:** 30 trainees, each with 40 long answers, and 200 terms. With 32 pages open, all 30 opened and sent an answer together in 0.4 seconds, and the coach's table had caught up 1.3 seconds later.
