# Reviews

## 2027-01-09, of bb288be

I found three small bugs, all on the page. I found no wrong count, list, refusal or figure, and no way to see a classmate's work.

### Bugs, worst first

**1. The form on Terms deletes trainees' requests without warning.**
- Input: Asha sends "What a shot! What a shot, through the covers." and "Oh, WHAT a shot that is." She asks for "What a shot" to be exempted, with the meaning "A well struck ball". On Terms, the coach types "a shot" under "Exempt a term", and presses Exempt.
- Right: the coach is first shown that this will settle Asha's request, and can cancel and grant hers instead. NOTES.md says so of a new term, and Exempt in a report or on a request does it.
- Seen: the term is saved at once, and her request and its meaning are gone for good. Her request was among those waiting above the form, but nothing said that it would go, or that it had. Typing "What a shot" does the same, and lists the term with no meaning.

**2. The warning puts an Urdu habit's words in the wrong order if one of them is English.**
- Input: Ben sends "گیند LBW تھی" twice, opens a third answer, and types it again. I looked in Chromium.
- Right: the warning quotes the habit as he typed it, with گیند on the right, as the text box and the barred list do. NOTES.md has a habit shown in its trainee's wording, and English terms are common in Urdu commentary.
- Seen: "Find another phrase for …" has گیند on the left and تھی on the right, so he reads the three words backward. So does "Your coach has exempted …", once the coach exempts it.

**3. A term can take its meaning from a request about quite different words.**
- Input: with Asha's request from 1 waiting, the coach presses "Exempt for everyone" on it, replaces the words with "silly point", and confirms.
- Right: "silly point" is listed without her meaning. NOTES.md says that a term "takes no meaning from a request about other words", and TICKET.md confirms it. This isn't her habit shortened, and it doesn't settle her request.
- Seen: everyone's Terms has "silly point", meaning "A well struck ball", and her request is still waiting. The dialog did show the coach that meaning.

### For the owner to decide

I saw each of these. They follow from a rule or a gap that README.md or NOTES.md gives, but could hurt a user.

- **A missing space gets round a bar.** With "What a shot" barred, "Four...what a shot", "gone—what a shot" and "Four!What a shot" are all accepted. Each says "No repeats", and that it avoided "What a shot". People type like that without meaning to cheat.
- **So does a character that only looks right,** such as U+2800 or U+3164 in place of each space, or a Cyrillic а.
- **One phrase can be counted as two, and not barred.** Besides Urdu ی and Arabic ي, that happens with the two ways of typing a Malayalam chillu (അവൻ), Bengali ৎ or Thai ำ, and with Greek in capitals, which drops its accents.
- **Two phrases can be counted as one.** "needs 4.5 runs" and then "needs 45 runs" make a habit.
- **Chinese isn't checked.** "好球！这一球打得真漂亮。" twice bars nothing.
- **A trainee's Terms says "Not said yet" of a term that a classmate uses,** and has no example, where TICKET.md asks for every sent answer. That's the open question in NOTES.md.
- **"Stop exempting" erases a term's meaning at one press,** with no question and no undo, even if a trainee wrote it.
- **Turkish data from the first build stops matching.** I saved the term "Çok sıkı savunma" with 745f0be, and then started this build. The term is still listed, but it counts as never said, and its words are barred. An open list also let "ışık gibi hızlı" through. An earlier ticket says that no release was used in Turkish, so this matters only if that's wrong.

### What I tried

- **Against a model of my own,** on the built server: 60 trainees sent 600 answers in mixed scripts, capitals, joiners and punctuation, while terms came and went. Every list, report, figure, term count and example agreed, and so did 642 refusals.
- **Callers:** a visitor, a classmate, eight opens or sends at once, joining with an invited or taken address, and a coach inviting or withdrawing someone they shouldn't.
- **Data:** a kill and a restart, data from the first build, and a log cut short, which loses its last answer and says so at the start.
- **The page:** a slow, lost or absent network while sending, putting back or taking a fresh list; two tabs; a change of role; two edits of one exercise; and another trainee signing in over a draft. No draft was lost or shown to the wrong person. I looked at pictures at desktop and phone width, though this machine lacks some Urdu glyphs.
- **Size:** 30 trainees with 100 answers of nearly 1,000 characters each, five barred habits that each fill an answer, and one word said 500 times in 40 answers. The slowest call was the coach's table, at 1.8 seconds.
