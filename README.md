# Find Another Phrase

A practice course for cricket commentators. A coach posts moments from a match, and trainees type what they'd say on air, in their own language. The three-word phrases that each trainee keeps using are joined into whole expressions, their habits. Any three words in a row from the five worst are barred from their next answer, and marked as they type. The coach comments, exempts cricket terms, and follows each trainee's habits over the course. Each term is listed with how often it's said and its latest example, from everyone's answers for a coach and from their own for a trainee. NOTES.md has the rules.

## Starting it

    ADMIN_EMAIL=you@example.com ADMIN_PASSWORD=… stet run --watch

Open http://127.0.0.1:8081 and sign in with those, as the first coach. It needs Node 22.15 or later. It also starts with no settings, but then nobody can post an exercise.

Anyone can join as a trainee, with a code that's mailed to them, and `stet run` prints that mail. To take only people who are invited, change share/joining.stet. Admins give roles under People, and can demote or disable each other. That withdraws the unaccepted invitations that the removed admin made a coach's or an admin's.

## On a shared computer

"Sign out" erases all of that person's unsent answers and comments from the device. If they don't press it, those stay in the browser's storage for their next sign-in, until they've gone unopened for six months. That's so even if their session runs out, their password changes, they're disabled or someone else signs in. The app shows them to nobody else, but they aren't encrypted, so anyone who can use that browser's developer tools or read its files can find them. Half-typed text in other forms, apart from passwords, can stay too, until someone else signs in. And whoever sits down at a session that's still going is taken for its owner, for up to 30 days.

## Three limits

- **Words are split only at spaces.** In a language that's written without them, such as Chinese or Thai, a whole sentence or clause is one word. So few phrases are found, or none, and a trainee can repeat themselves without being barred. An answer with fewer than three words says "No phrases to check" and has no score, and the coach has to judge it by reading it.
- **Letters that merely look alike are different,** such as Latin a and Cyrillic а, or Urdu ی and Arabic ي. If a trainee changes keyboards, one phrase can be counted as two, so it may be barred late or never, and a term may not exempt it. Typing a look-alike also gets round a bar.
- **Which way a text reads is a guess,** since no rule can always tell its language. An answer, a habit, a term or an example reads from right to left, as a whole, if more of its words begin with a right-to-left letter than with any other letter. If fewer do, it reads from left to right, and a tie goes by its first letter. So Urdu that's mostly English terms is laid out as English, the box can change sides as someone types, and a habit or an example can read the other way from its answer. Names, titles, meanings and comments go by their first letter, and so does a draft that's quoted once its box has gone. Stet's own notices, such as "You had typed…", always quote from left to right.

## What's proved

`stet prove --thorough` shows the rules below. It takes the server library's word for its store and its sign-in, and says nothing of a call that panics or runs out of memory.

One gap is shared by the rules on habits, lists, wordings, terms and figures. Working them out is proved, but that each screen is sent the right ones, and shows them, is only tested.

Phrases and habits:

- **A phrase is three words in a row.** Words are what's left between the spaces once the punctuation is dropped, so adding or removing a punctuation mark changes no phrase. Which other characters are dropped, and that capitals make no difference, is only tested.
- **A phrase is exempt for a trainee in just two cases.** Either it's three words in a row from a term, or they've said it, and each time at least one of its words was part of a term said in full. That a term is saved with the words that its coach confirmed is only tested.
- **Each phrase that's in two or more of a trainee's answers belongs to a habit, and there are no other habits.** The habit is the longest run of words around the phrase that's in all of those answers and doesn't mix exempt phrases with others. Of equally long runs, it's the one that they said first. It has the same count as its phrase. Habits are listed once each, worst first.
- **A habit's wording comes from its first place in the earliest answer that has it.** Gathering the answers for that, and cutting the wording out, is only tested. No wording affects what's barred, refused or counted as a repeat.

Answering:

- **An answer opens with its trainee's five worst habits that aren't exempt,** worst first, or all of them if there are fewer. Each is word for word in as many of their answers as it says, which is at least two. None has an exempt phrase, a whole term, or three words in a row from a term.
- **No answer is saved with three words in a row from a habit on the list that it was opened with.** That list never changes while the answer is open. Only its trainee can open it, send it or put it back, and a coach can't open or send one.
- **A fair answer is accepted.** A trainee can open any exercise that they haven't answered, unless they have another open. An answer of up to 1,000 characters that isn't blank is then saved as they typed it. It's refused only if it has a barred phrase, or if their screen showed different habits or counts from those on its list.
- **A sent answer is never changed or removed,** and a trainee's answers are numbered in the order that they sent them.

Figures:

- **An answer's repeats** are just those of its phrases that were in one of its trainee's earlier answers, and aren't exempt for them.
- **"Lately" is the share of repeats in the last three answers,** and is compared with the three before. Both leave out the first answer, and are rounded to the nearest percent. An answer or a group has no percentage exactly when it has no phrases. Passing each answer's repeats to this sum is only tested.
- **A term's count is how many of the gathered answers have all of its words in a row,** and it has an example exactly when one does. The example is from the last of those to be sent, and carries its trainee and its exercise. It has up to five words on each side of the term's first place, and is cut at an end just where words were left out. Gathering the answers, for a coach or for a trainee, is only tested. So is cutting out the example's wording, and marking the term in it.

Requests:

- **Settling a term removes just the waiting requests that it's told of, or else it's refused.** That it's told of those that the coach was shown, that they're the ones that contain the term or are part of it, and that it's then accepted, are only tested.
- **If the Exempt dialog picks a request's meaning, that request is waiting, and contains the term or is part of it.** Which such request it picks, that it picks one at all, and that the meaning is then shown and saved, are only tested.

Who may see and do what:

- **A trainee learns nothing of a classmate's answers, wordings, lists, comments or requests,** even through a count, an order or a refusal. However those differ, the trainee gets the same reply, and nothing that a classmate opens, sends or asks changes what they can see. This doesn't cover how long a reply takes, or what a coach does, such as exempting a classmate's words. So it's only tested that a comment goes to the trainee it was written for. src/privacy.stet has a proof for each export that a trainee may use on the course's data, and a new export has to be added there by hand.
- **Only a trainee and the coaches can read that trainee's saved work,** whichever export asks. The rules that check each change can read it too.
- **Only a coach can change the exercises or the terms,** and an exercise's number is never given out twice.
- **An exercise that's found to be in use is never deleted.** Finding whether anyone has it open, or has answered it, is only tested.
- **A comment is written and removed only by the coach that it names.**
- **A trainee can add only their own requests, and set only their own name.** Nobody can set another's language.

The rules about what's saved are in src/state.stet. They're proved for every change, including any that's added later, and are checked on every save too. What an earlier release saved isn't covered, apart from a check at each start that private work is filed under its owner. So a term or an open list can stop matching if a release changes how words are read.

## What's only tested

- That capitals make no difference, and that letters are kept while punctuation, symbols and invisible characters are dropped. Each is tried on every Unicode character, one at a time. Accents that were typed in different ways are tried on chosen words. That no word gains a space as it loses its capitals is checked on every call.
- Where in a text each phrase is, which the page marks.
- Which way a text reads, and that the screens set typed words apart from the app's.
- That a wording is what was typed, and matches its phrase. That's tried with every character apart from private and unassigned ones, and on every screen with drawn phrases.
- That a term's example is what was typed, with the whole term marked in it. That's tried on drawn answers with joiners, accents and punctuation. Showing it changes nothing, since a query can't save.
- Which terms are refused, how one is shortened and listed, and that even the longest habit can be exempted.
- What a report's row says of each answer and of the next, which habits a warning or a refusal quotes, and when a fresh list is offered.
- That each screen is sent the proved lists and figures. src/routes.tests compares those with the plain model in src/model.tests, over generated courses.
- That a visitor is kept out, that a trainee is refused the coaches' exports, and that joining, signing in and resetting a password give nothing away. src/access.tests finds each export by itself, so it also covers a new one.
- That a removed admin's invitations are withdrawn, and no others. That's compared with a model, over drawn changes to People. Every save also checks that whoever invites a coach or an admin is saved as that role's giver, and that no such invitation outlasts its saved giver.
- When a trainee may ask for an exemption, which requests a term settles, and whose meaning it takes.
- That a draft waits for its writer alone, however their session ended, and that Sign out erases it.
- The whole page, with its charts and its unsent drafts, and what happens with two devices, a bad network or a crash.

Run them with `stet test --thorough --scripts`. Eight tests, of right-to-left text, long habits and terms, and signing out, need Chromium. test/full_course.py needs Python 3. It puts 30 trainees through 40 exercises with the longest answers, and compares each list, and the counts and examples of 200 terms, with a separate model. Habits and wordings are worked out afresh for each screen, and at that size the coach's table took 0.4 seconds. It took 1.2 when every trainee had sent each of their answers twice. The terms' counts and examples are worked out afresh too, and the coach's took 0.1 seconds.

## Finding your way

- share/phrases.stet finds phrases, and share/runs.stet handles longer runs of words, for both the server and the page. src/exemption.stet says which phrases are exempt for a trainee, src/catchphrases.stet joins the repeated ones into habits, src/habits.stet picks the worst, and src/wordings.stet finds how their trainee typed them. src/usage.stet counts the answers that have each term, and src/excerpts.stet cuts out its example. share/direction.stet says which way a text reads.
- src/rows.stet and src/state.stet have the saved data and its rules, and src/access.stet says who may see what. Each feature has its own file in src/, with its tests beside it.
- src/fair_list.stet says what a barred list has to be, for the proofs. src/proofs/ and share/proofs/ have their lemmas.
- site/src/ is the page, which starts in app.stet.
- After changing a saved type, run `stet accept` and commit saved/.

The page uses Stet's look, data tables, tabs, dialogs, drafts, menus, toasts and tooltips. It leaves out code_view's `CodeField`, which can mark text but doesn't wrap lines, and the combobox, since a trainee's language can be anything. The charts are drawn by hand, as there's no part for them.

## Putting it online
Stet's pages are experimental, and `stet doc KNOWN.pages` lists their known bugs.

For a hosting service, run `stet release --verify --target x86_64-linux-gnu` and then `stet deploy docker`, which adds a Dockerfile and out/backup. Ship everything in out/, and give it these settings. `stet doc DEPLOY BACKUPS` has the rest.
- HOST=0.0.0.0 serves other machines, and PORT is 8080 by default. HOSTS lists the names that people call it by, separated by commas, such as notes.example.com or a router's nas.lan or nas.fritz.box. The server refuses any other, apart from an address or a local name such as localhost.
- STET_BEHIND_PROXY=https says that a proxy in front of it handles TLS. With no proxy, as on a local network, set it to `none`. Passwords and cookies then travel unencrypted.
- DATA is the folder that it saves in, which has to be on a disk that lasts. After the first start, set DATA_THERE=1, so that it won't start empty if that disk is missing. Back it up with `out/backup --from FOLDER --to NEW_FOLDER`, and never with cp.
- ADMIN_EMAIL and ADMIN_PASSWORD add an admin. Use an address that's yours, since its mail can reset the password. If no admin can sign in, a new address adds another.
- SMTP is the mail relay's HOST:PORT, and SMTP_LOGIN is user:password@HOST if it needs a login. MAIL_FROM is the sender's address, and SITE_URL is where a mail's links lead.

After upgrading from a release that didn't save who gave a role, withdraw under People any invitation from an admin who was demoted before then, or disabled and enabled again.
