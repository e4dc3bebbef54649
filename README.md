# Find Another Phrase

This web app helps trainee cricket commentators stop repeating themselves. A coach posts moments from a match, and each trainee types what they'd say on air, in their own language. The phrases that a trainee uses most are barred from their next answer, so they have to find another.

A *phrase* is three words in a row. A *habit* is the whole expression that a repeated phrase comes in, such as "gone like a tracer bullet". A *term* is wording that a coach has exempted because cricket has no other name for it, such as "leg before wicket".

## Seeing a first phrase barred

You need Stet, and Node 22.15 or later. Start the app from this folder:

    ADMIN_EMAIL=coach@example.com ADMIN_PASSWORD=a-long-password stet run --watch

1. Open http://127.0.0.1:8081, and sign in with that address and password. You're the first coach, and an admin.
2. Press "Post an exercise", fill in "Title" and "What happens", and press "Post". Go back to "Exercises" and do that twice more.
3. Coaches don't answer exercises, so open the same address in a private window, and press "Create an account". Enter asha@example.com, a name and the same password, and press "Join". Her code is printed in your terminal, under "Your code to join". Enter the code, and press "Join" again.
4. Press "Call exercise 1" and then "Open my answer". Type "What a shot, through the covers." and press "Go on air". Do the same for exercise 2, with "Oh, WHAT a shot that is."
5. Open your answer to exercise 3. "What a shot" is listed under "Barred from this answer". If you type it, it's marked, and you can't go on air until you change it.

In the coach's window, "Trainees" leads to her habits, which you can exempt, and to her answers, which you can comment on. She can ask for an exemption under "Habits". NOTES.md has the full rules.

Anyone can join as a trainee. To take only people who are invited, change share/joining.stet. Admins give roles under "People", and can demote or disable each other.

## Limits

Some repeats are missed:

- **A missing space gets round a bar,** even by accident. Punctuation doesn't split a word, so with "What a shot" barred, "Four...what a shot" is accepted, and isn't counted as a repeat.
- **Languages that are written without spaces, such as Chinese or Thai, are hardly checked.** An answer with fewer than three words says "No phrases to check" and has no score, so the coach has to judge it by reading it.
- **Characters that merely look alike are different,** such as Latin a and Cyrillic а, Urdu ی and Arabic ي, or a space and a blank symbol. So are the two ways of typing some Malayalam, Bengali and Thai letters, and Greek with and without its accents. One phrase can then count as two, get round a bar, or miss its term.

These may also surprise a coach:

- Two phrases can count as one, as "needs 4.5 runs" and "needs 45 runs" do.
- On "Terms", a trainee's counts and examples come only from their own answers. So they can see "Not said yet" under a term that their classmates use.
- "Stop exempting" erases a term's meaning at one press, with no undo, even if a trainee wrote it.
- An exercise can be edited after it's been answered, and nothing shows that it has changed.
- Two trainees with the same name can be told apart only under "People", and anyone can change their name to someone else's.
- Nobody can remove a former coach's comment, not even an admin, and it shows whatever name they have now.
- Which way a text reads is a guess. Commentary goes by most of its words, so Urdu that's mostly English terms is laid out as English, and the box can change sides as someone types. Names, titles, meanings, comments and a draft that's quoted once its box has gone all go by their first letter. Stet's own notices, such as "You had typed…", always quote from left to right.

## On a shared computer

An unsent answer or comment is kept on the device where it was typed, until it's sent or discarded. "Sign out" erases all of that person's from the device. If they don't press it, those stay in the browser's storage for their next sign-in, until they've gone unopened for six months. That's so even if their session runs out, their password changes, they're disabled or someone else signs in. The app shows them to nobody else, but they aren't encrypted, so anyone who can use that browser's developer tools or read its files can find them. Half-typed text in other forms, apart from passwords, can stay too, until someone else signs in. And whoever sits down at a session that's still going is taken for its owner, for up to 30 days.

## What's proved

`stet prove --thorough` proves these rules. It trusts the server library's store and sign-in, and says nothing of a call that panics or runs out of memory, or of what an earlier release saved.

Answering:

- An answer opens with its trainee's five worst habits that aren't exempt, or all of them if there are fewer. Each is in as many of their answers as it says, and none has a whole term or an exempt phrase in it.
- That list never changes while the answer is open, and no answer is saved with three words in a row from anything on it.
- A trainee can open any exercise that they haven't answered, unless they have another open. An answer of up to 1,000 characters that isn't blank is then saved as typed, unless it has a barred phrase or their screen showed a different list.
- A sent answer is never changed or removed, and a trainee's answers are numbered in the order that they sent them.

Who may do what:

- Only a trainee and the coaches can read that trainee's saved work. For the calls that src/privacy.stet lists, no reply to a trainee depends on a classmate's work, even through a count or a refusal. That leaves out how long a reply takes, and what a coach does, such as exempting a classmate's words.
- Only its trainee can open, send or put back an answer, and a coach can't open or send one.
- Only a coach can change the exercises or the terms. An exercise's number is never used again, and one that's found to be in use is never deleted.
- A comment is written and removed only by the coach that it names.
- A trainee can add only their own requests, and set only their own name. Nobody can set another's language.

Working things out, from the answers, scores or requests that the code is given:

- Adding or removing a punctuation mark changes no phrase.
- The exempt phrases, the habits and their order, each answer's repeats and the "lately" percentages are just those that NOTES.md defines.
- A habit's wording is from its first place in the earliest answer that has it.
- A term's count is how many answers have it, and its example is from around its first place in the last of those.
- Settling a term removes just the waiting requests that it's told of, or else it's refused. If the Exempt dialog picks a request's meaning, that request is waiting, and contains the term or is part of it.

## What's only tested

Run the tests with `stet test --thorough --scripts`, which needs Chromium and Python 3. They check these things, which aren't proved:

- The working out above is given the right rows, and each screen shows its results. The lists and figures are compared with plain models, on generated courses and on one of 30 trainees and 40 exercises.
- Capitals make no difference, the right characters are dropped, and a wording or an example is cut out and marked as it was typed. That no word gains a space as it loses its capitals is checked on every call.
- The right terms and requests are accepted. A term settles the right requests, and is saved with the right words and meaning.
- An exercise that's been opened or answered is found to be in use, and a comment reaches the trainee it was written for.
- Visitors are kept out, trainees are refused the coaches' screens, and joining or signing in gives nothing away.
- A removed admin's invitations are withdrawn. Every save also checks that a role's giver is saved, and that no invitation outlasts its saved giver.
- The page keeps and erases drafts as described, and sets typed text in its own direction. An answer is counted once, even with two devices, a bad network or a crash.

## Finding your way

- src/ is the server, with a file for each feature. src/rows.stet and src/state.stet have the saved data, src/table_rules.stet has each table's rules, and src/access.stet says who may see what.
- site/src/ is the page, which starts in app.stet, and share/ has what both use.
- A barred list is made in steps. share/phrases.stet finds the phrases, src/exemption.stet says which are exempt, src/catchphrases.stet joins the repeated ones into whole expressions, and src/habits.stet picks the worst. share/barring.stet checks an answer against the list.
- src/fair_list.stet says what a barred list has to be, and src/privacy.stet what a trainee may learn, for the proofs. src/proofs/ and share/proofs/ have the lemmas.
- AGENTS.md says where the tests are, and what to watch for when you change something.

The page uses Stet's look, data tables, tabs, dialogs, drafts, menus, toasts and tooltips. It leaves out code_view's `CodeField`, which can mark text but doesn't wrap lines, and the combobox, since a trainee's language can be anything. The charts are drawn by hand, as there's no part for them.

## Putting it online

Stet's pages are experimental, so try each new release in a browser before a class uses it.

For a hosting service, run `stet release --verify --target x86_64-linux-gnu` and then `stet deploy docker`, which adds a Dockerfile and out/backup. Ship everything in out/, and give it these settings.

- HOST=0.0.0.0 serves other machines, and PORT is 8080 by default. HOSTS lists the names that people call it by, separated by commas, such as course.example.com. The server refuses any other, apart from an address or a local name such as localhost.
- STET_BEHIND_PROXY=https says that a proxy in front of it handles TLS. With no proxy, as on a local network, set it to `none`. Passwords and cookies then travel unencrypted.
- DATA is the folder that it saves in, which has to be on a disk that lasts. After the first start, set DATA_THERE=1, so that it won't start empty if that disk is missing. Back it up with `out/backup --from FOLDER --to NEW_FOLDER`, and never with cp.
- ADMIN_EMAIL and ADMIN_PASSWORD add an admin. Use an address that's yours, since its mail can reset the password. If no admin can sign in, a new address adds another.
- SMTP is the mail relay's HOST:PORT, and SMTP_LOGIN is user:password@HOST if it needs a login. MAIL_FROM is the sender's address, and SITE_URL is where a mail's links lead.

Saved terms and open lists can stop matching if a release changes how words are read.

After upgrading from a release that didn't save who gave a role, withdraw under People any invitation from an admin who was demoted before then, or disabled and enabled again.
