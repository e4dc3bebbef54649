# Notes

## Open questions

- **Should an upgrade withdraw every older invitation for a coach or an admin?** Older data doesn't say who gave an invitation its role, or that an admin was demoted, or was disabled and enabled again. So for now those invitations are withdrawn as the server starts only if it finds a disabled admin, and otherwise when an admin is next removed. If one was demoted or enabled again in the week before the upgrade, their links still work, against rule 19, until they expire or are withdrawn under People. Withdrawing them all would close that gap, but would also end good invitations when nobody had been removed.

## Rules that always hold

Who may do what:

- A **visitor** can only join, sign in or reset a password. Whoever joins is a trainee.
- A **trainee** reads the exercises and the exempt terms, answers exercises, and asks for a habit to be exempted. They see their own answers, counts, barred lists, comments and requests, and nobody else's.
- A **coach** posts exercises, reads every trainee's work, comments on it and decides what's exempt. They can invite and disable trainees. They don't answer exercises.
- An **admin** is a coach who also gives out roles.

The rules:

1. A phrase's count is the number of my answers that contain it. Saying it twice in one answer counts once, and other people's answers don't count. A count never falls. Joining phrases into habits changes no phrase's count, and no share of repeats.
2. Capitals and punctuation make no difference, and words are split only at spaces.
3. When I open an answer, it gets a list of my five worst habits that aren't exempt. Everything on a new list is, word for word, in as many of my answers as it says, and that's at least two. None has a whole term in it, or a phrase that's exempt for me at that time.
4. My answer is checked against the list that I was shown when I opened it. Nothing changes that list while it's open, not even an exemption.
5. My answer is refused for a phrase exactly when it has three words in a row from something on that list. I'm told each listed habit that they come from, and keep what I typed.
6. I have one answer open at a time, so I can't open them all while my list is still empty.
7. I answer each exercise once, and nobody can write, change or remove an answer for me. Once it's sent, I can't either.
8. No other trainee can see my answers, my lists or the comments on my work.
9. Only a coach can post or change an exercise, comment, or change what's exempt.
10. A comment carries the name of the coach who wrote it, and only they can remove it.
11. An exercise that someone has opened or answered is never deleted, and a deleted exercise's number isn't used again.
12. My answers keep the order that I sent them in, whichever exercises they're for.
13. A habit on my list is in words that I really typed, and they match the words that are barred. I never see a classmate's wording, except in a term that a coach has exempted.
14. How a phrase is shown never changes what's counted, barred, exempt or refused.
15. No percentage is shown for answers that have no phrases.
16. A term's example is words that were really typed, in a row, in one sent answer, and it has the whole term in it.
17. A term has an example exactly when it doesn't say "Not said yet".
18. Showing a term in use changes no phrase's count, no list and nothing that's exempt.
19. An unaccepted invitation never makes someone a coach or an admin once the admin who gave that role has been disabled or demoted.
20. A term never takes the meaning of a request that it doesn't settle.
21. The direction that text reads in changes nothing that's saved, counted, barred or exempt.

## Other rules that a user would notice

- Punctuation is dropped and doesn't split a word, so "mid-wicket" is "midwicket", and a phrase can run across a full stop. Symbols, emoji and invisible characters are dropped too. A line break is a space.
- Accents and vowel signs matter, but not how the keyboard encoded them. The one exception is the dot on an i: Turkish pairs I with ı and İ with i, so all four are one letter for matching.
- Each phrase that's in two or more of a trainee's answers has a catchphrase, which is the longest run of words that contains it and is in every one of those answers. Of equally long runs, it's the one that they said first. A run never mixes exempt phrases with others, and may be just three words.
- Phrases with the same catchphrase are one habit, with that count. Habits can overlap, as when part of a long one is in more answers than the whole of it.
- The worst habit has the highest count. Then comes the one that was said most recently, then the one with the most words, and then they go in the order of their characters, as they're compared.
- A habit is shown whole, to its trainee and to the coaches, in their wording from its first place in the earliest answer that they sent with it. That runs from its first word to its last, with the punctuation in between, and with one space for each run of spaces or line breaks. A joiner that touches either end is kept, and so is a mark such as a variation selector on the last letter.
- If an earlier release saved a phrase that no longer matches any of its trainee's answers, it's shown as it was saved.
- The answer screen says that any three words in a row from a listed habit are barred, and marks them where they're typed.
- A report has a row for each habit, exempt or not, worst first, and "Habits" counts those rows. A row says "Said" for an answer that has its whole run, and "Barred" for one from which any three words in a row of it were barred. "Next answer" goes by any three of them too.
- A list, a request, a term and what an answer avoided keep the words that they were saved with, even if the habit changes later.
- Exercises can be answered in any order, and have no deadline.
- An open answer can be put back unsent. Opening it again gives the list as it is then. If any phrase that an open list bars becomes exempt for its trainee, they're told, and offered a fresh list.
- An unsent answer or comment is kept on the device where it was typed, until it's sent or discarded, however its writer's session ends. Putting the answer back there discards it, and pressing "Sign out" discards all of that person's drafts on the device. Nobody else who signs in is shown them.
- A term is two words or more, of up to 1,000 characters in all, so that any habit can be one. It may overlap another, but one with the same words is refused. Everyone sees the terms, but not whose phrases they were.
- Any three words in a row from a term are an exempt phrase for everyone. A phrase is also exempt for one trainee if, at every place where they've said it, at least one of its words was part of a term said in full. Once they say it without a term, it's an ordinary phrase with its full count.
- A term is listed as its coach typed it, trimmed as a trainee's wording is. Exempt, in a report or on a request, starts from the words that were shown there, which the coach can shorten. Only what they confirm is listed. One that was saved without a wording is listed in the form that's compared.
- An exempt phrase of either kind is still counted, but isn't shown as a repeat, even in earlier answers.
- A trainee can ask for a whole habit to be exempted, unless it's exempt for them already, and only once for the same words. If a coach agrees, the meaning that they gave is shown to everyone, without their name. Exempt on a request agrees to that one, and in any trainee's report to the oldest waiting request for the row's words, which is shown beside it. If there's none, or it's no longer waiting, or the words that are confirmed don't settle it, the term takes the meaning of the oldest waiting request for just those words, if any.
- A new term settles every request that contains it or is part of it, in whole words, even one that was declined. The coach is first shown each waiting request that it will settle, with its meaning, and can cancel and grant one of those instead. If those requests change before Confirm arrives, nothing is saved, and the coach is asked to try again.
- A term that's typed under "Exempt a term" has only the meaning that's typed with it. It takes one press if it settles no waiting request. Otherwise Cancel saves nothing, and keeps both fields.
- Under each term, Terms says how many sent answers have all of its words in a row: "In 3 answers", or "Not said yet". Twice in one answer counts once, terms that overlap are counted separately, and answers from before it was exempted count too. For a coach that's everyone's answers, even if they've since been disabled or made a coach. For a trainee the count and the example come only from their own, so they never see a classmate's line.
- Typed words keep their own order wherever the app puts them beside its own. For README.md's rule on direction, a word begins after any punctuation, and one that begins with a digit counts on neither side. All of an answer's lines read the same way. Text with no letters reads from left to right.
- A term's example is from the last of those answers to be sent. It's the term's first place there, which is marked, with up to five words on each side and "…" at each end where words were left out. It's trimmed and spaced as a habit's wording is, and its own words decide which way it reads. After it come the trainee's name and a link to the exercise.
- A repeat is a phrase that was in any of the trainee's earlier answers. "Lately" is the share of repeats in their last three answers, compared with the three before. Their first answer is left out of both.
- An answer with fewer than three words says "No phrases to check". It keeps its place in the chart and in its group of three, but has no percentage, and no point on the coach's small graph.
- A group with no phrases has no figure. If that's "lately", the report and the coach's table say "No phrases to check". If it's just the group before, they say "Nothing to compare with". Up, down or no change needs both figures.
- A coach can edit an exercise at any time, even after it's been answered.
- An answer is up to 1,000 characters.
- Disabling or demoting an admin withdraws, for good, each unaccepted invitation for a coach or an admin whose role they gave, and each whose giver wasn't saved. The giver is whoever last invited that person or set their role. An admin who hasn't accepted yet has given none, so removing them withdraws nothing else.
