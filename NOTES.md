# Notes

## Rules that always hold

Who may do what:

- A **visitor** can only join, sign in or reset a password. Whoever joins is a trainee.
- A **trainee** reads the exercises and the exempt terms, answers exercises, and asks for a phrase to be exempted. They see their own answers, counts, barred lists, comments and requests, and nobody else's.
- A **coach** posts exercises, reads every trainee's work, comments on it and decides what's exempt. They can invite and disable trainees. They don't answer exercises.
- An **admin** is a coach who also gives out roles.

The rules:

1. A phrase's count is the number of my answers that contain it. Saying it twice in one answer counts once, and other people's answers don't count. A count never falls.
2. Capitals and punctuation make no difference, and words are split only at spaces.
3. When I open an answer, up to five of my worst phrases are barred from it. A phrase that isn't in at least two of my answers is never barred, and nor is one that's exempt at that time.
4. My answer is checked against the list that I was shown when I opened it. Nothing changes that list while it's open, not even an exemption.
5. No answer is saved with a phrase from its barred list in it. It's refused, and I'm told which phrase stopped it, and keep what I typed.
6. I have one answer open at a time, so I can't open them all while my list is still empty.
7. I answer each exercise once, and nobody can write, change or remove an answer for me. Once it's sent, I can't either.
8. No other trainee can see my answers, my lists or the comments on my work.
9. Only a coach can post or change an exercise, comment, or change what's exempt.
10. A comment carries the name of the coach who wrote it, and only they can remove it.
11. An exercise that someone has opened or answered is never deleted, and a deleted exercise's number isn't used again.
12. My answers keep the order that I sent them in, whichever exercises they're for.
13. A phrase on my list is in words that I really typed, and they match the phrase that's barred. I never see a classmate's wording, except in a term that a coach has exempted.
14. How a phrase is shown never changes what's counted, barred, exempt or refused.
15. No percentage is shown for answers that have no phrases.

## Other rules that a user would notice

- Punctuation is dropped and doesn't split a word, so "mid-wicket" is "midwicket", and a phrase can run across a full stop. Symbols, emoji and invisible characters are dropped too. A line break is a space.
- Accents and vowel signs matter, but not how the keyboard encoded them. The one exception is the dot on an i: Turkish pairs I with ı and İ with i, so all four are one letter for matching.
- A trainee's phrase is shown, to them and to the coaches, in their wording from its first place in the earliest answer that they sent with it. That runs from its first word to its third, with the punctuation in between, and with one space for each run of spaces or line breaks. A joiner that touches either end is kept, and so is a mark such as a variation selector on the last letter.
- If an earlier release saved a phrase that no longer matches any of its trainee's answers, it's shown as it was saved.
- Of phrases with the same count, the one that was used most recently is barred first, and then they go in the order of their characters, as they're compared.
- Phrases may overlap, so a repeated run of five words can take three places on a list.
- Exercises can be answered in any order, and have no deadline.
- An open answer can be put back unsent. Opening it again gives the list as it is then. If a phrase on an open list is exempted, its trainee is told, and offered a fresh list.
- An unsent answer or comment is kept on the device where it was typed, until it's sent or discarded. Putting the answer back there discards it, and so does signing out.
- An exempt term is exactly three words, of up to 1,000 characters in all, so that any habit can be one, and is exempt for the whole course. Everyone sees the terms, but not whose phrases they were.
- A term is listed as its coach typed it, trimmed as a trainee's wording is. One that's exempted from a report or a request is listed as it was shown there. One that was saved without a wording is listed in the form that's compared.
- An exempt phrase is still counted, but isn't shown as a repeat, even in earlier answers.
- A trainee can ask once for each of their habits to be exempted. If a coach agrees, the meaning that they gave is shown to everyone, without their name. Exempt in any trainee's report agrees to the oldest waiting request for that phrase, which is shown beside it.
- A repeat is a phrase that was in any of the trainee's earlier answers. "Lately" is the share of repeats in their last three answers, compared with the three before. Their first answer is left out of both.
- An answer with fewer than three words says "No phrases to check". It keeps its place in the chart and in its group of three, but has no percentage, and no point on the coach's small graph.
- A group with no phrases has no figure. If that's "lately", the report and the coach's table say "No phrases to check". If it's just the group before, they say "Nothing to compare with". Up, down or no change needs both figures.
- A coach can edit an exercise at any time, even after it's been answered.
- An answer is up to 1,000 characters.
