# Notes

## Rules that always hold

Who may do what:

1. A **visitor** can only join, sign in or reset a password. Whoever joins is a trainee.
2. A **trainee** reads the exercises and the exempt terms, answers exercises, and asks for a habit to be exempted. They see their own answers, counts, barred lists, comments and requests, and nobody else's. They never see a classmate's wording, except in a term that a coach has exempted.
3. Only a **coach** can post or change an exercise, read every trainee's work, comment on it, or change what's exempt. They can invite and disable trainees, and they don't answer exercises. An **admin** is a coach who also gives out roles.
4. A comment carries the name of the coach who wrote it, and only they can remove it.
5. An unaccepted invitation never makes someone a coach or an admin once the admin who gave that role has been disabled or demoted. The one exception is an invitation from a release that didn't save who gave a role, if its admin was demoted, or disabled and enabled again, before the upgrade. README.md says what to do about those.

A trainee's answers:

6. A phrase's count is the number of my answers that contain it. Capitals and punctuation make no difference, and words are split only at spaces. Saying it twice in one answer counts once, other people's answers don't count, and a count never falls.
7. When I open an answer, it gets a list of my five worst habits that aren't exempt. Everything on a new list is, word for word, in as many of my answers as it says, and that's at least two. None has a whole term in it, or a phrase that's exempt for me at that time.
8. My answer is checked against the list that I was shown when I opened it, which nothing changes while it's open, not even an exemption. It's refused for a phrase exactly when it has three words in a row from something on that list. I'm told each listed habit that they come from, and keep what I typed.
9. I have one answer open at a time, so I can't open them all while my list is still empty.
10. I answer each exercise once, and nobody can write, change or remove an answer for me. Once it's sent, I can't either. My answers keep the order that I sent them in, whichever exercises they're for.
11. An exercise that someone has opened or answered is never deleted, and a deleted exercise's number isn't used again.

What's shown:

12. A habit on my list is in words that I really typed, and they match the words that are barred.
13. Showing something never changes what's saved, counted, barred, exempt or refused. That goes for a phrase's wording, a term's count and example, and the direction that text reads in. Nor does joining phrases into habits change a phrase's count, or a share of repeats.
14. No percentage is shown for answers that have no phrases.
15. A term has an example exactly when it doesn't say "Not said yet". The example is words that were really typed, in a row, in one sent answer, and it has the whole term in it.
16. A term never takes the meaning of a request that it doesn't settle.

## Other rules that a user would notice

Words and habits:

- Punctuation, symbols, emoji and invisible characters are dropped, so "mid-wicket" is "midwicket", and a phrase can run across a full stop. A line break is a space.
- Accents and vowel signs matter, but not how the keyboard encoded them. The one exception is the dot on an i: Turkish pairs I with ı and İ with i, so all four are one letter for matching.
- Each phrase that's in two or more of a trainee's answers has a catchphrase, which is the longest run of words that contains it and is in every one of those answers. Of equally long runs, it's the one that they said first. A run never mixes exempt phrases with others, and may be just three words. Phrases with the same catchphrase are one habit, with that count. Habits can overlap, as when part of a long one is in more answers than the whole of it.
- The worst habit has the highest count. Then comes the one that was said most recently, then the one with the most words, and then they go in the order of their characters, as they're compared.
- A habit is shown whole, to its trainee and to the coaches, in their wording from its first place in the earliest answer that they sent with it. That runs from its first word to its last, with the punctuation in between, and with one space for each run of spaces or line breaks. A joiner that touches either end is kept, and so is a mark such as a variation selector on the last letter.
- A list, a request, a term and what an answer avoided keep the words that they were saved with, even if the habit changes later. If an earlier release saved a phrase that no longer matches any of its trainee's answers, or a term without a wording, it's shown in the form that's compared.

Answering:

- Exercises can be answered in any order, and have no deadline. The answer screen says that any three words in a row from a listed habit are barred, and marks them where they're typed.
- An open answer can be put back unsent, which discards its draft on that device. Opening it again gives the list as it is then. If any phrase that an open list bars becomes exempt for its trainee, they're told, and offered a fresh list.

Terms and requests:

- A term is two words or more, of up to 1,000 characters in all, so that any habit can be one. It may overlap another, but one with the same words is refused. Everyone sees the terms, but not whose phrases they were.
- Any three words in a row from a term are an exempt phrase for everyone. A phrase is also exempt for one trainee if, at every place where they've said it, at least one of its words was part of a term said in full. Once they say it without a term, it's an ordinary phrase with its full count. An exempt phrase of either kind is still counted, but isn't shown as a repeat, even in earlier answers.
- A term is listed as its coach confirmed it, trimmed as a trainee's wording is. Exempt, in a report or on a request, starts from the words that were shown there, which the coach can shorten.
- A trainee can ask for a whole habit to be exempted, unless it's exempt for them already, and only once for the same words.
- A new term settles every request that contains it or is part of it, in whole words, even one that was declined. The coach is first shown each waiting request that it will settle, with its meaning, and can cancel and grant one of those instead. If those requests change before Confirm arrives, nothing is saved, and the coach is asked to try again. The term's meaning is shown to everyone, without a trainee's name, and depends on where the coach began:
  - On a request, it's that request's. In any trainee's report, it's that of the oldest waiting request for the row's words, which is shown beside it. If there's no such request, or it's no longer waiting, or the confirmed words don't settle it, the term takes the meaning of the oldest waiting request for just those words, if any.
  - Under "Exempt a term", it's only what's typed there. That takes one press if it settles no waiting request, and Cancel keeps both fields.
- Under each term, Terms says how many sent answers have all of its words in a row: "In 3 answers", or "Not said yet". Twice in one answer counts once, terms that overlap are counted separately, and answers from before it was exempted count too. A coach's count and example are from everyone's answers, even if they've since been disabled or made a coach.
- A term's example is from the last of those answers to be sent. It's the term's first place there, which is marked, with up to five words on each side and "…" at each end where words were left out. It's trimmed and spaced as a habit's wording is. After it come the trainee's name and a link to the exercise.

Reports:

- A report has a row for each habit, exempt or not, worst first, and "Habits" counts those rows. A row says "Said" for an answer that has its whole run, and "Barred" for one from which any three words in a row of it were barred. "Next answer" goes by any three of them too.
- A repeat is a phrase that was in any of the trainee's earlier answers. "Lately" is the share of repeats in their last three answers, to the nearest percent, and is compared with the three before. Their first answer is left out of both, and until there's a group before, it's "Too early to compare".
- An answer with no phrases keeps its place in the chart and in its group of three, but has no point on the coach's small graph. If "lately" has no phrases, the report and the coach's table say "No phrases to check". If it's just the group before, they say "Nothing to compare with". Up, down or no change needs both figures.

Direction:

- Typed words keep their own order wherever the app puts them beside its own. An answer, a habit, a term or an example reads from right to left, as a whole and on all of its lines, if more of its own words begin with a right-to-left letter than with any other letter. If fewer do, it reads from left to right, and a tie goes by its first letter. A word begins after any punctuation, and one that begins with a digit counts on neither side. Text with no letters reads from left to right.

Invitations:

- Disabling or demoting an admin withdraws, for good, each unaccepted invitation for a coach or an admin whose role they gave. The giver is whoever last invited that person or set their role. One whose giver wasn't saved goes when any admin is removed, or as the server starts if it finds one disabled. An admin who hasn't accepted yet has given none, so removing them withdraws nothing else.
