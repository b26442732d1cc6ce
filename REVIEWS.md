# Reviews

## 2027-01-08, of commit 2d2da1b

Two small bugs, both in the page. I found no wrong analysis, wrong total, lost data or panic, and no leak beyond the gaps that NOTES.md names.

### What I tried

All of it was on the built server, and the page was in Chromium.

- **The mathematics.** I played 228 random matches in rounds and asked 107 questions, with resignations, call-offs, and repeated or unsorted takes. Verdicts, winning moves, rounds' lists, results, who chose what and Progress all agreed with a separate game-tree search. Answers raced each other, Reveal and take-downs, and the server was killed between rounds.
- **Access.** A visitor and a student asked for what isn't theirs, a leader tried to change an admin, and both a player and a leader asked for a review early. I also tried a move from an outdated board, a repeated invitation, and Back after signing out.
- **The page.** Matches and questions started under open reviews, retries, dialogs and error pages. Two leaders edited one game. I tried odd names, nine tabs at once, and a 100-move match on a phone.
- **Size and storage.** With 60 students and 6,000 matches of the largest game, Progress took 0.14 s. A second server on the same data refuses to start, and so does one whose data is cut short.

### Bugs, worst first

**1. A round can start in a game that its leader didn't choose.**

- Input: a circle has the classics and five students. A leader opens "Start a round" and chooses Nim. Another leader removes Nim. The first then takes an absent student out of "Who is here?", and presses "Start 2 matches".
- Right answer: nothing starts, and the leader is told that the game has changed. That's what happens if they leave "Who is here?" alone, and src/rounds.tests asks for it in "if a round's game changes unasked, the leader is stopped once".
- What it did: the form switched to Last Counter with no message, and the first press started both matches in that game. Each has to be called off, and the round and its matches then stay in the Room and in everyone's totals.
- It also happened when the leader touched nothing, and a new student joined before the press. An edit got through too: Twin Towers went from heaps of 7 and 8 to 19 and 8, a student was disabled, and the first press started the edited game.

**2. A student on "Your account" isn't told that their match has started, and is taken to the question when it ends.**

- Input: Eve has challenged Ben, and is on "Your account" when he accepts. The leader then asks a question from an earlier round, and Ben resigns.
- Right answer: Eve is taken to her match, or at least gets "Back to your match", as on the circle's other screens. When it ends she stays where she is, since NOTES.md says that someone whose match has just ended "only gets the notice".
- What it did: 20 seconds into the match, her screen showed no sign of it, though it was her move. When Ben resigned, she was taken to the question from a half-typed password form. Ben, who was on Games, rightly got only the notice. A match that a round starts goes unannounced there too.

### For the owner to decide

NOTES.md allows each of these. I tried them, and each could hurt someone.

- **Should a student be able to look up an open question?** While (3, 4) was up, Ann's own review said "Winning instead: take 2 from heap A" of that very board. She then gave a winning answer, which counted. Questions come from the room's mistakes, so it's those who slipped who have the answer, and Winning answers can overstate who has understood. A hand-made retry request also judges any heaps, for anyone with an ended match that has the same rule and number of heaps.
- **Should someone who isn't playing be able to solve a live board?** While Cal and Dee played, the same request told Ann which move wins for Cal. A leader gets that from "Show who wins".
- **Should an offline screen keep its analysis?** Ann left a review of Pebbles open on an offline screen, and played Pebbles on another. Forty seconds in, the first still showed a winning move for her board, and the second took her move.
- **Should disabling a player end their match?** After Cal was disabled, Dee's board just said "cal to move", and she couldn't challenge anyone. Unless a leader calls it off, her only way out is to resign, which counts as a loss.
- **Should a leader be able to call off their own match?** One did so from a lost position, and the student who held the win was left with "Called off".

## 2027-01-08, a second review, of commit 4b6f016

I found no new bug. The code hasn't changed since the review above, so its two bugs are still open. I looked where it didn't.

### What I tried

It was on the built server, with the page in Chromium, apart from a challenge's lapse, which was in a scene.

- **What the page draws.** For 40 random matches (176 moves), the timeline, verdicts, nim-sums, values, first alternatives and players' summaries agreed with a separate search. I played 12 retries to the end, and tried move numbers in the address that are out of range.
- **Accounts.** A leader re-invited and withdrew an invited admin, two admins removed each other at once, and withdrawn and disabled invitees used their links. Forty people joined and signed in at once from one address. Two students shared a browser, two shared a name, and one's session ended mid-match.
- **Screens that are behind.** A picked move and an open "Resign" dialog met a new match. Matches ended under a question on a slow network, Back returned to a review during a match, a leader was demoted with Progress behind them, and a challenge lapsed on both screens. I also tried double clicks and taps, odd heap sizes, two edits that together leave no first move, and sorting, searching and paging the tables.
- **The first screen's HTML.** It had no analysis for a visitor or a player, and nobody else's for a student. Markup in a name stayed text.
- **Running it.** I upgraded from the release before rounds (576e706) in mid-match, and that release then refused the newer data. I tried a linked data folder, a missing one with DATA_THERE, a new ADMIN_EMAIL, and a mail relay that was down across a restart. A move that couldn't be written was refused, and not shown. "Ask the room" and "Start" each acted once when the reply was lost and the server was killed.
- **Pairing and size.** Groups of 3 to 20 sat out in turn, and their pairs first repeated late. With 120 students and 130 rounds, pairs, Progress and a list of 3,078 positions each took the server under 0.1 s. A question reached 30 phone-sized tabs within a second.

**Not tried:** `stet deploy docker` and out/backup, which README.md relies on, and the verifying part of `stet release --verify`. This copy of Stet lacks the tools for them.

### For the owner to decide

No rule forbids these, but each could hurt someone.

- **Should a leader be warned before answers are dropped?** Three students had answered (2, 3). The leader pressed "Back to the round", and then "Ask the room" on that same position, and had 0 answers. Starting a round dropped three answers too. NOTES.md allows both, and the question's own screen mentions it, but neither button warns or asks. Those answers never reach Progress.
- **Should disabling an admin end the invitations that they sent?** Lee invited a second address as an admin, and was then disabled. The link still worked, and that account signed in as an admin. So whoever removes an admin also has to withdraw their invitations under People, which README.md doesn't say.
- **Should "Who is here?" last through a reload?** The leader took Eve out, and reloaded "Start a round". She was back, and paired with Dee. If nobody notices, Dee is left in a match with someone who has gone home.
