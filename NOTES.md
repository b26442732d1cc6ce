# Notes

## Rules that always hold

Who may do and see what:

- One server is one circle. Anyone who signs up sees nothing of it, and can't play or answer, until a leader lets them in.
- A student sees the games, the members' names and which of them are playing, and their own challenges, matches, reviews and totals. They never see anyone else's, though a question shows them a position from a match, with no names.
- Only a leader changes a game, starts a round or sees its page, watches or reviews other people's matches, calls a match off, lets people in, or asks, reveals or takes down a question. A leader may play, but only a student answers. Only an admin gives out roles.
- Once someone is disabled or given a lower role, no unused invitation that they sent last lets anyone in, whatever then happens to their account or the invited one. README.md gives the two limits.

Playing:

- A match starts only when a leader pairs two different people, or when one accepts a challenge that the other sent. Nobody is in two at once.
- A member whose match starts is told so, on whichever of the circle's screens they have open, including "Your account".
- Players take turns at legal moves, and none is taken back or made from an outdated board. Whoever can't move loses, and nobody else does unless they resign.
- A match keeps the game that it began with, and never changes once it has ended.

Analysis:

- A move is marked as a mistake exactly when it turned a winning position into a losing one, and is then shown beside a move that would have won.
- Nobody sees a match's analysis before it ends, not even a leader. Someone who is playing is sent no analysis at all, not even an old review, a count of mistakes or answers, or a question, and their page hides what it was sent earlier. They can't ask or answer a question.

Rounds and questions:

- A round starts only in the game that its leader chose, or one that they've been told has changed. If anyone has edited or removed it, the next press of Start only says so, even after a reload or Back in that tab, and the one after starts the game that's shown. The rest of a stopped or refused double-click only leaves its message up, and so does any press within half a second of that message. With no game chosen, the screen goes by the first game as it was when the screen opened.
- "Who is here?" has every student until its leader changes it, and only they, or 12 hours since their last change, undo their choice. It's theirs alone, in all of that browser's tabs, through a reload, closing or a sign-out, and goes by that device's clock. Someone who is let in meanwhile has to be added. "Every student" is shown just while there's a choice, even an empty or a full one, and forgets it.
- A round keeps the game and the matches that it began with. Challenges and rematches belong to no round.
- A round has no list until all of its matches have ended. The list then counts exactly the mistakes that their reviews mark, and names nobody. Only a listed position can be asked, under its round's rule.
- At most one question is up. It comes down when a leader takes it down, asks another or starts a round, and its answers are then dropped unless it was revealed. An answer, a Reveal or a take-down that arrives after that is refused.
- Each student gives at most one answer to a question, before Reveal. It's a legal move that never changes, and is called winning exactly when it leaves a losing position.
- Until Reveal, nothing tells anyone whether an answer wins, or what anyone else answered. No student is ever sent who gave another answer.
- An answer counts once, for the person who gave it, and only when its question is revealed. It changes no number that comes from matches.

## Other rules

Accounts:

- If two leaders decide on the same newcomer, the first decision stands. Someone who was turned away can be enabled under People, and is then waiting again.
- Students can't change their names. A leader can rename themselves or a student, and an admin anyone.
- A withdrawn invitation's row goes from People, and its address can be invited afresh.
- Someone who is disabled or set back to waiting loses the challenges from them and to them, and is left out of rounds. A match that they're in goes on, and their opponent can resign or have a leader call it off.

Games and matches:

- A game has 1 to 5 heaps of 1 to 20 counters each, and has to allow a first move.
- Each person has at most one challenge out, which is for the game as it was when it was sent. It lapses after an hour, or when they send another or start a match.
- Someone who is playing can't send or be sent a challenge. One that they already had waits until they're free.
- A rematch swaps the seats, and uses the old match's game even if that has since been changed or removed.
- A match that's called off, which may be the leader's own, has no winner. Its moves can still be reviewed, and count toward progress and its round's list.
- A screen that's offline when a match starts keeps the analysis that it was showing.

Rounds:

- The suggested pairs try to avoid earlier opponents, and to even out who moves first, but may repeat a pair when they needn't. If the number is odd, whoever has played most in the last 12 hours sits out.
- If any match of a round can't start, none does. That, or a round with no pairs, isn't kept and leaves the question up.
- Boards with the same heaps in any order, ignoring empty heaps, are one position. Taking the same number from equal heaps is one move.
- A round's list has the most mistakes first, then the fewest counters, then the smaller heap at the first place where two positions differ. It shows ten, and the rest on request. Winning moves stay folded until a leader opens them.
- A leader who is playing still sees a round's matches. The server also accepts their Reveal or take-down, which tells them nothing, though their screen offers neither.

Questions:

- Asking or revealing a question takes each student who isn't playing to it. They can leave, and a notice leads back. A leader, or someone whose match has just ended, only gets the notice.
- If the open question has answers, "Ask the room" and Start first say how many would be dropped, and the leader can go on or cancel. That goes by what their screen had been told, so a leader who is playing isn't asked. If "Who is here?" changes behind that warning, it closes and nothing starts.
- Reveal shows each move that was chosen or that wins. Winning moves come first, then the most chosen, then the smaller heap, then the smaller take. A second Reveal changes nothing.
- Revealed results stay on the round's page, newest first, with who chose what folded away. Asking a position again is a new question.

Progress:

- "Kept the win" is the share of someone's moves from winning positions that weren't mistakes, rounded down. A retry isn't saved, and doesn't count.
- "Answers" and "Winning answers" are over all rounds, each under its own round's rule.
- People keep their answers and their totals whatever then happens to their account or to the game, and even if they start a match before Reveal.
- Only someone with a finished match or an answer that counts has a row in Progress, or totals on their Matches page.
