# Notes

## Rules that always hold

Who may do what:

- One server is one circle. Anyone who signs up waits until a leader lets them in.
- Someone who is waiting to be let in sees nothing of the circle, and can't play or answer.
- A student sees the games, the names of the circle's members and which of them are playing, and their own challenges, matches and reviews. They never see anyone else's, though a question shows them a position from one, with no names.
- A leader can also define games, pair people off, watch any match, call one off, read any review, and let people in. A leader may play too.
- Only a leader can see a round's page, or ask, reveal or take down a question. Only a student can answer one.
- An admin is a leader who can also give out roles.
- Once someone is disabled or given a lower role, no unused invitation of theirs lets anyone in. Each is withdrawn in the same step, and enabling or promoting them doesn't bring it back. An invitation belongs to whoever sent it last. README.md gives the two limits.

Playing:

- Only a leader can add, change or remove a game.
- A match is between two different people, and nobody is in two at once.
- A match starts only when a leader pairs its players, or when one accepts the other's challenge.
- A member whose match starts is told so, on whichever of the circle's screens they have open. That includes "Your account", which tells them of challenges and questions as the others do.
- Nobody can send a challenge in someone else's name.
- A match keeps the heaps and the rule that it began with, whatever happens to its game.
- Players take turns. A move takes an allowed number of counters from one heap that has that many.
- A move that's sent from an outdated board is refused.
- Whoever can't move loses. Nobody loses in any other way, unless they resign.
- No move is ever taken back, and a match that has ended never changes.

Analysis:

- A move is marked as a mistake if, and only if, it turned a winning position into a losing one. A move from a position that was already lost is never a mistake.
- Each mistake is shown beside a legal move that would have won.
- Nobody sees the analysis of a match before it ends, not even a leader.
- Nobody is sent any analysis while they're playing: no review, even of an old match, no count of mistakes or of answers, no game's values, no round's list and no question. Their page also hides what it was sent earlier. They can't ask or answer a question.

Rounds and questions:

- A round starts only in the game that its leader chose, or one that they've been told has changed. One press, even a double-click, never both tells them and starts it.
- Only a leader's own change, or the end of its 12 hours, undoes their choice in "Who is here?".
- A round keeps the game and the matches that it began with. Challenges and rematches belong to no round.
- A round has no list until all of its matches have ended. The list then counts exactly the mistakes that their reviews mark, and names nobody.
- Boards with the same heaps in any order, ignoring empty heaps, are one position. Taking the same number from equal heaps is one move.
- Only a listed position can be asked, and it's asked under its round's rule.
- At most one question is up. It comes down when a leader takes it down, asks another or starts a round. Its answers are then dropped, unless it was revealed.
- An answer, a Reveal or a take-down for a question that's no longer up is refused, and changes nothing.
- An answer is one legal move. Each student has at most one to a question. It never changes, and none is added after Reveal.
- Until a question is revealed, it tells nobody whether an answer wins, or what anyone else answered. No student is ever sent who gave another answer.
- An answer is called winning exactly when it leaves a losing position.

Progress:

- An answer counts once at most, for the person who gave it, and as winning only if it leaves a losing position.
- Neither Answers nor Winning answers counts an answer until its question is revealed.
- A student is sent nobody's numbers but their own.
- No answer changes a number that comes from matches. Those are matches, wins, winning positions, mistakes and "Kept the win".

## Other rules

- A game has 1 to 5 heaps of 1 to 20 counters each, and has to allow a first move.
- Someone who is playing can't send or be sent a challenge. One that they already had waits until they're free.
- Each person has at most one challenge out. A new one replaces it, and it's withdrawn when they start a match.
- Disabling someone withdraws the challenges from them and to them, and leaves them out of a round.
- The screens that a visitor can reach have no notices. Those are the two for choosing a password, and the one for an address that doesn't exist.
- A challenge lapses after an hour. Until then it's for the game as it was when it was sent.
- A rematch uses the old match's heaps and rule, even if that game has since been changed or removed.
- Disabling a player doesn't end their match. Their opponent is still playing until they resign or a leader calls it off.
- A leader can call off any match, even their own.
- A match that's called off has no winner. Its moves can still be reviewed, and count toward progress and its round's list.
- A screen that's offline when a match starts keeps the analysis that it was showing.
- Someone who isn't playing can try a live match's heaps in a retry of an old match with the same rule, and a leader can ask who wins a new game that has them.
- A retry against the computer isn't saved, and doesn't count toward progress.
- "Kept the win" is the share of someone's moves from winning positions that weren't mistakes, rounded down.
- "Who is here?" has every student until its leader changes it. Their choice then lasts for 12 hours from their last change, by that device's clock, in all of that browser's tabs and through a reload, closing or a sign-out. It's theirs alone, even on a shared browser. Someone who is let in meanwhile has to be added.
- "Every student" is shown just while that leader has a choice in force, even one that's empty or has everyone. It forgets the choice in all of that browser's tabs, as if they had never made it. It doesn't touch their game, or a warning that's due about it.
- A round's suggested pairs try to avoid earlier opponents, and to even out who moves first. They may repeat a pair even when some other arrangement wouldn't. If the number is odd, whoever has played most in the last 12 hours sits out.
- If the chosen game has been edited or removed, the next press of Start only says so, and the one after starts the game that's shown. That holds through a reload or Back in that tab, whoever made the edit. A screen that's opened with no game chosen goes by the first game, as it is then.
- If a press of Start is stopped or refused, the rest of its double-click only leaves the message up, however slow it is. So does another click, tap or key within half a second of the message.
- If any match of a round can't start, none does. That, or a round with no pairs, isn't kept and leaves the question up.
- Rounds from before they were kept have no page.
- A round's list has the most mistakes first, then the fewest counters, then the smaller heap at the first place where two positions differ. It shows ten, and the rest on request. Winning moves stay folded until a leader opens them.
- A leader who is playing still sees a round's matches, but not its list or its results.
- Asking or revealing a question takes each student who isn't playing to it. They can leave, and a notice leads back. A leader, or someone whose match has just ended, only gets the notice.
- If the question that's up has answers and hasn't been revealed, "Ask the room" and Start first say how many would be dropped, and the leader can go on or cancel. That goes by what their screen had been told at the press, so a leader who is playing isn't asked. If "Who is here?" changes behind that warning, it closes and nothing starts.
- While a question is open, a student sees their own answer, and a leader how many there are.
- Reveal shows each move that was chosen or that wins. Winning moves come first, then the most chosen, then the smaller heap, then the smaller take. A second Reveal changes nothing.
- Revealed results stay on the round's page, newest first, with who chose what folded away. Asking a position again is a new question.
- An answer stands if its student then starts a match, is disabled or gets another role.
- A leader who is playing may press Reveal, or take a question down. It tells them nothing, and their own screen doesn't offer it.
- A question doesn't lock anyone's reviews.
- "Answers" is the number of revealed questions that someone answered, over all rounds. "Winning answers" is how many of those answers win, each under its own round's rule. Dropped answers count for nothing.
- People keep their numbers when they're renamed, disabled or given another role, and when a game is changed or removed.
- Progress has a row for everyone with a finished match or an answer that counts. Someone with neither has no row, and no totals on their Matches page.
- If two leaders decide on the same newcomer, the first decision stands. Someone who was turned away can be enabled under People, and is then waiting again.
- An unused invitation is withdrawn with its sender's access even if another admin has since given its account a different role. Its row goes from People, and its address can be invited afresh.
- Students can't change their names. A leader can rename themselves or a student, and an admin anyone.
