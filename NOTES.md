# Notes

## Open questions

- **May a player open an old review during a new match?** The brief only hides a match's own analysis. But an old review of the same game gives the new one away, so we hide all analysis from anyone who is playing. A screen that's offline when the match starts can't know, and keeps the review that it was showing.
- **May a leader see the analysis of a match that's still on?** We say no, since a leader's screen is often on a projector. But a leader who isn't playing can still type its heaps into a new game and ask who wins, and anyone who isn't playing can try them in a retry of an old match with the same rule.
- **May a leader call off their own match?** They can, from the Room, and so can avoid a loss. The alternative is to leave that to another leader, which a circle may not have.
- **Should disabling a player end their match?** It doesn't, since they may be enabled again. Their opponent is still playing, and so sees no reviews, until they resign or a leader calls it off.
- **May students play a game that has been removed?** A rematch uses the old match's heaps and rule, even if a leader has since changed or removed that game. The alternative is to refuse it.
- **Who may join?** Students are often children, so anyone who signs up waits until a leader lets them in. One server is one circle.

## Rules that always hold

Who may do what:

- Someone who is waiting to be let in sees nothing of the circle, and can't play.
- A student sees the games, the names of the circle's members and which of them are playing, and their own challenges, matches and reviews. They never see anyone else's.
- A leader can also define games, pair people off, watch any match, call one off, read any review, and let people in. A leader may play too.
- An admin is a leader who can also give out roles.

Playing:

- Only a leader can add, change or remove a game.
- A match is between two different people, and nobody is in two at once.
- A match starts only when a leader pairs its players, or when one accepts the other's challenge.
- Nobody can send a challenge in someone else's name.
- A match keeps the heaps and the rule that it began with, whatever happens to its game.
- Players take turns. A move takes an allowed number of counters from one heap that has that many.
- A move that's sent from an outdated board is refused.
- Whoever can't move loses. Nobody loses in any other way, unless they resign.
- No move is ever taken back, and a match that has ended never changes.

Analysis:

- A move is marked as a mistake if, and only if, it turned a winning position into a losing one. A move from a position that was already lost is never a mistake.
- Each mistake is shown beside a legal move that would have won.
- Nobody sees the analysis of a match before it ends.
- Nobody is sent any analysis while they're playing: no review, no count of mistakes and no game's values. Their page also hides what it was sent earlier.

## Other rules

- A game has 1 to 5 heaps of 1 to 20 counters each, and has to allow a first move.
- Someone who is playing can't send or be sent a challenge. One that they already had waits until they're free.
- Each person has at most one challenge out. A new one replaces it, and it's withdrawn when they start a match.
- Disabling someone withdraws the challenges from them and to them, and leaves them out of a round.
- A challenge lapses after an hour. Until then it's for the game as it was when it was sent.
- A match that's called off has no winner. Its moves can still be reviewed, and count toward progress.
- A retry against the computer isn't saved, and doesn't count toward progress.
- "Kept the win" is the share of someone's moves from winning positions that weren't mistakes, rounded down.
- A round's suggested pairs try to avoid earlier opponents, and to even out who moves first. They may repeat a pair even when some other arrangement wouldn't. If the number is odd, whoever has played most in the last 12 hours sits out.
- If any match of a round can't start, none does.
- If two leaders decide on the same newcomer, the first decision stands. Someone who was turned away can be enabled under People, and is then waiting again.
- Students can't change their names. A leader can rename themselves or a student, and an admin anyone.
