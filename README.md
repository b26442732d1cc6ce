# Where the Win Slipped

Take-away games for a math circle. A leader defines a game by its heaps and by how many counters a move may take. Students challenge each other, or the leader pairs off the whole room, and whoever can't move loses. Afterward both step through the match. They see who held the win after each move, each mistake beside a winning move, and the Sprague-Grundy values that explain it. They can then retry a slip against the computer. A leader can also follow every board, and see how often each student keeps a winning position.

Each round is kept under Room. Once its matches have ended, its page lists the positions where the room slipped. A leader can put any of them to every student as a question, and then reveal what the room chose. From then on the answers count, in Progress and on each student's Matches page: how many they've given, and how many of those win.

    ADMIN_EMAIL=you@example.com ADMIN_PASSWORD=a-long-password stet run

Open http://127.0.0.1:8080, sign in with those, and press "Add the classics". Students sign up with a mailed code, which `stet run` prints instead, and you let them in under People. Admins give roles there, and can demote or disable each other. The server also starts with no settings, but then has no leader. The tests need Node 22.15 or later, and one script needs Python 3.

NOTES.md has the rules. To read the code, start with share/position.stet and src/referee.stet for play, src/grundy.stet and src/analysis.stet for the mathematics, src/slips.stet and src/questions.stet for talking a round over, and src/state.stet and src/access.stet for who may do and see what. The page is in site/src.

## What's proved

`stet prove` shows these for every input. Winning is defined by the game tree alone.

Analysis:

- **The nim-sum is right.** It's 0 exactly when the player to move can't force a win. That's the Sprague-Grundy theorem for these games (src/proofs/grundy.stet).
- **A review is of the match that was asked for, and is exact.** A move is a mistake if it turned a winning position into a losing one, already losing if there was no win to keep, and otherwise kept the win. Each step, and the last board, lists all the winning moves and no others, so a mistake always has one beside it. The Grundy values are the textbook's, and a leader's "who wins" is as exact.
- **Who held the win is right,** and changes at the mistakes and nowhere else. That's proved of the function that the page draws it from.
- **A retry is judged as a review is.** The computer answers with a legal move if it has one, and with a winning move if it has one.
- **Matches and Progress add up.** A history lists each of that person's ended matches once, with the right result, and with the chances and mistakes that its review has. The totals are their sums, and the share kept is rounded down. Progress has those totals for everyone with a name who has finished a match or answered a revealed question, and for nobody else.
- **Answers add up.** A person's Answers is the number of revealed questions that have an answer of theirs. Winning answers is how many of those leave a losing position, under that question's rule. An open question counts for nothing, and the other totals depend on matches alone.
- **A round's list is exact.** It has each position in which the reviews of the round's matches mark a mistake, once and in order, with the number of those mistakes, the number of moves made from there, and its winning moves. Sorting a board's heaps and dropping the empty ones doesn't change who wins, so there's always a win to find (src/proofs/slips.stet).
- **A revealed question's results are exact.** They have each move that was chosen or that wins, once and in order, with how many chose it. A move, or a student's own answer, is called winning exactly when it leaves a losing position, whichever of some equal heaps it's made in. That's proved of the question that's up, and of the function that a round's page gets earlier results from.

Who is sent what:

- **A review is sent exactly when** its match has ended, and the caller is one of its players or a leader, has been let in, and isn't playing. A retry also needs a legal move, on as many heaps as the match had.
- **Someone who is playing is sent no review, retry, count of mistakes or of answers, game's values, round's list or question.** Playing means being in any saved match that hasn't ended. The compiler checks that no route can get Grundy values without that test, though it wouldn't notice a second solver.
- **A board is sent exactly to** leaders, and to its players if they've been let in. It has the saved moves, and the heaps that they leave. A student who asks for the board, the review or a retry of someone else's match gets the same refusal whatever is in it, and whether or not it exists (src/proofs/privacy.stet).
- **A student's current match, history, totals and challenges are their own.**
- **A leader is sent a round's list exactly when** all its matches have ended and they aren't playing. The list has no names in it.
- **The question that's up is sent exactly to** those who have been let in and aren't playing. Until Reveal it has only the position and the rule, with a student's own answer, or for a leader its round and the number of answers. It never has a name.

Playing:

- **The move route accepts a move exactly when** the match is on, the move was sent from the current board, it's the caller's turn, they've been let in, and the game allows it. It saves that move, and changes no other match. Resigning and calling off add no move. The compiler checks that only these three routes call the function that changes a match, and that no code on the server calls the move route itself.
- **A challenge can be accepted exactly when** it's for the caller, hasn't been declined, is under an hour old, and both people are in the circle and free.
- **No saved change breaks the rules of play.** Players take turns at legal moves, and take none back. Whoever can't move loses, and nobody else does unless they resign. A match keeps its game and its players, and never changes once it has ended. Nobody is in two at once.
- **Only a leader changes a game or a name, or calls a match off.** A match is started by a leader or by accepting an open challenge, and nobody sends one in another's name. Someone who is waiting changes no match or challenge.

Questions:

- **A leader can ask a position exactly when** it's on a finished round's list and they aren't playing. It goes up under that round's rule, with no answers.
- **An answer is accepted exactly when** it's a legal move, and the first from a student who isn't playing, and its question is up and hasn't been revealed. That move is what's saved. A leader's Reveal or take-down is accepted exactly when its question is up. If any of the three is refused, nothing changes.
- **No saved change breaks the rules of a round or a question.** Only a leader adds a round, and it never changes. Only a leader asks, reveals or takes down a question. An answer is added only by its own student, and never changes. A revealed question never changes, and any other is dropped when it comes down. A round starts with no question up.

Where the proofs stop:

- They take on trust the store's own workings, and the server library's word for who is calling and whether they're a leader.
- They're about calls that return. That no request panics is only tested.
- They're about the values that a route returns, and not how those are sent or drawn. That the page tells the server which board or question it showed is only tested, and so is that it hides an earlier review, list or question from someone who is playing.
- They don't cover accounts. Who may let someone in, give them a role or disable them is only tested, and so is that nobody can start a match with someone who is waiting or disabled.
- The rules about saved changes say nothing of rows that another release saved.

## What's checked as it runs

The rules about saved changes are checked again on each change, and one that breaks a rule saves nothing. A game's limits, and that a match's two players differ, are checked whenever one is made or read.

## What's only tested

`stet test --scripts` covers the rest:

- All that the page shows, including the nim-sums that it writes out, and its sentences and count of mistakes for each player. So are the names in a reply.
- That no other route shows a student someone else's match or totals, or a newcomer anything of the circle. Scenes are played twice with different secrets, and what's sent to a free student, a playing one, a newcomer and a visitor has to be the same. Timing isn't compared.
- That a challenge is for the game that its sender saw, and is shown, replaced and withdrawn when it should be.
- That a round is saved with just the matches that it started, and that only leaders get its page. So are the Room's list of rounds, and a round's earlier results with who chose what.
- That people keep their totals when they're renamed, disabled or given another role.
- That no other route tells anyone what was answered before Reveal, or a student who gave an answer.
- Pairing, signing in, and the computer's choice of move when it can't win.
- Lost replies, crashes and restarts.
- Races between moves, endings and reviews, between challenges and rounds, and between answers, Reveal, take-downs and Progress. `--thorough` tries about 200 orders of each.

Nothing stops a student from working the values out, or from remembering or copying them. That's the point of the circle.

## Stet's parts

The page uses the look, data_table, dialog, combobox, menus, toasts, tooltips, shortcuts, relative_time, avatar and icons. It leaves four that might fit. The review's timeline isn't tabs, since it's one drawing with up to 100 stops. The strip of Grundy values isn't a data_table, since it's a single run of buttons that wraps. A round's pairs aren't sortable, since the server suggests them and their order means nothing. A round's positions, results and matches aren't data_tables, since they're boards and sentences in a fixed order, with no columns to sort.

## Putting it online
Stet's pages are experimental, and `stet doc KNOWN.pages` lists their known bugs.

For a hosting service, run `stet release --verify --target x86_64-linux-gnu` and then `stet deploy docker`, which adds a Dockerfile and out/backup. Ship everything in out/, and give it these settings. `stet doc DEPLOY BACKUPS` has the rest.
- HOST=0.0.0.0 serves other machines, and PORT is 8080 by default. HOSTS lists the names that people call it by, separated by commas, such as notes.example.com or a router's nas.lan or nas.fritz.box. The server refuses any other, apart from an address or a local name such as localhost.
- STET_BEHIND_PROXY=https says that a proxy in front of it handles TLS. With no proxy, as on a local network, set it to `none`. Passwords and cookies then travel unencrypted.
- DATA is the folder that it saves in, which has to be on a disk that lasts. After the first start, set DATA_THERE=1, so that it won't start empty if that disk is missing. Back it up with `out/backup --from FOLDER --to NEW_FOLDER`, and never with cp. Do that before you upgrade from a release that didn't keep rounds, since that one refuses the newer data.
- ADMIN_EMAIL and ADMIN_PASSWORD add an admin. Use an address that's yours, since its mail can reset the password. If no admin can sign in, a new address adds another.
- SMTP is the mail relay's HOST:PORT, and SMTP_LOGIN is user:password@HOST if it needs a login. MAIL_FROM is the sender's address, and SITE_URL is where a mail's links lead.
