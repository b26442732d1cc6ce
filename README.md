# Where the Win Slipped

Take-away games for a math circle. A leader defines a game by its heaps and by how many counters a move may take. Students challenge each other, or the leader pairs off the whole room, and whoever can't move loses. Afterward both step through the match. They see who held the win after each move, each mistake beside a winning move, and the Sprague-Grundy values that explain it. They can then retry a slip against the computer. A leader can also follow every board, and see how often each student keeps a winning position.

Each round is kept under Room. Once its matches have ended, its page lists the positions where the room slipped. A leader can put any of them to every student as a question, and then reveal what the room chose. From then on the answers count, in Progress and on each student's Matches page: how many they've given, and how many of those win.

    ADMIN_EMAIL=you@example.com ADMIN_PASSWORD=a-long-password stet run

Open http://127.0.0.1:8080, sign in with those, and press "Add the classics". Students sign up with a mailed code, which `stet run` prints instead, and you let them in under People. Admins give roles there, and can demote or disable each other. The server also starts with no settings, but then has no leader. The tests need Node 22.15 or later and Chromium, and one script needs Python 3.

Disabling someone, or giving them a lower role, withdraws every unused invitation that they sent. That has two limits, so look through People when you remove an admin:

- **An account whose invitation has been used stays,** with its role. Disable it yourself if it shouldn't.
- **An invitation from before senders were recorded stays,** since the server doesn't know whose it is. Withdraw it yourself, or send it again to make it yours.

NOTES.md has the rules. To read the code, start with share/position.stet and src/referee.stet for play, src/grundy.stet and src/analysis.stet for the mathematics, src/slips.stet and src/questions.stet for talking a round over, and src/state.stet and src/access.stet for who may do and see what. The page is in site/src.

## What's proved

`stet prove` shows these for every input. A position is *winning* if the player to move can force a win, and a move *wins* if it leaves the other player a position that isn't. Someone is *playing* while they're in a match that hasn't ended. A *member* is someone who has been let in, and isn't disabled.

Analysis:

- **The nim-sum is right.** It's 0 exactly when the position isn't winning. That's the Sprague-Grundy theorem for these games (src/proofs/grundy.stet). The Grundy values that people are sent are the textbook's.
- **A review is exact,** and is of the match that was asked for. A move is a mistake exactly when it turned a winning position into a losing one. Any other move kept the win, or was already losing. Each board comes with all its winning moves and no others, so a mistake always has one beside it.
- **"Who held the win" is right.** It changes at the mistakes, and nowhere else.
- **"Show who wins" is right,** and has all the winning first moves.
- **A retry is judged as a review is.** The computer makes a legal move if it has one, and a winning move if it has one.
- **A round's list is exact.** It has each position where the round's reviews mark a mistake, once and in order. Each has the right count of mistakes and of moves made from there, and its winning moves under the round's rule. Sorting a board's heaps and dropping the empty ones doesn't change who wins.
- **The results of the question that's up are exact.** They have each move that was chosen or that wins, once and in order, with how many chose it. A move, or a student's own answer, is called winning exactly when it wins.

Totals:

- **Matches add up.** A person's Matches page has each of their ended matches once, with the right result, and with the winning positions and mistakes that its review has. The totals are their sums, and "Kept the win" is rounded down. No answer changes them.
- **Answers add up.** Answers is the number of revealed questions that the person answered. Winning answers is how many of those answers win, each under its own question's rule.
- **Progress has those same totals** for everyone who has finished a match or answered a revealed question, and for nobody else.

Who is sent what:

- **A match's board** goes to leaders, and to its players if they're members. It has the saved moves, and the heaps that they leave.
- **Its review** goes to the same people, exactly when the match has ended and they aren't playing. So does the verdict on a legal move in a retry.
- **Any other student gets the same refusal** for its board, review or retry, whatever is in the match, and whether or not it exists (src/proofs/privacy.stet).
- **A student's current match, past matches, totals and challenges are their own.**
- **A round's list** goes to a leader exactly when all its matches have ended and that leader isn't playing. It has no names.
- **The question that's up** goes to exactly the members who aren't playing, and has no names. Until Reveal, a student gets only its position, its rule and their own answer. A leader gets its position, its rule, its round and the number of answers.
- **Someone who is playing is sent no analysis:** no review, retry, count of mistakes or of answers, game's values, round's list or question. The compiler also checks that no route can use the solver without asking whether its caller is playing, though it wouldn't notice a second solver.

Playing:

- **A move is accepted exactly when** it's legal, it's from the member whose turn it is, the match is on, and it was sent from the current board. That move is saved, and no other match changes. The compiler checks that a match can only change by a move, by resigning or by being called off, and the last two add no move.
- **A challenge can be accepted exactly when** it's for the caller, hasn't been declined, is under an hour old, and both people are members who aren't playing.
- **No saved change breaks the rules of play.** Players take turns at legal moves, and take none back. Whoever can't move loses, and nobody else does unless they resign. A match keeps its game and its players, and never changes once it has ended. Nobody is in two at once.
- **Only a leader changes a game, renames someone or calls a match off.** A match is started by a leader or by accepting an open challenge, and nobody sends a challenge in another's name. Someone who is waiting to be let in changes no match or challenge.

Rounds and questions:

- **Only a leader adds a round,** and it never changes. It starts with no question up.
- **A leader can ask a position exactly when** it's on a finished round's list and they aren't playing. It goes up under that round's rule, with no answers.
- **An answer is accepted exactly when** its question is up and hasn't been revealed, it's a legal move, and it's from a student who isn't playing and hasn't yet answered. That move is saved as theirs, and never changes. A refused answer changes nothing.
- **Only a leader asks, reveals or takes down a question.** Reveal and taking down are accepted exactly when that question is up, and otherwise change nothing. A revealed question never changes, and any other is dropped when it comes down.

Where the proofs stop:

- **The page.** The proofs cover what the server returns, and the function behind "Who held the win". What the page draws is only tested. So is that it tells the server which board, question or game it showed, and that it hides earlier analysis from someone who is playing.
- **Starting a round.** That a round is saved with the chosen game, and with just the matches that it started in that game, is only tested. Its list and its questions rely on that.
- **Accounts.** Who may let someone in, give them a role or disable them is only tested, and so is whom a leader may rename. So is that nobody can start a match with someone who is waiting or disabled.
- **Invitations.** It's proved that none is recorded in someone else's name, and the compiler checks that a route can only disable someone or change their role through two functions. That those two withdraw the right invitations is only tested, against a model of drawn histories.
- **Looking an answer up.** Someone who isn't playing can still use a review or a retry to find the winning move in an open question, or in someone else's match.
- **Panics and old data.** That no request panics is only tested. The rules about saved changes say nothing of data that another release saved.
- **The libraries.** The proofs trust the store, and the server library's word for who is calling and what their role is.

## What's checked as it runs

The rules about saved changes are checked again on each change, and one that breaks a rule saves nothing. A game's limits, and that a match's two players differ, are checked whenever one is made or read.

## What's only tested

`stet test --scripts` covers the rest:

- All that the page shows, including the nim-sums that it writes out, and its sentences and count of mistakes for each player. So are the names in a reply.
- That no other route shows a student someone else's match or totals, or a newcomer anything of the circle. Scenes are played twice with different secrets, and what's sent to a free student, a playing one, a newcomer and a visitor has to be the same. Timing isn't compared.
- That every screen which a link leads to tells a member of their match, a challenge or a question.
- That a challenge is for the game that its sender saw, and is shown, replaced and withdrawn when it should be.
- That a leader is stopped once if their round's game has changed, whatever has happened to the pairs, and that a double click, tap or key counts as one press. A double-click that's slower than half a second was only tried by hand.
- That a leader is warned before asking or starting a round drops answers. The compiler checks that only those and "Take it down" use the function that takes a question down.
- That only leaders get a round's page. So are the Room's boards and its list of rounds, and the results that a round's page keeps, with who chose what.
- That people keep their totals when they're renamed, disabled or given another role.
- That no other route tells anyone what was answered before Reveal, or a student who gave an answer.
- How long "Who is here?" lasts, whose it is, and that "Every student" clears it.
- Pairing, signing in, and the computer's choice of move when it can't win.
- Lost replies, crashes and restarts.
- Races between moves, endings and reviews, between challenges and rounds, between an admin's removal and their invitations, and between answers, Reveal, take-downs and Progress. `--thorough` tries about 200 orders of each, but only about 25 of the invitations'.

Nothing stops a student from working the values out, or from remembering or copying them. That's the point of the circle.

## Stet's parts

The page uses the look, data_table, dialog, combobox, menus, toasts, tooltips, shortcuts, relative_time, avatar and icons. It leaves four that might fit. The review's timeline isn't tabs, since it's one drawing with up to 100 stops. The strip of Grundy values isn't a data_table, since it's a single run of buttons that wraps. A round's pairs aren't sortable, since the server suggests them and their order means nothing. A round's positions, results and matches aren't data_tables, since they're boards and sentences in a fixed order, with no columns to sort.

## Putting it online
Stet's pages are experimental, and `stet doc KNOWN.pages` lists their known bugs.

For a hosting service, run `stet release --verify --target x86_64-linux-gnu` and then `stet deploy docker`, which adds a Dockerfile and out/backup. Ship everything in out/, and give it these settings. `stet doc DEPLOY BACKUPS` has the rest.
- HOST=0.0.0.0 serves other machines, and PORT is 8080 by default. HOSTS lists the names that people call it by, separated by commas, such as notes.example.com or a router's nas.lan or nas.fritz.box. The server refuses any other, apart from an address or a local name such as localhost.
- STET_BEHIND_PROXY=https says that a proxy in front of it handles TLS. With no proxy, as on a local network, set it to `none`. Passwords and cookies then travel unencrypted.
- DATA is the folder that it saves in, which has to be on a disk that lasts. After the first start, set DATA_THERE=1, so that it won't start empty if that disk is missing. Back it up with `out/backup --from FOLDER --to NEW_FOLDER`, and never with cp. Do that before you upgrade from a release that didn't record who sent an invitation, since that one refuses the newer data.
- ADMIN_EMAIL and ADMIN_PASSWORD add an admin. Use an address that's yours, since its mail can reset the password. If no admin can sign in, a new address adds another.
- SMTP is the mail relay's HOST:PORT, and SMTP_LOGIN is user:password@HOST if it needs a login. MAIL_FROM is the sender's address, and SITE_URL is where a mail's links lead.
