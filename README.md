# Where the Win Slipped

This web app lets a math circle play take-away games, and then shows each student the move where a won position was lost.

A leader defines a game by its heaps of counters, and by how many a move may take. Two students take turns taking from one heap, and whoever can't move loses. Afterward both step through the match, and see each mistake beside a winning move, with the Sprague-Grundy values that explain it.

A leader can also pair off the whole room for a *round*, and follow every board. Once its matches have ended, the round's page lists the positions where the room slipped. The leader can put any of them to the students as a *question*, and then reveal what they chose. Progress adds up everyone's matches and answers.

## Play a first match

Start the server in this folder. It saves its data in data/.

    ADMIN_EMAIL=you@example.com ADMIN_PASSWORD=a-long-password stet run

You'll be three people. A browser keeps one sign-in for each host name, so each person gets a window with an address of their own. These work in Chromium, and three separate browsers at the first address would do too.

1. **Be the leader.** Open http://127.0.0.1:8080, sign in with that email and password, and press "Add the classics".
2. **Sign up as Ann.** Open http://ann.localhost:8080 and press "Create an account". Enter ann@example.com, the name Ann and the password a-long-password, and press Join. The server prints her mail instead of sending it, so find the code under "Your code to join" in your terminal. Enter it, and press Join again.
3. **Sign up as Bo** in the same way, at http://bo.localhost:8080 with bo@example.com.
4. **Let them in.** As the leader, open People, and press "Let in" beside Ann and beside Bo.
5. **Start the match.** Open Room, press "Start a round", and then "Start 1 match". Both students are taken to a game of Last Counter, which has one heap of 13. A move takes 1, 2 or 3, and Ann starts.
6. **Play these moves.** For each, press the counter with that number, and then the button under the board.

   | Move | Player | Takes | Leaves |
   |-|-|-|-|
   | 1 | Ann | 1 | 12 |
   | 2 | Bo | 3 | 9 |
   | 3 | Ann | 2 | 7 |
   | 4 | Bo | 3 | 4 |
   | 5 | Ann | 1 | 3 |
   | 6 | Bo | 3 | 0 |

7. **See where the win slipped.** Ann has no move left, so Bo has won. As Ann, press "Step through the match". The review opens at her mistake, and says:

   > The win slipped for good on move 3.
   >
   > Move 3: You took 2 from heap A
   >
   > Winning instead: take 1 from heap A

In this game you win by leaving a multiple of 4, and Ann could have left 8. "Try it again" lets her play on from there against the computer.

## Removing an admin

Admins give out roles under People, and can demote or disable each other. Disabling someone, or giving them a lower role, withdraws every unused invitation that they sent. That has two limits, so look through People when you remove an admin:

- **An account whose invitation has been used stays,** with its role. Disable it yourself if it shouldn't.
- **An invitation from before senders were recorded stays,** since the server doesn't know whose it is. Withdraw it yourself, or send it again to make it yours.

## What's proved

`stet prove` shows these for every input. A position is *winning* if the player to move can force a win. Someone is *playing* while they're in a match that hasn't ended.

- **A review is exact.** It marks a move as a mistake exactly when that turned a winning position into a losing one. It gives all the winning moves from each board, and no others. Its values are the textbook's, and the Sprague-Grundy theorem itself is proved for these games.
- **The other analysis is exact too.** That covers "Who held the win", "Show who wins", the verdicts in a retry, a round's list and the results of the question that's up. In a retry, the computer makes a winning move if it has one.
- **The totals add up.** A person's Matches page and Progress count each ended match once, as its review has it. They count an answer once its question is revealed, and as winning only if it wins.
- **Nobody gets analysis early.** A review opens only when its match has ended. Someone who is playing is sent no review, retry, count of mistakes or of answers, game's values, round's list or question.
- **A match is private.** Its board and its review go only to its players and to leaders. Any other student gets the same refusal, whether or not it exists. The routes that list past matches, totals and challenges give a student only their own.
- **A question gives nothing away.** It has no names. Until Reveal, a student learns only their own answer from it, and a leader only how many there are.
- **Play is fair.** A move is accepted exactly when it's legal, it's that player's turn, the match is on, and it was sent from the current board. No move is taken back, and an ended match never changes. Whoever can't move loses, and nobody else does unless they resign. Nobody is in two matches at once.
- **Nobody acts for someone else.** A match starts only when a leader starts it or a player accepts an open challenge, and no challenge is sent in another's name. Only a leader changes a game, renames someone, calls a match off, adds a round, or asks, reveals or takes down a question. Someone who is waiting to be let in changes no match or challenge.
- **An answer is final.** It's accepted exactly when it's a student's first, it's a legal move in the open question, and they aren't playing. A revealed question never changes, and any other is dropped when it comes down.

The rules about saved changes are checked again on every change, and one that breaks a rule saves nothing. A game's limits, and that a match's two players differ, are checked whenever one is made or read.

## Where the proofs stop

- **The page is only tested.** The proofs cover what the server returns, and the function behind "Who held the win". They don't cover what the page draws, that it tells the server which board, question or game it showed, or that it hides earlier analysis from someone who is playing.
- **Starting a round is only tested.** Its list and its questions rely on its being saved with the chosen game, and with just the matches that it started.
- **Accounts are only tested.** That includes who may let someone in, give them a role or disable them, and whom a leader may rename. It also includes that nobody can start a match with someone who is waiting or disabled.
- **Withdrawing invitations is only tested,** against a model of drawn histories. It's proved that none is recorded in someone else's name, and the compiler checks that no route goes around the two functions that withdraw them.
- **An answer can be looked up.** Someone who isn't playing can use a review or a retry to find the winning move in an open question, or in someone else's match. The compiler checks that no route uses the solver without asking whether its caller is playing, but it wouldn't notice a second solver. Nothing stops a student from working the values out, which is the point of the circle.
- **That no request panics is only tested.** The rules about saved changes also say nothing of data that another release saved.
- **The libraries are trusted.** The proofs take the store's word for what's saved, and the server library's for who is calling and what their role is.

## What's only tested

`stet test --scripts` covers the rest. It needs Node 22.15 or later, Chromium and Python 3.

- **Scenes use the real page against the real server.** They cover signing in, pairing, challenges, the notices on every screen, "Who is here?", and the warnings about a changed game and about dropped answers. They also cover the names in a reply, the nim-sums and sentences that a review writes out, and the results that a round's page keeps. A double-click that's slower than half a second was only tried by hand.
- **Tests look for leaks in the other routes.** They check that only leaders get the Room and a round's page. They also play a scene twice with different secrets, and what an outsider is sent has to be the same. Timing isn't compared.
- **Simulations lose replies, crash the server and make people act at once.** They race moves, challenges, rounds, answers, Reveal and an admin's removal. `--thorough` tries about 200 orders of each race, but only about 25 of the last.
- **Other tests** cover the computer's choice of move when it can't win, and that people keep their totals when their account is changed.

## Reading the code

Start with share/position.stet and src/referee.stet for play, and src/grundy.stet and src/analysis.stet for the mathematics. src/state_rules.stet and src/access.stet say who may do and see what, and the page is in site/src. NOTES.md has the rest of the program's rules, and AGENTS.md says how to work on it.

## Stet's parts

The page uses the look, data_table, dialog, combobox, menus, toasts, tooltips, shortcuts, relative_time, avatar and icons. It leaves four that might fit. The review's timeline isn't tabs, since it's one drawing with up to 100 stops. The strip of Grundy values isn't a data_table, since it's a single run of buttons that wraps. A round's pairs aren't sortable, since the server suggests them and their order means nothing. A round's positions, results and matches aren't data_tables, since they're boards and sentences in a fixed order, with no columns to sort.

## Putting it online

Stet's pages are experimental, and `stet doc KNOWN.pages` lists their known bugs.

For a hosting service, run `stet release --verify --target x86_64-linux-gnu` and then `stet deploy docker`, which adds a Dockerfile and out/backup. **Nobody has tried `stet deploy docker`, out/backup or the verifying part of `stet release --verify` with this program,** so try them before you rely on them.

Ship everything in out/, and give it these settings. `stet doc DEPLOY BACKUPS` has the rest.

- HOST=0.0.0.0 serves other machines, and PORT is 8080 by default. HOSTS lists the names that people call it by, separated by commas, such as notes.example.com or a router's nas.lan or nas.fritz.box. The server refuses any other, apart from an address or a local name such as localhost.
- STET_BEHIND_PROXY=https says that a proxy in front of it handles TLS. With no proxy, as on a local network, set it to `none`. Passwords and cookies then travel unencrypted.
- DATA is the folder that it saves in, which has to be on a disk that lasts. After the first start, set DATA_THERE=1, so that it won't start empty if that disk is missing. Back it up with `out/backup --from FOLDER --to NEW_FOLDER`, and never with cp. Do that before you upgrade from a release that didn't record who sent an invitation, since that one refuses the newer data.
- ADMIN_EMAIL and ADMIN_PASSWORD add an admin. Use an address that's yours, since its mail can reset the password. If no admin can sign in, a new address adds another. The server also starts without these, but a new circle then has no leader.
- SMTP is the mail relay's HOST:PORT, and SMTP_LOGIN is user:password@HOST if it needs a login. MAIL_FROM is the sender's address, and SITE_URL is where a mail's links lead.
