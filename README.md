# Where the Win Slipped

Take-away games for a math circle. A leader defines a game by its heaps and by how many counters a move may take. Students challenge each other, or the leader pairs off the whole room, and whoever can't move loses. Afterward both step through the match. They see who held the win after each move, each mistake beside a winning move, and the Sprague-Grundy values that explain it. They can then retry a slip against the computer. A leader can also follow every board, and see how often each student keeps a winning position.

    ADMIN_EMAIL=you@example.com ADMIN_PASSWORD=a-long-password stet run

Open http://127.0.0.1:8080, sign in with those, and press "Add the classics". Students sign up with a mailed code, which `stet run` prints instead, and you let them in under People. Admins give roles there, and can demote or disable each other. The server also starts with no settings, but then has no leader. The tests need Node 22.15 or later, and one script needs Python 3.

NOTES.md has the rules. To read the code, start with share/position.stet and src/referee.stet for play, src/grundy.stet and src/analysis.stet for the mathematics, and src/state.stet and src/access.stet for who may do and see what. The page is in site/src.

## What's proved

`stet prove` shows these for every input, taking the store's own workings on trust.

- **The nim-sum is right.** It's 0 exactly when the player to move can't force a win, where winning is defined by the game tree alone. That's the Sprague-Grundy theorem for these games (src/proofs/grundy.stet).
- **A review that the server sends is exact.** It marks a move as a mistake if, and only if, that turned a winning position into a losing one. Each mistake comes with an alternative, and every alternative is legal and wins. The computer's choice of move is never a mistake.
- **No review is sent before its match has ended.** No Grundy values are worked out for someone who is found to be playing. Finding that is only tested.
- **The referee accepts a move exactly when** the match is on, the move was sent from the current board, it's that player's turn, and the game allows it. That the page and the route tell it which board was seen is only tested.
- **No saved change breaks the rules of play.** Players take turns at legal moves, and take none back. Whoever can't move loses, and nobody else does unless they resign. A match keeps its game and its players, and never changes once it has ended.
- **No saved change oversteps a role.** Only a leader changes a game or calls a match off. A match is started by a leader or by accepting an open challenge, and nobody sends one in another's name. When a challenge lapses is only tested.
- **Looking a match up by its id** works for its two players and for leaders, and for nobody else.

## What's only tested

`stet test --scripts` covers the rest:

- All that the page shows, including the nim-sums that it writes out and its sentences about each player.
- That no list or other route shows a student someone else's match, or a newcomer anything of the circle.
- That nobody is in two matches at once, which the store also checks on every change.
- Pairing, the totals under Matches and Progress, and accounts.
- Races, lost replies, crashes and restarts.

Nothing stops a student from working the values out, or from remembering them. That's the point of the circle.

## Stet's parts

The page uses the look, data_table, dialog, combobox, menus, toasts, tooltips, shortcuts, relative_time, avatar and icons. It leaves three that might fit. The review's timeline isn't tabs, since it's one drawing with up to 100 stops. The strip of Grundy values isn't a data_table, since it's a single run of buttons that wraps. A round's pairs aren't sortable, since the server suggests them and their order means nothing.

## Putting it online
Stet's pages are experimental, and `stet doc KNOWN.pages` lists their known bugs.

For a hosting service, run `stet release --verify --target x86_64-linux-gnu` and then `stet deploy docker`, which adds a Dockerfile and out/backup. Ship everything in out/, and give it these settings. `stet doc DEPLOY BACKUPS` has the rest.
- HOST=0.0.0.0 serves other machines, and PORT is 8080 by default. HOSTS lists the names that people call it by, separated by commas, such as notes.example.com or a router's nas.lan or nas.fritz.box. The server refuses any other, apart from an address or a local name such as localhost.
- STET_BEHIND_PROXY=https says that a proxy in front of it handles TLS. With no proxy, as on a local network, set it to `none`. Passwords and cookies then travel unencrypted.
- DATA is the folder that it saves in, which has to be on a disk that lasts. After the first start, set DATA_THERE=1, so that it won't start empty if that disk is missing. Back it up with `out/backup --from FOLDER --to NEW_FOLDER`, and never with cp.
- ADMIN_EMAIL and ADMIN_PASSWORD add an admin. Use an address that's yours, since its mail can reset the password. If no admin can sign in, a new address adds another.
- SMTP is the mail relay's HOST:PORT, and SMTP_LOGIN is user:password@HOST if it needs a login. MAIL_FROM is the sender's address, and SITE_URL is where a mail's links lead.
