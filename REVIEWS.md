# Reviews
Both reviews are closed. The ticket "Five faults" had their two bugs fixed, along with the rules that
reset, the rushed season and the stale repeats. The owner leaves their other points as built.

## 2027-01-08, at c18564e
Two small bugs, both in how a manager leaves. I found none in trades, picks, money or bids' outcomes.

### Bugs
**1. Just after an account is deleted, its invitations and offers still work.**
- Input: Ann founds a league of four teams and takes team 2, and Cy takes team 3. Ann makes an
  invitation to team 1, and offers Cy her first-round pick in season 1. She sends `DELETE /me`. As soon
  as the 204 is back, either Eve accepts the invitation, or Cy accepts the offer.
- Right answer: Eve gets 404 and Cy becomes commissioner, and Cy's acceptance gets 409 `trade_closed`.
  NOTES.md says that a deleted commissioner's "unused invitations end", and that when a manager
  leaves, the team's "open trades are called off". A deleted account's bids already stop at once.
- What it did: Eve got 200 in 9 tries of 10, and then became the commissioner in Cy's place. Cy's
  acceptance got 200 and completed the trade in 10 of 10. It takes a script: the window was about
  8 ms, and after 50 ms, or a crash and a restart, Cy always got 409.

**2. In a league near its limits, a manager can't resign or be dismissed.**
- Input: a league of 30 teams, each with a manager. For each of its eight picks in seasons 2 to 5, each
  team gives the next one 45 shares in one trade: one for each odd position in season 1, together with
  position 1, 3 or 5 in the pick's own season. Teams 2 to 30 then use their other 92 offers to offer
  team 1 their second-round pick in season 1. Team 1's manager sends `DELETE …/teams/1/manager`.
- Right answer: 204, with the 2,668 offers called off. All of this is within NOTES.md's limits, a
  manager may resign, and the commissioner "may replace a manager at once".
- What it did: 422 `over_cpu` after a second, "nothing was saved, so ask for less at once". In another
  such league, with 6,448 shares traded and 2,710 offers of 190 moves each, all 5 resignations and 12
  of 14 dismissals got that 422. It depends on the machine's speed, and ordinary play is far from it:
  the first league took 0.7 s with 1,450 offers, and 0.1 s with 2,900 offers and no pick cut.

### For the owner to decide
README.md or NOTES.md allows each of these, and I saw each happen.
- **A winning bid can cost nothing after one season.** Cy bid $60,000,000 for four seasons for a weak
  player, and beat Di's $5,000,000. That season's camp cut him, which leaves no dead money. Should a cut
  of a player who was just signed leave some?
- **Changing one salary rule resets the others.** After the hard cap was set to $300,000,000,
  `PUT …/rules` with just `{"max_players": 16}` put it back to $140,000,000. Should it keep the rest?
- **A later manager gets `{"bids": []}` for a season in which the team did bid,** as does their sender
  after moving to another team. This is NOTES.md's open question.
- **A repeated list of bids can get 200 and not be in.** A manager moved to another team, and sent the
  same list under the same `idempotency-key`. The reply had the list, and `GET …/bids` was empty.
- **Wrong join codes aren't slowed down.** One client made 3,000 guesses in half a second, so a code
  that's a common phrase could be found.
- **Already settled by the owner:** a commissioner can take over a team and release its best player.
  The 100 shares count the giver's too, so 60 separate conditions on one pick were refused.

### What I tried
All of it was on the built server.
- Six leagues of 2 to 6 teams, for 45 seasons each, against a separate model, with changes of rules and
  kills between seasons. About 2,400 trades, 900 releases and thousands of refusals and bids agreed
  with it, as did `owns`, dead money, signings, outcomes, boards, each slot's owner and `was_met`.
- Strangers, odd names, extreme numbers, misspelled fields, odd protections, paging, join codes,
  repeats under one key, and four acceptances at once for one pick.
- Past bids as a successor, a returning manager and a new account with a deleted one's name. Also a
  restart after three missed seasons, and README.md's examples.
- 30 teams with 3,000 of the largest offers, and a season that settled 7,598 promises. The server
  peaked at 94 MB.
- I didn't try disk faults, or data from an older build.

## 2027-01-08, a second look, at f615290
I found no new bug. The code hasn't changed since the review above, so its two bugs are still open. I
saw the second again, with 21,600 shares traded and about 2,800 offers. That manager could still leave
by `DELETE /me`, though its clean-up held the store's other writes for over a second.

### For the owner to decide
README.md or NOTES.md allows each of these, or doesn't rule it out, and I saw each happen.
- **After an outage, two seasons can be played almost together.** With 6-second seasons, the server
  was down until just before the second was due. It played the overdue one, and the next half a second
  later. So a server that's back a minute before the usual hour leaves a minute for that season's
  trades, bids and boards. Should the next season wait for some least time?
- **Under a low hard cap, teams don't start at "about the same strength".** In 20 new leagues of 30
  teams with both caps at $50,000,000, the weakest team typically won 23 of its 87 games in season 1,
  and the strongest 58. With the default caps it was 36 and 52. Should the deal be evened out?
- **About half of second-round rookies are cut before they play.** In 20 seasons of 30 teams with the
  default rules and no managers, camp cut 314 of 600 just after their draft. A second-round pick that
  a team traded for gets no protection from that, as a first-round one does. Should it?
- **A repeated proposal shows an old offer as open.** Bo proposed a trade under an `idempotency-key`,
  was dismissed, came back and sent it again. He got 201 with the old offer and `"status": "open"`,
  though it had been called off and his list of trades was empty. He got the same as an outsider. It
  shows only what he sent, but a repeated acceptance or call-off gets 404 there. Should this too? A
  repeated board or acceptance of an invitation also gets its old 200, and does nothing.
- **A member can take a name that looks like another's.** `аnn`, with a Cyrillic `а`, joined beside
  `ann`. A league shows its managers and commissioner only by name.
- **The largest trades fit in a request only if they're compact.** 100 picks with five clauses each
  got 201 when indented by two spaces, and 413 when indented by four. NOTES.md's limits on a trade
  don't mention the 65,536 bytes.

### What I tried
All of it was on the built server.
- **Older data,** from builds at 834f014, db81735, e55b01e and bdc151f, after a kill and after a clean
  stop. Pages differed only by their new, empty lists. Open offers, invitations, boards, bids and
  waiting rules carried on. Each old build then refused the newer data, and left it whole.
- **Disk faults** at a three-team trade's last acceptance: a failed write, a failed sync and no space.
  It happened for all or none, and once when it was repeated. A season that came due with no space was
  played once there was some.
- **The data folder** reached by a link, opened by two servers, and replaced while in use. A journal
  that was emptied, removed or had a bit flipped was refused. So was one that lost changes after a clean
  stop. One that I cut short after a kill opened without its last changes, and the log said so.
- **60 restarts while busy,** 48 of them kills, with 12 clients retrying under their keys through 96
  seasons. The 7,977 trades that were reported completed were just those saved, and each of 768 slots
  went to the owner that they imply. Reports didn't change, and `signed` agreed with the signings.
- **Full memory.** Founding a league got 507, but logins, answers to offers, a dismissal, a season and
  a restart worked.
- **2,400 seasons** in 16 leagues of 2 to 30 teams, some with extreme rules. Games, playoff pairings,
  draft order, lottery odds and rookies' contracts were as NOTES.md says. Also one season with 384
  signings and 10,800 promises to settle.
- **Accounts:** logging out, wrong passwords, names that differ by case or accents, and a request whose
  body arrives after its sender is deleted or dismissed.
- I didn't try a clock that jumps, backups, or a proxy in front.
