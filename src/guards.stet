// The rules that every change has to follow, whichever route or job made it. The routes refuse all
// of these themselves, so this is for the day one has a bug.
//
// Each subject has a file in guards/. Its first function lists its rules, and `State.rules` calls
// that. A rule is of one of three kinds:
// - `keeps_rule`, followed by `proved require`: it's proved that no route or job breaks the rule,
//   and it's checked on every change too. A change that fails a check saves nothing.
// - `proved require` alone: it's proved in the same way, but never runs. `skips_proof` lets off
//   the tests that break a rule on purpose.
// - `guard_rule`: it's checked on every change, but isn't proved.
//
// `get` copies a row. A league may have thousands of shares, and one change may end thousands of
// offers, so a rule that looks at the league for each offer has to use `read`.
part guards/on_leagues, guards/on_trades, guards/on_seasons, guards/on_bids, guards/on_past_bids

import server/members { Members }
import server/saved_state { Tx }
import ./auction { Signing, tells_truth }
import ./bidding { Bids }
import ./league { League }
import ./picks { TeamId }
import ./players { PlayerId }
import ./privacy
import ./releases
import ./seasons { Report }
import ./state { PastBidsKey, State, TradeKey }
import ./trades { Deal, Trade }
