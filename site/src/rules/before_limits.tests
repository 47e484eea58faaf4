// With every limit off, the page proposes, accepts and withdraws the rings that it did before it
// had limits. The digest was recorded then.
import codec
import random
import sha256
import ./board { Board }
import ./fixtures { board_of, long_ago, shift_on }
import ./near_misses { near_misses }
import ./proposal { propose, supports_of }
import ./ring { Ring }
import ./small_world { small_board }

// Eight doctors offer all of a fortnight's shifts, so that many rings rely on others.
fn busy_board(seed: Int) -> Board {
  var rng = random.new(seed)
  shifts =
    List.filled_by(28, at => shift_on("Doctor {rng.below(8)}", 0, from: at * 12, to: at * 12 + 12))
  board_of(shifts, List.filled_by(28 * 4, at => (1 + at / 4, 1 + rng.below(28))))
}

fn labels(rings: [Ring]) -> Text { rings.map(ring => ring.label()).join(" ") }

fn decisions_on(take board: Board) -> Text {
  proposed = propose(board, long_ago).rings
  var lines: List<Text> = [labels(proposed), labels(propose(board, long_ago, work_limit: 3).rings)]
  lines.push(labels(near_misses(board, proposed, long_ago).map(miss => miss.ring)))
  for ring in proposed { lines.push(labels(supports_of(board, proposed, ring))) }
  board.accept(proposed, long_ago)
  for ring in proposed {
    var next = copy board
    next.withdraw(ring)
    lines.push(labels(next.accepted))
  }

  for hours in [12, 13, 24, 25, 48] {
    var next = copy board
    next.revise(:set_rest(hours))
    lines.push(labels(next.accepted))
  }

  lines.join("\n")
}

test "with every limit off, the same rings are proposed, accepted and withdrawn as before" {
  set_time_limit(2m)
  decisions = List.filled_by(200, seed => decisions_on(small_board(seed)))
    + List.filled_by(30, seed => decisions_on(busy_board(seed)))
  expect codec.hex(sha256.sha256(decisions.join("\n")))
    == "3bde7f7759c80728b248fa865f5297e2aba9efe229a0fd5db85a50a7cb52e166"
}
