// One morning's game. The ring is private, so nothing that's printed can depend on who the stranger
// is, except through an olive, until the player names a snake and the game is over.
import random { Rng }
import ./breakfast { Difficulty, is_fair, serve }
import ./evidence { Evidence, Olive, Snake, everyone }
import ./reasoning { suspects }
import ./ring { Ring, could_answer, could_say_all, is_honest }
import ./safety { best_eater, can_solve, is_safe, is_settled, is_solvable }
import ./search { ring_without }

// The stranger objects to about one olive in three.
const bluff_odds = 3

pub unique type Game {
  pub readonly difficulty: Difficulty,
  pub readonly evidence: Evidence,
  ring: Ring,
  bluffs_at: List<Snake>,  // The stranger will object if one of these gets an olive.
}
  // No real snake has ever lied, at breakfast or about an olive.
  claim is_honest(@ring, @evidence)
  claim @evidence.olives.size <= @difficulty.olive_count and @evidence.has_no_second_helping()
  claim could_say_all(@ring, @evidence)
  // Nobody has objected to the stranger's olive, not even the stranger.
  claim every olive in @evidence.olives {
    if olive.eater == @ring.stranger() { olive.objectors.is_empty() }
  }
  // Whoever the stranger is, the player could have found it without luck.
  claim is_fair(@evidence.at_breakfast(), @difficulty)

pub type Refusal = no_olives_left | has_had_one

pub type Ending {
  pub readonly difficulty: Difficulty,
  pub readonly named: Snake,
  pub readonly ring: Ring,
  pub readonly evidence: Evidence,  // What the player heard.
  pub readonly solution: Evidence,  // The same breakfast, with olives that leave one suspect.
}
  claim is_honest(@ring, @evidence) and is_honest(@ring, @solution)
  claim @evidence.olives.size <= @difficulty.olive_count and @evidence.has_no_second_helping()
  claim could_say_all(@ring, @evidence)
  claim @solution.reports == @evidence.reports and @solution.olives.size <= @difficulty.olive_count
  claim is_settled(@solution)
  claim adds_no_luck(@solution, @evidence, @difficulty)

// Each olive in the solution is one that the player gave, or was safe at that point.
spec fn adds_no_luck(solution: Evidence, heard: Evidence, difficulty: Difficulty) -> Bool {
  every at in 0..solution.olives.size {
    heard.olives.has(solution.olives[at]) or any earlier: Evidence {
      earlier.reports == solution.reports
        and earlier.olives == solution.olives[..at]
        and is_safe(earlier, solution.olives[at].eater, difficulty.olive_count - at)
    }
  }
}

// The stranger is drawn only after breakfast is fixed, from all who could be. So no habit of the
// snakes' reports, such as how many tastes they name, makes one suspect likelier than another.
pub fn Game.deal(seed: Int, difficulty: Difficulty = :ordinary) -> Game uses nothing {
  claim never panics except ["deep recursion"]
  claim result.difficulty == difficulty and is_fair(result.evidence, difficulty)

  // The stranger is whoever one draw from all the suspects gave.
  claim Rng.choice.calls.size == 1
  claim any Rng.choice<Snake>(_, candidates) returned drawn {
    candidates == suspects(result.evidence) and drawn == result.ring.stranger()
  }

  var rng = random.stream(seed, difficulty.stream)
  evidence = serve(edit rng, difficulty)
  stranger = rng.choice(suspects(evidence)) else panic("a fair breakfast has suspects")
  Game.with_stranger(difficulty, evidence, stranger, edit rng)
}

// Hides a ring behind the breakfast. The choice of stranger changes nothing that the player sees.
pub fn Game.with_stranger(
  difficulty: Difficulty,
  evidence: Evidence,
  stranger: Snake,
  edit rng: Rng,
) -> Game {
  proved require is_fair(evidence, difficulty) and suspects(evidence).has(stranger)

  claim result.difficulty == difficulty
  claim result.evidence == evidence and result.ring.stranger() == stranger

  var snakes = everyone
  rng.shuffle(edit snakes)
  ring = ring_without(evidence, stranger, snakes) else panic("any suspect could be the stranger")
  var bluffs_at = List<Snake>()
  for snake in everyone {
    if rng.below(bluff_odds) == 0 { bluffs_at.push(snake) }
  }

  Game { difficulty, evidence, ring, bluffs_at }
}

pub fn Game.olives_left(self) -> Size { @difficulty.olive_count - @evidence.olives.size }

pub fn Game.give_olive(edit self, eater: Snake) -> Olive {
  claim fails
    == ((old @evidence).olives.size == @difficulty.olive_count
      or (old @evidence).has_had_olive(eater))
  claim if fails {
    @evidence == old @evidence
  } else {
    result.eater == eater and @evidence.olives == (old @evidence).olives + [result]
  }

  // It's one of the answers that `is_solvable` ranges over.
  claim if succeeds { could_answer(@ring, result) }
  claim if succeeds { result.objectors.size <= 3 }
  claim @ring == old @ring and @evidence.reports == (old @evidence).reports
  claim @difficulty == old @difficulty

  if @olives_left() == 0 { fail Refusal.no_olives_left }
  if @evidence.has_had_olive(eater) { fail Refusal.has_had_one }
  olive = @hear_olive(eater)
  @evidence.olives.push(olive)
  olive
}

pub fn Game.name(take self, named: Snake) -> Ending {
  claim never panics except ["deep recursion"]
  claim terminates
  claim result.named == named and result.ring == old @ring and result.evidence == old @evidence
  claim result.difficulty == old @difficulty

  Ending { difficulty: @difficulty, named, ring: @ring, evidence: @evidence, solution: @solution() }
}

// Follows the player's olives up to the last point at which some olive was safe, even if it took
// luck to get there, and Medusa's from then on.
fn Game.solution(self) -> Evidence {
  claim result.reports == @evidence.reports and result.olives.size <= @difficulty.olive_count
  claim is_honest(@ring, result) and is_settled(result)
  claim adds_no_luck(result, @evidence, @difficulty)

  olive_count = @difficulty.olive_count
  var solution = copy @evidence
  while not can_solve(solution, olive_count - solution.olives.size) {
    // At worst this goes back to breakfast, which was fair.
    invariant @evidence.adds_to(solution)
    decreases solution.olives.size

    _ = solution.olives.pop() else panic("breakfast was fair")
  }

  while not can_solve(solution, 0) {
    // No answer that the ring gives can spoil a safe olive.
    invariant is_solvable(solution, olive_count - solution.olives.size)
    decreases olive_count - solution.olives.size

    eater = best_eater(solution, olive_count - solution.olives.size) else panic("one is safe")
    solution.olives.push(@hear_olive(eater))
  }

  solution
}

fn Game.hear_olive(self, eater: Snake) -> Olive { @ring.hear_olive(eater, @bluffs_at.has(eater)) }
