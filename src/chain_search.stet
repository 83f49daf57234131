// Looks for a short chain that clears a snake. It only proposes one, and `clears` decides.
import ./chain { Cause, Fact, Link, apart, beside, clears }
import ./evidence { Evidence, Food, Snake, everyone }
import ./ring { ring_size }

// Nine chains in ten have at most seven links, and 3,000 games had no use for more than this.
const max_links = 16

// Each fact that has been shown, with the first chain that showed it.
type Findings = Map<Fact, List<Link>>

// Longer chains are only allowed a link at a time, so the first to be found is a short one.
pub fn find_chain(evidence: Evidence, suspect: Snake) -> List<Link>? {
  claim if result is some(chain) { clears(chain, evidence, suspect) }

  var shown = Findings()
  for size in 1..=max_links {
    for link in links_to_try(evidence, suspect, shown) {
      if link.conclusions().all(fact => shown.has(fact)) { continue }
      chain = chain_up_to(link, link.premises(evidence, suspect), shown) else continue
      if chain.size > size { continue }
      for fact in link.conclusions() { _ = shown.get_or_insert(fact, chain) }
    }

    if shown.get(:impossible) is some(chain) and clears(chain, evidence, suspect) { return chain }
  }

  none
}

// Returns the chains for the premises and then the link, or none if a premise hasn't been shown.
fn chain_up_to(last: Link, premises: [Fact], shown: Findings) -> List<Link>? {
  var chain = List<Link>()
  for premise in premises {
    for link in try shown.get(premise) { add_link(edit chain, link) }
  }

  add_link(edit chain, last)
  chain
}

// A chain says each thing about a snake once, and names together everyone that it applies to.
fn add_link(edit chain: List<Link>, link: Link) {
  if edit chain.first_where(each => each.snake == link.snake and each.cause == link.cause)
      is some(told) {
    told.others = everyone.filter(snake => told.others.has(snake) or link.others.has(snake))
  } else {
    chain.push(link)
  }
}

// Every link that fits the notes and might follow from what has been shown, the plainest first.
fn links_to_try(evidence: Evidence, suspect: Snake, shown: Findings) -> List<Link> {
  var links = List<Link>()
  for snake in everyone {
    for food in Food.all {
      others = evidence.eaters(food)
        .filter(eater => eater != snake and eater != suspect and not shown.has(apart(snake, eater)))
      links.push(Link { snake, cause: :too_few_sources(food), others })
      links.push(Link { snake, cause: :only_sources(food), others })
    }
  }

  for snake in everyone {
    for cause in causes_to_try(snake, shown) {
      for other in everyone { links.push(Link { snake, cause, others: [other] }) }
    }

    for neighbor in neighbors(snake, shown) {
      links.push(Link { snake, cause: :clash(neighbor), others: [] })
    }
  }

  links.filter(link => link.fits_notes(evidence, suspect))
}

fn causes_to_try(snake: Snake, shown: Findings) -> List<Cause> {
  var causes: List<Cause> = [:olive_tasted, :olive_ignored, :other_tastes]
  nearby = neighbors(snake, shown)
  for at, neighbor in nearby {
    for earlier in nearby[..at] { causes.push(:no_side_left(earlier, neighbor)) }
    for food in Food.all { causes.push(:last_side(neighbor, food)) }

    var row: List<Snake> = [snake, neighbor]
    for _ in 2..ring_size {
      next = neighbors(row[row.size - 1], shown).first_where(each => not row.has(each)) else break
      row.push(next)
      causes.push(:short_ring(row))
    }
  }

  causes
}

fn neighbors(snake: Snake, shown: Findings) -> List<Snake> {
  everyone.filter(other => shown.has(beside(snake, other)))
}
