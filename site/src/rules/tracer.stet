// Finds the best trace of a passage, by working back from its end. The claims say that it passes
// over no better one, in terms that proofs/tracer.stet defines.
import ./form { Form, all_forms }
import ./passage { Note }
import ./proofs/rival { Rival }
import ./row { Row }
import ./trace { Cost, Move, Overlap, Part, Role, Statement, Trace, cost_of, no_cost, score }
import ./walk { Ground, Pitches, Walk, last_first_step, max_overlap, only }

part proofs/tracer

// All that an earlier part needs to know about a way to trace the rest of the passage: its cost,
// and what it claims of the chord where it starts.
data Bid { cost: Cost, needs: Pitches }

// Such a way begins with `part`, and goes on as offer number `next` does, where that part ends.
data Offer { bid: Bid, part: Part, next: Size }

const form_count = 48

// A part may end by sharing nothing, or as any form, sharing from one note up to the most.
const endings = 1 + form_count * max_overlap

// The offers that start at one place, in a list for each way that the part before may end.
type Offers = [List<Offer>; endings]

// A part that shares nothing can be followed by anything, whatever its form.
fn ending(form: Form, shared: Overlap) -> Size {
  if shared == 0 { 0 } else { form.index() * max_overlap + shared }
}

// An overlap may be of no notes too.
const overlaps = max_overlap + 1

// The offers that begin with one form, by how many of its notes they could share.
type Openings = [List<Offer>; overlaps]

fn Bid.is_as_good_as(self, other: Bid) -> Bool {
  (@needs & other.needs) == @needs and @cost.is_at_most(other.cost)
}

fn is_beaten(bid: Bid, offers: [Offer]) -> Bool { offers.any(it => it.bid.is_as_good_as(bid)) }

fn keep(edit offers: List<Offer>, offer: Offer) {
  claim every rival: Rival {
    if rivals(offer.bid, rival) or is_matched(old offers, rival) { is_matched(offers, rival) }
  }

  if is_beaten(offer.bid, offers) { return }
  offers.retain(it => not offer.bid.is_as_good_as(it.bid))
  offers.push(offer)
}

// What a part at the start of a chord claims is no concern of the parts before it.
fn contested(ground: Ground, start: Size, needs: Pitches) -> Pitches {
  if ground.are_together(start - 1, start) { needs } else { 0 }
}

fn stray_bid(ground: Ground, at: Size, rest: Bid) -> Bid {
  cost = Cost { ..rest.cost, faults: rest.cost.faults + 1 }
  Bid { cost, needs: contested(ground, at, rest.needs) }
}

fn walk_bid(ground: Ground, walk: Walk, shared: Overlap, rest: Bid) -> Bid {
  needs = if ground.are_together(walk.start, walk.at) {
    walk.needs | rest.needs
  } else {
    walk.needs
  }

  Bid { cost: walk.cost(shared, rest.cost), needs: contested(ground, walk.start, needs) }
}

fn cheapest(offers: [Offer], holds: Pitches) -> Size? {
  claim if result is some(it) { it < offers.size }
  claim every offer in offers {
    if (offer.bid.needs & holds) == 0 {
      result is some(it) and offers[it].bid.cost.is_at_most(offer.bid.cost)
    }
  }

  var best: Size? = none
  for index, offer in offers {
    if (offer.bid.needs & holds) != 0 { continue }
    if best is some(it) and offers[it].bid.cost.is_at_most(offer.bid.cost) { continue }
    best = index
  }

  best
}

// Adds the walk's statement to the offers for each overlap that its opening allows.
fn add_offer(
  bid: Bid,
  walk: Walk,
  shared: Overlap,
  moves: [Move],
  next: Size,
  edit found: Openings,
) {
  claim finds(old found, found, rival => rivals(bid, rival) and rival.overlap() <= walk.opening)

  for opening in 0..walk.opening + 1 {
    if is_beaten(bid, found[opening]) { continue }
    part = Part.statement(Statement { form: walk.form, moves: moves.list(), shared })
    keep(edit found[opening], Offer { bid, part, next })
  }
}

// Offers the walk as a statement, before each way to go on from its end.
fn offer_statement(
  ground: Ground,
  table: [Offers],
  walk: Walk,
  shared: Overlap,
  moves: [Move],
  edit found: Openings,
) {
  claim finds(
    old found,
    found,
    rival => is_due(ground, table, rival) and completes(walk, shared, rival),
  )

  if not walk.can_end(shared) { return }
  later = table[walk.at][ending(walk.form, shared)]
  if ground.are_together(walk.start, walk.at) {
    for next, rest in later {
      invariant finds(
        old found,
        found,
        rival => rival.is_true(ground)
          and completes(walk, shared, rival)
          and is_matched(later[..next], rival.rest()),
      )

      if (walk.holds & rest.bid.needs) != 0 { continue }
      add_offer(walk_bid(ground, walk, shared, rest.bid), walk, shared, moves, next, edit found)
    }
  } else if cheapest(later, walk.holds) is some(next) {
    bid = walk_bid(ground, walk, shared, later[next].bid)
    add_offer(bid, walk, shared, moves, next, edit found)
  }
}

// Offers each statement that begins with this walk, whose moves so far are `moves`.
fn explore(
  ground: Ground,
  table: [Offers],
  walk: Walk,
  edit moves: List<Move>,
  edit found: Openings,
) {
  claim finds(old found, found, rival => is_due(ground, table, rival) and begins(walk, rival))

  // It may stop here, or share the rest of its form with the next, if that's few enough notes.
  offer_statement(ground, table, walk, 0, moves, edit found)
  notes_left = 12 - walk.step
  if 0 < notes_left <= max_overlap {
    offer_statement(ground, table, walk, notes_left, moves, edit found)
  }

  spec ended = found
  for tried, role in Role.all {
    invariant finds(
      ended,
      found,
      rival => is_due(ground, table, rival)
        and any it in Role.all[..tried] { leads_on(ground, walk, it, rival) },
    )

    next = walk.after(role, ground) else continue
    moves.push(Move { role, at: walk.at, step: walk.step })
    explore(ground, table, next, edit moves, edit found)
    _ = moves.pop()
  }
}

const forms = all_forms()

fn openings(ground: Ground, table: [Offers], form: Form, at: Size) -> Openings {
  claim every rival: Rival {
    if is_due(ground, table, rival) and states(rival, form, at) { is_found(result, rival) }
  }

  var found: Openings = [[]; overlaps], moves = List<Move>()
  for first in 0..=last_first_step {
    invariant every rival: Rival {
      if is_due(ground, table, rival) and states(rival, form, at) and first_step(rival) < first {
        is_found(found, rival)
      }
    }

    explore(ground, table, Walk(form, at, first), edit moves, edit found)
  }

  found
}

fn keep_all(edit offers: Offers, list: Size, more: [Offer]) {
  claim lists(old offers, offers, rival => list_of(rival) == list and is_matched(more, rival))

  for it in more { keep(edit offers[list], it) }
}

// Lists a form's offers under each ending that they could follow.
fn list_by_ending(ground: Ground, form: Form, at: Size, found: Openings, edit offers: Offers) {
  claim lists(
    old offers,
    offers,
    rival => rival.is_true(ground) and states(rival, form, at) and is_found(found, rival),
  )

  keep_all(edit offers, 0, found[0])
  for shared in 1..=max_overlap {
    invariant lists(
      old offers,
      offers,
      rival => rival.is_true(ground)
        and states(rival, form, at)
        and is_found(found, rival)
        and rival.overlap() < shared,
    )

    if found[shared].is_empty() or not ground.allows_overlap(at, shared) { continue }
    spec before = offers
    for tried, earlier in forms {
      invariant lists(
        before,
        offers,
        rival => rival.overlap() == shared and is_found(found, rival) and any it in forms[..tried] {
          comes_after(rival, it) and ground.can_share(it, form, at, shared)
        },
      )

      if ground.can_share(earlier, form, at, shared) {
        keep_all(edit offers, ending(earlier, shared), found[shared])
      }
    }
  }
}

// `table` has the offers for each later place.
fn offers_at(ground: Ground, table: [Offers], at: Size) -> Offers {
  claim every rival: Rival {
    if is_due(ground, table, rival) and rival.start() == at { is_offered(result, rival) }
  }

  var offers: Offers = [[]; endings]
  for tried, form in forms {
    invariant every rival: Rival {
      if is_due(ground, table, rival) and any it in forms[..tried] { states(rival, it, at) } {
        is_offered(offers, rival)
      }
    }

    list_by_ending(ground, form, at, openings(ground, table, form, at), edit offers)
  }

  spec stated = offers
  for next, rest in table[at + 1][0] {
    invariant lists(
      stated,
      offers,
      rival => strays(ground, rival, at) and is_matched(table[at + 1][0][..next], rival.rest()),
    )

    keep(edit offers[0], Offer { bid: stray_bid(ground, at, rest.bid), part: :stray(at), next })
  }

  offers
}

fn tabulate(ground: Ground) -> List<Offers> {
  claim every rival: Rival {
    if rival.is_true(ground) { is_tabled(result, rival) }
  }

  // Nothing is left to trace at the end, so that offer's part is never read.
  free = Bid { cost: no_cost, needs: 0 }
  var table: List<Offers> = List.filled(ground.size() + 1, [[]; endings])
  table[ground.size()][0].push(Offer { bid: free, part: :stray(ground.size()), next: 0 })

  proof the_end_is_free(ground, table)
  for at in reverse 0..ground.size() {
    invariant every rival: Rival {
      if rival.is_true(ground) and rival.start() >= at { is_tabled(table, rival) }
    }

    table[at] = offers_at(ground, table, at)
  }

  table
}

// The parts of the first offer, and of those that it leads to.
fn parts_of(table: [Offers]) -> List<Part> {
  var parts = List<Part>(), at = 0, list = 0, index = 0
  while at < table.size - 1 {
    best = table[at][list][index]
    parts.push(best.part)
    at = best.part.end()
    list = if best.part is :statement(it) { ending(it.form, it.shared) } else { 0 }
    index = best.next
  }

  parts
}

// Puts each pitch that's claimed in its place, and the rest of its chord in the gaps.
fn arranged(ground: Ground, passage: [Note], parts: [Part]) -> List<Note> {
  var claims = List.filled(passage.size, Pitches(0)), left = passage.list()
  for part in parts {
    :statement(statement) = part else continue
    for move in statement.moves {
      claims[move.at] |= ground.claim_of(statement.form, move.role, move.step)
    }
  }

  var notes = passage.list()
  for is_gap in [false, true] {
    for at, claimed in claims {
      if (claimed == 0) != is_gap { continue }
      index = left.find_where(
        it => it.chord == passage[at].chord and (is_gap or only(it.pitch) == claimed)
      )
      notes[at] = left.remove(index else panic("a pitch was claimed twice"))
    }
  }

  notes
}

// The search only proposes a trace, which is checked against the rules and the best that's offered.
pub fn best_trace(row: Row, passage: [Note]) -> Trace {
  claim result.is_true(row, passage)
  claim every other: Trace {
    if other.is_true(row, passage) { score(result.parts) <= score(other.parts) }
  }

  ground = Ground(row, passage)
  table = tabulate(ground)
  parts = parts_of(table)
  found = Trace { notes: arranged(ground, passage, parts), parts }
  cost = cost_of(found.parts)
  if not (found.is_true(row, passage) and table[0][0].all(it => cost.is_at_most(it.bid.cost))) {
    panic("the search gave a false trace")
  }

  prove every other: Trace {
    if other.is_true(row, passage) { score(found.parts) <= score(other.parts) }
  } by {
    the_first_offers_beat(ground, table, cost, other)
  }

  found
}
