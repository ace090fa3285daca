// The table has an offer that's as good as any true trace, from any of its parts on.
part of tracer

import ./rival {
  adds_its_part, are_left, both_are_left, can_end, can_follow, can_share, follows, goes_forward,
  has_the_notes, is_sound, its_overlap_is_allowed, moves_are_true, shares_its_opening,
}

// The bid costs no more than the rival, and needs no pitch that the rival's earlier parts took.
spec fn rivals(bid: Bid, rival: Rival) -> Bool {
  opaque
  (notes, at) = (rival.trace.notes, rival.start())
  rival.costs_at_least(bid.cost)
    and are_left(bid.needs, notes, at)
    and (bid.needs == 0 or 0 < at < notes.size and notes[at - 1].chord == notes[at].chord)
}

spec fn is_matched(offers: [Offer], rival: Rival) -> Bool {
  any it in offers { rivals(it.bid, rival) }
}

spec fn is_found(found: Openings, rival: Rival) -> Bool {
  is_matched(found[rival.overlap()], rival)
}

// Which of the lists at its start a rival belongs in.
spec fn list_of(rival: Rival) -> Int {
  if rival.trace.parts.get(rival.index - 1) is some(:statement(it)) {
    ending(it.form, it.shared)
  } else {
    0
  }
}

spec fn is_offered(offers: Offers, rival: Rival) -> Bool {
  is_matched(offers[list_of(rival)], rival)
}

spec fn is_tabled(table: [Offers], rival: Rival) -> Bool {
  0 <= rival.start() < table.size and is_offered(table[rival.start()], rival)
}

// These say that a change matches each rival of some kind, and each that was matched before.
spec fn finds(before: Openings, after: Openings, is_new: fn(Rival) -> Bool) -> Bool {
  every rival: Rival {
    if is_found(before, rival) or is_new(rival) { is_found(after, rival) }
  }
}

spec fn lists(before: Offers, after: Offers, is_new: fn(Rival) -> Bool) -> Bool {
  every rival: Rival {
    if is_offered(before, rival) or is_new(rival) { is_offered(after, rival) }
  }
}

// All but the rival's first part is in the table already.
spec fn is_due(ground: Ground, table: [Offers], rival: Rival) -> Bool {
  rival.is_true(ground) and rival.part() is not none and is_tabled(table, rival.rest())
}

spec fn states(rival: Rival, form: Form, at: Size) -> Bool {
  rival.part() is some(:statement(it)) and it.form == form and rival.start() == at
}

spec fn strays(ground: Ground, rival: Rival, at: Size) -> Bool {
  rival.is_true(ground) and rival.part() == some(:stray(at)) and list_of(rival) == 0
}

spec fn first_step(rival: Rival) -> Int {
  if rival.part() is some(:statement(it)) { it.moves[0].step } else { 0 }
}

spec fn comes_after(rival: Rival, form: Form) -> Bool {
  rival.trace.parts.get(rival.index - 1) is some(:statement(it)) and it.form == form
}

// The walk is somewhere along the rival's first statement.
spec fn begins(walk: Walk, rival: Rival) -> Bool {
  any done: Size { follows(walk, rival, done) }
}

spec fn leads_on(ground: Ground, walk: Walk, role: Role, rival: Rival) -> Bool {
  walk.after(role, ground) is some(next) and begins(next, rival)
}

spec fn completes(walk: Walk, shared: Overlap, rival: Rival) -> Bool {
  rival.part() is some(:statement(it))
    and it.shared == shared
    and follows(walk, rival, it.moves.size)
}

proof fn better_bids_rival_too(better: Bid, bid: Bid, rival: Rival) {
  about better.is_as_good_as(bid), rivals(bid, rival)
  claim if better.is_as_good_as(bid) and rivals(bid, rival) { rivals(better, rival) }
}

proof fn a_walk_ends_as_its_rival_does(
  ground: Ground,
  table: [Offers],
  walk: Walk,
  shared: Overlap,
  rival: Rival,
) {
  about is_due(ground, table, rival), completes(walk, shared, rival)

  require is_due(ground, table, rival) and completes(walk, shared, rival)

  claim walk.can_end(shared) and rival.overlap() <= walk.opening
  claim walk.at < table.size
  claim any rest in table[walk.at][ending(walk.form, shared)] {
    rivals(rest.bid, rival.rest())
      and rival.rest().costs_at_least(rest.bid.cost)
      and (rest.bid.needs & walk.holds) == 0
  }

  if rival.part() is some(:statement(statement)) { can_end(ground, rival, statement, walk) }
}

proof fn a_walk_rivals(ground: Ground, walk: Walk, shared: Overlap, rest: Bid, rival: Rival) {
  about walk_bid(ground, walk, shared, rest), completes(walk, shared, rival)

  require rival.is_true(ground) and completes(walk, shared, rival)
  require rival.rest().costs_at_least(rest.cost)
  require rivals(rest, rival.rest()) or not ground.are_together(walk.start, walk.at)

  claim if walk_bid(ground, walk, shared, rest) returns bid { rivals(bid, rival) }

  has_the_notes(ground, rival)
  if rival.part() is some(:statement(statement)) { can_end(ground, rival, statement, walk) }
  prove walk.start == rival.start() and are_left(walk.needs, rival.trace.notes, walk.start)
  if ground.are_together(walk.start, walk.at) {
    both_are_left(walk.needs, rest.needs, rival.trace.notes, walk.start)
  }
}

proof fn a_stray_rivals(ground: Ground, at: Size, rest: Bid, rival: Rival) {
  about stray_bid(ground, at, rest), rivals(rest, rival.rest())

  require rival.is_true(ground) and rival.part() == some(:stray(at)) and rivals(rest, rival.rest())

  claim if stray_bid(ground, at, rest) returns bid { rivals(bid, rival) }

  has_the_notes(ground, rival)
  is_sound(ground, rival)
  adds_its_part(rival, :stray(at))
}

proof fn a_walk_ends_or_goes_on(ground: Ground, table: [Offers], walk: Walk, rival: Rival) {
  about is_due(ground, table, rival), begins(walk, rival)

  require is_due(ground, table, rival) and begins(walk, rival)

  claim completes(walk, 0, rival)
    or 0 < 12 - walk.step <= max_overlap and completes(walk, 12 - walk.step, rival)
    or any role in Role.all { leads_on(ground, walk, role, rival) }

  if rival.part() is some(:statement(statement)) {
    if follows(walk, rival, statement.moves.size) {
      can_end(ground, rival, statement, walk)
    } else {
      prove every done in 0..statement.moves.size {
        if follows(walk, rival, done) { leads_on(ground, walk, statement.moves[done].role, rival) }
      } by {
        can_follow(ground, rival, statement, walk, done)
      }
    }
  }
}

proof fn a_new_walk_begins(ground: Ground, rival: Rival, form: Form, at: Size) {
  about rival.is_true(ground), states(rival, form, at)

  require rival.is_true(ground) and states(rival, form, at)

  claim 0 <= first_step(rival) <= last_first_step
    and begins(Walk(form, at, first_step(rival)), rival)

  if rival.part() is some(:statement(statement)) { moves_are_true(ground, rival, statement) }
  prove follows(Walk(form, at, first_step(rival)), rival, 0)
}

proof fn a_rival_can_share(ground: Ground, rival: Rival, form: Form, at: Size) {
  about rival.is_true(ground), states(rival, form, at)

  require rival.is_true(ground) and states(rival, form, at)

  claim ground.allows_overlap(at, rival.overlap())
  claim if rival.overlap() == 0 {
    list_of(rival) == 0
  } else {
    any earlier in forms {
      comes_after(rival, earlier) and ground.can_share(earlier, form, at, rival.overlap())
    }
  }

  if rival.part() is some(:statement(statement))
      and rival.trace.parts.get(rival.index - 1) is some(:statement(before))
      and before.shared > 0 {
    can_share(ground, rival, before, statement)
    its_overlap_is_allowed(ground, rival)
  }
}

proof fn the_rest_is_later(ground: Ground, table: [Offers], rival: Rival) {
  about rival.is_true(ground), is_tabled(table, rival)

  require rival.is_true(ground)

  claim 0 <= rival.start() <= ground.size()
  claim if rival.part() is none {
    rival.start() == ground.size()
  } else {
    rival.rest().is_true(ground) and rival.start() < rival.rest().start() <= ground.size()
  }

  claim rival.part() is some(:statement(_)) or list_of(rival) == 0

  goes_forward(ground, rival)
  if rival.overlap() > 0 { shares_its_opening(ground, rival) }
}

proof fn the_rest_leaves_what_a_walk_holds(
  ground: Ground,
  walk: Walk,
  shared: Overlap,
  rest: Bid,
  rival: Rival,
) {
  about rival.is_true(ground), completes(walk, shared, rival), rivals(rest, rival.rest())

  require rival.is_true(ground) and completes(walk, shared, rival) and rivals(rest, rival.rest())

  claim (walk.holds & rest.needs) == 0
    and rival.overlap() <= walk.opening
    and rival.rest().costs_at_least(rest.cost)

  if rival.part() is some(:statement(statement)) { can_end(ground, rival, statement, walk) }
}

proof fn a_rival_states_or_strays(ground: Ground, table: [Offers], rival: Rival) {
  about is_due(ground, table, rival)

  require is_due(ground, table, rival)

  spec at = rival.start()
  claim 0 <= at < ground.size()
  claim if rival.part() is some(:statement(it)) {
    states(rival, forms[it.form.index()], at)
  } else {
    strays(ground, rival, at) and at + 1 < table.size and is_matched(table[at + 1][0], rival.rest())
  }

  the_rest_is_later(ground, table, rival)
  is_sound(ground, rival)
}

proof fn the_first_offers_beat(ground: Ground, table: [Offers], cost: Cost, other: Trace) {
  spec rival = Rival { trace: other, index: 0 }

  require other.is_true(ground.row, ground.notes) and every it: Rival {
    if it.is_true(ground) { is_tabled(table, it) }
  }

  require table.size > 0 and every it in table[0][0] { cost.is_at_most(it.bid.cost) }

  claim (cost.faults, cost.statements, cost.slips) <= score(other.parts)

  prove is_matched(table[0][0], rival)
}

proof fn the_end_is_free(ground: Ground, table: [Offers]) {
  require table.size == ground.size() + 1
  require table[ground.size()][0].first()?.bid == Bid { cost: no_cost, needs: 0 }
  claim every rival: Rival {
    if rival.is_true(ground) and rival.start() >= ground.size() { is_tabled(table, rival) }
  } by {
    the_rest_is_later(ground, table, rival)
  }
}
