part of choreography

spec fn Plan.roles(self) -> [Role] { @parts.map(part => part.role) }

spec fn Role.drops(self, spare: [Letter]) -> Bool {
  @from is some(from) and @to is none and spare.has(from)
}

spec fn Role.brings(self, missing: [Letter]) -> Bool {
  @from is none and @to is some(to) and missing.has(to)
}

spec fn Role.joins(self, pairs: [Pair]) -> Bool {
  @from is some(from) and @to is some(to) and pairs.has(Pair { from, to })
}

spec fn Part.suits_its_role(self) -> Bool {
  (@role.from else @role.to) is some(first)
    and (@role.to else @role.from) is some(last)
    and @first == first.shape()
    and @last == last.shape()
    and (@who.presence is :arriving) == (@role.from is none)
    and (@who.presence is :leaving) == (@role.to is none)
}

proof fn performs_the_matching(
  played: Scene,
  roles: [Role],
  matched: Matching,
  before: Phrase,
  after: Phrase,
  lane: Int,
) {
  require every role: Role { roles.has(role) == role.is_in(matched) }
  require played.actors.size == roles.size
  require every id, role in roles { plays(played.actors[id], role, before, after, lane) }
  claim keeps_to(played, matched, before, after, lane)
}

// The actor is one letter throughout, and it only leaves or arrives if that letter is left over.
spec fn stays_itself(actor: Actor, matched: Matching, counting: Counting) -> Bool {
  if actor.poses.size == 0 { return false }
  form = counting.form(actor.poses[0].shape.char)
  (every pose in actor.poses { counting.form(pose.shape.char) == form })
    and (not actor.leaves() or any letter in matched.spare { letter.form == form })
    and (not actor.arrives() or any letter in matched.missing { letter.form == form })
}

proof fn role_keeps_its_form(
  actor: Actor,
  role: Role,
  matched: Matching,
  before: Phrase,
  after: Phrase,
  lane: Int,
) {
  require before.counting == after.counting
  require matched.accounts_for(before.letters, after.letters), matched.joins_like_letters()
  require role.is_in(matched), plays(actor, role, before, after, lane)
  claim stays_itself(actor, matched, before.counting)

  if role.from is some(from) { prove before.letters.count_of(from) > 0 }
  if role.to is some(to) { prove after.letters.count_of(to) > 0 }
}

proof fn keeps_each_form(
  played: Scene,
  matched: Matching,
  before: Phrase,
  after: Phrase,
  lane: Int,
) {
  require before.counting == after.counting
  require matched.accounts_for(before.letters, after.letters), matched.joins_like_letters()
  require keeps_to(played, matched, before, after, lane)
  claim every actor in played.actors { stays_itself(actor, matched, before.counting) }

  prove every actor in played.actors {
    every role: Role {
      if role.is_in(matched) and plays(actor, role, before, after, lane) {
        stays_itself(actor, matched, before.counting)
      }
    }
  } by {
    role_keeps_its_form(actor, role, matched, before, after, lane)
  }
}

proof fn suits_the_pen(played: Scene, matched: Matching, before: Phrase, after: Phrase, lane: Int) {
  require matched.accounts_for(before.letters, after.letters)
  require keeps_to(played, matched, before, after, lane)
  claim if before.pen == after.pen {
    every actor in played.actors { actor.suits(before.pen) }
  }

  prove every actor in played.actors {
    every role: Role {
      if before.pen == after.pen
          and role.is_in(matched)
          and plays(actor, role, before, after, lane) {
        actor.suits(before.pen)
      }
    }
  } by {
    if role.from is some(from) { prove before.letters.count_of(from) > 0 }
    if role.to is some(to) { prove after.letters.count_of(to) > 0 }
  }
}

proof fn starts_at_rest(
  played: Scene,
  matched: Matching,
  before: Phrase,
  after: Phrase,
  lane: Int,
) {
  require matched.accounts_for(before.letters, after.letters)
  require keeps_to(played, matched, before, after, lane)
  claim show_just(played.sights(0), before, lane)

  sights = played.sights(0)
  prove every letter in before.letters {
    any sight in sights { is_at_rest(sight, letter, before, lane) }
  } by {
    role = Role { from: letter, to: matched.pairs.first_where(pair => pair.from == letter)?.to }
    prove before.letters.count_of(letter) > 0
    prove role.is_in(matched)
  }
}

proof fn ends_at_rest(played: Scene, matched: Matching, before: Phrase, after: Phrase, lane: Int) {
  require matched.accounts_for(before.letters, after.letters)
  require keeps_to(played, matched, before, after, lane)
  claim show_just(played.sights(played.last_tick), after, lane)

  sights = played.sights(played.last_tick)
  prove every letter in after.letters {
    any sight in sights { is_at_rest(sight, letter, after, lane) }
  } by {
    role = Role { from: matched.pairs.first_where(pair => pair.to == letter)?.from, to: letter }
    prove after.letters.count_of(letter) > 0
    prove role.is_in(matched)
  }
}
