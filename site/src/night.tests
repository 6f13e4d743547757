import ./drawings { attempt_at, traced }
import ./reviewer { review_line }
import ./samples { break_down, break_up, fall, hold, rise }

fn caller_of(night: Night) -> Wolf { night.caller else panic("no wolf is calling") }

// Draws the caller's contour with every pitch multiplied by `factor`.
fn reply(edit night: Night, factor: Int) {
  wolf = caller_of(night)
  night.answer(wolf, review_line(wolf.call, wolf.call.contour().map(pitch => pitch * factor)))
}

fn night_with_caller() -> Night {
  var night = Night(Ear())
  night.summon(1)
  night
}

test "a wolf waits through a bad copy, and joins for a good one" {
  var night = night_with_caller()
  wolf = caller_of(night)
  reply(edit night, -1)
  expect night.pack == [] and night.caller == wolf
  reply(edit night, 1)
  expect night.pack == [wolf] and night.caller is none
}

test "only the first try at each wolf teaches the ear" {
  var night = night_with_caller()
  reply(edit night, 0)
  after_first = copy night.ear
  expect after_first.weakness() is not none
  reply(edit night, 1)
  expect night.ear == after_first
  night.summon(2)
  reply(edit night, 1)
  expect night.ear != after_first
}

test "calling another wolf brings one with another name" {
  var night = night_with_caller()
  for seed in 2..100 {
    gone = caller_of(night)
    night.summon(seed)
    expect caller_of(night).name != gone.name
  }
}

test "an answer to a wolf that has gone changes nothing" {
  var night = night_with_caller()
  gone = caller_of(night)
  night.summon(2)
  before = copy night
  night.answer(gone, review_line(gone.call, gone.call.contour()))
  expect night == before
}

test "a night ends with eight wolves, each with its own name, and can be saved" {
  var night = Night(Ear())
  for seed in 0..8 {
    night.summon(seed)
    reply(edit night, 1)
  }

  night.summon(8)
  expect night.is_complete() and night.caller is none
  expect Set.of(night.pack.map(wolf => wolf.name)).size == 8
  expect json.decode<SavedNight>(json.encode(night.saved())).restored() == night
}

test "a saved night with the same call twice keeps just one" {
  wolf = caller_of(night_with_caller())
  saved = SavedNight { pack: [wolf, wolf], caller: wolf, ear: Ear(), has_seen_call: false }
  night = saved.restored()
  expect night.pack == [wolf] and night.caller is none
}

test "a saved wolf isn't lost for being like another with a slide made level" {
  first = Call { start: 10, moves: [rise(5, 52), break_down(8), fall(4, 52)] }
  last = Call {
    start: 19,
    moves: [hold(40), fall(7, 19), break_down(7), hold(26), break_up(5), fall(7, 26)],
  }

  review = review_line(first, last.contour())
  expect review.shape > 50 and not review.is_good_copy()
  pack: List<Wolf> = [Wolf { name: "Tarn", call: first }, Wolf { name: "Moss", call: last }]
  expect SavedNight { pack, caller: none, ear: Ear(), has_seen_call: false }.restored().pack == pack
}

// Misses the caller, and calls another wolf. Gives the one that was sent away.
fn send_away(edit night: Night, seed: Int) -> Wolf {
  wolf = caller_of(night)
  reply(edit night, 0)
  night.summon(seed)
  wolf
}

test "only the last wolf that was sent away waits, and no new wolf takes a name that's in play" {
  var night = night_with_caller()
  expect night.sent_away is none
  for seed in 2..60 {
    earlier = copy night.sent_away
    wolf = send_away(edit night, seed)
    expect night.sent_away == wolf
    expect caller_of(night).name != wolf.name and caller_of(night).name != earlier?.name
  }
}

test "a wolf that was never answered doesn't take the waiting wolf's place" {
  var night = night_with_caller()
  waiting = send_away(edit night, 2)
  night.summon(3)
  expect night.sent_away == waiting
}

test "a wolf waits through wins and saves, until the pack is whole" {
  set_time_limit(120s)
  var night = night_with_caller()
  waiting = send_away(edit night, 2)
  for seed in 3..11 {
    night = json.decode<SavedNight>(json.encode(night.saved())).restored()
    expect night.sent_away == waiting
    reply(edit night, 1)
    night.summon(seed)
  }

  expect night.is_complete() and night.sent_away is none
}

test "a saved wolf that waits gives way to a look-alike that's calling or in the pack" {
  wolf = caller_of(night_with_caller())
  empty = SavedNight { ..Night(Ear()).saved(), sent_away: Wolf { ..wolf, name: "Twin" } }
  saved = each(SavedNight { ..empty, caller: wolf }, SavedNight { ..empty, pack: [wolf] })
  expect saved.restored().saved() == SavedNight { ..saved, sent_away: none }
}

test "calling back does nothing if no wolf waits" {
  var night = night_with_caller()
  before = copy night
  night.call_back()
  expect night == before
}

test "a wolf that's called back can take the last seat, whoever has joined meanwhile" {
  set_time_limit(120s)
  seed = each(0..6) * 10
  var night = Night(Ear())
  night.summon(seed)
  waiting = send_away(edit night, seed + 1)
  for seat in 0..7 {
    if seat > 0 { night.summon(seed + 1 + seat) }
    reply(edit night, 1)
  }

  ear = copy night.ear
  night.call_back()

  // This is the page's review, which also refuses a line that's like a pack wolf's call.
  ink = traced(waiting.call.contour(), [])
  night.answer(
    waiting,
    attempt_at(waiting.call, ink, known: night.pack.map(wolf => wolf.call)).review,
  )
  expect night.pack[7] == waiting and night.ear == ear
  expect night.saved().restored() == night
  expect Set.of(night.pack.map(wolf => wolf.name)).size == 8
}

// `pack`, `waiting` and `is_retry` follow the rules as README.md gives them.
test "any run of answers, calls and reloads keeps the wolves and the record as a model does" {
  set_time_limit(120s)
  var rng = random.new(each(0..12)), night = night_with_caller()
  var pack = List<Wolf>(), waiting: Wolf? = none, is_retry = false
  while pack.size < 8 {
    (wolf, ear) = (caller_of(night), copy night.ear)
    is_won = rng.below(3) == 0
    reply(edit night, if is_won { 1 } else { 0 })
    if is_retry { expect night.ear == ear }
    if is_won { pack.push(wolf) }
    if pack.size == 8 { waiting = none }
    expect night.pack == pack and night.sent_away == waiting

    is_retry = true
    if waiting is some(returning) and rng.below(3) == 0 {
      night.call_back()
      expect night.caller == returning
      waiting = if is_won { none } else { wolf }
    } else if is_won or rng.below(2) == 0 {
      night.summon(rng.below(1 << 40))
      if not is_won { waiting = wolf }
      is_retry = false
    }

    night = json.decode<SavedNight>(json.encode(night.saved())).restored()
    expect night.pack == pack and night.sent_away == waiting
  }

  expect Set.of(pack.map(wolf => wolf.name)).size == 8
  for seat, later in pack {
    for earlier in pack[..seat] {
      expect review_line(later.call, earlier.call.contour()).shape <= 50
    }
  }
}
