// A night is one game: the pack so far, the wolf that's calling, the one that was sent away and
// waits, and what the listener tends to miss.

import json { Json }
import random
import ./call { Call }
import ./composer { fresh_call }
import ./ear { Ear }
import ./likeness { differ_for_loading, differ_for_new_wolf }
import ./review { Review }

pub const full_pack = 8

const names: List<Text> = [
  "Alder", "Birch", "Cinder", "Dusk", "Ember", "Flint", "Gale", "Hazel", "Juniper", "Larch",
  "Moss", "Nettle", "Onyx", "Rowan", "Sorrel", "Tarn", "Umber", "Vesper", "Willow", "Yarrow",
]

pub data Wolf is Json { name: Text, call: Call }

pub type Night {
  pub readonly pack: List<Wolf>,
  pub readonly caller: Wolf?,
  pub readonly sent_away: Wolf?,
  pub readonly ear: Ear,
  has_seen_call: Bool,
}
  claim @pack.size < full_pack or (@pack.size == full_pack and @caller is none)

  // Each wolf differs from those that were in the pack before it, so loading keeps them all.
  claim every later in 0..@pack.size {
    every earlier in 0..later { differ_for_loading(@pack[later].call, @pack[earlier].call) }
  }
  claim if @caller is some(caller) {
    every wolf in @pack { differ_for_loading(caller.call, wolf.call) }
  }

  // The wolf that waits can still join, even if the caller joins first.
  claim if @sent_away is some(waiting) { can_wait(@pack, @caller, waiting) }

pub fn Night.new(take ear: Ear) -> Night {
  claim result.sent_away is none

  Night { pack: [], caller: none, sent_away: none, ear, has_seen_call: false }
}

pub fn Night.is_complete(self) -> Bool { @pack.size == full_pack }

// Brings a new wolf in place of any that's calling, which waits if it has been missed. Nothing
// changes if no call can be found.
pub fn Night.summon(edit self, seed: Int) {
  claim @pack == old @pack and @ear == old @ear
  claim if @caller != old @caller { @caller is not none and not @has_seen_call }
  claim if @caller != old @caller and @caller is some(caller) and @ear.weakness() is some(kind) {
    caller.call.moves.count(move => move.kind == kind) >= 2
  }

  spec was_missed = old @caller is not none and old @has_seen_call
  claim @sent_away
    == if @caller != old @caller and was_missed { old @caller } else { old @sent_away }
  claim if @caller == old @caller { self == old self }

  claim if @caller != old @caller and @caller is some(caller) {
    (every wolf in @pack { differ_for_new_wolf(caller.call, wolf.call) })
      and if @sent_away is some(waiting) { differ_for_new_wolf(caller.call, waiting.call) }
  }

  // A new wolf can't be taken for one in the pack, the one that it replaces, or one that waited.
  claim if @caller != old @caller and @caller is some(caller) {
    caller.name != (old @caller)?.name
      and caller.name != (old @sent_away)?.name
      and every wolf in @pack { caller.name != wolf.name }
  }

  if @is_complete() { return }
  var rng = random.new(seed)
  waiting = if @missed_wolf() is some(missed) { some(missed) } else { copy @sent_away }
  calls = @pack.map(wolf => wolf.call)
  call = fresh_call(edit rng, calls, @ear, waiting: waiting?.call) else return
  free_names = names.filter(name => not @has_wolf_named(name))
  name = rng.choice(free_names) else panic("there are more names than wolves")
  @caller = Wolf { name, call }
  @sent_away = waiting
  @has_seen_call = false
}

// Brings back the wolf that waits. A caller that has been missed waits in its place.
pub fn Night.call_back(edit self) {
  claim never panics
  claim @pack == old @pack and @ear == old @ear
  claim if old @sent_away is none {
    self == old self
  } else {
    @caller == old @sent_away
      and @has_seen_call
      and @sent_away == if old @has_seen_call { old @caller } else { none }
  }

  wolf = copy @sent_away else return
  @sent_away = @missed_wolf()
  @caller = wolf

  // It was sent away from its review, so its next answer is a retry.
  @has_seen_call = true
}

fn Night.has_wolf_named(self, name: Str) -> Bool {
  name == @caller?.name or name == @sent_away?.name or @pack.any(wolf => wolf.name == name)
}

// The caller, if it has been answered and is still calling.
fn Night.missed_wolf(self) -> Wolf? {
  if @has_seen_call { @caller } else { none }
}

// Takes the review of a drawing of `wolf`'s call. That wolf may have gone, if another tab is open.
pub fn Night.answer(edit self, wolf: Wolf, review: Review) {
  claim never panics
  spec is_won =
    old @caller == wolf and review.shape >= 70 and review.range >= 50 and review.timing >= 50
  claim @pack == if is_won { old @pack + [wolf] } else { old @pack }
  claim @caller == if is_won { none } else { old @caller }
  claim @sent_away == if @pack.size == 8 { none } else { old @sent_away }

  // A retry never changes the record.
  claim if old @caller == wolf { @has_seen_call } else { self == old self }
  claim if old @has_seen_call { @ear == old @ear }

  caller = @caller else return
  if caller != wolf { return }

  // A review shows the call, so only the first try says anything about the listener's ear.
  if not @has_seen_call { @ear.learn(review.notes) }
  @has_seen_call = true
  if review.is_good_copy() {
    @pack.push(caller)
    @caller = none
    if @pack.size == full_pack { @sent_away = none }
  }
}

// Even across a reload, a wolf that's called back is the one that waited, and answering it leaves
// the record alone. A good copy seats it, and no wolf is lost by the next reload.
pub proof fn calling_back_is_a_retry(night: Night, wolf: Wolf, review: Review) {
  require night.sent_away == wolf

  spec after = after_retry(night, wolf, review)
  claim after.ear == night.ear
  claim after.pack == if review.is_good_copy() { night.pack + [wolf] } else { night.pack }
}

spec fn after_retry(night: Night, wolf: Wolf, review: Review) -> Night {
  var called = night
  called.call_back()
  var reloaded = called.saved().restored()
  reloaded.answer(wolf, review)
  reloaded.saved().restored()
}

// What's saved has none of a night's claims, so tuning the scoring can't make it unreadable,
// though it can lose a wolf (likeness.stet).
pub data SavedNight is Json {
  pack: List<Wolf>,
  caller: Wolf?,
  sent_away: Wolf? = none,
  ear: Ear,
  has_seen_call: Bool,
}

pub fn Night.saved(self) -> SavedNight {
  SavedNight {
    pack: @pack,
    caller: @caller,
    sent_away: @sent_away,
    ear: @ear,
    has_seen_call: @has_seen_call,
  }
}

// Each wolf is checked again, and only one that's now too like the others is lost.
pub fn SavedNight.restored(self) -> Night {
  claim never panics
  claim result.ear == @ear and result.has_seen_call == @has_seen_call
  claim if is_valid_pack(@pack) { result.pack == @pack }
  claim every wolf in @pack { result.pack.has(wolf) or not can_follow(result.pack, wolf) }
  claim if @caller is some(caller) and can_follow(result.pack, caller) {
    result.caller == caller
  } else {
    result.caller is none
  }

  claim if @sent_away is some(waiting) and can_wait(result.pack, result.caller, waiting) {
    result.sent_away == waiting
  } else {
    result.sent_away is none
  }

  var night = Night {
    pack: [],
    caller: none,
    sent_away: none,
    ear: @ear,
    has_seen_call: @has_seen_call,
  }

  for wolf in @pack { night.readmit(wolf) }

  if @caller is some(caller) and night.has_room_for(caller) { night.caller = caller }
  if @sent_away is some(waiting) and night.has_room_to_wait(waiting) { night.sent_away = waiting }
  night
}

spec fn is_valid_pack(pack: [Wolf]) -> Bool {
  pack.size <= full_pack and every later in 0..pack.size {
    every earlier in 0..later { differ_for_loading(pack[later].call, pack[earlier].call) }
  }
}

spec fn can_follow(pack: [Wolf], wolf: Wolf) -> Bool {
  pack.size < full_pack and every other in pack { differ_for_loading(wolf.call, other.call) }
}

spec fn can_wait(pack: [Wolf], caller: Wolf?, wolf: Wolf) -> Bool {
  can_follow(pack, wolf) and if caller is some(other) { differ_for_loading(wolf.call, other.call) }
}

// Loading loses nothing from any night that this version of the page can save.
pub proof fn nights_load_as_saved(night: Night) { claim night.saved().restored() == night }

pub fn SavedNight.change(edit self, make_change: pure fn(edit Night)) {
  var night = @restored()
  make_change(edit night)
  self = night.saved()
}

fn Night.readmit(edit self, wolf: Wolf) {
  if @caller is none and @sent_away is none and @has_room_for(wolf) { @pack.push(wolf) }
}

fn Night.has_room_for(self, wolf: Wolf) -> Bool {
  not @is_complete() and @pack.all(other => differ_for_loading(wolf.call, other.call))
}

fn Night.has_room_to_wait(self, wolf: Wolf) -> Bool {
  if @caller is some(caller) and not differ_for_loading(wolf.call, caller.call) { return false }
  @has_room_for(wolf)
}
