// A night is one game: the pack so far, the wolf that's calling, and what the listener tends to
// miss.

import json { Json }
import random
import ./call { Call }
import ./composer { are_clearly_different, fresh_call, stay_apart_if_flattened }
import ./ear { Ear }
import ./overlay { never_overlap }
import ./review { Review }

pub const full_pack = 8

const names: List<Text> = [
  "Alder", "Birch", "Cinder", "Dusk", "Ember", "Flint", "Gale", "Hazel", "Juniper", "Larch",
  "Moss", "Nettle", "Onyx", "Rowan", "Sorrel", "Tarn", "Umber", "Vesper", "Willow", "Yarrow",
]

pub data Wolf is Json { name: Text, call: Call }

pub type Night {
  pub readonly pack: List<Wolf>,
  pub readonly caller: Wolf?,
  pub readonly ear: Ear,
  has_seen_call: Bool,
}
  claim @pack.size < full_pack or (@pack.size == full_pack and @caller is none)

  // Each wolf's contour is clearly different from those that were in the pack before it.
  claim every later in 0..@pack.size {
    every earlier in 0..later {
      are_clearly_different(@pack[later].call, @pack[earlier].call)
    }
  }
  claim if @caller is some(caller) {
    every wolf in @pack { are_clearly_different(caller.call, wolf.call) }
  }

pub fn Night.new(take ear: Ear) -> Night {
  Night { pack: [], caller: none, ear, has_seen_call: false }
}

pub fn Night.is_complete(self) -> Bool { @pack.size == full_pack }

// Brings a new wolf in place of any that's calling. Nothing changes if no call can be found for it.
pub fn Night.summon(edit self, seed: Int) {
  claim @pack == old @pack and @ear == old @ear
  claim if @caller != old @caller { @caller is not none and not @has_seen_call }
  claim if @caller != old @caller and @caller is some(caller) and @ear.weakness() is some(kind) {
    caller.call.moves.count(move => move.kind == kind) >= 2
  }

  claim if @caller != old @caller and @caller is some(caller) {
    every wolf in @pack {
      stay_apart_if_flattened(caller.call, wolf.call)
        and never_overlap(caller.call.contour(), wolf.call.contour())
    }
  }

  // A new wolf can't be taken for one in the pack, or for the one that it replaces.
  claim if @caller != old @caller and @caller is some(caller) {
    caller.name != (old @caller)?.name and every wolf in @pack { caller.name != wolf.name }
  }

  if @is_complete() { return }
  var rng = random.new(seed)
  call = fresh_call(edit rng, @pack.map(wolf => wolf.call), @ear) else return
  free_names = names.filter(name => name != @caller?.name and @pack.all(wolf => wolf.name != name))
  name = rng.choice(free_names) else panic("there are more names than wolves")
  @caller = Wolf { name, call }
  @has_seen_call = false
}

// Takes the review of a drawing of `wolf`'s call. That wolf may have gone, if another tab is open.
pub fn Night.answer(edit self, wolf: Wolf, review: Review) {
  claim never panics
  spec is_won =
    old @caller == wolf and review.shape >= 70 and review.range >= 50 and review.timing >= 50
  claim @pack == if is_won { old @pack + [wolf] } else { old @pack }
  claim @caller == if is_won { none } else { old @caller }

  // A retry never changes the record.
  claim if old @caller == wolf { @has_seen_call } else { self == old self }
  claim if old @has_seen_call { @ear == old @ear }

  caller = @caller else return
  if caller != wolf { return }

  // A review shows the call, so only the first try says anything about the listener's ear.
  if not @has_seen_call { @ear.learn(review.notes) }
  @has_seen_call = true
  if review.is_good_copy() {
    @pack.push(caller)
    @caller = none
  }
}

// What's saved has none of a night's claims, so the scoring can be tuned without making it
// unreadable.
pub data SavedNight is Json { pack: List<Wolf>, caller: Wolf?, ear: Ear, has_seen_call: Bool }

pub fn Night.saved(self) -> SavedNight {
  SavedNight { pack: @pack, caller: @caller, ear: @ear, has_seen_call: @has_seen_call }
}

// Each wolf is checked again, and only one that's now too like the others is lost.
pub fn SavedNight.restored(self) -> Night {
  claim never panics
  claim result.ear == @ear and result.has_seen_call == @has_seen_call
  claim if is_valid_pack(@pack) { result.pack == @pack }
  claim every wolf in @pack { result.pack.has(wolf) or not can_follow(result.pack, wolf) }
  claim if @caller is some(caller) and can_follow(result.pack, caller) {
    result.caller == caller
  } else {
    result.caller is none
  }

  var night = Night { pack: [], caller: none, ear: @ear, has_seen_call: @has_seen_call }
  for wolf in @pack { night.readmit(wolf) }

  if @caller is some(caller) and night.has_room_for(caller) { night.caller = caller }
  night
}

spec fn is_valid_pack(pack: [Wolf]) -> Bool {
  pack.size <= full_pack and every later in 0..pack.size {
    every earlier in 0..later { are_clearly_different(pack[later].call, pack[earlier].call) }
  }
}

spec fn can_follow(pack: [Wolf], wolf: Wolf) -> Bool {
  pack.size < full_pack and every other in pack { are_clearly_different(wolf.call, other.call) }
}

// Loading loses nothing from any night that this version of the page can save.
pub proof fn nights_load_as_saved(night: Night) { claim night.saved().restored() == night }

pub fn SavedNight.change(edit self, make_change: pure fn(edit Night)) {
  var night = @restored()
  make_change(edit night)
  self = night.saved()
}

fn Night.readmit(edit self, wolf: Wolf) {
  if @caller is none and @has_room_for(wolf) { @pack.push(wolf) }
}

fn Night.has_room_for(self, wolf: Wolf) -> Bool {
  not @is_complete() and @pack.all(other => are_clearly_different(wolf.call, other.call))
}
