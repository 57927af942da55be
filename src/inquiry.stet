// Makes up a script: an inquiry whose offices split and rejoin at random.
import random

const places: List<Text> = ["hq", "north", "south", "east", "west"]
const subjects: List<Text> = ["Harbor", "Ferry", "Customs", "Weather", "Radio", "Pilot's"]
const documents: List<Text> = ["logbook", "letter", "photograph", "map", "invoice", "statement"]

fn pick(edit rng: random.Rng, words: [Text]) -> Text { words[rng.below(words.size)] }

// Passes each line to `emit`. In each episode, some entries are registered, and the connections
// then change, often too soon for them to be ordered. At the end, everyone comes together.
pub fn improvise<E>(seed: Int, entry_count: Size, emit: fn(Str) fails E) {
  var rng = random.new(seed), left = entry_count, is_split = false
  emit("offices {places.join(" ")}")
  while left > 0 {
    for place in rng.sample(places, min(left, rng.between(1, 2))) {
      emit("register {place} {pick(edit rng, subjects)} {pick(edit rng, documents)}")
      left -= 1
    }

    if rng.chance(0.3) {
      emit("settle")
    } else {
      for _ in 0..rng.between(1, 3) { emit("step") }
    }

    is_split = not is_split or rng.chance(0.3)
    names = rng.sample(places, if is_split { rng.between(1, 2) } else { 3 })
    emit("{if is_split { "split" } else { "join" }} {names.join(" ")}")
  }

  emit("join")
  emit("settle")
  emit("show")
}
