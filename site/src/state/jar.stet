// The jar holds the creatures that have been kept, so that they outlast the pond they grew in.
import json { Json }
import storage
import ../rules/notation
import ../rules/tune { Tune }

// The maturity is only for its portrait.
pub data Kept { key score: Text, maturity: F64 } where 0.0 <= maturity <= 1.0
pub Kept is Json

live saved = storage.slot("jar", List<Kept>())

pub live creatures = @saved.value

// The tunes that a reload would find here. After a save has failed, none can be counted on.
pub fn stored_scores() -> List<Text> {
  @saved.read_again()
  if @saved.has_failed { [] } else { @creatures.map(creature => creature.score) }
}

pub fn keep(tune: Tune, maturity: F64) { put_in(Kept { score: notation.write(tune), maturity }) }

pub fn put_in(creature: Kept) {
  @saved.change(all => if not all.any(other => other.score == creature.score) {
    all.push(creature)
  })
}

pub fn let_go(creature: Kept) { @saved.change(all => all.retain(other => other != creature)) }
