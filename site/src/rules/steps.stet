// The guide's steps, and the chores to tick off in each.
import json { Json }

pub table Step | label: Str {
  float        | "Float"
  rinse        | "Rinse"
  soak         | "Soak"
  sprout       | "Sprout"
  count        | "Count"
}

pub table Chore | step: Step | title: Str {
  mix_brine     | :float     | "Mix salt water"
  stir_in       | :float     | "Stir in the seed"
  skim          | :float     | "Skim off the floaters"
  lift_out      | :rinse     | "Lift out the sinkers"
  wash          | :rinse     | "Rinse off the salt"
  bag           | :rinse     | "Bag it loosely"
  wrap          | :sprout    | "Wrap it in damp cloth"
  keep_warm     | :sprout    | "Put it somewhere warm"
}

Chore is Json

pub fn Step.chores(self) -> List<Chore> { Chore.all.filter(chore => chore.step == self) }
