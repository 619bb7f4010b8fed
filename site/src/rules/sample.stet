// A count of the sprouted grains in a sample, and what it means.
import json { Json }
import ./targets { Percent }
import ./units { Minute }

const fewest_grains = 10
const most_grains = 400

pub type SampleSize = Int where fewest_grains <= it <= most_grains
pub type Sprouted = Int where it >= 0

// What the form says when it refuses one of those.
pub const sample_size_limits = "Count from {fewest_grains} to {most_grains} whole grains."

pub const sprouted_limits =
  "Enter how many have sprouted, as a whole number from 0 up to the sample."

pub data Sample is Json { at: Minute, grains: SampleSize, sprouted: Sprouted }
  where sprouted <= grains

// It's rounded down, so that a sample that falls short is never shown as meeting its goal.
pub fn Sample.percent(self) -> Int { @sprouted * 100 / @grains }

// How many more grains would have to sprout to meet the goal.
pub fn Sample.shortfall(self, goal: Percent) -> Int {
  claim result >= 0 and (@sprouted + result) * 100 >= goal * @grains
  claim if result > 0 { (@sprouted + result - 1) * 100 < goal * @grains }

  max(0, (goal * @grains).ceil_div(100) - @sprouted)
}

pub fn Sample.says_sow(self, goal: Percent) -> Bool {
  claim result == (@sprouted * 100 >= goal * @grains)
  claim result == (@percent() >= goal)

  // She's never told to sow seed that shows no life.
  claim if @sprouted == 0 { not result }

  @shortfall(goal) == 0
}

test "four in five meets a goal of 80%, and a hair under doesn't" {
  expect Sample { at: 0, grains: 50, sprouted: 40 }.says_sow(80)
  near_miss = Sample { at: 0, grains: 400, sprouted: 319 }
  expect not near_miss.says_sow(80)
  expect near_miss.percent() == 79 and near_miss.shortfall(80) == 1
}
