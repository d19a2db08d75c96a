// The challenges that have been won.
import json { Json }
import ./challenge { Challenge }

pub type Progress { won: List<Challenge> = [] }
  // No star is ever taken away.
  claim every method {
    every which in old @won { @won.has(which) }
  }

pub Progress is Json

pub fn Progress.new() -> Progress { Progress {} }

pub fn Progress.has(self, which: Challenge) -> Bool { @won.has(which) }

pub fn Progress.covers(self, other: Progress) -> Bool { other.won.all(which => @has(which)) }

pub fn Progress.add(edit self, earned: Challenge) {
  claim every which: Challenge { @won.has(which) == (old @won.has(which) or which == earned) }

  if not @has(earned) { @won.push(earned) }
}

// Takes in the stars from elsewhere, such as another tab.
pub fn Progress.catch_up(edit self, other: Progress) {
  claim every which: Challenge {
    @won.has(which) == (old @won.has(which) or other.won.has(which))
  }

  @won = Challenge.all.filter(which => @has(which) or other.has(which))
}
