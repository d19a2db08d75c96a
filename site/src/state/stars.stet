// The stars that have been won. saving.stet saves each one as it comes.
import ../rules/challenge { Challenge }
import ../rules/progress { Progress }

pub var earned = Progress()

pub fn give(challenge: Challenge) { @earned.add(challenge) }

pub fn catch_up(saved: Progress) { @earned.catch_up(saved) }
