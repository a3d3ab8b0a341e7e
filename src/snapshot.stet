// All that a run goes by. It's read and fetched once, at the start, so a run doesn't see what
// changes after that.
import ./coursework { Coursework }
import ./ledger { Ledger }
import ./policy { Policy }
import ./scores { RawScores }

// `others` has the assignments that this one shares free late days with, and is none if it gets no
// such days.
pub data Snapshot { policy: Policy, scores: RawScores, work: Coursework, others: Ledger? = none }
