// The forest that's being walked.
import ../art/relief { Relief }
import ../rules/forest { Forest }

pub live forest = Forest(1)
pub live relief = Relief(@forest.land.terrain)
