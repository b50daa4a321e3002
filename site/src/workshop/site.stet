// The part of the workshop that undo brings back and the shelf keeps.
import ../mason/mason { Mason }
import ../rules/quarry { Quarry }

// A cliff with its sand and its shields, and whoever has a design to finish on it.
pub data Site { quarry: Quarry, mason: Mason? }
