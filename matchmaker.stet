// Matches requests with offers when both sides have demands, and explains which demands leave a
// request with no partner.

pub module

import type_parts { Array, Slice }
import ./number { Relation }

part values, conditions, builders, parties, ranking, demands, explanation
