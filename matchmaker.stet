// Matches requests with offers when both sides have demands, and explains which demands leave a
// request with no partner.

pub module

import json
import type_parts { Array, Slice }
import unicode
import ./number { Relation }

part values, conditions, builders, parties, ranking, demands, explanation, wording
