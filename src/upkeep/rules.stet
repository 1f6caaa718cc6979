// The rules that the office supplies.
import json { Json }
import ./deadlines { Deadlines }
import ./orbit { Spacing }

pub data Rules is Json { deadlines: Deadlines, spacing: List<Spacing> }
