// A lead is what a walk or a comb keeps in its queue. It stands for some cells that are yet to be
// read, and has a key that none of theirs is below.
//
// Above depth 0, that key's cell has the lead's rank in a table at level `depth - 1`, and the lead
// stands for that table's parts from that rank on. At depth 0 it stands for the rest of what its
// search reads at one time, which is a strip for a walk and a block for a comb.

must only panic explicitly

import ./grid { Key, key_limit }
import ./minima { Depth, Rank, top_level }

const rank_count = 16
const depth_count = top_level + 2

pub const leads_per_key = depth_count * rank_count
pub const lead_limit = key_limit * leads_per_key

// A key, a depth and a rank in one number, so that leads are ordered by their keys.
pub type Lead = Int where 0 <= it < lead_limit

pub inline fn lead_of(key: Key, depth: Depth, rank: Rank) -> Lead {
  claim key_in(result) == key and depth_in(result) == depth and rank_in(result) == rank

  (key * leads_per_key) | (depth * rank_count) | rank
}

pub inline fn key_in(lead: Lead) -> Key { lead / leads_per_key }

pub inline fn depth_in(lead: Lead) -> Depth { lead / rank_count % depth_count }

pub inline fn rank_in(lead: Lead) -> Rank { lead % rank_count }
