// An ordered map for data that's loaded in pieces, such as a chat history or a calendar.

pub module

import ./range

pub type Edge<K> = range.Edge<K>
pub type Range<K: Ordered + Copy> = range.Range<K>
pub type BackwardRange = range.BackwardRange
