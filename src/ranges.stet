// How both sets in this folder store ranges of consecutive numbers, which never overlap.
//
// A range's key is its last number, and its value is its first. So `iter().at_least(number)` starts
// at the one range that can hold the number, or else at the next above it, and a set learns both
// from one search.

must only panic explicitly

import sorted { Entry, SortedMap }

pub type Ranges<T: Key + Ordered> = SortedMap<T, T>

pub fn first_of<T: Plain>(range: Entry<T, T>) -> T { range.value }

pub fn last_of<T: Plain>(range: Entry<T, T>) -> T { range.key }
