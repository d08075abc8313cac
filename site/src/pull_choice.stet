// The requests that a yardmaster has chosen for a pull. The list can be too long for an address,
// and the server keeps nothing of it.
import ../../src/pulls { RequestKey }

pub var chosen = Set<RequestKey>()

pub fn add(more: [RequestKey]) { @chosen.extend(more) }

pub fn remove(key: RequestKey) { _ = @chosen.swap_remove(key) }

pub fn set(only: [RequestKey]) { @chosen = Set.of(only) }
