// The package's one explicit panic.

// Code calls this where only the claims show that it can't go wrong, and Rumors claims that it's
// never called. A plain index or sum there would be rejected by an importer's release, and a
// `proved require` would make that release prove the package again, for the importer's types.
pub fn unreachable(assumed: Str) -> never { panic("{assumed}") }
