// How big a run may be. The server refuses more, and the form keeps within these.
pub const max_rows = 12

// For one row. The message on `Weight`, in src/entry.stet, gives this figure too.
pub const max_kilos = 500
