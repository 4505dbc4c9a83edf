// The limits that the server holds people to, and that the page's controls stop at.
pub const max_packs = 6  // for one ingredient
