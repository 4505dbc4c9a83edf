// The limits that the server holds people to, and that the page's controls stop at.
pub const max_packs = 6  // for one ingredient
pub const max_uses = 30  // ingredients in one recipe
pub const max_servings = 12
pub const max_dinners = 14       // in one basket
pub const max_saved_lists = 500  // for one shopper, which is ten years of weekly shops
