// The one type that every price, charge and total has.

// A part can cost a fraction of a kobo. Nothing is ever divided, so nothing is rounded.
pub type Naira = Decimal(4)
