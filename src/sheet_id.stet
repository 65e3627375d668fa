// Sheets are numbered from 1, in the order that they're loaded.
pub type SheetId = Int
