// An office's position in the list of all offices.
pub type OfficeId = Size
