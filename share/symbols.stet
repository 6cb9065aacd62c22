// The small picture that marks a setting wherever it appears.
pub type Symbol =
  | talk
  | meal
  | field
  | market
  | phone
  | school
  | music
  | play
  | home
  | meeting
  | health
  | herd
