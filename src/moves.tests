// The keys that random tests choose from. Most moves are several keys, so that a short run gets
// deep into a survey.
import ./typing { down, escape, left, right, up }

pub const general_moves: List<Text> = [
  "1",
  "2",
  "3",
  "4",
  "2m",
  " d",
  " l",
  " d d l\rm",
  " l d l\rm",
  "\r",
  " ",
  "d",
  "l",
  "u",
  "r",
  "y",
  "ry",
  "c",
  "b",
  "x",
  "o",
  "m",
  "n",
  "s",
  "p",
  "p\x7f7\r",
  "p\x7f2\r",
  "+",
  "-",
  escape,
  up,
  down,
  left,
  right,
  "5",
  "5e2",
  "5t2",
  "5k2",
]

// These mix marks with testing more often than `general_moves` do.
pub const marking_moves: List<Text> = [
  "5e2",
  "5t2",
  "5k2",
  "5k3",
  "5{down}",
  "5{up}",
  "5{right}",
  "5{left}",
  "5nOven\r2",
  "1p\x7f3\r2",
  "1p\x7f6\r2",
  "2b",
  "2bm",
  "2 ",
  "2{down} ",
  "2m",
  "3c",
  " d",
  " l",
  " d l l\r",
  "m l l l\r",
  "m l d l\r",
  "ry",
  escape,
]

// These mix checks of one breaker with all that can interrupt them.
pub const lone_check_moves: List<Text> = [
  "3o",
  "3 o",
  "3  o",
  "3 om",
  "3c",
  "2",
  "2b",
  "2m",
  "2 ",
  "2{down} ",
  " d",
  " l",
  "2m{up}d",
  "u",
  "ry",
  "3 ry",
  "\ry",
  "5e2",
  "5t2",
  "5k2",
  "5{down}",
  "5{right}",
  "1p\x7f3\r2",
  "1p\x7f6\r2",
  escape,
]
