// The values that several scenarios draw.

pub table Document | file: Str {
  urgent           | "now"
  wages            | "wages"
  letter           | "letter"
}

pub type Length = Int where 0 <= it <= 400
pub type Minutes = Int where 1 <= it <= 900
pub type Hundreds = Int where 0 <= it <= 250
pub type Operation = Int where 1 <= it <= 250
