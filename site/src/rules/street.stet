// The houses of Lullaby Lane, and the people who can't sleep in them.
import json { Json }

pub type Rails = Int where 1 <= it <= 5

// The houses are in the order in which they stand, which is also the order in which they sign on.
pub table House | client: Str     | goal: Int | fee: Int | rails: Rails {
  baker         | "Mrs Crumb"     | 8         | 60       | 1
  student       | "Young Tobias"  | 16        | 80       | 2
  nurse         | "Nurse Okafor"  | 30        | 110      | 3
  captain       | "Captain Brine" | 60        | 160      | 3
  judge         | "Judge Amari"   | 120       | 240      | 4
  countess      | "The Countess"  | 300       | 500      | 5
}

pub House is Json
