import ./fraction { Fraction }

// Reads fractions that have spaces between them, as in "1/2 25% 0".
pub fn fractions(text: Str) -> List<Fraction> {
  text.words().map(word => Fraction.read(word) else panic("that's a fraction"))
}

pub fn ratio(top: Int, bottom: Int) -> Fraction { Fraction.whole(top).over(Fraction.whole(bottom)) }
