import ./fraction { Fraction }
import ./names { Name }

// The reasons for which the library refuses what it's given.
pub type Problem =
  | no_contract(Name)
  | two_contracts(Name)
  | already_retired(Name)
  | not_retired(Name)
  | nobody_active
  | overpromised(total: Fraction)

pub Problem is Shown {
  fn text(self) -> Text {
    match self {
      :no_contract(author) => "{author} has no contract"
      :two_contracts(author) => "{author} has two contracts"
      :already_retired(author) => "{author} has already retired"
      :not_retired(author) => "{author} is returning, but hadn't retired"
      :nobody_active => "there has to be an active author"
      :overpromised(total) =>
        "the floors and the retired authors' shares come to {total}, which is more than the whole"
    }
  }
}
