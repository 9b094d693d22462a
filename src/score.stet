// Adds up the goals that count.
import ./goals { Goal }
import ./teams { Team }

pub data Score { ruby: Size, amber: Size }

// A goal gives a point to each color that lights it.
pub fn Score.new(counted: [Goal]) -> Score {
  Score {
    ruby: counted.count(goal => goal.is_lit_by(:ruby)),
    amber: counted.count(goal => goal.is_lit_by(:amber)),
  }
}

// Returns none for a draw.
pub fn Score.winner(self) -> Team? {
  if @ruby > @amber { :ruby } else if @amber > @ruby { :amber } else { none }
}

pub Score is Shown {
  fn text(self) -> Text { "{@ruby}-{@amber}" }
}
